// Which bindings can hold a job, and which one is used.
part of plan

pub type Offer = available(Plan) | too_thin(thickness: Int) | too_thick(thickness: Int)

// The largest signature that both the press sheet and the paper allow.
pub fn full_format(job: Job) -> Format {
  claim every format: Format {
    (format.pages <= result.pages)
      == (job.sheet.holds(format, job.size, job.binding)
        and format.pages <= job.paper.largest.pages)
  }

  capacity = job.sheet.capacity(job.size, job.binding)
  if capacity.pages <= job.paper.largest.pages { capacity } else { job.paper.largest }
}

// What the bindery says to this job in the given binding.
pub fn offer(wanted: Job, binding: Binding) -> Offer {
  spec bound = Job { ..wanted, binding }
  spec pages = sections.formats_for(bound, full_format(bound)).sum(format => format.pages)
  spec cover = if binding == :stapled { 2 * wanted.cover.caliper } else { 0 }
  spec judged = pages / 2 * wanted.paper.caliper + cover
  claim match result {
    :available(plan) =>
      plan.job == bound and plan.book.page_count == pages and plan.thickness() == judged
    :too_thin(found) => found == judged and found < binding.thinnest
    :too_thick(found) => found == judged and found > binding.thickest
  }

  job = Job { ..wanted, binding }
  book = Book(sections.formats_for(job, full_format(job)), binding.assembly)
  thickness = book.page_count / 2 * job.paper.caliper + 2 * job.nested_cover()
  if thickness < binding.thinnest { return :too_thin(thickness) }
  if thickness > binding.thickest { return :too_thick(thickness) }
  :available(Plan { job, book })
}

// Plans the job in the binding that it asks for, or else in the first one that's available.
pub fn choose(job: Job) -> Plan? {
  claim if result is some(plan) { plan.job == Job { ..job, binding: plan.job.binding } }
  claim if result is some(plan) { offer(job, plan.job.binding) == :available(plan) }
  claim if offer(job, job.binding) is :available(plan) { result == plan }
  claim if result is some(plan) and plan.job.binding != job.binding {
    every binding: Binding {
      if offer(job, binding) is :available(_) { Int(plan.job.binding) <= Int(binding) }
    }
  }

  claim if result is none {
    every binding: Binding { offer(job, binding) is not :available(_) }
  }

  claim never panics

  if offer(job, job.binding) is :available(plan) { return plan }
  for binding in Binding.all {
    if offer(job, binding) is :available(plan) { return plan }
  }

  none
}
