// What a plan costs, in cents.
import ./color
import ./folding { Format, Side }
import ./job { Job, most_pages }
import ./plan { Plan }
import ./shop { Binding }
import ./signature { Signature }

// These sheets are spoiled while the press and the folder are set up for each signature.
pub const spoiled_sheets = 150

const folder_setup = 2000
const folding_per_copy = 1

// No run's length or plate's price comes near this. It's only here to rule out an overflow.
const ceiling = 1_000_000

// The setup, and then the price of each copy. Glued and sewn books include a printed cover.
table binding_rates(binding: Binding) -> (Int, Int) {
  :stapled => (4000, 6)
  :glued   => (32_000, 45)
  :sewn    => (42_000, 95)
}

// `color` is what the color sides cost beyond printing them in black.
pub data Estimate { paper: Int, black: Int, color: Int, folding: Int, binding: Int }

pub fn Estimate.total(self) -> Int { @paper + @black + @color + @folding + @binding }

pub fn Estimate.per_copy(self, copies: Int) -> Int {
  // It's rounded to the nearest cent.
  claim if copies > 0 and @total() >= 0 { 2 * (result * copies - @total()).abs() <= copies }

  (@total() + copies / 2) / copies
}

pub fn press_run(plan: Plan, format: Format) -> Int {
  // The good sheets give every copy, and one sheet fewer wouldn't.
  spec good_sheets = result - spoiled_sheets
  claim good_sheets * plan.copies_per_sheet(format) >= plan.job.copies
  claim (good_sheets - 1) * plan.copies_per_sheet(format) < plan.job.copies

  plan.job.copies.ceil_div(plan.copies_per_sheet(format)) + spoiled_sheets
}

pub fn press_sheets(plan: Plan) -> Int {
  claim result == plan.book.signatures.sum(it => run_for(plan.job, it.format))
  claim 0 <= result <= most_pages * ceiling
  claim never panics

  proof plan.is_small()
  prove every it in plan.book.signatures { 0 <= run_for(plan.job, it.format) <= ceiling }
  prove every it in plan.book.signatures {
    press_run(plan, it.format) == run_for(plan.job, it.format)
  }

  plan.book.signatures.sum(it => press_run(plan, it.format))
}

fn one_ink(plan: Plan, format: Format) -> Int {
  require plan.job.sheet.holds(format, plan.job.size, plan.job.binding)
  claim result == plate_price(plan.job, format) and 0 < result <= ceiling
  claim never panics

  sheet = plan.job.sheet
  sheet.per_plate + (press_run(plan, format) * sheet.per_thousand_passes).ceil_div(1000)
}

// What it costs to add cyan, magenta and yellow to a black side.
pub fn color_side(plan: Plan, format: Format) -> Int {
  require plan.job.sheet.holds(format, plan.job.size, plan.job.binding)
  claim result == 3 * plate_price(plan.job, format) and result > 0
  claim never panics

  3 * one_ink(plan, format)
}

fn paper(plan: Plan) -> Int {
  spec sheets = plan.book.signatures.sum(it => run_for(plan.job, it.format))
  claim result == paper_price(plan.job, sheets)

  square_millimeters = plan.job.sheet.short * plan.job.sheet.long / 1_000_000
  (press_sheets(plan) * square_millimeters * plan.job.paper.per_square_meter).ceil_div(1_000_000)
}

// The price list once more, for the claims. None of these three looks at the color pages.
pub spec fn run_for(job: Job, format: Format) -> Int {
  job.copies.ceil_div(job.sheet.copies_of(format, job.size, job.binding)) + spoiled_sheets
}

pub spec fn plate_price(job: Job, format: Format) -> Int {
  job.sheet.per_plate + (run_for(job, format) * job.sheet.per_thousand_passes).ceil_div(1000)
}

pub spec fn paper_price(job: Job, sheets: Int) -> Int {
  area = job.sheet.short * job.sheet.long / 1_000_000
  (sheets * area * job.paper.per_square_meter).ceil_div(1_000_000)
}

// A side's first plate is its black one, and the other three are for color.
pub spec fn black_price(plan: Plan, signature: Signature, side: Side) -> Int {
  if color.plates(plan, signature, side) > 0 { plate_price(plan.job, signature.format) } else { 0 }
}

pub spec fn color_price(plan: Plan, signature: Signature, side: Side) -> Int {
  if color.plates(plan, signature, side) == 4 {
    3 * plate_price(plan.job, signature.format)
  } else {
    0
  }
}

pub spec fn black_total(plan: Plan, signatures: [Signature]) -> Int {
  signatures.sum(it => black_price(plan, it, :front) + black_price(plan, it, :back))
}

pub spec fn color_total(plan: Plan, signatures: [Signature]) -> Int {
  signatures.sum(it => color_price(plan, it, :front) + color_price(plan, it, :back))
}

pub fn estimate(plan: Plan) -> Estimate {
  spec job = plan.job
  spec signatures = plan.book.signatures
  claim result.paper == paper_price(job, signatures.sum(it => run_for(job, it.format)))
  claim result.black == black_total(plan, signatures)
  claim result.color == color_total(plan, signatures)
  claim result.folding == signatures.size * (folder_setup + job.copies * folding_per_copy)
  claim result.binding == binding_rates(job.binding).0 + job.copies * binding_rates(job.binding).1
  claim never panics

  proof plan.is_small()
  (setup, per_copy) = binding_rates(plan.job.binding)
  Estimate {
    paper: paper(plan),
    black: black_ink(plan),
    color: color_ink(plan),
    folding: plan.book.signatures.size * (folder_setup + plan.job.copies * folding_per_copy),
    binding: setup + plan.job.copies * per_copy,
  }
}

fn black_ink(plan: Plan) -> Int {
  claim result == black_total(plan, plan.book.signatures)
  claim never panics

  proof plan.is_small()
  var cost = 0
  for sheet, signature in plan.book.signatures {
    invariant cost == black_total(plan, plan.book.signatures[..sheet])
    invariant 0 <= cost <= sheet * 2 * ceiling

    charge = one_ink(plan, signature.format)
    if color.plates(plan, signature, :front) > 0 { cost += charge }
    if color.plates(plan, signature, :back) > 0 { cost += charge }
  }

  cost
}

fn color_ink(plan: Plan) -> Int {
  claim result == color_total(plan, plan.book.signatures)
  claim never panics

  var cost = 0
  for sheet, signature in plan.book.signatures {
    invariant cost == color_total(plan, plan.book.signatures[..sheet])
    invariant 0 <= cost <= sheet * 6 * ceiling

    charge = color_side(plan, signature.format)
    if color.plates(plan, signature, :front) > 1 { cost += charge }
    if color.plates(plan, signature, :back) > 1 { cost += charge }
  }

  cost
}
