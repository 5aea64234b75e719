// Proofs of what moving the blanks does to a book, and what it never does. Each compares two jobs.
import ./blank_notes { changes_sides }
import ./book
import ./job { Job }
import ./plan { Plan, choose, offer }
import ./shop { Binding }

// Whether two jobs differ in nothing but where their blanks go.
spec fn is_moved(job: Job, moved: Job) -> Bool {
  moved == Job { ..job, blanks_after: moved.blanks_after }
}

// Whether two plans have the same binding, signatures, spine and number of blanks.
spec fn is_bound_alike(before: Plan, after: Plan) -> Bool {
  after.job.binding == before.job.binding
    and after.book == before.book
    and after.thickness() == before.thickness()
    and after.blank_count() == before.blank_count()
}

// Each binding is available or refused just as it was, and makes the same book.
pub proof fn moving_blanks_keeps_each_offer(job: Job, moved: Job, binding: Binding) {
  require is_moved(job, moved)
  claim match offer(job, binding) {
    :available(before) =>
      offer(moved, binding) is :available(after) and is_bound_alike(before, after)
    else => offer(moved, binding) == offer(job, binding)
  }

  if offer(job, binding) is :available(before) and offer(moved, binding) is :available(after) {
    book.formats_decide_the_book(before.book, after.book)
  }
}

// So the same binding is used, even if it's a stand-in.
pub proof fn moving_blanks_keeps_the_book(job: Job, moved: Job) {
  require is_moved(job, moved)
  claim match choose(job) {
    some(before) => choose(moved) is some(after) and is_bound_alike(before, after)
    none => choose(moved) is none
  }

  moving_blanks_keeps_each_offer(job, moved, :stapled)
  moving_blanks_keeps_each_offer(job, moved, :glued)
  moving_blanks_keeps_each_offer(job, moved, :sewn)
}

// Whether `plain` is what `moved` would be with the field empty.
spec fn is_unmoved(plain: Plan, moved: Plan) -> Bool {
  plain.job == Job { ..moved.job, blanks_after: none } and plain.book == moved.book
}

// The note about sides is given just when one of the customer's pages is on the other side.
pub proof fn sides_change_just_when_noted(plain: Plan, moved: Plan) {
  require is_unmoved(plain, moved)
  claim changes_sides(moved) == any page in 1..=moved.job.pages {
    moved.position_of(page) % 2 != plain.position_of(page) % 2
  }

  // The first page after the blanks is one that has changed.
  if changes_sides(moved) and moved.job.blanks_after is some(page) {
    prove moved.position_of(page + 1) % 2 != plain.position_of(page + 1) % 2
  }
}

// With no blanks to move, or no page after the number, every page is where it was.
pub proof fn an_idle_number_moves_nothing(plain: Plan, moved: Plan, page: Int) {
  require is_unmoved(plain, moved) and moved.job.blanks_after is some(asked) and asked == page
  require moved.blanks().is_empty() or page >= moved.job.pages
  claim every position in plain.first_position()..=plain.last_position() {
    moved.folio_at(position) == plain.folio_at(position)
      and moved.is_blank(position) == plain.is_blank(position)
  }
}
