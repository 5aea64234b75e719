// The job that's on the estimator's desk, with its history and its plan.
import extra/undo
import ./address
import ./rules/folio { Folio }
import ./rules/job { Job }
import ./rules/plan { choose }

const sample = Job { name: "Kiln & Clay", color_pages: folio.numbered([1, 4, 11, 28, 29]) }

pub var current = address.read() else sample
pub var history = undo.History<Job>.new()

// This is none if the book is too thick for every binding.
pub live planned = choose(@current)

pub fn change(take next: Job) {
  if next == @current { return }
  @history.record(@current)
  @current = next
  address.write(@current)
}

pub fn order_color(pages: [Folio]) {
  change(Job { ..@current, color_pages: folio.in_reading_order(pages) })
}

// These two return whether there was a step to take. They leave the fields to undo.stet.
pub fn undo_change() -> Bool {
  if not @history.undo(edit @current) { return false }
  address.write(@current)
  true
}

pub fn redo_change() -> Bool {
  if not @history.redo(edit @current) { return false }
  address.write(@current)
  true
}
