// The job that's on the estimator's desk.
import extra/undo
import ./address
import ./rules/folio { Folio }
import ./rules/job { Job }
import ./rules/plan { choose }

const sample = Job { name: "Kiln & Clay", color_pages: folio.numbered([1, 4, 11, 28, 29]) }

pub var current = address.read() else sample
pub var history = undo.History<Job>.new()

// This is none if the book is too thick for every binding.
pub live planned = choose(@current)

pub fn change(take next: Job) {
  if next == @current { return }
  @history.record(@current)
  @current = next
  address.write(@current)
}

pub fn order_color(pages: [Folio]) {
  change(Job { ..@current, color_pages: folio.in_reading_order(pages) })
}

// These two return whether there was a step to take. They leave the fields to undo.stet.
pub fn undo_change() -> Bool {
  if not @history.undo(edit @current) { return false }
  address.write(@current)
  true
}

pub fn redo_change() -> Bool {
  if not @history.redo(edit @current) { return false }
  address.write(@current)
  true
}

// This is a folio, so that the same page stays open if another binding moves it.
var bookmark = Folio { number: 4 }

// The page that the booklet is open at. The other drawings follow it too.
pub live open_position = @planned?.nearest(@bookmark) else 1

// Spread n has positions 2n and 2n + 1, so the first and the last have only one.
pub fn spread_of(position: Int) -> Int { position.floor_div(2) }

pub live open_spread = spread_of(@open_position)

pub fn open_at(position: Int) {
  if @planned is some(planned) {
    @bookmark = planned.folio_at(position.clamp(planned.first_position(), planned.last_position()))
  }
}

pub fn turn_by(spreads: Int) { open_at((@open_spread + spreads) * 2) }

pub fn move_by_sheets(count: Int) {
  shown = copy (@planned else return)
  sheet = (shown.find(@open_position)?.sheet else return) + count
  if shown.has_sheet(sheet) { open_at(shown.signature(sheet).first) }
}

pub table Screen | label: Str {
  booklet        | "Booklet and spine"
  sheets         | "Sheets and folds"
  ticket         | "Job ticket"
}

pub var screen = Screen.booklet

pub fn show(next: Screen) { @screen = next }
