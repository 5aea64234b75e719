// What the estimator is looking at, which is a screen and a page. Neither is part of the job, so
// links and undo leave them out.
import ./desk
import ./rules/folio { Folio }
import ./rules/spreads

pub table Screen | label: Str {
  booklet        | "Booklet and spine"
  sheets         | "Sheets and folds"
  ticket         | "Job ticket"
}

pub var screen = Screen.booklet

pub fn show(next: Screen) { @screen = next }

// This is a folio, so that the same page stays open if another binding moves it.
var bookmark = Folio { number: 4 }

// The page that the booklet is open at. The other drawings follow it too.
pub live open_position = desk.planned?.nearest(@bookmark) else 1

pub live open_spread = spreads.spread_of(@open_position)

pub fn open_at(position: Int) {
  if desk.planned is some(planned) {
    @bookmark = planned.folio_at(position.clamp(planned.first_position(), planned.last_position()))
  }
}

pub fn turn_by(count: Int) { open_at(spreads.left_in(@open_spread + count)) }

pub fn move_by_sheets(count: Int) {
  shown = copy (desk.planned else return)
  sheet = (shown.find(@open_position)?.sheet else return) + count
  if shown.has_sheet(sheet) { open_at(shown.signature(sheet).first) }
}

// What the left and right arrows do.
pub fn step(count: Int) {
  match @screen {
    :booklet => turn_by(count)
    :sheets => move_by_sheets(count)
    :ticket => {}
  }
}
