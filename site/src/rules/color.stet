// A press prints a whole side of a sheet at once. So one color page pays for its side, and the
// other pages there can have color for nothing.
import ./book { Spot }
import ./folding { Side }
import ./job { Job }
import ./plan { Plan }
import ./signature { Signature }

pub table Ink | label: Str {
  color       | "Color"
  free        | "Free color"
  black       | "Black only"
  blank       | "Added blank"
}

fn is_ordered(job: Job, page: Int) -> Bool { page <= job.pages and job.color_pages.has(page) }

pub fn needs_color(job: Job, signature: Signature, side: Side) -> Bool {
  signature.pages_on(side).any(page => is_ordered(job, page))
}

// Color takes four plates, and a side that has only blanks takes none.
pub fn plates(job: Job, signature: Signature, side: Side) -> Int {
  if needs_color(job, signature, side) { return 4 }
  if signature.pages_on(side).any(page => page <= job.pages) { 1 } else { 0 }
}

pub fn ink(plan: Plan, page: Int) -> Ink {
  require 1 <= page <= plan.book.page_count
  claim (result == :blank) == (page > plan.job.pages)
  claim (result == :color) == (page <= plan.job.pages and plan.job.color_pages.has(page))

  // The customer's pages can have color just when the side that they're printed on does.
  claim every spot: Spot {
    if page <= plan.job.pages and plan.book.has_spot(spot) and plan.book.page_at(spot) == page {
      (result != :black) == needs_color(plan.job, plan.book.signatures[spot.sheet], spot.side)
    }
  }

  if plan.is_blank(page) { return :blank }
  spot = plan.book.find(page) else panic("the page isn't in the book")
  if not needs_color(plan.job, plan.book.signatures[spot.sheet], spot.side) { return :black }
  if is_ordered(plan.job, page) { :color } else { :free }
}

// Ordering color on any or all of the free pages changes the plates of no side.
pub proof fn free_color_needs_no_plate(plan: Plan, more: Job, sheet: Int, side: Side) {
  require 0 <= sheet < plan.book.signatures.size and more.pages == plan.job.pages
  require every page in plan.job.color_pages { more.color_pages.has(page) }
  require every page in more.color_pages {
    plan.job.color_pages.has(page)
      or (1 <= page <= plan.book.page_count and ink(plan, page) == :free)
  }

  spec signature = plan.book.signatures[sheet]
  claim plates(more, signature, side) == plates(plan.job, signature, side)

  prove every slot, page in signature.pages_on(side) {
    if is_ordered(more, page) { needs_color(plan.job, signature, side) }
  } by {
    spec spot = Spot { sheet, side, slot }
    prove plan.book.has_spot(spot) and plan.book.page_at(spot) == page
  }
}

// One line of the job ticket. Its lists are in reading order.
pub data PressSide {
  sheet: Int,
  side: Side,
  plates: Int,
  pages: List<Int>,
  ordered: List<Int>,
  free: List<Int>,
  blanks: List<Int>,
}

pub fn PressSide.is_color(self) -> Bool { not @ordered.is_empty() }

pub fn PressSide.inks(self) -> Text {
  match @plates {
    0 => "Not printed"
    1 => "Black"
    else => "Full color"
  }
}

pub fn press_side(plan: Plan, sheet: Int, side: Side) -> PressSide {
  require 0 <= sheet < plan.book.signatures.size
  claim result.sheet == sheet and result.side == side
  claim is_permutation(result.pages, plan.book.signatures[sheet].pages_on(side))
  claim result.blanks == result.pages.filter(page => page > plan.job.pages)

  signature = plan.book.signatures[sheet]
  pages = signature.pages_on(side).sorted()
  PressSide {
    sheet,
    side,
    plates: plates(plan.job, signature, side),
    pages,
    ordered: pages.filter(page => ink(plan, page) == :color),
    free: pages.filter(page => ink(plan, page) == :free),
    blanks: pages.filter(page => plan.is_blank(page)),
  }
}

pub fn press_sides(plan: Plan) -> List<PressSide> {
  claim result.size == 2 * plan.book.signatures.size
  claim every sheet in 0..plan.book.signatures.size {
    (front, back) = (result[2 * sheet], result[2 * sheet + 1])
    front.sheet == sheet and front.side == :front and back.sheet == sheet and back.side == :back
  }

  List.filled_by(2 * plan.book.signatures.size, i => press_side(plan, i / 2, Side.all[i % 2]))
}

pub fn pages_with(plan: Plan, wanted: Ink) -> List<Int> {
  List.filled_by(plan.book.page_count, i => i + 1).filter(page => ink(plan, page) == wanted)
}
