// A press prints a whole side of a sheet at once. So one color page pays for its side, and the
// other pages there can have color for nothing.
import ./book { Spot }
import ./folding { Side }
import ./job { Job }
import ./plan { Plan }
import ./signature { Signature }

pub table Ink | label: Str {
  color       | "Color"
  free        | "Free color"
  black       | "Black only"
  blank       | "Added blank"
}

fn is_ordered(job: Job, page: Int) -> Bool { page <= job.pages and job.color_pages.has(page) }

pub fn needs_color(job: Job, signature: Signature, side: Side) -> Bool {
  claim result
    == any page in signature.pages_on(side) { page <= job.pages and job.color_pages.has(page) }

  signature.pages_on(side).any(page => is_ordered(job, page))
}

// Color takes four plates, and a side that has only blanks takes none.
pub fn plates(job: Job, signature: Signature, side: Side) -> Int {
  if needs_color(job, signature, side) { return 4 }
  if signature.pages_on(side).any(page => page <= job.pages) { 1 } else { 0 }
}

pub fn ink(plan: Plan, page: Int) -> Ink {
  require 1 <= page <= plan.book.page_count
  claim (result == :blank) == (page > plan.job.pages)
  claim (result == :color) == (page <= plan.job.pages and plan.job.color_pages.has(page))

  // The customer's pages can have color just when the side that they're printed on does.
  claim every spot: Spot {
    if page <= plan.job.pages and plan.book.has_spot(spot) and plan.book.page_at(spot) == page {
      (result != :black) == needs_color(plan.job, plan.book.signatures[spot.sheet], spot.side)
    }
  }

  claim never panics

  proof plan.is_small()
  if plan.is_blank(page) { return :blank }
  spot = plan.book.find(page) else panic("the page isn't in the book")
  if not needs_color(plan.job, plan.book.signatures[spot.sheet], spot.side) { return :black }
  if is_ordered(plan.job, page) { :color } else { :free }
}

// What `ink` says of one page, said of all the pages on a side.
proof fn inks_follow_the_side(plan: Plan, sheet: Int, side: Side) {
  require 0 <= sheet < plan.book.signatures.size

  spec signature = plan.book.signatures[sheet]
  spec has_color = needs_color(plan.job, signature, side)
  claim every slot, page in signature.pages_on(side) {
    1 <= page <= plan.book.page_count
      and (page > plan.job.pages or (ink(plan, page) != :black) == has_color)
  } by {
    spec spot = Spot { sheet, side, slot }
    prove plan.book.has_spot(spot) and plan.book.page_at(spot) == page
  }
}

// Ordering color on any or all of the free pages changes the plates of no side.
pub proof fn free_color_needs_no_plate(plan: Plan, more: Job, sheet: Int, side: Side) {
  require 0 <= sheet < plan.book.signatures.size and more.pages == plan.job.pages
  require every page in plan.job.color_pages { more.color_pages.has(page) }
  require every page in more.color_pages {
    plan.job.color_pages.has(page)
      or (1 <= page <= plan.book.page_count and ink(plan, page) == :free)
  }

  spec signature = plan.book.signatures[sheet]
  claim plates(more, signature, side) == plates(plan.job, signature, side)

  inks_follow_the_side(plan, sheet, side)
}

// Ordering color on one page brings color to its own side, and to no other.
pub proof fn one_page_colors_one_side(plan: Plan, more: Job, spot: Spot, sheet: Int, side: Side) {
  require plan.book.has_spot(spot) and 0 <= sheet < plan.book.signatures.size

  spec added = plan.book.page_at(spot)

  require more.pages == plan.job.pages and added <= plan.job.pages
  require every page: Int {
    more.color_pages.has(page) == (plan.job.color_pages.has(page) or page == added)
  }

  spec signature = plan.book.signatures[sheet]
  spec is_its_side = sheet == spot.sheet and side == spot.side
  claim needs_color(more, signature, side)
    == (is_its_side or needs_color(plan.job, signature, side))

  prove plan.book.find(added) == spot
  prove every slot, page in signature.pages_on(side) { is_its_side or page != added } by {
    spec here = Spot { sheet, side, slot }
    prove plan.book.has_spot(here) and plan.book.page_at(here) == page
  }
}

// One line of the job ticket. Its lists are in reading order.
pub data PressSide {
  sheet: Int,
  side: Side,
  plates: Int,
  pages: List<Int>,
  ordered: List<Int>,
  free: List<Int>,
  blanks: List<Int>,
}

pub fn PressSide.is_color(self) -> Bool { not @ordered.is_empty() }

pub fn PressSide.inks(self) -> Text {
  match @plates {
    0 => "Not printed"
    1 => "Black"
    else => "Full color"
  }
}

// All that a line has to say about a side. This goes by the job and the sheet alone, and doesn't
// ask `ink` or `plates`.
spec fn PressSide.describes(self, plan: Plan, sheet: Int, side: Side) -> Bool {
  (last, asked) = (plan.job.pages, plan.job.color_pages)
  has_color = @ordered.size > 0

  @sheet == sheet
    and @side == side
    and is_permutation(@pages, plan.book.signatures[sheet].pages_on(side))
    and (every i in 1..@pages.size { @pages[i - 1] <= @pages[i] })
    and @ordered == @pages.filter(page => page <= last and asked.has(page))
    and @free == @pages.filter(page => has_color and page <= last and not asked.has(page))
    and @blanks == @pages.filter(page => page > last)
    and @plates == if has_color { 4 } else if any page in @pages { page <= last } { 1 } else { 0 }
}

pub fn press_side(plan: Plan, sheet: Int, side: Side) -> PressSide {
  require 0 <= sheet < plan.book.signatures.size
  claim result.describes(plan, sheet, side)
  claim never panics

  proof plan.is_small()
  signature = plan.book.signatures[sheet]
  pages = signature.pages_on(side).sorted()
  proof inks_follow_the_side(plan, sheet, side)
  prove every page in pages { signature.pages_on(side).has(page) }
  prove every page in signature.pages_on(side) { pages.has(page) }
  spec has_color = needs_color(plan.job, signature, side)
  prove has_color == any page in pages { is_ordered(plan.job, page) }
  prove has_color == (pages.filter(page => ink(plan, page) == :color).size > 0)
  prove every page in pages {
    (ink(plan, page) == :free)
      == (has_color and page <= plan.job.pages and not plan.job.color_pages.has(page))
  }

  PressSide {
    sheet,
    side,
    plates: plates(plan.job, signature, side),
    pages,
    ordered: pages.filter(page => ink(plan, page) == :color),
    free: pages.filter(page => ink(plan, page) == :free),
    blanks: pages.filter(page => plan.is_blank(page)),
  }
}

pub fn press_sides(plan: Plan) -> List<PressSide> {
  claim result.size == 2 * plan.book.signatures.size
  claim every sheet in 0..plan.book.signatures.size {
    (front, back) = (result[2 * sheet], result[2 * sheet + 1])
    front.describes(plan, sheet, :front) and back.describes(plan, sheet, :back)
  }

  claim never panics

  List.filled_by(2 * plan.book.signatures.size, i => press_side(plan, i / 2, Side.all[i % 2]))
}

// All the pages that have this ink, each once and in reading order.
pub fn pages_with(plan: Plan, wanted: Ink) -> List<Int> {
  claim every page in result {
    1 <= page <= plan.book.page_count and ink(plan, page) == wanted
  }

  claim every page in 1..=plan.book.page_count {
    if ink(plan, page) == wanted { result.has(page) }
  }

  claim every i in 1..result.size { result[i - 1] < result[i] }
  claim never panics

  pages = List.filled_by(plan.book.page_count, i => i + 1)
  prove every page in 1..=plan.book.page_count { pages.has(page) } by {
    prove pages[page - 1] == page
  }

  pages.filter(page => ink(plan, page) == wanted)
}
