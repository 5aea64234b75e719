// A press prints a whole side of a sheet at once. So one color page pays for its side, and the
// other pages there can have color for nothing.
import ./book { Spot }
import ./folding { Side }
import ./job { Job }
import ./plan { Plan }
import ./signature { Signature }

pub table Ink | label: Str {
  color       | "Color"
  free        | "Free color"
  black       | "Black only"
  blank       | "Added blank"
}

fn is_ordered(job: Job, position: Int) -> Bool {
  position <= job.pages and job.color_pages.has(position)
}

pub fn needs_color(job: Job, signature: Signature, side: Side) -> Bool {
  claim result == any position in signature.pages_on(side) {
    position <= job.pages and job.color_pages.has(position)
  }

  signature.pages_on(side).any(position => is_ordered(job, position))
}

// Color takes four plates, and a side that has only blanks takes none.
pub fn plates(job: Job, signature: Signature, side: Side) -> Int {
  if needs_color(job, signature, side) { return 4 }
  if signature.pages_on(side).any(position => position <= job.pages) { 1 } else { 0 }
}

pub fn ink(plan: Plan, position: Int) -> Ink {
  require 1 <= position <= plan.book.page_count
  claim (result == :blank) == (position > plan.job.pages)
  claim (result == :color) == (position <= plan.job.pages and plan.job.color_pages.has(position))

  // The customer's pages can have color just when the side that they're printed on does.
  claim every spot: Spot {
    if position <= plan.job.pages
        and plan.book.has_spot(spot)
        and plan.book.page_at(spot) == position {
      (result != :black) == needs_color(plan.job, plan.book.signatures[spot.sheet], spot.side)
    }
  }

  claim never panics

  proof plan.is_small()
  if plan.is_blank(position) { return :blank }
  spot = plan.book.find(position) else panic("the page isn't in the book")
  if not needs_color(plan.job, plan.book.signatures[spot.sheet], spot.side) { return :black }
  if is_ordered(plan.job, position) { :color } else { :free }
}

// What `ink` says of one page, said of all the pages on a side.
proof fn inks_follow_the_side(plan: Plan, sheet: Int, side: Side) {
  require 0 <= sheet < plan.book.signatures.size

  spec signature = plan.book.signatures[sheet]
  spec has_color = needs_color(plan.job, signature, side)
  claim every slot, position in signature.pages_on(side) {
    1 <= position <= plan.book.page_count
      and (position > plan.job.pages or (ink(plan, position) != :black) == has_color)
  } by {
    spec spot = Spot { sheet, side, slot }
    prove plan.book.has_spot(spot) and plan.book.page_at(spot) == position
  }
}

// Ordering color on any or all of the free pages changes the plates of no side.
pub proof fn free_color_needs_no_plate(plan: Plan, more: Job, sheet: Int, side: Side) {
  require 0 <= sheet < plan.book.signatures.size and more.pages == plan.job.pages
  require every position in plan.job.color_pages { more.color_pages.has(position) }
  require every position in more.color_pages {
    plan.job.color_pages.has(position)
      or (1 <= position <= plan.book.page_count and ink(plan, position) == :free)
  }

  spec signature = plan.book.signatures[sheet]
  claim plates(more, signature, side) == plates(plan.job, signature, side)

  inks_follow_the_side(plan, sheet, side)
}

// Ordering color on one page brings color to its own side, and to no other.
pub proof fn one_page_colors_one_side(plan: Plan, more: Job, spot: Spot, sheet: Int, side: Side) {
  require plan.book.has_spot(spot) and 0 <= sheet < plan.book.signatures.size

  spec added = plan.book.page_at(spot)

  require more.pages == plan.job.pages and added <= plan.job.pages
  require every position: Int {
    more.color_pages.has(position) == (plan.job.color_pages.has(position) or position == added)
  }

  spec signature = plan.book.signatures[sheet]
  spec is_its_side = sheet == spot.sheet and side == spot.side
  claim needs_color(more, signature, side)
    == (is_its_side or needs_color(plan.job, signature, side))

  prove plan.book.find(added) == spot
  prove every slot, position in signature.pages_on(side) { is_its_side or position != added } by {
    spec here = Spot { sheet, side, slot }
    prove plan.book.has_spot(here) and plan.book.page_at(here) == position
  }
}

// One line of the job ticket. Its lists are in reading order.
pub data PressSide {
  sheet: Int,
  side: Side,
  plates: Int,
  pages: List<Int>,
  ordered: List<Int>,
  free: List<Int>,
  blanks: List<Int>,
}

pub fn PressSide.is_color(self) -> Bool { not @ordered.is_empty() }

pub fn PressSide.inks(self) -> Text {
  match @plates {
    0 => "Not printed"
    1 => "Black"
    else => "Full color"
  }
}

// All that a line has to say about a side. This goes by the job and the sheet alone, and doesn't
// ask `ink` or `plates`.
spec fn PressSide.describes(self, plan: Plan, sheet: Int, side: Side) -> Bool {
  (last, asked) = (plan.job.pages, plan.job.color_pages)
  has_color = @ordered.size > 0

  @sheet == sheet
    and @side == side
    and is_permutation(@pages, plan.book.signatures[sheet].pages_on(side))
    and (every i in 1..@pages.size { @pages[i - 1] <= @pages[i] })
    and @ordered == @pages.filter(position => position <= last and asked.has(position))
    and @free
      == @pages.filter(position => has_color and position <= last and not asked.has(position))
    and @blanks == @pages.filter(position => position > last)
    and @plates
      == if has_color { 4 } else if any position in @pages { position <= last } { 1 } else { 0 }
}

pub fn press_side(plan: Plan, sheet: Int, side: Side) -> PressSide {
  require 0 <= sheet < plan.book.signatures.size
  claim result.describes(plan, sheet, side)
  claim never panics

  proof plan.is_small()
  signature = plan.book.signatures[sheet]
  pages = signature.pages_on(side).sorted()
  proof inks_follow_the_side(plan, sheet, side)
  prove every position in pages { signature.pages_on(side).has(position) }
  prove every position in signature.pages_on(side) { pages.has(position) }
  spec has_color = needs_color(plan.job, signature, side)
  prove has_color == any position in pages { is_ordered(plan.job, position) }
  prove has_color == (pages.filter(position => ink(plan, position) == :color).size > 0)
  prove every position in pages {
    (ink(plan, position) == :free)
      == (has_color and position <= plan.job.pages and not plan.job.color_pages.has(position))
  }

  PressSide {
    sheet,
    side,
    plates: plates(plan.job, signature, side),
    pages,
    ordered: pages.filter(position => ink(plan, position) == :color),
    free: pages.filter(position => ink(plan, position) == :free),
    blanks: pages.filter(position => plan.is_blank(position)),
  }
}

pub fn press_sides(plan: Plan) -> List<PressSide> {
  claim result.size == 2 * plan.book.signatures.size
  claim every sheet in 0..plan.book.signatures.size {
    (front, back) = (result[2 * sheet], result[2 * sheet + 1])
    front.describes(plan, sheet, :front) and back.describes(plan, sheet, :back)
  }

  claim never panics

  List.filled_by(2 * plan.book.signatures.size, i => press_side(plan, i / 2, Side.all[i % 2]))
}

// All the pages that have this ink, each once and in reading order.
pub fn pages_with(plan: Plan, wanted: Ink) -> List<Int> {
  claim every position in result {
    1 <= position <= plan.book.page_count and ink(plan, position) == wanted
  }

  claim every position in 1..=plan.book.page_count {
    if ink(plan, position) == wanted { result.has(position) }
  }

  claim every i in 1..result.size { result[i - 1] < result[i] }
  claim never panics

  pages = List.filled_by(plan.book.page_count, i => i + 1)
  prove every position in 1..=plan.book.page_count { pages.has(position) } by {
    prove pages[position - 1] == position
  }

  pages.filter(position => ink(plan, position) == wanted)
}
