// A press prints a whole side of a sheet at once. So one color page pays for its side, and the
// other pages there can have color for nothing.
import ./book { Spot }
import ./folding { Side }
import ./folio { Folio }
import ./job { Job }
import ./plan { Plan }
import ./signature { Signature }

pub table Ink | label: Str {
  color       | "Color"
  free        | "Free color"
  black       | "Black only"
  blank       | "Added blank"
}

pub fn is_ordered(plan: Plan, position: Int) -> Bool {
  // Color goes wherever the customer's page is bound, and nowhere else.
  claim if plan.has_position(position) {
    result
      == any page in plan.job.color_pages { plan.has_page(page) and plan.nearest(page) == position }
  }

  not plan.is_blank(position) and plan.job.color_pages.has(plan.folio_at(position))
}

pub fn needs_color(plan: Plan, signature: Signature, side: Side) -> Bool {
  claim result == any position in signature.pages_on(side) { is_ordered(plan, position) }

  signature.pages_on(side).any(position => is_ordered(plan, position))
}

pub fn is_printed(plan: Plan, signature: Signature, side: Side) -> Bool {
  signature.pages_on(side).any(position => not plan.is_blank(position))
}

// Color takes four plates, and a side that has only blanks takes none.
pub fn plates(plan: Plan, signature: Signature, side: Side) -> Int {
  if needs_color(plan, signature, side) { return 4 }
  if is_printed(plan, signature, side) { 1 } else { 0 }
}

pub fn ink(plan: Plan, position: Int) -> Ink {
  require plan.has_position(position)
  claim (result == :blank) == plan.is_blank(position)
  claim (result == :color) == is_ordered(plan, position)

  // The customer's pages can have color just when the side that they're printed on does.
  claim every spot: Spot {
    if not plan.is_blank(position) and plan.has_spot(spot) and plan.page_at(spot) == position {
      (result != :black) == needs_color(plan, plan.signature(spot.sheet), spot.side)
    }
  }

  claim never panics

  proof plan.is_small()
  if plan.is_blank(position) { return :blank }
  spot = plan.find(position) else panic("the page isn't in the book")
  if not needs_color(plan, plan.signature(spot.sheet), spot.side) { return :black }
  if is_ordered(plan, position) { :color } else { :free }
}

// What `ink` says of one page, said of all the pages on a side.
proof fn inks_follow_the_side(plan: Plan, sheet: Int, side: Side) {
  require plan.has_sheet(sheet)

  spec signature = plan.signature(sheet)
  spec has_color = needs_color(plan, signature, side)
  claim every slot, position in signature.pages_on(side) {
    plan.has_position(position)
      and (plan.is_blank(position) or (ink(plan, position) != :black) == has_color)
  } by {
    spec spot = Spot { sheet, side, slot }
    prove plan.has_spot(spot) and plan.page_at(spot) == position
  }
}

// Whether two plans differ in nothing but their color pages.
pub spec fn is_same_book(plan: Plan, more: Plan) -> Bool {
  more.book == plan.book and more.job == Job { ..plan.job, color_pages: more.job.color_pages }
}

// Ordering color on any or all of the free pages changes the plates of no side.
pub proof fn free_color_needs_no_plate(plan: Plan, more: Plan, sheet: Int, side: Side) {
  require plan.has_sheet(sheet) and is_same_book(plan, more)
  require every page in plan.job.color_pages { more.job.color_pages.has(page) }
  require every page in more.job.color_pages {
    plan.job.color_pages.has(page)
      or (plan.has_page(page) and ink(plan, plan.nearest(page)) == :free)
  }

  spec signature = plan.signature(sheet)
  claim plates(more, signature, side) == plates(plan, signature, side)

  inks_follow_the_side(plan, sheet, side)
}

// Ordering color on one page brings color to its own side, and to no other.
pub proof fn one_page_colors_one_side(plan: Plan, more: Plan, spot: Spot, sheet: Int, side: Side) {
  require plan.has_spot(spot) and plan.has_sheet(sheet)

  spec added = plan.page_at(spot)

  require is_same_book(plan, more) and not plan.is_blank(added)
  require every page: Folio {
    more.job.color_pages.has(page)
      == (plan.job.color_pages.has(page) or page == plan.folio_at(added))
  }

  spec signature = plan.signature(sheet)
  spec is_its_side = sheet == spot.sheet and side == spot.side
  claim needs_color(more, signature, side) == (is_its_side or needs_color(plan, signature, side))

  prove plan.find(added) == spot
  inks_follow_the_side(plan, sheet, side)
  prove every slot, position in signature.pages_on(side) { is_its_side or position != added } by {
    spec here = Spot { sheet, side, slot }
    prove plan.has_spot(here) and plan.page_at(here) == position
  }
}

// One line of the job ticket. Its lists are of positions, in reading order.
pub data PressSide {
  sheet: Int,
  side: Side,
  plates: Int,
  pages: List<Int>,
  ordered: List<Int>,
  free: List<Int>,
  blanks: List<Int>,
}

pub fn PressSide.is_color(self) -> Bool { not @ordered.is_empty() }

pub fn PressSide.inks(self) -> Text {
  match @plates {
    0 => "Not printed"
    1 => "Black"
    else => "Full color"
  }
}

// All that a line has to say about a side. This goes by the job and the sheet alone, and doesn't
// ask `ink` or `plates`.
spec fn PressSide.describes(self, plan: Plan, sheet: Int, side: Side) -> Bool {
  has_color = @ordered.size > 0

  @sheet == sheet
    and @side == side
    and is_permutation(@pages, plan.signature(sheet).pages_on(side))
    and (every i in 1..@pages.size { @pages[i - 1] <= @pages[i] })
    and @ordered == @pages.filter(position => is_ordered(plan, position))
    and @free == @pages.filter(
      position => has_color and not plan.is_blank(position) and not is_ordered(plan, position)
    )
    and @blanks == @pages.filter(position => plan.is_blank(position))
    and @plates
      == if has_color {
        4
      } else if any position in @pages { not plan.is_blank(position) } {
        1
      } else {
        0
      }
}

// A side's inks and plates, in the terms of `describes`, whatever order its pages are listed in.
proof fn inks_of_a_line(plan: Plan, sheet: Int, side: Side, pages: [Int]) {
  require plan.has_sheet(sheet)

  spec signature = plan.signature(sheet)

  require is_permutation(pages, signature.pages_on(side))

  spec has_color = needs_color(plan, signature, side)
  claim every position in pages { plan.has_position(position) }
  claim has_color == any position in pages { is_ordered(plan, position) }
  claim every position in pages {
    (ink(plan, position) == :color) == is_ordered(plan, position)
  }

  claim every position in pages {
    (ink(plan, position) == :free)
      == (has_color and not plan.is_blank(position) and not is_ordered(plan, position))
  }

  claim plates(plan, signature, side)
    == if has_color {
      4
    } else if any position in pages { not plan.is_blank(position) } {
      1
    } else {
      0
    }

  inks_follow_the_side(plan, sheet, side)
  prove every position in pages { signature.pages_on(side).has(position) }
}

pub fn press_side(plan: Plan, sheet: Int, side: Side) -> PressSide {
  require plan.has_sheet(sheet)
  claim result.describes(plan, sheet, side)
  claim never panics

  proof plan.is_small()
  signature = plan.signature(sheet)
  pages = signature.pages_on(side).sorted()
  proof inks_of_a_line(plan, sheet, side, pages)
  prove every position in pages { plan.has_position(position) }
  ordered = pages.filter(position => ink(plan, position) == :color)
  free = pages.filter(position => ink(plan, position) == :free)
  spec has_color = ordered.size > 0
  prove has_color == needs_color(plan, signature, side)
  prove every position in pages {
    (ink(plan, position) == :free)
      == (has_color and not plan.is_blank(position) and not is_ordered(plan, position))
  }

  prove free == pages.filter(
    position => has_color and not plan.is_blank(position) and not is_ordered(plan, position)
  )

  PressSide {
    sheet,
    side,
    plates: plates(plan, signature, side),
    pages,
    ordered,
    free,
    blanks: pages.filter(position => plan.is_blank(position)),
  }
}

// A separate cover's two sides come first.
pub fn press_sides(plan: Plan) -> List<PressSide> {
  claim result.size == 2 * plan.book.signatures.size + if plan.job.cover == :basic { 0 } else { 2 }
  claim every sheet in plan.first_sheet()..plan.book.signatures.size {
    at = 2 * (sheet - plan.first_sheet())
    result[at].describes(plan, sheet, :front) and result[at + 1].describes(plan, sheet, :back)
  }

  claim never panics

  first = plan.first_sheet()
  count = plan.book.signatures.size - first
  List.filled_by(2 * count, i => press_side(plan, first + i / 2, Side.all[i % 2]))
}

// All of the customer's pages that have this ink, by their own names, each once and in order.
pub fn pages_with(plan: Plan, wanted: Ink) -> List<Folio> {
  claim every page in result {
    plan.has_page(page) and ink(plan, plan.nearest(page)) == wanted
  }

  claim every page: Folio {
    if plan.has_page(page) and ink(plan, plan.nearest(page)) == wanted { result.has(page) }
  }

  claim every i in 1..result.size { plan.nearest(result[i - 1]) < plan.nearest(result[i]) }
  claim never panics

  first = plan.first_position()
  positions = List.filled_by(plan.last_position() + 1 - first, i => first + i)
  prove every position in first..=plan.last_position() { positions.has(position) } by {
    prove positions[position - first] == position
  }

  prove every page: Folio {
    if plan.has_page(page) {
      plan.folio_at(plan.nearest(page)) == page and not plan.is_blank(plan.nearest(page))
    }
  }

  plan.folios(positions.filter(it => not plan.is_blank(it) and ink(plan, it) == wanted))
}
