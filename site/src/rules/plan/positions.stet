// Which sheet each position is printed on, with a separate cover put around the book.
part of plan

// A separate cover is the sheet before the book's first. Its pages are at the two positions before
// page 1, and the two after the last bound page.
pub const cover_sheet = -1

pub fn Plan.first_sheet(self) -> Int {
  if @job.cover.is_separate() { cover_sheet } else { 0 }
}

pub fn Plan.has_sheet(self, sheet: Int) -> Bool { @first_sheet() <= sheet < @book.signatures.size }

// A separate cover is laid out as a signature of four pages, with the whole book tucked inside it.
pub fn Plan.signature(self, sheet: Int) -> Signature {
  require @has_sheet(sheet)

  if sheet != cover_sheet { return @book.signatures[sheet] }
  Signature { format: :four, first: -1, resume: @book.page_count + 1 }
}

pub fn Plan.first_position(self) -> Int {
  if @job.cover.is_separate() { -1 } else { 1 }
}

pub fn Plan.last_position(self) -> Int { @book.page_count + 1 - @first_position() }

pub fn Plan.has_position(self, position: Int) -> Bool {
  @first_position() <= position <= @last_position()
}

pub fn Plan.is_cover(self, position: Int) -> Bool {
  @has_position(position) and not (1 <= position <= @book.page_count)
}

pub spec fn Plan.has_spot(self, spot: Spot) -> Bool {
  @has_sheet(spot.sheet) and 0 <= spot.slot < @signature(spot.sheet).format.pages_per_side()
}

pub spec fn Plan.page_at(self, spot: Spot) -> Int {
  @signature(spot.sheet).page_in(spot.side, spot.slot)
}

// Every page, a separate cover's too, is printed in exactly one spot, and nothing else is printed.
pub fn Plan.find(self, position: Int) -> Spot? {
  claim (result is not none) == @has_position(position)
  claim if result is some(spot) { @has_spot(spot) and @page_at(spot) == position }
  claim if result is some(spot) { (spot.sheet == cover_sheet) == @is_cover(position) }
  claim every spot: Spot {
    if @has_spot(spot) and @page_at(spot) == position { result == spot }
  }

  if not @is_cover(position) { return @book.find(position) }
  (side, slot) = imposition.slot_of(:four, try @signature(cover_sheet).rank_of(position))
  Spot { sheet: cover_sheet, side, slot }
}

// How many pages lie over a spot once a separate cover is folded and put around the book. This goes
// by the paper alone, and never looks at a position.
spec fn Plan.pages_over(self, spot: Spot) -> Int {
  if spot.sheet != cover_sheet {
    return @book.pages_over(spot) + if @job.cover == :basic { 0 } else { 2 }
  }

  own = Format.four.follow(spot.side, spot.slot, 1).depth
  if own < 2 { own } else { own + @book.page_count }
}

// The first position is on top of the finished book, the next is under it, and so on.
pub proof fn Plan.reads_in_order(self, spot: Spot) {
  require @has_spot(spot)
  claim @page_at(spot) == @first_position() + @pages_over(spot)

  if spot.sheet == cover_sheet {
    imposition.folds_into_order(:four, spot.side, spot.slot)
  } else {
    book.reads_in_order(@book, spot)
  }
}
