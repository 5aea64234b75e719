// What the page at each position is called, and where the page of each name is.
part of plan

// What the page at a position is called.
pub fn Plan.folio_at(self, position: Int) -> Folio {
  if @is_cover(position) {
    return folio.of_cover(2 + if position < 1 { position } else { position - @book.page_count })
  }

  before = @pages_before_blanks()
  if position <= before or before == @job.pages { return Folio { number: position } }
  if @is_blank(position) { return Folio { number: before, letter: position - before } }
  Folio { number: position - @blank_count() }
}

pub fn Plan.folios(self, positions: [Int]) -> List<Folio> {
  positions.map(position => @folio_at(position))
}

// Whether the customer supplies a page of this name.
pub fn Plan.has_page(self, page: Folio) -> Bool {
  if page.is_cover { return @job.cover.is_separate() }
  page.letter == 0 and 1 <= page.number <= @job.pages
}

// Where the page with this number is bound. Any number past the end gives the last inside page.
pub fn Plan.position_of(self, page: Int) -> Int {
  before = @pages_before_blanks()
  passed = if page <= before or before == @job.pages { 0 } else { @blank_count() }
  if page < @book.page_count - passed { page + passed } else { @book.page_count }
}

// Where a folio is bound. If the book has no such blank, this goes by its number alone, and if it
// has no separate cover, that stands for its first or last page.
pub fn Plan.nearest(self, folio: Folio) -> Int {
  claim @has_position(result)
  claim every position in @first_position()..=@last_position() {
    if @folio_at(position) == folio { result == position }
  }

  if folio.is_cover {
    position = folio.number - 2 + if folio.is_front_cover() { 0 } else { @book.page_count }
    return position.clamp(@first_position(), @last_position())
  }

  by_number = @position_of(max(folio.number, 1))
  if folio.letter == 0 { return by_number }
  @blanks().first_where(position => @folio_at(position) == folio) else by_number
}

// The customer's pages are bound in order and under their own numbers, and all the rest are blanks.
pub proof fn Plan.binds_each_page_once(self) {
  claim every page in 1..=@job.pages {
    position = @position_of(page)
    1 <= position <= @book.page_count
      and not @is_blank(position)
      and @folio_at(position) == Folio { number: page }
  }

  claim every page in 1..@job.pages { @position_of(page) < @position_of(page + 1) }
  claim every position in 1..=@book.page_count {
    page = @folio_at(position).number
    @is_blank(position) or (1 <= page <= @job.pages and @position_of(page) == position)
  }
}

// With the basic cover, a stapled book's two outside pages are the customer's first and last.
pub proof fn Plan.keeps_its_covers(self) {
  require @job.binding == :stapled and @job.cover == :basic
  claim @folio_at(1) == Folio { number: 1 } and not @is_blank(1)
  claim @folio_at(@book.page_count) == Folio { number: @job.pages }
    and not @is_blank(@book.page_count)
}

// With a separate cover a book reads C1, C2, the inside pages, C3, C4. None of the four is a blank.
pub proof fn Plan.reads_from_cover_to_cover(self) {
  spec (first, last) = (@first_position(), @last_position())
  claim if @job.cover == :basic { first == 1 and last == @book.page_count }
  claim if @job.cover != :basic {
    first + 2 == 1
      and last - 2 == @book.page_count
      and every index, position in [first, first + 1, last - 1, last] {
        @folio_at(position) == Folio { number: index + 1, is_cover: true }
          and not @is_blank(position)
      }
  }

  claim every position in 1..=@book.page_count { not @folio_at(position).is_cover }
}
