// Where the added blanks go.
part of plan

// The furthest back that the blanks can go. If a book is its own cover, that's inside the cover.
internal fn Plan.last_page_before_blanks(self) -> Int {
  if @job.is_own_cover() { @job.pages - 1 } else { @job.pages }
}

// The blanks go after the page that was asked for, or else as far back as they can.
internal fn Plan.pages_before_blanks(self) -> Int {
  last = @last_page_before_blanks()
  if @job.blanks_after is some(page) and page < last { page } else { last }
}

pub fn Plan.blank_count(self) -> Int { @book.page_count - @job.pages }

pub fn Plan.is_blank(self, position: Int) -> Bool {
  @pages_before_blanks() < position <= @pages_before_blanks() + @blank_count()
}

// The positions of the blanks that fill out the sheets.
pub fn Plan.blanks(self) -> List<Int> {
  claim @job.pages + result.size == @book.page_count and result.size == @blank_count()
  claim every position in 1..=@book.page_count { result.has(position) == @is_blank(position) }

  // They're directly after the page that was asked for, if another follows it. Otherwise they're
  // just before the last page of a stapled book with the basic cover, and after that of any other.
  // They're lettered after the page that they follow, but after the last they're numbered on.
  claim every index, position in result {
    if @job.blanks_after is some(page) and page < @job.pages {
      position == page + 1 + index
        and @folio_at(position) == Folio { number: page, letter: index + 1 }
    } else if @job.binding == :stapled and @job.cover == :basic {
      position == @job.pages + index
        and @folio_at(position) == Folio { number: @job.pages - 1, letter: index + 1 }
    } else {
      position == @job.pages + 1 + index and @folio_at(position) == Folio { number: position }
    }
  }

  // There are letters enough for them.
  claim result.size <= 26

  first = @pages_before_blanks() + 1
  positions = List.filled_by(@blank_count(), index => first + index)
  prove every position in first..first + @blank_count() { positions.has(position) } by {
    prove positions[position - first] == position
  }

  positions
}
