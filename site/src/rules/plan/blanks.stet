// Where the added blanks go.
part of plan

// The furthest back that the blanks can go. If a book is its own cover, that's inside the cover.
fn Plan.last_page_before_blanks(self) -> Int {
  if @job.is_own_cover() { @job.pages - 1 } else { @job.pages }
}

// The blanks go after the page that was asked for, or else as far back as they can.
fn Plan.pages_before_blanks(self) -> Int {
  last = @last_page_before_blanks()
  if @job.blanks_after is some(page) and page < last { page } else { last }
}

fn Plan.blank_count(self) -> Int { @book.page_count - @job.pages }

pub fn Plan.is_blank(self, position: Int) -> Bool {
  @pages_before_blanks() < position <= @pages_before_blanks() + @blank_count()
}

// Whether moving the blanks has turned left pages into right ones, and the reverse.
pub fn Plan.changes_sides(self) -> Bool {
  @blank_count() % 2 == 1 and @pages_before_blanks() < @last_page_before_blanks()
}

// Why the blanks aren't after the page that was asked for.
pub type Unmet = past_the_end(Int) | back_cover(Int)

// A page that the book doesn't have is flagged even if there are no blanks, or there's no plan.
pub fn unmet_blanks(job: Job, planned: Plan?) -> Unmet? {
  claim (result is some(:past_the_end(_)))
    == (job.blanks_after is some(asked) and asked > job.pages)
  claim if result is some(:past_the_end(named) | :back_cover(named)) {
    job.blanks_after is some(asked) and asked == named
  }

  // Blanks are never anywhere else without a flag, and those that are in their place get none.
  claim if planned is some(made) and made.job == Job { ..job, binding: made.job.binding } {
    if job.blanks_after is some(asked) and asked <= job.pages {
      (result is none) == (made.blanks().is_empty() or made.is_blank(made.position_of(asked) + 1))
        and (result is none or (made.job.is_own_cover() and asked == job.pages))
    }
  }

  page = try job.blanks_after
  if page > job.pages { return :past_the_end(page) }
  plan = try planned
  if plan.blank_count() > 0 and page > plan.last_page_before_blanks() { return :back_cover(page) }
  none
}

// The positions of the blanks that fill out the sheets.
pub fn Plan.blanks(self) -> List<Int> {
  claim @job.pages + result.size == @book.page_count
  claim every position in 1..=@book.page_count { result.has(position) == @is_blank(position) }

  // They're directly after the page that was asked for, if another follows it. Otherwise they're
  // just before the last page of a stapled book with the basic cover, and after that of any other.
  // They're lettered after the page that they follow, but after the last they're numbered on.
  claim every index, position in result {
    if @job.blanks_after is some(page) and page < @job.pages {
      position == page + 1 + index
        and @folio_at(position) == Folio { number: page, letter: index + 1 }
    } else if @job.binding == :stapled and @job.cover == :basic {
      position == @job.pages + index
        and @folio_at(position) == Folio { number: @job.pages - 1, letter: index + 1 }
    } else {
      position == @job.pages + 1 + index and @folio_at(position) == Folio { number: position }
    }
  }

  // There are letters enough for them.
  claim result.size <= 26

  first = @pages_before_blanks() + 1
  positions = List.filled_by(@blank_count(), index => first + index)
  prove every position in first..first + @blank_count() { positions.has(position) } by {
    prove positions[position - first] == position
  }

  positions
}
