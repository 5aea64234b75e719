// A job is all that the estimator has chosen. Everything else is worked out from it.
import ./folio { Folio }
import ./shop { Binding, Cover, PageSize, Paper, PressSheet }

pub const fewest_pages = 8
pub const most_pages = 640
pub const fewest_copies = 50
pub const most_copies = 100_000

pub type PageCount = Int where fewest_pages <= it <= most_pages, "Enter from 8 to 640 pages."
pub type PageNumber = Int where 1 <= it <= most_pages
pub type Copies = Int where fewest_copies <= it <= most_copies

// What to do with the pages that are left over once the full signatures are filled.
pub table Leftovers | label: Str {
  fewest_blanks     | "Fewest blanks"
  one_sheet         | "All on one sheet"
}

// Where the signatures for those pages go among the full ones.
pub type Placement = first | middle | last

pub data Job {
  name: Text = "",
  pages: PageCount = 54,
  copies: Copies = 1000,
  size: PageSize = :square,
  paper: Paper = :gloss_80,
  cover: Cover = :basic,
  sheet: PressSheet = :standard,
  binding: Binding = :stapled,
  leftovers: Leftovers = :fewest_blanks,
  placement: Placement = :last,
  // These two may go past the last page, so that shortening a book for a moment forgets nothing.
  color_pages: List<Folio> = [],
  blanks_after: PageNumber? = none,
}

// Whether the customer's first and last pages are the outside of the book.
pub fn Job.is_own_cover(self) -> Bool { @binding == :stapled and not @cover.is_separate() }

// The thickness of a cover that's folded around the signatures, as one that's stapled on is.
pub fn Job.nested_cover(self) -> Int {
  claim result == if @binding == :stapled and @cover != :basic { @cover.caliper } else { 0 }

  if @binding.assembly == :nested { @cover.caliper } else { 0 }
}

pub fn Job.blanks_after_text(self) -> Text { @blanks_after.map(page => "{page}") else "" }

pub fn Job.with_color(self, page: Folio, is_color: Bool) -> Job {
  claim result == Job { ..self, color_pages: result.color_pages }
  claim every other: Folio {
    result.color_pages.has(other) == if other == page { is_color } else { @color_pages.has(other) }
  }

  var color_pages = @color_pages.filter(other => other != page)
  if is_color { color_pages.push(page) }
  Job { ..self, color_pages: folio.in_reading_order(color_pages) }
}
