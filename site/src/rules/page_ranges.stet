// Lists of pages, written as in "C1, 1, 4, 8–9".
import ./folio { Folio }
import ./job { most_pages }

pub data BadRange { text: Text }

// Returns the pages in order, each once. Commas or spaces separate the ranges.
pub fn read(typed: Str) -> List<Folio> {
  plain = typed.replace("–", "-").split('-').list().map(part => part.trim()).join("-")
  var pages = Set<Folio>()
  for range in plain.replace(",", " ").words() {
    (first, last) = read_range(range) else fail BadRange { text: range }
    for number in first.number..=last.number { pages.add(Folio { ..first, number }) }
  }

  folio.in_reading_order(pages.keys())
}

fn read_range(range: Str) -> (Folio, Folio)? {
  (start, end) = range.cut('-')
  first = try read_page(start)
  last = try read_page(end else start)
  if first.is_cover == last.is_cover and first.number <= last.number { (first, last) } else { none }
}

fn read_page(name: Str) -> Folio? {
  number = name.parse_digits(10) else return folio.read_cover(name)
  if 1 <= number <= most_pages { Folio { number } } else { none }
}

// The pages have to be in order.
pub fn write(pages: [Folio]) -> Text {
  var runs = List<(Folio, Folio)>()
  for page in pages {
    if runs.last() is some((_, last)) and is_next_in_range(last, page) {
      runs[runs.size - 1].1 = page
    } else {
      runs.push((page, page))
    }
  }

  runs.map(((first, last)) => if first == last { "{first}" } else { "{first}–{last}" }).join(", ")
}

// A range has only numbered pages, only lettered ones, or only the cover's.
fn is_next_in_range(last: Folio, page: Folio) -> Bool {
  next = if last.letter == 0 { (last.number + 1, 0) } else { (last.number, last.letter + 1) }
  page.is_cover == last.is_cover and (page.number, page.letter) == next
}

pub fn with_noun(pages: [Folio]) -> Text {
  "{if pages.size == 1 { "Page" } else { "Pages" }} {write(pages)}"
}
