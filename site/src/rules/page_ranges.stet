// Lists of pages, written as in "1, 4, 8–9".
import ./folio { Folio }
import ./job { most_pages }

pub data BadRange { text: Text }

// Returns the pages in order, each once. Commas or spaces separate the ranges.
pub fn read(typed: Str) -> List<Folio> {
  plain = typed.replace("–", "-").split('-').list().map(part => part.trim()).join("-")
  var pages = Set<Int>()
  for range in plain.replace(",", " ").words() {
    (first, last) = read_range(range) else fail BadRange { text: range }
    for page in first..=last { pages.add(page) }
  }

  folio.numbered(pages.keys().sorted())
}

fn read_range(range: Str) -> (Int, Int)? {
  (start, end) = range.cut('-')
  first = try start.parse_digits(10)
  last = try (end else start).parse_digits(10)
  if 1 <= first <= last <= most_pages { (first, last) } else { none }
}

// The pages have to be in order.
pub fn write(pages: [Folio]) -> Text {
  var runs = List<(Folio, Folio)>()
  for page in pages {
    if runs.last() is some((_, last)) and page == next_in_range(last) {
      runs[runs.size - 1].1 = page
    } else {
      runs.push((page, page))
    }
  }

  runs.map(((first, last)) => if first == last { "{first}" } else { "{first}–{last}" }).join(", ")
}

// A range has only numbered pages, or only lettered ones.
fn next_in_range(last: Folio) -> Folio {
  if last.letter == 0 { return Folio { number: last.number + 1 } }
  Folio { ..last, letter: last.letter + 1 }
}

pub fn with_noun(pages: [Folio]) -> Text {
  "{if pages.size == 1 { "Page" } else { "Pages" }} {write(pages)}"
}
