// Lists of pages, written as in "1, 4, 8–9".

// The pages have to be in order.
pub fn write(pages: [Int]) -> Text {
  var runs = List<(Int, Int)>()
  for page in pages {
    if runs.last() is some((_, last)) and last + 1 == page {
      runs[runs.size - 1].1 = page
    } else {
      runs.push((page, page))
    }
  }

  runs.map(((first, last)) => if first == last { "{first}" } else { "{first}–{last}" }).join(", ")
}

pub fn with_noun(pages: [Int]) -> Text {
  "{if pages.size == 1 { "Page" } else { "Pages" }} {write(pages)}"
}

expect write([1, 4, 5, 6, 9, 10]) == "1, 4–6, 9–10" and write([]) == ""
expect with_noun([3]) == "Page 3" and with_noun([3, 4]) == "Pages 3–4"
