test "nested signatures share the two ends of the book" {
  book = Book([:sixteen, :eight, :four], :nested)
  expect book.signatures[0].pages_on(:front) == [5, 24, 21, 8, 4, 25, 28, 1]
  expect book.signatures[1].pages() == [9, 10, 11, 12, 17, 18, 19, 20]
  expect book.signatures[2].pages_on(:back) == [14, 15]
}

test "gathered signatures follow each other" {
  book = Book([:sixteen, :eight, :four], :gathered)
  expect book.signatures[1].pages_on(:front) == [21, 20, 24, 17]
  expect book.find(27) == Spot { sheet: 2, side: :back, slot: 1 }
  expect book.find(0) is none and book.find(29) is none
}

test "sections that are put together by hand read in order" (
  formats: List<Format>,
  assembly: Assembly,
) {
  book = Book(formats, assembly)
  var pages = List<Int>()
  for signature in book.signatures {
    at = if assembly == :nested { pages.size / 2 } else { pages.size }
    pages = pages[..at] + signature.pages() + pages[at..]
  }

  expect pages == List.filled_by(book.page_count, i => i + 1)
  expect book.signatures.flat_map(it => it.pages_on(:front) + it.pages_on(:back)).sorted() == pages
}
