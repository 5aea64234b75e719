test "inside a separate cover, a stapled book's blanks are numbered and come last" {
  booklet = planned(Job { cover: :card_65 })
  expect booklet.folios(booklet.blanks()) == folio.numbered([55, 56])
  expect booklet.position_of(54) == 54
}

fn blank_names(job: Job) -> Text {
  booklet = planned(job)
  booklet.folios(booklet.blanks()).map(folio => "{folio}").join(" ")
}

test "blanks are lettered after the page that was asked for, and numbered on after the last" {
  expect blank_names(Job { blanks_after: 1 }) == "1a 1b"
  expect blank_names(Job { blanks_after: 53, binding: :glued }) == "53a 53b"
  expect blank_names(Job { blanks_after: 54, binding: :glued }) == "55 56"
  expect blank_names(Job { blanks_after: 54, cover: :card_65 }) == "55 56"
  expect blank_names(Job { blanks_after: 55, binding: :glued }) == "55 56"
  expect blank_names(Job { blanks_after: 55 }) == "53a 53b"
}

test "no blank goes after a page that's the back cover" {
  expect blank_names(Job { blanks_after: 54 }) == "53a 53b"
  expect blank_names(Job { blanks_after: 22, pages: 22, binding: :glued }) == "21a 21b"
}

test "the pages after the blanks are bound later, and a number past the end gives the last" {
  booklet = planned(Job { blanks_after: 20, binding: :glued })
  expect [1, 20, 21, 53, 54, 55, Int.max_value()].map(page => booklet.position_of(page))
    == [1, 20, 23, 55, 56, 56, 56]
}
