import ./job { PageNumber }

test "neighbors are written as a range" {
  expect write(folio.numbered([1, 4, 5, 6, 9, 10])) == "1, 4–6, 9–10" and write([]) == ""
  expect with_noun(folio.numbered([3])) == "Page 3"
  expect with_noun(folio.numbered([3, 4])) == "Pages 3–4"
}

fn written(pages: [(Int, Int)]) -> Text {
  write(pages.map(((number, letter)) => Folio { number, letter }))
}

test "lettered pages are listed in their place, and apart from a range of numbers" {
  expect written([(52, 0), (53, 0), (53, 1), (53, 2), (54, 0)]) == "52–53, 53a–53b, 54"
  expect written([(8, 0), (40, 1), (40, 4), (40, 5), (41, 0)]) == "8, 40a, 40d–40e, 41"
  expect written([(15, 0), (16, 1), (16, 15)]) == "15, 16a, 16o"
}

test "ranges may be loosely typed" {
  expect read(" 9 - 10,,1 4–5, 4, ") == folio.numbered([1, 4, 5, 9, 10])
  expect read("").is_empty()
}

test "the cover's pages are listed in their place, and a range of them has no other page" {
  expect write(read("c1 – C4")) == "C1–C4" and read("c1-c4").size == 4
  expect write(read("c1-c4, 3, 4")) == "C1–C2, 3–4, C3–C4"
  expect write(read("C3 2 c1 C1")) == "C1, 2, C3"
}

test "the part that isn't a page is named" {
  for typed in [
    "0", "641", "9-3", "4-", "two", "1-2-3", "1.5", "1-99999999999999999999", "53a", "C0", "C5",
    "C2-3", "1-C4", "C3-C1", "C1-C5", "C1-",
  ] {
    found = {
      _ = read("1, {typed}")
      ""
    } catch e {
      e.text
    }

    expect found == typed
  }
}

test "what's written reads back" (drawn: List<PageNumber>, on_cover: [Bool; 4]) {
  inside = List.filled_by(most_pages, i => i + 1).filter(page => drawn.any(it => it == page))
  cover = List.filled_by(4, i => folio.of_cover(i + 1))
  pages = cover[..2].filter(it => on_cover[it.number - 1])
    + folio.numbered(inside)
    + cover[2..].filter(it => on_cover[it.number - 1])
  expect read(write(pages)) == pages
}
