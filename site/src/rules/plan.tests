pub fn planned(job: Job) -> Plan { choose(job) else panic("no binding fits") }

fn sizes(job: Job) -> List<Int> { planned(job).book.signatures.map(it => it.format.pages) }

test "leftover pages go on short signatures, or on one that's filled with blanks" {
  expect sizes(Job { pages: 42 }) == [16, 16, 8, 4]
  expect planned(Job { pages: 42 }).blanks() == [42, 43]
  expect sizes(Job { pages: 42, leftovers: :one_sheet }) == [16, 16, 16]
  expect planned(Job { pages: 42, leftovers: :one_sheet }).blanks() == [42, 43, 44, 45, 46, 47]
  expect sizes(Job { pages: 42, placement: :first }) == [8, 4, 16, 16]
  expect sizes(Job { pages: 42, placement: :middle }) == [16, 8, 4, 16]
}

test "one sheet for the leftover pages is the smallest that will do, and goes where it's asked to" {
  job = Job { size: :digest, paper: :gloss_60, sheet: :large, leftovers: :one_sheet }
  expect [64, 65, 69, 73, 80, 81].map(pages => sizes(Job { ..job, pages }))
    == [[32, 32], [32, 32, 4], [32, 32, 8], [32, 32, 16], [32, 32, 16], [32, 32, 32]]
  expect sizes(Job { ..job, pages: 101, placement: :first }) == [8, 32, 32, 32]
  expect sizes(Job { ..job, pages: 101, placement: :middle }) == [32, 8, 32, 32]
  expect sizes(Job { ..job, pages: 9, placement: :middle }) == [16]
}

test "the sheet, the paper and the binding each limit a signature" {
  novel = Job { size: :trade, paper: :uncoated_50, sheet: :large, binding: :sewn }
  expect full_format(novel) == :thirty_two
  expect full_format(Job { ..novel, binding: :glued }) == :sixteen
  expect full_format(Job { ..novel, paper: :card_65 }) == :eight
  expect full_format(Job { size: :letter, sheet: :standard, binding: :glued }) == :sixteen
  expect full_format(Job { size: :letter, sheet: :small }) == :four

  // Four rows of 6 in pages take 25 in with their trim, which leaves nothing for the gripper.
  expect full_format(Job { ..novel, size: :landscape }) == :sixteen
}

test "a binding is available right up to its limits, counting blanks" {
  expect offer(Job { pages: 80 }, :stapled) is :available(_)
  expect offer(Job { pages: 81 }, :stapled) is :too_thick(4200)
  expect offer(Job { pages: 56 }, :sewn) is :too_thin(2800)
  expect offer(Job { pages: 57 }, :sewn) is :available(_)
  expect offer(Job { pages: 520, paper: :card_65 }, :sewn) is :available(_)
  expect offer(Job { pages: 521, paper: :card_65 }, :sewn) is :too_thick(60_260)
  expect offer(Job { pages: 48 }, :glued) is :too_thin(2400)
  expect offer(Job { pages: 49 }, :glued) is :available(_)
  expect offer(Job { pages: 344, paper: :card_65 }, :glued) is :available(_)
  expect offer(Job { pages: 345, paper: :card_65 }, :glued) is :too_thick(40_020)
}

test "another binding stands in for one that's unavailable, if any can" {
  expect planned(Job { pages: 100 }).job.binding == :glued
  expect planned(Job { pages: 100, binding: :sewn }).job.binding == :sewn
  expect planned(Job { pages: 20, binding: :sewn }).job.binding == :stapled
  expect choose(Job { pages: 600, paper: :card_65 }) is none
}

test "creep grows to the center of a stapled book, and starts over in each sewn section" {
  stapled = planned(Job { pages: 64 })
  expect [1, 2, 3, 17, 32, 33, 62, 64].map(page => stapled.creep(page))
    == [0, 0, 100, 800, 1500, 1500, 100, 0]
  sewn = planned(Job { pages: 64, binding: :sewn })
  expect [1, 8, 9, 16, 17, 19].map(page => sewn.creep(page)) == [0, 300, 300, 0, 0, 100]
  expect (stapled.worst_creep(), sewn.worst_creep()) == (1500, 300)
}

test "a signature repeats to fill the sheet, even when it's the paper that keeps it short" {
  card = planned(Job { pages: 16, size: :digest, paper: :card_65, sheet: :large })
  expect Format.all.map(format => card.copies_per_sheet(format)) == [8, 4, 2, 1]
}

test "a signature is printed as many times as it fits, even where a larger one wouldn't" {
  // With its trim this is 18¼ × 12½ in, so two stand side by side on 23 × 35 in.
  expect planned(Job { size: :landscape }).copies_per_sheet(:eight) == 2

  // This is 16¼ × 8¼ in, and three take 24¾ in of a 19 × 25 in sheet.
  expect planned(Job { sheet: :half }).copies_per_sheet(:four) == 3

  // This is 17½ × 23 in, and there's no larger signature.
  expect planned(Job { size: :pocket, sheet: :large }).copies_per_sheet(:thirty_two) == 2
}

test "the worst creep is in the largest sewn section, wherever that is" {
  for placement in [job.Placement.first, :middle, :last] {
    expect planned(Job { pages: 68, binding: :sewn, placement }).worst_creep() == 300
  }
}

test "only staples count a separate cover toward their limit" {
  expect planned(Job { pages: 72, cover: :gloss_80 }).thickness() == 4000
  expect offer(Job { pages: 72, cover: :card_65 }, :stapled) is :too_thick(4060)
  expect planned(Job { pages: 72, cover: :card_65 }).thickness() == 3600
  expect offer(Job { pages: 48, cover: :board_12 }, :glued) is :too_thin(2400)
  expect offer(Job { pages: 56, cover: :board_12 }, :sewn) is :too_thin(2800)
  expect offer(Job { pages: 344, paper: :card_65, cover: :board_12 }, :glued) is :available(_)
  expect offer(Job { pages: 520, paper: :card_65, cover: :board_12 }, :sewn) is :available(_)
}

test "a stapled cover adds its thickness to each page's creep, and a sewn one doesn't" {
  stapled = planned(Job { pages: 64, cover: :card_65 })
  expect [1, 3, 32, 64].map(page => stapled.creep(page)) == [230, 330, 1730, 230]
  sewn = planned(Job { pages: 64, cover: :card_65, binding: :sewn })
  expect (sewn.creep(1), stapled.worst_creep(), sewn.worst_creep()) == (0, 1730, 300)
}

test "inside a separate cover, a stapled book's blanks are numbered and come last" {
  booklet = planned(Job { cover: :card_65 })
  expect booklet.folios(booklet.blanks()) == folio.numbered([55, 56])
  expect booklet.position_of(54) == 54
}

fn blank_names(job: Job) -> Text {
  booklet = planned(job)
  booklet.folios(booklet.blanks()).map(folio => "{folio}").join(" ")
}

test "blanks are lettered after the page that was asked for, and numbered on after the last" {
  expect blank_names(Job { blanks_after: 1 }) == "1a 1b"
  expect blank_names(Job { blanks_after: 53, binding: :glued }) == "53a 53b"
  expect blank_names(Job { blanks_after: 54, binding: :glued }) == "55 56"
  expect blank_names(Job { blanks_after: 54, cover: :card_65 }) == "55 56"
  expect blank_names(Job { blanks_after: 55, binding: :glued }) == "55 56"
  expect blank_names(Job { blanks_after: 55 }) == "53a 53b"
}

test "no blank goes after a page that's the back cover" {
  expect blank_names(Job { blanks_after: 54 }) == "53a 53b"
  expect blank_names(Job { blanks_after: 22, pages: 22, binding: :glued }) == "21a 21b"
}

test "the pages after the blanks are bound later, and a number past the end gives the last" {
  booklet = planned(Job { blanks_after: 20, binding: :glued })
  expect [1, 20, 21, 53, 54, 55, Int.max_value()].map(page => booklet.position_of(page))
    == [1, 20, 23, 55, 56, 56, 56]
}
