fn sizes(job: Job) -> List<Int> { planned(job).book.signatures.map(it => it.format.pages) }

test "leftover pages go on short signatures, or on one that's filled with blanks" {
  expect sizes(Job { pages: 42 }) == [16, 16, 8, 4]
  expect planned(Job { pages: 42 }).blanks() == [42, 43]
  expect sizes(Job { pages: 42, leftovers: :one_sheet }) == [16, 16, 16]
  expect planned(Job { pages: 42, leftovers: :one_sheet }).blanks() == [42, 43, 44, 45, 46, 47]
  expect sizes(Job { pages: 42, placement: :first }) == [8, 4, 16, 16]
  expect sizes(Job { pages: 42, placement: :middle }) == [16, 8, 4, 16]
}

test "one sheet for the leftover pages is the smallest that will do, and goes where it's asked to" {
  job = Job { size: :digest, paper: :gloss_60, sheet: :large, leftovers: :one_sheet }
  expect [64, 65, 69, 73, 80, 81].map(pages => sizes(Job { ..job, pages }))
    == [[32, 32], [32, 32, 4], [32, 32, 8], [32, 32, 16], [32, 32, 16], [32, 32, 32]]
  expect sizes(Job { ..job, pages: 101, placement: :first }) == [8, 32, 32, 32]
  expect sizes(Job { ..job, pages: 101, placement: :middle }) == [32, 8, 32, 32]
  expect sizes(Job { ..job, pages: 9, placement: :middle }) == [16]
}

test "the sheet, the paper and the binding each limit a signature" {
  novel = Job { size: :trade, paper: :uncoated_50, sheet: :large, binding: :sewn }
  expect full_format(novel) == :thirty_two
  expect full_format(Job { ..novel, binding: :glued }) == :sixteen
  expect full_format(Job { ..novel, paper: :card_65 }) == :eight
  expect full_format(Job { size: :letter, sheet: :standard, binding: :glued }) == :sixteen
  expect full_format(Job { size: :letter, sheet: :small }) == :four

  // Four rows of 6 in pages take 25 in with their trim, which leaves nothing for the gripper.
  expect full_format(Job { ..novel, size: :landscape }) == :sixteen
}

test "a binding is available right up to its limits, counting blanks" {
  expect offer(Job { pages: 80 }, :stapled) is :available(_)
  expect offer(Job { pages: 81 }, :stapled) is :too_thick(4200)
  expect offer(Job { pages: 56 }, :sewn) is :too_thin(2800)
  expect offer(Job { pages: 57 }, :sewn) is :available(_)
  expect offer(Job { pages: 520, paper: :card_65 }, :sewn) is :available(_)
  expect offer(Job { pages: 521, paper: :card_65 }, :sewn) is :too_thick(60_260)
  expect offer(Job { pages: 48 }, :glued) is :too_thin(2400)
  expect offer(Job { pages: 49 }, :glued) is :available(_)
  expect offer(Job { pages: 344, paper: :card_65 }, :glued) is :available(_)
  expect offer(Job { pages: 345, paper: :card_65 }, :glued) is :too_thick(40_020)
}

test "another binding stands in for one that's unavailable, if any can" {
  expect planned(Job { pages: 100 }).job.binding == :glued
  expect planned(Job { pages: 100, binding: :sewn }).job.binding == :sewn
  expect planned(Job { pages: 20, binding: :sewn }).job.binding == :stapled
  expect choose(Job { pages: 600, paper: :card_65 }) is none
}

test "only staples count a separate cover toward their limit" {
  expect planned(Job { pages: 72, cover: :gloss_80 }).thickness() == 4000
  expect offer(Job { pages: 72, cover: :card_65 }, :stapled) is :too_thick(4060)
  expect planned(Job { pages: 72, cover: :card_65 }).thickness() == 3600
  expect offer(Job { pages: 48, cover: :board_12 }, :glued) is :too_thin(2400)
  expect offer(Job { pages: 56, cover: :board_12 }, :sewn) is :too_thin(2800)
  expect offer(Job { pages: 344, paper: :card_65, cover: :board_12 }, :glued) is :available(_)
  expect offer(Job { pages: 520, paper: :card_65, cover: :board_12 }, :sewn) is :available(_)
}
