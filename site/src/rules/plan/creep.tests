test "creep grows to the center of a stapled book, and starts over in each sewn section" {
  stapled = planned(Job { pages: 64 })
  expect [1, 2, 3, 17, 32, 33, 62, 64].map(page => stapled.creep(page))
    == [0, 0, 100, 800, 1500, 1500, 100, 0]
  sewn = planned(Job { pages: 64, binding: :sewn })
  expect [1, 8, 9, 16, 17, 19].map(page => sewn.creep(page)) == [0, 300, 300, 0, 0, 100]
  expect (stapled.worst_creep(), sewn.worst_creep()) == (1500, 300)
}

test "the worst creep is in the largest sewn section, wherever that is" {
  for placement in [job.Placement.first, :middle, :last] {
    expect planned(Job { pages: 68, binding: :sewn, placement }).worst_creep() == 300
  }
}

test "a stapled cover adds its thickness to each page's creep, and a sewn one doesn't" {
  stapled = planned(Job { pages: 64, cover: :card_65 })
  expect [1, 3, 32, 64].map(page => stapled.creep(page)) == [230, 330, 1730, 230]
  sewn = planned(Job { pages: 64, cover: :card_65, binding: :sewn })
  expect (sewn.creep(1), stapled.worst_creep(), sewn.worst_creep()) == (0, 1730, 300)
}
