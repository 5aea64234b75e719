// The other rules' tests use this too.
pub fn planned(job: Job) -> Plan { choose(job) else panic("no binding fits") }

test "a signature repeats to fill the sheet, even when it's the paper that keeps it short" {
  card = planned(Job { pages: 16, size: :digest, paper: :card_65, sheet: :large })
  expect Format.all.map(format => card.copies_per_sheet(format)) == [8, 4, 2, 1]
}

test "a signature is printed as many times as it fits, even where a larger one wouldn't" {
  // With its trim this is 18¼ × 12½ in, so two stand side by side on 23 × 35 in.
  expect planned(Job { size: :landscape }).copies_per_sheet(:eight) == 2

  // This is 16¼ × 8¼ in, and three take 24¾ in of a 19 × 25 in sheet.
  expect planned(Job { sheet: :half }).copies_per_sheet(:four) == 3

  // This is 17½ × 23 in, and there's no larger signature.
  expect planned(Job { size: :pocket, sheet: :large }).copies_per_sheet(:thirty_two) == 2
}
