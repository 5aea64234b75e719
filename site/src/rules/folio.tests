type Letter = Int where 0 <= it <= 26

test "a folio reads back from its name" (number: u16, letter: Letter) {
  folio = Folio { number, letter }
  expect Folio.read("{folio}") == folio
}

test "a name is a number, and at most one letter in either case" {
  expect Folio.read("53B") == Folio { number: 53, letter: 2 }
  for typed in ["", "a", "53ab", "53 a", "53é", "5.5"] { expect Folio.read(typed) is none }
}
