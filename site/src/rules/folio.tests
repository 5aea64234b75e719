type Letter = Int where 0 <= it <= 26

test "a folio reads back from its name" (number: u16, letter: Letter) {
  folio = Folio { number, letter }
  expect Folio.read("{folio}") == folio
}

test "a name is a number, and at most one letter in either case" {
  expect Folio.read("53B") == Folio { number: 53, letter: 2 }
  for typed in ["", "a", "53ab", "53 a", "53é", "5.5"] { expect Folio.read(typed) is none }
}

test "a cover page is C1 to C4, in either case" {
  expect ["C1", "c2", "c3", "C4"].map(typed => "{Folio.read(typed) else Folio { number: 0 }}")
    == ["C1", "C2", "C3", "C4"]
  for typed in ["C", "C0", "C5", "C01", "C12", "C1a", "C 1", "D1"] {
    expect Folio.read(typed) is none
  }
}
