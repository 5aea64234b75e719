// A folio is the printer's word for what a page is called, such as 53, 53a or C1.

// `letter` counts from 1 for "a", and is 0 for a page that has only a number.
pub data Folio { number: Int, letter: Int = 0, is_cover: Bool = false }
  where not is_cover or (1 <= number <= 4 and letter == 0)

pub Folio is Shown {
  fn text(self) -> Text {
    if @is_cover { return "C{@number}" }
    if @letter == 0 { "{@number}" } else { "{@number}{Char('a' + u8(@letter - 1))}" }
  }
}

pub Folio is FromText {
  fn read(text: Str) -> Folio? {
    if read_cover(text) is some(page) { return page }
    if text.to_int() is some(number) { return Folio { number } }
    last = try text.lower_ascii().bytes.last()
    if last is not 'a'..='z' { return none }
    Folio { number: try text[..text.size - 1].to_int(), letter: Int(last - 'a') + 1 }
  }
}

// The pages of a separate cover are C1 to C4.
pub fn of_cover(number: Int) -> Folio { Folio { number, is_cover: true } }

pub fn read_cover(text: Str) -> Folio? {
  ['c' | 'C', digit] = text.bytes else return none
  if digit is '1'..='4' { of_cover(Int(digit - '0')) } else { none }
}

// C1 and C2 come before the inside pages, and C3 and C4 after them.
pub fn Folio.is_front_cover(self) -> Bool { @is_cover and @number <= 2 }

pub fn numbered(pages: [Int]) -> List<Folio> { pages.map(number => Folio { number }) }

pub fn in_reading_order(pages: [Folio]) -> List<Folio> {
  pages.sorted_by(page => (not page.is_front_cover(), page.is_cover, page.number, page.letter))
}
