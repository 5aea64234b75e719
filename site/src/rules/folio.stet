// A folio is the printer's word for what a page is called, such as 53 or 53a.

// `letter` counts from 1 for "a", and is 0 for a page that has only a number.
pub data Folio { number: Int, letter: Int = 0 }

pub Folio is Shown {
  fn text(self) -> Text {
    if @letter == 0 { "{@number}" } else { "{@number}{Char('a' + u8(@letter - 1))}" }
  }
}

pub Folio is FromText {
  fn read(text: Str) -> Folio? {
    if text.to_int() is some(number) { return Folio { number } }
    last = try text.lower_ascii().bytes.last()
    if last is not 'a'..='z' { return none }
    Folio { number: try text[..text.size - 1].to_int(), letter: Int(last - 'a') + 1 }
  }
}

pub fn numbered(pages: [Int]) -> List<Folio> { pages.map(number => Folio { number }) }

pub fn in_reading_order(pages: [Folio]) -> List<Folio> {
  pages.sorted_by(page => (page.number, page.letter))
}
