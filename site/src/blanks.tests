// The estimator chooses where the added blanks go.
import test_tabs { BrowserTab, css, open_tab }
import ./steps {
  blanks, blanks_after, enter, estimate, fact, figure, figures, lines, link_with, open_pages,
}

with test_tabs

const field = "Blanks after page"
const range = "Enter a page from 1 to 640."
const sides_change = "With an odd number of blanks, later pages change sides, left for right."
const parted = "Color pages 28 and 29 no longer face each other."

// What's said under the field. If the job has a ticket, that has to say the same.
fn notes(tab: BrowserTab) -> List<Text> {
  said = tab.texts(css("#blanks-note span"))
  [screen] = tab.texts(css("[role=tab][aria-selected=true]")) else return said
  tab.click("Job ticket")
  expect tab.texts(css(".ticket .warning")).filter(it => said.has(it) or it.contains("face each"))
    == said
  tab.click(screen)
  said
}

fn spread_at(tab: BrowserTab, page: Str) -> Text {
  enter(tab, "Open at page", page)
  open_pages(tab)
}

test "blanks after page 20 come between it and page 21, in the booklet and the map" {
  tab = blanks_after("20")
  expect blanks(tab) == "Pages 20a–20b"
  expect figures(tab) == ["4", "2", "2.8 mm", "3 of 8", "$1,679.35"]
  expect spread_at(tab, "20") == "20 20a" and spread_at(tab, "20b") == "20b 21"
  expect tab.value("Open at page") == "20b" and tab.is_visible("of 54")
  expect tab.texts(css(".caption strong"))
    == ["Page 20b is an added blank", "Color on page 21 adds $176.40"]
  expect tab.texts(css(".tiles .ink-blank")) == ["20a", "20b"]
  expect tab.texts(css(".signature:last-child .tile")).join(" ") == "23 26 27 30 24 25 28 29"
  tab.click("Color on open page 21")
  expect tab.value("Color pages") == "1, 4, 11, 21, 28–29"
}

test "the sheets and the ticket go by where the pages fall" {
  tab = blanks_after("20")
  enter(tab, "Open at page", "20a")
  tab.click("Sheets and folds")
  expect tab.is_visible("Pages 17–20, 20a–20b, 21–22, 31–38")
  expect tab.texts(css(".flat .ink-blank .folio")) == ["20a", "20b"]
  tab.click("Job ticket")
  expect fact(tab, "Added blanks") == "Pages 20a–20b"
  expect lines(tab)[4..] == [
    "Sheet 3 front | 17, 20, 20a, 22, 31, 34–35, 38 | Black | – | – | 20a | 1,150, 1-up",
    "Sheet 3 back | 18–19, 20b, 21, 32–33, 36–37 | Black | – | – | 20b | 1,150, 1-up",
    "Sheet 4 front | 23, 26–27, 30 | Black | – | – | – | 650, 2-up",
    "Sheet 4 back | 24–25, 28–29 | Full color | 28–29 | 24–25 | – | 650, 2-up",
  ]
}

test "moving a glued book's blanks can save a color side, and after its last page they're numbered" {
  tab = open_tab("/")
  tab.click("Glued")
  expect tab.value(field) == "" and blanks(tab) == "Pages 55–56" and estimate(tab) == "$2,367.35"
  enter(tab, field, "8")
  expect blanks(tab) == "Pages 8a–8b"
    and figure(tab, "Color sides") == "2 of 8"
    and estimate(tab) == "$2,190.95"
  expect tab.texts(css(".binding .price"))[1] == "$2,190.95" and tab.is_visible("of 54")
  tab.click("Job ticket")
  expect lines(tab)[0]
    .starts_with("Sheet 1 front | 1, 4–5, 8, 8a, 10–11, 14 | Full color | 1, 4, 11 |")
  enter(tab, field, "54")
  expect blanks(tab) == "Pages 55–56" and estimate(tab) == "$2,367.35"
}

test "three blanks make page 11 a left page, and part a color spread" {
  tab = blanks_after("", pages: "53")
  tab.type("Cover", "65 lb card, 0.23 mm")
  expect estimate(tab) == "$1,828.79"
  enter(tab, field, "10")
  expect blanks(tab) == "Pages 10a–10c" and estimate(tab) == "$1,987.19"
  expect notes(tab) == [sides_change, parted]
    and tab.texts(css("#blanks-note .warning")) == [parted]
  expect spread_at(tab, "11") == "11 12" and tab.texts(css(".page.left .folio")) == ["11"]
  expect spread_at(tab, "53") == "53 C3"
  tab.click("Job ticket")
  expect lines(tab)[8..] == [
    "Sheet 4 front | 22, 25–26, 29 | Full color | 29 | 22, 25–26 | – | 650, 2-up",
    "Sheet 4 back | 23–24, 27–28 | Full color | 28 | 23–24, 27 | – | 650, 2-up",
  ]
}

test "a side that the blanks fill isn't printed" {
  tab = blanks_after("25", pages: "49")
  tab.click("Job ticket")
  expect lines(tab)[6..] == [
    "Sheet 4 front | 25, 25c | Black | – | – | 25c | 400, 4-up",
    "Sheet 4 back | 25a–25b | Not printed | – | – | 25a–25b | 400, 4-up",
  ]
  expect estimate(tab) == "$1,788.09"
}

test "a book that needs no blanks keeps the number, which changes nothing" {
  tab = blanks_after("20", pages: "48")
  expect blanks(tab) == "The sheets are full" and estimate(tab) == "$1,484.11"
  expect spread_at(tab, "20") == "20 21" and tab.value(field) == "20" and notes(tab).is_empty()
  shown = tab.texts(css("main"))
  enter(tab, field, "")
  expect tab.texts(css("main")) == shown
  tab.click("Undo")
  enter(tab, "Pages", "47")
  expect blanks(tab) == "Page 20a"
}

test "anything but a page from 1 to 640 stays with the range under it, and changes nothing" {
  tab = blanks_after("20")
  for typed in ["0", "641", "2.5", "20a", "C2", "-3", "4-5", "99999999999999999999"] {
    enter(tab, field, typed)
    expect tab.is_visible(range) and tab.value(field) == typed and blanks(tab) == "Pages 20a–20b"
  }

  enter(tab, field, "")
  expect blanks(tab) == "Pages 53a–53b" and not tab.is_visible(range)
  tab.click("Undo")
  expect blanks(tab) == "Pages 20a–20b" and tab.value(field) == "20"
}

test "a refusal ends when the field is emptied, corrected or changed by an undo" {
  tab = blanks_after("0")
  enter(tab, field, " ")
  expect not tab.is_visible(range) and tab.is_disabled("Undo")
  enter(tab, field, "0")
  enter(tab, field, " 1 ")
  expect not tab.is_visible(range) and blanks(tab) == "Pages 1a–1b" and tab.is_focused(field)
  enter(tab, field, "641")
  tab.click("Undo")
  expect not tab.is_visible(range) and tab.value(field) == ""
}

test "the open page stays open when the blanks move, and a blank gives way to the page before it" {
  tab = open_tab("/")
  enter(tab, "Open at page", "30")
  enter(tab, field, "20")
  expect open_pages(tab) == "30 31"
  enter(tab, "Open at page", "20b")
  enter(tab, field, "")
  expect open_pages(tab) == "20 21"
}

test "the note says that pages change sides only when the field has made them" {
  tab = blanks_after("20")
  expect notes(tab).is_empty()
  enter(tab, "Pages", "55")
  expect notes(tab) == [sides_change, parted]

  // With the field empty, the one blank is after page 54 if it's stapled, and 55 if it's glued.
  for (binding, typed, changes) in [
    ("Stapled", "", false), ("Stapled", "53", true), ("Stapled", "54", false),
    ("Stapled", "55", false), ("Glued", "54", true), ("Glued", "55", false), ("Glued", "56", false),
  ] {
    tab.click(binding)
    enter(tab, field, typed)
    expect (notes(tab) == [sides_change]) == changes
  }
}

test "a number past the last page is kept and flagged, until the book grows" {
  warning = "Blanks can’t go after page 60, which is past the last page."
  tab = blanks_after("60")
  tab.click("Job ticket")
  expect notes(tab) == [warning] and tab.texts(css(".ticket .warning")) == [warning]
  expect blanks(tab) == "Pages 53a–53b" and estimate(tab) == "$1,679.35"
  enter(tab, "Pages", "56")
  expect notes(tab) == [warning]
  enter(tab, "Pages", "62")
  expect notes(tab).is_empty() and tab.count(css(".warning")) == 0
  expect blanks(tab) == "Pages 60a–60b" and estimate(tab) == "$1,769.08"
}

test "a number past the last page is flagged even when no binding holds the book" {
  tab = blanks_after("601", pages: "600")
  tab.type("Paper", "65 lb card, 0.23 mm")
  expect tab.is_visible("No binding can hold this book")
  expect notes(tab) == ["Blanks can’t go after page 601, which is past the last page."]
}

test "blanks that were asked for after a back cover stay before it, and are flagged" {
  warning = "Page 54 is the back cover, so the blanks go just before it."
  tab = blanks_after("54")
  expect blanks(tab) == "Pages 53a–53b" and spread_at(tab, "54") == "54"
  tab.click("Job ticket")
  expect notes(tab) == [warning] and tab.texts(css(".ticket .warning")) == [warning]
  tab.click("Glued")
  expect blanks(tab) == "Pages 55–56" and tab.count(css(".warning")) == 0

  // Staples stand in for glue here, and then there are no blanks to flag.
  enter(tab, "Pages", "38")
  enter(tab, field, "38")
  expect notes(tab) == ["Page 38 is the back cover, so the blanks go just before it."]
  enter(tab, "Pages", "40")
  enter(tab, field, "40")
  expect notes(tab).is_empty()
}

test "blanks go inside a color spread if they're asked to, with a warning" {
  tab = blanks_after("28")
  expect blanks(tab) == "Pages 28a–28b" and estimate(tab) == "$1,837.75"
  expect notes(tab) == [parted]
  tab.click("Page 29: Color")
  expect notes(tab).is_empty() and notes(blanks_after("29")).is_empty()
}

test "the warning names the first spread that's parted, counts the rest, and stays beside a note" {
  tab = blanks_after("10", pages: "53")
  tab.type("Cover", "65 lb card, 0.23 mm")
  expect estimate(tab) == "$1,987.19" and notes(tab) == [sides_change, parted]
  enter(tab, "Color pages", "1, 4, 11, 28-29, 40-41")
  expect notes(tab)[1] == "Color pages 28 and 29 no longer face each other, nor does 1 more pair."
  enter(tab, "Color pages", "1, 4, 11, 28-29, 40-41, 44-45")
  expect estimate(tab) == "$2,163.59"
  enter(tab, field, "0")
  expect tab.is_visible(range)
  expect notes(tab)
    == [sides_change, "Color pages 28 and 29 no longer face each other, nor do 2 more pairs."]
  enter(tab, field, "46")
  expect notes(tab) == [sides_change]
}

// Whether a page is a left one with no blank beside it, if `count` blanks follow page `after`.
fn faces_the_next(page: Int, count: Int, after: Int) -> Bool {
  (page + if page > after { count } else { 0 }) % 2 == 0 and (page != after or count == 0)
}

type ShortBook = Int where 8 <= it <= 24

test "a warning is given just when two color pages that faced each other no longer do" (
  pages: ShortBook,
  pick: u8,
  is_black: List<Bool>,
  has_cover: Bool,
) {
  set_time_limit(120s)
  after = Int(pick) % (pages + 1) + 1
  colored = List.filled_by(pages, i => i + 1).filter(page => is_black.get(page - 1) != true)
  color = "C2,C3,{colored.map(page => "{page}").join(",")}"
  cover = if has_cover { "card_65" } else { "basic" }
  tab = open_tab(link_with("pages={pages}&color={color}&blanks_after={after}&cover={cover}"))

  count = (4 - pages % 4) % 4
  back = if has_cover { pages } else { pages - 1 }
  lost = colored.filter(
    page => colored.has(page + 1)
      and faces_the_next(page, count, back)
      and not faces_the_next(page, count, min(after, back))
  )

  warnings = notes(tab).filter(it => it.contains("face each other"))
  first = lost.first() else {
    expect warnings.is_empty()
    return
  }

  more = match lost.size {
    1 => ""
    2 => ", nor does 1 more pair"
    else => ", nor do {lost.size - 1} more pairs"
  }

  expect warnings == ["Color pages {first} and {first + 1} no longer face each other{more}."]
}

test "on a phone, neither a note nor a refusal moves what's under the field" {
  tab = blanks_after("", pages: "53")
  enter(tab, "Color pages", "1-53")
  tab.resize(360, 740)
  tab.click("Pages, paper and binding")
  height = tab.bounding_box(css(".job-form")).height
  for typed in ["10", "0", "53", "0", "640", "0"] {
    enter(tab, field, typed)
    expect tab.bounding_box(css(".job-form")).height == height
    expect not tab.overflows_horizontally(css("html"))
  }
}
