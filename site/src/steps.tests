// Steps and questions that the page tests share.
import test_tabs { BrowserTab, css, wait }

pub fn enter(tab: BrowserTab, field: Str, text: Str) {
  tab.type(field, text)
  tab.press_in(field, "enter")
}

// The text that's under a heading, such as a <dd> under its <dt>.
fn under(name: Str, names: [Text], texts: [Text]) -> Text {
  texts[names.find(name) else panic("nothing is headed “{name}”")]
}

// The summary's figures are "Signatures", "Added blanks", "Spine", "Color sides" and "Estimate".
pub fn figures(tab: BrowserTab) -> List<Text> { tab.texts(css(".summary .figure")) }

pub fn figure(tab: BrowserTab, name: Str) -> Text {
  under(name, tab.texts(css(".summary dt")), figures(tab))
}

// The small print under a figure.
pub fn detail(tab: BrowserTab, name: Str) -> Text {
  under(name, tab.texts(css(".summary dt")), tab.texts(css(".summary .detail")))
}

pub fn estimate(tab: BrowserTab) -> Text { figure(tab, "Estimate") }

// One of the ticket's facts or costs.
pub fn fact(tab: BrowserTab, name: Str) -> Text {
  under(name, tab.texts(css(".ticket dt")), tab.texts(css(".ticket dd")))
}

pub fn warnings(tab: BrowserTab) -> List<Text> { tab.texts(css(".ticket > p")) }

// The ticket's table has a line for each side, and a bar is put between its cells here.
pub fn lines(tab: BrowserTab) -> List<Text> {
  tab.texts(css("tbody tr span")).chunks(7).map(cells => cells.join(" | "))
}

pub fn column(tab: BrowserTab, name: Str) -> List<Text> {
  names = tab.texts(css("thead th"))
  lines(tab).map(line => under(name, names, line.split_text(" | ").map(cell => Text(cell))))
}

pub fn open_pages(tab: BrowserTab) -> Text {
  wait(1s)
  tab.texts(css(".page .folio")).join(" ")
}
