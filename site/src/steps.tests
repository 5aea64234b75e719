// Steps and questions that the page tests share.
import test_tabs { BrowserTab, css, wait }

pub fn enter(tab: BrowserTab, field: Str, text: Str) {
  tab.type(field, text)
  tab.press_in(field, "enter")
}

pub fn figures(tab: BrowserTab) -> List<Text> { tab.texts(css(".summary .figure")) }

pub fn estimate(tab: BrowserTab) -> Text { figures(tab)[4] }

pub fn lines(tab: BrowserTab) -> List<Text> {
  tab.texts(css("tbody tr span")).chunks(7).map(cells => cells.join(" | "))
}

pub fn open_pages(tab: BrowserTab) -> Text {
  wait(1s)
  tab.texts(css(".page .folio")).join(" ")
}
