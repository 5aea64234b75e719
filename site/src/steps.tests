// Steps and questions that the page tests share.
import test_tabs { BrowserTab, css }

pub fn enter(tab: BrowserTab, field: Str, text: Str) {
  tab.type(field, text)
  tab.press_in(field, "enter")
}

pub fn figures(tab: BrowserTab) -> List<Text> { tab.texts(css(".summary .figure")) }
