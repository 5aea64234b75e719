// Pressing a page ends an entry that's being typed, which can move the pages before the release.
import test_tabs { BrowserTab, css, open_tab, wait }
import ./steps { enter, figures }

with test_tabs

const blanks = "Blanks after page"

// Unlike `click`, this goes on whatever has come under the pointer, as a person would.
fn press_and_release(tab: BrowserTab, target: Str) {
  tab.hover(target)
  tab.pointer_down()
  wait(100ms)
  tab.pointer_up()
}

test "a page that's pressed in the map gets the color, though the blanks move under it" {
  tab = open_tab("/")
  tab.type(blanks, "20")
  press_and_release(tab, "Page 24: Black only")
  expect tab.texts(css(".tiles .ink-blank")) == ["20a", "20b"]
  expect tab.value("Color pages") == "1, 4, 11, 24, 28–29" and figures(tab)[4] == "$1,679.35"
  expect tab.value("Open at page") == "24"
}

test "a page that's pressed in the map gets the color, though the book grows under it" {
  tab = open_tab("/")
  tab.type("Pages", "56")
  press_and_release(tab, "Page 54: Free color")
  expect tab.value("Color pages") == "1, 4, 11, 28–29, 54" and figures(tab)[4] == "$1,855.75"
}

test "an open page that's pressed gets the color, though it changes sides" {
  tab = open_tab("/")
  enter(tab, "Pages", "53")
  enter(tab, "Open at page", "24")
  wait(1s)
  tab.type(blanks, "10")
  press_and_release(tab, "Color on open page 24")
  expect tab.value("Color pages") == "1, 4, 11, 24, 28–29" and figures(tab)[4] == "$1,837.75"
}

test "a click on a page that's being turned away doesn't color the one that's coming" {
  tab = open_tab("/")
  tab.point_at(css(".book"), 20.0, 20.0)
  tab.press("right")
  expect tab.texts(css(".turn .covered .folio")) == ["4"]
  tab.pointer_down()
  tab.pointer_up()
  expect tab.value("Color pages") == "1, 4, 11, 28–29"
}
