// README.md's example. If a figure here has to change, change it there too.
import test_tabs { css, open_tab }
import ./steps { blanks, column, enter, estimate, fact, figure, warnings }

with test_tabs

test "the example in README.md runs as shown" {
  tab = open_tab("/")
  expect estimate(tab) == "$1,679.35"
  enter(tab, "Job name", "Spring catalog")
  enter(tab, "Pages", "30")
  enter(tab, "Copies", "500")
  expect figure(tab, "Signatures") == "2" and blanks(tab) == "Pages 29a–29b"
  expect tab.is_disabled("Glued") and tab.is_disabled("Sewn")

  enter(tab, "Color pages", "1, 7, 30")
  expect estimate(tab) == "$803.29"
  expect tab.texts(css(".signature:first-child .side-row:last-child .ink-color")) == ["7"]
  expect tab.texts(css(".tip span")) == ["Move the color on page 7 to page 8"]
  tab.click(css(".tip button", text: "Save $158.40"))
  expect estimate(tab) == "$644.89"

  tab.click("Job ticket")
  expect column(tab, "Side") == ["Sheet 1 front", "Sheet 1 back", "Sheet 2 front", "Sheet 2 back"]
  expect fact(tab, "Color at no extra cost") == "Pages 4–5, 25, 28–29" and warnings(tab).is_empty()
  expect tab.is_enabled("Print")
}
