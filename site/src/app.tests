import test_tabs { css, open_tab }
import ./steps { enter, figures }

with test_tabs

test "the summary gives the sample's figures" {
  tab = open_tab("/")

  // Paper is $489.75, black $458.40, color $511.20, folding $120 and staples $100.
  expect figures(tab) == ["4", "2", "2.8 mm", "3 of 8", "$1,679.35"]
  expect tab.texts(css(".summary .detail"))
    == ["3 × 16 + 1 × 8 pages", "Pages 55–56", "0.110 in", "Color adds $511.20", "$1.68 a copy"]
}

test "the size, the paper and the press sheet change the signatures" {
  tab = open_tab("/")
  tab.type("Press sheet", "13 × 19 in")
  expect figures(tab)[0] == "14"
  tab.type("Page size", "Pocket, 4¼ × 5½ in")
  expect figures(tab)[0] == "4"
  tab.type("Paper", "65 lb card, 0.23 mm")
  expect figures(tab)[..3] == ["7", "2", "6.44 mm"]
  expect tab.is_visible("It holds 16 pages, but this paper only folds to 8.")
}

test "a binding that doesn't suit the spine can't be chosen, and says why" {
  tab = open_tab("/")
  expect tab.is_disabled("Sewn") and tab.is_visible("Too thin: 2.8 mm, needs 3.0 mm")
  enter(tab, "Pages", "81")
  expect tab.is_disabled("Stapled") and tab.is_visible("Too thick: 4.2 mm, limit 4.0 mm")
  expect not tab.is_disabled("Sewn")
}

test "another binding stands in until the chosen one fits again" {
  tab = open_tab("/")
  enter(tab, "Pages", "120")
  expect tab.texts(css(".binding[aria-pressed=true] strong")) == ["Glued"]
  expect tab.texts(css(".stand-in")) == ["This book can’t be stapled, so it’s shown glued."]
  enter(tab, "Pages", "60")
  expect tab.texts(css(".binding[aria-pressed=true] strong")) == ["Stapled"]
  expect tab.count(css(".stand-in")) == 0
}

test "each binding shows the price that choosing it gives" {
  tab = open_tab("/")

  // Glued, the color is on three full sides, for $529.20, and the binding is $770.
  expect tab.texts(css(".binding .price")) == ["$1,679.35", "$2,367.35"]
  tab.click("Glued")
  expect figures(tab)[4] == "$2,367.35"
}

test "a book that no binding holds gets no estimate" {
  tab = open_tab("/")
  tab.type("Paper", "65 lb card, 0.23 mm")
  enter(tab, "Pages", "640")
  expect tab.is_visible("No binding can hold this book") and figures(tab).is_empty()
  expect tab.count(css(".binding:disabled")) == 3
}

test "a page count that's out of range changes nothing" {
  tab = open_tab("/")
  for typed in ["0", "641", "", "12.5"] {
    enter(tab, "Pages", typed)
    expect figures(tab)[2] == "2.8 mm"
  }
}
