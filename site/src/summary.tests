// The five figures above the drawings.
import test_tabs { css, open_tab }
import ./steps { blanks, enter, figure, figures }

with test_tabs

test "the summary gives the sample's figures" {
  tab = open_tab("/")

  // Paper is $489.75, black $458.40, color $511.20, folding $120 and staples $100.
  expect figures(tab) == ["4", "2", "2.8 mm", "3 of 8", "$1,679.35"]
  expect tab.texts(css(".summary dt"))
    == ["Signatures", "Added blanks", "Spine", "Color sides", "Estimate"]
  expect tab.texts(css(".summary .detail"))
    == ["3 × 16 + 1 × 8 pages", "Pages 53a–53b", "0.110 in", "Color adds $511.20", "$1.68 a copy"]
}

test "the summary shows a single blank, and says when there's none" {
  tab = open_tab("/")
  enter(tab, "Pages", "55")
  expect figure(tab, "Added blanks") == "1" and blanks(tab) == "Page 54a"
  enter(tab, "Pages", "56")
  expect figure(tab, "Added blanks") == "0" and blanks(tab) == "The sheets are full"
}
