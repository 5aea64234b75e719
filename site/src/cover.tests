// A separate cover, on heavier paper.
import test_tabs { css, open_tab }
import ./steps { enter, figures }

with test_tabs

const not_counted = "No separate cover, so not counted: C1–C4."

test "with the basic cover, color on a cover page is kept, flagged and not counted" {
  tab = open_tab("/")
  enter(tab, "Color pages", "1, 4, 11, 28–29, c1-c4")
  tab.reload()
  expect tab.value("Color pages") == "C1–C2, 1, 4, 11, 28–29, C3–C4"
  expect tab.is_visible(not_counted) and tab.is_visible("Pages 53a–53b")
  expect figures(tab)[3..] == ["3 of 8", "$1,679.35"]
  tab.click("Job ticket")
  expect tab.is_visible(not_counted)
  expect tab.texts(css(".color-facts dd"))[0] == "Pages 1, 4, 11, 28–29"
}

test "color on the cover and color past the last page are both flagged" {
  tab = open_tab("/")
  enter(tab, "Color pages", "C1-C4, 60")
  for screen in ["Booklet and spine", "Job ticket"] {
    tab.click(screen)
    expect tab.is_visible(not_counted)
      and tab.is_visible("Past the last page, and not counted: 60.")
  }
}

test "a list with C5, or a range from the cover to a number, orders nothing" {
  tab = open_tab("/")
  for bad in ["C5", "C2-3", "3-c4"] {
    enter(tab, "Color pages", "6, {bad}")
    expect tab.is_visible(
      "“{bad}” isn’t a cover page or a range from C1 to C4, so nothing has changed."
    )
    expect tab.is_disabled("Undo") and figures(tab)[4] == "$1,679.35"
  }
}
