// The page as a whole. Each of its parts has tests in a file of its own.
import test_tabs { css, open_tab, role }

with test_tabs

test "the arrow keys turn pages, but leave fields and tabs their own keys" {
  tab = open_tab("/")
  tab.press("left")
  expect tab.value("Open at page") == "2"
  tab.press("right")
  tab.press("right")
  expect tab.value("Open at page") == "6"
  tab.press_in("Color pages", "left")
  expect tab.value("Open at page") == "6"
  tab.press_in(role(:tab, "Booklet and spine"), "right")
  expect tab.is_visible("Sheet 1 of 4")
  tab.press_in("Folds made", "right")
  expect tab.is_visible("Sheet 1 of 4")
  tab.press_in("Fold it", "right")
  expect tab.is_visible("Sheet 2 of 4")
}

test "nothing that's clicked or typed makes the page panic" {
  set_time_limit(120s)
  open_tab("/").run_random_steps(120)
}

test "each view fits a phone, where the fields are behind a button" {
  tab = open_tab("/")
  tab.resize(360, 740)
  expect not tab.is_visible("Press sheet")
  tab.click("Pages, paper and binding")
  expect tab.is_visible("Press sheet")
  for screen in ["Sheets and folds", "Job ticket", "Booklet and spine"] {
    tab.click(screen)
    expect not tab.overflows_horizontally(css("html"))
  }
}
