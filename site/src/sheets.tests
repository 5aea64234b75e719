import test_tabs { css, open_tab }

with test_tabs

test "a flat sheet has its pages where the press prints them" {
  tab = open_tab("/")
  tab.click("Sheets and folds")
  tab.click("Next sheet")
  expect tab.is_visible("Sheet 2 of 4") and tab.is_visible("Pages 9–16, 41–48")
  expect tab.texts(css(".flat-front .folio")) == ["13", "44", "41", "16", "12", "45", "48", "9"]
  expect tab.texts(css(".flat-back .upside-down .folio")) == ["15", "42", "43", "14"]
  expect tab.texts(css("figcaption")) == ["Front · Black", "Back · Full color"]
  tab.click("Color on flat page 11")
  expect tab.texts(css("figcaption")) == ["Front · Black", "Back · Black"]
}

test "a short signature shares its press sheet" {
  tab = open_tab("/")
  tab.click("Sheets and folds")
  tab.click("Page 25: Free color")
  expect tab.is_visible(
    "It’s printed 2 times on each 23 × 35 in press sheet, which is then cut apart."
  )
  expect tab.is_disabled("Next sheet")
}
