import test_tabs { css, open_tab, wait }

with test_tabs

test "a flat sheet has its pages where the press prints them" {
  tab = open_tab("/")
  tab.click("Sheets and folds")
  tab.click("Next sheet")
  expect tab.is_visible("Sheet 2 of 4") and tab.is_visible("Pages 9–16, 41–48")
  expect tab.texts(css(".flat-front .folio")) == ["13", "44", "41", "16", "12", "45", "48", "9"]
  expect tab.texts(css(".flat-back .upside-down .folio")) == ["15", "42", "43", "14"]
  expect tab.texts(css("figcaption")) == ["Front · Black", "Back · Full color"]
  tab.click("Color on flat page 11")
  expect tab.texts(css("figcaption")) == ["Front · Black", "Back · Black"]
}

test "a flat sheet shows its color and its blanks, which can't be colored" {
  tab = open_tab("/")
  tab.click("Sheets and folds")
  expect tab.texts(css(".slot[aria-pressed=true] .folio")) == ["4", "1"]
  expect tab.texts(css(".slot .ink-free .folio")) == ["5", "52", "49", "8", "53", "54"]
  expect tab.texts(css(".slot:disabled .folio")) == ["53b", "53a"]
  expect tab.count(css(".slot .blank-mark")) == 2
  expect tab.count(css(".flat-front .has-color")) == 1
    and tab.count(css(".flat-back .has-color")) == 0
  expect not tab.screen().contains("cut apart")
}

test "a sixteen-page sheet is drawn in two rows of four" {
  tab = open_tab("/")
  tab.click("Sheets and folds")
  boxes = [5, 8, 4, 1].map(page => tab.bounding_box("Color on flat page {page}"))
  corners = boxes.map(box => (box.x.round(), box.y.round()))
  ((left, top), (right, bottom)) = (corners[0], corners[3])
  expect left < right and top < bottom
  expect corners[1] == (right, top) and corners[2] == (left, bottom)
}

test "a short signature shares its press sheet" {
  tab = open_tab("/")
  tab.click("Sheets and folds")
  tab.click("Page 25: Free color")
  expect tab.is_visible(
    "It’s printed 2 times on each 23 × 35 in press sheet, which is then cut apart."
  )
  expect tab.is_disabled("Next sheet")
}

test "each fold shows the pages that real paper would" {
  tab = open_tab("/")
  tab.click("Glued")
  tab.click("Sheets and folds")
  expect tab.texts(css(".moving .top .folio")) == ["11", "6", "14", "3"]
  tab.type("Folds made", "1")
  expect tab.is_visible("Fold the top down (2 of 3)")
  expect tab.texts(css(".moving .top.upside-down .folio")) == ["5", "12"]
  expect tab.texts(css(".still .top .folio")) == ["4", "13"]
  tab.type("Folds made", "2")
  expect tab.texts(css(".pile .top .folio")) == ["9", "8"]
    and tab.count(css(".pile .upside-down")) == 0
  tab.type("Folds made", "3")
  expect tab.texts(css(".pile .folio")) == ["1", "16"]
}

test "folding can be paused, and starts over on another sheet" {
  tab = open_tab("/")
  tab.set_frame_rate(10)
  tab.click("Sheets and folds")
  tab.click("Fold it")
  wait(2s)
  tab.click("Pause")
  wait(5s)
  expect tab.is_visible("Fold the top down (2 of 3)")
  tab.click("Fold it")
  wait(5s)
  expect tab.is_visible("Folded, with page 1 on top and the rest in order under it")
  tab.click("Unfold it")
  tab.type("Press sheet", "13 × 19 in")
  wait(1s)
  expect tab.is_visible("Fold left over right (1 of 1)") and tab.value("Folds made") == "0"
}
