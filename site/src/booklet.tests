import test_tabs { css, open_tab, wait }
import ./steps { enter, estimate, figure }

with test_tabs

test "the booklet opens to any spread, and says what color costs there" {
  tab = open_tab("/")
  expect tab.texts(css(".caption strong")) == ["Page 4 is in color", "Page 5 can have color free"]
  tab.click("Next spread")
  expect tab.texts(css(".caption strong"))
    == ["Color on page 6 adds $176.40", "Color on page 7 adds $176.40"]
  tab.type("Spread", "4")
  expect tab.texts(css(".caption small")) == ["Sheet 1, front", "Sheet 2, front"]
  tab.click("Glued")
  enter(tab, "Open at page", "55")
  wait(1s)
  expect tab.texts(css(".page .folio")) == ["54", "55"]
  expect tab.is_visible("Page 55 is an added blank") and tab.is_disabled("Color on open page 55")
}

test "an open page is drawn on its own side, in its own ink, and a blank is marked" {
  tab = open_tab("/")
  expect tab.texts(css(".page.left .ink-color .folio")) == ["4"]
  expect tab.texts(css(".page.right .ink-free .folio")) == ["5"]
  expect tab.texts(css(".page[aria-pressed=true] .folio")) == ["4"]
  enter(tab, "Pages", "55")
  enter(tab, "Open at page", "54")
  wait(1s)
  expect tab.texts(css(".page.left .ink-black .folio")) == ["54"] and tab.is_visible("of 55")
  expect tab.count(css(".blank-mark")) == 1
    and tab.texts(css(".page.right .blank-mark")) == ["Blank"]
  expect tab.texts(css(".caption small")) == ["Sheet 1, back", "Sheet 1, back"]
}

test "the first and last pages stand alone" {
  tab = open_tab("/")
  enter(tab, "Open at page", "-3")
  wait(1s)
  expect tab.texts(css(".page .folio")) == ["1"] and tab.is_disabled("Previous spread")
  enter(tab, "Open at page", "999")
  wait(1s)
  expect tab.texts(css(".page .folio")) == ["54"] and tab.is_disabled("Next spread")
}

test "a turning leaf has the old page on one face and the new one on the other" {
  tab = open_tab("/")
  tab.click("Next spread")
  expect tab.texts(css(".turn .folio")) == ["4", "5", "6"]
  tab.click("Previous spread")
  expect tab.texts(css(".turn .folio")) == ["7", "6", "5"]
  wait(1s)
  expect tab.count(css(".turn")) == 0
}

test "the book can shrink while a leaf is in the air" {
  tab = open_tab("/")
  enter(tab, "Open at page", "50")
  enter(tab, "Pages", "8")
  wait(1s)
  expect tab.texts(css(".page .folio")) == ["8"]
}

test "color costs what its caption said" {
  tab = open_tab("/")
  tab.click("Color on open page 5")
  expect tab.is_visible("Page 5 is in color") and estimate(tab) == "$1,679.35"
  tab.click("Page 6: Black only")
  expect tab.is_visible("Page 6 is in color")
    and figure(tab, "Color sides") == "4 of 8"
    and estimate(tab) == "$1,855.75"
  tab.click("Page 6: Color")
  expect estimate(tab) == "$1,679.35"
}

test "staples show only at the center" {
  tab = open_tab("/")
  enter(tab, "Open at page", "49")
  expect tab.count(css(".stitches")) == 0
  enter(tab, "Open at page", "28")
  expect tab.count(css(".stitches")) == 1
}

test "thread shows at the center of each sewn section, and glue shows nowhere" {
  tab = open_tab("/")
  enter(tab, "Pages", "64")
  enter(tab, "Open at page", "24")
  tab.click("Sewn")
  expect tab.count(css(".stitches")) == 1
  tab.click("Glued")
  expect tab.count(css(".stitches")) == 0
}

test "color is cheaper on a short signature, whose run is shorter" {
  tab = open_tab("/")
  enter(tab, "Open at page", "26")
  expect tab.is_visible("Color on page 26 adds $158.40")
}
