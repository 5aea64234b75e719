// The page map. The tests that measure it need a real layout, so they run in Chromium.
import test_tabs { BoundingBox, BrowserTab, css, open_tab, wait }
import ./steps { blanks, carded, enter, estimate, figure, link_with }

with test_tabs

test "the map has every page once, and shows the blanks" {
  tab = open_tab("/")
  expect tab.texts(css(".tiles .tile")).sorted()
    == (List.filled_by(54, i => "{i + 1}") + ["53a", "53b"]).sorted()
  expect tab.texts(css(".signature:last-child .tile"))
    == ["25", "28", "29", "32", "26", "27", "30", "31"]
  expect tab.texts(css(".tiles .ink-blank")) == ["53a", "53b"]
  tab.click("Page 53b: Added blank")
  expect tab.is_visible("Page 53b is an added blank") and tab.is_disabled("Undo")
  enter(tab, "Pages", "56")
  expect tab.is_visible("Page 55: Black only")
}

test "the map marks the sides that are in color" {
  expect open_tab("/").texts(css(".side-row.has-color > span")) == ["Front", "Back", "Front"]
}

test "the map gives each signature's size, and marks the open spread" {
  tab = open_tab("/")
  expect tab.texts(css(".signature h3 small"))[2..] == ["16-page signature", "8-page signature"]
  expect tab.texts(css(".tile.open")) == ["4", "5"]
}

test "the map starts with the cover, whose sides have their own free pages" {
  tab = carded()
  expect tab.texts(css(".signature h3"))[..2] == ["Cover 65 lb card", "Sheet 1 16-page signature"]
  expect tab.texts(css(".signature:first-child .side-row > span")) == ["Outside", "Inside"]
  expect tab.texts(css(".signature:first-child .tile")) == ["C1", "C4", "C2", "C3"]
  for tile in ["C1: Color", "C4: Free color", "C2: Black only", "54: Black only"] {
    expect tab.is_visible("Page {tile}")
  }

  tab.click("Color 15 free pages")
  expect tab.is_visible("Page C4: Color") and estimate(tab) == "$1,903.49"
  tab.click("Clear all color")
  expect tab.value("Color pages") == ""
    and figure(tab, "Color sides") == "0 of 10"
    and estimate(tab) == "$1,317.59"
}

fn long_book() -> BrowserTab {
  tab = open_tab(link_with("pages=130&size=digest&paper=uncoated_50&sheet=full&binding=glued"))
  tab.resize(1400, 900)
  tab
}

fn bottom(box: BoundingBox) -> F64 { box.y + box.height }

// The sign is always drawn, but the end of the map covers it.
fn shows_more(tab: BrowserTab) -> Bool {
  (sign, end) = (tab.bounding_box(css(".more-below")), tab.bounding_box(css(".map-end")))
  expect bottom(sign) <= 900.0
  end.y > sign.y + 1.0
}

test "a long map says that there's more below, until its last blank is in sight" {
  tab = long_book()
  expect shows_more(tab) and tab.is_visible("More below: 5 sheets in all, with 2 blanks")
  tab.scroll_by(css(".page-map"), 0.0, 2000.0)
  wait(1s)
  expect not shows_more(tab)
  expect bottom(tab.bounding_box("Page 131: Added blank")) <= tab.bounding_box(css(".more-below")).y
}

test "the sign mentions no blanks if the book needs none" {
  tab = open_tab("/")
  enter(tab, "Pages", "128")
  expect tab.texts(css(".more-below")) == ["More below: 8 sheets in all"]
}

test "a map that's all in sight doesn't say that there's more" {
  tab = open_tab("/")
  tab.resize(1400, 900)
  expect not shows_more(tab)
}

test "each side's two rows stand apart from the other side's" {
  tab = long_book()
  rows = ["1: Color", "17: Free color", "2: Free color", "18: Free color"].map(
    page => tab.bounding_box("Page {page}")
  )
  gaps = List.filled_by(3, i => rows[i + 1].y - bottom(rows[i]))
  expect gaps[1] >= 3.0 * max(gaps[0], gaps[2])
}

test "the longest names of blanks fit the map on a phone" {
  set_time_limit(120s)

  // This has fifteen blanks, with the widest names that there are.
  large_signatures = "size=digest&paper=gloss_60&sheet=large&binding=sewn&leftovers=one_sheet"
  tab = open_tab(link_with("pages=625&blanks_after=100&color=1&cover=board_12&{large_signatures}"))
  tab.resize(360, 740)
  expect blanks(tab) == "Pages 100a–100o" and tab.count(css(".tiles .ink-blank")) == 15
  expect not tab.overflows_horizontally(css(".page-map"))
  expect not tab.overflows_horizontally("Page 100m: Added blank")
}
