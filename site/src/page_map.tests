// These need a real layout, so they run in Chromium.
import test_tabs { BoundingBox, BrowserTab, css, open_tab, wait }
import ./steps { enter, link_with }

with test_tabs

fn long_book() -> BrowserTab {
  tab = open_tab(link_with("pages=130&size=digest&paper=uncoated_50&sheet=full&binding=glued"))
  tab.resize(1400, 900)
  tab
}

fn bottom(box: BoundingBox) -> F64 { box.y + box.height }

// The sign is always drawn, but the end of the map covers it.
fn shows_more(tab: BrowserTab) -> Bool {
  (sign, end) = (tab.bounding_box(css(".more-below")), tab.bounding_box(css(".map-end")))
  expect bottom(sign) <= 900.0
  end.y > sign.y + 1.0
}

test "a long map says that there's more below, until its last blank is in sight" {
  tab = long_book()
  expect shows_more(tab) and tab.is_visible("More below: 5 sheets in all, with 2 blanks")
  tab.scroll_by(css(".page-map"), 0.0, 2000.0)
  wait(1s)
  expect not shows_more(tab)
  expect bottom(tab.bounding_box("Page 131: Added blank")) <= tab.bounding_box(css(".more-below")).y
}

test "the sign mentions no blanks if the book needs none" {
  tab = open_tab("/")
  enter(tab, "Pages", "128")
  expect tab.texts(css(".more-below")) == ["More below: 8 sheets in all"]
}

test "a map that's all in sight doesn't say that there's more" {
  tab = open_tab("/")
  tab.resize(1400, 900)
  expect not shows_more(tab)
}

test "each side's two rows stand apart from the other side's" {
  tab = long_book()
  rows = ["1: Color", "17: Free color", "2: Free color", "18: Free color"].map(
    page => tab.bounding_box("Page {page}")
  )
  gaps = List.filled_by(3, i => rows[i + 1].y - bottom(rows[i]))
  expect gaps[1] >= 3.0 * max(gaps[0], gaps[2])
}
