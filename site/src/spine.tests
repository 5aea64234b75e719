import test_tabs { BrowserTab, css, open_tab }
import ./steps { enter }

with test_tabs

// Where a pair of leaves ends, at the right of the drawing.
fn edge(tab: BrowserTab, section: Int, pair: Int) -> Text? {
  path = try tab.attribute(css(".section:nth-of-type({section}) .leaf-pair:nth-child({pair})"), "d")
  path[1..].cut(' ').0
}

test "the center of a stapled book is drawn furthest out" {
  tab = open_tab("/")
  enter(tab, "Pages", "64")
  expect tab.texts(css(".length")) == ["3.2 mm", "1.5 mm"] and tab.count(css(".leaf-pair")) == 16

  // The book is drawn 108.8 high, which is 3.4 for each of its 32 leaves.
  expect edge(tab, 1, 1) == "500.00" and edge(tab, 2, 1) == "513.60" and edge(tab, 4, 4) == "551.00"
  enter(tab, "Open at page", "47")
  expect tab.texts(css(".page-creep")) == ["Page 47 creeps 0.8 mm"]
}

test "each sewn section creeps by itself, and has its own thread" {
  tab = open_tab("/")
  enter(tab, "Pages", "64")
  tab.click("Sewn")
  expect tab.texts(css(".length")) == ["3.2 mm", "0.3 mm"] and tab.count(css(".thread")) == 4
  expect edge(tab, 2, 1) == "500.00" and edge(tab, 4, 4) == "510.20"
}

test "a pair of leaves wraps around just the leaves inside it" {
  tab = open_tab("/")
  enter(tab, "Pages", "16")

  // Eight leaves are drawn 8.5 apart from a top of 54. This pair is the second and the seventh.
  expect tab.attribute(css(".leaf-pair:nth-child(2)"), "d")
    == "M508.50 66.75H129.75a21.25 21.25 0 0 0 0 42.5H508.50"
}

test "only a glued book loses its folds, and only a stapled one is its own cover" {
  tab = open_tab("/")
  enter(tab, "Pages", "64")
  for (binding, is_folded, covers) in [
    ("Stapled", true, 0), ("Glued", false, 1), ("Sewn", true, 1),
  ] {
    tab.click(binding)
    path = tab.attribute(css(".section:nth-of-type(1) .leaf-pair:nth-child(1)"), "d")
    expect path?.has('a') == is_folded  // A fold is drawn as an arc.
    expect tab.count(css("path.cover")) == covers
  }
}

test "a stapled cover is drawn around the pages, and pushes them out" {
  tab = open_tab("/")
  enter(tab, "Pages", "56")
  tab.type("Cover", "80 lb gloss cover, 0.2 mm")
  expect tab.texts(css(".length")) == ["3.2 mm", "1.5 mm"] and tab.count(css(".leaf-pair")) == 14

  // The book is drawn 108.8 high from a top of 33.6. A leaf is 3.4 of that, and a cover's is 6.8.
  expect tab.attribute(css("path.cover"), "d")?.starts_with("M500.00 37H") == true
  expect edge(tab, 1, 1) == "506.80" and edge(tab, 4, 2) == "551.00"
  expect tab.screen()
    .contains("The cover adds two leaves of 0.2 mm to the spine, and one to the creep.")
  for (page, creep, y) in [
    ("C2", "0.0", 37.0), ("1", "0.2", 42.1), ("56", "0.2", 133.9), ("C3", "0.0", 139.0),
  ] {
    enter(tab, "Open at page", page)
    expect tab.texts(css(".page-creep")) == ["Page {page} creeps {creep} mm"]
    expect tab.attribute(css(".bookmark"), "cy")?.to_float().map(it => it.to_fixed(1))
      == y.to_fixed(1)
  }
}

test "a sewn book's separate cover leaves its spine and creep alone" {
  tab = open_tab("/")
  enter(tab, "Pages", "64")
  tab.click("Sewn")
  tab.type("Cover", "12 pt board, 0.3 mm")
  expect tab.texts(css(".length")) == ["3.2 mm", "0.3 mm"] and edge(tab, 1, 1) == "500.00"
  expect tab.count(css("path.cover")) == 1 and tab.screen().contains("a spine panel of 3.8 mm.")
}
