// With the basic cover a stapled book is its own, so its blanks go just before its last page.
import test_tabs { BrowserTab, css, open_tab, wait }
import ./steps { enter, estimate, fact, figure, lines }

with test_tabs

fn first_sheet(tab: BrowserTab) -> List<Text> {
  tiles = tab.texts(css(".signature:first-child .tile"))
  tiles.chunks(tiles.size / 2).map(side => side.join(" "))
}

fn offers_to_move_color(tab: BrowserTab) -> Bool { tab.screen().contains("Move the color") }

test "the sample ends with two blanks that face each other, and then page 54 alone" {
  tab = open_tab("/")
  expect first_sheet(tab) == ["1 4 5 8 49 52 53 54", "2 3 6 7 50 51 53a 53b"]
  expect tab.is_visible("Page 54: Free color") and estimate(tab) == "$1,679.35"
  tab.type("Spread", "27")
  wait(1s)
  expect tab.texts(css(".page:disabled .ink-blank .folio")) == ["53a", "53b"]
  tab.click("Next spread")
  wait(1s)
  expect tab.texts(css(".page .folio")) == ["54"] and tab.is_disabled("Next spread")
  tab.click("Job ticket")
  expect fact(tab, "Pages") == "54 supplied, 56 bound"
  expect fact(tab, "Added blanks") == "Pages 53a–53b"
}

test "both covers share a color side, and a glued book keeps its blanks at the back" {
  tab = open_tab("/")
  expect offers_to_move_color(tab)
  enter(tab, "Color pages", "1, 54")
  expect figure(tab, "Color sides") == "1 of 8"
    and estimate(tab) == "$1,344.55"
    and not offers_to_move_color(tab)
  expect tab.texts(css(".binding .price")) == ["$1,344.55", "$2,172.95"]
  tab.click("Glued")
  expect tab.texts(css(".binding .price")) == ["$1,344.55", "$2,172.95"]
  expect tab.is_visible("Pages 55–56") and tab.texts(css(".tiles .ink-color")) == ["1", "54"]
}

test "seven blanks all go before the back cover, and none of them is free" {
  tab = open_tab("/")
  enter(tab, "Pages", "41")
  enter(tab, "Color pages", "1, 41")
  tab.type("Leftover pages", "All on one sheet")
  expect figure(tab, "Added blanks") == "7" and tab.is_visible("Pages 40a–40g")
  expect first_sheet(tab)[0] == "1 4 5 8 40a 40d 40e 41" and estimate(tab) == "$1,131.31"
  tab.click("Job ticket")
  expect lines(tab)[0].starts_with(
    "Sheet 1 front | 1, 4–5, 8, 40a, 40d–40e, 41 | Full color | 1, 41 | 4–5, 8 | 40a, 40d–40e |"
  )
}

test "the blanks go by the binding that stands in" {
  tab = open_tab("/")
  tab.click("Glued")
  enter(tab, "Pages", "22")
  expect tab.is_visible("Can’t be glued, so it’s stapled") and tab.is_visible("Pages 21a–21b")
}

test "a click on the back cover orders color by its own number, wherever it's drawn" {
  tab = open_tab("/")
  enter(tab, "Color pages", "1")
  tab.click("Page 54: Free color")
  expect tab.value("Color pages") == "1, 54"
  expect tab.texts(css(".page-creep")) == ["Page 54 creeps 0.0 mm"]
  tab.click("Color on open page 54")
  expect tab.value("Color pages") == "1"
  tab.click("Sheets and folds")
  expect tab.is_visible("Pages 1–8, 49–53, 53a–53b, 54")
  tab.click("Color on flat page 54")
  expect tab.value("Color pages") == "1, 54"
  tab.click("Undo")
  tab.click("Color 7 free pages")
  tab.reload()
  expect tab.value("Color pages") == "1, 4–5, 8, 49, 52–54" and estimate(tab) == "$1,344.55"
}

test "the booklet opens at a page or a blank by its name" {
  tab = open_tab("/")
  expect tab.is_visible("of 54")
  for (typed, spread) in [
    ("54", "54"), ("53", "52 53"), ("53b", "53a 53b"), ("55", "54"), ("12a", "12 13"),
  ] {
    enter(tab, "Open at page", typed)
    wait(1s)
    expect tab.texts(css(".page .folio")).join(" ") == spread
  }

  tab.type("Spread", "27")
  expect tab.value("Open at page") == "53a"
  expect tab.texts(css(".page-creep")) == ["Page 53a creeps 0.1 mm"]
}

test "the last page stays open when a binding or a page count moves it" {
  tab = open_tab("/")
  enter(tab, "Open at page", "54")
  tab.click("Glued")
  expect tab.texts(css(".tile.open")) == ["54", "55"]
  tab.click("Stapled")
  expect tab.texts(css(".tile.open")) == ["54"]
  enter(tab, "Pages", "60")
  expect tab.texts(css(".tile.open")) == ["54", "55"]
}
