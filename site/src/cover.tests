// A separate cover, on heavier paper.
import test_tabs { css, open_tab }
import ./steps { carded, enter, estimate, fact, figure, figures, lines, link_with, open_pages }

with test_tabs

const not_counted = "No separate cover, so not counted: C1–C4."
const card = "65 lb card, 0.23 mm"

test "a card cover counts in the spine, the color and the estimate, but isn't a signature" {
  tab = carded()
  expect figures(tab) == ["4", "2", "3.26 mm", "4 of 10", "$1,903.49"]
  expect tab.texts(css(".summary .detail"))
    == ["3 × 16 + 1 × 8 pages", "Pages 55–56", "0.128 in", "Color adds $585.90", "$1.90 a copy"]
  tab.click("Save $176.40: Move the color on page 11 to page 8")
  expect estimate(tab) == "$1,727.09" and tab.value("Cover") == "card_65"
  expect tab.value("Color pages") == "C1, 1, 4, 8, 28–29"
}

test "the ticket has the cover's paper, size, sheet, sides and cost" {
  tab = carded()
  tab.click("Job ticket")
  expect fact(tab, "Pages") == "54 supplied, 56 bound, plus C1–C4"
  expect fact(tab, "Spine") == "3.26 mm (0.128 in), with the cover"
  expect fact(tab, "Creep") == "Up to 1.53 mm"
  expect fact(tab, "Cover paper") == "65 lb card, 13 × 19 in"
  expect fact(tab, "Cover size") == "406.4 × 203.2 mm, flat and trimmed"
  expect fact(tab, "Spine panel") == "None"
  expect lines(tab)[..4] == [
    "Cover outside | C1, C4 | Full color | C1 | C4 | – | 1,150, 1-up",
    "Cover inside | C2–C3 | Black | – | – | – | 1,150, 1-up",
    "Sheet 1 front | 1, 4–5, 8, 49, 52–53, 56 | Full color | 1, 4 | 5, 8, 49, 52–53 | 56 | 1,150, 1-up",
    "Sheet 1 back | 2–3, 6–7, 50–51, 54–55 | Black | – | – | 55 | 1,150, 1-up",
  ]
  expect fact(tab, "Color ordered") == "Pages C1, 1, 4, 11, 28–29"
  expect fact(tab, "Color at no extra cost")
    == "Pages 5, 8, 10, 14–15, 25, 32, 42–43, 46–47, 49, 52–53, C4"
  expect fact(tab, "Paper, 4,100 sheets") == "$489.75"
  expect fact(tab, "Printing in black") == "$458.40"
  expect fact(tab, "Adding color") == "$511.20"
  expect fact(tab, "Folding") == "$120.00"
  expect fact(tab, "Cover") == "$224.14"
  expect fact(tab, "Stapling") == "$100.00"
  expect fact(tab, "Estimate") == "$1,903.49"
}

test "a glued cover has a spine panel, and gluing no longer pays for the basic one" {
  tab = carded()
  expect tab.is_disabled("Sewn") and tab.is_visible("Too thin: 2.8 mm, needs 3.0 mm")
  expect tab.texts(css(".binding .price")) == ["$1,903.49", "$2,291.49"]
  tab.click("Glued")
  tab.click("Job ticket")
  expect figure(tab, "Spine") == "2.8 mm"
  expect fact(tab, "Cover size") == "409.66 × 203.2 mm, flat and trimmed"
  expect fact(tab, "Spine panel") == "3.26 mm"
  expect fact(tab, "Cover") == "$224.14"
  expect fact(tab, "Gluing") == "$470.00"
  expect fact(tab, "Estimate") == "$2,291.49"
}

test "a cover can make a book too thick to staple" {
  tab = open_tab("/")
  enter(tab, "Pages", "72")
  tab.type("Cover", "80 lb gloss cover, 0.2 mm")
  expect figure(tab, "Spine") == "4.0 mm" and estimate(tab) == "$2,139.09"
  expect not tab.is_disabled("Stapled")
  tab.type("Cover", card)
  expect tab.is_disabled("Stapled") and tab.is_visible("Too thick: 4.06 mm, limit 4.0 mm")
  expect tab.is_visible("Can’t be stapled, so it’s glued")
  expect figure(tab, "Spine") == "3.6 mm" and estimate(tab) == "$2,501.76"
  tab.click("Job ticket")
  expect fact(tab, "Spine panel") == "4.06 mm"
}

test "three blanks can move a cover to a larger press sheet" {
  set_time_limit(120s)
  tab = open_tab(
    link_with(
      "pages=584&copies=200&color=C1&size=letter&paper=matte_100&cover=board_12&binding=sewn"
    )
  )
  tab.click("Job ticket")
  expect fact(tab, "Cover paper") == "12 pt board, 13 × 19 in"
  expect fact(tab, "Cover size") == "476.2 × 279.4 mm, flat and trimmed"
  expect fact(tab, "Cover") == "$153.18"
  expect fact(tab, "Sewing") == "$390.00"
  enter(tab, "Pages", "585")
  expect fact(tab, "Cover paper") == "12 pt board, 19 × 25 in"
  expect fact(tab, "Cover size") == "476.5 × 279.4 mm, flat and trimmed"
  expect figure(tab, "Added blanks") == "3" and fact(tab, "Cover") == "$246.75"
}

test "with the basic cover, color on a cover page is kept, flagged and not counted" {
  tab = open_tab("/")
  enter(tab, "Color pages", "1, 4, 11, 28–29, c1-c4")
  tab.reload()
  expect tab.value("Color pages") == "C1–C2, 1, 4, 11, 28–29, C3–C4"
  expect tab.is_visible(not_counted) and tab.is_visible("Pages 53a–53b")
  expect figure(tab, "Color sides") == "3 of 8" and estimate(tab) == "$1,679.35"
  tab.click("Job ticket")
  expect tab.is_visible(not_counted)
  expect fact(tab, "Color ordered") == "Pages 1, 4, 11, 28–29"
  tab.type("Cover", card)
  expect not tab.is_visible(not_counted)
    and figure(tab, "Color sides") == "5 of 10"
    and estimate(tab) == "$1,978.19"
}

test "color on the cover and color past the last page are both flagged" {
  tab = open_tab("/")
  enter(tab, "Color pages", "C1-C4, 60")
  for screen in ["Booklet and spine", "Job ticket"] {
    tab.click(screen)
    expect tab.is_visible(not_counted)
      and tab.is_visible("Past the last page, and not counted: 60.")
  }
}

test "a list with C5, or a range from the cover to a number, orders nothing" {
  tab = open_tab("/")
  for bad in ["C5", "C2-3", "3-c4"] {
    enter(tab, "Color pages", "6, {bad}")
    expect tab.is_visible(
      "“{bad}” isn’t a cover page or a range from C1 to C4, so nothing has changed."
    )
    expect tab.is_disabled("Undo") and estimate(tab) == "$1,679.35"
  }
}

test "the booklet reads C1, C2, the inside pages, C3, C4" {
  tab = carded()
  enter(tab, "Pages", "9")
  for _ in 0..3 { tab.click("Previous spread") }
  expect tab.is_disabled("Previous spread") and tab.texts(css(".page.right .folio")) == ["C1"]
  var spreads: List<Text> = [open_pages(tab)]
  while not tab.is_disabled("Next spread") {
    tab.click("Next spread")
    spreads.push(open_pages(tab))
  }

  expect spreads == ["C1", "C2 1", "2 3", "4 5", "6 7", "8 9", "10 11", "12 C3", "C4"]
  expect tab.texts(css(".page.left .cover-page .folio")) == ["C4"]
}

test "the booklet opens at a cover page by its name, which a phone has the letters for" {
  tab = carded()
  expect tab.attribute("Open at page", "inputmode") is none and tab.is_visible("of 56")
  for (typed, spread) in [
    ("c1", "C1"), ("C2", "C2 1"), ("c3", "56 C3"), ("C4", "C4"), ("C5", "C4"), ("0", "C2 1"),
    ("999", "56 C3"),
  ] {
    enter(tab, "Open at page", typed)
    expect open_pages(tab) == spread
      and tab.texts(css(".tile.open")).size == spread.words().list().size
  }

  tab.type("Spread", "-1")
  expect open_pages(tab) == "C1" and tab.texts(css(".tile.open")) == ["C1"]
}

test "an open cover page gives way to the first or last page when the cover goes" {
  tab = carded()
  for (typed, instead) in [("C1", "1"), ("C4", "54")] {
    enter(tab, "Open at page", typed)
    tab.type("Cover", "Basic")
    expect open_pages(tab) == instead
    tab.click("Undo")
    expect open_pages(tab) == typed
  }
}

test "color on a cover adds what was quoted, though it moves the cover to another sheet" {
  tab = open_tab("/")
  enter(tab, "Pages", "48")
  tab.type("Cover", "12 pt board, 0.3 mm")
  tab.click("Job ticket")
  expect fact(tab, "Cover paper") == "12 pt board, 19 × 25 in"
  expect lines(tab)[0].ends_with("| 484, 3-up")
  expect fact(tab, "Cover") == "$180.30" and estimate(tab) == "$1,664.41"

  tab.click("Booklet and spine")
  enter(tab, "Open at page", "C1")
  expect tab.is_visible("Color on page C1 adds $75.00") and tab.is_visible("Cover, outside")
  tab.click("Color on open page C1")
  expect estimate(tab) == "$1,739.41"
  tab.click("Page C4: Free color")
  expect estimate(tab) == "$1,739.41" and tab.is_visible("Color adds $604.20")
  tab.click("Job ticket")
  expect fact(tab, "Cover paper") == "12 pt board, 13 × 19 in"
}

test "the cover comes before sheet 1, and folds with C1 on top" {
  tab = carded()
  tab.click("Sheets and folds")
  expect tab.is_visible("Sheet 1 of 4")
  tab.click("Previous sheet")
  expect tab.texts(css("main h2"))[0] == "Cover" and tab.is_visible("Pages C1–C4")
  expect tab.is_disabled("Previous sheet") and tab.count(css(".spine-panel")) == 0
  expect tab.texts(css(".flat .folio")) == ["C4", "C1", "C2", "C3"]
  expect tab.texts(css("figcaption")) == ["Outside · Full color", "Inside · Black"]
  expect tab.texts(css(".about-cover"))
    == ["It’s 406.4 × 203.2 mm when trimmed, and runs 1-up on 13 × 19 in sheets of 65 lb card."]
  tab.click("Color on flat page C3")
  expect estimate(tab) == "$1,978.19"
  tab.type("Folds made", "1")
  expect tab.texts(css(".pile .folio")) == ["C1", "C4"]
  expect tab.is_visible("Folded, with page C1 on top. The inside pages go between C2 and C3")

  tab.click("Glued")
  expect tab.count(css(".spine-panel")) == 2
  expect tab.has_text(
    css(".about-cover"),
    "409.66 × 203.2 mm when trimmed, with a spine panel of 3.26 mm",
  )
  tab.click("Next sheet")
  expect tab.is_visible("Sheet 1 of 4") and tab.count(css(".spine-panel")) == 0
  tab.click("Previous sheet")
  tab.type("Cover", "Basic")
  expect tab.is_visible("Sheet 1 of 4") and tab.is_disabled("Previous sheet")
}

test "with a cover, each view fits a phone and a printout loses no column" {
  tab = carded()
  tab.click("Glued")
  enter(tab, "Open at page", "C1")
  tab.resize(360, 740)
  for screen in ["Sheets and folds", "Booklet and spine", "Job ticket"] {
    tab.click(screen)
    expect not tab.overflows_horizontally(css("html"))
  }

  tab.resize(700, 1000)
  tab.set_printing(true)
  box = tab.bounding_box(css("table"))
  expect box.x + box.width <= 700.0
}

test "nothing that's clicked or typed at an open cover makes the page panic" {
  set_time_limit(120s)
  tab = carded()
  enter(tab, "Open at page", "C4")
  tab.run_random_steps(60)
}
