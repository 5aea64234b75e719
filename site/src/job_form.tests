// The choices in the form, and the entries that it refuses.
import test_tabs { css, open_tab }
import ./steps { enter, estimate, fact, figure, figures, warnings }

with test_tabs

test "the size, the paper and the press sheet change the signatures" {
  tab = open_tab("/")
  tab.type("Press sheet", "13 × 19 in")
  expect figure(tab, "Signatures") == "14"
  tab.type("Page size", "Pocket, 4¼ × 5½ in")
  expect figure(tab, "Signatures") == "4"
  tab.type("Paper", "65 lb card, 0.23 mm")
  expect figure(tab, "Signatures") == "7" and figure(tab, "Added blanks") == "2"
  expect figure(tab, "Spine") == "6.44 mm"
  expect tab.is_visible("It holds 16 pages, but this paper only folds to 8.")
}

test "a binding that doesn't suit the spine can't be chosen, and says why" {
  tab = open_tab("/")
  expect tab.is_disabled("Sewn") and tab.is_visible("Too thin: 2.8 mm, needs 3.0 mm")
  enter(tab, "Pages", "81")
  expect tab.is_disabled("Stapled") and tab.is_visible("Too thick: 4.2 mm, limit 4.0 mm")
  expect not tab.is_disabled("Sewn")
}

test "another binding stands in until the chosen one fits again" {
  tab = open_tab("/")
  enter(tab, "Pages", "120")
  expect tab.texts(css(".binding[aria-pressed=true] strong")) == ["Glued"]
  expect tab.texts(css(".stand-in")) == ["Can’t be stapled, so it’s glued"]
  enter(tab, "Pages", "60")
  expect tab.texts(css(".binding[aria-pressed=true] strong")) == ["Stapled"]
  expect tab.count(css(".stand-in")) == 0
}

test "the form's hints are about the binding that stands in" {
  tab = open_tab("/")
  tab.type("Page size", "Trade, 6 × 9 in")
  tab.type("Paper", "50 lb uncoated, 0.095 mm")
  tab.type("Press sheet", "25 × 38 in")
  expect tab.is_visible("It folds into a signature of 32 pages.")
  expect tab.is_visible("For spines up to 4.0 mm")
    and tab.is_visible("For spines of 2.5 mm to 40.0 mm")
  tab.type("Put them", "Outside")
  expect tab.value("Put them") == "first"

  // Glued pages are wider by what's ground off, so 32 no longer fit.
  enter(tab, "Pages", "120")
  expect tab.is_visible("It folds into a signature of 16 pages.")
  tab.type("Put them", "Last")
  expect tab.value("Put them") == "last"
}

test "each binding shows the price that choosing it gives" {
  tab = open_tab("/")

  // Glued, the color is on three full sides, for $529.20, and the binding is $770.
  expect tab.texts(css(".binding .price")) == ["$1,679.35", "$2,367.35"]
  tab.click("Glued")
  expect estimate(tab) == "$2,367.35"
}

test "a book that no binding holds gets no estimate" {
  tab = open_tab("/")
  tab.type("Paper", "65 lb card, 0.23 mm")
  enter(tab, "Pages", "640")
  expect tab.is_visible("No binding can hold this book") and figures(tab).is_empty()
  expect tab.count(css(".binding:disabled")) == 3
}

test "a page count that's out of range changes nothing" {
  tab = open_tab("/")
  for typed in ["0", "641", "", "12.5"] {
    enter(tab, "Pages", typed)
    expect figure(tab, "Spine") == "2.8 mm" and not tab.is_visible(copies_range)
  }
}

test "a number of copies that's out of range changes nothing" {
  tab = open_tab("/")
  for typed in ["0", "49", "100001", ""] {
    enter(tab, "Copies", typed)
    expect estimate(tab) == "$1,679.35"
  }
}

const copies_range = "Enter from 50 to 100,000 copies."

test "too few copies or too many are answered with the range" {
  tab = open_tab("/")
  for typed in ["25", "100001"] {
    enter(tab, "Copies", typed)
    expect tab.is_visible(copies_range) and estimate(tab) == "$1,679.35"
  }
}

test "whatever is typed for copies is either ordered, or refused with the range" {
  set_time_limit(120s)
  entries: List<(Text, Int?)> = [
    ("49", none), ("50", 50), ("100000", 100_000), ("100,001", none), ("2,000", 2000),
    (" 300 ", 300), ("0", none), ("-500", none), ("75.5", none), ("1,50", none), ("many", none),
    ("99999999999999999999", none), ("", none),
  ]
  for (typed, ordered) in entries {
    tab = open_tab("/")
    tab.type("Copies", typed)
    tab.click("Job ticket")
    expect fact(tab, "Copies") == (ordered else 1000).with_commas()
    expect tab.is_visible(copies_range) == (ordered is none)
    expect warnings(tab).size == if ordered is none { 1 } else { 0 }
    expect tab.is_disabled("Undo") == (ordered is none)
    tab.close()
  }
}

test "corrected copies end the refusal, and their field follows an undo" {
  tab = open_tab("/")
  enter(tab, "Copies", "25")
  enter(tab, "Copies", "250")
  expect not tab.is_visible(copies_range) and tab.is_focused("Copies")
  tab.click("Undo")
  expect tab.value("Copies") == "1000" and tab.is_disabled("Undo")
  enter(tab, "Copies", "25")
  tab.click("Redo")
  expect tab.value("Copies") == "250" and not tab.is_visible(copies_range)
}
