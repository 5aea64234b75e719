// "Ways to save", as the page offers them.
import test_tabs { BrowserTab, css, open_tab }
import ./rules/job { Job }
import ./steps { blanks, blanks_after, enter, estimate, figure, link_with }

with test_tabs

// Each tip, as its button is read out.
fn tips(tab: BrowserTab) -> List<Text> {
  (savings, advice) = (tab.texts(css(".tip button")), tab.texts(css(".tip span")))
  List.filled_by(savings.size, i => "{savings[i]}: {advice[i]}")
}

fn places(tab: BrowserTab) -> List<Text> { tab.texts(css(".leftovers label:last-child option")) }

test "following a tip saves what its button says" {
  tab = open_tab("/")
  tab.click("Save $176.40: Move the color on page 11 to page 8")
  expect figure(tab, "Color sides") == "2 of 8"
    and estimate(tab) == "$1,502.95"
    and tab.is_visible("Page 8 is in color")
  expect tab.value("Color pages") == "1, 4, 8, 28–29"
}

test "a tip that adds blanks says so" {
  tab = open_tab("/")
  enter(tab, "Pages", "44")
  expect tab.is_visible("Put the leftover pages on one sheet, with 4 blanks")
}

test "a tip names the place or the press sheet that it changes to" {
  tab = open_tab("/")
  enter(tab, "Pages", "20")
  enter(tab, "Color pages", "1, 20")

  // Three inks cost $49.80 each on the four-page sheet, and $58.80 on the full one.
  tab.click("Save $27.00: Put the leftover pages on the outside")
  expect tab.value("Put them") == "first"

  // Paper and black come to $113.97 on 23 × 35 in, $45.74 on 13 × 19 in and $75.50 on 19 × 25 in.
  tab.click("Clear all color")
  enter(tab, "Pages", "16")
  enter(tab, "Copies", "50")
  tab.type("Page size", "Pocket, 4¼ × 5½ in")
  expect tab.is_visible("Save $68.23: Print on 13 × 19 in sheets")
  tab.click("Save $38.47: Print on 19 × 25 in sheets")
  expect tab.value("Press sheet") == "half"
}

test "the chosen binding still comes back after a tip is followed" {
  tab = open_tab("/")
  enter(tab, "Color pages", "1")
  enter(tab, "Pages", "120")
  tab.click("Save $18.00: Put the leftover pages first")
  expect tab.texts(css(".stand-in")) == ["Can’t be stapled, so it’s glued"]
  enter(tab, "Pages", "60")
  expect tab.texts(css(".binding[aria-pressed=true] strong")) == ["Stapled"]
}

test "a tip that lets the chosen binding fit again says so, and is priced in it" {
  // With 14 blanks this is too thick to staple, and with 2 it isn't.
  tab = open_tab(
    link_with(
      "pages=82&copies=100000&color=&size=digest&paper=uncoated_50&sheet=large&leftovers=one_sheet"
    )
  )
  expect estimate(tab) == "$82,272.20"
  tab.click(
    "Save $42,335.96: Split the leftover pages over smaller sheets, with 2 blanks, and have it stapled"
  )
  expect figure(tab, "Added blanks") == "2" and estimate(tab) == "$39,936.24"
  expect tab.texts(css(".binding[aria-pressed=true] strong")) == ["Stapled"]
}

// Short books are quick to draw, and these reach past the limit for staples on every paper.
type ShortBook = Int where 8 <= it <= 120

fn cents(amount: Str) -> Int {
  digits = (amount.cut('$').1 else "").replace(",", "").replace(".", "")
  digits.to_int() else panic("that isn't an amount")
}

test "any job's best tip saves what its button says, and keeps the customer's choices" (
  drawn: Job,
  pages: ShortBook,
) {
  set_time_limit(120s)
  kept: List<Text> = [
    "pages={pages}",
    "copies={drawn.copies}",
    "size={drawn.size.name}",
    "paper={drawn.paper.name}",
    "cover={drawn.cover.name}",
    "binding={drawn.binding.name}",
  ]
  may_change: List<Text> = [
    "sheet={drawn.sheet.name}",
    "leftovers={drawn.leftovers.name}",
    "placement={drawn.placement.name}",
  ]
  tab = open_tab(link_with("color=3-4&{(kept + may_change).join("&")}"))
  button = css(".tip:nth-of-type(1) button")
  [label] = tab.texts(button) else return
  before = cents(estimate(tab))
  tab.click(button)
  expect cents(estimate(tab)) == before - cents(label)
  for choice in kept { expect tab.address().contains("&{choice}&") }
}

const one_sheet = "Save $237.06: Put the leftover pages on one sheet, with 4 blanks"

test "a tip that would put blanks inside a color spread gives way to the next best" {
  tab = open_tab("/")
  enter(tab, "Pages", "60")
  enter(tab, "Blanks after page", "28")
  expect estimate(tab) == "$2,006.14"
  expect tab.texts(css(".tip span")) == [
    "Move the color on page 11 to page 8",
    "Put the leftover pages on the outside",
    "Put the leftover pages midway",
  ]
  expect tab.texts(css(".tip button")) == ["Save $176.40", "Save $149.40", "Save $149.40"]
  enter(tab, "Blanks after page", "20")
  expect tab.name_of(css(".tip:nth-of-type(1) button")) == one_sheet
}

test "no tip puts blanks between the last inside page and C3, when both are in color" {
  tab = open_tab("/")
  enter(tab, "Pages", "60")
  tab.type("Cover", "65 lb card, 0.23 mm")
  enter(tab, "Color pages", "1, 4, 11, 28-29, 60, C3")
  expect estimate(tab) == "$2,230.28" and not tab.is_visible(one_sheet)
  tab.click("Page C3: Color")
  expect estimate(tab) == "$2,155.58" and tab.is_visible(one_sheet)
}

test "a tip leaves the blanks where they were put" {
  tab = blanks_after("20")
  tab.click("Save $176.40: Move the color on page 11 to page 8")
  expect estimate(tab) == "$1,502.95"
  expect tab.value("Blanks after page") == "20" and blanks(tab) == "Pages 20a–20b"
}

test "no tip moves a picture onto the back cover" {
  tab = open_tab("/")
  enter(tab, "Pages", "53")
  enter(tab, "Color pages", "1, 49, 51-52")
  expect not tab.screen().contains("Move the color")
}

test "the form and the tips name the leftover pages' places to suit the binding" {
  tab = open_tab("/")
  expect places(tab) == ["Outside", "Midway", "Center"]
  tab.type("Put them", "Outside")
  enter(tab, "Color pages", "28-29")
  expect estimate(tab) == "$1,344.55"
  expect tips(tab) == ["Save $18.00: Put the leftover pages at the center"]
  tab.click("Glued")
  expect places(tab) == ["First", "Midway", "Last"]
  enter(tab, "Color pages", "53-54")
  expect estimate(tab) == "$2,190.95"
  expect tips(tab)[2] == "Save $36.00: Put the leftover pages last"
}

test "once the last tip is followed, the page says that nothing it tried is cheaper" {
  nothing_cheaper = "No other press sheet or small change that was tried is cheaper."
  tab = open_tab("/")
  expect tips(tab).size == 1 and not tab.is_visible(nothing_cheaper)
  tab.click(css(".tip button"))
  expect estimate(tab) == "$1,502.95" and tab.is_visible(nothing_cheaper)
  expect tab.count(css("[aria-labelledby=tips-title] button")) == 0
}
