// "Ways to save", as the page offers them.
import test_tabs { BrowserTab, css, open_tab }
import ./steps { enter, estimate }

with test_tabs

// Each tip, as its button is read out.
fn tips(tab: BrowserTab) -> List<Text> {
  (savings, advice) = (tab.texts(css(".tip button")), tab.texts(css(".tip span")))
  List.filled_by(savings.size, i => "{savings[i]}: {advice[i]}")
}

fn places(tab: BrowserTab) -> List<Text> { tab.texts(css(".leftovers label:last-child option")) }

test "the form and the tips name the leftover pages' places to suit the binding" {
  tab = open_tab("/")
  expect places(tab) == ["Outside", "Midway", "Center"]
  tab.type("Put them", "Outside")
  enter(tab, "Color pages", "28-29")
  expect estimate(tab) == "$1,344.55"
  expect tips(tab) == ["Save $18.00: Put the leftover pages at the center"]
  tab.click("Glued")
  expect places(tab) == ["First", "Midway", "Last"]
  enter(tab, "Color pages", "53-54")
  expect estimate(tab) == "$2,190.95"
  expect tips(tab)[2] == "Save $36.00: Put the leftover pages last"
}

test "once the last tip is followed, the page says that nothing it tried is cheaper" {
  nothing_cheaper = "No other press sheet or small change that was tried is cheaper."
  tab = open_tab("/")
  expect tips(tab).size == 1 and not tab.is_visible(nothing_cheaper)
  tab.click(css(".tip button"))
  expect estimate(tab) == "$1,502.95" and tab.is_visible(nothing_cheaper)
  expect tab.count(css("[aria-labelledby=tips-title] button")) == 0
}
