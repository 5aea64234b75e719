import test_tabs { css, open_tab }
import ./steps { enter, estimate, figure }

with test_tabs

test "typed pages are tidied and ordered in color" {
  tab = open_tab("/")
  enter(tab, "Color pages", "30 26-27")
  expect tab.value("Color pages") == "26–27, 30"
  expect tab.texts(css(".tiles .ink-color")) == ["26", "27", "30"]
  expect tab.texts(css(".tiles .ink-free")) == ["31"] and figure(tab, "Color sides") == "1 of 8"
}

test "a mistake stays to be corrected, until a page is clicked" {
  tab = open_tab("/")
  message = "“9-3” isn’t a page or a range from 1 to 640, so nothing has changed."
  enter(tab, "Color pages", "2, 9-3")
  expect tab.is_visible(message) and tab.value("Color pages") == "2, 9-3"
  expect figure(tab, "Color sides") == "3 of 8"
  tab.click("Page 5: Free color")
  expect not tab.is_visible(message) and tab.value("Color pages") == "1, 4–5, 11, 28–29"
}

test "a mistyped list outlasts a look at the ticket, which says that it wasn't ordered" {
  tab = open_tab("/")
  warning = "Color wasn’t ordered on “2, 6-7, 4o”, since “4o” can’t be read."
  tab.type("Color pages", "2, 6-7, 4o")
  tab.click("Job ticket")
  expect tab.is_visible(warning)
  tab.click("Booklet and spine")
  expect tab.value("Color pages") == "2, 6-7, 4o"
  tab.type("Color pages", "2, 6-7, 40")
  tab.click("Job ticket")
  expect not tab.is_visible(warning) and tab.is_visible("Pages 2, 6–7, 40")
}

test "whichever button is pressed next, a mistyped list can still be read" {
  set_time_limit(120s)
  typed = "2, 6-7, 4o"
  for button in [
    "Booklet and spine", "Sheets and folds", "Job ticket", "Undo", "Glued", "Next spread",
    "Color on open page 7", "Page 5: Free color", "Color 20 free pages", "Clear all color",
    css(".tip:nth-of-type(1) button"),
  ] {
    tab = open_tab("/")
    tab.click("Page 6: Black only")  // This gives Undo something to do.
    tab.type("Color pages", typed)
    tab.click(button)
    expect tab.screen().contains(typed) or tab.value("Color pages") == typed
    tab.close()
  }
}

test "color that's past the end is set aside, and comes back with its pages" {
  tab = open_tab("/")
  enter(tab, "Pages", "10")
  expect tab.is_visible("Past the last page, and not counted: 11, 28–29.")
  expect figure(tab, "Color sides") == "1 of 4"
  enter(tab, "Pages", "54")
  expect figure(tab, "Color sides") == "3 of 8"
}

test "taking every free page costs nothing, and clearing the color saves all of its price" {
  tab = open_tab("/")
  tab.click("Color 15 free pages")
  expect tab.count(css(".tiles .ink-color")) == 20 and estimate(tab) == "$1,679.35"
  expect tab.is_disabled("No free pages") and figure(tab, "Color sides") == "3 of 8"
  tab.click("Clear all color")
  expect figure(tab, "Color sides") == "0 of 8" and estimate(tab) == "$1,168.15"
}

test "color on the last page counts, and taking the free pages keeps what's set aside" {
  tab = open_tab("/")
  enter(tab, "Pages", "11")
  tab.click("Color 1 free page")
  expect tab.value("Color pages") == "1, 4, 9, 11, 28–29"
  expect tab.is_visible("Past the last page, and not counted: 28–29.")
}
