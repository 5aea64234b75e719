// Ctrl+Z and Ctrl+Shift+Z, with the cursor in a field.
import test_tabs { BrowserTab, css, open_tab }
import ./steps { enter, figures }

with test_tabs

fn shown(tab: BrowserTab, field: Str) -> (Text, Text) { (tab.value(field), figures(tab)[4]) }

test "Ctrl+Z undoes a color list that has just been entered, and Ctrl+Shift+Z redoes it" {
  tab = open_tab("/")
  enter(tab, "Color pages", "8-9")
  expect shown(tab, "Color pages") == ("8–9", "$1,520.95")
  tab.press("ctrl+z")
  expect shown(tab, "Color pages") == ("1, 4, 11, 28–29", "$1,679.35")
  tab.press("ctrl+shift+z")
  expect shown(tab, "Color pages") == ("8–9", "$1,520.95") and tab.is_focused("Color pages")
}

test "Ctrl+Z brings back the copies and their price at once, and leaving changes nothing more" {
  tab = open_tab("/")
  enter(tab, "Copies", "2500")
  expect shown(tab, "Copies") == ("2500", "$2,717.47")
  tab.press("ctrl+z")
  expect shown(tab, "Copies") == ("1000", "$1,679.35")
  tab.press("tab")
  expect shown(tab, "Copies") == ("1000", "$1,679.35")
  expect tab.is_disabled("Undo") and tab.is_enabled("Redo")
}

test "while something is being typed, the keys change only that" {
  tab = open_tab("/")
  enter(tab, "Pages", "60")
  enter(tab, "Copies", "250")
  price = figures(tab)[4]
  tab.press("0")
  for _ in 0..3 {
    tab.press("ctrl+z")
    expect shown(tab, "Copies") == ("250", price) and tab.value("Pages") == "60"
  }

  tab.press("ctrl+shift+z")
  expect shown(tab, "Copies") == ("2500", price)
  tab.press("tab")
  expect tab.address().contains("&copies=2500&")
}

test "an undo of another change leaves no refused entry in its field" {
  tab = open_tab("/")
  tab.click("Glued")
  enter(tab, "Copies", "25")
  enter(tab, "Blanks after page", "20a")
  enter(tab, "Color pages", "4o")
  tab.click("Undo")
  expect ["Copies", "Blanks after page", "Color pages"].map(field => tab.value(field))
    == ["1000", "", "1, 4, 11, 28–29"]
  tab.click("Job ticket")
  expect tab.count(css(".job-form .danger")) == 0 and tab.count(css(".ticket > p")) == 0
}
