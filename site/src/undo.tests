import test_tabs { BrowserTab, css, open_tab }
import ./steps { enter, estimate, figure, figures, warnings }

with test_tabs

fn shown(tab: BrowserTab, field: Str) -> (Text, Text) { (tab.value(field), estimate(tab)) }

test "changes can be undone and redone, and choosing the same thing again isn't one" {
  tab = open_tab("/")
  tab.click("Stapled")
  expect tab.is_disabled("Undo")
  tab.click("Clear all color")
  tab.click("Undo")
  expect figure(tab, "Color sides") == "3 of 8"
  tab.click("Redo")
  expect figure(tab, "Color sides") == "0 of 8"
  tab.press("ctrl+z")
  tab.reload()
  expect figure(tab, "Color sides") == "3 of 8"
}

test "a change that's redone from the keyboard outlasts a reload" {
  tab = open_tab("/")
  tab.click("Page 6: Black only")
  tab.press("ctrl+z")
  tab.press("ctrl+shift+z")
  tab.reload()
  expect figure(tab, "Color sides") == "4 of 8"
}

test "Ctrl+Z undoes a color list that has just been entered, and Ctrl+Shift+Z redoes it" {
  tab = open_tab("/")
  enter(tab, "Color pages", "8-9")
  expect shown(tab, "Color pages") == ("8–9", "$1,520.95")
  tab.press("ctrl+z")
  expect shown(tab, "Color pages") == ("1, 4, 11, 28–29", "$1,679.35")
  tab.press("ctrl+shift+z")
  expect shown(tab, "Color pages") == ("8–9", "$1,520.95") and tab.is_focused("Color pages")
}

test "Ctrl+Z brings back the copies and their price at once, and leaving changes nothing more" {
  tab = open_tab("/")
  enter(tab, "Copies", "2500")
  expect shown(tab, "Copies") == ("2500", "$2,717.47")
  tab.press("ctrl+z")
  expect shown(tab, "Copies") == ("1000", "$1,679.35")
  tab.press("tab")
  expect shown(tab, "Copies") == ("1000", "$1,679.35")
  expect tab.is_disabled("Undo") and tab.is_enabled("Redo")
}

test "while something is being typed, the keys change only that" {
  tab = open_tab("/")
  enter(tab, "Pages", "60")
  enter(tab, "Copies", "250")
  price = estimate(tab)
  tab.press("0")
  for _ in 0..3 {
    tab.press("ctrl+z")
    expect shown(tab, "Copies") == ("250", price) and tab.value("Pages") == "60"
  }

  tab.press("ctrl+shift+z")
  expect shown(tab, "Copies") == ("2500", price)
  tab.press("tab")
  expect tab.address().contains("&copies=2500&")
}

test "an undo of another change leaves no refused entry in its field" {
  tab = open_tab("/")
  tab.click("Glued")
  enter(tab, "Copies", "25")
  enter(tab, "Blanks after page", "20a")
  enter(tab, "Color pages", "4o")
  tab.click("Undo")
  expect ["Copies", "Blanks after page", "Color pages"].map(field => tab.value(field))
    == ["1000", "", "1, 4, 11, 28–29"]
  tab.click("Job ticket")
  expect tab.count(css(".job-form .danger")) == 0 and warnings(tab).is_empty()
}

test "Ctrl+Z takes a refusal's message away with its entry, straight after another entry too" {
  tab = open_tab("/")
  for field in ["Copies", "Blanks after page"] {
    enter(tab, "Copies", "2500")
    enter(tab, field, "0")
    expect tab.count(css(".job-form .danger")) == 1
    tab.press("ctrl+z")
    expect tab.value("Copies") == "1000" and tab.count(css(".job-form .danger")) == 0
  }
}

test "a refused entry that Ctrl+Z brings back is refused again when its field is left" {
  tab = open_tab("/")
  tab.click("Job ticket")
  for field in ["Copies", "Blanks after page"] {
    enter(tab, field, "150000")
    tab.press("backspace")
    tab.press("ctrl+z")
    tab.press("tab")
    expect tab.value(field) == "150000"
  }

  expect tab.count(css(".job-form .danger")) == 2 and warnings(tab).size == 2
}

test "Ctrl+Z in the booklet's own field doesn't reach the text of one of the job's" {
  tab = open_tab("/")
  enter(tab, "Copies", "2500")
  tab.type("Open at page", "30")
  for _ in 0..2 { tab.press("ctrl+z") }
  expect tab.value("Open at page") == "4" and shown(tab, "Copies") == ("2500", "$2,717.47")
  tab.press("enter")
  tab.press("ctrl+z")
  expect shown(tab, "Copies") == ("1000", "$1,679.35")
}

// Each field that takes text, with an entry that it tidies or takes as it is, and one that it
// can't.
table Field    | label: Str          | entry: Str | refused: Str? {
  name         | "Job name"          | " Seeds "  | none
  pages        | "Pages"             | "62"       | "9999"
  copies       | "Copies"            | "2,500"    | "25"
  blanks_after | "Blanks after page" | "2"        | "20a"
  color        | "Color pages"       | "9,2"      | "4o"
}

// What every field shows, and then the job that's priced.
fn all_shown(tab: BrowserTab) -> List<Text> {
  Field.all.map(field => tab.value(field.label)) + figures(tab) + [tab.address()]
}

// The sample with two changes, and what's shown after each.
fn after_an_entry(field: Field) -> (BrowserTab, List<Text>, List<Text>) {
  tab = open_tab("/")
  tab.click("Glued")
  before = all_shown(tab)
  enter(tab, field.label, field.entry)
  after = all_shown(tab)
  expect after != before
  (tab, before, after)
}

test "after any entry, the keys undo and redo it from any field, and every field follows" {
  set_time_limit(120s)
  field = each(Field.all)
  (tab, before, after) = after_an_entry(field)
  for other in Field.all.sorted_by(it => it != field) {
    tab.press_in(other.label, "ctrl+z")
    expect all_shown(tab) == before
    tab.press("ctrl+shift+z")
    expect all_shown(tab) == after and tab.is_focused(other.label) and tab.is_disabled("Redo")

    // A refused entry is an entry too, but no step of the job's.
    if other.refused is some(refused) {
      enter(tab, other.label, refused)
      tab.press("ctrl+z")
      expect all_shown(tab) == before
      enter(tab, other.label, refused)
      tab.press("ctrl+shift+z")
      expect all_shown(tab) == after
    }
  }
}

test "in any field, the keys reach no further than the typing, which can still be entered" {
  set_time_limit(120s)
  field = each(Field.all)
  for way_out in ["enter", "tab"] {
    (tab, before, after) = after_an_entry(field)
    tab.press("backspace")
    tab.press("1")
    typed = all_shown(tab)
    for (key, expected) in [("ctrl+z", after), ("ctrl+shift+z", typed)] {
      for _ in 0..3 {
        tab.press(key)
        expect all_shown(tab) == expected
      }
    }

    tab.press(way_out)
    expect tab.address() != after.last()
    tab.press_in(field.label, "ctrl+z")
    expect all_shown(tab) == after

    // Typing that's taken back leaves nothing to enter.
    tab.press("1")
    tab.press("ctrl+z")
    tab.press(way_out)
    tab.press_in(field.label, "ctrl+z")
    expect all_shown(tab) == before
    tab.close()
  }
}
