// Pressing a page ends an entry that's being typed, which can move the pages before the release.
import test_tabs { BoundingBox, BrowserTab, css, open_tab, wait }
import ./steps { enter, estimate, figure, link_with }

with test_tabs

const blanks = "Blanks after page"

// Unlike `click`, this goes on whatever has come under the pointer, as a person would.
fn press_and_release(tab: BrowserTab, target: Str) {
  tab.hover(target)
  tab.pointer_down()
  wait(100ms)
  tab.pointer_up()
}

fn press_at(tab: BrowserTab, place: BoundingBox) {
  tab.point_at(css("html"), place.x + place.width / 2.0, place.y + place.height / 2.0)
  tab.pointer_down()
}

fn give_up_a_press(tab: BrowserTab) {
  tab.hover(css(".tile", text: "6"))
  tab.pointer_down()
  tab.hover(css("h1"))
  tab.pointer_up()
}

test "a page that's pressed in the map gets the color, though the blanks move under it" {
  tab = open_tab("/")
  tab.type(blanks, "20")
  press_and_release(tab, "Page 24: Black only")
  expect tab.texts(css(".tiles .ink-blank")) == ["20a", "20b"]
  expect tab.value("Color pages") == "1, 4, 11, 24, 28–29" and estimate(tab) == "$1,679.35"
  expect tab.value("Open at page") == "24"
}

test "a page that's pressed in the map gets the color, though the book grows under it" {
  tab = open_tab("/")
  tab.type("Pages", "56")
  press_and_release(tab, "Page 54: Free color")
  expect tab.value("Color pages") == "1, 4, 11, 28–29, 54" and estimate(tab) == "$1,855.75"
}

test "an open page that's pressed gets the color, though it changes sides" {
  tab = open_tab("/")
  enter(tab, "Pages", "53")
  enter(tab, "Open at page", "24")
  wait(1s)
  tab.type(blanks, "10")
  press_and_release(tab, "Color on open page 24")
  expect tab.value("Color pages") == "1, 4, 11, 24, 28–29" and estimate(tab) == "$1,837.75"
}

test "an open page that's pressed gets the color, though the entry turns to another" {
  tab = open_tab("/")
  tab.type("Open at page", "40")
  press_and_release(tab, "Color on open page 5")
  expect tab.value("Color pages") == "1, 4–5, 11, 28–29" and tab.value("Open at page") == "40"
}

test "a press does what it would have to the page as it looked, whatever list is being typed" {
  for (typed, page, ordered) in [
    ("6-7", "Page 6: Black only", "6–7"), ("1", "Page 4: Color", "1"),
  ] {
    tab = open_tab("/")
    tab.type("Color pages", typed)
    press_and_release(tab, page)
    expect tab.value("Color pages") == ordered
    tab.close()
  }
}

test "a page that's tapped, or pressed from the keyboard, gets the color too" {
  tab = open_tab("/")
  tab.type(blanks, "20")
  tab.tap("Page 24: Black only")
  expect tab.value("Color pages") == "1, 4, 11, 24, 28–29"
  give_up_a_press(tab)
  tab.press_in("Page 7: Black only", "enter")
  expect tab.value("Color pages") == "1, 4, 7, 11, 24, 28–29"
}

test "a press on a blank that the entry fills isn't taken for one that was given up" {
  for (screen, blank) in [
    ("Booklet and spine", "Color on open page 55"),
    ("Sheets and folds", "Color on flat page 55"),
  ] {
    tab = open_tab("/")
    tab.resize(1400, 1400)
    tab.click("Glued")
    enter(tab, "Open at page", "55")
    wait(1s)
    tab.click(screen)
    give_up_a_press(tab)
    tab.type("Pages", "56")
    press_at(tab, tab.bounding_box(blank))
    tab.pointer_up()
    expect tab.value("Color pages") == "1, 4, 11, 28–29" and figure(tab, "Added blanks") == "0"
    tab.close()
  }
}

test "a click on a page that's being turned away doesn't color the one that's coming" {
  tab = open_tab("/")
  tab.point_at(css(".book"), 20.0, 20.0)
  tab.press("right")
  expect tab.texts(css(".turn .covered .folio")) == ["4"]
  tab.pointer_down()
  tab.pointer_up()
  expect tab.value("Color pages") == "1, 4, 11, 28–29"
}

table Drawing | screen: Str         | page: Str      | label: Str {
  map         | "Booklet and spine" | ".tiles .tile" | ".tiles .tile"
  booklet     | "Booklet and spine" | ".book .page"  | ".page .folio"
  flat_sheet  | "Sheets and folds"  | ".flat .slot"  | ".slot .folio"
}

// What each does to a book of 53 pages, with three blanks at the back.
table Entry        | field: Str          | text: Str {
  fills_the_blanks | "Pages"             | "56"
  drops_a_sheet    | "Pages"             | "46"
  moves_the_blanks | "Blanks after page" | "10"
  moves_nothing    | "Copies"            | "500"
}

// Types the entry, and then presses the page that's drawn this far from the end.
fn check_a_press(drawing: Drawing, entry: Entry, binding: Str, open_at: Str, from_end: Int) {
  tab = open_tab(link_with("pages=53&color=&binding={binding}"))
  tab.set_frame_rate(4)
  tab.resize(1400, 1400)
  enter(tab, "Open at page", open_at)
  wait(500ms)
  tab.click(drawing.screen)
  names = tab.texts(css(drawing.label))
  index = names.size - from_end
  (pressed, place) = (names[index], tab.bounding_boxes(css(drawing.page))[index])
  was_blank = tab.texts(css(".tiles .ink-blank")).has(pressed)

  tab.type(entry.field, entry.text)
  press_at(tab, place)
  has_stayed = tab.texts(css(drawing.label)).get(index) == pressed
    and tab.bounding_boxes(css(drawing.page))[index] == place
    and not tab.texts(css(".tiles .ink-blank")).has(pressed)
  tab.pointer_up()

  colored = tab.value("Color pages")
  expect was_blank or tab.address().contains("={entry.text}&")
  expect colored == "" or (colored == pressed and not was_blank)
  if has_stayed and not was_blank { expect colored == pressed }
  tab.close()
}

test "whatever is being typed, a press in any drawing colors no other page, and its own if it stays" {
  set_time_limit(240s)
  for drawing in Drawing.all {
    for entry in Entry.all {
      check_a_press(drawing, entry, "stapled", "50", from_end: 2)
      check_a_press(drawing, entry, "glued", "54", from_end: 1)
    }
  }
}
