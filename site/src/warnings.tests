// What the job ticket warns of.
import test_tabs { BrowserTab, css, open_tab }
import ./steps { enter, estimate, fact, figure, warnings }

with test_tabs

test "the ticket flags color that's past the last page" {
  tab = open_tab("/")
  tab.click("Job ticket")
  expect not tab.screen().contains("Past the last page")
  enter(tab, "Pages", "11")
  expect tab.is_visible("Past the last page, and not counted: 28–29.")
}

test "any page that's typed is either ordered on the ticket or flagged there" {
  tab = open_tab("/")
  for page in [1, 53, 54, 55, 56, 57, 640] {
    tab.type("Color pages", "{page}")
    tab.click("Job ticket")
    expect (fact(tab, "Color ordered") == "Page {page}") == (page <= 54)
    expect tab.is_visible("Past the last page, and not counted: {page}.") == (page > 54)
    tab.click("Booklet and spine")
  }
}

test "the ticket gives each entry that's refused, on paper too, until it's put right" {
  tab = open_tab("/")
  enter(tab, "Copies", "150000")
  enter(tab, "Blanks after page", "20a")
  tab.click("Job ticket")
  tab.set_printing(true)
  expect fact(tab, "Copies") == "1,000"
  expect fact(tab, "Pages") == "54 supplied, 56 bound"
  expect fact(tab, "Added blanks") == "Pages 53a–53b"
  expect warnings(tab) == [
    "“150000” was refused in Copies, so this ticket doesn’t use it.",
    "“20a” was refused in Blanks after page, so this ticket doesn’t use it.",
  ]
  tab.set_printing(false)
  enter(tab, "Copies", "")
  enter(tab, "Blanks after page", "")
  expect warnings(tab) == ["An empty entry was refused in Copies, so this ticket doesn’t use it."]
  enter(tab, "Copies", "1000")
  expect warnings(tab).is_empty()
}

test "on a phone, the ticket still gives a refused entry once its notice is dismissed" {
  tab = open_tab("/")
  tab.resize(360, 740)
  tab.click("Pages, paper and binding")
  enter(tab, "Copies", "150000")
  tab.click("Pages, paper and binding")
  tab.click("Dismiss")
  tab.click("Job ticket")
  expect warnings(tab) == ["“150000” was refused in Copies, so this ticket doesn’t use it."]
}

test "the ticket says when a binding is standing in, and for which" {
  tab = open_tab("/")
  tab.click("Job ticket")
  enter(tab, "Pages", "100")
  expect fact(tab, "Estimate") == "$3,186.40"
  expect warnings(tab) == ["Can’t be stapled, so it’s glued."]
  tab.click("Glued")
  expect warnings(tab).is_empty()
}

test "the ticket says when later pages change sides" {
  tab = open_tab("/")
  tab.click("Job ticket")
  enter(tab, "Pages", "53")
  enter(tab, "Blanks after page", "46")
  expect warnings(tab)
    == ["With an odd number of blanks, later pages change sides, left for right."]
  enter(tab, "Pages", "54")
  expect warnings(tab).is_empty()
}

// The sample, with all that can be warned of at once.
fn full_of_mistakes() -> BrowserTab {
  tab = open_tab("/")
  enter(tab, "Pages", "99")
  enter(tab, "Blanks after page", "10")
  enter(tab, "Color pages", "C1, 1, 4, 11, 28-29, 120")
  enter(tab, "Copies", "25")
  enter(tab, "Blanks after page", "0")
  enter(tab, "Color pages", "4o")
  tab
}

const unread = "Color wasn’t ordered on “4o”, since “4o” can’t be read."

test "the ticket gives eight warnings at once, in their order" {
  tab = full_of_mistakes()
  tab.click("Job ticket")
  expect estimate(tab) == "$3,186.40"
  expect warnings(tab) == [
    unread,
    "No separate cover, so not counted: C1.",
    "Past the last page, and not counted: 120.",
    "“25” was refused in Copies, so this ticket doesn’t use it.",
    "Can’t be stapled, so it’s glued.",
    "“0” was refused in Blanks after page, so this ticket doesn’t use it.",
    "With an odd number of blanks, later pages change sides, left for right.",
    "Color pages 28 and 29 no longer face each other.",
  ]
}

test "one undo ends every refusal, and leaves the warnings that are about the job" {
  tab = full_of_mistakes()
  tab.click("Undo")
  expect ["Copies", "Blanks after page", "Color pages"].map(field => tab.value(field))
    == ["1000", "10", "1, 4, 11, 28–29"]
  expect tab.count(css(".toast")) == 1 and tab.has_text(css(".toast"), unread)
  tab.click("Job ticket")
  expect warnings(tab) == [
    "Can’t be stapled, so it’s glued.",
    "With an odd number of blanks, later pages change sides, left for right.",
    "Color pages 28 and 29 no longer face each other.",
  ]
}

test "a refused page count stays only until its field is left, so the ticket has no warning" {
  tab = open_tab("/")
  enter(tab, "Pages", "641")
  expect estimate(tab) == "$1,679.35" and tab.value("Pages") == "641"
  tab.press("tab")
  expect tab.value("Pages") == "54"
  tab.click("Job ticket")
  expect warnings(tab).is_empty()
}

test "thread stands in when a book is too thick to glue, and the form and the ticket say so" {
  set_time_limit(120s)
  tab = open_tab("/")
  tab.click("Job ticket")
  tab.click("Glued")
  tab.type("Paper", "65 lb card, 0.23 mm")
  enter(tab, "Pages", "400")
  expect figure(tab, "Spine") == "46.0 mm" and estimate(tab) == "$15,039.21"
  expect tab.texts(css("#about-glued")) == ["Too thick: 46.0 mm, limit 40.0 mm"]
  expect tab.texts(css(".stand-in")) == ["Can’t be glued, so it’s sewn"]
  expect warnings(tab) == ["Can’t be glued, so it’s sewn."]
}

// Between them, these bring on each of the form's notes and take it away again.
table Entry      | field: Str          | text: Str {
  many_copies    | "Copies"            | "150000"
  no_number      | "Copies"            | "many"
  copies         | "Copies"            | "2,500"
  odd_pages      | "Pages"             | "53"
  too_thick      | "Pages"             | "81"
  even_pages     | "Pages"             | "46"
  no_page        | "Blanks after page" | "20a"
  early_blanks   | "Blanks after page" | "10"
  late_blanks    | "Blanks after page" | "53"
  no_blanks_page | "Blanks after page" | ""
}

type Entries = List<Entry> where it.size <= 4

test "after any entry, the ticket has a line for each thing that the form says, and no more" (
  entries: Entries,
) {
  set_time_limit(120s)
  tab = open_tab("/")
  tab.click("Job ticket")
  for entry in entries {
    enter(tab, entry.field, entry.text)
    on_ticket = warnings(tab)

    // These go by how a note is marked, so that a new one is found too.
    notes = tab.texts(css(".job-form :is(span.warning, [role=status] > span)"))
    refusals = tab.texts(css(".job-form .danger"))
    expect on_ticket.size == notes.size + refusals.size
    for note in notes { expect on_ticket.any(line => line.starts_with(note)) }
    for refusal in refusals {
      field = if refusal.contains("copies") { "Copies" } else { "Blanks after page" }
      expect on_ticket.any(line => line.contains("“{tab.value(field)}” was refused in {field}"))
    }
  }
}
