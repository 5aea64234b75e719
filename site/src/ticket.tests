import test_tabs { BrowserTab, css, open_tab }
import ./steps { column, enter, estimate, fact, figure, lines, warnings }

with test_tabs

test "the ticket lists each side, with its free pages and blanks" {
  tab = open_tab("/")
  tab.click("Job ticket")
  expect lines(tab) == [
    "Sheet 1 front | 1, 4–5, 8, 49, 52–54 | Full color | 1, 4 | 5, 8, 49, 52–54 | – | 1,150, 1-up",
    "Sheet 1 back | 2–3, 6–7, 50–51, 53a–53b | Black | – | – | 53a–53b | 1,150, 1-up",
    "Sheet 2 front | 9, 12–13, 16, 41, 44–45, 48 | Black | – | – | – | 1,150, 1-up",
    "Sheet 2 back | 10–11, 14–15, 42–43, 46–47 | Full color | 11 | 10, 14–15, 42–43, 46–47 | – | 1,150, 1-up",
    "Sheet 3 front | 17, 20–21, 24, 33, 36–37, 40 | Black | – | – | – | 1,150, 1-up",
    "Sheet 3 back | 18–19, 22–23, 34–35, 38–39 | Black | – | – | – | 1,150, 1-up",
    "Sheet 4 front | 25, 28–29, 32 | Full color | 28–29 | 25, 32 | – | 650, 2-up",
    "Sheet 4 back | 26–27, 30–31 | Black | – | – | – | 650, 2-up",
  ]
  expect fact(tab, "Color ordered") == "Pages 1, 4, 11, 28–29"
  expect fact(tab, "Color at no extra cost")
    == "Pages 5, 8, 10, 14–15, 25, 32, 42–43, 46–47, 49, 52–54"
  expect tab.texts(css(".costs dd"))
    == ["$489.75", "$458.40", "$511.20", "$120.00", "$100.00", "$1,679.35"]
}

test "each figure on the ticket is under its own name" {
  tab = open_tab("/")
  tab.click("Job ticket")
  expect tab.texts(css("thead th"))
    == ["Side", "Pages on it", "Inks", "Color", "Free color", "Blanks", "Press run"]
  expect tab.texts(css(".color-facts dt")) == ["Color ordered", "Color at no extra cost"]
  expect tab.texts(css(".costs dt")) == [
    "Paper, 4,100 sheets",
    "Printing in black",
    "Adding color",
    "Folding",
    "Stapling",
    "Estimate",
  ]
  expect tab.is_visible("At sample rates. Each run includes 150 sheets for setting up.")
}

test "the facts and costs keep their order, and a separate cover adds its own" {
  tab = open_tab("/")
  tab.click("Job ticket")
  enter(tab, "Pages", "64")
  facts: List<Text> = [
    "Copies", "Pages", "Added blanks", "Page size", "Paper", "Signatures", "Binding", "Spine",
    "Creep",
  ]
  inside: List<Text> = ["Paper, 4,600 sheets", "Printing in black", "Adding color", "Folding"]
  for (binding, with_basic, with_separate) in [
    ("Stapled", "Stapling", "Stapling"), ("Glued", "Binding and cover", "Gluing"),
    ("Sewn", "Binding and cover", "Sewing"),
  ] {
    tab.click(binding)
    tab.type("Cover", "Basic")
    expect tab.texts(css(".specification dt")) == facts
    expect tab.texts(css(".costs dt")) == inside + [with_basic, "Estimate"]
    tab.type("Cover", "65 lb card, 0.23 mm")
    expect tab.texts(css(".specification dt"))
      == facts + ["Cover paper", "Cover size", "Spine panel"]
    expect tab.texts(css(".costs dt")) == inside + ["Cover", with_separate, "Estimate"]
  }
}

test "the ticket tells the bindery how a stapled or a sewn book goes together" {
  tab = open_tab("/")
  tab.click("Job ticket")
  enter(tab, "Pages", "64")
  expect fact(tab, "Binding") == "Stapled, nested with sheet 1 outside"
  expect fact(tab, "Spine") == "3.2 mm (0.126 in)"
  expect fact(tab, "Creep") == "Up to 1.5 mm"
  tab.click("Sewn")
  expect fact(tab, "Binding") == "Sewn, gathered with sheet 1 on top"
  expect fact(tab, "Spine") == "3.2 mm (0.126 in), plus the cover"
  expect fact(tab, "Creep") == "Up to 0.3 mm"

  // Sewing is $420 to set up, and 95 cents a copy.
  expect tab.is_visible("Binding and cover") and fact(tab, "Binding and cover") == "$1,370.00"
}

test "the ticket says when a side isn't printed, and when there's no color" {
  tab = open_tab("/")
  tab.click("Clear all color")
  enter(tab, "Pages", "65")
  tab.click("Glued")
  tab.click("Job ticket")
  expect lines(tab).last() == "Sheet 5 back | 66–67 | Not printed | – | – | 66–67 | 400, 4-up"
  expect fact(tab, "Color ordered") == "None"
  expect fact(tab, "Color at no extra cost") == "None"
}

test "the ticket flags color that's past the last page" {
  tab = open_tab("/")
  tab.click("Job ticket")
  expect not tab.screen().contains("Past the last page")
  enter(tab, "Pages", "11")
  expect tab.is_visible("Past the last page, and not counted: 28–29.")
}

test "any page that's typed is either ordered on the ticket or flagged there" {
  tab = open_tab("/")
  for page in [1, 53, 54, 55, 56, 57, 640] {
    tab.type("Color pages", "{page}")
    tab.click("Job ticket")
    expect (fact(tab, "Color ordered") == "Page {page}") == (page <= 54)
    expect tab.is_visible("Past the last page, and not counted: {page}.") == (page > 54)
    tab.click("Booklet and spine")
  }
}

test "the ticket names the binding that's used, and not the one that didn't fit" {
  tab = open_tab("/")
  tab.click("Job ticket")
  enter(tab, "Job name", "Seeds")
  enter(tab, "Copies", "2500")
  enter(tab, "Pages", "99")
  expect tab.is_visible("Job ticket: Seeds")
  expect tab.texts(css(".specification dd")) == [
    "2,500",
    "99 supplied, 100 bound",
    "Page 100",
    "Square, 8 × 8 in",
    "80 lb gloss, 23 × 35 in",
    "6 × 16 + 1 × 4 pages",
    "Glued, gathered with sheet 1 on top",
    "5.0 mm (0.197 in), plus the cover",
    "Up to 0.3 mm",
  ]
}

test "the ticket gives each entry that's refused, on paper too, until it's put right" {
  tab = open_tab("/")
  enter(tab, "Copies", "150000")
  enter(tab, "Blanks after page", "20a")
  tab.click("Job ticket")
  tab.set_printing(true)
  expect fact(tab, "Copies") == "1,000"
  expect fact(tab, "Pages") == "54 supplied, 56 bound"
  expect fact(tab, "Added blanks") == "Pages 53a–53b"
  expect warnings(tab) == [
    "“150000” was refused in Copies, so this ticket doesn’t use it.",
    "“20a” was refused in Blanks after page, so this ticket doesn’t use it.",
  ]
  tab.set_printing(false)
  enter(tab, "Copies", "")
  enter(tab, "Blanks after page", "")
  expect warnings(tab) == ["An empty entry was refused in Copies, so this ticket doesn’t use it."]
  enter(tab, "Copies", "1000")
  expect warnings(tab).is_empty()
}

test "on a phone, the ticket still gives a refused entry once its notice is dismissed" {
  tab = open_tab("/")
  tab.resize(360, 740)
  tab.click("Pages, paper and binding")
  enter(tab, "Copies", "150000")
  tab.click("Pages, paper and binding")
  tab.click("Dismiss")
  tab.click("Job ticket")
  expect warnings(tab) == ["“150000” was refused in Copies, so this ticket doesn’t use it."]
}

test "the ticket says when a binding is standing in, and for which" {
  tab = open_tab("/")
  tab.click("Job ticket")
  enter(tab, "Pages", "100")
  expect fact(tab, "Estimate") == "$3,186.40"
  expect warnings(tab) == ["Can’t be stapled, so it’s glued."]
  tab.click("Glued")
  expect warnings(tab).is_empty()
}

test "the ticket says when later pages change sides" {
  tab = open_tab("/")
  tab.click("Job ticket")
  enter(tab, "Pages", "53")
  enter(tab, "Blanks after page", "46")
  expect warnings(tab)
    == ["With an odd number of blanks, later pages change sides, left for right."]
  enter(tab, "Pages", "54")
  expect warnings(tab).is_empty()
}

// The sample, with all that can be warned of at once.
fn full_of_mistakes() -> BrowserTab {
  tab = open_tab("/")
  enter(tab, "Pages", "99")
  enter(tab, "Blanks after page", "10")
  enter(tab, "Color pages", "C1, 1, 4, 11, 28-29, 120")
  enter(tab, "Copies", "25")
  enter(tab, "Blanks after page", "0")
  enter(tab, "Color pages", "4o")
  tab
}

const unread = "Color wasn’t ordered on “4o”, since “4o” can’t be read."

test "the ticket gives eight warnings at once, in their order" {
  tab = full_of_mistakes()
  tab.click("Job ticket")
  expect estimate(tab) == "$3,186.40"
  expect warnings(tab) == [
    unread,
    "No separate cover, so not counted: C1.",
    "Past the last page, and not counted: 120.",
    "“25” was refused in Copies, so this ticket doesn’t use it.",
    "Can’t be stapled, so it’s glued.",
    "“0” was refused in Blanks after page, so this ticket doesn’t use it.",
    "With an odd number of blanks, later pages change sides, left for right.",
    "Color pages 28 and 29 no longer face each other.",
  ]
}

test "one undo ends every refusal, and leaves the warnings that are about the job" {
  tab = full_of_mistakes()
  tab.click("Undo")
  expect ["Copies", "Blanks after page", "Color pages"].map(field => tab.value(field))
    == ["1000", "10", "1, 4, 11, 28–29"]
  expect tab.count(css(".toast")) == 1 and tab.has_text(css(".toast"), unread)
  tab.click("Job ticket")
  expect warnings(tab) == [
    "Can’t be stapled, so it’s glued.",
    "With an odd number of blanks, later pages change sides, left for right.",
    "Color pages 28 and 29 no longer face each other.",
  ]
}

test "a refused page count stays only until its field is left, so the ticket has no warning" {
  tab = open_tab("/")
  enter(tab, "Pages", "641")
  expect estimate(tab) == "$1,679.35" and tab.value("Pages") == "641"
  tab.press("tab")
  expect tab.value("Pages") == "54"
  tab.click("Job ticket")
  expect warnings(tab).is_empty()
}

test "thread stands in when a book is too thick to glue, and the form and the ticket say so" {
  set_time_limit(120s)
  tab = open_tab("/")
  tab.click("Job ticket")
  tab.click("Glued")
  tab.type("Paper", "65 lb card, 0.23 mm")
  enter(tab, "Pages", "400")
  expect figure(tab, "Spine") == "46.0 mm" and estimate(tab) == "$15,039.21"
  expect tab.texts(css("#about-glued")) == ["Too thick: 46.0 mm, limit 40.0 mm"]
  expect tab.texts(css(".stand-in")) == ["Can’t be glued, so it’s sewn"]
  expect warnings(tab) == ["Can’t be glued, so it’s sewn."]
}

test "a job with no name is untitled, and the arrows turn no page behind its ticket" {
  tab = open_tab("/")
  enter(tab, "Job name", "")
  tab.click("Job ticket")
  expect tab.texts(css(".ticket h2")) == ["Job ticket: Untitled"]
  tab.press_in("Print", "right")
  tab.click("Booklet and spine")
  expect tab.value("Open at page") == "4"
}

// Between them, these bring on each of the form's notes and take it away again.
table Entry      | field: Str          | text: Str {
  many_copies    | "Copies"            | "150000"
  no_number      | "Copies"            | "many"
  copies         | "Copies"            | "2,500"
  odd_pages      | "Pages"             | "53"
  too_thick      | "Pages"             | "81"
  even_pages     | "Pages"             | "46"
  no_page        | "Blanks after page" | "20a"
  early_blanks   | "Blanks after page" | "10"
  late_blanks    | "Blanks after page" | "53"
  no_blanks_page | "Blanks after page" | ""
}

type Entries = List<Entry> where it.size <= 4

test "after any entry, the ticket has a line for each thing that the form says, and no more" (
  entries: Entries,
) {
  set_time_limit(120s)
  tab = open_tab("/")
  tab.click("Job ticket")
  for entry in entries {
    enter(tab, entry.field, entry.text)
    on_ticket = warnings(tab)

    // These go by how a note is marked, so that a new one is found too.
    notes = tab.texts(css(".job-form :is(span.warning, [role=status] > span)"))
    refusals = tab.texts(css(".job-form .danger"))
    expect on_ticket.size == notes.size + refusals.size
    for note in notes { expect on_ticket.any(line => line.starts_with(note)) }
    for refusal in refusals {
      field = if refusal.contains("copies") { "Copies" } else { "Blanks after page" }
      expect on_ticket.any(line => line.contains("“{tab.value(field)}” was refused in {field}"))
    }
  }
}

test "on 100 lb matte the sample is glued, and priced at that paper's rate" {
  tab = open_tab("/")
  tab.click("Job ticket")
  tab.type("Paper", "100 lb matte, 0.15 mm")
  expect tab.is_visible("Too thick: 4.2 mm, limit 4.0 mm")
  expect fact(tab, "Added blanks") == "Pages 55–56"
  expect fact(tab, "Binding") == "Glued, gathered with sheet 1 on top"
  expect fact(tab, "Paper, 4,100 sheets") == "$638.81"
  expect fact(tab, "Estimate") == "$2,516.41"
}

test "midway puts the leftover pages inside the only full signature" {
  tab = open_tab("/")
  enter(tab, "Pages", "20")
  enter(tab, "Color pages", "1, 20")
  tab.type("Put them", "Midway")
  tab.click("Job ticket")
  expect column(tab, "Pages on it")
    == ["1, 4–5, 8, 13, 16–17, 20", "2–3, 6–7, 14–15, 18–19", "9, 12", "10–11"]
  expect fact(tab, "Estimate") == "$738.75"
}

test "the ticket orders no more paper than the signatures need" {
  tab = open_tab("/")
  tab.click("Job ticket")
  tab.type("Page size", "Landscape, 9 × 6 in")
  enter(tab, "Copies", "10000")

  // Seven signatures of eight pages are each printed two to a sheet.
  expect column(tab, "Press run").last() == "5,150, 2-up"
  expect tab.is_visible("Paper, 36,050 sheets")
}

test "the longest ticket has all of its sides" {
  set_time_limit(120s)
  tab = open_tab("/")
  tab.click("Job ticket")
  tab.type("Press sheet", "13 × 19 in")
  enter(tab, "Pages", "640")
  expect tab.count(css("tbody tr")) == 320 and tab.is_visible("Sheet 160 back")
  tab.type("Cover", "12 pt board, 0.3 mm")
  expect tab.count(css("tbody tr")) == 322 and tab.is_visible("Sheet 160 back")
}

test "a printout has just the ticket, and loses no column" {
  tab = open_tab("/")
  tab.click("Job ticket")
  tab.resize(700, 1000)
  expect tab.is_visible(css(".job-form"))
  tab.set_printing(true)
  expect not tab.is_visible(css(".job-form"))
  box = tab.bounding_box(css("table"))
  expect box.x + box.width <= 700.0
}
