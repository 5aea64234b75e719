import test_tabs { css, open_tab }
import ./steps { column, enter, fact, lines }

with test_tabs

test "the ticket lists each side, with its free pages and blanks" {
  tab = open_tab("/")
  tab.click("Job ticket")
  expect lines(tab) == [
    "Sheet 1 front | 1, 4–5, 8, 49, 52–54 | Full color | 1, 4 | 5, 8, 49, 52–54 | – | 1,150, 1-up",
    "Sheet 1 back | 2–3, 6–7, 50–51, 53a–53b | Black | – | – | 53a–53b | 1,150, 1-up",
    "Sheet 2 front | 9, 12–13, 16, 41, 44–45, 48 | Black | – | – | – | 1,150, 1-up",
    "Sheet 2 back | 10–11, 14–15, 42–43, 46–47 | Full color | 11 | 10, 14–15, 42–43, 46–47 | – | 1,150, 1-up",
    "Sheet 3 front | 17, 20–21, 24, 33, 36–37, 40 | Black | – | – | – | 1,150, 1-up",
    "Sheet 3 back | 18–19, 22–23, 34–35, 38–39 | Black | – | – | – | 1,150, 1-up",
    "Sheet 4 front | 25, 28–29, 32 | Full color | 28–29 | 25, 32 | – | 650, 2-up",
    "Sheet 4 back | 26–27, 30–31 | Black | – | – | – | 650, 2-up",
  ]
  expect fact(tab, "Color ordered") == "Pages 1, 4, 11, 28–29"
  expect fact(tab, "Color at no extra cost")
    == "Pages 5, 8, 10, 14–15, 25, 32, 42–43, 46–47, 49, 52–54"
  expect tab.texts(css(".costs dd"))
    == ["$489.75", "$458.40", "$511.20", "$120.00", "$100.00", "$1,679.35"]
}

test "each figure on the ticket is under its own name" {
  tab = open_tab("/")
  tab.click("Job ticket")
  expect tab.texts(css("thead th"))
    == ["Side", "Pages on it", "Inks", "Color", "Free color", "Blanks", "Press run"]
  expect tab.texts(css(".color-facts dt")) == ["Color ordered", "Color at no extra cost"]
  expect tab.texts(css(".costs dt")) == [
    "Paper, 4,100 sheets",
    "Printing in black",
    "Adding color",
    "Folding",
    "Stapling",
    "Estimate",
  ]
  expect tab.is_visible("At sample rates. Each run includes 150 sheets for setting up.")
}

test "the facts and costs keep their order, and a separate cover adds its own" {
  tab = open_tab("/")
  tab.click("Job ticket")
  enter(tab, "Pages", "64")
  facts: List<Text> = [
    "Copies", "Pages", "Added blanks", "Page size", "Paper", "Signatures", "Binding", "Spine",
    "Creep",
  ]
  inside: List<Text> = ["Paper, 4,600 sheets", "Printing in black", "Adding color", "Folding"]
  for (binding, with_basic, with_separate) in [
    ("Stapled", "Stapling", "Stapling"), ("Glued", "Binding and cover", "Gluing"),
    ("Sewn", "Binding and cover", "Sewing"),
  ] {
    tab.click(binding)
    tab.type("Cover", "Basic")
    expect tab.texts(css(".specification dt")) == facts
    expect tab.texts(css(".costs dt")) == inside + [with_basic, "Estimate"]
    tab.type("Cover", "65 lb card, 0.23 mm")
    expect tab.texts(css(".specification dt"))
      == facts + ["Cover paper", "Cover size", "Spine panel"]
    expect tab.texts(css(".costs dt")) == inside + ["Cover", with_separate, "Estimate"]
  }
}

test "the ticket tells the bindery how a stapled or a sewn book goes together" {
  tab = open_tab("/")
  tab.click("Job ticket")
  enter(tab, "Pages", "64")
  expect fact(tab, "Binding") == "Stapled, nested with sheet 1 outside"
  expect fact(tab, "Spine") == "3.2 mm (0.126 in)"
  expect fact(tab, "Creep") == "Up to 1.5 mm"
  tab.click("Sewn")
  expect fact(tab, "Binding") == "Sewn, gathered with sheet 1 on top"
  expect fact(tab, "Spine") == "3.2 mm (0.126 in), plus the cover"
  expect fact(tab, "Creep") == "Up to 0.3 mm"

  // Sewing is $420 to set up, and 95 cents a copy.
  expect tab.is_visible("Binding and cover") and fact(tab, "Binding and cover") == "$1,370.00"
}

test "the ticket says when a side isn't printed, and when there's no color" {
  tab = open_tab("/")
  tab.click("Clear all color")
  enter(tab, "Pages", "65")
  tab.click("Glued")
  tab.click("Job ticket")
  expect lines(tab).last() == "Sheet 5 back | 66–67 | Not printed | – | – | 66–67 | 400, 4-up"
  expect fact(tab, "Color ordered") == "None"
  expect fact(tab, "Color at no extra cost") == "None"
}

test "the ticket names the binding that's used, and not the one that didn't fit" {
  tab = open_tab("/")
  tab.click("Job ticket")
  enter(tab, "Job name", "Seeds")
  enter(tab, "Copies", "2500")
  enter(tab, "Pages", "99")
  expect tab.is_visible("Job ticket: Seeds")
  expect tab.texts(css(".specification dd")) == [
    "2,500",
    "99 supplied, 100 bound",
    "Page 100",
    "Square, 8 × 8 in",
    "80 lb gloss, 23 × 35 in",
    "6 × 16 + 1 × 4 pages",
    "Glued, gathered with sheet 1 on top",
    "5.0 mm (0.197 in), plus the cover",
    "Up to 0.3 mm",
  ]
}

test "a job with no name is untitled, and the arrows turn no page behind its ticket" {
  tab = open_tab("/")
  enter(tab, "Job name", "")
  tab.click("Job ticket")
  expect tab.texts(css(".ticket h2")) == ["Job ticket: Untitled"]
  tab.press_in("Print", "right")
  tab.click("Booklet and spine")
  expect tab.value("Open at page") == "4"
}

test "on 100 lb matte the sample is glued, and priced at that paper's rate" {
  tab = open_tab("/")
  tab.click("Job ticket")
  tab.type("Paper", "100 lb matte, 0.15 mm")
  expect tab.is_visible("Too thick: 4.2 mm, limit 4.0 mm")
  expect fact(tab, "Added blanks") == "Pages 55–56"
  expect fact(tab, "Binding") == "Glued, gathered with sheet 1 on top"
  expect fact(tab, "Paper, 4,100 sheets") == "$638.81"
  expect fact(tab, "Estimate") == "$2,516.41"
}

test "midway puts the leftover pages inside the only full signature" {
  tab = open_tab("/")
  enter(tab, "Pages", "20")
  enter(tab, "Color pages", "1, 20")
  tab.type("Put them", "Midway")
  tab.click("Job ticket")
  expect column(tab, "Pages on it")
    == ["1, 4–5, 8, 13, 16–17, 20", "2–3, 6–7, 14–15, 18–19", "9, 12", "10–11"]
  expect fact(tab, "Estimate") == "$738.75"
}

test "the ticket orders no more paper than the signatures need" {
  tab = open_tab("/")
  tab.click("Job ticket")
  tab.type("Page size", "Landscape, 9 × 6 in")
  enter(tab, "Copies", "10000")

  // Seven signatures of eight pages are each printed two to a sheet.
  expect column(tab, "Press run").last() == "5,150, 2-up"
  expect tab.is_visible("Paper, 36,050 sheets")
}

test "the longest ticket has all of its sides" {
  set_time_limit(120s)
  tab = open_tab("/")
  tab.click("Job ticket")
  tab.type("Press sheet", "13 × 19 in")
  enter(tab, "Pages", "640")
  expect tab.count(css("tbody tr")) == 320 and tab.is_visible("Sheet 160 back")
  tab.type("Cover", "12 pt board, 0.3 mm")
  expect tab.count(css("tbody tr")) == 322 and tab.is_visible("Sheet 160 back")
}

test "a printout has just the ticket, and loses no column" {
  tab = open_tab("/")
  tab.click("Job ticket")
  tab.resize(700, 1000)
  expect tab.is_visible(css(".job-form"))
  tab.set_printing(true)
  expect not tab.is_visible(css(".job-form"))
  box = tab.bounding_box(css("table"))
  expect box.x + box.width <= 700.0
}
