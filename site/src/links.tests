// The job is kept in the address, so that a reload or a link brings it back.
import test_tabs { css, open_tab }
import ./steps { blanks, blanks_after, carded, enter, estimate, fact, figure, link_with }

with test_tabs

const damaged = "That link is damaged, so this is the sample job."

test "a link names every choice, as those that were sent to customers do" {
  tab = open_tab("/")
  enter(tab, "Pages", "70")
  expect tab.address() == link_with("pages=70").replace(",", "%2C")
}

test "every choice outlasts a reload, and travels in a link" {
  tab = open_tab("/")
  enter(tab, "Job name", "Nuts & bolts #2, 100%")
  enter(tab, "Pages", "70")
  enter(tab, "Copies", "300")
  enter(tab, "Color pages", "2-3, 9")
  tab.type("Page size", "A5, 148 × 210 mm")
  tab.type("Paper", "100 lb matte, 0.15 mm")
  tab.type("Press sheet", "19 × 25 in")
  tab.type("Cover", "12 pt board, 0.3 mm")
  tab.click("Sewn")
  tab.type("Leftover pages", "All on one sheet")
  tab.type("Put them", "Midway")
  enter(tab, "Blanks after page", "33")
  before = tab.texts(css("main"))
  tab.reload()
  expect tab.texts(css("main")) == before and tab.value("Job name") == "Nuts & bolts #2, 100%"
  expect tab.value("Leftover pages") == "one_sheet"
  tab.click("Copy link")
  expect (tab.copied() else "").ends_with(tab.address())
}

test "a job with no name and no color outlasts a reload too" {
  tab = open_tab("/")
  enter(tab, "Job name", "")
  tab.click("Clear all color")
  tab.reload()
  expect figure(tab, "Color sides") == "0 of 8"
}

test "a damaged link says so" {
  tab = open_tab("/?name=Seeds&pages=9000")
  expect tab.is_visible(damaged) and tab.value("Pages") == "54"
}

test "a link that has lost its start is damaged too, but one that never had a job isn't" {
  expect open_tab("/?pages=70&copies=300").is_visible(damaged)
  expect not open_tab("/").is_visible(damaged) and not open_tab("/?from=mail").is_visible(damaged)
}

test "a link with any one choice damaged isn't taken for a job" {
  tab = open_tab("/")
  enter(tab, "Pages", "70")
  link = tab.address()
  for field in [
    "pages", "copies", "color", "blanks_after", "size", "paper", "cover", "sheet", "binding",
    "leftovers", "placement",
  ] {
    opened = open_tab(link.replace("&{field}=", "&{field}=x"))
    expect opened.is_visible(damaged)
    expect opened.value("Pages") == "54"
    opened.close()
  }
}

test "a link is reported if a part that every link has is missing, or any one part is all that's left" {
  set_time_limit(120s)
  tab = open_tab("/")
  enter(tab, "Pages", "70")
  link = tab.address()
  parts = link[2..].split('&').list()
  for part in parts {
    for query in [parts.filter(other => other != part).join("&"), part] {
      opened = open_tab("/?{query}")
      is_old_link = part is "cover=basic" | "blanks_after=" and query != part
      expect opened.is_visible(damaged) != is_old_link
      opened.close()
    }
  }
}

test "a link and undo keep the cover" {
  tab = carded()
  link = tab.address()
  expect estimate(open_tab(link)) == "$1,903.49"
  tab.type("Cover", "Basic")
  expect estimate(tab) == "$1,679.35"
  tab.click("Undo")
  expect tab.value("Cover") == "card_65" and tab.address() == link
}

test "an old link opens with the basic cover, and one with an unknown cover is damaged" {
  link = link_with("name=Old", without: ["cover", "blanks_after"])
  tab = open_tab(link)
  expect tab.value("Job name") == "Old" and tab.value("Cover") == "basic"
  expect estimate(tab) == "$1,679.35" and not tab.is_visible(damaged)
  for cover in ["vellum", ""] { expect open_tab("{link}&cover={cover}").is_visible(damaged) }
}

test "a link keeps the page that the blanks follow, even one that moves nothing, and an old link has none" {
  opened = open_tab(blanks_after("20").address())
  expect opened.value("Blanks after page") == "20" and blanks(opened) == "Pages 20a–20b"
  expect open_tab(blanks_after("640", pages: "48").address()).value("Blanks after page") == "640"
  before = open_tab(link_with("", without: ["blanks_after"]))
  expect before.value("Blanks after page") == "" and blanks(before) == "Pages 53a–53b"
  expect not before.is_visible(damaged) and before.count(css(".warning")) == 0
}

test "a link is damaged just when “Blanks after page” would refuse its number" {
  set_time_limit(120s)
  entries: List<(Text, Bool)> = [
    ("0", false), ("1", true), ("640", true), ("641", false), ("2.5", false), ("20a", false),
    ("C2", false), ("-1", false), ("020", true), (" 20 ", true), ("", true), ("2,0", false),
    ("2e1", false),
  ]
  for (typed, is_taken) in entries {
    tab = blanks_after(typed)
    opened = open_tab(link_with("blanks_after={typed.replace(" ", "%20")}"))
    expect tab.is_visible("Enter a page from 1 to 640.") != is_taken
      and opened.is_visible(damaged) != is_taken
    expect blanks(opened) == blanks(tab)
    tab.close()
    opened.close()
  }
}

test "an old link's color on a blank's former number is still past the last page" {
  tab = open_tab(link_with("pages=30&copies=2000&color=1,30-31&size=letter", without: [
    "cover", "blanks_after",
  ]))
  tab.click("Job ticket")
  expect estimate(tab) == "$1,249.25"
  expect fact(tab, "Added blanks") == "Pages 29a–29b"
  expect fact(tab, "Color ordered") == "Pages 1, 30"
  expect fact(tab, "Color at no extra cost") == "Pages 4–5, 8, 25, 28–29"
  expect tab.is_visible("Past the last page, and not counted: 31.")
}
