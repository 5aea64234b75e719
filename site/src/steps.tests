// Steps and questions that the page tests share.
import test_tabs { BrowserTab, css, open_tab, wait }

pub fn enter(tab: BrowserTab, field: Str, text: Str) {
  tab.type(field, text)
  tab.press_in(field, "enter")
}

// The sample, with its blanks moved.
pub fn blanks_after(page: Str, pages: Str = "54") -> BrowserTab {
  tab = open_tab("/")
  enter(tab, "Pages", pages)
  enter(tab, "Blanks after page", page)
  tab
}

// The sample, with a card cover and color on C1 too.
pub fn carded() -> BrowserTab {
  tab = open_tab("/")
  tab.type("Cover", "65 lb card, 0.23 mm")
  enter(tab, "Color pages", "C1, 1, 4, 11, 28-29")
  tab
}

// The text that's under a heading, such as a <dd> under its <dt>.
fn under(name: Str, names: [Text], texts: [Text]) -> Text {
  texts[names.find(name) else panic("nothing is headed “{name}”")]
}

// The summary's figures are "Signatures", "Added blanks", "Spine", "Color sides" and "Estimate".
pub fn figures(tab: BrowserTab) -> List<Text> { tab.texts(css(".summary .figure")) }

pub fn figure(tab: BrowserTab, name: Str) -> Text {
  under(name, tab.texts(css(".summary dt")), figures(tab))
}

// The small print under a figure.
pub fn detail(tab: BrowserTab, name: Str) -> Text {
  under(name, tab.texts(css(".summary dt")), tab.texts(css(".summary .detail")))
}

pub fn blanks(tab: BrowserTab) -> Text { detail(tab, "Added blanks") }

pub fn estimate(tab: BrowserTab) -> Text { figure(tab, "Estimate") }

// One of the ticket's facts or costs.
pub fn fact(tab: BrowserTab, name: Str) -> Text {
  under(name, tab.texts(css(".ticket dt")), tab.texts(css(".ticket dd")))
}

pub fn warnings(tab: BrowserTab) -> List<Text> { tab.texts(css(".ticket > p")) }

// The ticket's table has a line for each side, and a bar is put between its cells here.
pub fn lines(tab: BrowserTab) -> List<Text> {
  tab.texts(css("tbody tr span")).chunks(7).map(cells => cells.join(" | "))
}

pub fn column(tab: BrowserTab, name: Str) -> List<Text> {
  names = tab.texts(css("thead th"))
  lines(tab).map(line => under(name, names, line.split_text(" | ").map(cell => Text(cell))))
}

pub fn open_pages(tab: BrowserTab) -> Text {
  wait(1s)
  tab.texts(css(".page .folio")).join(" ")
}

// The sample job, as the page writes it in a link.
const sample_link = "/?name=Kiln%20%26%20Clay&pages=54&copies=1000&color=1,4,11,28-29&blanks_after=&size=square&paper=gloss_80&cover=basic&sheet=standard&binding=stapled&leftovers=fewest_blanks&placement=last"

// The sample's link, with changes such as "pages=30&color=1", and without the parts that are named.
pub fn link_with(changes: Str, without: [Str] = []) -> Text {
  var parts = parts_of(sample_link[2..])
  for name, choice in parts_of(changes) {
    if not parts.has(name) { panic("a link has no “{name}”") }
    parts[name] = choice
  }

  parts.retain((name, _) => not without.has(name))
  "/?{parts.map((name, choice) => "{name}={choice}").join("&")}"
}

fn parts_of(query: Str) -> Map<Text, Text> {
  var parts = Map<Text, Text>()
  for part in query.split('&') {
    if part.cut('=') is (name, some(choice)) { parts[name] = choice }
  }

  parts
}
