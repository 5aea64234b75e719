// What the job ticket warns of, and in what words. The fields show the same warnings from here.
// The press room sees only the ticket, so a new warning has to go in `on_ticket` too.
import ../desk
import ../rules/blank_notes
import ../rules/job { Job }
import ../rules/page_ranges
import ./color_field
import ./number_field { Field }

// The ticket gives this first, and as an error.
pub live unread_color: Text? = if color_field.draft is some(draft)
    and color_field.bad_range is some(bad_range) {
  "Color wasn’t ordered on “{draft}”, since “{bad_range}” can’t be read."
} else {
  none
}

// It then gives these, in this order.
pub live on_ticket: List<Text> = @color_not_counted
  + present([refusal(:copies), @stand_in.map(note => "{note}."), refusal(:blanks_after)])
  + @about_blanks.map(note => note.text)

fn present<T: Copy>(items: [T?]) -> List<T> { items.filter_map(item => item) }

pub live color_not_counted = not_counted(desk.current)

// A warning for each kind of color that's kept, though the book has no such page.
fn not_counted(job: Job) -> List<Text> {
  past = job.color_pages.filter(page => not page.is_cover and page.number > job.pages)
  cover = job.color_pages.filter(page => page.is_cover and not job.cover.is_separate())
  var warnings = List<Text>()
  if not cover.is_empty() {
    warnings.push("No separate cover, so not counted: {page_ranges.write(cover)}.")
  }

  // This goes last, since it can be too long for the space under the field.
  if not past.is_empty() {
    warnings.push("Past the last page, and not counted: {page_ranges.write(past)}.")
  }

  warnings
}

// Only the ticket says this. The field still shows what was typed, and has its range under it.
fn refusal(field: Field) -> Text? {
  typed = try number_field.refused(field)
  entry = if typed.is_blank() { "An empty entry" } else { "“{typed}”" }
  "{entry} was refused in {field.label}, so this ticket doesn’t use it."
}

// This has no period, since the form shows it as a badge.
pub live stand_in: Text? = if desk.planned?.job.binding is some(used)
    and used != desk.current.binding {
  "Can’t be {desk.current.binding.name}, so it’s {used.name}"
} else {
  none
}

// The ticket highlights every note, but the form shows some in plain text.
pub data Note { text: Text, is_highlighted: Bool = true }

// These go under "Blanks after page" as well as on the ticket.
pub live about_blanks: List<Note> = present([unmet_blanks(), changed_sides(), parted_spreads()])

fn unmet_blanks() -> Note? {
  text = match try blank_notes.unmet_blanks(desk.current, desk.planned) {
    :past_the_end(page) => "Blanks can’t go after page {page}, which is past the last page."
    :back_cover(page) => "Page {page} is the back cover, so the blanks go just before it."
  }

  Note { text }
}

fn changed_sides() -> Note? {
  if not blank_notes.changes_sides(try desk.planned) { return none }
  Note {
    text: "With an odd number of blanks, later pages change sides, left for right.",
    is_highlighted: false,
  }
}

fn parted_spreads() -> Note? {
  parted = blank_notes.parted_spreads(desk.current)
  first = try parted.first()
  more = match parted.size - 1 {
    0 => ""
    1 => ", nor does 1 more pair"
    else => ", nor do {parted.size - 1} more pairs"
  }

  Note { text: "Color pages {first.left} and {first.right} no longer face each other{more}." }
}
