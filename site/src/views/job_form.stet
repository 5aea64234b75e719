import icons { Icon }
import notices { Notices }
import ../desk
import ../rules/job {
  Job, Leftovers, Placement, fewest_copies, fewest_pages, most_copies, most_pages,
}
import ../rules/book { Assembly }
import ../rules/moved_blanks
import ../rules/plan
import ../rules/shop { Cover, PageSize, Paper, PressSheet }
import ../rules/spreads { Spread }
import ../rules/words
import ./binding_choice { BindingChoice }
import ./number_field { NumberField }

// All that the form warns of, for the ticket, since the press room sees only that.
pub live warnings: List<Text> = [
  number_field.refused(:copies).map(typed => refusal("Copies", typed)),
  binding_choice.stand_in_note.map(note => "{note}."),
  number_field.refused(:blanks_after).map(typed => refusal("Blanks after page", typed)),
  @blanks_warning,
  @sides_note,
  @spreads_warning,
].filter_map(warning => warning)

fn refusal(label: Str, typed: Str) -> Text {
  entry = if typed.is_blank() { "An empty entry" } else { "“{typed}”" }
  "{entry} was refused in {label}, so this ticket doesn’t use it."
}

pub view JobForm() {
  // On a phone the fields fold away, so that the booklet is on the first screen.
  var is_open = false

  <section class="job-form" class.open={@is_open} aria-label="The job">
    <button class="opener" aria-expanded={@is_open} on.click={@is_open = not @is_open}>
      "Pages, paper and binding"
      <Icon name={icons.chevron_down}/>
    </button>
    <Fields/>
  </section>
}

view Fields() {
  live chosen = desk.current

  <div class="fields">
    <label>
      "Job name"
      <input
        maxlength="60"
        value={@chosen.name}
        on.change={desk.change(Job { ..@chosen, name: value.trim() })}
      />
    </label>
    <div class="pair">
      <label>
        "Pages"
        <input
          type="number"
          min={fewest_pages}
          max={most_pages}
          value={@chosen.pages}
          on.change={desk.change(Job { ..@chosen, pages: value })}
        />
      </label>
      <CopiesField/>
    </div>
    <label>
      "Page size"
      <select value={@chosen.size} on.change={desk.change(Job { ..@chosen, size: value })}>
        for size in PageSize.all { <option value={size.name}>{size.label}</option> }
      </select>
    </label>
    <label>
      "Paper"
      <select value={@chosen.paper} on.change={desk.change(Job { ..@chosen, paper: value })}>
        for paper in Paper.all {
          <option value={paper.name}>"{paper.label}, {words.millimeters(paper.caliper)}"</option>
        }
      </select>
    </label>
    <div>
      <label>
        "Press sheet"
        <select value={@chosen.sheet} on.change={desk.change(Job { ..@chosen, sheet: value })}>
          for sheet in PressSheet.all { <option value={sheet.name}>{sheet.label}</option> }
        </select>
      </label>
      <p class="sheet-hint muted">{sheet_hint(desk.planned?.job else @chosen)}</p>
    </div>
    <label>
      "Cover"
      <select value={@chosen.cover} on.change={desk.change(Job { ..@chosen, cover: value })}>
        for cover in Cover.all { <option value={cover.name}>{cover_label(cover)}</option> }
      </select>
    </label>
    <BindingChoice/>
    <LeftoverChoice/>
    <BlanksField/>
  </div>
}

view CopiesField() {
  <NumberField field={:copies}>
    <Notices field="copies" class="refusal danger">
      view show(_) {
        "Enter from {fewest_copies} to {most_copies.with_commas()} copies."
      }
    </Notices>
  </NumberField>
}

fn cover_label(cover: Cover) -> Text {
  if cover.is_separate() {
    "{cover.label}, {words.millimeters(cover.caliper)}"
  } else {
    cover.label
  }
}

fn sheet_hint(chosen: Job) -> Text {
  (fits, folds) = (chosen.sheet.capacity(chosen.size, chosen.binding), plan.full_format(chosen))
  if fits == folds { return "It folds into a signature of {folds.pages} pages." }
  "It holds {fits.pages} pages, but this paper only folds to {folds.pages}."
}

view LeftoverChoice() {
  live chosen = desk.current
  live assembly = desk.planned?.book.assembly else @chosen.binding.assembly

  <div class="pair leftovers">
    <label>
      "Leftover pages"
      <select
        value={@chosen.leftovers}
        on.change={desk.change(Job { ..@chosen, leftovers: value })}
      >
        for way in Leftovers.all { <option value={way.name}>{way.label}</option> }
      </select>
    </label>
    <label>
      "Put them"
      <select
        value={@chosen.placement}
        on.change={desk.change(Job { ..@chosen, placement: value })}
      >
        for placement in Placement.all {
          <option value={placement.name}>{placement_label(placement, @assembly)}</option>
        }
      </select>
    </label>
  </div>
}

table placement_label(placement: Placement, assembly: Assembly) -> Str {
  :first  | :nested   => "Outside"
  :first  | :gathered => "First"
  :middle | _         => "Midway"
  :last   | :nested   => "Center"
  :last   | :gathered => "Last"
}

live blanks_warning: Text? = match plan.unmet_blanks(desk.current, desk.planned) {
  some(:past_the_end(page)) => "Blanks can’t go after page {page}, which is past the last page."
  some(:back_cover(page)) => "Page {page} is the back cover, so the blanks go just before it."
  none => none
}

live sides_note: Text? = if desk.planned?.changes_sides() else false {
  "With an odd number of blanks, later pages change sides, left for right."
} else {
  none
}

live spreads_warning = describe_parted(moved_blanks.parted_spreads(desk.current))

fn describe_parted(parted: [Spread]) -> Text? {
  first = try parted.first()
  more = match parted.size - 1 {
    0 => ""
    1 => ", nor does 1 more pair"
    else => ", nor do {parted.size - 1} more pairs"
  }

  "Color pages {first.left} and {first.right} no longer face each other{more}."
}

view BlanksField() {
  <NumberField field={:blanks_after} placeholder="At the back" aria-describedby="blanks-note">
    <div class="blanks-notes">
      <Notices field="blanks_after" class="danger">
        view show(_) { "Enter a page from 1 to {most_pages}." }
      </Notices>
      <p id="blanks-note" role="status">
        if @blanks_warning is some(warning) { <span class="warning">{warning}</span> }
        if @sides_note is some(note) { <span>{note}</span> }
        if @spreads_warning is some(warning) { <span class="warning">{warning}</span> }
      </p>
    </div>
  </NumberField>
}
