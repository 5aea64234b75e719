import icons { Icon }
import notices { Notices }
import ../desk
import ../rules/job {
  Job, Leftovers, Placement, fewest_copies, fewest_pages, most_copies, most_pages,
}
import ../rules/book { Assembly }
import ../rules/plan
import ../rules/shop { Cover, PageSize, Paper, PressSheet }
import ../rules/words
import ./binding_choice { BindingChoice }
import ./number_field { NumberField }
import ./warnings

pub view JobForm() {
  // On a phone the fields fold away, so that the booklet is on the first screen.
  var is_open = false

  <section class="job-form" class.open={@is_open} aria-label="The job">
    <button class="opener" aria-expanded={@is_open} on.click={@is_open = not @is_open}>
      "Pages, paper and binding"
      <Icon name={icons.chevron_down}/>
    </button>
    <Fields/>
  </section>
}

view Fields() {
  live chosen = desk.current

  <div class="fields">
    <label>
      "Job name"
      <input
        maxlength="60"
        value={@chosen.name}
        on.change={desk.change(Job { ..@chosen, name: value.trim() })}
      />
    </label>
    <div class="pair">
      <label>
        "Pages"
        <input
          type="number"
          min={fewest_pages}
          max={most_pages}
          value={@chosen.pages}
          on.change={desk.change(Job { ..@chosen, pages: value })}
        />
      </label>
      <CopiesField/>
    </div>
    <label>
      "Page size"
      <select value={@chosen.size} on.change={desk.change(Job { ..@chosen, size: value })}>
        for size in PageSize.all { <option value={size.name}>{size.label}</option> }
      </select>
    </label>
    <label>
      "Paper"
      <select value={@chosen.paper} on.change={desk.change(Job { ..@chosen, paper: value })}>
        for paper in Paper.all {
          <option value={paper.name}>"{paper.label}, {words.millimeters(paper.caliper)}"</option>
        }
      </select>
    </label>
    <div>
      <label>
        "Press sheet"
        <select value={@chosen.sheet} on.change={desk.change(Job { ..@chosen, sheet: value })}>
          for sheet in PressSheet.all { <option value={sheet.name}>{sheet.label}</option> }
        </select>
      </label>
      <p class="sheet-hint muted">{sheet_hint(desk.planned?.job else @chosen)}</p>
    </div>
    <label>
      "Cover"
      <select value={@chosen.cover} on.change={desk.change(Job { ..@chosen, cover: value })}>
        for cover in Cover.all { <option value={cover.name}>{cover_label(cover)}</option> }
      </select>
    </label>
    <BindingChoice/>
    <LeftoverChoice/>
    <BlanksField/>
  </div>
}

view CopiesField() {
  <NumberField field={:copies}>
    <Notices field="copies" class="refusal danger">
      view show(_) {
        "Enter from {fewest_copies} to {most_copies.with_commas()} copies."
      }
    </Notices>
  </NumberField>
}

fn cover_label(cover: Cover) -> Text {
  if cover.is_separate() {
    "{cover.label}, {words.millimeters(cover.caliper)}"
  } else {
    cover.label
  }
}

fn sheet_hint(chosen: Job) -> Text {
  (fits, folds) = (chosen.sheet.capacity(chosen.size, chosen.binding), plan.full_format(chosen))
  if fits == folds { return "It folds into a signature of {folds.pages} pages." }
  "It holds {fits.pages} pages, but this paper only folds to {folds.pages}."
}

view LeftoverChoice() {
  live chosen = desk.current
  live assembly = desk.planned?.book.assembly else @chosen.binding.assembly

  <div class="pair leftovers">
    <label>
      "Leftover pages"
      <select
        value={@chosen.leftovers}
        on.change={desk.change(Job { ..@chosen, leftovers: value })}
      >
        for way in Leftovers.all { <option value={way.name}>{way.label}</option> }
      </select>
    </label>
    <label>
      "Put them"
      <select
        value={@chosen.placement}
        on.change={desk.change(Job { ..@chosen, placement: value })}
      >
        for placement in Placement.all {
          <option value={placement.name}>{placement_label(placement, @assembly)}</option>
        }
      </select>
    </label>
  </div>
}

table placement_label(placement: Placement, assembly: Assembly) -> Str {
  :first  | :nested   => "Outside"
  :first  | :gathered => "First"
  :middle | _         => "Midway"
  :last   | :nested   => "Center"
  :last   | :gathered => "Last"
}

view BlanksField() {
  <NumberField field={:blanks_after} placeholder="At the back" aria-describedby="blanks-note">
    <div class="blanks-notes">
      <Notices field="blanks_after" class="danger">
        view show(_) { "Enter a page from 1 to {most_pages}." }
      </Notices>
      <p id="blanks-note" role="status">
        for note in warnings.about_blanks key note.text {
          <span class.warning={note.is_highlighted}>{note.text}</span>
        }
      </p>
    </div>
  </NumberField>
}
