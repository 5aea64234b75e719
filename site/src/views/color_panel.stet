import widgets/toasts
import ../desk
import ../rules/color
import ../rules/folio { Folio }
import ../rules/job { Job, most_pages }
import ../rules/page_ranges
import ../rules/plan { Plan }
import ./page_map { PageMap }

pub view ColorPanel(plan: Plan) {
  live free = color.pages_with(plan, :free)

  <section class="panel" aria-label="Color">
    <ColorField/>
    <PageMap plan={plan}/>
    <div class="row">
      <button
        class="small"
        disabled={@free.is_empty()}
        on.click={order_color(plan.job.color_pages + @free)}
      >
        if @free.is_empty() {
          "No free pages"
        } else {
          "Color {@free.size.with_noun("free page", "free pages")}"
        }
      </button>
      <button
        class="small ghost end"
        disabled={plan.job.color_pages.is_empty()}
        on.click={order_color([])}
      >
        "Clear all color"
      </button>
    </div>
  </section>
}

fn order_color(pages: [Folio]) {
  desk.change(Job { ..desk.current, color_pages: folio.in_reading_order(pages) })
}

// A warning for each kind of color that's kept, though the book has no such page.
pub fn not_counted(job: Job) -> List<Text> {
  past = job.color_pages.filter(page => not page.is_cover and page.number > job.pages)
  cover = job.color_pages.filter(page => page.is_cover and not job.cover.is_separate())
  var warnings = List<Text>()
  if not cover.is_empty() {
    warnings.push("No separate cover, so not counted: {page_ranges.write(cover)}.")
  }

  // This goes last, since it can be too long for the space under the field.
  if not past.is_empty() {
    warnings.push("Past the last page, and not counted: {page_ranges.write(past)}.")
  }

  warnings
}

// What a range that can't be read should have been.
fn expected(bad_range: Str) -> Text {
  if bad_range.lower_ascii().split('-').list().any(name => name.starts_with("c")) {
    return "a cover page or a range from C1 to C4"
  }

  "a page or a range from 1 to {most_pages}"
}

// Text that can't be read stays in the field, so that it can be corrected. It's kept out here,
// since the field goes whenever the screen changes.
var draft: Text? = none
var bad_range: Text? = none

pub live mistake = if @draft is some(draft) and @bad_range is some(bad_range) {
  some("Color wasn’t ordered on “{draft}”, since “{bad_range}” can’t be read.")
} else {
  none
}

fn drop_draft() { (@draft, @bad_range) = (none, none) }

fn keep(typed: Str) {
  ordered = page_ranges.read(typed) catch e {
    @bad_range = e.text
    return
  }

  drop_draft()
  order_color(ordered)
}

// If the color is changed in another way, the field shows that, and a toast keeps what was typed.
task follow_the_job {
  restart on desk.current.color_pages, desk.restorations

  if @mistake is some(mistake) { toasts.show(mistake, kind: :warning, duration: 0s) }
  drop_draft()
}

view ColorField() {
  live pages = desk.current.color_pages
  live warnings = not_counted(desk.current)

  <div class="color-field">
    <label>
      "Color pages"
      <input
        placeholder="Such as 1, 8-9"
        aria-describedby="color-hint"
        aria-invalid={@bad_range is not none}
        value={@draft else page_ranges.write(@pages)}
        on.input={@draft = value}
        on.change={keep(value)}
      />
    </label>
    <small id="color-hint" role="status">
      if @bad_range is some(bad_range) {
        <span class="danger">
          "“{bad_range}” isn’t {expected(bad_range)}, so nothing has changed."
        </span>
      } else if not @warnings.is_empty() {
        for warning in @warnings { <span class="warning">{warning}</span> }
      } else {
        <span class="muted">
          "Click any page. The press prints a whole side of a sheet at once, so the rest of that side gets color free."
        </span>
      }
    </small>
  </div>
}
