// "Color pages". A list that can't be read stays in the field to be corrected.
import widgets/toasts
import ../desk
import ../rules/job { most_pages }
import ../rules/page_ranges
import ./warnings

// These are kept out here, since the field goes whenever the screen changes.
pub var draft: Text? = none
pub var bad_range: Text? = none

fn drop_draft() { (@draft, @bad_range) = (none, none) }

fn enter(typed: Str) {
  ordered = page_ranges.read(typed) catch e {
    @bad_range = e.text
    return
  }

  drop_draft()
  desk.order_color(ordered)
}

// Drops any text but the job's. A toast keeps a mistyped list, which may have been long.
pub fn show_the_job() {
  if warnings.unread_color is some(warning) { toasts.show(warning, kind: :warning, duration: 0s) }
  drop_draft()
}

// Unlike the other fields' choices, the color is also changed by pages, buttons and tips.
task follow_the_color {
  restart on desk.current.color_pages

  show_the_job()
}

pub view ColorField() {
  live pages = desk.current.color_pages

  <div class="color-field">
    <label>
      "Color pages"
      <input
        placeholder="Such as 1, 8-9"
        aria-describedby="color-hint"
        aria-invalid={@bad_range is not none}
        value={@draft else page_ranges.write(@pages)}
        on.input={@draft = value}
        on.change={enter(value)}
      />
    </label>
    <small id="color-hint" role="status">
      if @bad_range is some(bad_range) {
        <span class="danger">
          "“{bad_range}” isn’t {expected(bad_range)}, so nothing has changed."
        </span>
      } else if not warnings.color_not_counted.is_empty() {
        for warning in warnings.color_not_counted { <span class="warning">{warning}</span> }
      } else {
        <span class="muted">
          "Click any page. The press prints a whole side of a sheet at once, so the rest of that side gets color free."
        </span>
      }
    </small>
  </div>
}

// What a range that can't be read should have been.
fn expected(bad_range: Str) -> Text {
  if bad_range.lower_ascii().split('-').list().any(name => name.starts_with("c")) {
    return "a cover page or a range from C1 to C4"
  }

  "a page or a range from 1 to {most_pages}"
}
