import ../desk
import ../rules/color
import ../rules/job { Job, most_pages }
import ../rules/page_ranges
import ../rules/plan { Plan }
import ./page_map { PageMap }

pub view ColorPanel(plan: Plan) {
  live free = color.pages_with(plan, :free)

  <section class="panel" aria-label="Color">
    <ColorField/>
    <PageMap plan={plan}/>
    <div class="row">
      <button
        class="small"
        disabled={@free.is_empty()}
        on.click={order_color(plan.job.color_pages + @free)}
      >
        if @free.is_empty() {
          "No free pages"
        } else {
          "Color {@free.size.with_noun("free page", "free pages")}"
        }
      </button>
      <button
        class="small ghost end"
        disabled={plan.job.color_pages.is_empty()}
        on.click={order_color([])}
      >
        "Clear all color"
      </button>
    </div>
  </section>
}

fn order_color(pages: [Int]) {
  desk.change(Job { ..desk.current, color_pages: pages.sorted() })
}

view ColorField() {
  // Text that can't be read stays in the field, so that it can be corrected.
  var draft: Text? = none
  var bad_range: Text? = none

  live pages = desk.current.color_pages
  live past_the_end = @pages.filter(page => page > desk.current.pages)

  fn drop_draft() { (@draft, @bad_range) = (none, none) }

  fn keep(typed: Str) {
    ordered = page_ranges.read(typed) catch e {
      @bad_range = e.text
      return
    }

    order_color(ordered)
    drop_draft()
  }

  task follow_the_job {
    restart on @pages

    drop_draft()
  }

  <div class="color-field">
    <label>
      "Color pages"
      <input
        placeholder="Such as 1, 8-9"
        aria-describedby="color-hint"
        aria-invalid={@bad_range is not none}
        value={@draft else page_ranges.write(@pages)}
        on.input={@draft = value}
        on.change={keep(value)}
      />
    </label>
    <small id="color-hint" role="status">
      if @bad_range is some(bad_range) {
        <span class="danger">
          "“{bad_range}” isn’t a page or a range from 1 to {most_pages}, so nothing has changed."
        </span>
      } else if not @past_the_end.is_empty() {
        <span class="warning">
          "Past the last page, and not counted: {page_ranges.write(@past_the_end)}."
        </span>
      } else {
        <span class="muted">
          "Click any page. The press prints a whole side of a sheet at once, so the rest of that side gets color free."
        </span>
      }
    </small>
  </div>
}
