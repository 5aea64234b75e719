import ../desk
import ../rules/color
import ../rules/plan { Plan }
import ./color_field { ColorField }
import ./page_map { PageMap }

pub view ColorPanel(plan: Plan) {
  live free = color.pages_with(plan, :free)

  <section class="panel" aria-label="Color">
    <ColorField/>
    <PageMap plan={plan}/>
    <div class="row">
      <button
        class="small"
        disabled={@free.is_empty()}
        on.click={desk.order_color(plan.job.color_pages + @free)}
      >
        if @free.is_empty() {
          "No free pages"
        } else {
          "Color {@free.size.with_noun("free page", "free pages")}"
        }
      </button>
      <button
        class="small ghost end"
        disabled={plan.job.color_pages.is_empty()}
        on.click={desk.order_color([])}
      >
        "Clear all color"
      </button>
    </div>
  </section>
}
