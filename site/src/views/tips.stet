import ../desk
import ../rules/book { Assembly }
import ../rules/job { Placement }
import ../rules/plan { Plan }
import ../rules/savings { Tip }
import ../rules/words { dollars }
import ../viewer

pub view Tips(plan: Plan) {
  live tips = savings.tips(desk.current)

  <section class="panel" aria-labelledby="tips-title" tabindex="-1">
    <h2 id="tips-title">"Ways to save"</h2>
    for tip in @tips key describe(plan, tip) {
      <div class="tip">
        <span>{describe(plan, tip)}</span>
        <button
          class="small"
          aria-label="Save {dollars(tip.saving)}: {describe(plan, tip)}"
          on.click={follow(plan, tip)}
        >
          "Save {dollars(tip.saving)}"
        </button>
      </div>
    }
    if @tips.is_empty() {
      <p class="muted">"No other press sheet or small change that was tried is cheaper."</p>
    }
  </section>
}

fn follow(plan: Plan, tip: Tip) {
  desk.change(tip.change.applied_to(desk.current))
  if tip.change is :move_color(_, to) { viewer.open_at(plan.nearest(to)) }
}

fn describe(plan: Plan, tip: Tip) -> Text {
  var advice = match tip.change {
    :move_color(from, to) => "Move the color on page {from} to page {to}"
    :sheet(sheet) => "Print on {sheet.label} sheets"
    :leftovers(:one_sheet) => "Put the leftover pages on one sheet"
    :leftovers(:fewest_blanks) => "Split the leftover pages over smaller sheets"
    :placement(placement) => "Put the leftover pages {place(placement, plan.book.assembly)}"
  }

  if tip.blank_count != plan.blank_count() {
    advice.add(", with {tip.blank_count.with_noun("blank", "blanks")}")
  }

  if tip.binding != plan.job.binding { advice.add(", and have it {tip.binding.name}") }
  advice
}

table place(placement: Placement, assembly: Assembly) -> Str {
  :first  | :nested   => "on the outside"
  :first  | :gathered => "first"
  :middle | _         => "midway"
  :last   | :nested   => "at the center"
  :last   | :gathered => "last"
}
