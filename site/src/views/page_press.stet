// A click on a page, in any of the drawings. Pressing ends an entry that's being typed, which may
// put another page under the pointer before it's released. So the page is noted at the press.
import ../desk
import ../rules/folio { Folio }
import ../rules/plan { Plan }

var pressed: Folio? = none

// Call this from `on.mousedown`, which comes before the entry ends. `on.pointerdown` comes after.
pub fn begin(plan: Plan, position: Int) { @pressed = page_at(plan, position) }

// Call this from `on.click`. Returns the page whose color it changed, if any.
pub fn finish(plan: Plan, position: Int, click: PointerEvent) -> ignorable Folio? {
  is_from_keyboard = click.click_count == 0
  page = try if is_from_keyboard { page_at(plan, position) } else { @pressed.take() }
  if not plan.has_page(page) { return none }
  desk.toggle_color(page)
  page
}

fn page_at(plan: Plan, position: Int) -> Folio? {
  if plan.is_blank(position) { none } else { plan.folio_at(position) }
}
