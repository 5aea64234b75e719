// A click on a page, in any of the drawings. Pressing ends an entry that's being typed, which may
// put another page under the pointer before it's released. So the page is noted at the press.
import ../desk
import ../rules/color
import ../rules/folio { Folio }
import ../rules/plan { Plan }

data Press { page: Folio, wants_color: Bool }

var pressed: Press? = none

// Call this from `on.mousedown`, which comes before the entry ends. `on.pointerdown` comes after.
pub fn begin(plan: Plan, position: Int) { @pressed = press_on(plan, position) }

// Call this from `on.click`. Returns the page that was pressed, if it's still the customer's.
pub fn finish(plan: Plan, position: Int, click: PointerEvent) -> ignorable Folio? {
  is_from_keyboard = click.click_count == 0
  press = try if is_from_keyboard { press_on(plan, position) } else { @pressed.take() }
  if not plan.has_page(press.page) { return none }
  desk.change(desk.current.with_color(press.page, press.wants_color))
  press.page
}

fn press_on(plan: Plan, position: Int) -> Press? {
  if plan.is_blank(position) { return none }
  Press { page: plan.folio_at(position), wants_color: not color.is_ordered(plan, position) }
}
