// Every page of the book, grouped by signature and by the side that it's printed on.
import icons { Icon }
import ../rules/color { Ink }
import ../rules/folding { Side }
import ../rules/plan { Plan, cover_sheet }
import ../rules/spreads { spread_of }
import ../rules/words { sheet_name, side_name }
import ./page_press
import ../viewer

pub view PageMap(plan: Plan) {
  <ul class="legend">
    for ink in Ink.all {
      <li><span class="tile ink-{ink.name}"></span>{ink.label}</li>
    }
  </ul>
  <div class="page-map">
    <ol aria-label="Pages by signature">
      for sheet in plan.first_sheet()..plan.book.signatures.size {
        <SheetRows plan={plan} sheet={sheet}/>
      }
    </ol>
    <p class="more-below" aria-hidden="true"><Icon name={icons.arrow_down}/>{more_below(plan)}</p>
    <div class="map-end"></div>
  </div>
}

fn more_below(plan: Plan) -> Text {
  (sheets, blanks) = (plan.book.signatures.size, plan.blank_count())
  sign = "More below: {sheets.with_noun("sheet", "sheets")} in all"
  if blanks == 0 { sign } else { "{sign}, with {blanks.with_noun("blank", "blanks")}" }
}

view SheetRows(plan: Plan, sheet: Int) {
  format = plan.signature(sheet).format
  about = if sheet == cover_sheet { plan.job.cover.label } else { "{format.pages}-page signature" }

  <li class="signature" class.two-rows={format == :thirty_two}>
    <h3>"{sheet_name(sheet)} " <small>{about}</small></h3>
    for side in Side.all { <SideRow plan={plan} sheet={sheet} side={side}/> }
  </li>
}

view SideRow(plan: Plan, sheet: Int, side: Side) {
  signature = plan.signature(sheet)

  <div class="side-row" class.has-color={color.needs_color(plan, signature, side)}>
    <span>{side_name(sheet, side)}</span>
    <div class="tiles">
      for slot, position in signature.pages_on(side).sorted() key slot {
        ink = color.ink(plan, position)
        folio = plan.folio_at(position)
        <button
          class="plain tile ink-{ink.name}"
          class.long-name={folio.number >= 100 and folio.letter > 0}
          class.open={spread_of(position) == viewer.open_spread}
          aria-label="Page {folio}: {ink.label}"
          on.mousedown={page_press.begin(plan, position)}
          on.click={
            pressed = page_press.finish(plan, position, event)
            viewer.open_at(pressed.map(page => plan.nearest(page)) else position)
          }
        >
          "{folio}"
        </button>
      }
    </div>
  </div>
}
