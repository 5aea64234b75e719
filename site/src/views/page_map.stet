// Every page of the book, grouped by signature and by the side that it's printed on.
import icons { Icon }
import ../desk
import ../rules/color { Ink }
import ../rules/folding { Side }
import ../rules/plan { Plan }
import ../rules/signature { Signature }

pub view PageMap(plan: Plan) {
  <ul class="legend">
    for ink in Ink.all {
      <li><span class="tile ink-{ink.name}"></span>{ink.label}</li>
    }
  </ul>
  <div class="page-map">
    <ol aria-label="Pages by signature">
      for sheet, signature in plan.book.signatures key sheet {
        <li class="signature" class.two-rows={signature.format == :thirty_two}>
          <h3>"Sheet {sheet + 1} " <small>"{signature.format.pages}-page signature"</small></h3>
          for side in Side.all {
            <SideRow plan={plan} signature={signature} side={side}/>
          }
        </li>
      }
    </ol>
    <p class="more-below" aria-hidden="true"><Icon name={icons.arrow_down}/>{more_below(plan)}</p>
    <div class="map-end"></div>
  </div>
}

fn more_below(plan: Plan) -> Text {
  (sheets, blanks) = (plan.book.signatures.size, plan.blanks().size)
  sign = "More below: {sheets.with_noun("sheet", "sheets")} in all"
  if blanks == 0 { sign } else { "{sign}, with {blanks.with_noun("blank", "blanks")}" }
}

view SideRow(plan: Plan, signature: Signature, side: Side) {
  <div class="side-row" class.has-color={color.needs_color(plan, signature, side)}>
    <span>{side.label}</span>
    <div class="tiles">
      for position in signature.pages_on(side).sorted() {
        ink = color.ink(plan, position)
        folio = plan.folio_at(position)
        <button
          class="plain tile ink-{ink.name}"
          class.open={position / 2 == desk.open_position / 2}
          aria-label="Page {folio}: {ink.label}"
          on.click={
            desk.open_at(position)
            if ink != :blank { desk.toggle_color(position) }
          }
        >
          "{folio}"
        </button>
      }
    </div>
  </div>
}
