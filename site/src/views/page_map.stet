// Every page of the book, grouped by signature and by the side that it's printed on.
import ../desk
import ../rules/color { Ink }
import ../rules/folding { Side }
import ../rules/plan { Plan }
import ../rules/signature { Signature }

pub view PageMap(plan: Plan) {
  <ul class="legend">
    for ink in Ink.all {
      <li><span class="tile ink-{ink.name}"></span>{ink.label}</li>
    }
  </ul>
  <ol class="page-map" aria-label="Pages by signature">
    for sheet, signature in plan.book.signatures key sheet {
      <li class="signature">
        <h3>"Sheet {sheet + 1} " <small>"{signature.format.pages}-page signature"</small></h3>
        for side in Side.all {
          <SideRow plan={plan} signature={signature} side={side}/>
        }
      </li>
    }
  </ol>
}

view SideRow(plan: Plan, signature: Signature, side: Side) {
  <div class="side-row" class.has-color={color.needs_color(plan, signature, side)}>
    <span>{side.label}</span>
    <div class="tiles">
      for position in signature.pages_on(side).sorted() {
        ink = color.ink(plan, position)
        folio = plan.folio_at(position)
        <button
          class="plain tile ink-{ink.name}"
          class.open={position / 2 == desk.open_position / 2}
          aria-label="Page {folio}: {ink.label}"
          on.click={
            desk.open_at(position)
            if ink != :blank { desk.toggle_color(position) }
          }
        >
          "{folio}"
        </button>
      }
    </div>
  </div>
}
