// The sheet that the open page is printed on.
import icons { Icon }
import ../desk
import ../rules/color
import ../rules/folding { Side }
import ../rules/imposition
import ../rules/page_ranges
import ../rules/plan { Plan }
import ./folder { Folder }
import ./page_face { PageFace }

pub view Sheets(plan: Plan) {
  sheet = plan.book.find(desk.open_position)?.sheet else return
  signature = plan.book.signatures[sheet]
  count = plan.book.signatures.size
  copies = plan.copies_per_sheet(signature.format)

  <section class="panel" aria-label="The flat sheet">
    <header class="row">
      <h2>"Sheet {sheet + 1} of {count}"</h2>
      <span class="muted sheet-pages">{page_ranges.with_noun(plan.folios(signature.pages()))}</span>
      <button
        class="icon end"
        aria-label="Previous sheet"
        disabled={sheet == 0}
        on.click={desk.move_by_sheets(-1)}
      >
        <Icon name={icons.chevron_left}/>
      </button>
      <button
        class="icon"
        aria-label="Next sheet"
        disabled={sheet == count - 1}
        on.click={desk.move_by_sheets(1)}
      >
        <Icon name={icons.chevron_right}/>
      </button>
    </header>
    <div class="sides">
      for side in Side.all { <FlatSide plan={plan} sheet={sheet} side={side}/> }
    </div>
    if copies > 1 {
      <p class="muted">
        "It’s printed {copies} times on each {plan.job.sheet.label} press sheet, which is then cut apart."
      </p>
    }
  </section>
  <Folder key="{sheet} {signature.format.name}" plan={plan} signature={signature}/>
}

view FlatSide(plan: Plan, sheet: Int, side: Side) {
  signature = plan.book.signatures.get(sheet) else return
  printed = color.press_side(plan, sheet, side)

  <figure class="flat-{side.name}">
    <div
      class="flat"
      class.has-color={printed.is_color()}
      style.--columns="{signature.format.columns}"
      style.--shape="{plan.job.size.shape()}"
      style.--rows="{signature.format.rows}"
    >
      for slot, position in signature.pages_on(side) key slot {
        <button
          class="plain slot"
          class.upside-down={imposition.is_upside_down(signature.format, slot)}
          aria-label="Color on flat page {plan.folio_at(position)}"
          aria-pressed={printed.ordered.has(position)}
          disabled={plan.is_blank(position)}
          on.click={desk.toggle_color(position)}
        >
          <PageFace plan={plan} position={position}/>
        </button>
      }
    </div>
    <figcaption><strong>{side.label}</strong>" · {printed.inks()}"</figcaption>
  </figure>
}
