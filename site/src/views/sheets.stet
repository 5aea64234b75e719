// The sheet that the open page is printed on.
import icons { Icon }
import ../rules/color
import ../rules/cover { flat_cover }
import ../rules/folding { Side }
import ../rules/imposition
import ../rules/page_ranges
import ../rules/plan { Plan, cover_sheet }
import ../rules/price
import ../rules/words { millimeters, side_name, width_by_height }
import ./folder { Folder }
import ./page_face { PageFace }
import ./page_press
import ../viewer

pub view Sheets(plan: Plan) {
  sheet = plan.find(viewer.open_position)?.sheet else return
  signature = plan.signature(sheet)
  count = plan.book.signatures.size
  copies = plan.copies_per_sheet(signature.format)

  <section class="panel" aria-label="The flat sheet">
    <header class="row">
      <h2>
        if sheet == cover_sheet { "Cover" } else { "Sheet {sheet + 1} of {count}" }
      </h2>
      <span class="muted sheet-pages">{page_ranges.with_noun(plan.folios(signature.pages()))}</span>
      <button
        class="icon end"
        aria-label="Previous sheet"
        disabled={sheet == plan.first_sheet()}
        on.click={viewer.move_by_sheets(-1)}
      >
        <Icon name={icons.chevron_left}/>
      </button>
      <button
        class="icon"
        aria-label="Next sheet"
        disabled={sheet == count - 1}
        on.click={viewer.move_by_sheets(1)}
      >
        <Icon name={icons.chevron_right}/>
      </button>
    </header>
    <div class="sides">
      for side in Side.all { <FlatSide plan={plan} sheet={sheet} side={side}/> }
    </div>
    if sheet == cover_sheet {
      <AboutCover plan={plan}/>
    } else if copies > 1 {
      <p class="muted">
        "It’s printed {copies} times on each {plan.job.sheet.label} press sheet, which is then cut apart."
      </p>
    }
  </section>
  <Folder key="{sheet} {signature.format.name}" plan={plan} signature={signature}/>
}

view AboutCover(plan: Plan) {
  flat = flat_cover(plan) else return
  run = price.cover_run(plan) else return

  <p class="muted about-cover">
    "It’s {width_by_height(flat.width, flat.height)} when trimmed"
    if flat.spine_panel > 0 { ", with a spine panel of {millimeters(flat.spine_panel)}" }
    ", and runs {run.up}-up on {run.sheet.label} sheets of {flat.paper.label}."
  </p>
}

view FlatSide(plan: Plan, sheet: Int, side: Side) {
  if not plan.has_sheet(sheet) { return }

  signature = plan.signature(sheet)
  printed = color.press_side(plan, sheet, side)
  spine_panel = if sheet == cover_sheet and flat_cover(plan) is some(flat) {
    flat.spine_panel
  } else {
    0
  }

  <figure class="flat-{side.name}">
    <div
      class="flat"
      class.has-color={printed.is_color()}
      class.has-panel={spine_panel > 0}
      style.--panel="{F64(spine_panel) / F64(plan.job.size.width)}fr"
      style.--columns="{signature.format.columns}"
      style.--shape="{plan.job.size.shape()}"
      style.--rows="{signature.format.rows}"
    >
      for slot, position in signature.pages_on(side) key slot {
        if slot == 1 and spine_panel > 0 { <span class="spine-panel"></span> }
        <button
          class="plain slot"
          class.upside-down={imposition.is_upside_down(signature.format, slot)}
          aria-label="Color on flat page {plan.folio_at(position)}"
          aria-pressed={printed.ordered.has(position)}
          disabled={plan.is_blank(position)}
          on.mousedown={page_press.begin(plan, position)}
          on.click={page_press.finish(plan, position, event)}
        >
          <PageFace plan={plan} position={position}/>
        </button>
      }
    </div>
    <figcaption><strong>{side_name(sheet, side)}</strong>" · {printed.inks()}"</figcaption>
  </figure>
}
