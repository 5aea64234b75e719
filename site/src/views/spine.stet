// The closed book, seen edge on, with its spine at the left.
import ../rules/cover { flat_cover }
import ../rules/plan { Plan, cover_sheet }
import ../rules/shop { Binding }
import ../rules/signature { Signature }
import ../rules/words { millimeters }
import ../viewer

const spine_x = 100.0
const knife_x = 500.0
const middle_y = 88.0

// A glued or sewn cover isn't part of the spine, so it's drawn this far outside the pages.
const cover_gap = 2.0

pub view Spine(plan: Plan) {
  live height = drawn_height(plan)
  live top = middle_y - @height / 2.0
  live bottom = @top + @height
  live thickness = millimeters(plan.thickness())
  live creep = millimeters(plan.worst_creep())
  live creep_x = knife_x + drawn(plan, plan.worst_creep())

  <section class="panel" aria-label="Spine and creep">
    <svg
      viewBox="0 0 640 178"
      style.--leaf="{0.62 * drawn(plan, plan.job.paper.caliper)}px"
      role="img"
      aria-label="The book edge on. It’s {@thickness} thick, and its inner pages creep {@creep}."
    >
      for sheet, signature in plan.book.signatures key sheet {
        <g class="section tint-{sheet % 2}">
          for leaf in 0..signature.format.leaves() / 2 {
            <path class="leaf-pair" d={leaf_pair(plan, signature, leaf)}/>
          }
        </g>
      }
      if plan.job.nested_cover() > 0 { <NestedCover plan={plan}/> }
      <Fastening plan={plan} top={@top} height={@height}/>
      <OpenLeaf plan={plan} position={viewer.open_position}/>
      <path class="knife" d="M{knife_x} {@top - 8.0}V{@bottom + 8.0}"/>
      <text x={knife_x} y={@bottom + 20.0} text-anchor="middle">"Trimmed flush here"</text>
      <text x={spine_x} y={@bottom + 20.0}>"Edge on, and not to scale"</text>
      <path class="measure" d="M74 {@top}h10m-5 0V{@bottom}m-5 0h10"/>
      <Measure x={70.0} anchor="end" name="Spine" length={@thickness}/>
      <Measure x={@creep_x + 10.0} anchor="start" name="Creep" length={@creep}/>
    </svg>
    <p class="muted">{explanation(plan.job.binding)}{about_cover(plan)}</p>
  </section>
}

view Measure(x: F64, anchor: Literal, name: Str, length: Str) {
  <text x={x} y={middle_y - 5.0} text-anchor={anchor}>{name}</text>
  <text class="length" x={x} y={middle_y + 13.0} text-anchor={anchor}>{length}</text>
}

// A thicker book is always drawn thicker, but the thickest still fits.
fn drawn_height(plan: Plan) -> F64 { 136.0 * F64(plan.thickness()) / F64(plan.thickness() + 800) }

fn drawn(plan: Plan, micrometers: Int) -> F64 {
  drawn_height(plan) * F64(micrometers) / F64(plan.thickness())
}

// The middle of the leaf that a page is on.
fn leaf_y(plan: Plan, position: Int) -> F64 {
  (half, cover) = (drawn_height(plan) / 2.0, drawn(plan, plan.job.nested_cover()))
  if plan.is_cover(position) {
    from_middle = if plan.job.binding == :stapled { half - cover / 2.0 } else { half + cover_gap }
    return if position < 1 { middle_y - from_middle } else { middle_y + from_middle }
  }

  leaves_above = F64((position - 1) / 2) + 0.5
  middle_y - half + cover + leaves_above * drawn(plan, plan.job.paper.caliper)
}

// A stapled cover is the outermost pair of leaves. It's thicker than those inside it, so its fold
// is set in to stay around theirs.
view NestedCover(plan: Plan) {
  (cover, leaf) = (drawn(plan, plan.job.nested_cover()), drawn(plan, plan.job.paper.caliper))

  <path
    class="cover"
    style.stroke-width="{cover - 0.38 * leaf}px"
    d={leaf_pair(plan, plan.signature(cover_sheet), 0, inset: (cover - leaf) / 2.0)}
  />
}

// Two leaves that are joined at the spine. `leaf` counts from the outside of their signature.
fn leaf_pair(plan: Plan, signature: Signature, leaf: Int, inset: F64 = 0.0) -> Text {
  upper_page = signature.page_at_rank(2 * leaf)
  lower_page = signature.page_at_rank(signature.format.pages - 1 - 2 * leaf)
  (upper, lower) = (leaf_y(plan, upper_page), leaf_y(plan, lower_page))
  creep = drawn(plan, plan.creep(upper_page))
  edge = (knife_x + creep).to_fixed(2)
  if plan.job.binding == :glued { return "M{edge} {upper}H{spine_x}M{spine_x} {lower}H{edge}" }
  radius = (lower - upper) / 2.0
  "M{edge} {upper}H{spine_x + inset + creep + radius}a{radius} {radius} 0 0 0 0 {2.0 * radius}H{edge}"
}

view Fastening(plan: Plan, top: F64, height: F64) {
  match plan.job.binding {
    :stapled => <path
      class="staple"
      d="M{spine_x - 4.0} {middle_y - 6.0}v12m0-6h{height / 2.0 + 6.0}"
    />
    :glued => <rect class="glue" x={spine_x - 6.0} y={top} width="9" height={height}/>
    :sewn => for sheet, signature in plan.book.signatures key sheet {
      y = (leaf_y(plan, signature.resume - 1) + leaf_y(plan, signature.resume)) / 2.0
      <path
        class="thread"
        d="M{spine_x - 4.0} {middle_y}V{y}h{drawn(plan, plan.creep(signature.resume)) + 7.0}"
      />
    }
  }
  if plan.job.binding != :stapled {
    <path
      class="cover"
      d="M{knife_x} {top - cover_gap}H{spine_x - 8.0}v{height + 2.0 * cover_gap}H{knife_x}"
    />
  }
}

view OpenLeaf(plan: Plan, position: Int) {
  if not plan.has_position(position) { return }

  (x, y) = (knife_x + drawn(plan, plan.creep(position)), leaf_y(plan, position))

  <path class="measure" d="M{x} {y}V8h-6"/>
  <circle class="bookmark" cx={x} cy={y} r="4"/>
  <text class="page-creep" x={x - 10.0} y="12" text-anchor="end">
    "Page {plan.folio_at(position)} creeps {millimeters(plan.creep(position))}"
  </text>
}

fn about_cover(plan: Plan) -> Text {
  flat = flat_cover(plan) else return ""
  if flat.spine_panel > 0 {
    return " The cover wraps them with a spine panel of {millimeters(flat.spine_panel)}."
  }

  " The cover adds two leaves of {millimeters(flat.paper.caliper)} to the spine, and one to the creep."
}

table explanation(binding: Binding) -> Str {
  :stapled => "Stapled signatures nest inside each other, so pages creep outward all the way to the center."
  :glued   => "Glued signatures are stacked, and their folds are ground off. Creep starts over in each one."
  :sewn    => "Sewn signatures are stacked, and stitched through their folds. Creep starts over in each one."
}
