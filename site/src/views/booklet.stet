// The open booklet.
import icons { Icon }
import ../rules/color
import ../rules/plan { Plan }
import ../rules/price
import ../rules/spreads { left_in, right_in, spread_of }
import ../rules/words { dollars, sheet_name, side_name }
import ./page_face { PageFace }
import ./page_press
import ../viewer

// This matches the animation in booklet.css.
const turning_time = 450ms

pub view Booklet(plan: Plan) {
  live spread = viewer.open_spread
  live first_spread = spread_of(plan.first_position())
  live last_spread = spread_of(plan.last_position())

  <section class="mat booklet" aria-label="The open booklet">
    <OpenBook plan={plan} spread={@spread}/>
    <div class="captions" aria-live="polite">
      <Caption plan={plan} position={left_in(@spread)}/>
      <Caption plan={plan} position={right_in(@spread)}/>
    </div>
    <div class="mat-controls dark">
      <button
        class="icon"
        aria-label="Previous spread"
        disabled={@spread == @first_spread}
        on.click={viewer.turn_by(-1)}
      >
        <Icon name={icons.chevron_left}/>
      </button>
      <input
        type="range"
        aria-label="Spread"
        min={@first_spread}
        max={@last_spread}
        value={@spread}
        on.input={viewer.open_at(left_in(value))}
      />
      <button
        class="icon"
        aria-label="Next spread"
        disabled={@spread == @last_spread}
        on.click={viewer.turn_by(1)}
      >
        <Icon name={icons.chevron_right}/>
      </button>
      <input
        class="page-field"
        autocorrect="off"
        spellcheck="false"
        aria-label="Open at page"
        value={plan.folio_at(viewer.open_position)}
        on.change={viewer.open_at(plan.nearest(value))}
      />
      <span>"of {plan.folio_at(plan.book.page_count)}"</span>
    </div>
  </section>
}

view OpenBook(plan: Plan, spread: Int) {
  var latest = spread
  var turning_from: Int? = none

  task turn_the_leaf {
    restart on spread

    @turning_from = if @latest == spread { none } else { some(@latest) }
    @latest = spread
    await sleep(turning_time)
    @turning_from = none
  }

  live is_going_forward = (@turning_from else spread) < spread
  live is_going_back = (@turning_from else spread) > spread

  <div
    class="book {plan.job.binding.name}"
    class.basic={not plan.job.cover.is_separate()}
    style.--shape="{2.0 * plan.job.size.shape()}"
  >
    <PageButton plan={plan} position={left_in(spread)} is_arriving={@is_going_forward}/>
    <PageButton plan={plan} position={right_in(spread)} is_arriving={@is_going_back}/>
    if shows_stitches(plan, spread) { <div class="stitches"><i></i><i></i></div> }
    if @turning_from is some(from) {
      <TurningLeaf key={spread} plan={plan} from={from} to={spread}/>
    }
  </div>
}

// Staples and thread show where a signature's two halves face each other.
fn shows_stitches(plan: Plan, spread: Int) -> Bool {
  plan.job.binding != :glued
    and plan.book.signatures.any(
      it => it.resume == right_in(spread) and it.resume == it.first + it.format.pages_per_side()
    )
}

view PageButton(plan: Plan, position: Int, is_arriving: Bool) {
  if not plan.has_position(position) { return }

  is_left = spreads.is_left(position)
  leaves_under = if is_left { position / 2 } else { (plan.book.page_count + 1 - position) / 2 }

  <button
    class="plain page"
    class.left={is_left}
    class.right={not is_left}
    class.arriving={is_arriving}
    style.--pile="{min(leaves_under * plan.job.paper.caliper / 400, 10)}px"
    aria-label="Color on open page {plan.folio_at(position)}"
    aria-pressed={color.ink(plan, position) == :color}
    disabled={plan.is_blank(position)}
    on.mousedown={page_press.begin(plan, position)}
    on.click={page_press.finish(plan, position, event)}
  >
    <PageFace plan={plan} position={position}/>
  </button>
}

// The leaf that's in the air, and the page that it's about to cover.
view TurningLeaf(plan: Plan, from: Int, to: Int) {
  (lifted, landing) = if from < to { (1, 0) } else { (0, 1) }

  <div class="turn" class.backward={to < from} aria-hidden="true">
    <div class="covered"><PageFace plan={plan} position={left_in(from) + landing}/></div>
    <div class="leaf">
      <div><PageFace plan={plan} position={left_in(from) + lifted}/></div>
      <div><PageFace plan={plan} position={left_in(to) + landing}/></div>
    </div>
  </div>
}

view Caption(plan: Plan, position: Int) {
  <p class="caption">
    if plan.find(position) is some(spot) {
      folio = plan.folio_at(position)
      <strong>
        match color.ink(plan, position) {
          :color => "Page {folio} is in color"
          :free => "Page {folio} can have color free"
          :black => "Color on page {folio} adds {dollars(price.color_quote(plan, spot.sheet))}"
          :blank => "Page {folio} is an added blank"
        }
      </strong>
      <small>"{sheet_name(spot.sheet)}, {side_name(spot.sheet, spot.side).lower_ascii()}"</small>
    }
  </p>
}
