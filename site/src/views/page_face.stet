// A page of a make-believe pottery catalog, which stands in for the customer's artwork.
import ../rules/color
import ../rules/plan { Plan }
import ../rules/spreads

// Each pot stands on the point (0, 0).
const pots: List<Literal> = [
  "M-9 0C-30-22-20-38-6-44V-54L-9-58H9L6-54V-44C20-38 30-22 9 0Z",
  "M-9 0V-3C-20-6-25-16-26-27H26C25-16 20-6 9-3V0Z",
  "M-13 0V-32C-13-44-4-44-4-52V-64H4V-52C4-44 13-44 13-32V0Z",
  "M-14 0L-16-34H12V-29C29-31 29-7 11-8L10 0ZM12-24L11-13C22-13 22-25 12-24Z",
  "M-11 0C-25-10-25-32-11-39L-14-45H14L11-39C25-32 25-10 11 0Z",
]

pub view PageFace(plan: Plan, position: Int) {
  if not plan.has_position(position) { return }

  ink = color.ink(plan, position)
  folio = plan.folio_at(position)
  page = folio.number

  <div
    class="face ink-{ink.name}"
    class.verso={spreads.is_left(position)}
    class.cover-page={folio.is_cover}
  >
    if ink == :blank {
      <span class="blank-mark">"Blank"</span>
    } else if page == 1 {
      <div class="layout bleed">
        <Picture seed={if folio.is_cover { 3 } else { 0 }}/>
        <span class="title">{plan.job.name}</span>
      </div>
    } else if page % 3 == 1 {
      <div class="layout bleed"><Picture seed={page}/></div>
    } else if page % 3 == 2 {
      <div class="layout feature"><Picture seed={page}/><div class="lines"></div></div>
    } else {
      <div class="layout listing">
        <Picture seed={page}/><div class="lines"></div>
        <div class="lines"></div><Picture seed={page + 2}/>
      </div>
    }
    <span class="folio">"{folio}"</span>
  </div>
}

// The wall and the shelf run far past the pots, so that they fill a frame of any shape.
view Picture(seed: Int) {
  <svg viewBox="14 15 72 72" aria-hidden="true" style.--hue="{(seed * 47 + 210) % 360}">
    <rect class="wall" x="-200" y="-200" width="500" height="500"/>
    <circle class="sun" cx={32 + seed * 13 % 40} cy="46" r="17"/>
    <rect class="shelf" x="-200" y="73" width="500" height="200"/>
    <path class="large" d={pots[seed % pots.size]} transform="translate(42 78) scale(0.72)"/>
    <path class="small" d={pots[(seed + 2) % pots.size]} transform="translate(67 80) scale(0.45)"/>
  </svg>
}
