// A sheet that folds up in front of you. It follows the model that the layouts are proved against.
import ../rules/folding { Fold, Packet }
import ../rules/piles { Pile }
import ../rules/plan { Plan }
import ../rules/signature { Signature }
import ./own_arrows { OwnArrows }
import ./page_face { PageFace }

const milliseconds_per_fold = 1300.0

pub view Folder(plan: Plan, signature: Signature) {
  // This counts the folds that are made, so 1.5 is halfway through the second.
  var progress = 0.0

  live fold_count = signature.format.fold_count
  live folds_made = @progress.floor().to_int_clamped(0, @fold_count)
  live is_folded = @folds_made == @fold_count

  action play_to(target: F64) {
    restart if running

    if Window.matches_media("(prefers-reduced-motion: reduce)") { @progress = target }
    var last_frame = await Window.next_frame()
    while @progress != target {
      now = await Window.next_frame()
      stride = (now - last_frame).abs() / milliseconds_per_fold
      last_frame = now
      @progress = target.clamp(@progress - stride, @progress + stride)
    }
  }

  <section class="mat" aria-label="Folding">
    <Stage
      plan={plan}
      signature={signature}
      folds_made={@folds_made}
      part={eased(@progress - F64(@folds_made))}
    />
    <p class="instruction" role="status">
      if @is_folded and plan.is_cover(signature.first) {
        "Folded, with page C1 on top. The inside pages go between C2 and C3"
      } else if @is_folded {
        "Folded, with page {plan.folio_at(signature.first)} on top and the rest in order under it"
      } else {
        "{signature.format.fold(@folds_made).label} ({@folds_made + 1} of {@fold_count})"
      }
    </p>
    <div class="mat-controls dark">
      <button
        class="primary"
        on.click={
          if play_to.running {
            play_to.stop()
          } else {
            play_to(if @is_folded { 0.0 } else { F64(@fold_count) })
          }
        }
      >
        if play_to.running { "Pause" } else if @is_folded { "Unfold it" } else { "Fold it" }
      </button>
      <OwnArrows>
        <input
          type="range"
          aria-label="Folds made"
          min="0"
          max={@fold_count}
          step="0.01"
          value={edit @progress}
          on.input={play_to.stop()}
        />
      </OwnArrows>
    </div>
  </section>
}

fn eased(part: F64) -> F64 { part * part * (3.0 - 2.0 * part) }

// `part` is how much of the next fold is made. Meanwhile the packet slides and grows, so that it
// always fills the middle of the stage.
view Stage(plan: Plan, signature: Signature, folds_made: Int, part: F64) {
  live format = signature.format
  live packet = @format.packet_after(folds_made)
  live next_packet = @format.packet_after(min(folds_made + 1, @format.fold_count))
  live fold = @format.fold(folds_made)
  live showing = piles.after(signature, folds_made)
  live moving = @showing.filter(pile => pile.is_moved_by(@fold, @packet))
  live still = @showing.filter(pile => not pile.is_moved_by(@fold, @packet))
  live shape = plan.job.size.shape()
  live width = (1.0 - part) * page_width(@packet, @shape) + part * page_width(@next_packet, @shape)

  <div class="stage" aria-hidden="true">
    <div
      class="packet {@fold.name}"
      style.--part="{part}"
      style.--columns="{@packet.columns}"
      style.--rows="{@packet.rows}"
      style.width="{@width * F64(@packet.columns)}cqw"
      style.height="{@width / @shape * F64(@packet.rows)}cqw"
    >
      <div class="half still"><Piles plan={plan} showing={@still}/></div>
      <div class="half moving"><Piles plan={plan} showing={@moving}/></div>
    </div>
  </div>
}

// The widest that a page can be drawn, as a percentage of the stage's width.
fn page_width(packet: Packet, shape: F64) -> F64 {
  min(88.0 / F64(packet.columns), 36.0 * shape / F64(packet.rows))
}

view Piles(plan: Plan, showing: [Pile]) {
  for pile in showing key pile.top.position {
    <div class="pile" style.grid-column="{pile.column + 1}" style.grid-row="{pile.row + 1}">
      <div class="top" class.upside-down={pile.top.is_upside_down}>
        <PageFace plan={plan} position={pile.top.position}/>
      </div>
      <div class="bottom" class.upside-down={pile.bottom.is_upside_down}>
        <PageFace plan={plan} position={pile.bottom.position}/>
      </div>
    </div>
  }
}
