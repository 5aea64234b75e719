import icons { Icon }
import ../desk
import ../rules/job { Job }
import ../rules/plan { Offer }
import ../rules/price
import ../rules/shop { Binding }
import ../rules/words { dollars, millimeters }
import ./warnings

pub view BindingChoice() {
  live used = desk.planned?.job.binding

  <div class="bindings" role="group" aria-labelledby="binding-title">
    <div class="heading">
      <span id="binding-title">"Binding"</span>
      if warnings.stand_in is some(note) {
        <span class="badge warning stand-in" role="status">{note}</span>
      }
    </div>
    for binding in Binding.all {
      <BindingButton binding={binding} is_used={@used == binding}/>
    }
  </div>
}

view BindingButton(binding: Binding, is_used: Bool) {
  live offer = plan.offer(desk.current, binding)

  <button
    class="plain binding"
    aria-label={binding.label}
    aria-describedby="about-{binding.name}"
    aria-pressed={is_used}
    disabled={@offer is not :available(_)}
    on.click={desk.change(Job { ..desk.current, binding })}
  >
    match binding {
      :stapled => <Icon name={icons.paperclip}/>
      :glued => <Icon name={icons.droplet}/>
      :sewn => <Icon name={icons.spool}/>
    }
    <strong>{binding.label}</strong>
    if @offer is :available(offered) {
      <span class="price number">{dollars(price.estimate(offered).total())}</span>
    }
    <small id="about-{binding.name}">{explain(binding, @offer)}</small>
  </button>
}

fn explain(binding: Binding, offer: Offer) -> Text {
  (least, most) = (millimeters(binding.thinnest), millimeters(binding.thickest))
  match offer {
    :available(_) if binding.thinnest == 0 => "For spines up to {most}"
    :available(_) => "For spines of {least} to {most}"
    :too_thin(thickness) => "Too thin: {millimeters(thickness)}, needs {least}"
    :too_thick(thickness) => "Too thick: {millimeters(thickness)}, limit {most}"
  }
}
