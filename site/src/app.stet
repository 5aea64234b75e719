import site
import widgets/shortcuts { Command }
import widgets/toasts
import widgets/tooltips
import ./address
import ./desk
import ./undo { UndoKeys }
import ./views/job_form { JobForm }
import ./views/masthead { Masthead }
import ./views/workbench { Workbench }
import ./viewer

const config = site.Config { base: "./" }

// Each arrow's id is how far it steps.
const arrows: List<Command<Int>> = [
  Command { id: -1, label: "Previous spread or sheet", keys: "left" },
  Command { id: 1, label: "Next spread or sheet", keys: "right" },
]

task report_damaged_link {
  if address.is_damaged() {
    toasts.show("That link is damaged, so this is the sample job.", kind: :warning, duration: 0s)
  }
}

view Page() {
  var listener = shortcuts.Listener()

  <UndoKeys
    class="app"
    on.keydown={if @listener.press(event, arrows) is some(count) { viewer.step(count) }}
  >
    <Masthead/>
    <JobForm/>
    <main>
      if desk.planned is some(planned) {
        <Workbench plan={planned}/>
      } else {
        <div class="empty" role="alert">
          <h2>"No binding can hold this book"</h2>
          <p>"Choose thinner paper or fewer pages, or split it into two volumes."</p>
        </div>
      }
    </main>
    <toasts.ToastList/>
    <tooltips.Tooltips/>
  </UndoKeys>
}
