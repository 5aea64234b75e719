import site
import widgets/shortcuts { Command }
import widgets/toasts
import widgets/tooltips
import ./address
import ./desk
import ./views/job_form { JobForm }
import ./views/masthead { Masthead }
import ./views/workbench { Workbench }

const config = site.Config { base: "./" }

type Shortcut = back | forward | undo | redo

const commands: List<Command<Shortcut>> = [
  Command { id: Shortcut.back, label: "Previous spread or sheet", keys: "left" },
  Command { id: Shortcut.forward, label: "Next spread or sheet", keys: "right" },
  Command { id: Shortcut.undo, label: "Undo", keys: "mod+z" },
  Command { id: Shortcut.redo, label: "Redo", keys: "mod+shift+z" },
]

fn run(shortcut: Shortcut) {
  match shortcut {
    :back => step(-1)
    :forward => step(1)
    :undo => desk.undo_change()
    :redo => desk.redo_change()
  }
}

fn step(count: Int) {
  match desk.screen {
    :booklet => desk.turn_by(count)
    :sheets => desk.move_by_sheets(count)
    :ticket => {}
  }
}

task report_damaged_link {
  if address.is_damaged() {
    toasts.show("That link is damaged, so this is the sample job.", kind: :warning, duration: 0s)
  }
}

view Page() {
  var listener = shortcuts.Listener()

  <div
    class="app"
    on.keydown={if @listener.press(event, commands) is some(shortcut) { run(shortcut) }}
  >
    <Masthead/>
    <JobForm/>
    <main>
      if desk.planned is some(planned) {
        <Workbench plan={planned}/>
      } else {
        <div class="empty" role="alert">
          <h2>"No binding can hold this book"</h2>
          <p>"Choose thinner paper or fewer pages, or split it into two volumes."</p>
        </div>
      }
    </main>
    <toasts.ToastList/>
    <tooltips.Tooltips/>
  </div>
}
