import site
import widgets/shortcuts { Command }
import widgets/toasts
import widgets/tooltips
import ./address
import ./desk
import ./typing
import ./views/job_form { JobForm }
import ./views/masthead { Masthead }
import ./views/workbench { Workbench }

const config = site.Config { base: "./" }

type Shortcut = back | forward | undo | redo

const commands: List<Command<Shortcut>> = [
  Command { id: Shortcut.back, label: "Previous spread or sheet", keys: "left" },
  Command { id: Shortcut.forward, label: "Next spread or sheet", keys: "right" },
  Command { id: Shortcut.undo, label: "Undo", keys: "mod+z" },
  Command { id: Shortcut.redo, label: "Redo", keys: "mod+shift+z" },
]

fn run(shortcut: Shortcut) {
  match shortcut {
    :back => step(-1)
    :forward => step(1)
    :undo => desk.undo_change()
    :redo => desk.redo_change()
  }
}

// The listener leaves these keys to a field, whose own undo knows nothing of the job.
fn press_in_field(key: KeyEvent) {
  if key.key == "Enter" { typing.end() }
  keys = shortcuts.keys_of(key) else return
  shortcut = commands.first_where(command => command.keys == keys)?.id else return
  match shortcut {
    :back | :forward => return
    :undo if typing.is_under_way => typing.undo()
    :redo if typing.is_under_way => typing.redo()
    :undo | :redo => {
      typing.drop_refused_number()
      run(shortcut)
    }
  }

  key.prevent_default()
}

fn step(count: Int) {
  match desk.screen {
    :booklet => desk.turn_by(count)
    :sheets => desk.move_by_sheets(count)
    :ticket => {}
  }
}

task report_damaged_link {
  if address.is_damaged() {
    toasts.show("That link is damaged, so this is the sample job.", kind: :warning, duration: 0s)
  }
}

view Page() {
  var listener = shortcuts.Listener()

  <div
    class="app"
    on.keydown={
      if event.in_text_field {
        press_in_field(event)
      } else if @listener.press(event, commands) is some(shortcut) {
        run(shortcut)
      }
    }
    on.beforeinput={typing.expect_edit()}
    on.input={if event.in_text_field { typing.note_edit() }}
    on.change={typing.end()}
    on.focusout={typing.end()}
  >
    <Masthead/>
    <JobForm/>
    <main>
      if desk.planned is some(planned) {
        <Workbench plan={planned}/>
      } else {
        <div class="empty" role="alert">
          <h2>"No binding can hold this book"</h2>
          <p>"Choose thinner paper or fewer pages, or split it into two volumes."</p>
        </div>
      }
    </main>
    <toasts.ToastList/>
    <tooltips.Tooltips/>
  </div>
}
