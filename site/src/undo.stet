// Undo and redo. The buttons step through the job's history, and so do Ctrl+Z and Ctrl+Shift+Z,
// unless something has been typed since the last entry. Then the keys reach only that typing.
import browser
import widgets/shortcuts { Command }
import ./desk
import ./views/color_field
import ./views/number_field

pub type Step = undo | redo

var steps_taken = 0

// If there's no step to take, nothing changes, so a refused entry stays.
pub fn step_the_job(step: Step) {
  has_changed = match step {
    :undo => desk.undo_change()
    :redo => desk.redo_change()
  }

  if has_changed { @steps_taken += 1 }
}

// After each step, every field shows the job. This has to be a task: if the key's own handler does
// it, a form can go on showing its notice about the text that has gone.
task reset_the_fields {
  restart on @steps_taken

  number_field.show_the_job()
  color_field.show_the_job()
}

const commands: List<Command<Step>> = [
  Command { id: Step.undo, label: "Undo", keys: "mod+z" },
  Command { id: Step.redo, label: "Redo", keys: "mod+shift+z" },
]

// This has to be the page's outermost element, to hear the keys when nothing has the focus.
pub view UndoKeys(children: view(), ...div) {
  var listener = shortcuts.Listener()

  <div
    ...
    on.keydown={
      if event.in_text_field {
        press_in_field(event)
      } else if @listener.press(event, commands) is some(step) {
        step_the_job(step)
      }
    }
    // Typing begins at `input`, since an edit that's announced may not come, as for a letter in a
    // field that takes numbers. It ends at Enter, at a change, or when the field is left.
    on.beforeinput={if not @is_typing { note_text_before_typing() }}
    on.input={if event.in_text_field { @is_typing = true }}
    on.change={@is_typing = false}
    on.focusout={@is_typing = false}
  >
    children()
  </div>
}

// A listener would leave these keys to the browser. But the browser's undo knows nothing of the
// job, and runs on into earlier entries and other fields.
fn press_in_field(key: KeyEvent) {
  if key.key == "Enter" { @is_typing = false }
  keys = shortcuts.keys_of(key) else return
  step = commands.first_where(command => command.keys == keys)?.id else return
  if @is_typing {
    step_the_typing(step)
  } else {
    drop_refused_page_count()
    step_the_job(step)
  }

  key.prevent_default()
}

// Stet keeps a refused number in "Pages" for as long as that has the focus, and puts the job's back
// once it's left. Pressing the Undo button leaves the field, but pressing a key doesn't. So this
// leaves it, and comes straight back.
fn drop_refused_page_count() {
  if field() is some(input) and input.type == "number" and not input.validity.valid {
    input.blur()
    input.focus()
  }
}

fn field() -> HTMLInputElement? { document.active_element?.as<HTMLInputElement>() }

// Whether the field that has the focus has been edited since its last entry.
pub var is_typing = false

// What the field held before the typing, and what it held when that was taken back.
var before_typing = ""
var undone_typing: Text? = none

fn note_text_before_typing() {
  (@before_typing, @undone_typing) = (field()?.value else "", none)
}

// All of the typing is one step.
fn step_the_typing(step: Step) {
  input = field() else return
  is_undone = input.value == @before_typing
  match step {
    :undo => if not is_undone {
      @undone_typing = input.value
      retype(input, @before_typing)
    }
    :redo => if is_undone and @undone_typing is some(text) { retype(input, text) }
  }
}

// This counts as the person's own edit, so it's entered as usual when the field is left.
fn retype(input: HTMLInputElement, text: Str) {
  input.select()
  _ = document.exec_command(:insert_text, text)
}
