// "Copies" and "Blanks after page". An entry that they refuse stays in its field to be corrected.
import ../desk
import ../rules/job { Copies, Job, PageNumber }
import ../undo

pub table Field | label: Str {
  copies        | "Copies"
  blanks_after  | "Blanks after page"
}

data Entry { text: Text, is_refused: Bool = false }

// What each field holds, in the order of `Field.all`.
var entries = Field.all.map(field => from_the_job(field))

fn from_the_job(field: Field) -> Entry {
  match field {
    :copies => Entry { text: "{desk.current.copies}" }
    :blanks_after => Entry { text: desk.current.blanks_after_text() }
  }
}

// The entry that was refused, for as long as it stays in its field.
pub fn refused(field: Field) -> Text? {
  entry = @entries[Int(field)]
  if entry.is_refused { entry.text } else { none }
}

// Drops any text but the job's.
pub fn show_the_job() { @entries = Field.all.map(field => from_the_job(field)) }

// Each field is a form of its own, which reads the number. That lets `children` reword the form's
// notices, with a `Notices` that has the field's name.
pub view NumberField(field: Field, children: view(), ...input) {
  live index = Int(field)

  fn order(copies: Copies) { accept(field, Job { ..desk.current, copies }) }

  fn move_blanks(blanks_after: PageNumber?) { accept(field, Job { ..desk.current, blanks_after }) }

  <form
    on.submit={
      // If `form` can't be read, the handler ends there and no `catch` runs. So the entry is marked
      // as refused first, and `accept` takes the mark off.
      @entries[@index].is_refused = true
      match field {
        :copies => order(form)
        :blanks_after => move_blanks(form)
      }
    }
  >
    <label>
      {field.label}
      <input
        name={field.name}
        inputmode="numeric"
        ...
        value={edit @entries[@index].text}
        on.input={@entries[@index].is_refused = false}
        on.change={form.submit()}
        // Typing ends a refusal, and there's no `change` if it puts the same text back.
        on.blur={if undo.is_typing { form.submit() }}
      />
    </label>
    children()
  </form>
}

// An entry that changes the job is also tidied, so that "2,500" becomes "2500".
fn accept(field: Field, take next: Job) {
  @entries[Int(field)].is_refused = false
  if next == desk.current { return }
  desk.change(next)
  @entries[Int(field)] = from_the_job(field)
}
