// What's been typed in a field since its last entry, which is all that Ctrl+Z may then take back.
// The browser's own undo isn't used, since it runs on into earlier entries and other fields.
import browser

pub var is_under_way = false

// What the field held before the typing, and what it held when that was taken back.
var before = ""
var undone: Text? = none

fn field() -> HTMLInputElement? { document.active_element?.as<HTMLInputElement>() }

// An edit that's announced may not come, as for a letter in a field that takes numbers.
pub fn expect_edit() {
  if not @is_under_way { (@before, @undone) = (field()?.value else "", none) }
}

pub fn note_edit() { @is_under_way = true }

pub fn end() { @is_under_way = false }

pub fn undo() {
  if field() is some(input) and input.value != @before {
    @undone = input.value
    retype(input, @before)
  }
}

pub fn redo() {
  if field() is some(input) and input.value == @before and @undone is some(text) {
    retype(input, text)
  }
}

// This counts as the person's own edit, so it's entered as usual when the field is left.
fn retype(input: HTMLInputElement, text: Str) {
  input.select()
  _ = document.exec_command(:insert_text, text)
}

// "Pages" keeps a refused number until it's left, as it is for the Undo button.
pub fn drop_refused_number() {
  if field() is some(input) and input.type == "number" and not input.validity.valid {
    input.blur()
    input.focus()
  }
}
