import browser
import icons { Icon }
import router
import widgets/toasts
import ../desk
import ../undo

pub view Masthead() {
  <header class="masthead">
    <span class="inks" aria-hidden="true"><i></i><i></i><i></i></span>
    <h1>"Booklet Binding Chooser"</h1>
    <button
      class="ghost icon"
      aria-label="Undo"
      data-tip="Undo"
      disabled={not desk.history.can_undo()}
      on.click={undo.step_the_job(:undo)}
    >
      <Icon name={icons.undo_2}/>
    </button>
    <button
      class="ghost icon"
      aria-label="Redo"
      data-tip="Redo"
      disabled={not desk.history.can_redo()}
      on.click={undo.step_the_job(:redo)}
    >
      <Icon name={icons.redo_2}/>
    </button>
    <button class="ghost" aria-label="Copy link" on.click={copy_link()}>
      <Icon name={icons.link}/><span class="wide-only">"Copy link"</span>
    </button>
  </header>
}

action copy_link() {
  skip if running

  if await Clipboard.write("{window.origin}{router.url}") {
    toasts.show("A link to this job was copied.", kind: :success)
  } else {
    toasts.show("This browser wouldn’t copy it. The address bar has the same link.", kind: :error)
  }
}
