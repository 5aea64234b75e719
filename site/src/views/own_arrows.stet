// Keeps the page's shortcuts from taking the arrow keys of a control that uses them.
pub view OwnArrows(children: view()) {
  <div
    style.display="contents"
    on.keydown.left={event.stop_propagation()}
    on.keydown.right={event.stop_propagation()}
  >
    children()
  </div>
}
