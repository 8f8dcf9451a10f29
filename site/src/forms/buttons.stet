// The foot of either form, with what stopped the last Save.

pub view Buttons(problem: Text?, can_remove: Bool, on.remove, on.cancel) {
  if problem is some(message) { <p class="alert danger" role="alert">{message}</p> }
  <footer>
    if can_remove {
      <button type="button" class="ghost danger remove" on.click={on.remove()}>"Remove"</button>
    }
    <button type="button" on.click={on.cancel()}>"Cancel"</button>
    <button class="primary">"Save"</button>
  </footer>
}
