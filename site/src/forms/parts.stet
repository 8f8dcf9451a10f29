// What the two forms have in common.

// The browser stops a number that's wrong or left out, but lets a space pass for one.
pub const missing_number = "Fill in every number."

// A form saves all its fields, which would erase such a change.
pub const changed_elsewhere =
  "Another tab has changed this since you opened it. Cancel, and open it again."

pub view Buttons(problem: Text?, can_remove: Bool, on.remove, on.cancel) {
  if problem is some(message) { <p class="alert danger" role="alert">{message}</p> }
  <footer>
    if can_remove {
      <button type="button" class="ghost danger remove" on.click={on.remove()}>"Remove"</button>
    }
    <button type="button" on.click={on.cancel()}>"Cancel"</button>
    <button class="primary">"Save"</button>
  </footer>
}
