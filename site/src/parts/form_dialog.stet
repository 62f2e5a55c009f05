// The dialog around a form that's filled in, with its title, error line and buttons.
import widgets/dialog
import ../rules/drafts { Problem }

// The form sets `problem` when it refuses what was entered, and typing or ticking clears it. In a
// long form the error line takes the focus, which brings it into sight. `label` is for a screen
// reader, if it's to differ from the title.
pub view FormDialog(
  title: Str,
  label: Str? = none,
  button: Str,
  edit problem: Problem?,
  is_long: Bool = false,
  on.submit,
  on.close,
  other_buttons: view(),
  children: view(),
) {
  // A click outside doesn't close it, so that a slip can't lose what someone has written.
  <dialog.AlertDialog aria-label={label else title} on.close={on.close()}>
    <form on.submit={on.submit()} on.input={@problem = none}>
      <h2>{title}</h2>
      children()
      if @problem is some(found) {
        <p
          class="alert danger"
          role="alert"
          tabindex={if is_long { -1 } else { none }}
          autofocus={is_long}
        >
          {found.message}
        </p>
      }
      <footer>
        other_buttons()
        <button type="button" on.click={on.close()}>"Cancel"</button>
        <button class="primary">{button}</button>
      </footer>
    </form>
  </dialog.AlertDialog>
}
