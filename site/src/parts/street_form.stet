// Names the street and sets its quiet hours. This is also how a new diary begins.
import time
import unicode
import widgets/dialog
import ../rules/clock { Hours }
import ../state

pub view StreetButton(children: view(), ...button) {
  var is_open = false

  <button on.click={@is_open = true} ...>children()</button>
  if @is_open { <StreetForm on.close={@is_open = false}/> }
}

view StreetForm(on.close) {
  var name = state.own.name
  var from: time.TimeOfDay? = state.own.quiet_hours.from()
  var until: time.TimeOfDay? = state.own.quiet_hours.until()
  var problem = ""

  fn submit() {
    if unicode.trim(@name).is_empty() {
      @problem = "Give the street or the building a name."
    } else if @from is some(start)
        and @until is some(end)
        and Hours.between(start, end) is some(hours) {
      state.set_street(unicode.trim(@name), hours)
      on.close()
    } else {
      @problem = "Quiet hours need a start and a later end, and can't run through noon."
    }
  }

  <dialog.AlertDialog aria-label="Your street" on.close={on.close()}>
    <form on.submit={submit()} on.input={@problem = ""}>
      <h2>"Your street"</h2>
      <label>"Street or building" <input value={edit @name}/></label>
      <div class="row">
        <label>"Quiet hours from" <input type="time" value={edit @from}/></label>
        <label>"Until" <input type="time" value={edit @until}/></label>
      </div>
      <p class="muted">
        "Use the hours in the yard's permit, or in your local rules. You can change them later, and every figure will follow."
      </p>
      if not @problem.is_empty() { <p class="alert danger" role="alert">{@problem}</p> }
      <footer>
        <button type="button" on.click={on.close()}>"Cancel"</button>
        <button class="primary">"Save"</button>
      </footer>
    </form>
  </dialog.AlertDialog>
}
