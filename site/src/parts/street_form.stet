// Names the street and sets its quiet hours. This is also how a new diary begins.
import time
import unicode
import ../rules/drafts { Problem }
import ../state
import ./form_dialog { FormDialog }

pub view StreetButton(children: view(), ...button) {
  var is_open = false

  <button on.click={@is_open = true} ...>children()</button>
  if @is_open { <StreetForm on.close={@is_open = false}/> }
}

view StreetForm(on.close) {
  var name = state.own.name
  var from: time.TimeOfDay? = state.own.quiet_hours.from()
  var until: time.TimeOfDay? = state.own.quiet_hours.until()
  var problem: Problem? = none

  fn submit() {
    street_name = unicode.trim(@name)
    if street_name.is_empty() { fail Problem.no_street_name }
    state.set_street(street_name, drafts.hours_of(@from, @until) else fail Problem.odd_quiet_hours)
    on.close()
  }

  <FormDialog
    title="Your street"
    button="Save"
    problem={edit @problem}
    on.submit={submit() catch found { @problem = found }}
    on.close={on.close()}
  >
    <label>"Street or building" <input value={edit @name}/></label>
    <div class="row">
      <label>"Quiet hours from" <input type="time" value={edit @from}/></label>
      <label>"Until" <input type="time" value={edit @until}/></label>
    </div>
    <p class="muted">
      "Use the hours in the yard's permit, or in your local rules. You can change them later, and every figure will follow."
    </p>
  </FormDialog>
}
