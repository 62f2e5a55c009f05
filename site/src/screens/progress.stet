// Where the yard's promise is recorded and judged.
import time
import widgets/dialog
import ../frame { Frame }
import ../parts/verdict { PromiseFindings }
import ../rules/clock
import ../rules/nights
import ../rules/promise { Goal, Promise }
import ../promise_words
import ../state

pub view Progress() at "/promise" in Frame {
  var is_editing = false

  <title>"Promise · Noise Diary"</title>
  <header>
    <hgroup>
      <h1>"The yard's promise"</h1>
      <p>
        "A night counts if someone was listening for {nights.needed_percent}% or more of the hours that the promise covers. Since the promise, they also have to hear {nights.needed_percent}% of the times at which that weekday had such noise before, or all of them for a promise of no noise."
      </p>
    </hgroup>
    if state.own.promise is not none {
      <button on.click={@is_editing = true}>"Change the promise"</button>
    }
  </header>
  if state.shown.promise is some(promised) {
    <PromiseFindings dates={state.dates} promised={promised}/>
  } else {
    <div class="empty">
      <p>
        "When the yard promises to improve, record it here, and the diary will compare the nights before and since."
      </p>
      <button class="primary" on.click={@is_editing = true}>"Record a promise"</button>
    </div>
  }
  if @is_editing {
    <PromiseForm saved={state.own.promise} on.close={@is_editing = false}/>
  }
}

view PromiseForm(saved: Promise?, on.close) {
  var first_night: time.Date? = saved?.first_night else clock.date_of(state.now)
  var goal = saved?.goal else Goal.stop
  var wording: Text = saved?.words else ""

  fn save(promised: Promise?) {
    state.set_promise(promised)
    on.close()
  }

  fn submit() {
    save(Promise { first_night: @first_night else return, goal: @goal, words: @wording })
  }

  <dialog.AlertDialog aria-label="The promise" on.close={on.close()}>
    <form on.submit={submit()}>
      <h2>"What did the yard promise?"</h2>
      <label>
        "From the night of" <input type="date" required min="2000-01-01" value={edit @first_night}/>
      </label>
      <label>
        "What counts as keeping it"
        <select value={edit @goal}>
          for choice in Goal.all {
            <option value={choice.name}>{promise_words.goal(choice, "noise")}</option>
          }
        </select>
      </label>
      <label>"In their words" <textarea rows="3" value={edit @wording}></textarea></label>
      <footer>
        if saved is not none {
          <button type="button" class="ghost danger" on.click={save(none)}>"Remove it"</button>
        }
        <button type="button" on.click={on.close()}>"Cancel"</button>
        <button class="primary">"Save the promise"</button>
      </footer>
    </form>
  </dialog.AlertDialog>
}
