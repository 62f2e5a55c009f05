// Where the yard's promise is recorded and judged.
import ../frame { Frame }
import ../parts/promise_form { PromiseForm }
import ../parts/verdict { PromiseFindings }
import ../rules/nights
import ../state

pub view Progress() at "/promise" in Frame {
  var is_editing = false

  <title>"Promise · Noise Diary"</title>
  <header>
    <hgroup>
      <h1>"The yard's promise"</h1>
      <p>
        "A night counts if someone was listening for {nights.needed_percent}% or more of the hours that the promise covers. Since the promise, they also have to hear {nights.needed_percent}% of the times at which that weekday had such noise before, or all of them for a promise of no noise."
      </p>
    </hgroup>
    if state.own.promise is not none {
      <button on.click={@is_editing = true}>"Change the promise"</button>
    }
  </header>
  if state.shown.promise is some(promised) {
    <PromiseFindings dates={state.dates} promised={promised}/>
  } else {
    <div class="empty">
      <p>
        "When the yard promises to improve, record it here, and the diary will compare the nights before and since."
      </p>
      <button class="primary" on.click={@is_editing = true}>"Record a promise"</button>
    </div>
  }
  if @is_editing {
    <PromiseForm saved={state.own.promise} on.close={@is_editing = false}/>
  }
}
