// Where the yard's promises are recorded and judged.
import ../frame { Frame }
import ../parts/findings { PromiseFindings }
import ../parts/promise_form { PromiseForm }
import ../rules/nights
import ../rules/street { Recorded }
import ../state

type Form = closed | add | change(Recorded)

pub view Progress() at "/promise" in Frame {
  var form = Form.closed

  <title>"Promise · Noise Diary"</title>
  <header>
    <hgroup>
      <h1>"The yard's {if state.promises.size > 1 { "promises" } else { "promise" }}"</h1>
      <p>
        "A night counts if someone was listening for {nights.needed_percent}% or more of the hours that the promise covers. Since the promise, they also have to hear {nights.needed_percent}% of the times at which that weekday had such noise before, or all of them for a promise of no noise."
      </p>
    </hgroup>
    if not state.own.promises.is_empty() {
      <button class="screen-only" on.click={@form = :add}>"Record another promise"</button>
    }
  </header>
  for recorded in state.promises {
    <PromiseFindings found={state.whole_survey} promised={recorded.promise}>
      if not state.is_example {
        <button class="screen-only" on.click={@form = :change(recorded)}>
          "Change the promise"
        </button>
      }
    </PromiseFindings>
  }
  if state.promises.is_empty() {
    <div class="empty">
      <p>
        "When the yard promises to improve, record it here, and the diary will compare the nights before and since."
      </p>
      <button class="primary" on.click={@form = :add}>"Record a promise"</button>
    </div>
  }
  match @form {
    :closed => {}
    :add => <PromiseForm key="new" shown={none} on.close={@form = :closed}/>
    :change(recorded) => <PromiseForm
      key={recorded.at}
      shown={recorded}
      on.close={@form = :closed}
    />
  }
}
