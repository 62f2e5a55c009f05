// The first screen, with the totals and a strip for each night.
import ../frame { Frame }
import ../parts/entry_forms { EntryButtons }
import ../parts/totals { Totals }
import ../parts/track { Axis, Legend, Track }
import ../rules/clock
import ../rules/nights { Night }
import ../state
import ../words

const nights_at_a_time = 42

pub view Overview() at "/" in Frame {
  <title>"Nights · Noise Diary"</title>
  <h1>{state.name}</h1>
  <EntryButtons/>
  <Totals survey={state.whole_survey}/>
  <NightByNight/>
}

view NightByNight() {
  var limit = nights_at_a_time
  live nights = state.whole_survey.nights.reversed()

  <section>
    <header>
      <hgroup>
        <h2>"Night by night"</h2>
        <p>
          "The upright lines mark the quiet hours, {words.hours(state.shown.quiet_hours)}. Open a night to read its reports."
        </p>
      </hgroup>
    </header>
    <Legend/>
    <div class="nights">
      <div class="scale"><span></span><Axis/></div>
      for night in @nights[..min(@limit, @nights.size)] { <NightRow night={night}/> }
    </div>
    if @limit < @nights.size {
      <p><button on.click={@limit += nights_at_a_time}>"Show earlier nights"</button></p>
    }
  </section>
}

view NightRow(night: Night) {
  <a
    class="night"
    href="/nights/{clock.evening_of(night.number)}"
    data-outcome={night.tally.outcome()}
  >
    <span class="date">{words.night(night.number)}</span>
    <Track night={night} quiet_hours={state.shown.quiet_hours}/>
    <span class="outcome">{words.outcome(night.tally)}</span>
  </a>
}
