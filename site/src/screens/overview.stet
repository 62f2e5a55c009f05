// The first screen, with the totals and a strip for each night.
import locale
import ../frame { Frame }
import ../parts/entry_forms { EntryButtons }
import ../parts/scene { Scene }
import ../parts/totals { Totals }
import ../parts/track { Axis, Legend, Track }
import ../promise_words
import ../rules/clock
import ../rules/nights { Night }
import ../rules/promise { Promise }
import ../state
import ../verdict_words
import ../words

const nights_at_a_time = 42

pub view Overview() at "/" in Frame {
  <title>"Nights · Noise Diary"</title>
  <div class="hero dark">
    <div class="words">
      <h1>{state.name}</h1>
      for recorded in state.promises { <Brief promised={recorded.promise}/> }
      if state.promises.is_empty() {
        <p class="lead">
          "Write down what you hear, and when you were home to hear it. The diary does the adding up."
        </p>
      }
      <EntryButtons/>
    </div>
    <Scene/>
  </div>
  if state.entries.is_empty() {
    <FirstSteps/>
  } else {
    <Totals survey={state.whole_survey}/>
    <NightByNight/>
  }
}

view Brief(promised: Promise) {
  live comparison = promise.compare(state.covered_by(promised), state.dates, promised)

  <div class="brief">
    <p class="terms">
      <b>{promise_words.terms(promised.goal, promised.cover)}</b>
      " · from {locale.date(promised.first_night)}"
    </p>
    <p class="lead">
      <a href="/promise">"{verdict_words.headline(@comparison.verdict, :whole)}."</a>
      " {verdict_words.brief_reason(@comparison, promised)}"
    </p>
  </div>
}

view FirstSteps() {
  <ol class="steps">
    <li>
      <b>"Report each noise."</b>" If a neighbor reports it too, the minutes still count once."
    </li>
    <li>
      <b>"Say when you were home."</b>" A night only counts as quiet if someone was listening."
    </li>
    <li>
      <b>"Keep it up for a few weeks."</b>
      " The patterns will show, and you'll have a summary to send."
    </li>
  </ol>
}

view NightByNight() {
  var limit = nights_at_a_time
  live nights = state.whole_survey.nights.reversed()

  <section>
    <header>
      <hgroup>
        <h2>"Night by night"</h2>
        <p>
          "The upright lines mark the quiet hours, {words.hours(state.shown.quiet_hours)}. Open a night to read its reports."
        </p>
      </hgroup>
    </header>
    <Legend/>
    <div class="nights">
      <div class="scale"><span></span><Axis/></div>
      for night in @nights[..min(@limit, @nights.size)] {
        <NightRow night={night}/>
        for recorded in state.promises
            if recorded.promise.first_night.day_number() == night.number {
          terms = promise_words.terms(recorded.promise.goal, recorded.promise.cover)
          <p class="promise-line">"↑ Since the promise: {terms}"</p>
        }
      }
    </div>
    if @limit < @nights.size {
      <p><button on.click={@limit += nights_at_a_time}>"Show earlier nights"</button></p>
    }
  </section>
}

view NightRow(night: Night) {
  <a class="night" href="/nights/{clock.evening_of(night.number)}" data-outcome={night.outcome()}>
    <span class="date">{words.night(night.number)}</span>
    <Track night={night} quiet_hours={state.shown.quiet_hours}/>
    <span class="outcome">{words.outcome(night)}</span>
  </a>
}
