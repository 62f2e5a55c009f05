// One night: what each neighbor heard, and how that adds up.
import icons { Icon }
import locale
import time
import ../frame { Frame }
import ../parts/entry_forms { EntryButtons }
import ../parts/episode_card { EpisodeCard }
import ../parts/track { Axis, Legend, Track }
import ../rules/clock
import ../rules/diary { Entry }
import ../rules/names { entries_by, neighbors_in }
import ../rules/nights { Night }
import ../rules/survey { Dates, Survey }
import ../state
import ../words

pub view NightScreen(evening: time.Date) at "/nights/{evening}" in Frame {
  live number = evening.day_number()
  live found = Survey.of(
    state.entries,
    state.shown.quiet_hours,
    Dates { first: @number, last: @number },
    state.last_over,
  )
  live entries = state.entries.filter(entry => entry.span().overlaps(clock.whole_night(@number)))

  <title>"{words.night(@number)} · Noise Diary"</title>
  <header>
    <hgroup>
      <h1>"Night of {locale.date(evening, :full)}"</h1>
      <p class="finding">{finding(@found.nights[0])}</p>
    </hgroup>
    <div class="row">
      if @number > state.dates.first {
        <a
          class="button icon"
          aria-label="Night before"
          href="/nights/{clock.evening_of(@number - 1)}"
        >
          <Icon name={icons.chevron_left}/>
        </a>
      }
      if @number < state.dates.last {
        <a
          class="button icon"
          aria-label="Night after"
          href="/nights/{clock.evening_of(@number + 1)}"
        >
          <Icon name={icons.chevron_right}/>
        </a>
      }
    </div>
  </header>
  if not state.is_example and @number <= state.dates.last { <EntryButtons night={@number}/> }
  <section>
    <h2>"Who was listening"</h2>
    <Legend/>
    <div class="lanes" data-outcome={@found.nights[0].outcome()}>
      <span></span>
      <Axis/>
      for name in neighbors_in(@entries) {
        <Lane name={name} entries={entries_by(name, @entries)} number={@number}/>
      }
      <b class="together">"Together"</b>
      <div class="together"><Track night={@found.nights[0]} quiet_hours={@found.quiet_hours}/></div>
    </div>
  </section>
  <section>
    <h2>"Episodes"</h2>
    for episode in @found.episodes key episode.span.start {
      <EpisodeCard
        episode={episode}
        quiet_hours={@found.quiet_hours}
        share={@found.intrusion(episode)}
        shown="this night"
      />
    }
    if @found.episodes.is_empty() { <p class="muted">"Nobody reported any noise."</p> }
  </section>
}

view Lane(name: Str, entries: List<Entry>, number: Int) {
  hours = state.shown.quiet_hours
  own = nights.nights_of(entries, hours, number, number, state.last_over)[0]

  <span class="name">{name}</span>
  <Track night={own} quiet_hours={hours}/>
}

fn finding(night: Night) -> Text {
  tally = night.tally
  heard =
    "Someone was listening for {words.duration(tally.heard)} of the {words.duration(tally.minutes)}"
  match night.outcome() {
    :disturbed => "There was {words.duration(tally.noisy)} of noise in quiet hours. {heard}."
    :quiet => "The quiet hours were quiet. {heard}."
    :partly_heard => "{heard} of quiet hours, which is too little to call the night quiet."
    :unheard => "Nobody was listening in quiet hours, so this night doesn't count as quiet."
    :to_come =>
      "Still to come. This night's quiet hours aren't over, and no entry reaches into them."
  }
}
