// A dated document to print, or to send to the yard or the council.
import icons { Icon }
import locale
import time
import ../frame { Frame }
import ../parts/calendar { Calendar }
import ../parts/episode_card { EpisodeCard }
import ../parts/findings { PromiseFindings }
import ../parts/pattern_list { PatternList }
import ../parts/totals { Totals }
import ../rules/clock
import ../rules/names { neighbors_in }
import ../rules/nights
import ../rules/numbering { Numbering }
import ../rules/patterns { needed_repeats }
import ../rules/promise { fewest_nights }
import ../rules/survey { Dates, Survey }
import ../state
import ../words

pub view Summary(
  edit from: time.Date? = none,
  edit to: time.Date? = none,
  edit hide_names: Bool = false,
) at "/summary" in Frame {
  live chosen = state.dates.between(@from, @to)

  // This takes the whole diary, so that summaries of different dates agree.
  live numbering = if @hide_names { some(Numbering.of(state.entries)) } else { none }

  // This goes by the dates that were asked for, since a withdrawal can shorten the diary's own.
  live withdrawn = state.shown.diary.entries.count(
    (id, entry) => state.shown.diary.is_withdrawn(id)
      and Dates.around(entry.span()).between(@from, @to) is not none
  )

  <title>"Noise summary for {state.name}, {clock.date_of(state.now)}"</title>
  <div class="tools screen-only">
    <label>"First night" <input type="date" value={edit @from}/></label>
    <label>"Last night" <input type="date" value={edit @to}/></label>
    <p class="muted">"Leave these blank for the whole diary."</p>
    <label><input type="checkbox" checked={edit @hide_names}/>"Hide neighbors' names"</label>
    <button class="primary" disabled={@chosen is none} on.click={Window.print()}>
      <Icon name={icons.printer}/>"Print or save as PDF"
    </button>
    if @numbering is some(hidden) and not hidden.names.is_empty() { <Key names={hidden.names}/> }
  </div>
  if @chosen is some(dates) {
    <Document dates={dates} withdrawn={@withdrawn} numbering={@numbering}/>
  } else {
    <p class="empty">
      "No nights are between those dates. The diary covers {words.dates(state.dates)}."
    </p>
  }
}

view Key(names: List<Text>) {
  <aside class="key" aria-label="Who's who">
    <p><b>"Who's who."</b>" This key is never printed."</p>
    <ul>
      for at, name in names key at {
        <li>"{words.neighbor(at + 1)}: "<b dir="auto">{name}</b></li>
      }
    </ul>
    <p class="muted">
      "Numbers can change when an entry is added, withdrawn or restored. Reports and promises are still quoted word for word, so read them for names before you send this."
    </p>
  </aside>
}

view Document(dates: Dates, withdrawn: Int, numbering: Numbering?) {
  live found = Survey.of(state.entries, state.shown.quiet_hours, dates, state.last_over)

  <div class="document">
    <hgroup>
      <h1>"Noise diary: {state.name}"</h1>
      <p class="dated">
        "Prepared on {locale.date(clock.date_of(state.now), :long)}, at {words.time(state.now)}"
      </p>
    </hgroup>
    <Introduction dates={dates} nights={@found.nights.size} numbering={numbering}/>
    <Totals survey={@found}/>
    <h2>
      "Before and since the yard's {if state.promises.size > 1 { "promises" } else { "promise" }}"
    </h2>
    for recorded in state.promises {
      <PromiseFindings found={@found} promised={recorded.promise} is_in_summary={true}/>
    }
    if state.promises.is_empty() { <p>"No promise has been recorded."</p> }
    <h2>"Weekly patterns"</h2>
    <PatternList nights={@found.nights}/>
    <h2>"The quiet hours, night by night"</h2>
    <p>
      "A night has the date of its evening. A question mark means that too little was heard to say."
    </p>
    <Calendar nights={@found.nights}/>
    <h2>"Every episode, with its original reports"</h2>
    for index, episode in @found.episodes key episode.span.start {
      <EpisodeCard
        episode={episode}
        quiet_hours={@found.quiet_hours}
        share={@found.intrusion(episode)}
        shown="these dates"
        numbering={numbering}
      >
        <a href="/nights/{clock.evening_of(clock.night_of(episode.span.start))}">
          "Episode {index + 1}"
        </a>
      </EpisodeCard>
    }
    if @found.episodes.is_empty() { <p>"No noise was reported on these nights."</p> }
    <Method dates={dates} withdrawn={withdrawn}/>
  </div>
}

view Introduction(dates: Dates, nights: Int, numbering: Numbering?) {
  live neighbors = neighbors_in(state.entries.filter(entry => entry.span().overlaps(dates.span())))

  <p class="introduction">
    if state.is_example { <b>"This is a made-up example. "</b> }
    "This summary covers {nights.with_noun("night", "nights")}, {words.dates(dates)}. "
    if dates != state.dates {
      "That's part of a diary that covers {words.dates(state.dates)}. "
    }
    "Quiet hours are {words.hours(state.shown.quiet_hours)}."
    if not @neighbors.is_empty() { " {credit(@neighbors, numbering)}" }
  </p>
}

fn credit(neighbors: [Text], numbering: Numbering?) -> Text {
  hidden = numbering else return "The entries are by {locale.list(neighbors.sorted())}."
  numbers = neighbors.map(name => hidden.number_of(name) else panic("a counted entry has a number"))
  "The entries are by {locale.list(numbers.sorted().map(words.neighbor))}. Numbers stand in for their names."
}

view Method(dates: Dates, withdrawn: Int) {
  <h2>"How this was counted"</h2>
  <ul class="method">
    <li>
      "Reports that overlap or touch make one episode. A minute counts once, however many people reported it."
    </li>
    <li>
      "A night is well heard if someone was listening for at least {nights.needed_percent}% of its quiet hours. It's quiet only if it was well heard and no noise was reported in those hours."
    </li>
    <li>
      "A night is still to come until its quiet hours are over, or an entry reaches into them. Its episodes are listed, but it's left out of the unknown nights, and of a promise's nights and weeks."
    </li>
    <li>
      "Each promise is judged alone, by what it covers: its kinds of noise, the nights of its weekdays, and its hours. A night runs from noon to noon, so Sunday morning belongs to Saturday night. For a promise with its own hours, those decide whether a night is well heard or still to come. The totals, the nights' labels, the episodes and the patterns go by all noise and the quiet hours."
    </li>
    <li>
      "A report of a kind that a promise doesn't cover only counts as listening for it, and a minute with any covered kind counts once. A report has one kind, so neighbors have to report each kind that they hear."
    </li>
    <li>
      "A night before the promise counts if it was well heard. A night since also needs someone listening for {nights.needed_percent}% of its weekday's noisy times, which are the minutes of the promise's hours that had covered noise on any night of that weekday before the promise. For a promise of no noise, all of them have to be heard."
      if dates != state.dates {
        " Those come from the whole diary. If all its covered noise is since the promise and outside these dates, the times of that noise are used."
      }
    </li>
    <li>
      "The figures before and since are minutes of covered noise in a typical week: each weekday's average over its nights that count, added up. A weekday with no night that counts before is left out of both. But if a promise of no noise is broken, and its figure since would read 0 or a weekday is left out, all its covered minutes since are shown instead. Noise that nobody was home to hear before the promise can't be known."
    </li>
    <li>
      "A verdict takes as many nights that count on each side as the promise has weekdays, and at least {fewest_nights}, including one since for each weekday that has noisy times. A promise of no noise needs none before, and any covered noise breaks it. No promise is called kept until each of its weekdays has a night that counts since. Noise can still move to a time of night when nobody listens."
    </li>
    <li>
      "Covered noise that's left out of the figures is tried both ways, first added to its weekday since the promise and then instead before it. The first try also adds, as noise, each minute of the noisy times that nobody heard on a night since that counts, and the second does the same for each night before that counts. A promised cut is kept if the first try meets it, not kept if the second doesn't, and otherwise too close to call. The verdict uses exact figures, a tie keeps the promise, and the percentage is rounded against the yard."
    </li>
    <li>
      "The noise that a promise doesn't cover is every other noisy minute of the quiet hours, from its first night on. Under a broken promise of no noise, each episode that broke it is listed with just its covered minutes since, and those add up to the verdict's total."
      if dates != state.dates { " Both are for these dates alone." }
    </li>
    <li>
      "Patterns are found from stretches: one quarter of an hour, or two in a row within a night, each of which has had noise on that weekday. A week without noise in a stretch counts against it if someone listened for {nights.needed_percent}% of any one of its quarters. It recurs if at least {needed_repeats} weeks had noise in it, and no more count against it than had noise. Stretches that recur and overlap make one pattern, whose counts are for its whole time."
    </li>
    <li>
      "A habit that wanders by over half an hour, or across noon, can be missed, and scattered noise can look like a pattern by chance."
    </li>
    <li>
      "These are residents' own accounts, quoted as they were written, and not sound measurements."
    </li>
    if withdrawn > 0 {
      <li class="withdrawn">
        "{withdrawn.with_noun("entry was", "entries were")} withdrawn, and left out of every figure."
      </li>
    }
  </ul>
}
