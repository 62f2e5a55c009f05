// The verdict on the yard's promise, and the figures behind it.
import locale
import ../rules/averages { Total }
import ../rules/breaches { breaches_in }
import ../rules/change { change_in }
import ../rules/clock { Hours }
import ../rules/cover { Cover, Covered, usual_cover }
import ../rules/figures { Figure, shown_before, shown_since }
import ../rules/noisy_times
import ../rules/periods { Period, Weekday }
import ../rules/promise { Comparison, Goal, Promise, Verdict, needed_nights }
import ../rules/survey { Survey }
import ../rules/uncovered { uncovered_minutes }
import ../rules/weeks { Week }
import ../promise_words
import ../state
import ../words
import ./breach_list { BreachList }

// The nights that were judged. Only the whole diary can say how things stand so far.
pub type Scope = whole | extract

pub table headline(verdict: Verdict, scope: Scope) -> Str {
  :kept   | :whole                                  => "The promise has been kept so far"
  :kept   | :extract                                => "The promise was kept on these dates"
  :broken | _                                       => "The promise has not been kept"
  :unclear or :unheard_since or :unheard_before | _ => "It's too close to call"
  _       | _                                       => "It's too soon to say"
}

// The first screen leaves out the times to listen at, and names just the weekdays.
pub fn reason(
  comparison: Comparison,
  promised: Promise,
  scope: Scope,
  gives_times: Bool = true,
) -> Text {
  Comparison { before, since, weekdays, verdict, .. } = comparison
  Promise { goal, cover, .. } = promised
  needed = needed_nights(weekdays.size)
  missed = weekdays.filter(day => day.is_missed())
  advice = if gives_times { listen_at(missed) } else { listen_on(missed) }
  none_since = "noise {promise_words.kinds(cover)}has been reported {promise_words.times(cover)} since, and {since.counted} nights count."
  match verdict {
    :too_few_before => "It takes {needed} nights that count from before the promise, and these dates have {before.counted}.{advice}"
    :too_few_since => "It takes {needed} nights that count since the promise, and these dates have {since.counted}.{advice}"
    :missed_weekday => "Each weekday that has had {promise_words.noise(cover)} needs a night that counts since the promise.{advice}"
    :unheard_weekday => "Every weekday {if cover.has_every_night() { "" } else { "that it covers " }}needs a night that counts since the promise, in case the noise has moved.{listen_on(weekdays.filter(day => day.is_unheard()))}"
    :unclear => "{describe_change(comparison, promised)} But noise that's left out of the figures could tip it the other way."
    :unheard_since => "{describe_change(comparison, promised)} But part of the noisy times went unheard, and noise then could tip it the other way."
    :unheard_before => "{describe_change(comparison, promised)} But part of the noisy times went unheard before the promise, and noise then could tip it the other way."
    :kept if goal == :stop and scope == :extract => "On these dates, no {none_since}"
    :kept if goal == :stop => "No {none_since}"
    :broken if goal == :stop => "The yard promised no noise {promise_words.limits(cover)}. There has been {words.duration(since.all_noisy)} since, on {since.disturbed.with_noun("night", "nights")}."
    :kept | :broken => describe_change(comparison, promised)
  }
}

// These two go on from another sentence, so they begin with a space.
fn listen_on(weekdays: [Weekday]) -> Text {
  if weekdays.is_empty() { "" } else { " Listen on {nights_on(weekdays)}." }
}

// Weekdays that have the same hours are named together.
fn listen_at(weekdays: [Weekday]) -> Text {
  var by_hours = Map<Hours, List<Weekday>>()
  for day in weekdays {
    hours = noisy_times.hours_around(day.noisy_times) else panic("a missed weekday has noisy times")
    by_hours.get_or_insert(hours, []).push(day)
  }

  var text = ""
  for hours, days in by_hours {
    text.add(" On {nights_on(days)}, listen from {words.hours(hours)}.")
  }

  text
}

pub fn left_out(comparison: Comparison, goal: Goal) -> Text? {
  weekdays = comparison.weekdays.filter(day => day.is_left_out())
  if weekdays.is_empty() { return none }
  which = if shown_since(comparison, goal) is :in_all(_) {
    "the figure before"
  } else {
    "both figures"
  }

  "{nights_on(weekdays)} are left out of {which}, because none counts from before the promise."
}

fn nights_on(weekdays: [Weekday]) -> Text { promise_words.nights(weekdays.map(day => day.number)) }

fn describe_change(comparison: Comparison, promised: Promise) -> Text {
  (limits, noise) = (promise_words.limits(promised.cover), promise_words.noise(promised.cover))
  found = match change_in(comparison) {
    :down(percent) => "Noise {limits} is down {percent}%."
    :same => "Noise {limits} hasn't changed."
    :up(percent) => "Noise {limits} is up {percent}%."
    :still_none => "A typical week had no {noise}, before or since."
    :begun => "A typical week had no {noise} before, and has had some since."
    :unknown => "No weekday has nights that count on both sides, so the change is unknown."
  }

  "{found} The yard promised a cut of {100 - promised.goal.percent_left}%."
}

// `found` is a survey of the nights to judge.
pub view PromiseFindings(
  found: Survey,
  promised: Promise,
  is_in_summary: Bool = false,
  children: view(),
) {
  live dates = found.dates
  live covered = state.covered_by(promised)
  live comparison = promise.compare(@covered, @dates, promised)
  live uncovered = uncovered_minutes(state.entries, promised, state.shown.quiet_hours, @dates)
  live scope = if @dates == state.dates { Scope.whole } else { :extract }

  <section class="findings" aria-label={promise_words.terms(promised.goal, promised.cover)}>
    <header>
      <p class="terms">
        "Promised from the night of {locale.date(promised.first_night, :long)}: "
        <b>{promise_words.terms(promised.goal, promised.cover)}</b>
        if not promised.words.is_blank() { <q dir="auto">{promised.words}</q> }
      </p>
      children()
    </header>
    <div
      class="verdict"
      class.kept={@comparison.verdict == :kept}
      class.broken={@comparison.verdict == :broken}
    >
      <h3>{headline(@comparison.verdict, @scope)}</h3>
      <p>{reason(@comparison, promised, @scope)}</p>
    </div>
    if @scope == :extract { <WholeDiary covered={@covered} promised={promised}/> }
    if promised.goal == :stop and @comparison.verdict == :broken {
      <BreachList breaches={breaches_in(found, @covered, promised)} is_in_summary={is_in_summary}/>
    }
    if @uncovered > 0 {
      <p class="uncovered">
        "Since this promise began, {if @scope == :extract { "these dates have had" } else { "there has been" }} "
        <b>{words.duration(@uncovered)}</b>
        " of noise in quiet hours that it doesn't cover."
      </p>
    }
    <div class="periods">
      <PeriodCard
        title="Before"
        cover={promised.cover}
        period={@comparison.before}
        figure={shown_before(@comparison)}
      />
      <PeriodCard
        title="Since"
        cover={promised.cover}
        period={@comparison.since}
        figure={shown_since(@comparison, promised.goal)}
      />
    </div>
    if left_out(@comparison, promised.goal) is some(note) { <p class="left-out">{note}</p> }
    <WeekByWeek weeks={@comparison.weeks} promised={promised} before={@comparison.figure_before()}/>
  </section>
}

view WholeDiary(covered: Covered, promised: Promise) {
  live comparison = promise.compare(covered, state.dates, promised)

  <p class="whole-diary">
    "That's for these dates alone. For the whole diary: "
    <b>"{headline(@comparison.verdict, :whole)}."</b>
    " {reason(@comparison, promised, :whole)}"
  </p>
}

view PeriodCard(title: Str, cover: Cover, period: Period, figure: Figure) {
  noise = if cover == usual_cover { "Noise" } else { "Covered noise" }

  <div class="period">
    <h4>{title}</h4>
    <p class="figure">
      if figure is :in_a_week(minutes) | :in_all(minutes) {
        <b>"{minutes}"</b>
        " {if minutes == 1 { "minute" } else { "minutes" }} of {promise_words.noise(cover)} "
        if figure is :in_all(_) { "in all" } else { "in a typical week" }
      } else {
        <b>"Unknown"</b>
      }
    </p>
    <dl>
      <dt>"Nights that count"</dt>
      <dd>"{period.counted} of {period.nights}"</dd>
      <dt>"Listening on those nights"</dt>
      <dd>{words.duration(period.heard)}</dd>
      <dt>"{noise} on those nights"</dt>
      <dd>{words.duration(period.noisy)}</dd>
      <dt>"{noise} on the other nights"</dt>
      <dd>{words.duration(period.all_noisy - period.noisy)}</dd>
    </dl>
  </div>
}

// An average can hide a relapse, so each week gets its own bar.
view WeekByWeek(weeks: List<Week>, promised: Promise, before: Total?) {
  live goal = before.map(total => total.to_float() * F64(promised.goal.percent_left) / 100.0)
  live weekdays = promised.cover.weekdays.size
  live tallest = weeks.filter_map(week => week.noise()).max() else 0

  // If no week was heard in full, the promised level can be above every bar.
  live top = max(F64(@tallest), @goal else 0.0)

  fn percent(minutes: F64) -> F64 {
    if @top > 0.0 { (minutes * 100.0 / @top).round_to(1) } else { 0.0 }
  }

  <figure>
    <figcaption>
      "Minutes of noise {promise_words.limits(promised.cover)}, week by week."
      if @goal is not none { " The dashed line is the level that was promised." }
      if weeks.any(week => week.is_incomplete(@weekdays)) {
        " A week is incomplete if {if @weekdays == 1 { "its night doesn't" } else { "fewer than {@weekdays} of its nights" }} count."
      }
    </figcaption>
    <ol class="weeks">
      for week in weeks {
        is_since = week.first_night >= promised.first_night.day_number()
        <li class.since={is_since} class.is-incomplete={week.is_incomplete(@weekdays)}>
          <div class="plot">
            if week.noise() is some(minutes) {
              <span class="bar" style.height="{percent(F64(minutes))}%">
                <span class="value">"{minutes}"</span>
              </span>
            } else {
              <span class="bar is-unheard" style.height="100%"><span class="value">"?"</span></span>
            }
            if is_since and @goal is some(goal) {
              <span class="goal" style.bottom="{percent(goal)}%"></span>
            }
          </div>
          <span class="week">
            {locale.date(clock.evening_of(week.first_night), :month_and_day)}
          </span>
          if week.is_incomplete(@weekdays) { <span class="incomplete">"incomplete"</span> }
        </li>
      }
    </ol>
  </figure>
}
