// One promise's findings: its terms, the verdict, and the figures behind that.
import locale
import ../promise_words
import ../rules/breaches { breaches_in }
import ../rules/cover { Cover, Covered, usual_cover }
import ../rules/figures { Figure, shown_before, shown_since }
import ../rules/periods { Period }
import ../rules/promise { Promise }
import ../rules/survey { Survey }
import ../rules/uncovered { uncovered_minutes }
import ../state
import ../verdict_words { Scope, headline, left_out, reason }
import ../words
import ./breach_list { BreachList }
import ./week_chart { WeekChart }

// `found` is a survey of the nights to judge.
pub view PromiseFindings(
  found: Survey,
  promised: Promise,
  is_in_summary: Bool = false,
  children: view(),
) {
  live dates = found.dates
  live covered = state.covered_by(promised)
  live comparison = promise.compare(@covered, @dates, promised)
  live uncovered = uncovered_minutes(state.entries, promised, state.shown.quiet_hours, @dates)
  live scope = if @dates == state.dates { Scope.whole } else { :extract }

  <section class="findings" aria-label={promise_words.terms(promised.goal, promised.cover)}>
    <header>
      <p class="terms">
        "Promised from the night of {locale.date(promised.first_night, :long)}: "
        <b>{promise_words.terms(promised.goal, promised.cover)}</b>
        if not promised.words.is_blank() { <q dir="auto">{promised.words}</q> }
      </p>
      children()
    </header>
    <div
      class="verdict"
      class.kept={@comparison.verdict == :kept}
      class.broken={@comparison.verdict == :broken}
    >
      <h3>{headline(@comparison.verdict, @scope)}</h3>
      <p>{reason(@comparison, promised, @scope)}</p>
    </div>
    if @scope == :extract { <WholeDiary covered={@covered} promised={promised}/> }
    if promised.goal == :stop and @comparison.verdict == :broken {
      <BreachList breaches={breaches_in(found, @covered, promised)} is_in_summary={is_in_summary}/>
    }
    if @uncovered > 0 {
      <p class="uncovered">
        "Since this promise began, {if @scope == :extract { "these dates have had" } else { "there has been" }} "
        <b>{words.duration(@uncovered)}</b>
        " of noise in quiet hours that it doesn't cover."
      </p>
    }
    <div class="periods">
      <PeriodCard
        title="Before"
        cover={promised.cover}
        period={@comparison.before}
        figure={shown_before(@comparison)}
      />
      <PeriodCard
        title="Since"
        cover={promised.cover}
        period={@comparison.since}
        figure={shown_since(@comparison, promised.goal)}
      />
    </div>
    if left_out(@comparison, promised.goal) is some(note) { <p class="left-out">{note}</p> }
    <WeekChart weeks={@comparison.weeks} promised={promised} before={@comparison.figure_before()}/>
  </section>
}

view WholeDiary(covered: Covered, promised: Promise) {
  live comparison = promise.compare(covered, state.dates, promised)

  <p class="whole-diary">
    "That's for these dates alone. For the whole diary: "
    <b>"{headline(@comparison.verdict, :whole)}."</b>
    " {reason(@comparison, promised, :whole)}"
  </p>
}

view PeriodCard(title: Str, cover: Cover, period: Period, figure: Figure) {
  noise = if cover == usual_cover { "Noise" } else { "Covered noise" }

  <div class="period">
    <h4>{title}</h4>
    <p class="figure">
      if figure is :in_a_week(minutes) | :in_all(minutes) {
        <b>"{minutes}"</b>
        " {if minutes == 1 { "minute" } else { "minutes" }} of {promise_words.noise(cover)} "
        if figure is :in_all(_) { "in all" } else { "in a typical week" }
      } else {
        <b>"Unknown"</b>
      }
    </p>
    <dl>
      <dt>"Nights that count"</dt>
      <dd>"{period.counted} of {period.nights}"</dd>
      <dt>"Listening on those nights"</dt>
      <dd>{words.duration(period.heard)}</dd>
      <dt>"{noise} on those nights"</dt>
      <dd>{words.duration(period.noisy)}</dd>
      <dt>"{noise} on the other nights"</dt>
      <dd>{words.duration(period.all_noisy - period.noisy)}</dd>
    </dl>
  </div>
}
