// A promise's noise, week by week. An average can hide a relapse, so each week gets its own bar.
import locale
import ../promise_words
import ../rules/averages { Total }
import ../rules/clock
import ../rules/promise { Promise }
import ../rules/weeks { Week }

pub view WeekChart(weeks: List<Week>, promised: Promise, before: Total?) {
  live goal = before.map(total => total.to_float() * F64(promised.goal.percent_left) / 100.0)
  live weekdays = promised.cover.weekdays.size
  live tallest = weeks.filter_map(week => week.noise()).max() else 0

  // If no week was heard in full, the promised level can be above every bar.
  live top = max(F64(@tallest), @goal else 0.0)

  fn percent(minutes: F64) -> F64 {
    if @top > 0.0 { (minutes * 100.0 / @top).round_to(1) } else { 0.0 }
  }

  <figure>
    <figcaption>
      "Minutes of noise {promise_words.limits(promised.cover)}, week by week."
      if @goal is not none { " The dashed line is the level that was promised." }
      if weeks.any(week => week.is_incomplete(@weekdays)) {
        " A week is incomplete if {if @weekdays == 1 { "its night doesn't" } else { "fewer than {@weekdays} of its nights" }} count."
      }
    </figcaption>
    <ol class="weeks">
      for week in weeks {
        is_since = week.first_night >= promised.first_night.day_number()
        <li class.since={is_since} class.is-incomplete={week.is_incomplete(@weekdays)}>
          <div class="plot">
            if week.noise() is some(minutes) {
              <span class="bar" style.height="{percent(F64(minutes))}%">
                <span class="value">"{minutes}"</span>
              </span>
            } else {
              <span class="bar is-unheard" style.height="100%"><span class="value">"?"</span></span>
            }
            if is_since and @goal is some(goal) {
              <span class="goal" style.bottom="{percent(goal)}%"></span>
            }
          </div>
          <span class="week">
            {locale.date(clock.evening_of(week.first_night), :month_and_day)}
          </span>
          if week.is_incomplete(@weekdays) { <span class="incomplete">"incomplete"</span> }
        </li>
      }
    </ol>
  </figure>
}
