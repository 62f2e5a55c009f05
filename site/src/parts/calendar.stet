// A square for each night, in weeks that start on Monday.
import locale
import ../rules/clock
import ../rules/nights { Night }
import ../words

pub view Calendar(nights: List<Night>) {
  <div class="calendar">
    for weekday in 0..7 {
      <span class="weekday">{words.weekday(weekday, short: true)}</span>
    }
    for night in nights {
      evening = clock.evening_of(night.number)
      <a
        href="/nights/{evening}"
        aria-label="{words.night(night.number)}: {words.outcome(night)}"
        data-outcome={night.outcome()}
        style.grid-column="{evening.weekday()}"
      >
        <span>{locale.date(evening, :month_and_day)}</span>
        <b>{short_outcome(night)}</b>
      </a>
    }
  </div>
}

fn short_outcome(night: Night) -> Text {
  match night.outcome() {
    :disturbed => "{night.tally.noisy} min"
    :quiet => "quiet"
    :partly_heard | :unheard => "?"
    :to_come => words.outcome(night)
  }
}
