// How the page puts times and findings into words.
import locale
import ./rules/clock { Hours }
import ./rules/diary { Entry }
import ./rules/nights { Night }
import ./rules/survey { Dates }
import ./rules/timeline { Span }

pub fn duration(minutes: Int) -> Text {
  if minutes < 60 { return "{minutes} min" }
  if minutes % 60 == 0 { "{minutes / 60} h" } else { "{minutes / 60} h {minutes % 60} min" }
}

pub fn time(minute: Int) -> Text { locale.time(clock.time_of(minute)) }

pub fn hours(hours: Hours) -> Text {
  "{locale.time(hours.from())} to {locale.time(hours.until())}"
}

pub fn times(span: Span) -> Text { "{time(span.start)} to {time(span.end)}" }

// From a day on, the clock alone doesn't say when something ended.
pub fn needs_days(span: Span) -> Bool { span.minutes() >= clock.minutes_a_day }

pub fn day_and_times(span: Span) -> Text {
  if not needs_days(span) { return "{day(span.start)}, {times(span)}" }
  "{day(span.start)}, {time(span.start)} to {day(span.end)}, {time(span.end)}"
}

// As in "Tue, Mar 3".
pub fn night(number: Int) -> Text {
  evening = clock.evening_of(number)
  "{locale.date(evening, :short_weekday)}, {locale.date(evening, :month_and_day)}"
}

// As in "Tue, Mar 3, 2026".
pub fn day(minute: Int) -> Text {
  date = clock.date_of(minute)
  "{locale.date(date, :short_weekday)}, {locale.date(date)}"
}

// `weekday` is 0 for Monday, and may run on into the next week.
pub fn weekday(weekday: Int, short: Bool = false) -> Text {
  locale.weekday_name(weekday.floor_mod(7) + 1, short: short)
}

// Names the day that the calendar shows, so 5 am in Tuesday's night is a Wednesday morning.
pub fn weekly(night_weekday: Int, hours: Hours) -> Text {
  match hours.from().hour {
    0..=11 => "{weekday(night_weekday + 1)} mornings"
    12..=17 => "{weekday(night_weekday)} afternoons"
    18..=20 => "{weekday(night_weekday)} evenings"
    else => "{weekday(night_weekday)} nights"
  }
}

pub fn dates(dates: Dates) -> Text {
  (first, last) =
    (locale.date(clock.evening_of(dates.first)), locale.date(clock.evening_of(dates.last)))
  if dates.first == dates.last { first } else { "{first} to {last}" }
}

pub fn neighbor(number: Int) -> Text { "Neighbor {number}" }

pub fn what(entry: Entry) -> Text { entry.noise?.label else "At home" }

pub fn outcome(of_night: Night) -> Text {
  match of_night.outcome() {
    :disturbed => "{duration(of_night.tally.noisy)} of noise"
    :quiet => "Quiet"
    :partly_heard => "Partly heard"
    :unheard => "Nobody listening"
    :to_come => "Still to come"
  }
}

expect [0, 59, 60, 135].map(duration) == ["0 min", "59 min", "1 h", "2 h 15 min"]
