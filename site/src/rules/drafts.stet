// Turns what's typed in a form into the times of new entries, the quiet hours or what a promise
// covers, or says what's wrong with it.
import time
import ./clock { Hours }
import ./cover { Cover, usual_cover }
import ./diary { Kind }
import ./timeline { Span }

pub const longest_report = 12 * 60
pub const most_nights = 31

// Anything older is far more likely to be a slip in the year than a memory.
const oldest = 366 * clock.minutes_a_day

pub table Problem | message: Str {
  no_name         | "Give your name, so that the entry can be traced to someone."
  no_kind         | "Choose the kind of noise."
  no_time         | "Fill in the date and the time."
  odd_length      | "A noise can last from 1 to 720 minutes."
  odd_nights      | "You can enter from 1 to 31 nights at once."
  not_begun       | "That's in the future. If it was before midnight, choose the day before."
  not_over        | "That isn't over yet. Enter just the part that has already happened."
  too_old         | "That's more than a year ago. Check the year."
  clocks_changed  | "The clocks changed during that. Enter it as two reports, one on each side of the change."
  no_kinds        | "Tick at least one kind of noise."
  no_nights       | "Tick at least one night."
  odd_hours       | "Its hours need a start and a later end, and can't run through noon."
  no_street_name  | "Give the street or the building a name."
  odd_quiet_hours | "Quiet hours need a start and a later end, and can't run through noon."
}

spec fn minute_of(date: time.Date, of_day: time.TimeOfDay) -> Int {
  date.day_number() * 1440 + of_day.hour * 60 + of_day.minute
}

spec fn is_recent(start: Int, end: Int, now: Int) -> Bool {
  now - 366 * 1440 <= start and end <= now + 1
}

// The date on which the clock shows this time during the night.
pub fn date_in(night: Int, of_day: time.TimeOfDay) -> time.Date {
  claim clock.noon_on(night) <= minute_of(result, of_day) < clock.noon_on(night + 1)

  clock.date_of(clock.whole_night(night).start + clock.after_noon(of_day))
}

pub fn noise_span(date: time.Date?, from: time.TimeOfDay?, minutes: Int?, now: Int) -> Span {
  // It's accepted just when it's complete, over and under a year old, and it's kept as it was
  // typed.
  claim match (date, from, minutes) {
    (some(day), some(begins), some(length)) => {
      spec first = minute_of(day, begins)
      succeeds == (1 <= length <= 720 and is_recent(first, first + length, now))
        and if succeeds { result.start == first and result.end == first + length }
    }
    else => fails
  }

  start = start_of(date, from)
  length = minutes else fail Problem.odd_length
  if not (1 <= length <= longest_report) { fail Problem.odd_length }
  span = Span { start, end: start + length }
  check_is_recent(span, now)
  span
}

// The same hours on each of several nights in a row. They end when the clock next shows `until`.
pub fn home_spans(
  date: time.Date?,
  from: time.TimeOfDay?,
  until: time.TimeOfDay?,
  nights: Int?,
  now: Int,
) -> List<Span> {
  // It's accepted just when it's complete, over and under a year old, and it's kept as it was
  // typed. So nobody can vouch for a night that's still to come.
  claim match (date, from, until, nights) {
    (some(day), some(begins), some(ends), some(total)) => {
      spec first = minute_of(day, begins)
      spec stay = minute_of(day, ends)
        - first
        + if minute_of(day, ends) <= first { 1440 } else { 0 }
      succeeds == (1 <= total <= 31 and is_recent(first, first + (total - 1) * 1440 + stay, now))
        and if succeeds {
          result.size == total and every at, span in result {
            span.start == first + at * 1440 and span.end == span.start + stay
          }
        }
    }
    else => fails
  }

  start = start_of(date, from)
  length = (start_of(date, until) - start - 1).floor_mod(clock.minutes_a_day) + 1
  count = nights else fail Problem.odd_nights
  if not (1 <= count <= most_nights) { fail Problem.odd_nights }

  var spans = List<Span>()
  for night in 0..count {
    begins = start + night * clock.minutes_a_day
    span = Span { start: begins, end: begins + length }
    if night > 0 and not diary.has_happened(span, now) { fail Problem.not_over }
    check_is_recent(span, now)
    spans.push(span)
  }

  spans
}

// `own_hours` is none for a promise that follows the quiet hours.
pub fn cover_of(
  kinds: [Kind],
  weekdays: [Int],
  own_hours: (time.TimeOfDay?, time.TimeOfDay?)?,
) -> Cover {
  // It covers just what was ticked.
  claim if succeeds {
    (every kind: Kind { result.kinds.has(kind) == kinds.has(kind) })
      and (every number in 0..7 { result.weekdays.has(number) == weekdays.has(number) })
      and (result.hours is none) == (own_hours is none)
  }

  ticked_kinds = Kind.all.filter(kind => kinds.has(kind))
  ticked_nights = usual_cover.weekdays.filter(number => weekdays.has(number))
  if ticked_kinds.is_empty() { fail Problem.no_kinds }
  if ticked_nights.is_empty() { fail Problem.no_nights }
  hours: Hours? = match own_hours {
    none => none
    some((from, until)) => some(hours_of(from, until) else fail Problem.odd_hours)
  }

  Cover { kinds: ticked_kinds, weekdays: ticked_nights, hours }
}

pub fn hours_of(from: time.TimeOfDay?, until: time.TimeOfDay?) -> Hours? {
  Hours.between(try from, try until)
}

fn start_of(date: time.Date?, of_day: time.TimeOfDay?) -> Int {
  clock.minute_at(date else fail Problem.no_time, of_day else fail Problem.no_time)
}

fn check_is_recent(span: Span, now: Int) {
  if span.start > now { fail Problem.not_begun }
  if not diary.has_happened(span, now) { fail Problem.not_over }
  if span.start < now - oldest { fail Problem.too_old }
}
