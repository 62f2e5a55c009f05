// Whether the yard has kept a promise. The measure is minutes of the noise that it covers in a
// typical week, with each weekday averaged by itself, so that it doesn't matter which nights the
// neighbors were home.
import time
import ./averages { Average, Total, is_sum_of }
import ./clock
import ./cover { Cover, Covered, usual_cover }
import ./night_totals { are_sides_of, are_weekdays_of }
import ./nights { Night }
import ./noisy_times
import ./periods { Period, Reading, Terms, Weekday, adds_up, does_count, is_steady, is_unchanged }
import ./survey { Dates, nights_to_judge }
import ./typical_week {
  first_try, first_try_as_heard, second_try, second_try_as_heard, typical_before, typical_since,
}
import ./weeks { Week, are_by_date, are_weeks_of, group_readings, weeks_agree, weeks_of }

pub table Goal   | percent_left: Int | amount: Str {
  stop           | 0                 | "No"
  quarter        | 25                | "A quarter of the"
  half           | 50                | "Half the"
  three_quarters | 75                | "Three quarters of the"
}

pub data Promise { first_night: time.Date, goal: Goal, words: Text, cover: Cover = usual_cover }

pub const fewest_nights = 3

// How many nights have to count before a side is judged, for a promise with this many weekdays.
pub fn needed_nights(weekdays: Int) -> Int { max(fewest_nights, weekdays) }

pub type Verdict =
  | kept
  | broken
  | too_few_before
  | too_few_since
  // A weekday that has had noise has no night that counts since the promise.
  | missed_weekday
  // It would be kept, but some other weekday has none, and the noise may have moved there.
  | unheard_weekday
  // The answer turns on noise that's left out of the figures.
  | unclear
  // A cut would be met, but for the noisy times that nobody heard on nights since that count.
  | unheard_since
  // A cut would be missed, but for those that nobody heard on nights before that count.
  | unheard_before

pub data Comparison {
  before: Period,
  since: Period,

  // Just those that the promise covers.
  weekdays: List<Weekday>,
  weeks: List<Week>,
  verdict: Verdict,
}

// Minutes of noise in a typical week, or none if that's unknown.
pub fn Comparison.figure_before(self) -> Total? {
  claim (result is none) == (@before.counted == 0)
  claim if result is some(total) { is_sum_of(total, typical_before(@weekdays)) }

  if @before.counted == 0 { return none }
  Total.of(typical_before(@weekdays))
}

pub fn Comparison.figure_since(self) -> Total? {
  claim (result is not none) == is_known_since(self)
  claim if result is some(total) { is_sum_of(total, typical_since(@weekdays)) }

  if @verdict == :unheard_weekday or @weekdays.any(day => day.is_missed()) { return none }
  if @weekdays.all(day => day.is_left_out() or day.since.counted == 0) { return none }
  Total.of(typical_since(@weekdays))
}

// It takes a night that counts on each weekday with noisy times, or on all of them if the promise
// would be kept, and some weekday to compare.
pub spec fn is_known_since(found: Comparison) -> Bool {
  found.verdict != :unheard_weekday
    and (every day in found.weekdays { day.noisy_times.size == 0 or day.since.counted > 0 })
    and any day in found.weekdays { day.before.counted > 0 and day.since.counted > 0 }
}

// The figure since, as a percentage of the figure before. It's rounded up, so that a near miss is
// never shown as a hit.
pub fn Comparison.percent_left(self) -> Int? {
  spec before = typical_before(@weekdays)
  spec since = typical_since(@weekdays)
  claim (result is not none)
    == (@before.counted > 0 and is_known_since(self) and averages.top_of(before) > 0)

  // It meets a goal, whatever that is, just when the exact figures do.
  claim if result is some(left) {
    every goal: Int { (left <= goal) == averages.is_within(since, goal, before) }
  }

  (try @figure_since()).percent_of(try @figure_before())
}

pub fn Promise.terms(self, diary: Covered, dates: Dates) -> Terms {
  claim result.first_night == @first_night.day_number() and result.weekdays == diary.weekdays
  claim result.times == noisy_times.by_weekday(diary, dates, result.first_night)
  claim result.needs_every_minute == (@goal.percent_left == 0)

  first_night = @first_night.day_number()
  times = noisy_times.by_weekday(diary, dates, first_night)
  Terms { first_night, weekdays: diary.weekdays, times, needs_every_minute: @goal == :stop }
}

// Judges the promise on the nights of `dates` that have come. `diary` is what it covers, and has
// the rest of its nights too.
pub fn compare(diary: Covered, dates: Dates, promise: Promise) -> Comparison {
  spec chosen = nights_to_judge(diary.nights, dates)
  spec terms = promise.terms(diary, dates)

  // All that the screens are given is worked out from just the chosen nights.
  claim are_sides_of(result.before, result.since, chosen, terms)
  claim are_weekdays_of(result.weekdays, chosen, terms)
  claim are_weeks_of(result.weeks, chosen, terms)
  claim result.verdict == judge(result.before, result.since, result.weekdays, promise.goal)

  // Time when nobody was listening never earns a pass, since each of its weekdays has to be heard.
  claim if result.verdict == :kept { were_all_heard(chosen, terms) }

  // Once any of its noise has been reported, a yard that makes the same noise every week never
  // passes, whenever the neighbors are home and whichever dates are judged.
  claim if noisy_times.repeats_weekly(diary.nights, diary.hours) and result.verdict == :kept {
    every night in diary.nights { night.tally.noisy == 0 }
  }

  compare_nights(dates.pick_nights(diary.nights), promise.terms(diary, dates), promise.goal)
}

spec fn were_all_heard(nights: [Night], terms: Terms) -> Bool {
  every number in terms.weekdays {
    any night in nights {
      clock.weekday(night.number) == number
        and night.number >= terms.first_night
        and does_count(night, terms)
    }
  }
}

fn compare_nights(nights: [Night], terms: Terms, goal: Goal) -> Comparison {
  proved require every later in 0..nights.size {
    every earlier in 0..later { nights[earlier].number < nights[later].number }
  }

  proved require every night in nights { terms.weekdays.has(clock.weekday(night.number)) }
  claim are_sides_of(result.before, result.since, nights, terms)
  claim are_weekdays_of(result.weekdays, nights, terms)
  claim are_weeks_of(result.weeks, nights, terms)
  claim result.verdict == judge(result.before, result.since, result.weekdays, goal)
  claim if result.verdict == :kept { were_all_heard(nights, terms) }

  // An unchanged yard only passes if it has no noise since, and no noisy times.
  spec is_same = every night in nights {
    noisy_times.is_bounded(night, terms.first_night, terms.times[clock.weekday(night.number)])
  }

  claim if is_same and result.verdict == :kept {
    (every night in nights { night.number < terms.first_night or night.tally.noisy == 0 })
      and every number in terms.weekdays { terms.times[number].size == 0 }
  }

  readings = readings_of(nights, terms)
  found = Comparison.of(readings, terms, goal)
  proof night_totals.sides_agree(found.before, found.since, readings, nights, terms)
  proof night_totals.weekdays_agree(found.weekdays, readings, nights, terms)
  proof weeks_agree(found.weeks, readings, nights, terms)
  found
}

pub fn readings_of(nights: [Night], terms: Terms) -> List<Reading> {
  claim night_totals.are_read(result, nights, terms)

  nights.map(night => Reading.of(night, terms))
}

fn Comparison.of(readings: [Reading], terms: Terms, goal: Goal) -> Comparison {
  proved require are_by_date(readings)
  proved require every reading in readings { terms.weekdays.has(clock.weekday(reading.night)) }
  claim group_readings(result.weeks, readings, terms.first_night)
  claim adds_up(result.before, readings.filter(reading => not reading.is_since))
  claim adds_up(result.since, readings.filter(reading => reading.is_since))
  claim result.weekdays.size == terms.weekdays.size
  claim every at, day in result.weekdays {
    periods.is_weekday(day, terms.weekdays[at], terms.times[terms.weekdays[at]], readings)
  }

  claim result.verdict == judge(result.before, result.since, result.weekdays, goal)
  claim if result.verdict == :kept {
    every number in terms.weekdays {
      any reading in readings {
        clock.weekday(reading.night) == number and reading.is_since and reading.counts
      }
    }
  }

  spec is_same = every reading in readings {
    is_unchanged(reading, terms.times[clock.weekday(reading.night)].size)
  }

  claim if is_same and result.verdict == :kept {
    (every reading in readings { not reading.is_since or reading.tally.noisy == 0 })
      and every number in terms.weekdays { terms.times[number].size == 0 }
  }

  before = Period.of(readings.filter(reading => not reading.is_since))
  since = Period.of(readings.filter(reading => reading.is_since))
  weekdays = terms.weekdays.map(number => Weekday.of(number, terms.times[number], readings))
  weeks = weeks_of(readings, terms.first_night)
  verdict = judge(before, since, weekdays, goal)

  prove if is_same and verdict == :kept {
    every reading in readings { not reading.is_since or reading.tally.noisy == 0 }
  }

  Comparison { before, since, weekdays, weeks, verdict }
}

fn judge(before: Period, since: Period, weekdays: [Weekday], goal: Goal) -> Verdict {
  // Silence that nobody heard never earns the yard a pass.
  spec has_before = before.counted >= 3 and before.counted >= weekdays.size
  spec has_since = since.counted >= 3 and since.counted >= weekdays.size
  spec is_enough = has_since
    and (goal == :stop or has_before)
    and every day in weekdays { day.noisy_times.size == 0 or day.since.counted != 0 }
  spec is_whole_week = every day in weekdays { day.since.counted != 0 }
  claim if result == :kept { is_enough and is_whole_week }

  // Whatever the page says that it's waiting for is really missing.
  claim match result {
    :too_few_before => goal != :stop and not has_before
    :too_few_since => not has_since
    :missed_weekday => any day in weekdays { day.noisy_times.size > 0 and day.since.counted == 0 }
    :unheard_weekday => not is_whole_week
    :unclear | :unheard_since | :unheard_before => goal != :stop and is_enough
    :kept | :broken => true
  }

  // Only a promise that would be kept waits for the whole week.
  spec would_pass = result == :kept or result == :unheard_weekday

  // A promise to stop is broken by any noise at all, and by nothing else.
  claim if goal == :stop {
    (result == :broken) == (since.all_noisy > 0)
      and would_pass == (is_enough and since.all_noisy <= 0)
  }

  // A cut is kept just when it's met with every minute since counted against the yard, heard or
  // not, and broken just when it's missed even with every minute before counted in its favor, heard
  // or not.
  spec is_met = averages.is_within(first_try(weekdays), goal.percent_left, typical_before(weekdays))
  spec is_met_as_heard =
    averages.is_within(first_try_as_heard(weekdays), goal.percent_left, typical_before(weekdays))
  spec may_be_met =
    averages.is_within(typical_since(weekdays), goal.percent_left, second_try(weekdays))
  spec may_be_met_as_heard =
    averages.is_within(typical_since(weekdays), goal.percent_left, second_try_as_heard(weekdays))
  claim if goal != :stop {
    would_pass == (is_enough and is_met)
      and (result == :unheard_since) == (is_enough and not is_met and is_met_as_heard)
  }

  claim if goal != :stop {
    (result == :unheard_before) == (is_enough and may_be_met and not may_be_met_as_heard)
      and (result == :broken) == (is_enough and not may_be_met)
  }

  // Those two claims can be relied on for every cut that's judged, since its sums didn't overflow.
  claim if goal != :stop and is_enough {
    first_try(weekdays) returns _ and second_try(weekdays) returns _
  }

  // With no noise before, there's no minute to spare.
  claim if result == :kept and goal != :stop and every day in weekdays { day.before.noisy == 0 } {
    every day in weekdays { day.since.unheard == 0 }
  }

  // If no weekday's noise has fallen by more than a fifth, a cut is only kept if there's none.
  claim if result == :kept and goal != :stop and every day in weekdays { is_steady(day) } {
    every day in weekdays { day.since.all_noisy == 0 }
  } by {
    spec part = first_try(weekdays)
    spec whole = typical_before(weekdays)
    prove every at in 0..weekdays.size { averages.is_most_of(part[at], whole[at]) } by {
      periods.steady_is_most(weekdays[at])
    }

    averages.small_falls_make_no_cut(part, goal.percent_left, whole)
  }

  needed = needed_nights(weekdays.size)
  if goal == :stop and since.all_noisy > 0 { return :broken }
  if goal != :stop and before.counted < needed { return :too_few_before }
  if since.counted < needed { return :too_few_since }
  if weekdays.any(day => day.is_missed()) { return :missed_weekday }

  second = second_try(weekdays)
  proof typical_week.tries_keep_order(weekdays, goal.percent_left, second)
  if goal == :stop or meets(goal, typical_before(weekdays), first_try(weekdays)) {
    return if weekdays.any(day => day.is_unheard()) { :unheard_weekday } else { :kept }
  }

  if meets(goal, typical_before(weekdays), first_try_as_heard(weekdays)) { return :unheard_since }
  if meets(goal, second_try_as_heard(weekdays), typical_since(weekdays)) { return :unclear }
  if meets(goal, second, typical_since(weekdays)) { return :unheard_before }
  :broken
}

fn meets(goal: Goal, before: [Average], since: [Average]) -> Bool {
  claim result == averages.is_within(since, goal.percent_left, before)

  Total.of(since).is_within(goal.percent_left, Total.of(before))
}
