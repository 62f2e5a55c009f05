// Whether the yard has kept its promise. The measure is minutes of noise in a typical week, with
// each weekday averaged by itself, so that it doesn't matter which nights the neighbors were home.
import time
import ./averages { Average, Total }
import ./clock
import ./nights { Night, Tally }
import ./noisy_times
import ./survey { Dates, Survey }

pub table Goal   | percent_left: Int | label: Str {
  stop           | 0                 | "No noise in quiet hours"
  quarter        | 25                | "A quarter of the noise in quiet hours, or less"
  half           | 50                | "Half the noise in quiet hours, or less"
  three_quarters | 75                | "Three quarters of the noise in quiet hours, or less"
}

pub data Promise { first_night: time.Date, goal: Goal, words: Text }

// How many nights have to count before a period is judged.
pub const needed_nights = 7

// A night as the comparison sees it.
data Reading { night: Int, tally: Tally, is_since: Bool, counts: Bool }

// `times` are the noisy times of the night's weekday.
fn Reading.of(night: Night, promise: Promise, times: [Int]) -> Reading {
  claim result.night == night.number and result.tally == night.tally
  claim result.is_since == (night.number >= promise.first_night.day_number())
  claim result.counts
    == (night.tally.heard * 5 >= night.tally.minutes * 4
      and (not result.is_since
        or times.count(time => night.was_heard_at(time)) * 5 >= times.size * 4))

  is_since = promise.applies_to(night)
  counts = night.tally.is_well_heard() and (not is_since or noisy_times.were_heard(times, night))
  Reading { night: night.number, tally: night.tally, is_since, counts }
}

pub data Period {
  nights: Int,
  disturbed: Int,
  counted: Int,

  // These two are minutes on the nights that count.
  heard: Int,
  noisy: Int,

  // Minutes of noise on all the nights.
  all_noisy: Int,
}

fn Period.of(readings: [Reading]) -> Period {
  spec counted = readings.filter(reading => reading.counts)
  claim result.counted == counted.size
  claim result.heard == counted.sum(reading => reading.tally.heard)
  claim result.noisy == counted.sum(reading => reading.tally.noisy)
  claim result.all_noisy == readings.sum(reading => reading.tally.noisy)

  counting = readings.filter(reading => reading.counts)
  Period {
    nights: readings.size,
    disturbed: readings.count(reading => reading.tally.noisy > 0),
    counted: counting.size,
    heard: counting.sum(reading => reading.tally.heard),
    noisy: counting.sum(reading => reading.tally.noisy),
    all_noisy: readings.sum(reading => reading.tally.noisy),
  }
}

// Spreads some minutes over the nights that count, or over one night if none does.
fn Period.average(self, minutes: Int) -> Average { Average { minutes, nights: max(1, @counted) } }

// One weekday's nights on each side of the promise. `number` is 0 for Monday.
pub data Weekday { number: Int, noisy_times: List<Int>, before: Period, since: Period }

fn Weekday.of(number: Int, times: [Int], readings: [Reading]) -> Weekday {
  own = readings.filter(reading => clock.weekday_of(reading.night) == number)
  Weekday {
    number,
    noisy_times: times,
    before: Period.of(own.filter(reading => not reading.is_since)),
    since: Period.of(own.filter(reading => reading.is_since)),
  }
}

// With nothing to compare it with, it's in neither side's figure.
pub fn Weekday.is_left_out(self) -> Bool { @before.counted == 0 }

pub fn Weekday.is_missed(self) -> Bool { not @noisy_times.is_empty() and @since.counted == 0 }

// A typical week on each side, as an average for each weekday.
fn typical_before(weekdays: [Weekday]) -> List<Average> {
  weekdays.map(day => day.before.average(day.before.noisy))
}

fn typical_since(weekdays: [Weekday]) -> List<Average> {
  weekdays.map(day => day.since.average(if day.is_left_out() { 0 } else { day.since.noisy }))
}

// The same, with the noise that those leave out put back.
fn most_before(weekdays: [Weekday]) -> List<Average> {
  weekdays.map(day => day.before.average(day.before.all_noisy))
}

fn most_since(weekdays: [Weekday]) -> List<Average> {
  weekdays.map(day => day.since.average(day.since.all_noisy))
}

pub type Verdict =
  | kept
  | broken
  | too_few_before
  | too_few_since
  // A weekday that has had noise has no night that counts since the promise.
  | missed_weekday
  // The answer turns on noise that's left out of the figures.
  | unclear

pub data Comparison {
  before: Period,
  since: Period,
  weekdays: List<Weekday>,
  weeks: List<Week>,
  verdict: Verdict,
}

// Minutes of noise in a typical week, or none if that's unknown.
pub fn Comparison.figure_before(self) -> Total? {
  if @before.counted == 0 { return none }
  Total.of(typical_before(@weekdays))
}

pub fn Comparison.figure_since(self) -> Total? {
  if @weekdays.any(day => day.is_missed()) { return none }
  if @weekdays.all(day => day.is_left_out() or day.since.counted == 0) { return none }
  Total.of(typical_since(@weekdays))
}

// The figure since, as a percentage of the figure before. It's rounded up, so that a near miss is
// never shown as a hit.
pub fn Comparison.percent_left(self) -> Int? {
  (try @figure_since()).percent_of(try @figure_before())
}

pub fn Promise.applies_to(self, night: Night) -> Bool { night.number >= @first_night.day_number() }

// Judges the promise on the nights of `dates`. `diary` has the rest of the nights too.
pub fn compare(diary: Survey, dates: Dates, promise: Promise) -> Comparison {
  known = nights_to_go_by(diary.nights, dates, promise)
  times = List.filled_by(7, weekday => noisy_times.find(known, weekday, diary.quiet_hours))
  readings = diary.nights
    .filter(night => dates.has(night.number))
    .map(night => Reading.of(night, promise, times[clock.weekday_of(night.number)]))
  Comparison.of(readings, times, promise)
}

// The noisy times come from every night before the promise, whichever dates are chosen. If all the
// noise is later and outside those dates, they come from that, or the dates could hide it.
fn nights_to_go_by(nights: [Night], dates: Dates, promise: Promise) -> List<Night> {
  is_seen = nights.any(
    night => night.tally.noisy > 0 and (dates.has(night.number) or not promise.applies_to(night))
  )

  nights.filter(night => not is_seen or not promise.applies_to(night))
}

// `times` has each weekday's noisy times.
fn Comparison.of(readings: [Reading], times: [List<Int>], promise: Promise) -> Comparison {
  claim result.before == Period.of(readings.filter(reading => not reading.is_since))
  claim result.since == Period.of(readings.filter(reading => reading.is_since))
  claim result.weekdays.size == 7
  claim every number, day in result.weekdays { day == Weekday.of(number, times[number], readings) }

  claim result.verdict == judge(result.before, result.since, result.weekdays, promise.goal)

  before = Period.of(readings.filter(reading => not reading.is_since))
  since = Period.of(readings.filter(reading => reading.is_since))
  weekdays = List.filled_by(7, number => Weekday.of(number, times[number], readings))
  verdict = judge(before, since, weekdays, promise.goal)
  Comparison { before, since, weekdays, weeks: weeks_of(readings, promise), verdict }
}

fn judge(before: Period, since: Period, weekdays: [Weekday], goal: Goal) -> Verdict {
  // Silence that nobody heard never earns the yard a pass.
  spec is_enough = since.counted >= 7
    and (goal == :stop or before.counted >= 7)
    and every day in weekdays { day.noisy_times.size == 0 or day.since.counted != 0 }
  claim if result == :kept { is_enough }

  // A promise to stop is broken by any noise at all, and by nothing else.
  claim if goal == :stop {
    (result == :broken) == (since.all_noisy > 0)
      and (result == :kept) == (is_enough and since.all_noisy <= 0)
  }

  // A cut is kept just when it's met with every minute since counted against the yard, and broken
  // just when it's missed even with every minute before counted in its favor.
  spec is_met =
    averages.is_within(most_since(weekdays), goal.percent_left, typical_before(weekdays))
  spec may_be_met =
    averages.is_within(typical_since(weekdays), goal.percent_left, most_before(weekdays))
  claim if goal != :stop {
    (result == :kept) == (is_enough and is_met)
      and (result == :broken) == (is_enough and not is_met and not may_be_met)
  }

  if goal == :stop and since.all_noisy > 0 { return :broken }
  if goal != :stop and before.counted < needed_nights { return :too_few_before }
  if since.counted < needed_nights { return :too_few_since }
  if weekdays.any(day => day.is_missed()) { return :missed_weekday }
  if goal == :stop { return :kept }

  if meets(goal, typical_before(weekdays), most_since(weekdays)) { return :kept }
  if meets(goal, most_before(weekdays), typical_since(weekdays)) { return :unclear }
  :broken
}

fn meets(goal: Goal, before: [Average], since: [Average]) -> Bool {
  claim result == averages.is_within(since, goal.percent_left, before)

  Total.of(since).is_within(goal.percent_left, Total.of(before))
}

pub data Week { key first_night: Int, period: Period }

pub fn Week.is_incomplete(self) -> Bool { @period.counted < 7 }

// Minutes of noise on all its nights. It's none if there was no noise and no night counts.
pub fn Week.noise(self) -> Int? {
  if @period.counted == 0 and @period.all_noisy == 0 { return none }
  @period.all_noisy
}

// The nights in sevens, lined up so that no week straddles the start of the promise.
fn weeks_of(readings: [Reading], promise: Promise) -> List<Week> {
  var weeks = Map<Int, List<Reading>>()
  for reading in readings {
    week = (reading.night - promise.first_night.day_number()).floor_div(7)
    weeks.get_or_insert(week, []).push(reading)
  }

  weeks.values().map(week => Week { first_night: week[0].night, period: Period.of(week) })
}
