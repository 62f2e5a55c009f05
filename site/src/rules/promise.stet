// Whether the yard has kept its promise. The measure is minutes of noise in a typical week, with
// each weekday averaged by itself, so that it doesn't matter which nights the neighbors were home.
import time
import ./averages { Average, Total }
import ./clock
import ./nights { Night }

pub table Goal   | percent_left: Int | label: Str {
  stop           | 0                 | "No noise in quiet hours"
  quarter        | 25                | "A quarter of the noise in quiet hours, or less"
  half           | 50                | "Half the noise in quiet hours, or less"
  three_quarters | 75                | "Three quarters of the noise in quiet hours, or less"
}

pub data Promise { first_night: time.Date, goal: Goal, words: Text }

// How many nights have to count before a period is judged.
pub const needed_nights = 7

pub data Period {
  nights: Int,
  disturbed: Int,
  counted: Int,

  // These two are minutes on the nights that count.
  heard: Int,
  noisy: Int,

  // Minutes of noise on all the nights.
  all_noisy: Int,
}

pub fn Period.of(nights: [Night]) -> Period {
  spec counted = nights.filter(night => night.tally.heard * 5 >= night.tally.minutes * 4)
  claim result.counted == counted.size
  claim result.heard == counted.sum(night => night.tally.heard)
  claim result.noisy == counted.sum(night => night.tally.noisy)
  claim result.all_noisy == nights.sum(night => night.tally.noisy)

  well_heard = nights.filter(night => night.tally.is_well_heard())
  Period {
    nights: nights.size,
    disturbed: nights.count(night => night.tally.noisy > 0),
    counted: well_heard.size,
    heard: well_heard.sum(night => night.tally.heard),
    noisy: well_heard.sum(night => night.tally.noisy),
    all_noisy: nights.sum(night => night.tally.noisy),
  }
}

// Spreads some minutes over the nights that count, or over one night if none does.
fn Period.average(self, minutes: Int) -> Average { Average { minutes, nights: max(1, @counted) } }

// One weekday's nights on each side of the promise. `number` is 0 for Monday.
pub data Weekday { number: Int, before: Period, since: Period }

// With nothing to compare it with, it's in neither side's figure.
pub fn Weekday.is_left_out(self) -> Bool { @before.counted == 0 }

pub fn Weekday.is_missed(self) -> Bool { @before.all_noisy > 0 and @since.counted == 0 }

// A typical week on each side, as an average for each weekday.
fn typical_before(weekdays: [Weekday]) -> List<Average> {
  weekdays.map(day => day.before.average(day.before.noisy))
}

fn typical_since(weekdays: [Weekday]) -> List<Average> {
  weekdays.map(day => day.since.average(if day.is_left_out() { 0 } else { day.since.noisy }))
}

// The same, with the noise that those leave out put back.
fn most_before(weekdays: [Weekday]) -> List<Average> {
  weekdays.map(day => day.before.average(day.before.all_noisy))
}

fn most_since(weekdays: [Weekday]) -> List<Average> {
  weekdays.map(day => day.since.average(day.since.all_noisy))
}

pub type Verdict =
  | kept
  | broken
  | too_few_before
  | too_few_since
  // A weekday that has had noise has no night that counts since the promise.
  | missed_weekday
  // The answer turns on noise that's left out of the figures.
  | unclear

pub data Comparison { before: Period, since: Period, weekdays: List<Weekday>, verdict: Verdict }

// Minutes of noise in a typical week, or none if that's unknown.
pub fn Comparison.figure_before(self) -> Total? {
  if @before.counted == 0 { return none }
  Total.of(typical_before(@weekdays))
}

pub fn Comparison.figure_since(self) -> Total? {
  if @weekdays.any(day => day.is_missed()) { return none }
  if @weekdays.all(day => day.is_left_out() or day.since.counted == 0) { return none }
  Total.of(typical_since(@weekdays))
}

// The figure since, as a percentage of the figure before. It's rounded up, so that a near miss is
// never shown as a hit.
pub fn Comparison.percent_left(self) -> Int? {
  (try @figure_since()).percent_of(try @figure_before())
}

pub fn Promise.applies_to(self, night: Night) -> Bool { night.number >= @first_night.day_number() }

pub fn compare(nights: [Night], promise: Promise) -> Comparison {
  spec before = nights.filter(night => night.number < promise.first_night.day_number())
  spec since = nights.filter(night => night.number >= promise.first_night.day_number())
  claim result.before == Period.of(before) and result.since == Period.of(since)
  claim result.weekdays.size == 7
  claim every number, day in result.weekdays {
    day.before == Period.of(before.filter(night => clock.weekday_of(night.number) == number))
      and day.since == Period.of(since.filter(night => clock.weekday_of(night.number) == number))
  }

  claim result.verdict == judge(result.before, result.since, result.weekdays, promise.goal)

  earlier = nights.filter(night => not promise.applies_to(night))
  later = nights.filter(night => promise.applies_to(night))
  weekdays = List.filled_by(7, number => Weekday {
    number,
    before: Period.of(earlier.filter(night => clock.weekday_of(night.number) == number)),
    since: Period.of(later.filter(night => clock.weekday_of(night.number) == number)),
  })

  (all_before, all_since) = (Period.of(earlier), Period.of(later))
  verdict = judge(all_before, all_since, weekdays, promise.goal)
  Comparison { before: all_before, since: all_since, weekdays, verdict }
}

fn judge(before: Period, since: Period, weekdays: [Weekday], goal: Goal) -> Verdict {
  // Silence that nobody heard never earns the yard a pass.
  spec is_enough = since.counted >= 7
    and (goal == :stop or before.counted >= 7)
    and every day in weekdays { day.before.all_noisy == 0 or day.since.counted != 0 }
  claim if result == :kept { is_enough }

  // A promise to stop is broken by any noise at all, and by nothing else.
  claim if goal == :stop {
    (result == :broken) == (since.all_noisy > 0)
      and (result == :kept) == (is_enough and since.all_noisy <= 0)
  }

  // A cut is kept just when it's met with every minute since counted against the yard, and broken
  // just when it's missed even with every minute before counted in its favor.
  spec is_met =
    averages.is_within(most_since(weekdays), goal.percent_left, typical_before(weekdays))
  spec may_be_met =
    averages.is_within(typical_since(weekdays), goal.percent_left, most_before(weekdays))
  claim if goal != :stop {
    (result == :kept) == (is_enough and is_met)
      and (result == :broken) == (is_enough and not is_met and not may_be_met)
  }

  if goal == :stop and since.all_noisy > 0 { return :broken }
  if goal != :stop and before.counted < needed_nights { return :too_few_before }
  if since.counted < needed_nights { return :too_few_since }
  if weekdays.any(day => day.is_missed()) { return :missed_weekday }
  if goal == :stop { return :kept }

  if meets(goal, typical_before(weekdays), most_since(weekdays)) { return :kept }
  if meets(goal, most_before(weekdays), typical_since(weekdays)) { return :unclear }
  :broken
}

fn meets(goal: Goal, before: [Average], since: [Average]) -> Bool {
  claim result == averages.is_within(since, goal.percent_left, before)

  Total.of(since).is_within(goal.percent_left, Total.of(before))
}

pub data Week { key first_night: Int, period: Period }

pub fn Week.is_incomplete(self) -> Bool { @period.counted < 7 }

// Minutes of noise on all its nights. It's none if there was no noise and no night counts.
pub fn Week.noise(self) -> Int? {
  if @period.counted == 0 and @period.all_noisy == 0 { return none }
  @period.all_noisy
}

// The nights in sevens, lined up so that no week straddles the start of the promise.
pub fn weeks_of(nights: [Night], promise: Promise) -> List<Week> {
  var weeks = Map<Int, List<Night>>()
  for night in nights {
    week = (night.number - promise.first_night.day_number()).floor_div(7)
    weeks.get_or_insert(week, []).push(night)
  }

  weeks.values().map(week => Week { first_night: week[0].number, period: Period.of(week) })
}
