// Whether the yard has kept its promise. The measure is minutes of noise for each hour that someone
// listened, so that listening less can't pass for an improvement.
import time
import ./clock
import ./nights { Night }

pub table Goal   | percent_left: Int | label: Str {
  stop           | 0                 | "No noise in quiet hours"
  quarter        | 25                | "A quarter of the noise in quiet hours, or less"
  half           | 50                | "Half the noise in quiet hours, or less"
  three_quarters | 75                | "Three quarters of the noise in quiet hours, or less"
}

pub data Promise { first_night: time.Date, goal: Goal, words: Text }

// How many well-heard nights it takes before a period is judged.
pub const needed_nights = 7

pub data Period {
  nights: Int,
  disturbed: Int,
  well_heard: Int,

  // These two are minutes on the well-heard nights. Someone who reports noise but never says that
  // they were home would otherwise make every minute that they listened look noisy.
  heard: Int,
  noisy: Int,

  // Minutes of noise on all the nights.
  all_noisy: Int,
}

pub fn Period.of(nights: [Night]) -> Period {
  spec counted = nights.filter(night => night.tally.heard * 5 >= night.tally.minutes * 4)
  claim result.well_heard == counted.size
  claim result.heard == counted.sum(night => night.tally.heard)
  claim result.noisy == counted.sum(night => night.tally.noisy)
  claim result.all_noisy == nights.sum(night => night.tally.noisy)

  well_heard = nights.filter(night => night.tally.is_well_heard())
  Period {
    nights: nights.size,
    disturbed: nights.count(night => night.tally.noisy > 0),
    well_heard: well_heard.size,
    heard: well_heard.sum(night => night.tally.heard),
    noisy: well_heard.sum(night => night.tally.noisy),
    all_noisy: nights.sum(night => night.tally.noisy),
  }
}

// Minutes of noise for each hour listened.
pub fn Period.rate(self) -> F64? {
  if @heard == 0 { return none }
  F64(@noisy) * 60.0 / F64(@heard)
}

pub type Verdict =
  | kept
  | broken
  | too_few_before
  | too_few_since
  // This weekday was noisy before the promise, and hasn't been well heard since.
  | missed_weekday(Int)
  // The answer turns on noise from nights that weren't well heard.
  | unclear

pub data Comparison { before: Period, since: Period, verdict: Verdict }

// The rate since, as a percentage of the rate before. It's rounded up, so that a near miss is never
// shown as a hit.
pub fn Comparison.percent_left(self) -> Int? {
  if @before.noisy == 0 or @since.heard == 0 { return none }
  (@since.noisy * @before.heard * 100).ceil_div(@before.noisy * @since.heard)
}

pub fn Promise.applies_to(self, night: Night) -> Bool { night.number >= @first_night.day_number() }

pub fn compare(nights: [Night], promise: Promise) -> Comparison {
  spec before = nights.filter(night => night.number < promise.first_night.day_number())
  spec since = nights.filter(night => night.number >= promise.first_night.day_number())
  claim result.before == Period.of(before) and result.since == Period.of(since)
  claim result.verdict == judge(before, since, promise.goal)

  earlier = nights.filter(night => not promise.applies_to(night))
  later = nights.filter(night => promise.applies_to(night))
  verdict = judge(earlier, later, promise.goal)
  Comparison { before: Period.of(earlier), since: Period.of(later), verdict }
}

fn judge(earlier: [Night], later: [Night], goal: Goal) -> Verdict {
  // Silence that nobody heard never earns the yard a pass.
  claim if result == :kept {
    Period.of(later).well_heard >= 7
      and (goal == :stop or Period.of(earlier).well_heard >= 7)
      and every weekday in 0..7 { not was_missed(weekday, earlier, later) }
  }

  // Nor does leaving out a noisy night, however little of it was heard.
  claim if result == :kept {
    later.sum(night => night.tally.noisy) * Period.of(earlier).heard * 100
      <= Period.of(earlier).noisy * Period.of(later).heard * goal.percent_left
  }

  // The yard does get its pass, once there's enough to go on and the noise has fallen far enough.
  claim if (goal == :stop or Period.of(earlier).well_heard >= 7)
      and Period.of(later).well_heard >= 7
      and (every weekday in 0..7 { not was_missed(weekday, earlier, later) })
      and (goal != :stop or Period.of(later).all_noisy == 0)
      and Period.of(later).all_noisy * Period.of(earlier).heard * 100
        <= Period.of(earlier).noisy * Period.of(later).heard * goal.percent_left {
    result == :kept
  }

  // A promise to stop is broken by any noise at all, and by nothing else.
  claim if goal == :stop {
    (result == :broken) == (later.sum(night => night.tally.noisy) > 0)
  }

  // A promise of less is only called broken if the well-heard nights show it.
  claim if result == :broken and goal != :stop {
    Period.of(later).noisy * Period.of(earlier).heard * 100
      > earlier.sum(night => night.tally.noisy) * Period.of(later).heard * goal.percent_left
  }

  (before, since) = (Period.of(earlier), Period.of(later))
  if goal == :stop and since.all_noisy > 0 { return :broken }
  if goal != :stop and before.well_heard < needed_nights { return :too_few_before }
  if since.well_heard < needed_nights { return :too_few_since }
  for weekday in 0..7 {
    if was_missed(weekday, earlier, later) { return :missed_weekday(weekday) }
  }

  if goal == :stop { return :kept }

  // Noise on thinly heard nights is first counted against the yard, and then in its favor.
  if meets(goal, (before.noisy, before.heard), (since.all_noisy, since.heard)) { return :kept }
  if meets(goal, (before.all_noisy, before.heard), (since.noisy, since.heard)) { return :unclear }
  :broken
}

// Compares two rates without rounding. Each is the minutes that were noisy and that were heard.
fn meets(goal: Goal, before: (Int, Int), since: (Int, Int)) -> Bool {
  since.0 * before.1 * 100 <= before.0 * since.1 * goal.percent_left
}

fn was_missed(weekday: Int, earlier: [Night], later: [Night]) -> Bool {
  earlier.any(night => clock.weekday_of(night.number) == weekday and night.tally.noisy > 0)
    and not later.any(
      night => clock.weekday_of(night.number) == weekday and night.tally.is_well_heard()
    )
}

pub data Week { key first_night: Int, period: Period }

// The nights in sevens, lined up so that no week straddles the start of the promise.
pub fn weeks_of(nights: [Night], promise: Promise) -> List<Week> {
  var weeks = Map<Int, List<Night>>()
  for night in nights {
    week = (night.number - promise.first_night.day_number()).floor_div(7)
    weeks.get_or_insert(week, []).push(night)
  }

  weeks.values().map(week => Week { first_night: week[0].number, period: Period.of(week) })
}
