// The large figures before and since a promise, in whole minutes of the noise that it covers.
import ./averages { Average, Total, bottom_of, top_of }
import ./cover { Covered }
import ./promise { Comparison, Goal, Promise, compare, is_known_since }
import ./survey { Dates }
import ./typical_week { typical_before, typical_since }

pub type Figure = in_a_week(minutes: Int) | in_all(minutes: Int) | unknown

// It's within half a minute of the averages' sum, and a half goes up.
spec fn is_nearest(minutes: Int, averages: [Average]) -> Bool {
  spec bottom = bottom_of(averages)
  0 - bottom < 2 * (minutes * bottom - top_of(averages)) <= bottom
}

fn weekly(total: Total?) -> Figure {
  if total is some(known) { :in_a_week(known.nearest()) } else { :unknown }
}

pub fn shown_before(found: Comparison) -> Figure {
  claim match result {
    :in_a_week(minutes) =>
      found.before.counted != 0 and is_nearest(minutes, typical_before(found.weekdays))
    :in_all(_) => false
    :unknown => found.before.counted == 0
  }

  weekly(found.figure_before())
}

// Any noise breaks a promise of no noise, even what a typical week leaves out or rounds away. Then
// the verdict's total is shown instead.
pub fn shown_since(found: Comparison, goal: Goal) -> Figure {
  spec week = typical_since(found.weekdays)
  spec reads_zero = is_known_since(found) and is_nearest(0, week)
  spec leaves_one_out = any day in found.weekdays { day.before.counted == 0 }
  claim (result is :in_all(_))
    == (goal == :stop and found.verdict == :broken and (reads_zero or leaves_one_out))
  claim match result {
    :in_a_week(minutes) => is_known_since(found) and is_nearest(minutes, week)
    :in_all(minutes) => minutes == found.since.all_noisy
    :unknown => not is_known_since(found)
  }

  typical = weekly(found.figure_since())
  may_hide_noise = typical == :in_a_week(0) or found.weekdays.any(day => day.is_left_out())
  if goal == :stop and found.verdict == :broken and may_hide_noise {
    return :in_all(found.since.all_noisy)
  }

  typical
}

// A yard that broke a promise of no noise is never handed a 0 to quote.
pub proof fn a_breach_never_reads_as_zero(
  diary: Covered,
  dates: Dates,
  promised: Promise,
  found: Comparison,
  shown: Figure,
) {
  require identical(found, compare(diary, dates, promised)),
    shown == shown_since(found, promised.goal)

  claim if promised.goal == :stop and found.verdict == :broken {
    match shown {
      :in_a_week(minutes) | :in_all(minutes) => minutes > 0
      :unknown => true
    }
  }
}
