// How the noise has changed, as the page puts it beside the verdict.
import ./averages { Average, is_within, top_of }
import ./cover { Covered }
import ./promise { Comparison, Promise, compare, is_known_since }
import ./survey { Dates }
import ./typical_week { first_try, second_try_as_heard, typical_before, typical_since }

pub type Change =
  | down(percent: Int)
  | same
  | up(percent: Int)
  // These two had no noise in a typical week before, so there's no percentage.
  | still_none
  | begun
  | unknown

pub fn change_in(found: Comparison) -> Change {
  spec before = typical_before(found.weekdays)
  spec since = typical_since(found.weekdays)
  spec is_known = found.before.counted > 0 and is_known_since(found)
  claim (result == :unknown) == not is_known
  claim (result == :still_none) == (is_known and top_of(before) == 0 and top_of(since) == 0)
  claim (result == :begun) == (is_known and top_of(before) == 0 and top_of(since) > 0)
  claim match result {
    :down(percent) => percent > 0 and is_rounded_up(since, 100 - percent, before)
    :same => is_rounded_up(since, 100, before)
    :up(percent) => percent > 0 and is_rounded_up(since, 100 + percent, before)
    else => true
  }

  match found.percent_left() {
    some(100) => :same
    some(left) if left < 100 => :down(100 - left)
    some(left) => :up(left - 100)
    none => match (found.figure_before(), found.figure_since()) {
      (some(_), some(total)) => if total.is_zero() { :still_none } else { :begun }
      else => :unknown
    }
  }
}

// Whether `percent` is the least whole percentage of `whole` that `part` is within.
spec fn is_rounded_up(part: [Average], percent: Int, whole: [Average]) -> Bool {
  every goal: Int { (percent <= goal) == is_within(part, goal, whole) }
}

// The change that's shown never contradicts the verdict on a promised cut. One that's not kept is
// shown as falling short, however near the miss, and one that's kept is never shown so.
pub proof fn a_miss_is_never_shown_as_a_hit(
  diary: Covered,
  dates: Dates,
  promised: Promise,
  found: Comparison,
  shown: Change,
) {
  require promised.goal != :stop
  require identical(found, compare(diary, dates, promised)), shown == change_in(found)

  spec cut = 100 - promised.goal.percent_left
  claim if found.verdict == :broken {
    match shown {
      :down(percent) => percent < cut
      :same | :up(_) | :begun => true
      :still_none | :unknown => false
    }
  }

  claim if found.verdict == :kept {
    match shown {
      :down(percent) => percent >= cut
      :same | :up(_) | :begun => false
      :still_none | :unknown => true
    }
  }

  spec days = found.weekdays
  spec (before, since) = (typical_before(days), typical_since(days))
  averages.more_minutes_keep_order(
    since,
    first_try(days),
    promised.goal.percent_left,
    before,
    second_try_as_heard(days),
  )
  prove if found.verdict == :kept { is_within(since, promised.goal.percent_left, before) }
  prove if found.verdict == :broken { not is_within(since, promised.goal.percent_left, before) }
  prove if found.verdict == :broken { top_of(since) > 0 }
  prove if found.verdict == :broken {
    any at in 0..days.size { since[at].minutes > 0 }
  }

  prove every at, day in days {
    since[at].minutes == 0 or (day.before.counted > 0 and day.since.counted > 0)
  }

  prove if found.verdict == :broken { found.before.counted > 0 and is_known_since(found) }
  prove if found.verdict == :kept and top_of(before) == 0 { top_of(since) == 0 }
}
