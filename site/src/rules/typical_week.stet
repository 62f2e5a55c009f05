// A typical week on each side of the promise, as an average for each weekday.
import ./averages { Average, adds_minutes, is_within, more_minutes_keep_order }
import ./periods { Period, Weekday }

// A weekday with no night that counts is taken to have one.
spec fn is_spread(average: Average, minutes: Int, period: Period) -> Bool {
  average.minutes == minutes
    and average.nights == if period.counted == 0 { 1 } else { period.counted }
}

fn spread(minutes: Int, period: Period) -> Average {
  Average { minutes, nights: max(1, period.counted) }
}

// These two make the figures. A weekday with no night that counts before adds to neither.
pub fn typical_before(weekdays: [Weekday]) -> List<Average> {
  claim result.size == weekdays.size
  claim every at, day in weekdays {
    is_spread(result[at], if day.before.counted == 0 { 0 } else { day.before.noisy }, day.before)
  }

  weekdays.map(day => spread(day.before.noisy, day.before))
}

pub fn typical_since(weekdays: [Weekday]) -> List<Average> {
  claim result.size == weekdays.size
  claim every at, day in weekdays {
    is_spread(result[at], if day.before.counted == 0 { 0 } else { day.since.noisy }, day.since)
  }

  weekdays.map(day => spread(if day.is_left_out() { 0 } else { day.since.noisy }, day.since))
}

// The first try takes the place of the figure since, with every doubt counted against the yard. As
// heard, it puts back the noise since that the figure leaves out, and adds no nights.
pub fn first_try_as_heard(weekdays: [Weekday]) -> List<Average> {
  claim result.size == weekdays.size
  claim every at, day in weekdays { is_spread(result[at], day.since.all_noisy, day.since) }
  claim adds_minutes(typical_since(weekdays), result)

  weekdays.map(day => spread(day.since.all_noisy, day.since))
}

// In full, it also takes the noisy times that nobody heard, on the nights that count, to have been
// noise.
pub fn first_try(weekdays: [Weekday]) -> List<Average> {
  claim result.size == weekdays.size
  claim every at, day in weekdays {
    is_spread(result[at], day.since.all_noisy + day.since.unheard, day.since)
  }

  claim adds_minutes(typical_since(weekdays), result)

  weekdays.map(day => spread(day.since.all_noisy + day.since.unheard, day.since))
}

// The second try does the same to the figure before, which counts every doubt in the yard's favor.
pub fn second_try_as_heard(weekdays: [Weekday]) -> List<Average> {
  claim result.size == weekdays.size
  claim every at, day in weekdays { is_spread(result[at], day.before.all_noisy, day.before) }
  claim adds_minutes(typical_before(weekdays), result)

  weekdays.map(day => spread(day.before.all_noisy, day.before))
}

pub fn second_try(weekdays: [Weekday]) -> List<Average> {
  claim result.size == weekdays.size
  claim every at, day in weekdays {
    is_spread(result[at], day.before.all_noisy + day.before.unheard, day.before)
  }

  claim adds_minutes(typical_before(weekdays), result)
  claim adds_minutes(second_try_as_heard(weekdays), result)

  weekdays.map(day => spread(day.before.all_noisy + day.before.unheard, day.before))
}

// With less noise since or more before, a goal that's met stays met, so the tries never disagree.
// `second` is the second try in full.
pub proof fn tries_keep_order(weekdays: [Weekday], percent: Int, second: [Average]) {
  spec (before, since) = (typical_before(weekdays), typical_since(weekdays))
  spec second_as_heard = second_try_as_heard(weekdays)

  require percent >= 0, adds_minutes(second_as_heard, second)

  claim if first_try(weekdays) returns first {
    if is_within(first, percent, before) { is_within(since, percent, second_as_heard) }
  }

  claim if is_within(first_try_as_heard(weekdays), percent, before) {
    is_within(since, percent, second_as_heard)
  }

  claim if is_within(since, percent, second_as_heard) { is_within(since, percent, second) }

  if first_try(weekdays) returns first {
    more_minutes_keep_order(since, first, percent, before, second_as_heard)
  }
}
