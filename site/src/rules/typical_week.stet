// A typical week on each side of the promise, as an average for each weekday.
import ./averages { Average, adds_minutes, is_within, more_minutes_keep_order }
import ./periods { Period, Weekday }

// A weekday with no night that counts is taken to have one.
spec fn is_spread(average: Average, minutes: Int, period: Period) -> Bool {
  average.minutes == minutes
    and average.nights == if period.counted == 0 { 1 } else { period.counted }
}

fn spread(minutes: Int, period: Period) -> Average {
  Average { minutes, nights: max(1, period.counted) }
}

// These two make the figures. A weekday with no night that counts before adds to neither.
pub fn typical_before(weekdays: [Weekday]) -> List<Average> {
  claim result.size == weekdays.size
  claim every at, day in weekdays {
    is_spread(result[at], if day.before.counted == 0 { 0 } else { day.before.noisy }, day.before)
  }

  weekdays.map(day => spread(day.before.noisy, day.before))
}

pub fn typical_since(weekdays: [Weekday]) -> List<Average> {
  claim result.size == weekdays.size
  claim every at, day in weekdays {
    is_spread(result[at], if day.before.counted == 0 { 0 } else { day.since.noisy }, day.since)
  }

  weekdays.map(day => spread(if day.is_left_out() { 0 } else { day.since.noisy }, day.since))
}

// These two put back the noise that the figures leave out, and add no nights.
pub fn most_before(weekdays: [Weekday]) -> List<Average> {
  claim result.size == weekdays.size
  claim every at, day in weekdays { is_spread(result[at], day.before.all_noisy, day.before) }
  claim adds_minutes(typical_before(weekdays), result)

  weekdays.map(day => spread(day.before.all_noisy, day.before))
}

pub fn most_since(weekdays: [Weekday]) -> List<Average> {
  claim result.size == weekdays.size
  claim every at, day in weekdays { is_spread(result[at], day.since.all_noisy, day.since) }
  claim adds_minutes(typical_since(weekdays), result)

  weekdays.map(day => spread(day.since.all_noisy, day.since))
}

// These two also take the noisy times that nobody heard, on the nights that count, to have been
// noise.
pub fn worst_before(weekdays: [Weekday]) -> List<Average> {
  claim result.size == weekdays.size
  claim every at, day in weekdays {
    is_spread(result[at], day.before.all_noisy + day.before.unheard, day.before)
  }

  claim adds_minutes(typical_before(weekdays), result)
  claim adds_minutes(most_before(weekdays), result)

  weekdays.map(day => spread(day.before.all_noisy + day.before.unheard, day.before))
}

pub fn worst_since(weekdays: [Weekday]) -> List<Average> {
  claim result.size == weekdays.size
  claim every at, day in weekdays {
    is_spread(result[at], day.since.all_noisy + day.since.unheard, day.since)
  }

  claim adds_minutes(typical_since(weekdays), result)

  weekdays.map(day => spread(day.since.all_noisy + day.since.unheard, day.since))
}

// With less noise since or more before, a goal that's met stays met, so the tries never disagree.
pub proof fn tries_keep_order(weekdays: [Weekday], percent: Int, loudest: [Average]) {
  spec (before, since) = (typical_before(weekdays), typical_since(weekdays))
  spec most = most_before(weekdays)

  require percent >= 0, adds_minutes(most, loudest)

  claim if worst_since(weekdays) returns worst {
    if is_within(worst, percent, before) { is_within(since, percent, most) }
  }

  claim if is_within(most_since(weekdays), percent, before) { is_within(since, percent, most) }
  claim if is_within(since, percent, most) { is_within(since, percent, loudest) }

  if worst_since(weekdays) returns worst {
    more_minutes_keep_order(since, worst, percent, before, most)
  }
}
