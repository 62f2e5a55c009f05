// Which nights count for a promise, and their totals by side and by weekday.
import ./clock
import ./nights { Night, Tally, is_heard, needed_percent }

// A night as the comparison sees it. `unheard` is how many of its weekday's noisy times nobody
// heard.
pub data Reading { night: Int, tally: Tally, is_since: Bool, counts: Bool, unheard: Size }

// What decides whether a night counts. `first_night` and `weekdays` are the promise's. `times` has
// the noisy times of all seven weekdays, and a night since has to hear every one of its own if
// `needs_every_minute` is set.
pub data Terms {
  first_night: Int,
  weekdays: List<Int>,
  times: List<List<Int>>,
  needs_every_minute: Bool,
} where times.size == 7 and weekdays.all(number => 0 <= number < 7)

pub spec fn unheard_on(night: Night, terms: Terms) -> Int {
  terms.times[clock.weekday(night.number)].count(time => not is_heard(night, time))
}

pub spec fn does_count(night: Night, terms: Terms) -> Bool {
  spec own = terms.times[clock.weekday(night.number)]
  spec heard = own.count(time => is_heard(night, time))
  spec is_enough = if terms.needs_every_minute {
    heard == own.size
  } else {
    heard * 5 >= own.size * 4
  }

  night.tally.heard * 5 >= night.tally.minutes * 4
    and (night.number < terms.first_night or is_enough)
}

pub spec fn reads(reading: Reading, night: Night, terms: Terms) -> Bool {
  reading.night == night.number
    and reading.tally == night.tally
    and reading.is_since == (night.number >= terms.first_night)
    and reading.counts == does_count(night, terms)
    and reading.unheard == unheard_on(night, terms)
}

pub fn Reading.of(night: Night, terms: Terms) -> Reading {
  claim reads(result, night, terms)

  is_since = night.number >= terms.first_night
  own = terms.times[clock.weekday_of(night.number)]
  heard = own.count(time => night.was_heard_at(time))
  percent = if terms.needs_every_minute { 100 } else { needed_percent }
  counts = night.tally.is_well_heard() and (not is_since or heard * 100 >= own.size * percent)
  Reading { night: night.number, tally: night.tally, is_since, counts, unheard: own.size - heard }
}

pub type Period {
  pub readonly nights: Int,
  pub readonly disturbed: Int,
  pub readonly counted: Int,

  // These three are minutes on the nights that count. `unheard` is of their noisy times.
  pub readonly heard: Int,
  pub readonly noisy: Int,
  pub readonly unheard: Int,

  // Minutes of noise on all the nights.
  pub readonly all_noisy: Int,
}
  claim @counted >= 0 and 0 <= @noisy <= @all_noisy and (@counted > 0 or @noisy == 0)
  claim @unheard >= 0

// The period has the totals of just these readings.
pub spec fn adds_up(period: Period, readings: [Reading]) -> Bool {
  spec counted = readings.filter(reading => reading.counts)
  period.nights == readings.size
    and period.disturbed == readings.count(reading => reading.tally.noisy > 0)
    and period.counted == counted.size
    and period.heard == counted.sum(reading => reading.tally.heard)
    and period.noisy == counted.sum(reading => reading.tally.noisy)
    and period.unheard == counted.sum(reading => reading.unheard)
    and period.all_noisy == readings.sum(reading => reading.tally.noisy)
}

pub fn Period.of(readings: [Reading]) -> Period {
  claim adds_up(result, readings)
  claim (result.all_noisy == 0) == every reading in readings { reading.tally.noisy == 0 }

  counting = readings.filter(reading => reading.counts)
  Period {
    nights: readings.size,
    disturbed: readings.count(reading => reading.tally.noisy > 0),
    counted: counting.size,
    heard: counting.sum(reading => reading.tally.heard),
    noisy: counting.sum(reading => reading.tally.noisy),
    unheard: counting.sum(reading => reading.unheard),
    all_noisy: readings.sum(reading => reading.tally.noisy),
  }
}

// One weekday's nights on each side of the promise. `number` is 0 for Monday.
pub data Weekday { number: Int, noisy_times: List<Int>, before: Period, since: Period }

pub spec fn is_weekday(day: Weekday, number: Int, times: [Int], readings: [Reading]) -> Bool {
  spec own = readings.filter(reading => clock.weekday(reading.night) == number)
  day.number == number
    and day.noisy_times == times
    and adds_up(day.before, own.filter(reading => not reading.is_since))
    and adds_up(day.since, own.filter(reading => reading.is_since))
}

pub fn Weekday.of(number: Int, times: [Int], readings: [Reading]) -> Weekday {
  spec matching = readings.filter(reading => clock.weekday(reading.night) == number)
  claim is_weekday(result, number, times, readings)
  claim result.since.counted == 0 or any reading in readings {
    clock.weekday(reading.night) == number and reading.is_since and reading.counts
  }

  claim (result.since.all_noisy == 0) == every reading in readings {
    clock.weekday(reading.night) != number or not reading.is_since or reading.tally.noisy == 0
  }

  spec is_same = every reading in readings {
    clock.weekday(reading.night) != number or is_unchanged(reading, times.size)
  }

  claim if is_same { is_steady(result) }

  own = readings.filter(reading => clock.weekday_of(reading.night) == number)
  prove identical(own, matching)
  before = Period.of(own.filter(reading => not reading.is_since))
  since = Period.of(own.filter(reading => reading.is_since))
  prove every reading in own.filter(reading => reading.is_since) {
    readings.has(reading) and clock.weekday(reading.night) == number and reading.is_since
  }

  prove if is_same {
    0 <= before.noisy <= times.size * before.counted
      and since.all_noisy * 5 >= times.size * 4 * since.counted
  } by {
    sums_are_steady(own, times.size)
  }

  Weekday { number, noisy_times: times, before, since }
}

// With nothing to compare it with, it's in neither side's figure.
pub fn Weekday.is_left_out(self) -> Bool { @before.counted == 0 }

pub fn Weekday.is_unheard(self) -> Bool { @since.counted == 0 }

pub fn Weekday.is_missed(self) -> Bool { not @noisy_times.is_empty() and @is_unheard() }

// What an unchanged yard gives on a night whose weekday has this many noisy minutes.
pub spec fn is_unchanged(reading: Reading, minutes: Int) -> Bool {
  if reading.is_since {
    not reading.counts or reading.tally.noisy * 5 >= minutes * 4
  } else {
    reading.tally.noisy <= minutes
  }
}

// The same, added up over the weekday's nights.
pub spec fn is_steady(day: Weekday) -> Bool {
  spec minutes = day.noisy_times.size
  day.before.counted >= 0
    and day.since.counted >= 0
    and 0 <= day.before.noisy <= minutes * day.before.counted
    and day.since.all_noisy * 5 >= minutes * 4 * day.since.counted
}

proof fn sums_are_steady(readings: [Reading], minutes: Int) {
  require every reading in readings { is_unchanged(reading, minutes) }
  decreases readings.size

  spec before = readings.filter(reading => not reading.is_since).filter(reading => reading.counts)
  spec since = readings.filter(reading => reading.is_since)
  claim 0 <= before.sum(reading => reading.tally.noisy) <= minutes * before.size
  claim since.sum(reading => reading.tally.noisy) * 5
    >= minutes * 4 * since.filter(reading => reading.counts).size

  if readings.size > 0 { sums_are_steady(readings[..readings.size - 1], minutes) }
}

pub proof fn steady_is_most(day: Weekday) {
  require is_steady(day), day.noisy_times.size == 0 or day.since.counted != 0

  spec (before, since) = (max(1, day.before.counted), max(1, day.since.counted))
  claim day.since.all_noisy * before * 5 >= day.before.noisy * since * 4
}
