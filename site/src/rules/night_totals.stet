// What a comparison's totals mean in terms of the nights themselves. The code adds up readings, and
// the lemmas here show that it comes to the same.
import ./clock
import ./nights { Night }
import ./periods {
  Period, Reading, Terms, Weekday, adds_up, does_count, is_weekday, reads, unheard_on,
}

// The period has the totals of just these nights.
pub spec fn is_total_of(period: Period, nights: [Night], terms: Terms) -> Bool {
  spec counted = nights.filter(night => does_count(night, terms))
  period.nights == nights.size
    and period.disturbed == nights.count(night => night.tally.noisy > 0)
    and period.counted == counted.size
    and period.heard == counted.sum(night => night.tally.heard)
    and period.noisy == counted.sum(night => night.tally.noisy)
    and period.unheard == counted.sum(night => unheard_on(night, terms))
    and period.all_noisy == nights.sum(night => night.tally.noisy)
}

// The two periods have the totals of the nights before the promise and of those since.
pub spec fn are_sides_of(before: Period, since: Period, nights: [Night], terms: Terms) -> Bool {
  is_total_of(before, nights.filter(night => night.number < terms.first_night), terms)
    and is_total_of(since, nights.filter(night => night.number >= terms.first_night), terms)
}

// Each of the promise's weekdays has its own noisy times and the totals of its own nights.
pub spec fn are_weekdays_of(weekdays: [Weekday], nights: [Night], terms: Terms) -> Bool {
  weekdays.size == terms.weekdays.size and every at, day in weekdays {
    spec number = terms.weekdays[at]
    spec own = nights.filter(night => clock.weekday(night.number) == number)
    day.number == number
      and day.noisy_times == terms.times[number]
      and are_sides_of(day.before, day.since, own, terms)
  }
}

pub spec fn are_read(readings: [Reading], nights: [Night], terms: Terms) -> Bool {
  readings.size == nights.size and every at, night in nights { reads(readings[at], night, terms) }
}

// Picking among the readings is the same as picking among their nights.
pub proof fn picks_agree(
  readings: [Reading],
  nights: [Night],
  terms: Terms,
  picks_reading: fn(Reading) -> Bool,
  picks_night: fn(Night) -> Bool,
) {
  require are_read(readings, nights, terms)
  require every at, night in nights { picks_reading(readings[at]) == picks_night(night) }
  decreases nights.size
  claim are_read(readings.filter(picks_reading), nights.filter(picks_night), terms)

  if nights.size > 0 {
    spec last = nights.size - 1
    picks_agree(readings[..last], nights[..last], terms, picks_reading, picks_night)
  }
}

// And so is adding them up.
pub proof fn totals_agree(readings: [Reading], nights: [Night], terms: Terms) {
  require are_read(readings, nights, terms)
  decreases nights.size

  spec counting = readings.filter(reading => reading.counts)
  spec counted = nights.filter(night => does_count(night, terms))
  claim readings.count(reading => reading.tally.noisy > 0)
    == nights.count(night => night.tally.noisy > 0)
  claim readings.sum(reading => reading.tally.noisy) == nights.sum(night => night.tally.noisy)
  claim counting.size == counted.size
  claim counting.sum(reading => reading.tally.heard) == counted.sum(night => night.tally.heard)
  claim counting.sum(reading => reading.tally.noisy) == counted.sum(night => night.tally.noisy)
  claim counting.sum(reading => reading.unheard) == counted.sum(night => unheard_on(night, terms))

  if nights.size > 0 {
    totals_agree(readings[..nights.size - 1], nights[..nights.size - 1], terms)
  }
}

pub proof fn sides_agree(
  before: Period,
  since: Period,
  readings: [Reading],
  nights: [Night],
  terms: Terms,
) {
  require are_read(readings, nights, terms)
  require adds_up(before, readings.filter(reading => not reading.is_since))
  require adds_up(since, readings.filter(reading => reading.is_since))
  claim are_sides_of(before, since, nights, terms)

  picks_agree(
    readings,
    nights,
    terms,
    reading => not reading.is_since,
    night => night.number < terms.first_night,
  )
  picks_agree(
    readings,
    nights,
    terms,
    reading => reading.is_since,
    night => night.number >= terms.first_night,
  )
  totals_agree(
    readings.filter(reading => not reading.is_since),
    nights.filter(night => night.number < terms.first_night),
    terms,
  )
  totals_agree(
    readings.filter(reading => reading.is_since),
    nights.filter(night => night.number >= terms.first_night),
    terms,
  )
}

pub proof fn weekdays_agree(
  weekdays: [Weekday],
  readings: [Reading],
  nights: [Night],
  terms: Terms,
) {
  require are_read(readings, nights, terms), weekdays.size == terms.weekdays.size
  require every at, day in weekdays {
    is_weekday(day, terms.weekdays[at], terms.times[terms.weekdays[at]], readings)
  }

  claim are_weekdays_of(weekdays, nights, terms)

  prove every at, day in weekdays {
    spec number = terms.weekdays[at]
    are_sides_of(
      day.before,
      day.since,
      nights.filter(night => clock.weekday(night.number) == number),
      terms,
    )
  } by {
    spec number = terms.weekdays[at]
    picks_agree(
      readings,
      nights,
      terms,
      reading => clock.weekday(reading.night) == number,
      night => clock.weekday(night.number) == number,
    )
    sides_agree(
      day.before,
      day.since,
      readings.filter(reading => clock.weekday(reading.night) == number),
      nights.filter(night => clock.weekday(night.number) == number),
      terms,
    )
  }
}
