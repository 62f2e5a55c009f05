// What becomes of the totals if the noisy times that were missed, on one side's nights that count,
// are filled in with noise. missed_times.stet says what that does to a verdict.
import ./clock { Hours }
import ./cover { is_tallied }
import ./night_totals { are_sides_of, are_weekdays_of }
import ./nights { Night, is_heard, is_noisy }
import ./noisy_times { are_times_in }
import ./periods { Period, Terms, Weekday, does_count, unheard_on }
import ./survey { Dates }

pub type Side = before | since

spec fn is_on(night: Night, terms: Terms, side: Side) -> Bool {
  (night.number >= terms.first_night) == (side == :since)
}

pub spec fn counts_on(night: Night, dates: Dates, terms: Terms, side: Side) -> Bool {
  dates.first <= night.number <= dates.last
    and is_on(night, terms, side)
    and does_count(night, terms)
}

pub spec fn was_missed(night: Night, time: Int, dates: Dates, terms: Terms, side: Side) -> Bool {
  counts_on(night, dates, terms, side)
    and terms.times[clock.weekday(night.number)].has(time)
    and not is_heard(night, time)
}

// `louder` is the same night, but with noise reported at each time that was missed.
pub spec fn is_filled_in(
  louder: Night,
  night: Night,
  hours: Hours,
  dates: Dates,
  terms: Terms,
  side: Side,
) -> Bool {
  louder.number == night.number
    and louder.is_over == night.is_over
    and every time in hours.start..hours.end {
      spec is_added = was_missed(night, time, dates, terms, side)
      is_noisy(louder, time) == (is_noisy(night, time) or is_added)
        and is_heard(louder, time) == (is_heard(night, time) or is_added)
    }
}

// What that does to the numbers that the comparison goes by.
pub spec fn is_louder(louder: Night, night: Night, dates: Dates, terms: Terms, side: Side) -> Bool {
  louder.number == night.number
    and louder.is_to_come() == night.is_to_come()
    and not (night.is_to_come() and does_count(night, terms))
    and does_count(louder, terms) == does_count(night, terms)
    and if counts_on(night, dates, terms, side) {
      louder.tally.noisy == night.tally.noisy + unheard_on(night, terms)
        and unheard_on(louder, terms) == 0
        and (side == :before or not terms.needs_every_minute or unheard_on(night, terms) == 0)
    } else {
      louder.tally.noisy == night.tally.noisy
        and unheard_on(louder, terms) == unheard_on(night, terms)
    }
}

pub proof fn filling_in_adds_noise(
  louder: Night,
  night: Night,
  hours: Hours,
  dates: Dates,
  terms: Terms,
  side: Side,
) {
  require is_filled_in(louder, night, hours, dates, terms, side),
    is_tallied(louder, hours),
    is_tallied(night, hours)
  require are_times_in(terms.times[clock.weekday(night.number)], hours)
  claim is_louder(louder, night, dates, terms, side)

  spec minutes = range_list(hours.start, hours.end)
  spec times = terms.times[clock.weekday(night.number)]
  prove every time in times { hours.start <= time < hours.end }
  if counts_on(night, dates, terms, side) {
    counts_add_up(
      minutes,
      time => is_noisy(louder, time),
      time => is_noisy(night, time),
      time => times.has(time),
      time => not is_heard(night, time),
    )
    counts_add_up(
      minutes,
      time => is_heard(louder, time),
      time => is_heard(night, time),
      time => times.has(time),
      time => not is_heard(night, time),
    )
    prove every time in times { is_heard(louder, time) }
    prove times.count(time => is_heard(louder, time)) == times.size
  } else {
    count_same(minutes, time => is_noisy(louder, time), time => is_noisy(night, time))
    count_same(minutes, time => is_heard(louder, time), time => is_heard(night, time))
    count_same(times, time => is_heard(louder, time), time => is_heard(night, time))
  }
}

proof fn counts_add_up(
  times: [Int],
  all: fn(Int) -> Bool,
  known: fn(Int) -> Bool,
  picks: fn(Int) -> Bool,
  added: fn(Int) -> Bool,
) {
  require every time in times {
    all(time) == (known(time) or (picks(time) and added(time)))
      and not (known(time) and added(time))
  }

  decreases times.size
  claim times.count(all) == times.count(known) + times.filter(picks).count(added)

  if times.size > 0 {
    counts_add_up(times[..times.size - 1], all, known, picks, added)
  }
}

pub spec fn are_louder(
  louder: [Night],
  nights: [Night],
  dates: Dates,
  terms: Terms,
  side: Side,
) -> Bool {
  louder.size == nights.size
    and every at, night in nights { is_louder(louder[at], night, dates, terms, side) }
}

pub proof fn picks_stay_louder(
  louder: [Night],
  nights: [Night],
  dates: Dates,
  terms: Terms,
  side: Side,
  picks: fn(Night) -> Bool,
) {
  require are_louder(louder, nights, dates, terms, side),
    every at, night in nights { picks(louder[at]) == picks(night) }
  decreases nights.size
  claim are_louder(louder.filter(picks), nights.filter(picks), dates, terms, side)

  if nights.size > 0 {
    picks_stay_louder(
      louder[..nights.size - 1],
      nights[..nights.size - 1],
      dates,
      terms,
      side,
      picks,
    )
  }
}

// The same nights count, and on the side that's filled in, the minutes that were unheard are noise.
pub spec fn is_filled_total(louder: Period, period: Period, is_filled: Bool) -> Bool {
  spec added = if is_filled { period.unheard } else { 0 }
  louder.counted == period.counted
    and louder.noisy == period.noisy + added
    and louder.all_noisy == period.all_noisy + added
    and louder.unheard == period.unheard - added
}

pub spec fn are_filled_totals(
  before: Period,
  since: Period,
  louder_before: Period,
  louder_since: Period,
  side: Side,
) -> Bool {
  is_filled_total(louder_before, before, side == :before)
    and is_filled_total(louder_since, since, side == :since)
}

pub proof fn filling_in_adds_to_totals(
  louder: [Night],
  nights: [Night],
  dates: Dates,
  terms: Terms,
  side: Side,
  before: Period,
  since: Period,
  louder_before: Period,
  louder_since: Period,
) {
  require are_louder(louder, nights, dates, terms, side),
    every night in nights { dates.first <= night.number <= dates.last }
  require are_sides_of(before, since, nights, terms),
    are_sides_of(louder_before, louder_since, louder, terms)
  claim are_filled_totals(before, since, louder_before, louder_since, side)
  claim if side == :since and terms.needs_every_minute { since.unheard == 0 }

  picks_stay_louder(louder, nights, dates, terms, side, night => night.number < terms.first_night)
  picks_stay_louder(louder, nights, dates, terms, side, night => night.number >= terms.first_night)
  totals_of_a_side(
    louder.filter(night => night.number < terms.first_night),
    nights.filter(night => night.number < terms.first_night),
    dates,
    terms,
    side,
    side == :before,
  )
  totals_of_a_side(
    louder.filter(night => night.number >= terms.first_night),
    nights.filter(night => night.number >= terms.first_night),
    dates,
    terms,
    side,
    side == :since,
  )
}

proof fn totals_of_a_side(
  louder: [Night],
  nights: [Night],
  dates: Dates,
  terms: Terms,
  side: Side,
  is_filled: Bool,
) {
  require are_louder(louder, nights, dates, terms, side)
  require every night in nights {
    dates.first <= night.number <= dates.last and is_on(night, terms, side) == is_filled
  }

  decreases nights.size

  spec counted = nights.filter(night => does_count(night, terms))
  spec louder_counted = louder.filter(night => does_count(night, terms))
  spec unheard = counted.sum(night => unheard_on(night, terms))
  spec added = if is_filled { unheard } else { 0 }
  claim louder_counted.size == counted.size
  claim louder_counted.sum(night => night.tally.noisy)
    == counted.sum(night => night.tally.noisy) + added
  claim louder.sum(night => night.tally.noisy) == nights.sum(night => night.tally.noisy) + added
  claim louder_counted.sum(night => unheard_on(night, terms)) == unheard - added
  claim if side == :since and terms.needs_every_minute { added == 0 }

  if nights.size > 0 {
    spec last = nights.size - 1
    prove is_louder(louder[last], nights[last], dates, terms, side)
    totals_of_a_side(louder[..last], nights[..last], dates, terms, side, is_filled)
  }
}

pub proof fn filling_in_adds_to_weekdays(
  louder: [Night],
  nights: [Night],
  dates: Dates,
  terms: Terms,
  side: Side,
  days: [Weekday],
  louder_days: [Weekday],
) {
  require are_louder(louder, nights, dates, terms, side),
    every night in nights { dates.first <= night.number <= dates.last }
  require are_weekdays_of(days, nights, terms), are_weekdays_of(louder_days, louder, terms)
  claim every at in 0..terms.weekdays.size {
    are_filled_totals(
      days[at].before,
      days[at].since,
      louder_days[at].before,
      louder_days[at].since,
      side,
    )
  } by {
    spec number = terms.weekdays[at]
    picks_stay_louder(
      louder,
      nights,
      dates,
      terms,
      side,
      night => clock.weekday(night.number) == number,
    )
    filling_in_adds_to_totals(
      louder.filter(night => clock.weekday(night.number) == number),
      nights.filter(night => clock.weekday(night.number) == number),
      dates,
      terms,
      side,
      days[at].before,
      days[at].since,
      louder_days[at].before,
      louder_days[at].since,
    )
  }
}
