// A promise that's called kept would still be kept if the noisy times that were missed, on nights
// since that count, had all been noise.
import ./clock { Hours, noon_on }
import ./cover { Covered, is_tallied, was_reported }
import ./diary { Entry }
import ./night_totals { are_sides_of }
import ./nights { Night, is_heard, is_noisy, was_heard }
import ./noisy_times { are_times_in, has_same_noise, same_noise_same_times }
import ./periods { Period, Terms, does_count, unheard_on }
import ./promise { Comparison, Promise, compare }
import ./survey { Dates }
import ./typical_week { typical_before, worst_since }

spec fn is_judged_since(night: Night, dates: Dates, terms: Terms) -> Bool {
  dates.first <= night.number <= dates.last
    and night.number >= terms.first_night
    and does_count(night, terms)
}

spec fn was_missed(night: Night, time: Int, dates: Dates, terms: Terms) -> Bool {
  is_judged_since(night, dates, terms)
    and terms.times[clock.weekday(night.number)].has(time)
    and not is_heard(night, time)
}

// In what the promise covers, `filled` has what `entries` do, and also a report of each time that
// was missed. `all_dates` are the diary's, and `dates` are the same or a summary's.
pub proof fn never_earn_a_pass(
  entries: [Entry],
  filled: [Entry],
  quiet_hours: Hours,
  all_dates: Dates,
  now: Int,
  diary: Covered,
  worse: Covered,
  dates: Dates,
  promised: Promise,
  terms: Terms,
  found: Comparison,
  worst: Comparison,
) {
  spec hours = diary.hours
  spec kinds = promised.cover.kinds

  require identical(diary, Covered.of(entries, promised.cover, quiet_hours, all_dates, now))
  require identical(worse, Covered.of(filled, promised.cover, quiet_hours, all_dates, now))
  require identical(terms, promised.terms(diary, dates))
  require every night in diary.nights {
    every time in hours.start..hours.end {
      spec minute = noon_on(night.number) + time
      spec is_added = was_missed(night, time, dates, terms)
      was_reported(filled, kinds, minute) == (was_reported(entries, kinds, minute) or is_added)
        and was_heard(filled, minute) == (was_heard(entries, minute) or is_added)
    }
  }

  require identical(found, compare(diary, dates, promised)),
    identical(worst, compare(worse, dates, promised))

  claim if found.verdict == :kept { worst.verdict == :kept }

  prove every number in 0..7 { are_times_in(terms.times[number], hours) } by {
    noisy_times.times_are_in_hours(diary.nights, number, hours)
    noisy_times.times_are_in_hours(
      diary.nights.filter(night => night.number < terms.first_night),
      number,
      hours,
    )
  }

  prove worse.nights.size == diary.nights.size
  prove every at, night in diary.nights {
    is_filled_in(worse.nights[at], night, hours, dates, terms)
      and is_worse(worse.nights[at], night, dates, terms)
  } by {
    prove worse.nights[at].number == night.number

    // Both tallies are of their own minutes, so they differ by just those that were filled in.
    filling_in_adds_noise(worse.nights[at], night, hours, dates, terms)
  }

  if found.verdict == :kept {
    the_times_stand(diary, worse, dates, promised, terms, found)
    the_verdict_stands(diary, worse, dates, promised, terms, found, worst)
  }
}

// `worse` is the same night, but with noise reported at each time that was missed.
spec fn is_filled_in(worse: Night, night: Night, hours: Hours, dates: Dates, terms: Terms) -> Bool {
  worse.number == night.number
    and worse.is_over == night.is_over
    and every time in hours.start..hours.end {
      is_noisy(worse, time) == (is_noisy(night, time) or was_missed(night, time, dates, terms))
        and is_heard(worse, time)
          == (is_heard(night, time) or was_missed(night, time, dates, terms))
    }
}

// What that does to the numbers that the comparison goes by.
spec fn is_worse(worse: Night, night: Night, dates: Dates, terms: Terms) -> Bool {
  worse.number == night.number
    and worse.is_to_come() == night.is_to_come()
    and not (night.is_to_come() and does_count(night, terms))
    and does_count(worse, terms) == does_count(night, terms)
    and if is_judged_since(night, dates, terms) {
      worse.tally.noisy == night.tally.noisy + unheard_on(night, terms)
        and unheard_on(worse, terms) == 0
        and (not terms.needs_every_minute or unheard_on(night, terms) == 0)
    } else {
      worse.tally.noisy == night.tally.noisy
    }
}

proof fn filling_in_adds_noise(
  worse: Night,
  night: Night,
  hours: Hours,
  dates: Dates,
  terms: Terms,
) {
  require is_filled_in(worse, night, hours, dates, terms),
    is_tallied(worse, hours),
    is_tallied(night, hours)
  require are_times_in(terms.times[clock.weekday(night.number)], hours)
  claim is_worse(worse, night, dates, terms)

  spec minutes = range_list(hours.start, hours.end)
  spec times = terms.times[clock.weekday(night.number)]
  prove every time in times { hours.start <= time < hours.end }
  if is_judged_since(night, dates, terms) {
    counts_add_up(
      minutes,
      time => is_noisy(worse, time),
      time => is_noisy(night, time),
      time => times.has(time),
      time => not is_heard(night, time),
    )
    counts_add_up(
      minutes,
      time => is_heard(worse, time),
      time => is_heard(night, time),
      time => times.has(time),
      time => not is_heard(night, time),
    )
    prove every time in times { is_heard(worse, time) }
    prove times.count(time => is_heard(worse, time)) == times.size
  } else {
    count_same(minutes, time => is_noisy(worse, time), time => is_noisy(night, time))
    count_same(minutes, time => is_heard(worse, time), time => is_heard(night, time))
    count_same(times, time => is_heard(worse, time), time => is_heard(night, time))
  }
}

proof fn counts_add_up(
  times: [Int],
  all: fn(Int) -> Bool,
  known: fn(Int) -> Bool,
  picks: fn(Int) -> Bool,
  added: fn(Int) -> Bool,
) {
  require every time in times {
    all(time) == (known(time) or (picks(time) and added(time)))
      and not (known(time) and added(time))
  }

  decreases times.size
  claim times.count(all) == times.count(known) + times.filter(picks).count(added)

  if times.size > 0 {
    counts_add_up(times[..times.size - 1], all, known, picks, added)
  }
}

spec fn are_worse(worse: [Night], nights: [Night], dates: Dates, terms: Terms) -> Bool {
  worse.size == nights.size
    and every at, night in nights { is_worse(worse[at], night, dates, terms) }
}

proof fn picks_stay_worse(
  worse: [Night],
  nights: [Night],
  dates: Dates,
  terms: Terms,
  picks: fn(Night) -> Bool,
) {
  require are_worse(worse, nights, dates, terms),
    every at, night in nights { picks(worse[at]) == picks(night) }
  decreases nights.size
  claim are_worse(worse.filter(picks), nights.filter(picks), dates, terms)

  if nights.size > 0 {
    picks_stay_worse(worse[..nights.size - 1], nights[..nights.size - 1], dates, terms, picks)
  }
}

// The same nights count, and the minutes that were unheard are now noise.
spec fn are_sides_alike(
  before: Period,
  since: Period,
  worse_before: Period,
  worse_since: Period,
) -> Bool {
  worse_before.counted == before.counted
    and worse_before.noisy == before.noisy
    and worse_since.counted == since.counted
    and worse_since.all_noisy == since.all_noisy + since.unheard
    and worse_since.unheard == 0
}

proof fn totals_are_alike(
  worse: [Night],
  nights: [Night],
  dates: Dates,
  terms: Terms,
  before: Period,
  since: Period,
  worse_before: Period,
  worse_since: Period,
) {
  require are_worse(worse, nights, dates, terms),
    every night in nights { dates.first <= night.number <= dates.last }
  require are_sides_of(before, since, nights, terms),
    are_sides_of(worse_before, worse_since, worse, terms)
  claim are_sides_alike(before, since, worse_before, worse_since)
  claim not terms.needs_every_minute or since.unheard == 0

  picks_stay_worse(worse, nights, dates, terms, night => night.number < terms.first_night)
  picks_stay_worse(worse, nights, dates, terms, night => night.number >= terms.first_night)
  totals_before(
    worse.filter(night => night.number < terms.first_night),
    nights.filter(night => night.number < terms.first_night),
    dates,
    terms,
  )
  totals_since(
    worse.filter(night => night.number >= terms.first_night),
    nights.filter(night => night.number >= terms.first_night),
    dates,
    terms,
  )
}

proof fn totals_before(worse: [Night], nights: [Night], dates: Dates, terms: Terms) {
  require are_worse(worse, nights, dates, terms),
    every night in nights { night.number < terms.first_night }
  decreases nights.size

  spec counted = nights.filter(night => does_count(night, terms))
  spec worse_counted = worse.filter(night => does_count(night, terms))
  claim worse_counted.size == counted.size
  claim worse_counted.sum(night => night.tally.noisy) == counted.sum(night => night.tally.noisy)

  if nights.size > 0 {
    spec last = nights.size - 1
    prove is_worse(worse[last], nights[last], dates, terms)
    totals_before(worse[..last], nights[..last], dates, terms)
  }
}

proof fn totals_since(worse: [Night], nights: [Night], dates: Dates, terms: Terms) {
  require are_worse(worse, nights, dates, terms)
  require every night in nights {
    max(dates.first, terms.first_night) <= night.number <= dates.last
  }

  decreases nights.size

  spec counted = nights.filter(night => does_count(night, terms))
  spec worse_counted = worse.filter(night => does_count(night, terms))
  spec unheard = counted.sum(night => unheard_on(night, terms))
  claim worse_counted.size == counted.size
  claim worse.sum(night => night.tally.noisy) == nights.sum(night => night.tally.noisy) + unheard
  claim worse_counted.sum(night => unheard_on(night, terms)) == 0
  claim not terms.needs_every_minute or unheard == 0

  if nights.size > 0 {
    spec last = nights.size - 1
    prove is_worse(worse[last], nights[last], dates, terms)
    totals_since(worse[..last], nights[..last], dates, terms)
  }
}

// The noisy times come from nights before the promise, which haven't changed. They only come from
// later ones if there was no noise before, and then a promise is only kept if none was missed.
proof fn the_times_stand(
  diary: Covered,
  worse: Covered,
  dates: Dates,
  promised: Promise,
  terms: Terms,
  found: Comparison,
) {
  require identical(terms, promised.terms(diary, dates)),
    identical(found, compare(diary, dates, promised))
  require found.verdict == :kept, worse.hours == diary.hours, worse.weekdays == diary.weekdays
  require are_worse(worse.nights, diary.nights, dates, terms)
  require every at, night in diary.nights {
    is_filled_in(worse.nights[at], night, diary.hours, dates, terms)
  }

  claim if promised.terms(worse, dates) returns same { same == terms }

  spec hours = diary.hours
  spec first = terms.first_night
  spec is_hidden = every night in diary.nights {
    night.tally.noisy == 0
      or (night.number >= first and not (dates.first <= night.number <= dates.last))
  }

  if is_hidden {
    none_was_missed(diary, dates, promised, terms, found)
    prove every at, night in diary.nights { has_same_noise(worse.nights[at], night, hours) }
    prove every night in worse.nights {
      night.tally.noisy == 0
        or (night.number >= first and not (dates.first <= night.number <= dates.last))
    }

    same_noise_same_times(worse.nights, diary.nights, hours)
  } else {
    prove not every night in worse.nights {
      night.tally.noisy == 0
        or (night.number >= first and not (dates.first <= night.number <= dates.last))
    }

    prove every at, night in diary.nights {
      night.number >= first or has_same_noise(worse.nights[at], night, hours)
    }

    same_noise_same_times(
      worse.nights.filter(night => night.number < first),
      diary.nights.filter(night => night.number < first),
      hours,
    )
  }
}

proof fn none_was_missed(
  diary: Covered,
  dates: Dates,
  promised: Promise,
  terms: Terms,
  found: Comparison,
) {
  require identical(terms, promised.terms(diary, dates)),
    identical(found, compare(diary, dates, promised))
  require found.verdict == :kept
  require every night in diary.nights {
    night.number >= terms.first_night or night.tally.noisy == 0
  }

  claim every night in diary.nights {
    if is_judged_since(night, dates, terms) and not night.is_to_come() {
      unheard_on(night, terms) == 0
    }
  }

  if promised.goal != :stop {
    spec chosen = diary.nights.filter(
      night => dates.first <= night.number <= dates.last and not night.is_to_come()
    )
    prove every at, day in found.weekdays { day.before.noisy == 0 } by {
      spec number = terms.weekdays[at]
      zero_totals(
        day.before,
        day.since,
        chosen.filter(night => clock.weekday(night.number) == number),
        terms,
      )
    }

    prove every day in found.weekdays { day.since.unheard == 0 }
    prove every night in chosen {
      not is_judged_since(night, dates, terms) or unheard_on(night, terms) == 0
    } by {
      prove terms.weekdays.has(clock.weekday(night.number))
      if terms.weekdays.find(clock.weekday_of(night.number)) is some(at) {
        spec (number, day) = (terms.weekdays[at], found.weekdays[at])
        spec own = chosen.filter(one => clock.weekday(one.number) == number)
        prove day.since.unheard == 0
        prove own.has(night)
        zero_totals(day.before, day.since, own, terms)
      }
    }
  }
}

proof fn zero_totals(before: Period, since: Period, nights: [Night], terms: Terms) {
  require are_sides_of(before, since, nights, terms)
  claim if (every night in nights { night.number >= terms.first_night or night.tally.noisy == 0 }) {
    before.noisy == 0
  }

  claim if since.unheard == 0 {
    every night in nights {
      night.number < terms.first_night
        or not does_count(night, terms)
        or unheard_on(night, terms) == 0
    }
  }

  spec counted = nights
    .filter(night => night.number >= terms.first_night)
    .filter(night => does_count(night, terms))
  parts_of_zero(counted, night => unheard_on(night, terms))
}

proof fn parts_of_zero(nights: [Night], part: fn(Night) -> Int) {
  require every night in nights { part(night) >= 0 }
  claim nights.sum(part) != 0 or every night in nights { part(night) == 0 }
}

// With the same noisy times, the first try comes to just what it did.
proof fn the_verdict_stands(
  diary: Covered,
  worse: Covered,
  dates: Dates,
  promised: Promise,
  terms: Terms,
  found: Comparison,
  worst: Comparison,
) {
  require identical(terms, promised.terms(diary, dates)),
    identical(terms, promised.terms(worse, dates))
  require identical(found, compare(diary, dates, promised)),
    identical(worst, compare(worse, dates, promised))
  require are_worse(worse.nights, diary.nights, dates, terms), found.verdict == :kept
  claim worst.verdict == :kept

  spec chosen = diary.nights.filter(
    night => dates.first <= night.number <= dates.last and not night.is_to_come()
  )
  spec worse_chosen = worse.nights.filter(
    night => dates.first <= night.number <= dates.last and not night.is_to_come()
  )
  picks_stay_worse(
    worse.nights,
    diary.nights,
    dates,
    terms,
    night => dates.first <= night.number <= dates.last and not night.is_to_come(),
  )
  totals_are_alike(
    worse_chosen, chosen, dates, terms, found.before, found.since, worst.before, worst.since,
  )
  prove every at in 0..terms.weekdays.size {
    spec (day, worse_day) = (found.weekdays[at], worst.weekdays[at])
    are_sides_alike(day.before, day.since, worse_day.before, worse_day.since)
  } by {
    spec number = terms.weekdays[at]
    picks_stay_worse(
      worse_chosen,
      chosen,
      dates,
      terms,
      night => clock.weekday(night.number) == number,
    )
    totals_are_alike(
      worse_chosen.filter(night => clock.weekday(night.number) == number),
      chosen.filter(night => clock.weekday(night.number) == number),
      dates,
      terms,
      found.weekdays[at].before,
      found.weekdays[at].since,
      worst.weekdays[at].before,
      worst.weekdays[at].since,
    )
  }

  prove every day in found.weekdays { day.since.counted != 0 }
  prove every day in worst.weekdays { day.since.counted != 0 }
  prove worst.since.counted >= max(3, worst.weekdays.size)
  prove identical(typical_before(worst.weekdays), typical_before(found.weekdays))
  prove identical(worst_since(worst.weekdays), worst_since(found.weekdays))
}
