// A promise that's called kept would still be kept if the noisy times that were missed, on nights
// since that count, had all been noise.
import ./clock { Hours, noon_on }
import ./cover { Covered, is_tallied, was_reported }
import ./diary { Entry }
import ./filling_in {
  are_louder, filling_in_adds_noise, is_filled_in, counts_on, is_louder, picks_stay_louder,
  filling_in_adds_to_totals, was_missed, filling_in_adds_to_weekdays,
}
import ./night_totals { are_sides_of }
import ./nights { Night, is_heard, is_noisy, was_heard }
import ./noisy_times { are_times_in, has_same_noise, same_noise_same_times }
import ./periods { Period, Terms, does_count, unheard_on }
import ./promise { Comparison, Promise, compare }
import ./survey { Dates, has_come_within, nights_to_judge }
import ./typical_week { typical_before, first_try }

// In what the promise covers, `filled` has what `entries` do, and also a report of each time that
// was missed. `all_dates` are the diary's, and `dates` are the same or a summary's.
pub proof fn never_earn_a_pass(
  entries: [Entry],
  filled: [Entry],
  quiet_hours: Hours,
  all_dates: Dates,
  now: Int,
  diary: Covered,
  louder: Covered,
  dates: Dates,
  promised: Promise,
  terms: Terms,
  found: Comparison,
  worst: Comparison,
) {
  spec hours = diary.hours
  spec kinds = promised.cover.kinds

  require identical(diary, Covered.of(entries, promised.cover, quiet_hours, all_dates, now))
  require identical(louder, Covered.of(filled, promised.cover, quiet_hours, all_dates, now))
  require identical(terms, promised.terms(diary, dates))
  require every night in diary.nights {
    every time in hours.start..hours.end {
      spec minute = noon_on(night.number) + time
      spec is_added = was_missed(night, time, dates, terms, :since)
      was_reported(filled, kinds, minute) == (was_reported(entries, kinds, minute) or is_added)
        and was_heard(filled, minute) == (was_heard(entries, minute) or is_added)
    }
  }

  require identical(found, compare(diary, dates, promised)),
    identical(worst, compare(louder, dates, promised))

  claim if found.verdict == :kept { worst.verdict == :kept }

  prove every number in 0..7 { are_times_in(terms.times[number], hours) } by {
    noisy_times.times_are_in_hours(diary.nights, number, hours)
    noisy_times.times_are_in_hours(
      diary.nights.filter(night => night.number < terms.first_night),
      number,
      hours,
    )
  }

  prove louder.nights.size == diary.nights.size
  prove every at, night in diary.nights {
    is_filled_in(louder.nights[at], night, hours, dates, terms, :since)
      and is_louder(louder.nights[at], night, dates, terms, :since)
  } by {
    prove louder.nights[at].number == night.number

    // Both tallies are of their own minutes, so they differ by just those that were filled in.
    filling_in_adds_noise(louder.nights[at], night, hours, dates, terms, :since)
  }

  if found.verdict == :kept {
    the_times_stand(diary, louder, dates, promised, terms, found)
    the_verdict_stands(diary, louder, dates, promised, terms, found, worst)
  }
}

// The noisy times come from nights before the promise, which haven't changed. They only come from
// later ones if there was no noise before, and then a promise is only kept if none was missed.
proof fn the_times_stand(
  diary: Covered,
  louder: Covered,
  dates: Dates,
  promised: Promise,
  terms: Terms,
  found: Comparison,
) {
  require identical(terms, promised.terms(diary, dates)),
    identical(found, compare(diary, dates, promised))
  require found.verdict == :kept, louder.hours == diary.hours, louder.weekdays == diary.weekdays
  require are_louder(louder.nights, diary.nights, dates, terms, :since)
  require every at, night in diary.nights {
    is_filled_in(louder.nights[at], night, diary.hours, dates, terms, :since)
  }

  claim if promised.terms(louder, dates) returns same { same == terms }

  spec hours = diary.hours
  spec first = terms.first_night
  spec is_hidden = every night in diary.nights {
    night.tally.noisy == 0
      or (night.number >= first and not (dates.first <= night.number <= dates.last))
  }

  if is_hidden {
    none_was_missed(diary, dates, promised, terms, found)
    prove every at, night in diary.nights { has_same_noise(louder.nights[at], night, hours) }
    prove every night in louder.nights {
      night.tally.noisy == 0
        or (night.number >= first and not (dates.first <= night.number <= dates.last))
    }

    same_noise_same_times(louder.nights, diary.nights, hours)
  } else {
    prove not every night in louder.nights {
      night.tally.noisy == 0
        or (night.number >= first and not (dates.first <= night.number <= dates.last))
    }

    prove every at, night in diary.nights {
      night.number >= first or has_same_noise(louder.nights[at], night, hours)
    }

    same_noise_same_times(
      louder.nights.filter(night => night.number < first),
      diary.nights.filter(night => night.number < first),
      hours,
    )
  }
}

proof fn none_was_missed(
  diary: Covered,
  dates: Dates,
  promised: Promise,
  terms: Terms,
  found: Comparison,
) {
  require identical(terms, promised.terms(diary, dates)),
    identical(found, compare(diary, dates, promised))
  require found.verdict == :kept
  require every night in diary.nights {
    night.number >= terms.first_night or night.tally.noisy == 0
  }

  claim every night in diary.nights {
    if counts_on(night, dates, terms, :since) and not night.is_to_come() {
      unheard_on(night, terms) == 0
    }
  }

  if promised.goal != :stop {
    spec chosen = nights_to_judge(diary.nights, dates)
    prove every at, day in found.weekdays { day.before.noisy == 0 } by {
      spec number = terms.weekdays[at]
      zero_totals(
        day.before,
        day.since,
        chosen.filter(night => clock.weekday(night.number) == number),
        terms,
      )
    }

    prove every day in found.weekdays { day.since.unheard == 0 }
    prove every night in chosen {
      not counts_on(night, dates, terms, :since) or unheard_on(night, terms) == 0
    } by {
      prove terms.weekdays.has(clock.weekday(night.number))
      if terms.weekdays.find(clock.weekday_of(night.number)) is some(at) {
        spec (number, day) = (terms.weekdays[at], found.weekdays[at])
        spec own = chosen.filter(one => clock.weekday(one.number) == number)
        prove day.since.unheard == 0
        prove own.has(night)
        zero_totals(day.before, day.since, own, terms)
      }
    }
  }
}

proof fn zero_totals(before: Period, since: Period, nights: [Night], terms: Terms) {
  require are_sides_of(before, since, nights, terms)
  claim if (every night in nights { night.number >= terms.first_night or night.tally.noisy == 0 }) {
    before.noisy == 0
  }

  claim if since.unheard == 0 {
    every night in nights {
      night.number < terms.first_night
        or not does_count(night, terms)
        or unheard_on(night, terms) == 0
    }
  }

  spec counted = nights
    .filter(night => night.number >= terms.first_night)
    .filter(night => does_count(night, terms))
  parts_of_zero(counted, night => unheard_on(night, terms))
}

proof fn parts_of_zero(nights: [Night], part: fn(Night) -> Int) {
  require every night in nights { part(night) >= 0 }
  claim nights.sum(part) != 0 or every night in nights { part(night) == 0 }
}

// With the same noisy times, the first try comes to just what it did.
proof fn the_verdict_stands(
  diary: Covered,
  louder: Covered,
  dates: Dates,
  promised: Promise,
  terms: Terms,
  found: Comparison,
  worst: Comparison,
) {
  require identical(terms, promised.terms(diary, dates)),
    identical(terms, promised.terms(louder, dates))
  require identical(found, compare(diary, dates, promised)),
    identical(worst, compare(louder, dates, promised))
  require are_louder(louder.nights, diary.nights, dates, terms, :since), found.verdict == :kept
  claim worst.verdict == :kept

  spec chosen = nights_to_judge(diary.nights, dates)
  spec louder_chosen = nights_to_judge(louder.nights, dates)
  picks_stay_louder(
    louder.nights,
    diary.nights,
    dates,
    terms,
    :since,
    night => has_come_within(night, dates),
  )
  filling_in_adds_to_totals(
    louder_chosen, chosen, dates, terms, :since, found.before, found.since, worst.before,
    worst.since,
  )
  filling_in_adds_to_weekdays(
    louder_chosen, chosen, dates, terms, :since, found.weekdays, worst.weekdays,
  )

  prove every day in found.weekdays { day.since.counted != 0 }
  prove every day in worst.weekdays { day.since.counted != 0 }
  prove worst.since.counted >= max(3, worst.weekdays.size)
  prove identical(typical_before(worst.weekdays), typical_before(found.weekdays))
  prove identical(first_try(worst.weekdays), first_try(found.weekdays))
}
