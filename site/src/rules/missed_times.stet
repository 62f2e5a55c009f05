// A promise that's called kept would still be kept if the noisy times that were missed, on nights
// since that count, had all been noise.
import ./clock { Hours, noon_on }
import ./diary { Entry }
import ./night_totals { are_sides_of }
import ./nights {
  Night, counts_each_minute_once, is_heard, is_noisy, is_true_to, was_heard, was_noisy,
}
import ./noisy_times { are_quiet_times, has_same_noise, same_noise_same_times }
import ./periods { Period, Terms, does_count, unheard_on }
import ./promise { Comparison, Promise, compare }
import ./survey { Dates, Survey }
import ./typical_week { typical_before, worst_since }

spec fn is_judged_since(night: Night, dates: Dates, terms: Terms) -> Bool {
  dates.first <= night.number <= dates.last
    and night.number >= terms.first_night
    and does_count(night, terms)
}

spec fn was_missed(night: Night, time: Int, dates: Dates, terms: Terms) -> Bool {
  is_judged_since(night, dates, terms)
    and terms.times[clock.weekday(night.number)].has(time)
    and not is_heard(night, time)
}

// In quiet hours, `filled` has what `entries` do, and also a report of each time that was missed.
// `dates` are a summary's, or the diary's own.
pub proof fn never_earn_a_pass(
  entries: [Entry],
  filled: [Entry],
  hours: Hours,
  last_over: Int,
  diary: Survey,
  worse: Survey,
  dates: Dates,
  promised: Promise,
  terms: Terms,
  found: Comparison,
  worst: Comparison,
) {
  require identical(diary, Survey.of(entries, hours, diary.dates, last_over))
  require identical(worse, Survey.of(filled, hours, diary.dates, last_over))
  require identical(terms, promised.terms(diary, dates))
  require every night in diary.nights {
    every time in hours.start..hours.end {
      spec minute = noon_on(night.number) + time
      spec is_added = was_missed(night, time, dates, terms)
      was_noisy(filled, minute) == (was_noisy(entries, minute) or is_added)
        and was_heard(filled, minute) == (was_heard(entries, minute) or is_added)
    }
  }

  require identical(found, compare(diary, dates, promised)),
    identical(worst, compare(worse, dates, promised))
  claim if found.verdict == :kept { worst.verdict == :kept }

  prove every number in 0..7 { are_quiet_times(terms.times[number], hours) } by {
    noisy_times.times_are_quiet(diary.nights, number, hours)
    noisy_times.times_are_quiet(
      diary.nights.filter(night => night.number < terms.first_night),
      number,
      hours,
    )
  }

  prove worse.nights.size == diary.nights.size
  prove every at, night in diary.nights {
    is_filled_in(worse.nights[at], night, hours, dates, terms)
      and is_worse(worse.nights[at], night, dates, terms)
  } by {
    prove worse.nights[at].number == night.number

    // Both tallies are of their own minutes, so they differ by just those that were filled in.
    tallies_its_minutes(night, entries, hours)
    tallies_its_minutes(worse.nights[at], filled, hours)
    filling_in_adds_noise(worse.nights[at], night, hours, dates, terms)
  }

  if found.verdict == :kept {
    the_times_stand(diary, worse, dates, promised, terms, found)
    the_verdict_stands(diary, worse, dates, promised, terms, found, worst)
  }
}

// `worse` is the same night, but with noise reported at each time that was missed.
spec fn is_filled_in(worse: Night, night: Night, hours: Hours, dates: Dates, terms: Terms) -> Bool {
  worse.number == night.number
    and worse.is_over == night.is_over
    and every time in hours.start..hours.end {
      is_noisy(worse, time) == (is_noisy(night, time) or was_missed(night, time, dates, terms))
        and is_heard(worse, time)
          == (is_heard(night, time) or was_missed(night, time, dates, terms))
    }
}

// The night's tally is of its own minutes, and whoever reported noise was listening.
spec fn is_tallied(night: Night, hours: Hours) -> Bool {
  spec minutes = range_list(hours.start, hours.end)
  night.tally.minutes == minutes.size
    and night.tally.noisy == minutes.count(time => is_noisy(night, time))
    and night.tally.heard == minutes.count(time => is_heard(night, time))
    and every time in hours.start..hours.end { not is_noisy(night, time) or is_heard(night, time) }
}

proof fn tallies_its_minutes(night: Night, entries: [Entry], hours: Hours) {
  require counts_each_minute_once(night, entries, hours), is_true_to(night, entries, hours)
  claim is_tallied(night, hours)

  count_from_noon(entries, noon_on(night.number), hours.start, hours.end)
}

proof fn count_from_noon(entries: [Entry], noon: Int, from: Int, to: Int) {
  require from <= to
  decreases to - from
  claim range_list(noon + from, noon + to).count(minute => was_heard(entries, minute))
    == range_list(from, to).count(time => was_heard(entries, noon + time))

  if from < to { count_from_noon(entries, noon, from, to - 1) }
}

// What that does to the numbers that the comparison goes by.
spec fn is_worse(worse: Night, night: Night, dates: Dates, terms: Terms) -> Bool {
  worse.number == night.number
    and worse.is_to_come() == night.is_to_come()
    and not (night.is_to_come() and does_count(night, terms))
    and does_count(worse, terms) == does_count(night, terms)
    and if is_judged_since(night, dates, terms) {
      worse.tally.noisy == night.tally.noisy + unheard_on(night, terms)
        and unheard_on(worse, terms) == 0
        and (not terms.needs_every_minute or unheard_on(night, terms) == 0)
    } else {
      worse.tally.noisy == night.tally.noisy
    }
}

proof fn filling_in_adds_noise(
  worse: Night,
  night: Night,
  hours: Hours,
  dates: Dates,
  terms: Terms,
) {
  require is_filled_in(worse, night, hours, dates, terms),
    is_tallied(worse, hours),
    is_tallied(night, hours)
  require are_quiet_times(terms.times[clock.weekday(night.number)], hours)
  claim is_worse(worse, night, dates, terms)

  spec minutes = range_list(hours.start, hours.end)
  spec times = terms.times[clock.weekday(night.number)]
  prove every time in times { hours.start <= time < hours.end }
  if is_judged_since(night, dates, terms) {
    counts_add_up(
      minutes,
      time => is_noisy(worse, time),
      time => is_noisy(night, time),
      time => times.has(time),
      time => not is_heard(night, time),
    )
    counts_add_up(
      minutes,
      time => is_heard(worse, time),
      time => is_heard(night, time),
      time => times.has(time),
      time => not is_heard(night, time),
    )
    prove every time in times { is_heard(worse, time) }
    prove times.count(time => is_heard(worse, time)) == times.size
  } else {
    count_same(minutes, time => is_noisy(worse, time), time => is_noisy(night, time))
    count_same(minutes, time => is_heard(worse, time), time => is_heard(night, time))
    count_same(times, time => is_heard(worse, time), time => is_heard(night, time))
  }
}

proof fn counts_add_up(
  times: [Int],
  all: fn(Int) -> Bool,
  known: fn(Int) -> Bool,
  picks: fn(Int) -> Bool,
  added: fn(Int) -> Bool,
) {
  require every time in times {
    all(time) == (known(time) or (picks(time) and added(time)))
      and not (known(time) and added(time))
  }

  decreases times.size
  claim times.count(all) == times.count(known) + times.filter(picks).count(added)

  if times.size > 0 {
    counts_add_up(times[..times.size - 1], all, known, picks, added)
  }
}

spec fn are_worse(worse: [Night], nights: [Night], dates: Dates, terms: Terms) -> Bool {
  worse.size == nights.size
    and every at, night in nights { is_worse(worse[at], night, dates, terms) }
}

proof fn picks_stay_worse(
  worse: [Night],
  nights: [Night],
  dates: Dates,
  terms: Terms,
  picks: fn(Night) -> Bool,
) {
  require are_worse(worse, nights, dates, terms),
    every at, night in nights { picks(worse[at]) == picks(night) }
  decreases nights.size
  claim are_worse(worse.filter(picks), nights.filter(picks), dates, terms)

  if nights.size > 0 {
    picks_stay_worse(worse[..nights.size - 1], nights[..nights.size - 1], dates, terms, picks)
  }
}

// The same nights count, and the minutes that were unheard are now noise.
spec fn are_sides_alike(
  before: Period,
  since: Period,
  worse_before: Period,
  worse_since: Period,
) -> Bool {
  worse_before.counted == before.counted
    and worse_before.noisy == before.noisy
    and worse_since.counted == since.counted
    and worse_since.all_noisy == since.all_noisy + since.unheard
    and worse_since.unheard == 0
}

proof fn totals_are_alike(
  worse: [Night],
  nights: [Night],
  dates: Dates,
  terms: Terms,
  before: Period,
  since: Period,
  worse_before: Period,
  worse_since: Period,
) {
  require are_worse(worse, nights, dates, terms),
    every night in nights { dates.first <= night.number <= dates.last }
  require are_sides_of(before, since, nights, terms),
    are_sides_of(worse_before, worse_since, worse, terms)
  claim are_sides_alike(before, since, worse_before, worse_since)
  claim not terms.needs_every_minute or since.unheard == 0

  picks_stay_worse(worse, nights, dates, terms, night => night.number < terms.first_night)
  picks_stay_worse(worse, nights, dates, terms, night => night.number >= terms.first_night)
  totals_before(
    worse.filter(night => night.number < terms.first_night),
    nights.filter(night => night.number < terms.first_night),
    dates,
    terms,
  )
  totals_since(
    worse.filter(night => night.number >= terms.first_night),
    nights.filter(night => night.number >= terms.first_night),
    dates,
    terms,
  )
}

proof fn totals_before(worse: [Night], nights: [Night], dates: Dates, terms: Terms) {
  require are_worse(worse, nights, dates, terms),
    every night in nights { night.number < terms.first_night }
  decreases nights.size

  spec counted = nights.filter(night => does_count(night, terms))
  spec worse_counted = worse.filter(night => does_count(night, terms))
  claim worse_counted.size == counted.size
  claim worse_counted.sum(night => night.tally.noisy) == counted.sum(night => night.tally.noisy)

  if nights.size > 0 {
    spec last = nights.size - 1
    prove is_worse(worse[last], nights[last], dates, terms)
    totals_before(worse[..last], nights[..last], dates, terms)
  }
}

proof fn totals_since(worse: [Night], nights: [Night], dates: Dates, terms: Terms) {
  require are_worse(worse, nights, dates, terms)
  require every night in nights {
    max(dates.first, terms.first_night) <= night.number <= dates.last
  }

  decreases nights.size

  spec counted = nights.filter(night => does_count(night, terms))
  spec worse_counted = worse.filter(night => does_count(night, terms))
  spec unheard = counted.sum(night => unheard_on(night, terms))
  claim worse_counted.size == counted.size
  claim worse.sum(night => night.tally.noisy) == nights.sum(night => night.tally.noisy) + unheard
  claim worse_counted.sum(night => unheard_on(night, terms)) == 0
  claim not terms.needs_every_minute or unheard == 0

  if nights.size > 0 {
    spec last = nights.size - 1
    prove is_worse(worse[last], nights[last], dates, terms)
    totals_since(worse[..last], nights[..last], dates, terms)
  }
}

// The noisy times come from nights before the promise, which haven't changed. They only come from
// later ones if there was no noise before, and then a promise is only kept if none was missed.
proof fn the_times_stand(
  diary: Survey,
  worse: Survey,
  dates: Dates,
  promised: Promise,
  terms: Terms,
  found: Comparison,
) {
  require identical(terms, promised.terms(diary, dates)),
    identical(found, compare(diary, dates, promised))
  require found.verdict == :kept, worse.quiet_hours == diary.quiet_hours
  require are_worse(worse.nights, diary.nights, dates, terms)
  require every at, night in diary.nights {
    is_filled_in(worse.nights[at], night, diary.quiet_hours, dates, terms)
  }

  claim if promised.terms(worse, dates) returns same { same == terms }

  spec hours = diary.quiet_hours
  spec first = terms.first_night
  spec is_hidden = every night in diary.nights {
    night.tally.noisy == 0
      or (night.number >= first and not (dates.first <= night.number <= dates.last))
  }

  if is_hidden {
    none_was_missed(diary, dates, promised, terms, found)
    prove every at, night in diary.nights { has_same_noise(worse.nights[at], night, hours) }
    prove every night in worse.nights {
      night.tally.noisy == 0
        or (night.number >= first and not (dates.first <= night.number <= dates.last))
    }

    same_noise_same_times(worse.nights, diary.nights, hours)
  } else {
    prove not every night in worse.nights {
      night.tally.noisy == 0
        or (night.number >= first and not (dates.first <= night.number <= dates.last))
    }

    prove every at, night in diary.nights {
      night.number >= first or has_same_noise(worse.nights[at], night, hours)
    }

    same_noise_same_times(
      worse.nights.filter(night => night.number < first),
      diary.nights.filter(night => night.number < first),
      hours,
    )
  }
}

proof fn none_was_missed(
  diary: Survey,
  dates: Dates,
  promised: Promise,
  terms: Terms,
  found: Comparison,
) {
  require identical(terms, promised.terms(diary, dates)),
    identical(found, compare(diary, dates, promised))
  require found.verdict == :kept
  require every night in diary.nights {
    night.number >= terms.first_night or night.tally.noisy == 0
  }

  claim every night in diary.nights {
    if is_judged_since(night, dates, terms) and not night.is_to_come() {
      unheard_on(night, terms) == 0
    }
  }

  if promised.goal != :stop {
    spec chosen = diary.nights.filter(
      night => dates.first <= night.number <= dates.last and not night.is_to_come()
    )
    prove every number, day in found.weekdays { day.before.noisy == 0 } by {
      zero_totals(
        day.before,
        day.since,
        chosen.filter(night => clock.weekday(night.number) == number),
        terms,
      )
    }

    prove every day in found.weekdays { day.since.unheard == 0 }
    prove every night in chosen {
      not is_judged_since(night, dates, terms) or unheard_on(night, terms) == 0
    } by {
      spec number = clock.weekday(night.number)
      spec day = found.weekdays[number]
      spec own = chosen.filter(one => clock.weekday(one.number) == number)
      prove 0 <= number < 7 and day.since.unheard == 0
      prove own.has(night)
      zero_totals(day.before, day.since, own, terms)
    }
  }
}

proof fn zero_totals(before: Period, since: Period, nights: [Night], terms: Terms) {
  require are_sides_of(before, since, nights, terms)
  claim if (every night in nights { night.number >= terms.first_night or night.tally.noisy == 0 }) {
    before.noisy == 0
  }

  claim if since.unheard == 0 {
    every night in nights {
      night.number < terms.first_night
        or not does_count(night, terms)
        or unheard_on(night, terms) == 0
    }
  }

  spec counted = nights
    .filter(night => night.number >= terms.first_night)
    .filter(night => does_count(night, terms))
  parts_of_zero(counted, night => unheard_on(night, terms))
}

proof fn parts_of_zero(nights: [Night], part: fn(Night) -> Int) {
  require every night in nights { part(night) >= 0 }
  claim nights.sum(part) != 0 or every night in nights { part(night) == 0 }
}

// With the same noisy times, the first try comes to just what it did.
proof fn the_verdict_stands(
  diary: Survey,
  worse: Survey,
  dates: Dates,
  promised: Promise,
  terms: Terms,
  found: Comparison,
  worst: Comparison,
) {
  require identical(terms, promised.terms(diary, dates)),
    identical(terms, promised.terms(worse, dates))
  require identical(found, compare(diary, dates, promised)),
    identical(worst, compare(worse, dates, promised))
  require are_worse(worse.nights, diary.nights, dates, terms), found.verdict == :kept
  claim worst.verdict == :kept

  spec chosen = diary.nights.filter(
    night => dates.first <= night.number <= dates.last and not night.is_to_come()
  )
  spec worse_chosen = worse.nights.filter(
    night => dates.first <= night.number <= dates.last and not night.is_to_come()
  )
  picks_stay_worse(
    worse.nights,
    diary.nights,
    dates,
    terms,
    night => dates.first <= night.number <= dates.last and not night.is_to_come(),
  )
  totals_are_alike(
    worse_chosen, chosen, dates, terms, found.before, found.since, worst.before, worst.since,
  )
  prove every number in 0..7 {
    spec (day, worse_day) = (found.weekdays[number], worst.weekdays[number])
    are_sides_alike(day.before, day.since, worse_day.before, worse_day.since)
  } by {
    picks_stay_worse(
      worse_chosen,
      chosen,
      dates,
      terms,
      night => clock.weekday(night.number) == number,
    )
    totals_are_alike(
      worse_chosen.filter(night => clock.weekday(night.number) == number),
      chosen.filter(night => clock.weekday(night.number) == number),
      dates,
      terms,
      found.weekdays[number].before,
      found.weekdays[number].since,
      worst.weekdays[number].before,
      worst.weekdays[number].since,
    )
  }

  prove every day in found.weekdays { day.since.counted != 0 }
  prove every day in worst.weekdays { day.since.counted != 0 }
  prove worst.since.counted >= 7
  prove identical(typical_before(worst.weekdays), typical_before(found.weekdays))
  prove identical(worst_since(worst.weekdays), worst_since(found.weekdays))
}
