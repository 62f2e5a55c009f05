// Noise that a promise doesn't cover has no say in how it's judged, except that whoever reported it
// was listening. Nor has another promise, since nothing here is given one.
import ./clock { Hours }
import ./cover { Covered }
import ./diary { Entry }
import ./nights { Night, is_heard, is_noisy, was_heard }
import ./noisy_times { are_times_in, same_noise_same_times }
import ./periods { Terms, does_count, unheard_on }
import ./promise { Comparison, Promise, compare }
import ./survey { Dates, dates_so_far, has_come_within, nights_to_judge }
import ./uncovered { is_covered_noise }

// Two diaries have the same listening, and the same noise in what the promise covers. Then all its
// findings are the same, and its figures come from those. This takes the screens' own steps from
// the entries, and `dates` are a summary's.
pub proof fn never_sways_a_promise(
  entries: [Entry],
  others: [Entry],
  quiet_hours: Hours,
  now: Int,
  dates: Dates,
  promised: Promise,
  one: Covered,
  other: Covered,
  found: Comparison,
  also_found: Comparison,
) {
  spec cover = promised.cover

  require every minute: Int { was_heard(entries, minute) == was_heard(others, minute) }
  require every night: Int {
    every time in 0..1440 {
      is_covered_noise(entries, cover, quiet_hours, night, time)
        == is_covered_noise(others, cover, quiet_hours, night, time)
    }
  }

  spec all_dates = dates_so_far(entries, quiet_hours, now)
  spec other_dates = dates_so_far(others, quiet_hours, now)

  require identical(one, Covered.of(entries, cover, quiet_hours, all_dates, now))
  require identical(other, Covered.of(others, cover, quiet_hours, other_dates, now))
  require identical(found, compare(one, dates, promised))
  require identical(also_found, compare(other, dates, promised))

  claim identical(found, also_found)

  listening_sets_the_dates(entries, others, quiet_hours, now, all_dates, other_dates)
  listening_sets_the_dates(others, entries, quiet_hours, now, other_dates, all_dates)
  prove all_dates == other_dates
  spec hours = one.hours
  prove other.nights.size == one.nights.size
  prove every at, night in one.nights { is_alike(night, other.nights[at], hours) } by {
    spec twin = other.nights[at]
    prove twin.number == night.number
    prove every time in hours.start..hours.end {
      is_covered_noise(entries, cover, quiet_hours, night.number, time) == is_noisy(night, time)
        and is_covered_noise(others, cover, quiet_hours, night.number, time) == is_noisy(twin, time)
    }

    spec times = range_list(hours.start, hours.end)
    count_same(times, time => is_noisy(night, time), time => is_noisy(twin, time))
    count_same(times, time => is_heard(night, time), time => is_heard(twin, time))
  }

  alike_nights_are_judged_alike(one, other, dates, promised, found, also_found)
}

proof fn listening_sets_the_dates(
  entries: [Entry],
  others: [Entry],
  quiet_hours: Hours,
  now: Int,
  dates: Dates,
  other_dates: Dates,
) {
  require every minute: Int { was_heard(entries, minute) == was_heard(others, minute) }
  require dates == dates_so_far(entries, quiet_hours, now)
  require other_dates == dates_so_far(others, quiet_hours, now)
  claim other_dates.first <= dates.first and dates.last <= other_dates.last

  prove every entry in entries {
    was_heard(others, entry.start) and was_heard(others, entry.end - 1)
  }

  prove every entry in others { was_heard(entries, entry.start) }
}

// Nothing in these hours tells the two nights apart.
spec fn is_alike(night: Night, twin: Night, hours: Hours) -> Bool {
  night.number == twin.number
    and night.tally == twin.tally
    and night.is_over == twin.is_over
    and every time in hours.start..hours.end {
      is_noisy(night, time) == is_noisy(twin, time)
        and is_heard(night, time) == is_heard(twin, time)
    }
}

spec fn are_alike(nights: [Night], twins: [Night], hours: Hours) -> Bool {
  twins.size == nights.size and every at, night in nights { is_alike(night, twins[at], hours) }
}

proof fn picks_stay_alike(nights: [Night], twins: [Night], hours: Hours, picks: fn(Night) -> Bool) {
  require are_alike(nights, twins, hours)
  require every at, night in nights { picks(night) == picks(twins[at]) }
  decreases nights.size
  claim are_alike(nights.filter(picks), twins.filter(picks), hours)

  if nights.size > 0 {
    picks_stay_alike(nights[..nights.size - 1], twins[..nights.size - 1], hours, picks)
  }
}

proof fn alike_nights_have_one_set_of_terms(
  one: Covered,
  other: Covered,
  dates: Dates,
  promised: Promise,
  terms: Terms,
  other_terms: Terms,
) {
  require one.weekdays == other.weekdays, one.hours == other.hours
  require are_alike(one.nights, other.nights, one.hours)
  require identical(terms, promised.terms(one, dates))
  require identical(other_terms, promised.terms(other, dates))
  claim terms == other_terms
  claim every number in 0..7 { are_times_in(terms.times[number], one.hours) }

  spec first = terms.first_night
  spec earlier = one.nights.filter(night => night.number < first)
  same_noise_same_times(other.nights, one.nights, one.hours)
  same_noise_same_times(other.nights.filter(night => night.number < first), earlier, one.hours)
  prove every number in 0..7 { are_times_in(terms.times[number], one.hours) } by {
    noisy_times.times_are_in_hours(one.nights, number, one.hours)
  }

  prove every number in 0..7 { terms.times[number] == other_terms.times[number] }
}

proof fn alike_nights_are_judged_alike(
  one: Covered,
  other: Covered,
  dates: Dates,
  promised: Promise,
  found: Comparison,
  also_found: Comparison,
) {
  require one.weekdays == other.weekdays, one.hours == other.hours
  require are_alike(one.nights, other.nights, one.hours)
  require identical(found, compare(one, dates, promised))
  require identical(also_found, compare(other, dates, promised))
  claim identical(found, also_found)

  spec terms = promised.terms(one, dates)
  alike_nights_have_one_set_of_terms(
    one,
    other,
    dates,
    promised,
    terms,
    promised.terms(other, dates),
  )
  spec chosen = nights_to_judge(one.nights, dates)
  spec twins = nights_to_judge(other.nights, dates)
  picks_stay_alike(one.nights, other.nights, one.hours, night => has_come_within(night, dates))

  prove every at, night in chosen {
    does_count(night, terms) == does_count(twins[at], terms)
      and unheard_on(night, terms) == unheard_on(twins[at], terms)
  } by {
    alike_nights_count_alike(night, twins[at], one.hours, terms)
  }

  spec readings = promise.readings_of(chosen, terms)
  prove identical(readings, promise.readings_of(twins, terms))
}

proof fn alike_nights_count_alike(night: Night, twin: Night, hours: Hours, terms: Terms) {
  spec times = terms.times[clock.weekday(night.number)]

  require is_alike(night, twin, hours), are_times_in(times, hours)

  claim does_count(night, terms) == does_count(twin, terms)
  claim unheard_on(night, terms) == unheard_on(twin, terms)

  prove every time in times { hours.start <= time < hours.end }
}
