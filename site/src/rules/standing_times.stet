// Filling in the times that were missed leaves the noisy times as they were, on either side of the
// promise. That's one step of the proof in missed_times.stet.
import ./averages
import ./clock { Hours }
import ./cover { Covered, is_tallied }
import ./filling_in { are_louder, counts_on, is_filled_in, picks_stay_louder }
import ./night_totals { are_sides_of }
import ./nights { Night, is_noisy }
import ./noisy_times {
  has_same_noise, hides_all_noise, is_noisy_time, same_noise_same_times, times_in,
}
import ./periods { Period, Terms, does_count, unheard_on }
import ./promise { Comparison, Promise, compare }
import ./survey { Dates, nights_to_judge }
import ./typical_week { typical_since }

// Filling in the nights since leaves those before as they were. The noisy times only come from
// later ones if there was no noise before, and then a promise is only kept if none was missed.
pub proof fn times_stand_since(
  diary: Covered,
  louder: Covered,
  dates: Dates,
  promised: Promise,
  terms: Terms,
  found: Comparison,
) {
  require identical(terms, promised.terms(diary, dates)),
    identical(found, compare(diary, dates, promised))
  require found.verdict == :kept, louder.hours == diary.hours, louder.weekdays == diary.weekdays
  require are_louder(louder.nights, diary.nights, dates, terms, :since)
  require every at, night in diary.nights {
    is_filled_in(louder.nights[at], night, diary.hours, dates, terms, :since)
  }

  claim if promised.terms(louder, dates) returns same { same == terms }

  spec hours = diary.hours
  spec first = terms.first_night
  if hides_all_noise(diary.nights, dates, first) {
    none_was_missed(diary, dates, promised, terms, found)
    prove every at, night in diary.nights { has_same_noise(louder.nights[at], night, hours) }
    prove hides_all_noise(louder.nights, dates, first)

    same_noise_same_times(louder.nights, diary.nights, hours)
  } else {
    prove not hides_all_noise(louder.nights, dates, first)

    prove every at, night in diary.nights {
      night.number >= first or has_same_noise(louder.nights[at], night, hours)
    }

    same_noise_same_times(
      louder.nights.filter(night => night.number < first),
      diary.nights.filter(night => night.number < first),
      hours,
    )
  }
}

proof fn none_was_missed(
  diary: Covered,
  dates: Dates,
  promised: Promise,
  terms: Terms,
  found: Comparison,
) {
  require identical(terms, promised.terms(diary, dates)),
    identical(found, compare(diary, dates, promised))
  require found.verdict == :kept
  require every night in diary.nights {
    night.number >= terms.first_night or night.tally.noisy == 0
  }

  claim every night in diary.nights {
    if counts_on(night, dates, terms, :since) and not night.is_to_come() {
      unheard_on(night, terms) == 0
    }
  }

  if promised.goal != :stop {
    spec chosen = nights_to_judge(diary.nights, dates)
    prove every at, day in found.weekdays { day.before.noisy == 0 } by {
      spec number = terms.weekdays[at]
      zero_totals(
        day.before,
        day.since,
        chosen.filter(night => clock.weekday(night.number) == number),
        terms,
      )
    }

    prove every day in found.weekdays { day.since.unheard == 0 }
    prove every night in chosen {
      not counts_on(night, dates, terms, :since) or unheard_on(night, terms) == 0
    } by {
      prove terms.weekdays.has(clock.weekday(night.number))
      if terms.weekdays.find(clock.weekday_of(night.number)) is some(at) {
        spec (number, day) = (terms.weekdays[at], found.weekdays[at])
        spec own = chosen.filter(one => clock.weekday(one.number) == number)
        prove day.since.unheard == 0
        prove own.has(night)
        zero_totals(day.before, day.since, own, terms)
      }
    }
  }
}

proof fn zero_totals(before: Period, since: Period, nights: [Night], terms: Terms) {
  require are_sides_of(before, since, nights, terms)
  claim if (every night in nights { night.number >= terms.first_night or night.tally.noisy == 0 }) {
    before.noisy == 0
  }

  claim if since.unheard == 0 {
    every night in nights {
      night.number < terms.first_night
        or not does_count(night, terms)
        or unheard_on(night, terms) == 0
    }
  }

  spec counted = nights
    .filter(night => night.number >= terms.first_night)
    .filter(night => does_count(night, terms))
  parts_of_zero(counted, night => unheard_on(night, terms))
}

proof fn parts_of_zero(nights: [Night], part: fn(Night) -> Int) {
  require every night in nights { part(night) >= 0 }
  claim nights.sum(part) != 0 or every night in nights { part(night) == 0 }
}

// Each time that's filled in on the nights before was already one of the noisy times.
pub proof fn times_stand_before(
  diary: Covered,
  louder: Covered,
  dates: Dates,
  promised: Promise,
  terms: Terms,
  found: Comparison,
) {
  require identical(terms, promised.terms(diary, dates)),
    identical(found, compare(diary, dates, promised))
  require found.verdict == :broken, louder.hours == diary.hours, louder.weekdays == diary.weekdays
  require are_louder(louder.nights, diary.nights, dates, terms, :before)
  require every at, night in diary.nights {
    is_filled_in(louder.nights[at], night, diary.hours, dates, terms, :before)
      and is_tallied(night, diary.hours)
  }

  claim if promised.terms(louder, dates) returns same { same == terms }

  it_takes_noise(diary, dates, promised, found)
  spec hours = diary.hours
  spec earlier = diary.nights.filter(night => night.number < terms.first_night)
  spec louder_earlier = louder.nights.filter(night => night.number < terms.first_night)
  picks_stay_louder(
    louder.nights,
    diary.nights,
    dates,
    terms,
    :before,
    night => night.number < terms.first_night,
  )
  prove has_noise(louder.nights, dates)
  prove every weekday in 0..7 { terms.times[weekday] == times_in(earlier, weekday, hours) }
  prove every weekday in 0..7 {
    times_in(louder_earlier, weekday, hours) == times_in(earlier, weekday, hours)
  } by {
    prove every time in hours.start..hours.end {
      if is_noisy_time(earlier, weekday, time) { is_noisy_time(louder_earlier, weekday, time) }
    }

    prove every time in hours.start..hours.end {
      if is_noisy_time(louder_earlier, weekday, time) { is_noisy_time(earlier, weekday, time) }
    } by {
      prove if terms.times[weekday].has(time) { is_noisy_time(earlier, weekday, time) }
      prove every at, night in diary.nights {
        if night.number < terms.first_night
            and clock.weekday(night.number) == weekday
            and is_noisy(louder.nights[at], time) {
          is_noisy_time(earlier, weekday, time)
        }
      } by {
        if is_noisy(night, time) { noise_is_tallied(night, hours, time) }
      }
    }

    filter_same(
      range_list(hours.start, hours.end),
      time => is_noisy_time(louder_earlier, weekday, time),
      time => is_noisy_time(earlier, weekday, time),
    )
  }
}

spec fn has_noise(nights: [Night], dates: Dates) -> Bool {
  any night in nights {
    dates.first <= night.number <= dates.last and night.tally.noisy != 0
  }
}

// No promise is broken on dates that had no noise.
proof fn it_takes_noise(diary: Covered, dates: Dates, promised: Promise, found: Comparison) {
  require identical(found, compare(diary, dates, promised)), found.verdict == :broken
  claim has_noise(diary.nights, dates)

  if promised.goal != :stop {
    prove averages.top_of(typical_since(found.weekdays)) > 0
    prove any day in found.weekdays { day.since.all_noisy > 0 }
    spec chosen = nights_to_judge(diary.nights, dates)
    spec terms = promised.terms(diary, dates)
    prove every at, day in found.weekdays {
      day.since.all_noisy == 0 or has_noise(chosen, dates)
    } by {
      spec number = terms.weekdays[at]
      spec own = chosen.filter(night => clock.weekday(night.number) == number)
      spec since = own.filter(night => night.number >= terms.first_night)
      prove day.since.all_noisy == since.sum(night => night.tally.noisy)
      prove day.since.all_noisy == 0 or has_noise(since, dates)
    }
  }
}

proof fn noise_is_tallied(night: Night, hours: Hours, time: Int) {
  require is_tallied(night, hours), hours.start <= time < hours.end, is_noisy(night, time)
  claim night.tally.noisy > 0

  prove range_list(hours.start, hours.end)[time - hours.start] == time
}
