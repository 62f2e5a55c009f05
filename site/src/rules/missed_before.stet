// A promise that's called not kept would still be so if the noisy times that were missed, on nights
// before that count, had all been noise.
import ./clock { Hours, noon_on }
import ./cover { Covered, is_tallied, was_reported }
import ./diary { Entry }
import ./filling_in {
  are_louder, filling_in_adds_noise, is_filled_in, is_louder, picks_stay_louder,
  filling_in_adds_to_totals, was_missed, filling_in_adds_to_weekdays,
}
import ./nights { Night, is_noisy, was_heard }
import ./noisy_times { are_times_in, is_noisy_time, times_in }
import ./periods { Terms }
import ./promise { Comparison, Promise, compare }
import ./survey { Dates, has_come_within, nights_to_judge }
import ./typical_week { typical_since, second_try }
import ./averages

// In what the promise covers, `filled` has what `entries` do, and also a report of each time that
// was missed. `all_dates` are the diary's, and `dates` are the same or a summary's.
pub proof fn never_accuse_the_yard(
  entries: [Entry],
  filled: [Entry],
  quiet_hours: Hours,
  all_dates: Dates,
  now: Int,
  diary: Covered,
  louder: Covered,
  dates: Dates,
  promised: Promise,
  terms: Terms,
  found: Comparison,
  fairest: Comparison,
) {
  spec hours = diary.hours
  spec kinds = promised.cover.kinds

  require identical(diary, Covered.of(entries, promised.cover, quiet_hours, all_dates, now))
  require identical(louder, Covered.of(filled, promised.cover, quiet_hours, all_dates, now))
  require identical(terms, promised.terms(diary, dates))
  require every night in diary.nights {
    every time in hours.start..hours.end {
      spec minute = noon_on(night.number) + time
      spec is_added = was_missed(night, time, dates, terms, :before)
      was_reported(filled, kinds, minute) == (was_reported(entries, kinds, minute) or is_added)
        and was_heard(filled, minute) == (was_heard(entries, minute) or is_added)
    }
  }

  require identical(found, compare(diary, dates, promised)),
    identical(fairest, compare(louder, dates, promised))

  claim if found.verdict == :broken { fairest.verdict == :broken }

  prove every number in 0..7 { are_times_in(terms.times[number], hours) } by {
    noisy_times.times_are_in_hours(diary.nights, number, hours)
    noisy_times.times_are_in_hours(
      diary.nights.filter(night => night.number < terms.first_night),
      number,
      hours,
    )
  }

  prove louder.nights.size == diary.nights.size
  prove every at, night in diary.nights {
    is_filled_in(louder.nights[at], night, hours, dates, terms, :before)
      and is_louder(louder.nights[at], night, dates, terms, :before)
  } by {
    prove louder.nights[at].number == night.number
    filling_in_adds_noise(louder.nights[at], night, hours, dates, terms, :before)
  }

  if found.verdict == :broken {
    it_takes_noise(diary, dates, promised, found)
    the_times_stand(diary, louder, dates, promised, terms)
    the_verdict_stands(diary, louder, dates, promised, terms, found, fairest)
  }
}

spec fn has_noise(nights: [Night], dates: Dates) -> Bool {
  any night in nights {
    dates.first <= night.number <= dates.last and night.tally.noisy != 0
  }
}

// No promise is broken on dates that had no noise.
proof fn it_takes_noise(diary: Covered, dates: Dates, promised: Promise, found: Comparison) {
  require identical(found, compare(diary, dates, promised)), found.verdict == :broken
  claim has_noise(diary.nights, dates)

  if promised.goal != :stop {
    prove averages.top_of(typical_since(found.weekdays)) > 0
    prove any day in found.weekdays { day.since.all_noisy > 0 }
    spec chosen = nights_to_judge(diary.nights, dates)
    spec terms = promised.terms(diary, dates)
    prove every at, day in found.weekdays {
      day.since.all_noisy == 0 or has_noise(chosen, dates)
    } by {
      spec number = terms.weekdays[at]
      spec own = chosen.filter(night => clock.weekday(night.number) == number)
      spec since = own.filter(night => night.number >= terms.first_night)
      prove day.since.all_noisy == since.sum(night => night.tally.noisy)
      prove day.since.all_noisy == 0 or has_noise(since, dates)
    }
  }
}

// The noisy times come from nights before the promise, and each time that's filled in was already
// one of them.
proof fn the_times_stand(
  diary: Covered,
  louder: Covered,
  dates: Dates,
  promised: Promise,
  terms: Terms,
) {
  require identical(terms, promised.terms(diary, dates)), has_noise(diary.nights, dates)
  require louder.hours == diary.hours, louder.weekdays == diary.weekdays
  require are_louder(louder.nights, diary.nights, dates, terms, :before)
  require every at, night in diary.nights {
    is_filled_in(louder.nights[at], night, diary.hours, dates, terms, :before)
      and is_tallied(night, diary.hours)
  }

  claim if promised.terms(louder, dates) returns same { same == terms }

  spec hours = diary.hours
  spec earlier = diary.nights.filter(night => night.number < terms.first_night)
  spec louder_earlier = louder.nights.filter(night => night.number < terms.first_night)
  picks_stay_louder(
    louder.nights,
    diary.nights,
    dates,
    terms,
    :before,
    night => night.number < terms.first_night,
  )
  prove has_noise(louder.nights, dates)
  prove every weekday in 0..7 { terms.times[weekday] == times_in(earlier, weekday, hours) }
  prove every weekday in 0..7 {
    times_in(louder_earlier, weekday, hours) == times_in(earlier, weekday, hours)
  } by {
    prove every time in hours.start..hours.end {
      if is_noisy_time(earlier, weekday, time) { is_noisy_time(louder_earlier, weekday, time) }
    }

    prove every time in hours.start..hours.end {
      if is_noisy_time(louder_earlier, weekday, time) { is_noisy_time(earlier, weekday, time) }
    } by {
      prove if terms.times[weekday].has(time) { is_noisy_time(earlier, weekday, time) }
      prove every at, night in diary.nights {
        if night.number < terms.first_night
            and clock.weekday(night.number) == weekday
            and is_noisy(louder.nights[at], time) {
          is_noisy_time(earlier, weekday, time)
        }
      } by {
        if is_noisy(night, time) { noise_is_tallied(night, hours, time) }
      }
    }

    filter_same(
      range_list(hours.start, hours.end),
      time => is_noisy_time(louder_earlier, weekday, time),
      time => is_noisy_time(earlier, weekday, time),
    )
  }
}

proof fn noise_is_tallied(night: Night, hours: Hours, time: Int) {
  require is_tallied(night, hours), hours.start <= time < hours.end, is_noisy(night, time)
  claim night.tally.noisy > 0

  prove range_list(hours.start, hours.end)[time - hours.start] == time
}

// With the same noisy times, the second try comes to just what it did.
proof fn the_verdict_stands(
  diary: Covered,
  louder: Covered,
  dates: Dates,
  promised: Promise,
  terms: Terms,
  found: Comparison,
  fairest: Comparison,
) {
  require identical(terms, promised.terms(diary, dates)),
    identical(terms, promised.terms(louder, dates))
  require identical(found, compare(diary, dates, promised)),
    identical(fairest, compare(louder, dates, promised))
  require are_louder(louder.nights, diary.nights, dates, terms, :before), found.verdict == :broken
  claim fairest.verdict == :broken

  spec chosen = nights_to_judge(diary.nights, dates)
  spec louder_chosen = nights_to_judge(louder.nights, dates)
  picks_stay_louder(
    louder.nights,
    diary.nights,
    dates,
    terms,
    :before,
    night => has_come_within(night, dates),
  )
  filling_in_adds_to_totals(
    louder_chosen, chosen, dates, terms, :before, found.before, found.since, fairest.before,
    fairest.since,
  )
  filling_in_adds_to_weekdays(
    louder_chosen, chosen, dates, terms, :before, found.weekdays, fairest.weekdays,
  )
  if promised.goal != :stop {
    prove every day in found.weekdays { day.noisy_times.size == 0 or day.since.counted != 0 }
    prove every day in fairest.weekdays { day.noisy_times.size == 0 or day.since.counted != 0 }
    prove min(fairest.before.counted, fairest.since.counted) >= max(3, fairest.weekdays.size)
    prove identical(typical_since(fairest.weekdays), typical_since(found.weekdays))
    prove identical(second_try(fairest.weekdays), second_try(found.weekdays))
  }
}
