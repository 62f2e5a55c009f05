// Two promises about the noisy times that were missed, on nights that count. If those since had all
// been noise, a promise that's called kept would still be kept. If those before had, one that's
// called not kept would still not be.
import ./clock { Hours, noon_on }
import ./cover { Covered, was_reported }
import ./diary { Entry }
import ./filling_in {
  Side, are_louder, filling_in_adds_noise, filling_in_adds_to_totals, filling_in_adds_to_weekdays,
  is_filled_in, is_louder, picks_stay_louder, was_missed,
}
import ./nights { was_heard }
import ./noisy_times { are_times_in }
import ./periods { Terms }
import ./promise { Comparison, Promise, compare }
import ./standing_times { times_stand_before, times_stand_since }
import ./survey { Dates, has_come_within, nights_to_judge }
import ./typical_week { first_try, second_try, typical_before, typical_since }

// In what the promise covers, `filled` has what `entries` do, and also a report of each time that
// was missed on one `side` of the promise. `all_dates` are the diary's, and `dates` are the same or
// a summary's.
pub proof fn never_pass_or_accuse_the_yard(
  entries: [Entry],
  filled: [Entry],
  side: Side,
  quiet_hours: Hours,
  all_dates: Dates,
  now: Int,
  diary: Covered,
  louder: Covered,
  dates: Dates,
  promised: Promise,
  terms: Terms,
  found: Comparison,
  retried: Comparison,
) {
  spec hours = diary.hours
  spec kinds = promised.cover.kinds

  require identical(diary, Covered.of(entries, promised.cover, quiet_hours, all_dates, now))
  require identical(louder, Covered.of(filled, promised.cover, quiet_hours, all_dates, now))
  require identical(terms, promised.terms(diary, dates))
  require every night in diary.nights {
    every time in hours.start..hours.end {
      spec minute = noon_on(night.number) + time
      spec is_added = was_missed(night, time, dates, terms, side)
      was_reported(filled, kinds, minute) == (was_reported(entries, kinds, minute) or is_added)
        and was_heard(filled, minute) == (was_heard(entries, minute) or is_added)
    }
  }

  require identical(found, compare(diary, dates, promised)),
    identical(retried, compare(louder, dates, promised))

  // The times that were missed since never earn the yard a pass.
  claim if side == :since and found.verdict == :kept { retried.verdict == :kept }

  // Those that were missed before never get it accused.
  claim if side == :before and found.verdict == :broken { retried.verdict == :broken }

  prove every number in 0..7 { are_times_in(terms.times[number], hours) } by {
    noisy_times.times_are_in_hours(diary.nights, number, hours)
    noisy_times.times_are_in_hours(
      diary.nights.filter(night => night.number < terms.first_night),
      number,
      hours,
    )
  }

  prove louder.nights.size == diary.nights.size
  prove every at, night in diary.nights {
    is_filled_in(louder.nights[at], night, hours, dates, terms, side)
      and is_louder(louder.nights[at], night, dates, terms, side)
  } by {
    prove louder.nights[at].number == night.number

    // Both tallies are of their own minutes, so they differ by just those that were filled in.
    filling_in_adds_noise(louder.nights[at], night, hours, dates, terms, side)
  }

  if side == :since and found.verdict == :kept {
    times_stand_since(diary, louder, dates, promised, terms, found)
    the_verdict_stands(diary, louder, side, dates, promised, terms, found, retried)
  }

  if side == :before and found.verdict == :broken {
    times_stand_before(diary, louder, dates, promised, terms, found)
    the_verdict_stands(diary, louder, side, dates, promised, terms, found, retried)
  }
}

// With the same noisy times, the try that decided the verdict comes to just what it did.
proof fn the_verdict_stands(
  diary: Covered,
  louder: Covered,
  side: Side,
  dates: Dates,
  promised: Promise,
  terms: Terms,
  found: Comparison,
  retried: Comparison,
) {
  require identical(terms, promised.terms(diary, dates)),
    identical(terms, promised.terms(louder, dates))
  require identical(found, compare(diary, dates, promised)),
    identical(retried, compare(louder, dates, promised))
  require are_louder(louder.nights, diary.nights, dates, terms, side)
  claim if side == :since and found.verdict == :kept { retried.verdict == :kept }
  claim if side == :before and found.verdict == :broken { retried.verdict == :broken }

  spec chosen = nights_to_judge(diary.nights, dates)
  spec louder_chosen = nights_to_judge(louder.nights, dates)
  picks_stay_louder(
    louder.nights,
    diary.nights,
    dates,
    terms,
    side,
    night => has_come_within(night, dates),
  )
  filling_in_adds_to_totals(
    louder_chosen, chosen, dates, terms, side, found.before, found.since, retried.before,
    retried.since,
  )
  filling_in_adds_to_weekdays(
    louder_chosen, chosen, dates, terms, side, found.weekdays, retried.weekdays,
  )

  if side == :since and found.verdict == :kept {
    prove every day in found.weekdays { day.since.counted != 0 }
    prove every day in retried.weekdays { day.since.counted != 0 }
    prove retried.since.counted >= max(3, retried.weekdays.size)
    prove identical(typical_before(retried.weekdays), typical_before(found.weekdays))
    prove identical(first_try(retried.weekdays), first_try(found.weekdays))
  }

  if side == :before and found.verdict == :broken and promised.goal != :stop {
    prove every day in found.weekdays { day.noisy_times.size == 0 or day.since.counted != 0 }
    prove every day in retried.weekdays { day.noisy_times.size == 0 or day.since.counted != 0 }
    prove min(retried.before.counted, retried.since.counted) >= max(3, retried.weekdays.size)
    prove identical(typical_since(retried.weekdays), typical_since(found.weekdays))
    prove identical(second_try(retried.weekdays), second_try(found.weekdays))
  }
}
