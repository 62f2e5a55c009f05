// A promise that's called not kept would still be so if the noisy times that were missed, on nights
// before that count, had all been noise.
import ./clock { Hours, noon_on }
import ./cover { Covered, was_reported }
import ./diary { Entry }
import ./nights { Night, is_heard, was_heard }
import ./periods { Terms, does_count }
import ./promise { Comparison, Promise, compare }
import ./survey { Dates }

spec fn was_missed(night: Night, time: Int, dates: Dates, terms: Terms) -> Bool {
  dates.first <= night.number <= dates.last
    and night.number < terms.first_night
    and does_count(night, terms)
    and terms.times[clock.weekday(night.number)].has(time)
    and not is_heard(night, time)
}

// In what the promise covers, `filled` has what `entries` do, and also a report of each time that
// was missed. `all_dates` are the diary's, and `dates` are the same or a summary's.
pub proof fn never_accuse_the_yard(
  entries: [Entry],
  filled: [Entry],
  quiet_hours: Hours,
  all_dates: Dates,
  now: Int,
  diary: Covered,
  worse: Covered,
  dates: Dates,
  promised: Promise,
  terms: Terms,
  found: Comparison,
  fairest: Comparison,
) {
  spec hours = diary.hours
  spec kinds = promised.cover.kinds

  require identical(diary, Covered.of(entries, promised.cover, quiet_hours, all_dates, now))
  require identical(worse, Covered.of(filled, promised.cover, quiet_hours, all_dates, now))
  require identical(terms, promised.terms(diary, dates))
  require every night in diary.nights {
    every time in hours.start..hours.end {
      spec minute = noon_on(night.number) + time
      spec is_added = was_missed(night, time, dates, terms)
      was_reported(filled, kinds, minute) == (was_reported(entries, kinds, minute) or is_added)
        and was_heard(filled, minute) == (was_heard(entries, minute) or is_added)
    }
  }

  require identical(found, compare(diary, dates, promised)),
    identical(fairest, compare(worse, dates, promised))

  claim if found.verdict == :broken { fairest.verdict == :broken }
}
