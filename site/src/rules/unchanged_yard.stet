// What the neighbors can rely on when the yard changes nothing, stated in terms of their entries.
import ./diary { Entry }
import ./nights { nights_of, was_heard, was_noisy }
import ./noisy_times
import ./promise { Promise, compare }
import ./survey { Dates, Survey }

const minutes_a_week = 7 * 24 * 60

// Whoever is listening a whole number of weeks before or after a noise reports it too.
spec fn is_the_same_every_week(entries: [Entry]) -> Bool {
  every minute: Int {
    every other: Int {
      if (other - minute) % minutes_a_week == 0
          and was_noisy(entries, minute)
          and was_heard(entries, other) {
        was_noisy(entries, other)
      }
    }
  }
}

// Such a yard can only be said to have kept its promise if no night of the diary has any noise.
pub proof fn never_passes(entries: [Entry], whole: Survey, dates: Dates, promised: Promise) {
  require is_the_same_every_week(entries)
  require whole.nights == nights_of(entries, whole.quiet_hours, whole.dates.first, whole.dates.last)
  claim if compare(whole, dates, promised) returns found {
    found.verdict != :kept or every night in whole.nights { night.tally.noisy == 0 }
  }

  prove noisy_times.repeats_weekly(whole.nights, whole.quiet_hours)
}
