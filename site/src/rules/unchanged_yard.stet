// What the neighbors can rely on when the yard changes nothing, stated in terms of their entries.
import ./clock { Hours, noon_on }
import ./diary { Entry }
import ./nights { is_noisy, was_heard, was_noisy }
import ./noisy_times
import ./promise { Promise, compare }
import ./survey { Dates, Survey, dates_so_far }

const minutes_a_week = 7 * 24 * 60

// Whoever is listening a whole number of weeks before or after a noise reports it too.
spec fn is_the_same_every_week(entries: [Entry]) -> Bool {
  every minute: Int {
    every other: Int {
      if (other - minute) % minutes_a_week == 0
          and was_noisy(entries, minute)
          and was_heard(entries, other) {
        was_noisy(entries, other)
      }
    }
  }
}

// Once a minute of its noise in quiet hours has been reported, such a yard never passes. This takes
// the screens' own steps from the entries to the verdict, and `dates` are a summary's.
pub proof fn never_passes(
  entries: [Entry],
  hours: Hours,
  now: Int,
  dates: Dates,
  promised: Promise,
  night: Int,
  time: Int,
) {
  require is_the_same_every_week(entries)
  require hours.start <= time < hours.end, was_noisy(entries, noon_on(night) + time)

  spec whole =
    Survey.of(entries, hours, dates_so_far(entries, hours, now), hours.last_finished(now))
  claim if compare(whole, dates, promised) returns found { found.verdict != :kept }

  prove noisy_times.repeats_weekly(whole.nights, whole.quiet_hours)

  // The whole diary has the night of that minute, so its noise is seen.
  prove whole.dates.first <= night <= whole.dates.last
  spec noisy = whole.nights[night - whole.dates.first]
  prove range_list(hours.start, hours.end)[time - hours.start] == time
  prove noisy.tally.noisy > 0
}
