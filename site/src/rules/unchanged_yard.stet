// What the neighbors can rely on when the yard changes nothing, stated in terms of their entries.
import ./clock { Hours, noon_on }
import ./cover { Cover, Covered, was_reported }
import ./diary { Entry }
import ./nights { was_heard }
import ./noisy_times
import ./promise { Promise, compare }
import ./survey { Dates, dates_so_far }

// Whoever is listening a whole number of weeks before or after a noise that's covered reports it
// too. The yard's other noise may change as it likes.
spec fn is_the_same_every_week(entries: [Entry], cover: Cover, hours: Hours) -> Bool {
  every night: Int {
    every other: Int {
      every time in hours.start..hours.end {
        if cover.weekdays.has(clock.weekday(night))
            and clock.weekday(other) == clock.weekday(night)
            and was_reported(entries, cover.kinds, noon_on(night) + time)
            and was_heard(entries, noon_on(other) + time) {
          was_reported(entries, cover.kinds, noon_on(other) + time)
        }
      }
    }
  }
}

// Once a minute of the noise that a promise covers has been reported, such a yard never passes.
// This takes the screens' own steps from the entries to the verdict, and `dates` are a summary's.
pub proof fn never_passes(
  entries: [Entry],
  quiet_hours: Hours,
  now: Int,
  dates: Dates,
  promised: Promise,
  night: Int,
  time: Int,
) {
  spec hours = promised.cover.hours else quiet_hours

  require is_the_same_every_week(entries, promised.cover, hours)
  require promised.cover.weekdays.has(clock.weekday(night)), hours.start <= time < hours.end
  require was_reported(entries, promised.cover.kinds, noon_on(night) + time)

  spec all_dates = dates_so_far(entries, quiet_hours, now)
  spec whole = Covered.of(entries, promised.cover, quiet_hours, all_dates, now)
  claim if compare(whole, dates, promised) returns found { found.verdict != :kept }

  prove noisy_times.repeats_weekly(whole.nights, whole.hours)

  // The whole diary has the night of that minute, so its noise is seen.
  prove all_dates.first <= night <= all_dates.last
  prove range_list(all_dates.first, all_dates.last + 1)[night - all_dates.first] == night
  prove whole.nights.map(one => one.number).has(night)
  prove any one in whole.nights { one.number == night }
  prove range_list(hours.start, hours.end)[time - hours.start] == time
  prove every one in whole.nights { one.number != night or one.tally.noisy > 0 }
}
