// The noise that a promise says nothing about, so that keeping it isn't mistaken for peace.
import ./clock { Hours, noon_on }
import ./cover { Cover, only_kinds, was_reported }
import ./diary { Entry }
import ./nights { was_noisy }
import ./promise { Promise }
import ./survey { Dates }

// `time` is in minutes after the night's noon.
pub spec fn is_covered_noise(
  entries: [Entry],
  cover: Cover,
  quiet_hours: Hours,
  night: Int,
  time: Int,
) -> Bool {
  spec hours = cover.hours else quiet_hours
  cover.weekdays.has(clock.weekday(night))
    and hours.start <= time < hours.end
    and was_reported(entries, cover.kinds, noon_on(night) + time)
}

spec fn uncovered_on(night: Int, entries: [Entry], cover: Cover, quiet_hours: Hours) -> Int {
  range_list(quiet_hours.start, quiet_hours.end).count(
    time => was_noisy(entries, noon_on(night) + time)
      and not is_covered_noise(entries, cover, quiet_hours, night, time)
  )
}

// Minutes of noise in quiet hours that the promise doesn't cover, on the nights of `dates` from its
// first on. A minute that it covers isn't one of them, whatever else was heard then.
pub fn uncovered_minutes(
  entries: [Entry],
  promised: Promise,
  quiet_hours: Hours,
  dates: Dates,
) -> Int {
  claim result
    == range_list(max(dates.first, promised.first_night.day_number()), dates.last + 1)
      .sum(night => uncovered_on(night, entries, promised.cover, quiet_hours))

  Promise { first_night, cover, .. } = promised
  noise = nights.noise_in(entries)
  of_its_kinds = nights.noise_in(only_kinds(entries, cover.kinds))
  shared = quiet_hours.shared_with(cover.hours else quiet_hours)
  first = max(dates.first, first_night.day_number())
  var total = 0
  for night in first..=dates.last {
    invariant total
      == range_list(first, night).sum(one => uncovered_on(one, entries, cover, quiet_hours))

    total += noise.minutes_in(quiet_hours.on(night))
    if cover.weekdays.has(clock.weekday_of(night)) and shared is some(hours) {
      total -= of_its_kinds.minutes_in(hours.on(night))
    }
  }

  total
}
