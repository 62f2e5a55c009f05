// The noise that a promise says nothing about, so that keeping it isn't mistaken for peace.
import ./clock { Hours, noon_on }
import ./cover { Cover, only_kinds, usual_cover, was_reported }
import ./diary { Entry, Kind }
import ./nights { was_noisy }
import ./promise { Promise }
import ./survey { Dates }
import ./timeline { Span, covers }

// `time` is in minutes after the night's noon.
pub spec fn is_covered_noise(
  entries: [Entry],
  cover: Cover,
  quiet_hours: Hours,
  night: Int,
  time: Int,
) -> Bool {
  spec hours = cover.hours else quiet_hours
  cover.weekdays.has(clock.weekday(night))
    and hours.start <= time < hours.end
    and was_reported(entries, cover.kinds, noon_on(night) + time)
}

spec fn uncovered_on(night: Int, entries: [Entry], cover: Cover, quiet_hours: Hours) -> Int {
  range_list(quiet_hours.start, quiet_hours.end).count(
    time => was_noisy(entries, noon_on(night) + time)
      and not is_covered_noise(entries, cover, quiet_hours, night, time)
  )
}

// Minutes of noise in quiet hours that the promise doesn't cover, on the nights of `dates` from its
// first on. A minute that it covers isn't one of them, whatever else was heard then.
pub fn uncovered_minutes(
  entries: [Entry],
  promised: Promise,
  quiet_hours: Hours,
  dates: Dates,
) -> Int {
  claim result
    == range_list(max(dates.first, promised.first_night.day_number()), dates.last + 1)
      .sum(night => uncovered_on(night, entries, promised.cover, quiet_hours))

  Promise { first_night, cover, .. } = promised
  if cover == usual_cover {
    prove every night in range_list(max(dates.first, first_night.day_number()), dates.last + 1) {
      uncovered_on(night, entries, cover, quiet_hours) == 0
    } by {
      prove every kind: Kind { cover.kinds.has(kind) }
      prove cover.weekdays.has(clock.weekday(night))
      prove every time in range_list(quiet_hours.start, quiet_hours.end) {
        not was_noisy(entries, noon_on(night) + time)
          or is_covered_noise(entries, cover, quiet_hours, night, time)
      }
    }

    return 0
  }

  noise = nights.noise_in(entries)
  of_its_kinds = nights.noise_in(only_kinds(entries, cover.kinds))
  shared = quiet_hours.shared_with(cover.hours else quiet_hours)
  first = max(dates.first, first_night.day_number())
  var total = 0
  for night in first..=dates.last {
    invariant total
      == range_list(first, night).sum(one => uncovered_on(one, entries, cover, quiet_hours))

    proof the_rest(
      entries, cover, quiet_hours, night, noise.spans, of_its_kinds.spans, quiet_hours.end,
    )
    total += noise.minutes_in(quiet_hours.on(night))
    if cover.weekdays.has(clock.weekday_of(night)) and shared is some(hours) {
      total -= of_its_kinds.minutes_in(hours.on(night))
    }
  }

  total
}

// Covered noise is noise, so taking its minutes away leaves just the rest. This is up to `end`.
proof fn the_rest(
  entries: [Entry],
  cover: Cover,
  quiet_hours: Hours,
  night: Int,
  noise: [Span],
  of_its_kinds: [Span],
  end: Int,
) {
  require quiet_hours.start <= end <= quiet_hours.end
  require every time in quiet_hours.start..quiet_hours.end {
    spec minute = noon_on(night) + time
    covers(noise, minute) == was_noisy(entries, minute)
      and covers(of_its_kinds, minute) == was_reported(entries, cover.kinds, minute)
  }

  decreases end - quiet_hours.start

  spec hours = cover.hours else quiet_hours
  spec noon = noon_on(night)
  spec covered = range_list(noon + max(quiet_hours.start, hours.start), noon + min(end, hours.end))
    .count(minute => covers(of_its_kinds, minute))
  claim range_list(quiet_hours.start, end).count(
    time => was_noisy(entries, noon + time)
      and not is_covered_noise(entries, cover, quiet_hours, night, time)
  )
    == range_list(noon + quiet_hours.start, noon + end).count(minute => covers(noise, minute))
      - if cover.weekdays.has(clock.weekday(night)) { covered } else { 0 }

  if quiet_hours.start < end {
    the_rest(entries, cover, quiet_hours, night, noise, of_its_kinds, end - 1)
  }
}
