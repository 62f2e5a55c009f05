// The times of night at which a weekday has had noise. A time is a number of minutes after noon.
import ./clock { Hours }
import ./cover { Covered }
import ./nights { Night, is_heard, is_noisy }
import ./survey { Dates }

pub spec fn times_in(nights: [Night], weekday: Int, hours: Hours) -> [Int] {
  range_list(hours.start, hours.end).filter(time => is_noisy_time(nights, weekday, time))
}

pub spec fn is_noisy_time(nights: [Night], weekday: Int, time: Int) -> Bool {
  any night in nights {
    clock.weekday(night.number) == weekday and night.tally.noisy > 0 and is_noisy(night, time)
  }
}

// Any noise that the nights have is since the promise, and outside the dates.
pub spec fn hides_all_noise(nights: [Night], dates: Dates, first_night: Int) -> Bool {
  every night in nights {
    night.tally.noisy == 0
      or (night.number >= first_night and not (dates.first <= night.number <= dates.last))
  }
}

// Each weekday's noisy times, for judging `dates` by a promise that began on `first_night`. They
// come from every night before it, whichever dates are chosen. If all the noise is later and
// outside those dates, they come from that, or the dates could hide it.
pub fn by_weekday(diary: Covered, dates: Dates, first_night: Int) -> List<List<Int>> {
  spec earlier = diary.nights.filter(night => night.number < first_night)
  spec is_hidden = hides_all_noise(diary.nights, dates, first_night)

  claim result.size == 7
  claim every weekday in 0..7 {
    result[weekday]
      == times_in(if is_hidden { diary.nights } else { earlier }, weekday, diary.hours)
  }

  // If the yard never changes, no night has more or less noise than its noisy times allow, and no
  // choice of dates can leave its noise with none.
  claim if repeats_weekly(diary.nights, diary.hours) {
    every night in diary.nights {
      spec times = result[clock.weekday(night.number)]
      is_bounded(night, first_night, times) and (not is_hidden or night.tally.noisy <= times.size)
    }
  }

  is_seen = diary.nights.any(
    night => night.tally.noisy > 0 and (night.number < first_night or dates.has(night.number))
  )

  known = diary.nights.filter(night => night.number < first_night or not is_seen)
  spec is_same = repeats_weekly(diary.nights, diary.hours)
  prove every night in diary.nights {
    spec times = times_in(known, clock.weekday(night.number), diary.hours)
    if is_same {
      is_bounded(night, first_night, times) and (is_seen or night.tally.noisy <= times.size)
    }
  } by {
    if is_same { bound_the_noise(diary.nights, known, diary.hours, night) }
  }

  List.filled_by(7, weekday => find(known, weekday, diary.hours))
}

// The minutes of the hours that had noise on any of these nights of the weekday, in order.
fn find(nights: [Night], weekday: Int, hours: Hours) -> List<Int> {
  claim result == times_in(nights, weekday, hours)

  noisy =
    nights.filter(night => clock.weekday_of(night.number) == weekday and night.tally.noisy > 0)
  var times = List<Int>()
  for time in hours.start..hours.end {
    if noisy.any(night => night.had_noise_at(time)) { times.push(time) }
  }

  times
}

// From the start of the times to their end, to tell people when to listen.
pub fn hours_around(times: [Int]) -> Hours? {
  claim (result is none) == times.is_empty()
  claim if result is some(hours) {
    times.has(hours.start)
      and times.has(hours.end - 1)
      and every time in times { hours.start <= time < hours.end }
  }

  Hours { start: try times.min(), end: (try times.max()) + 1 }
}

// Noise that was reported on one night was reported at the same time on each other night of that
// weekday, if anyone was listening then.
pub spec fn repeats_weekly(nights: [Night], hours: Hours) -> Bool {
  every night in nights {
    night.tally.noisy == range_list(hours.start, hours.end).count(time => is_noisy(night, time))
      and every other in nights {
        every time in hours.start..hours.end {
          if clock.weekday(other.number) == clock.weekday(night.number)
              and is_noisy(other, time)
              and is_heard(night, time) {
            is_noisy(night, time)
          }
        }
      }
  }
}

// Then a night has noise at all the noisy times that it heard, and if it's one of the nights that
// they came from, it has no other.
proof fn bound_the_noise(nights: [Night], known: [Night], hours: Hours, night: Night) {
  require repeats_weekly(nights, hours), nights.has(night), every one in known { nights.has(one) }

  spec weekday = clock.weekday(night.number)
  spec times = times_in(known, weekday, hours)
  claim times.count(time => is_heard(night, time)) <= night.tally.noisy
  claim if known.has(night) { night.tally.noisy <= times.size }

  spec minutes = range_list(hours.start, hours.end)
  prove every time in minutes {
    if is_noisy_time(known, weekday, time) and is_heard(night, time) { is_noisy(night, time) }
  }

  prove if known.has(night) and night.tally.noisy > 0 {
    every time in minutes {
      if is_noisy(night, time) { is_noisy_time(known, weekday, time) }
    }
  }
}

pub spec fn is_bounded(night: Night, first_night: Int, times: [Int]) -> Bool {
  times.count(time => is_heard(night, time)) <= night.tally.noisy
    and (night.number >= first_night or night.tally.noisy <= times.size)
}

// The times are minutes of the hours, in order, and none is there twice.
pub spec fn are_times_in(times: [Int], hours: Hours) -> Bool {
  times == range_list(hours.start, hours.end).filter(time => times.has(time))
}

pub proof fn times_are_in_hours(nights: [Night], weekday: Int, hours: Hours) {
  spec times = times_in(nights, weekday, hours)
  claim are_times_in(times, hours)
}

pub spec fn has_same_noise(one: Night, other: Night, hours: Hours) -> Bool {
  one.number == other.number
    and one.tally.noisy == other.tally.noisy
    and every time in hours.start..hours.end { is_noisy(one, time) == is_noisy(other, time) }
}

pub proof fn same_noise_same_times(others: [Night], nights: [Night], hours: Hours) {
  require every night in nights {
    any other in others { has_same_noise(other, night, hours) }
  }

  require every other in others {
    any night in nights { has_same_noise(other, night, hours) }
  }

  claim every weekday in 0..7 {
    times_in(others, weekday, hours) == times_in(nights, weekday, hours)
  }

  prove every weekday in 0..7 {
    times_in(others, weekday, hours) == times_in(nights, weekday, hours)
  } by {
    filter_same(
      range_list(hours.start, hours.end),
      time => is_noisy_time(others, weekday, time),
      time => is_noisy_time(nights, weekday, time),
    )
  }
}
