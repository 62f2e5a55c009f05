// Looks for noise that comes back on the same weekday, at about the same time.
import ./clock { Hours, noon_on }
import ./diary { Entry }
import ./nights {
  Night, is_noisy, is_true_to, was_disturbed_in, was_heard, was_noisy, was_quiet_in,
}
import ./slots { Slot, is_slot_of, nights_on, recurs_in }
import ./survey { Dates, Survey }

// What "about the same time" means: up to four quarters of an hour, of which the first and the last
// have had noise on that weekday.
spec fn is_short_stretch(nights: [Night], weekday: Int, hours: Hours) -> Bool {
  spec own = nights.filter(night => clock.weekday(night.number) == weekday)
  is_trimmed(own, hours)
}

spec fn is_trimmed(nights: [Night], hours: Hours) -> Bool {
  hours.start % 15 == 0
    and hours.end % 15 == 0
    and hours.end - hours.start <= 60
    and has_noise_in_quarter(nights, hours.start / 15)
    and has_noise_in_quarter(nights, hours.end / 15 - 1)
}

spec fn has_noise_in_quarter(nights: [Night], quarter: Int) -> Bool {
  any night in nights {
    range_list(quarter * 15, quarter * 15 + 15).count(time => is_noisy(night, time)) > 0
  }
}

spec fn is_pattern(slot: Slot, nights: [Night]) -> Bool {
  is_slot_of(slot, nights)
    and recurs_in(nights, slot.weekday, slot.hours)
    and slot.noisy_nights.size >= max(3, slot.quiet)
}

spec fn meets(slot: Slot, weekday: Int, hours: Hours) -> Bool {
  slot.weekday == weekday and slot.hours.start < hours.end and hours.start < slot.hours.end
}

spec fn are_apart(slots: [Slot]) -> Bool {
  every at, slot in slots {
    every other_at, other in slots {
      at == other_at or not meets(slot, other.weekday, other.hours)
    }
  }
}

// Wherever noise recurs at about the same time, there's a pattern at that time.
spec fn misses_none(slots: [Slot], nights: [Night], weekday: Int) -> Bool {
  every hours: Hours {
    if is_short_stretch(nights, weekday, hours) and recurs_in(nights, weekday, hours) {
      any slot in slots { meets(slot, weekday, hours) }
    }
  }
}

// The slots that recur, with the most frequent first.
pub fn patterns_in(nights: [Night]) -> List<Slot> {
  claim every slot in result {
    slot.noisy_nights.size >= 3 and slot.noisy_nights.size * 2 >= slot.known()
  }

  // Each is true to the nights, and no time of the week is in two.
  claim every slot in result { is_pattern(slot, nights) }
  claim are_apart(result)
  claim every at in 1..result.size {
    result[at - 1].noisy_nights.size >= result[at].noisy_nights.size
  }

  // None is missed.
  claim every weekday in 0..7 { misses_none(result, nights, weekday) }

  var found = List<Slot>()
  for weekday in 0..7 {
    invariant are_apart(found)
    invariant every slot in found { slot.weekday < weekday and is_pattern(slot, nights) }
    invariant every done in 0..weekday { misses_none(found, nights, done) }

    found.extend(patterns_on(nights, weekday))
  }

  found.sorted_by(slot => -slot.noisy_nights.size)
}

// A wide stretch can look quiet on a night when nobody heard its noisy minutes, so the short ones
// are tried too, wherever no pattern has been found.
fn patterns_on(nights: [Night], weekday: Int) -> List<Slot> {
  claim every slot in result { slot.weekday == weekday and is_pattern(slot, nights) }
  claim are_apart(result)
  claim misses_none(result, nights, weekday)

  own = nights_on(nights, weekday)
  proof filter_all(own, night => clock.weekday(night.number) == weekday)
  wide = recurring_hours(own, weekday).map(hours => narrowed(own, weekday, hours))
  first_to_recur(own, weekday, wide + short_stretches(own))
}

// Takes each of the hours that recurs, unless it overlaps one that's been taken.
fn first_to_recur(nights: [Night], weekday: Int, tried: [Hours]) -> List<Slot> {
  claim every slot in result { slot.weekday == weekday and is_pattern(slot, nights) }
  claim are_apart(result)
  claim every hours in tried {
    not recurs_in(nights, weekday, hours) or any slot in result { meets(slot, weekday, hours) }
  }

  var found = List<Slot>()
  for at, hours in tried {
    invariant are_apart(found)
    invariant every slot in found { slot.weekday == weekday and is_pattern(slot, nights) }
    invariant every done in tried[..at] {
      not recurs_in(nights, weekday, done) or any slot in found { meets(slot, weekday, done) }
    }

    if found.any(slot => slot.hours.overlaps(hours)) { continue }
    slot = Slot.of(nights, weekday, hours)
    if slot.recurs() { found.push(slot) }
  }

  found
}

// Each run of up to four quarters of an hour whose first and last have had noise. The unbroken
// runs come first, so that a stray noise isn't taken for part of a habit, and then the longest.
fn short_stretches(nights: [Night]) -> List<Hours> {
  claim every hours: Hours {
    if is_trimmed(nights, hours) { result.has(hours) }
  }

  had_noise = List.filled_by(96, quarter => has_noise(nights, quarter))
  var found = List<Hours>()
  for length in reverse 1..=4 {
    invariant every hours: Hours {
      if is_trimmed(nights, hours) and hours.end - hours.start > length * 15 { found.has(hours) }
    }

    for first in 0..=96 - length {
      invariant every hours: Hours {
        if is_trimmed(nights, hours)
            and (hours.end - hours.start > length * 15
              or (hours.end - hours.start == length * 15 and hours.start < first * 15)) {
          found.has(hours)
        }
      }

      if had_noise[first] and had_noise[first + length - 1] {
        found.push(Hours { start: first * 15, end: (first + length) * 15 })
      }
    }
  }

  found.sorted_by(hours => had_noise[hours.start / 15..hours.end / 15].count(one => not one))
}

fn has_noise(nights: [Night], quarter: Int) -> Bool {
  claim result == has_noise_in_quarter(nights, quarter)

  hours = Hours { start: quarter * 15, end: quarter * 15 + 15 }
  nights.any(night => night.outcome_in(hours) == :disturbed)
}

// Tries an hour at every quarter, so that 4:55 one week and 5:05 the next are seen as one habit.
fn recurring_hours(nights: [Night], weekday: Int) -> List<Hours> {
  var found = List<Hours>()
  for start in 0..=clock.minutes_a_day - 60 by 15 {
    hour = Hours { start, end: start + 60 }
    if not Slot.of(nights, weekday, hour).recurs() { continue }
    if found.last() is some(last) and start < last.end {
      found[found.size - 1] = Hours { start: last.start, end: hour.end }
    } else {
      found.push(hour)
    }
  }

  found
}

// Trims the hours to the quarters in which there was noise.
fn narrowed(nights: [Night], weekday: Int, hours: Hours) -> Hours {
  var noisy = List<Hours>()
  for start in hours.start..hours.end by 15 {
    quarter = Hours { start, end: start + 15 }
    if not Slot.of(nights, weekday, quarter).noisy_nights.is_empty() { noisy.push(quarter) }
  }

  Hours { start: noisy[0].start, end: noisy[noisy.size - 1].end }
}

// In terms of the entries: a noise that's reported at one minute on three of a weekday's
// nights is always found, unless there are more on which someone listened in that quarter of an
// hour and didn't report it.
pub proof fn a_weekly_noise_is_found(
  entries: [Entry],
  quiet_hours: Hours,
  dates: Dates,
  survey: Survey,
  weekday: Int,
  quarter: Hours,
  time: Int,
) {
  require identical(survey, Survey.of(entries, quiet_hours, dates)), 0 <= weekday < 7
  require quarter.start % 15 == 0,
    quarter.end == quarter.start + 15,
    quarter.start <= time < quarter.end

  spec own = survey.nights.filter(night => clock.weekday(night.number) == weekday)
  spec reported = own.count(night => was_noisy(entries, noon_on(night.number) + time))
  spec not_reported =
    own.count(night => listened_without_noise(entries, night.number, quarter, time))
  claim if reported >= 3 and reported >= not_reported and patterns_in(survey.nights) returns found {
    any slot in found { meets(slot, weekday, quarter) }
  }

  spec times = range_list(quarter.start, quarter.end)
  prove times[time - quarter.start] == time and times.has(time)
  prove every night in own { is_true_to(night, entries, quiet_hours) }
  prove every night in own {
    if was_noisy(entries, noon_on(night.number) + time) { was_disturbed_in(night, quarter) }
  }

  prove every night in own {
    if was_quiet_in(night, quarter) { listened_without_noise(entries, night.number, quarter, time) }
  }

  prove reported <= own.count(night => was_disturbed_in(night, quarter))
  prove not_reported >= own.count(night => was_quiet_in(night, quarter))
  prove if reported >= 3 { is_short_stretch(survey.nights, weekday, quarter) }
}

spec fn listened_without_noise(entries: [Entry], night: Int, quarter: Hours, time: Int) -> Bool {
  not was_noisy(entries, noon_on(night) + time)
    and any heard in quarter.start..quarter.end { was_heard(entries, noon_on(night) + heard) }
}
