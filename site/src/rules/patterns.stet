// Looks for noise that comes back on the same weekday, at about the same time.
import ./clock { Hours, noon_on }
import ./diary { Entry }
import ./nights {
  Night, Outcome, is_heard, is_noisy, is_true_to, was_disturbed_in, was_heard, was_noisy,
}
import ./slots { Slot, is_slot_of, nights_on }
import ./survey { Dates, Survey }

// Twice can be a coincidence.
pub const needed_repeats = 3

// A night's quarters of an hour are numbered from 0, which begins at noon.
const quarters_a_night = 96

pub spec fn is_noisy_quarter(night: Night, quarter: Int) -> Bool {
  range_list(quarter * 15, quarter * 15 + 15).count(time => is_noisy(night, time)) > 0
}

pub spec fn is_heard_quarter(night: Night, quarter: Int) -> Bool {
  range_list(quarter * 15, quarter * 15 + 15).count(time => is_heard(night, time)) >= 12
}

// Whether the quarters from `first` to `last` are a stretch that recurs on these nights, which are
// one weekday's. A stretch is one quarter, or two in a row, each of which has had noise.
pub spec fn recurs(nights: [Night], first: Int, last: Int) -> Bool {
  spec noisy =
    nights.count(night => is_noisy_quarter(night, first) or is_noisy_quarter(night, last))
  spec against = nights.count(
    night => not (is_noisy_quarter(night, first) or is_noisy_quarter(night, last))
      and (is_heard_quarter(night, first) or is_heard_quarter(night, last))
  )

  0 <= first <= last <= min(first + 1, 95)
    and (any night in nights { is_noisy_quarter(night, first) })
    and (any night in nights { is_noisy_quarter(night, last) })
    and noisy >= 3
    and against <= noisy
}

// The hours are one stretch that recurs, or a chain of them in which each overlaps the next.
spec fn is_chain(nights: [Night], hours: Hours) -> Bool {
  spec (first, last) = (hours.start / 15, hours.end / 15 - 1)
  hours.start % 15 == 0
    and hours.end % 15 == 0
    and (first < last or recurs(nights, first, first))
    and every quarter in first..last { recurs(nights, quarter, quarter + 1) }
}

spec fn takes_in(hours: Hours, first: Int, last: Int) -> Bool {
  hours.start <= first * 15 and last * 15 + 15 <= hours.end
}

spec fn is_pattern(slot: Slot, nights: [Night]) -> Bool {
  is_slot_of(slot, nights)
    and slot.noisy_nights.size >= 3
    and is_chain(nights.filter(night => clock.weekday(night.number) == slot.weekday), slot.hours)
}

spec fn meets(slot: Slot, weekday: Int, hours: Hours) -> Bool {
  slot.weekday == weekday and slot.hours.start < hours.end and hours.start < slot.hours.end
}

spec fn are_apart(slots: [Slot]) -> Bool {
  every at, slot in slots {
    every other_at, other in slots {
      at == other_at or not meets(slot, other.weekday, other.hours)
    }
  }
}

// Each stretch that recurs is wholly in a pattern.
spec fn misses_none(slots: [Slot], nights: [Night], weekday: Int) -> Bool {
  spec own = nights.filter(night => clock.weekday(night.number) == weekday)
  every first: Int {
    every last: Int {
      if recurs(own, first, last) {
        any slot in slots {
          slot.weekday == weekday and takes_in(slot.hours, first, last)
        }
      }
    }
  }
}

// The patterns, with the most frequent first.
pub fn patterns_in(nights: [Night]) -> List<Slot> {
  // Each is true to the nights and has noise on at least three, and no time of the week is in two.
  claim every slot in result { is_pattern(slot, nights) }
  claim are_apart(result)
  claim every at in 1..result.size {
    result[at - 1].noisy_nights.size >= result[at].noisy_nights.size
  }

  // None is missed.
  claim every weekday in 0..7 { misses_none(result, nights, weekday) }

  var found = List<Slot>()
  for weekday in 0..7 {
    invariant every slot in found { slot.weekday < weekday and is_pattern(slot, nights) }
    invariant every done in 0..weekday { misses_none(found, nights, done) }

    found.extend(patterns_on(nights, weekday))
  }

  found.sorted_by(slot => -slot.noisy_nights.size)
}

fn patterns_on(nights: [Night], weekday: Int) -> List<Slot> {
  claim every slot in result { slot.weekday == weekday and is_pattern(slot, nights) }
  claim are_apart(result)
  claim misses_none(result, nights, weekday)

  own = nights_on(nights, weekday)
  chains = chains_in(own)
  prove every hours in chains { own.count(night => was_disturbed_in(night, hours)) >= 3 } by {
    chains_have_noise(own, hours)
  }

  chains.map(hours => Slot.of(nights, weekday, hours))
}

// Two stretches overlap only by sharing a quarter, so a pattern runs on for as long as each quarter
// recurs together with the next.
fn chains_in(nights: [Night]) -> List<Hours> {
  claim every hours in result { is_chain(nights, hours) }
  claim are_in_order(result)
  claim are_taken_in(nights, result, 96)

  var found = List<Hours>(), first = 0
  for last in 0..quarters_a_night {
    invariant 0 <= first <= last and (first < 96 or last == 96) and (last < 96 or first == 96)
    invariant every quarter in first..last { recurs(nights, quarter, quarter + 1) }
    invariant every hours in found { is_chain(nights, hours) and hours.end <= first * 15 }
    invariant are_in_order(found) and are_taken_in(nights, found, first)

    if last + 1 < quarters_a_night and stretch_recurs(nights, last, last + 1) { continue }
    if first < last or stretch_recurs(nights, last, last) {
      found.push(Hours { start: first * 15, end: last * 15 + 15 })
    }

    first = last + 1
  }

  found
}

spec fn are_in_order(chains: [Hours]) -> Bool {
  every later in 0..chains.size {
    every earlier in 0..later { chains[earlier].end <= chains[later].start }
  }
}

// The chains have each stretch that recurs and begins before the quarter `end`.
spec fn are_taken_in(nights: [Night], chains: [Hours], end: Int) -> Bool {
  every first in 0..end {
    every last in first..=first + 1 {
      not recurs(nights, first, last) or any hours in chains { takes_in(hours, first, last) }
    }
  }
}

// A chain has all the noisy weeks of its first stretch.
proof fn chains_have_noise(nights: [Night], hours: Hours) {
  require is_chain(nights, hours)
  claim nights.count(night => was_disturbed_in(night, hours)) >= 3

  spec first = hours.start / 15
  spec last = min(first + 1, hours.end / 15 - 1)
  prove recurs(nights, first, last)
  prove every night in nights {
    if is_noisy_quarter(night, first) or is_noisy_quarter(night, last) {
      was_disturbed_in(night, hours)
    }
  }
}

fn stretch_recurs(nights: [Night], first: Int, last: Int) -> Bool {
  require 0 <= first <= last <= first + 1, last < quarters_a_night
  claim result == recurs(nights, first, last)

  if not (has_had_noise(nights, first) and has_had_noise(nights, last)) { return false }
  var noisy = 0, against = 0
  for night in nights {
    match (outcome_of(night, first), outcome_of(night, last)) {
      (:disturbed, _) | (_, :disturbed) => noisy += 1
      (:quiet, _) | (_, :quiet) => against += 1
      else => {}
    }
  }

  noisy >= needed_repeats and against <= noisy
}

fn has_had_noise(nights: [Night], quarter: Int) -> Bool {
  nights.any(night => outcome_of(night, quarter) == :disturbed)
}

fn outcome_of(night: Night, quarter: Int) -> Outcome {
  claim (result == :disturbed) == is_noisy_quarter(night, quarter)
  claim (result == :quiet)
    == (not is_noisy_quarter(night, quarter) and is_heard_quarter(night, quarter))

  night.outcome_in(Hours { start: quarter * 15, end: quarter * 15 + 15 })
}

// In terms of the entries: a noise that's reported at one minute on three of a weekday's
// nights is always found, unless there are more on which someone listened in that quarter of an
// hour and didn't report it.
pub proof fn a_weekly_noise_is_found(
  entries: [Entry],
  quiet_hours: Hours,
  dates: Dates,
  last_over: Int,
  survey: Survey,
  weekday: Int,
  quarter: Hours,
  time: Int,
) {
  require identical(survey, Survey.of(entries, quiet_hours, dates, last_over)), 0 <= weekday < 7
  require quarter.start % 15 == 0,
    quarter.end == quarter.start + 15,
    quarter.start <= time < quarter.end

  spec own = survey.nights.filter(night => clock.weekday(night.number) == weekday)
  spec reported = own.count(night => was_noisy(entries, noon_on(night.number) + time))
  spec not_reported =
    own.count(night => listened_without_noise(entries, night.number, quarter, time))
  claim if reported >= 3 and reported >= not_reported and patterns_in(survey.nights) returns found {
    any slot in found { meets(slot, weekday, quarter) }
  }

  spec times = range_list(quarter.start, quarter.end)
  prove times[time - quarter.start] == time and times.has(time)
  prove every night in own { is_true_to(night, entries, quiet_hours) }
  spec number = quarter.start / 15
  prove every night in own {
    if was_noisy(entries, noon_on(night.number) + time) { is_noisy_quarter(night, number) }
  }

  prove every night in own {
    if is_heard_quarter(night, number) and not is_noisy_quarter(night, number) {
      listened_without_noise(entries, night.number, quarter, time)
    }
  }

  prove if reported >= 3 and reported >= not_reported { recurs(own, number, number) }
}

spec fn listened_without_noise(entries: [Entry], night: Int, quarter: Hours, time: Int) -> Bool {
  not was_noisy(entries, noon_on(night) + time)
    and any heard in quarter.start..quarter.end { was_heard(entries, noon_on(night) + heard) }
}
