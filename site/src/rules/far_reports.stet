// Whether a quarter of an hour is in a pattern never depends on reports that are far from it.
import time
import ./clock { Hours, noon_on }
import ./diary { Entry }
import ./nights { Night, is_heard, is_noisy, is_true_to, was_heard, was_noisy }
import ./patterns { is_heard_quarter, is_noisy_quarter, patterns_in, recurs }
import ./slots { Slot }
import ./survey { Survey, dates_so_far }

// On each night of the weekday, the two agree about the quarter and the half hour on each side.
spec fn agree_near(entries: [Entry], others: [Entry], weekday: Int, quarter: Int) -> Bool {
  every night: Int {
    every at in quarter * 15 - 30..quarter * 15 + 45 {
      spec minute = noon_on(night) + at
      if clock.weekday(night) == weekday {
        was_noisy(entries, minute) == was_noisy(others, minute)
          and was_heard(entries, minute) == was_heard(others, minute)
      }
    }
  }
}

spec fn has_quarter(slots: [Slot], weekday: Int, quarter: Int) -> Bool {
  any slot in slots {
    slot.weekday == weekday and slot.hours.start <= quarter * 15 < slot.hours.end
  }
}

// The two diaries can differ in anything else, including the nights on which they begin and end.
// `from` and `to` are a summary's dates, or none for the whole diary.
pub proof fn make_no_difference(
  entries: [Entry],
  others: [Entry],
  hours: Hours,
  now: Int,
  from: time.Date?,
  to: time.Date?,
  one: Survey,
  other: Survey,
  weekday: Int,
  quarter: Int,
) {
  require dates_so_far(entries, hours, now).between(from, to) == one.dates
  require dates_so_far(others, hours, now).between(from, to) == other.dates
  require identical(one, Survey.of(entries, hours, one.dates, hours.last_finished(now)))
  require identical(other, Survey.of(others, hours, other.dates, hours.last_finished(now)))
  require 0 <= weekday < 7, 0 <= quarter < 96, agree_near(entries, others, weekday, quarter)
  claim if patterns_in(one.nights) returns found and patterns_in(other.nights) returns other_found {
    has_quarter(found, weekday, quarter) == has_quarter(other_found, weekday, quarter)
  }

  prove every near in max(0, quarter - 1)..min(96, quarter + 2) {
    both_read_as(one, other, entries, weekday, near)
  } by {
    quarter_reads_as(one.nights, entries, entries, hours, weekday, quarter, near)
    quarter_reads_as(other.nights, entries, others, hours, weekday, quarter, near)
    prove every number: Int {
      if clock.weekday(number) == weekday and is_written_about(entries, number, near) {
        has_night(one, number) == has_night(other, number)
      }
    } by {
      prove if is_written_about(entries, number, near) {
        any at in near * 15..near * 15 + 15 { was_heard(entries, noon_on(number) + at) }
      }
    }
  }

  stretches_agree(one, other, entries, weekday, quarter, quarter)
  if quarter > 0 {
    stretches_agree(one, other, entries, weekday, quarter - 1, quarter)
  }

  if quarter < 95 {
    stretches_agree(one, other, entries, weekday, quarter, quarter + 1)
  }

  three_stretches_decide(one.nights, weekday, quarter)
  three_stretches_decide(other.nights, weekday, quarter)
}

proof fn three_stretches_decide(nights: [Night], weekday: Int, quarter: Int) {
  require 0 <= weekday < 7

  spec own = nights.filter(night => clock.weekday(night.number) == weekday)
  claim if patterns_in(nights) returns found {
    has_quarter(found, weekday, quarter)
      == (recurs(own, quarter - 1, quarter)
        or recurs(own, quarter, quarter)
        or recurs(own, quarter, quarter + 1))
  }
}

spec fn had_noise(entries: [Entry], night: Int, quarter: Int) -> Bool {
  range_list(quarter * 15, quarter * 15 + 15).count(at => was_noisy(entries, noon_on(night) + at))
    > 0
}

spec fn had_listener(entries: [Entry], night: Int, quarter: Int) -> Bool {
  range_list(quarter * 15, quarter * 15 + 15).count(at => was_heard(entries, noon_on(night) + at))
    >= 12
}

spec fn is_written_about(entries: [Entry], night: Int, quarter: Int) -> Bool {
  had_noise(entries, night, quarter) or had_listener(entries, night, quarter)
}

spec fn has_night(diary: Survey, number: Int) -> Bool {
  diary.dates.first <= number <= diary.dates.last
}

// On the weekday's nights, the quarter is as `entries` say.
spec fn reads_as(nights: [Night], entries: [Entry], weekday: Int, quarter: Int) -> Bool {
  every night in nights {
    if clock.weekday(night.number) == weekday {
      is_noisy_quarter(night, quarter) == had_noise(entries, night.number, quarter)
        and is_heard_quarter(night, quarter) == had_listener(entries, night.number, quarter)
    }
  }
}

// That goes for both surveys, and a night that only one has says nothing about the quarter.
spec fn both_read_as(
  one: Survey,
  other: Survey,
  entries: [Entry],
  weekday: Int,
  quarter: Int,
) -> Bool {
  reads_as(one.nights, entries, weekday, quarter)
    and reads_as(other.nights, entries, weekday, quarter)
    and every number: Int {
      if clock.weekday(number) == weekday and is_written_about(entries, number, quarter) {
        has_night(one, number) == has_night(other, number)
      }
    }
}

proof fn quarter_reads_as(
  nights: [Night],
  entries: [Entry],
  others: [Entry],
  hours: Hours,
  weekday: Int,
  quarter: Int,
  near: Int,
) {
  require every night in nights { is_true_to(night, others, hours) }
  require agree_near(entries, others, weekday, quarter)
  require 0 <= near < 96, quarter - 1 <= near <= quarter + 1
  claim reads_as(nights, entries, weekday, near)

  spec times = range_list(near * 15, near * 15 + 15)
  prove every night in nights {
    if clock.weekday(night.number) == weekday {
      is_noisy_quarter(night, near) == had_noise(entries, night.number, near)
        and is_heard_quarter(night, near) == had_listener(entries, night.number, near)
    }
  } by {
    if clock.weekday(night.number) == weekday {
      count_same(
        times,
        at => is_noisy(night, at),
        at => was_noisy(entries, noon_on(night.number) + at),
      )
      count_same(
        times,
        at => is_heard(night, at),
        at => was_heard(entries, noon_on(night.number) + at),
      )
    }
  }
}

proof fn stretches_agree(
  one: Survey,
  other: Survey,
  entries: [Entry],
  weekday: Int,
  first: Int,
  last: Int,
) {
  require both_read_as(one, other, entries, weekday, first),
    both_read_as(one, other, entries, weekday, last)

  spec own = one.nights.filter(night => clock.weekday(night.number) == weekday)
  spec other_own = other.nights.filter(night => clock.weekday(night.number) == weekday)
  claim recurs(own, first, last) == recurs(other_own, first, last)

  counts_agree(
    one,
    other,
    weekday,
    night => is_noisy_quarter(night, first),
    number => had_noise(entries, number, first),
  )
  counts_agree(
    one,
    other,
    weekday,
    night => is_noisy_quarter(night, last),
    number => had_noise(entries, number, last),
  )
  counts_agree(
    one,
    other,
    weekday,
    night => is_noisy_quarter(night, first) or is_noisy_quarter(night, last),
    number => had_noise(entries, number, first) or had_noise(entries, number, last),
  )
  counts_agree(
    one,
    other,
    weekday,
    night => not (is_noisy_quarter(night, first) or is_noisy_quarter(night, last))
      and (is_heard_quarter(night, first) or is_heard_quarter(night, last)),
    number => not (had_noise(entries, number, first) or had_noise(entries, number, last))
      and (had_listener(entries, number, first) or had_listener(entries, number, last)),
  )
}

// If nights are picked by their dates, and two surveys have the same ones of those, they pick as
// many.
proof fn counts_agree(
  one: Survey,
  other: Survey,
  weekday: Int,
  picks: fn(Night) -> Bool,
  picks_date: fn(Int) -> Bool,
) {
  require every night in one.nights {
    clock.weekday(night.number) != weekday or picks(night) == picks_date(night.number)
  }

  require every night in other.nights {
    clock.weekday(night.number) != weekday or picks(night) == picks_date(night.number)
  }

  require every number: Int {
    if clock.weekday(number) == weekday and picks_date(number) {
      has_night(one, number) == has_night(other, number)
    }
  }

  spec own = one.nights.filter(night => clock.weekday(night.number) == weekday)
  spec other_own = other.nights.filter(night => clock.weekday(night.number) == weekday)
  claim own.count(picks) == other_own.count(picks)
  claim (any night in own { picks(night) }) == any night in other_own { picks(night) }

  spec from = min(one.dates.first, other.dates.first)
  spec to = max(one.dates.last, other.dates.last) + 1
  count_by_date(
    one.nights,
    one.dates.first,
    weekday,
    picks,
    number => has_night(one, number) and picks_date(number),
    from,
    to,
  )
  count_by_date(
    other.nights,
    other.dates.first,
    weekday,
    picks,
    number => has_night(one, number) and picks_date(number),
    from,
    to,
  )
  count_range(own, picks)
  count_range(other_own, picks)
}

proof fn count_by_date(
  nights: [Night],
  first: Int,
  weekday: Int,
  picks: fn(Night) -> Bool,
  picks_date: fn(Int) -> Bool,
  from: Int,
  to: Int,
) {
  require every at, night in nights { night.number == first + at }
  require every night in nights {
    clock.weekday(night.number) != weekday or picks(night) == picks_date(night.number)
  }

  require from <= to, from <= first, nights.size == 0 or first + nights.size <= to
  require every number in from..to {
    if clock.weekday(number) == weekday and picks_date(number) {
      first <= number < first + nights.size
    }
  }

  decreases to - from
  claim nights.filter(night => clock.weekday(night.number) == weekday).count(picks)
    == range_list(from, to).count(number => clock.weekday(number) == weekday and picks_date(number))

  if from < to {
    spec size = if nights.size > 0 and first + nights.size == to {
      nights.size - 1
    } else {
      nights.size
    }

    count_by_date(nights[..size], first, weekday, picks, picks_date, from, to - 1)
  }
}
