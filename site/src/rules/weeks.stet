// The nights in sevens, lined up so that no week straddles the start of the promise.
import ./night_totals { are_read, is_total_of }
import ./nights { Night }
import ./periods { Period, Reading, Terms, adds_up }

pub data Week { key first_night: Int, period: Period }

// `weekdays` is how many the promise covers.
pub fn Week.is_incomplete(self, weekdays: Int) -> Bool { @period.counted < weekdays }

// Minutes of noise on all its nights. It's none if there was no noise and no night counts.
pub fn Week.noise(self) -> Int? {
  // No noise is hidden, and a week in which no night counts is never shown as silent.
  claim (result else 0) == @period.all_noisy
  claim (result == 0) == (@period.all_noisy == 0 and @period.counted != 0)

  if @period.counted == 0 and @period.all_noisy == 0 { return none }
  @period.all_noisy
}

// Week 0 begins on `first_night`, which is the promise's.
spec fn week_number(night: Int, first_night: Int) -> Int { (night - first_night).floor_div(7) }

// The weeks are in order, every night is in one, and each has the totals of its own nights.
pub spec fn are_weeks_of(weeks: [Week], nights: [Night], terms: Terms) -> Bool {
  are_in_order(weeks, terms.first_night)
    and (every night in nights { has_week_for(weeks, night.number, terms.first_night) })
    and every week in weeks { is_week_of(week, nights, terms) }
}

spec fn are_in_order(weeks: [Week], first_night: Int) -> Bool {
  every later in 0..weeks.size {
    every earlier in 0..later {
      week_number(weeks[earlier].first_night, first_night)
        < week_number(weeks[later].first_night, first_night)
    }
  }
}

spec fn has_week_for(weeks: [Week], night: Int, first_night: Int) -> Bool {
  any week in weeks {
    week_number(week.first_night, first_night) == week_number(night, first_night)
  }
}

spec fn is_week_of(week: Week, nights: [Night], terms: Terms) -> Bool {
  spec number = week_number(week.first_night, terms.first_night)
  spec own = nights.filter(night => week_number(night.number, terms.first_night) == number)
  own.size > 0 and own[0].number == week.first_night and is_total_of(week.period, own, terms)
}

// The same for readings.
pub spec fn group_readings(weeks: [Week], readings: [Reading], first_night: Int) -> Bool {
  are_in_order(weeks, first_night)
    and (every reading in readings { has_week_for(weeks, reading.night, first_night) })
    and every week in weeks { is_group(week, readings, first_night) }
}

spec fn is_group(week: Week, readings: [Reading], first_night: Int) -> Bool {
  spec number = week_number(week.first_night, first_night)
  spec own = readings.filter(reading => week_number(reading.night, first_night) == number)
  own.size > 0 and own[0].night == week.first_night and adds_up(week.period, own)
}

pub spec fn are_by_date(readings: [Reading]) -> Bool {
  every later in 0..readings.size {
    every earlier in 0..later { readings[earlier].night < readings[later].night }
  }
}

pub fn weeks_of(readings: [Reading], first_night: Int) -> List<Week> {
  proved require are_by_date(readings)
  claim group_readings(result, readings, first_night)

  var weeks = List<Week>(), start = 0
  while start < readings.size {
    // The weeks so far are whole, and have just the readings before `start`.
    invariant every week in weeks { is_group(week, readings, first_night) }
    invariant every at in 0..start { has_week_for(weeks, readings[at].night, first_night) }
    invariant every at in start..readings.size {
      every week in weeks {
        week_number(week.first_night, first_night) < week_number(readings[at].night, first_night)
      }
    }

    end = end_of_week(readings, start, first_night)
    week = Week { first_night: readings[start].night, period: Period.of(readings[start..end]) }
    spec number = week_number(week.first_night, first_night)
    proof only_these(
      readings,
      start,
      end,
      reading => week_number(reading.night, first_night) == number,
    )
    weeks.push(week)
    start = end
  }

  weeks
}

// Where the next week's readings begin.
fn end_of_week(readings: [Reading], start: Int, first_night: Int) -> Int {
  proved require are_by_date(readings), 0 <= start < readings.size

  spec number = week_number(readings[start].night, first_night)
  claim start < result <= readings.size
  claim every at in start..result { week_number(readings[at].night, first_night) == number }
  claim every at in result..readings.size { week_number(readings[at].night, first_night) > number }

  next_week = first_night + 7 * ((readings[start].night - first_night).floor_div(7) + 1)
  var end = start + 1
  while end < readings.size and readings[end].night < next_week { end += 1 }
  end
}

proof fn only_these(readings: [Reading], start: Int, end: Int, picks: fn(Reading) -> Bool) {
  require 0 <= start <= end <= readings.size
  require every at, reading in readings { picks(reading) == (start <= at < end) }
  claim identical(readings.filter(picks), readings[start..end])

  filter_join(readings[..start] + readings[start..end], readings[end..], picks)
  filter_join(readings[..start], readings[start..end], picks)
}

pub proof fn weeks_agree(weeks: [Week], readings: [Reading], nights: [Night], terms: Terms) {
  require are_read(readings, nights, terms), group_readings(weeks, readings, terms.first_night)
  claim are_weeks_of(weeks, nights, terms)

  prove every week in weeks { is_week_of(week, nights, terms) } by {
    spec number = week_number(week.first_night, terms.first_night)
    night_totals.picks_agree(
      readings,
      nights,
      terms,
      reading => week_number(reading.night, terms.first_night) == number,
      night => week_number(night.number, terms.first_night) == number,
    )
    night_totals.totals_agree(
      readings.filter(reading => week_number(reading.night, terms.first_night) == number),
      nights.filter(night => week_number(night.number, terms.first_night) == number),
      terms,
    )
  }
}
