// Which nights count for a promise, and their totals by side, by weekday and by week.
import ./averages { Average }
import ./clock
import ./nights { Night, Tally }
import ./noisy_times

// A night as the comparison sees it.
pub data Reading { night: Int, tally: Tally, is_since: Bool, counts: Bool }

// `times` are the noisy times of the night's weekday.
fn Reading.of(night: Night, first_night: Int, times: [Int]) -> Reading {
  claim result.night == night.number and result.tally == night.tally
  claim result.is_since == (night.number >= first_night)
  claim result.counts
    == (night.tally.heard * 5 >= night.tally.minutes * 4
      and (not result.is_since
        or times.count(time => night.was_heard_at(time)) * 5 >= times.size * 4))

  is_since = night.number >= first_night
  counts = night.tally.is_well_heard() and (not is_since or noisy_times.were_heard(times, night))
  Reading { night: night.number, tally: night.tally, is_since, counts }
}

// `first_night` is the promise's, and `times` has each weekday's noisy times.
pub fn readings_of(nights: [Night], first_night: Int, times: [List<Int>]) -> List<Reading> {
  nights.map(night => Reading.of(night, first_night, times[clock.weekday_of(night.number)]))
}

pub data Period {
  nights: Int,
  disturbed: Int,
  counted: Int,

  // These two are minutes on the nights that count.
  heard: Int,
  noisy: Int,

  // Minutes of noise on all the nights.
  all_noisy: Int,
}

pub fn Period.of(readings: [Reading]) -> Period {
  spec counted = readings.filter(reading => reading.counts)
  claim result.counted == counted.size
  claim result.heard == counted.sum(reading => reading.tally.heard)
  claim result.noisy == counted.sum(reading => reading.tally.noisy)
  claim result.all_noisy == readings.sum(reading => reading.tally.noisy)

  counting = readings.filter(reading => reading.counts)
  Period {
    nights: readings.size,
    disturbed: readings.count(reading => reading.tally.noisy > 0),
    counted: counting.size,
    heard: counting.sum(reading => reading.tally.heard),
    noisy: counting.sum(reading => reading.tally.noisy),
    all_noisy: readings.sum(reading => reading.tally.noisy),
  }
}

// Spreads some minutes over the nights that count, or over one night if none does.
pub fn Period.average(self, minutes: Int) -> Average {
  Average { minutes, nights: max(1, @counted) }
}

// One weekday's nights on each side of the promise. `number` is 0 for Monday.
pub data Weekday { number: Int, noisy_times: List<Int>, before: Period, since: Period }

pub fn Weekday.of(number: Int, times: [Int], readings: [Reading]) -> Weekday {
  own = readings.filter(reading => clock.weekday_of(reading.night) == number)
  Weekday {
    number,
    noisy_times: times,
    before: Period.of(own.filter(reading => not reading.is_since)),
    since: Period.of(own.filter(reading => reading.is_since)),
  }
}

// With nothing to compare it with, it's in neither side's figure.
pub fn Weekday.is_left_out(self) -> Bool { @before.counted == 0 }

pub fn Weekday.is_missed(self) -> Bool { not @noisy_times.is_empty() and @since.counted == 0 }

pub data Week { key first_night: Int, period: Period }

pub fn Week.is_incomplete(self) -> Bool { @period.counted < 7 }

// Minutes of noise on all its nights. It's none if there was no noise and no night counts.
pub fn Week.noise(self) -> Int? {
  if @period.counted == 0 and @period.all_noisy == 0 { return none }
  @period.all_noisy
}

// The nights in sevens, lined up so that no week straddles the start of the promise.
pub fn weeks_of(readings: [Reading], first_night: Int) -> List<Week> {
  var weeks = Map<Int, List<Reading>>()
  for reading in readings {
    week = (reading.night - first_night).floor_div(7)
    weeks.get_or_insert(week, []).push(reading)
  }

  weeks.values().map(week => Week { first_night: week[0].night, period: Period.of(week) })
}
