// The diary keeps time by the clock on the wall, so it reads the same on every device. A minute is
// counted from the start of 1970. A night runs from noon to noon, and is numbered, like a day, by
// the date on which it begins.
import time
import ./timeline { Span }

pub const minutes_a_day = 1440
const noon = 720

pub fn minute_at(date: time.Date, of_day: time.TimeOfDay) -> Int {
  date.day_number() * minutes_a_day + of_day.hour * 60 + of_day.minute
}

pub fn date_of(minute: Int) -> time.Date { evening_of(minute.floor_div(minutes_a_day)) }

pub fn time_of(minute: Int) -> time.TimeOfDay {
  time.TimeOfDay.from_ms_since_midnight(minute.floor_mod(minutes_a_day) * 60_000)
}

pub fn evening_of(night: Int) -> time.Date { time.Date.from_day_number(night) }

// From 0 for Monday to 6 for Sunday. Day 0 was a Thursday.
pub fn weekday_of(night: Int) -> Int { (night + 3).floor_mod(7) }

// The same for claims, whose numbers have no limit.
pub spec fn weekday(night: Int) -> Int { (night + 3).floor_mod(7) }

// The minute at which a night begins, for claims.
pub spec fn noon_on(night: Int) -> Int { night * 1440 + 720 }

pub fn night_of(minute: Int) -> Int {
  claim noon_on(result) <= minute < noon_on(result + 1)

  (minute - noon).floor_div(minutes_a_day)
}

pub fn whole_night(night: Int) -> Span {
  claim result.start == noon_on(night) and result.end == noon_on(night + 1)

  every_hour.on(night)
}

// A part of every night, such as the quiet hours, in minutes after noon.
pub data Hours { start: Int, end: Int } where 0 <= start < end <= minutes_a_day

const every_hour = Hours { start: 0, end: minutes_a_day }

// From 10 pm to 7 am.
pub const usual_quiet_hours = Hours { start: 600, end: 1140 }

// Returns none if the hours would be empty, or would run through noon into another night.
pub fn Hours.between(from: time.TimeOfDay, until: time.TimeOfDay) -> Hours? {
  start = after_noon(from)
  end = if after_noon(until) == 0 { minutes_a_day } else { after_noon(until) }
  if start >= end { return none }
  Hours { start, end }
}

pub fn after_noon(of_day: time.TimeOfDay) -> Int {
  (of_day.hour * 60 + of_day.minute + noon) % minutes_a_day
}

pub fn Hours.on(self, night: Int) -> Span {
  claim result.start == noon_on(night) + @start and result.end == noon_on(night) + @end

  begins = night * minutes_a_day + noon
  Span { start: begins + @start, end: begins + @end }
}

pub fn Hours.overlaps(self, other: Hours) -> Bool { @start < other.end and other.start < @end }

pub fn Hours.shared_with(self, other: Hours) -> Hours? {
  if not @overlaps(other) { return none }
  Hours { start: max(@start, other.start), end: min(@end, other.end) }
}

// The latest night on which these hours are over.
pub fn Hours.last_finished(self, now: Int) -> Int {
  claim noon_on(result) + @end <= now < noon_on(result + 1) + @end

  tonight = night_of(now)
  if @on(tonight).end <= now { tonight } else { tonight - 1 }
}

pub fn Hours.from(self) -> time.TimeOfDay { time_of(noon + @start) }

pub fn Hours.until(self) -> time.TimeOfDay { time_of(noon + @end) }

// So a minute can't be counted on two nights.
pub proof fn nights_never_overlap(hours: Hours, earlier: Int, later: Int) {
  claim if earlier < later { hours.on(earlier).end <= hours.on(later).start }
}

// Counting some of a night's minutes is the same as counting their times after noon.
pub proof fn count_from_noon(noon_minute: Int, from: Int, to: Int, passes: fn(Int) -> Bool) {
  require from <= to
  decreases to - from
  claim range_list(noon_minute + from, noon_minute + to).count(passes)
    == range_list(from, to).count(time => passes(noon_minute + time))

  if from < to { count_from_noon(noon_minute, from, to - 1, passes) }
}
