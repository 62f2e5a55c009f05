// Short ways to write times, entries and streets in tests.
import time
import ./clock { Hours }
import ./diary { Diary, Entry, Kind }
import ./street { Street }

// Reads a time such as "2026-03-02 23:10".
pub fn at(text: Str) -> Int {
  (day, some(of_day)) = text.cut(' ') else panic("a date and then a time")
  clock.minute_at(date(day), time_of_day(of_day))
}

pub fn date(text: Str) -> time.Date { time.Date.parse(text) else panic("a date") }

pub fn time_of_day(text: Str) -> time.TimeOfDay {
  time.TimeOfDay.parse("{text}:00") else panic("a time")
}

pub fn night(evening: Str) -> Int { date(evening).day_number() }

pub fn home(neighbor: Str, start: Int, minutes: Int) -> Entry {
  end = start + minutes
  Entry { id: "{neighbor} home {start} {end}", neighbor, start, end, noise: none, entered: end }
}

// The dates are those of evenings, and both ends are included.
pub fn home_each_night(
  neighbor: Str,
  first: Str,
  last: Str,
  hours: Hours = clock.usual_quiet_hours,
  away: List<Text> = [],
) -> List<Entry> {
  var stays = List<Entry>()
  for number in night(first)..=night(last) {
    if away.any(evening => night(evening) == number) { continue }
    stay = hours.on(number)
    stays.push(home(neighbor, stay.start, stay.minutes()))
  }

  stays
}

pub fn report(
  neighbor: Str,
  start: Int,
  minutes: Int,
  words: Str = "",
  kind: Kind = :engine,
) -> Entry {
  end = start + minutes
  Entry { id: "{neighbor} {start} {end}", neighbor, start, end, noise: kind, words, entered: end }
}

pub fn street_of(entries: [Entry]) -> Street {
  var diary = Diary()
  for entry in entries { diary.add(entry) }
  Street { name: "Mill Lane", quiet_hours: clock.usual_quiet_hours, promises: [], diary }
}
