import ./diary { Entry }
import ./nights { nights_of }
import ./samples { at, home, night, report }

const week = 7 * clock.minutes_a_day
const first_monday = night("2026-03-02")

// This is in the night that begins on a Tuesday.
const five_am = at("2026-03-04 05:00")

fn ten_weeks(entries: [Entry]) -> List<Night> {
  last = first_monday + 69
  nights_of(entries, clock.usual_quiet_hours, first_monday, last, last)
}

fn three_mornings() -> List<Entry> {
  [
    report("Ana", five_am - 8, 3),
    report("Bo", five_am + week + 5, 3),
    report("Ana", five_am + 2 * week + 10, 4),
  ]
}

fn quiet_mornings(count: Int) -> List<Entry> {
  List.filled_by(count, later => home("Cy", five_am + (3 + later) * week - 120, 240))
}

test "noise on either side of the hour is one pattern" {
  expect patterns_in(ten_weeks(three_mornings() + quiet_mornings(1))) == [
    Slot {
      weekday: 1,
      hours: Hours { start: 1005, end: 1035 },
      noisy_nights: [first_monday + 1, first_monday + 8, first_monday + 15],
      quiet: 1,
      unknown: 6,
    },
  ]
}

test "twice is no pattern, however many neighbors heard it" {
  entries = three_mornings()[..2] + [report("Cy", five_am - 8, 3), report("Di", five_am, 3)]
  expect patterns_in(ten_weeks(entries)).is_empty()
}

test "three different weekdays, or three different times, are no pattern" {
  expect patterns_in(ten_weeks(List.filled_by(3, n => report("Ana", five_am + n * 1440, 5))))
    .is_empty()
  expect patterns_in(ten_weeks(List.filled_by(3, n => report("Ana", five_am + n * (week + 90), 5))))
    .is_empty()
}

test "a pattern has to show on at least half of the nights that were heard" {
  expect patterns_in(ten_weeks(three_mornings() + quiet_mornings(3))).size == 1
  expect patterns_in(ten_weeks(three_mornings() + quiet_mornings(4))).is_empty()
}

// Cy is home on four later mornings, but out for these minutes from 5 am.
fn stepped_out(minutes: Int) -> List<Entry> {
  List
    .filled_by(4, later => five_am + (3 + later) * week)
    .flat_map(start => [home("Cy", start - 120, 120), home("Cy", start + minutes, 120)])
}

fn times_and_counts(entries: [Entry]) -> List<(Int, Int, Int, Int)> {
  patterns_in(ten_weeks(entries))
    .map(slot => (slot.hours.start, slot.hours.end, slot.noisy_nights.size, slot.quiet))
}

test "weeks when nobody heard the noisy minutes don't hide a pattern" {
  noise = List.filled_by(3, n => report("Ana", five_am + n * week, 10))
  expect times_and_counts(noise + stepped_out(10)) == [(1020, 1035, 3, 0)]
  expect times_and_counts(noise + stepped_out(3)).is_empty()
}

test "a pattern isn't lost by joining it to stray noise on either side" {
  noise = List.filled_by(3, n => report("Ana", five_am + n * week, 20))
  strays = [report("Bo", five_am - 45, 1), report("Bo", five_am + 59, 1)]
  expect times_and_counts(noise + stepped_out(20)) == [(1020, 1050, 3, 0)]
  expect times_and_counts(noise + strays + stepped_out(20)) == [(1020, 1050, 3, 0)]
}

test "two habits on one night are told apart, and the more frequent comes first" {
  evenings = List.filled_by(3, n => report("Ana", five_am - 360 + n * week, 5))
  mornings = List.filled_by(4, n => report("Ana", five_am + n * week, 5))
  found = patterns_in(ten_weeks(evenings + mornings))
  expect found.map(slot => (slot.hours.start, slot.noisy_nights.size)) == [(1020, 4), (660, 3)]
}

test "an hour that nobody heard is unknown, and not quiet" {
  hours = slots.hour_by_hour(ten_weeks(three_mornings() + quiet_mornings(2)), 1)
  expect hours[14..20].map(slot => (slot.noisy_nights.size, slot.quiet))
    == [(0, 0), (0, 2), (1, 2), (2, 2), (0, 2), (0, 0)]
}

test "every pattern's nights have a report in its hours" (drawn: List<(u8, u8)>) {
  entries =
    drawn.map(((weeks, offset)) => report("Ana", five_am + Int(weeks % 5) * week + offset, 9))
  for slot in patterns_in(ten_weeks(entries)) {
    expect slot.weekday == 1 and Set.of(slot.noisy_nights).size >= 3
    for number in slot.noisy_nights {
      expect entries.any(entry => entry.span().overlaps(slot.hours.on(number)))
    }
  }
}

test "a pattern begins and ends with a quarter of an hour that had noise" (drawn: List<(u8, u8)>) {
  entries = quiet_mornings(2)
    + drawn.map(((weeks, offset)) => report("Ana", five_am + Int(weeks % 5) * week + offset, 9))
  for slot in patterns_in(ten_weeks(entries)) {
    for start in [slot.hours.start, slot.hours.end - 15] {
      quarter = Hours { start, end: start + 15 }
      expect entries.any(
        entry => entry.is_report()
          and entry.span().overlaps(quarter.on(clock.night_of(entry.start)))
      )
    }
  }
}

test "a noise that goes on for hours is one pattern" {
  expect times_and_counts(List.filled_by(3, n => report("Ana", five_am - 200 + n * week, 290)))
    == [(810, 1110, 3, 0)]
}

test "three weeks of noise, spread over three quarters of an hour, are no pattern" {
  entries = three_mornings()[..2] + [report("Ana", five_am + 2 * week + 20, 4)]
  expect times_and_counts(entries + quiet_mornings(1)).is_empty()
}

test "a week counts against a stretch if four fifths of either quarter was heard" {
  (start, minutes) = (each(five_am - 15, five_am), each(11, 12))
  stays = List.filled_by(4, later => home("Cy", start + (3 + later) * week, minutes))
  expect times_and_counts(three_mornings() + stays).size == Int(minutes == 11)
}

test "stretches that touch, but don't overlap, are two patterns" {
  // Each quarter has three weeks against it, and the two together have six.
  noise = List.filled_by(3, n => report("Ana", five_am + n * week, 30))
  stays = List.filled_by(6, later => home("Cy", five_am + (3 + later) * week + later % 2 * 15, 15))
  expect times_and_counts(noise + stays) == [(1020, 1035, 3, 3), (1035, 1050, 3, 3)]
}

test "noise through noon makes a pattern on each side of it" {
  noise = List.filled_by(3, n => report("Ana", at("2026-03-04 11:55") + n * week, 10))
  expect times_and_counts(noise) == [(1425, 1440, 3, 0), (0, 15, 3, 0)]
}
