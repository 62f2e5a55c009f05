import ./samples { at, date, night, time_of_day }

test "the small hours belong to the evening before, and a new night begins at noon" {
  expect night_of(at("2026-03-02 12:00")) == night("2026-03-02")
  expect night_of(at("2026-03-03 04:30")) == night("2026-03-02")
  expect night_of(at("2026-03-03 11:59")) == night("2026-03-02")
  expect night_of(at("2026-03-03 12:00")) == night("2026-03-03")
  expect date_of(at("2026-03-03 04:30")) == date("2026-03-03")
  expect time_of(at("2026-03-03 04:30")) == time_of_day("04:30")
}

test "weekdays agree with the calendar" (day: u16) {
  expect weekday_of(day) + 1 == evening_of(day).weekday()
}

test "quiet hours can run through midnight, but not through noon" {
  expect Hours.between(time_of_day("22:00"), time_of_day("07:00")) == usual_quiet_hours
  expect usual_quiet_hours.on(night("2026-03-02"))
    == Span { start: at("2026-03-02 22:00"), end: at("2026-03-03 07:00") }
  expect Hours.between(time_of_day("01:00"), time_of_day("12:00"))
    == Hours { start: 780, end: 1440 }
  expect Hours.between(time_of_day("07:00"), time_of_day("22:00")) is none
  expect Hours.between(time_of_day("22:00"), time_of_day("22:00")) is none
}
