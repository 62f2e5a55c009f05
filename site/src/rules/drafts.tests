import ./samples { at, date, time_of_day }

const now = at("2026-03-04 09:00")

fn typed_noise(day: Str, from: Str, minutes: Int?) -> Span {
  noise_span(date(day), time_of_day(from), minutes, now)
}

fn typed_stays(day: Str, from: Str, until: Str, nights: Int?) -> List<Span> {
  home_spans(date(day), time_of_day(from), time_of_day(until), nights, now)
}

test "a noise can run past midnight, and up to the minute that's under way" {
  expect typed_noise("2026-03-03", "23:50", 20).end == at("2026-03-04 00:10")
  expect typed_noise("2026-03-04", "09:00", 1).start == now
  expect typed_noise("2026-03-03", "20:00", 720).minutes() == 720
}

test "a noise that can't have been heard is refused" {
  expect typed_noise("2026-03-04", "09:00", 2) fails Problem.not_over
  expect typed_noise("2026-03-04", "23:00", 5) fails Problem.not_begun
  expect typed_noise("2025-03-02", "23:00", 5) fails Problem.too_old
  expect typed_noise(
    "2026-03-02",
    "23:00",
    each(none, some(-1), some(0), some(721)),
  ) fails Problem.odd_length
  expect noise_span(none, time_of_day("23:00"), 5, now) fails Problem.no_time
}

test "time at home ends when the clock next shows the end" {
  expect typed_stays("2026-03-02", "22:00", "07:00", 2) == [
    Span { start: at("2026-03-02 22:00"), end: at("2026-03-03 07:00") },
    Span { start: at("2026-03-03 22:00"), end: at("2026-03-04 07:00") },
  ]
  expect typed_stays("2026-03-02", "01:00", "07:00", 1)[0].minutes() == 360
  expect typed_stays("2026-03-02", "08:00", "08:00", 1)[0].minutes() == 1440
}

test "time at home can't be entered ahead" {
  expect typed_stays("2026-03-02", "22:00", "07:00", 3) fails Problem.not_over
  expect typed_stays("2026-03-03", "22:00", "10:00", 1) fails Problem.not_over
  expect typed_stays("2026-01-01", "22:00", "07:00", each(0, 32)) fails Problem.odd_nights
}
