import ./samples { at, home, night, report }

const usual = clock.usual_quiet_hours
const monday = night("2026-03-02")

test "tonight joins the diary when its quiet hours end, or when someone writes about it" {
  earlier = [home("Ana", at("2026-03-02 22:00"), 540)]
  expect dates_so_far(earlier, usual, at("2026-03-05 06:59"))
    == Dates { first: monday, last: monday + 1 }
  expect dates_so_far(earlier, usual, at("2026-03-05 07:00")).last == monday + 2
  tonight = [report("Ana", at("2026-03-04 23:00"), 5)]
  expect dates_so_far(tonight, usual, at("2026-03-04 23:05"))
    == Dates { first: monday + 2, last: monday + 2 }
}

test "an episode that runs through noon is listed whole, but measured only on the chosen nights" {
  entries = [report("Ana", at("2026-03-03 06:50"), 600), report("Bo", at("2026-03-03 16:00"), 365)]
  first_night = Survey.of(entries, usual, Dates { first: monday, last: monday }, monday + 1)
  expect first_night.reports() == entries
  expect first_night.intrusion(first_night.episodes[0]) == 10
  both = Survey.of(entries, usual, Dates { first: monday, last: monday + 1 }, monday + 1)
  expect both.intrusion(both.episodes[0]) == 15
}

test "the episodes add up to the nights' total" (drawn: List<(u16, u8)>) {
  entries = drawn.map(
    ((offset, extra)) => report(
      "Ana",
      at("2026-03-01 12:00") + Int(offset) * 37 % 6000,
      Int(extra) * 3 + 1,
    )
  )
  survey = Survey.of(entries, usual, Dates { first: monday, last: monday + 1 }, monday + 1)
  expect survey.episodes.sum(episode => survey.intrusion(episode)) == survey.noisy_minutes()
}
