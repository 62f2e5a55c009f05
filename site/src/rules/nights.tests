import ./samples { at, home, night, report }

const monday = night("2026-03-02")
const ten_pm = at("2026-03-02 22:00")

fn tally_of(entries: [Entry]) -> Tally {
  nights_of(entries, clock.usual_quiet_hours, monday, monday, monday)[0].tally
}

test "three neighbors who report the same minute add one minute" {
  tally = tally_of(["Ana", "Bo", "Cy"].map(name => report(name, ten_pm + 70, 1)))
  expect tally == Tally { minutes: 540, heard: 1, noisy: 1 }
  expect tally.outcome() == :disturbed
}

test "only the part of a noise that's in quiet hours counts" {
  expect tally_of([report("Ana", ten_pm - 20, 25), report("Ana", ten_pm + 538, 30)]).noisy == 7
  expect tally_of([report("Ana", ten_pm - 20, 20), home("Ana", ten_pm, 540)]).outcome() == :quiet
}

test "a night is quiet only if someone listened for four fifths of it" {
  expect tally_of([]).outcome() == :unheard
  expect tally_of([home("Ana", ten_pm - 300, 300)]).outcome() == :unheard
  expect tally_of([home("Ana", ten_pm, 431)]).outcome() == :partly_heard
  expect tally_of([home("Ana", ten_pm, 432)]).outcome() == :quiet
}

test "neighbors can cover a night in turns, but not by listening at the same time" {
  expect tally_of([home("Ana", ten_pm, 270), home("Bo", ten_pm + 270, 270)]).outcome() == :quiet
  expect tally_of([home("Ana", ten_pm, 270), home("Bo", ten_pm, 270)]).outcome() == :partly_heard
}

test "the nights between entries are listed too" {
  entries = [home("Ana", ten_pm, 540), report("Bo", at("2026-03-05 04:00"), 5)]
  nights = nights_of(entries, clock.usual_quiet_hours, monday, monday + 2, monday + 2)
  expect nights.map(one => one.outcome()) == [Outcome.quiet, :unheard, :disturbed]
}
