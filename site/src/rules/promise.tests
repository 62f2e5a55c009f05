import random
import ./diary { Entry }
import ./drawn { Drawn, nearly_heard_yard, unchanged_yard }
import ./samples { date, home, night, report }

const promised = night("2026-03-16")

fn ten_pm(offset: Int) -> Int { clock.usual_quiet_hours.on(promised + offset).start }

// Someone is home on these nights, counted from the promise, and hears this much noise on each.
fn listened(from: Int, to: Int, noisy: Int) -> List<Entry> {
  var entries = List<Entry>()
  for offset in from..to {
    entries.push(home("Ana", ten_pm(offset), 540))
    if noisy > 0 { entries.push(report("Ana", ten_pm(offset), noisy)) }
  }

  entries
}

fn month_of(goal: Goal, entries: [Entry], cover: Cover = usual_cover) -> Comparison {
  dates = Dates { first: promised - 10, last: promised + 20 }
  promise = Promise { first_night: date("2026-03-16"), goal, words: "", cover }
  yard = Drawn { entries, quiet_hours: clock.usual_quiet_hours, dates, promise }
  compare(yard.covered(), dates, promise)
}

fn verdict_on(goal: Goal, entries: [Entry]) -> Verdict { month_of(goal, entries).verdict }

test "each goal is kept at its mark, and broken a minute past it" {
  for (goal, mark) in [(Goal.stop, 0), (:quarter, 10), (:half, 20), (:three_quarters, 30)] {
    expect verdict_on(goal, listened(-7, 0, 40) + listened(0, 7, mark)) == :kept
    one_more = [report("Bo", ten_pm(3) + 100, 1)]
    expect verdict_on(goal, listened(-7, 0, 40) + listened(0, 7, mark) + one_more) == :broken
  }
}

test "listening on fewer nights is no improvement" {
  comparison = month_of(:three_quarters, listened(-10, 0, 27) + listened(0, 7, 27))
  expect comparison.figure_before()?.nearest() == 189
    and comparison.figure_since()?.nearest() == 189
  expect comparison.verdict == :broken
}

test "it takes seven well-heard nights on each side" {
  expect verdict_on(:half, listened(-6, 0, 40) + listened(0, 7, 0)) == :too_few_before
  expect verdict_on(:half, listened(-7, 0, 40) + listened(0, 6, 0)) == :too_few_since
  expect verdict_on(:stop, listened(-7, 0, 40)) == :too_few_since
  expect verdict_on(:half, []) == :too_few_before
}

test "a promise about fewer weekdays takes as many nights as it has, but at least three" {
  // It covers the week's last nights, and begins on a Monday. Listening for this many nights on
  // each side takes in just enough of them.
  (count, before, since) = each((2, 8, 13), (3, 3, 7), (5, 5, 7))
  cover = Cover { ..usual_cover, weekdays: List.filled_by(count, n => 7 - count + n) }
  verdicts = [(before, since), (before - 1, since), (before, since - 1)].map(
    ((earlier, later)) => month_of(
      :half,
      listened(-earlier, 0, 40) + listened(0, later, 0),
      cover: cover,
    ).verdict
  )
  expect verdicts == [:kept, :too_few_before, :too_few_since]
}

test "a promise to stop needs no earlier nights, and one report breaks it" {
  expect verdict_on(:stop, listened(0, 7, 0)) == :kept
  expect verdict_on(:stop, [report("Bo", ten_pm(0), 1)]) == :broken
  expect verdict_on(:stop, [report("Bo", ten_pm(-1), 1)]) == :too_few_since
}

test "being away on the noisy weekday is no improvement" {
  wednesday = [report("Bo", ten_pm(-5), 30)]
  entries = listened(-7, 0, 0) + wednesday + listened(0, 2, 0) + listened(3, 9, 0)
  expect verdict_on(:half, entries) == :missed_weekday
  expect verdict_on(:half, entries + listened(9, 10, 0)) == :kept
}

test "noise on a thinly heard night can cast doubt either way" {
  base = listened(-7, 0, 40)
  expect verdict_on(:half, base + listened(0, 7, 20) + [report("Bo", ten_pm(9), 1)]) == :unclear
  expect verdict_on(:half, base + listened(0, 7, 21) + [report("Bo", ten_pm(-9), 14)]) == :unclear
  expect verdict_on(:half, base + listened(0, 7, 21) + [report("Bo", ten_pm(-9), 13)]) == :broken
}

test "weeks line up with the promise, and one that nobody heard has no figure" {
  weeks = month_of(:half, listened(-7, 0, 18) + listened(0, 3, 9)).weeks
  expect weeks.map(week => week.first_night - promised) == [-10, -7, 0, 7, 14]
  expect weeks.map(week => week.noise()) == [none, some(126), some(27), none, none]
  expect weeks.map(week => week.is_incomplete(7)) == [true, false, true, true, true]
}

// Cy's noise keeps to no timetable, so this leaves just what the promise doesn't cover. He reports
// only one kind of what he hears, so it also leaves just the times when Ana was there for the rest.
fn with_steady_noise(yard: Drawn) -> Drawn {
  anas = yard.entries.filter(entry => entry.neighbor == "Ana")
  entries = yard.entries.filter(
    entry => entry.neighbor == "Ana"
      or (not yard.promise.cover.kinds.any(kind => entry.noise == kind)
        and anas.any(stay => stay.start <= entry.start and entry.end <= stay.end))
  )

  Drawn { ..yard, entries }
}

test "a report of another kind is listening, so each kind that's heard has to be reported" {
  cover = Cover { ..usual_cover, kinds: [:alarm] }
  engines = List.filled_by(7, offset => report("Cy", ten_pm(offset), 540))
  expect month_of(:stop, engines, cover: cover).verdict == :kept
  alarm = report("Cy", ten_pm(3), 1, kind: :alarm)
  expect month_of(:stop, engines + [alarm], cover: cover).verdict == :broken
}

test "a yard that changes nothing never passes once it's been heard, on any dates" (seed: u64) {
  var rng = random.new(seed)
  for _ in 0..10 {
    whole = unchanged_yard(edit rng)
    for yard in [whole, with_steady_noise(whole.narrowed(edit rng))] {
      diary = yard.covered()
      if diary.nights.all(one => one.tally.noisy == 0) { continue }
      for dates in [yard.dates, yard.some_dates(edit rng)] {
        expect compare(diary, dates, yard.promise).verdict != :kept
      }
    }
  }
}

// A report for each noisy time that nobody heard, on one side's nights that count.
fn missed_noise(yard: Drawn, dates: Dates, is_since: Bool) -> List<Entry> {
  diary = yard.covered()
  terms = yard.promise.terms(diary, dates)
  var reports = List<Entry>()
  for one in diary.nights {
    reading = Reading.of(one, terms)
    if not (dates.has(one.number) and reading.is_since == is_since and reading.counts) { continue }
    noon = clock.whole_night(one.number).start
    for time in terms.times[clock.weekday_of(one.number)] {
      if not one.was_heard_at(time) {
        reports.push(report("Bo", noon + time, 1, kind: yard.promise.cover.kinds[0]))
      }
    }
  }

  reports
}

test "a promise that's kept would still be if the noisy times that were missed had been noise" (
  seed: u64,
) {
  var rng = random.new(seed)
  for _ in 0..5 {
    whole = nearly_heard_yard(edit rng)
    for yard in [whole, whole.narrowed(edit rng)] {
      for dates in [yard.dates, yard.some_dates(edit rng)] {
        if compare(yard.covered(), dates, yard.promise).verdict != :kept { continue }
        worst = Drawn { ..yard, entries: yard.entries + missed_noise(yard, dates, true) }
        expect compare(worst.covered(), dates, yard.promise).verdict == :kept
      }
    }
  }
}

test "a promise that's not kept would still not be if the times missed before had been noise" (
  seed: u64,
) {
  var rng = random.new(seed)
  for _ in 0..5 {
    whole = drawn.changing_yard(edit rng)
    for yard in [whole, whole.narrowed(edit rng), whole.with_gaps_before(edit rng)] {
      for dates in [yard.dates, yard.some_dates(edit rng)] {
        if compare(yard.covered(), dates, yard.promise).verdict != :broken { continue }
        louder = Drawn { ..yard, entries: yard.entries + missed_noise(yard, dates, false) }
        expect compare(louder.covered(), dates, yard.promise).verdict == :broken
      }
    }
  }
}

test "a promise is never kept if a weekday's nights since were mostly missed" (seed: u64) {
  var rng = random.new(seed)
  yard = nearly_heard_yard(edit rng)
  for weekday in 0..7 {
    // Whatever the yard did then, Ana was only there for the first hours of it.
    var entries = List<Entry>()
    for entry in yard.entries {
      number = clock.night_of(entry.start)
      is_missed =
        clock.weekday_of(number) == weekday and number >= yard.promise.first_night.day_number()
      leaves = yard.quiet_hours.on(number).start + rng.below(432)
      end = if is_missed { min(entry.end, leaves) } else { entry.end }
      if entry.start < end { entries.push(Entry { ..entry, end }) }
    }

    diary = Drawn { ..yard, entries }.covered()
    for dates in [yard.dates, yard.some_dates(edit rng)] {
      expect compare(diary, dates, yard.promise).verdict != :kept
    }
  }
}

test "turning the noise that isn't covered into listening changes none of a promise's findings" (
  seed: u64,
) {
  var rng = random.new(seed)
  yard = drawn.changing_yard(edit rng).narrowed(edit rng)
  cover = yard.promise.cover
  var entries = yard.entries.map(entry => Entry { ..entry, noise: none })
  for entry in yard.entries {
    number = clock.night_of(entry.start)
    if not cover.kinds.any(kind => entry.noise == kind) { continue }
    if not cover.weekdays.has(clock.weekday_of(number)) { continue }
    window = (cover.hours else yard.quiet_hours).on(number)
    (start, end) = (max(entry.start, window.start), min(entry.end, window.end))
    if start < end { entries.push(Entry { ..entry, start, end }) }
  }

  for dates in [yard.dates, yard.some_dates(edit rng)] {
    expect compare(Drawn { ..yard, entries }.covered(), dates, yard.promise)
      == compare(yard.covered(), dates, yard.promise)
  }
}
