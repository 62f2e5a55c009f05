// Diaries that are drawn at random, for tests of the promise.
import random
import ./clock { Hours }
import ./cover { Cover, Covered }
import ./diary { Entry, Kind }
import ./promise { Goal, Promise }
import ./samples { home, night, report }
import ./survey { Dates }

pub data Drawn { entries: List<Entry>, quiet_hours: Hours, dates: Dates, promise: Promise }

pub fn Drawn.covered(self) -> Covered {
  Covered.of(@entries, @promise.cover, @quiet_hours, @dates, clock.whole_night(@dates.last).end)
}

// The same yard, with a promise that may cover only some kinds, nights and hours. Its habits are
// all an engine's, and Cy reports some other noise too, which keeps to no timetable.
pub fn Drawn.narrowed(self, edit rng: random.Rng) -> Drawn {
  var entries = copy @entries
  for _ in 0..rng.below(12) {
    stray = some_hours(edit rng).on(@dates.first + rng.below(@dates.last - @dates.first))
    kind = [Kind.alarm, :banging][rng.below(2)]
    entries.push(report("Cy", stray.start, stray.minutes(), kind: kind))
  }

  kinds: List<Kind> = match rng.below(4) {
    0 => [:alarm]
    1 => [:engine, :alarm]
    else => [:engine]
  }

  (certain, odds) = (rng.below(7), rng.below(4))
  weekdays = @promise.cover.weekdays.filter(number => number == certain or rng.below(3) < odds)
  hours = if rng.below(2) == 0 { some(some_stay(edit rng)) } else { none }
  Drawn {
    ..self,
    entries,
    promise: Promise { ..@promise, cover: Cover { kinds, weekdays, hours } },
  }
}

// The same yard, but nobody hears the end, or any, of half of its noises before the promise.
pub fn Drawn.with_gaps_before(self, edit rng: random.Rng) -> Drawn {
  promised = clock.whole_night(@promise.first_night.day_number()).start
  var entries = copy @entries
  for noise in @entries.filter(entry => entry.is_report() and entry.end <= promised) {
    if rng.below(2) == 0 { continue }
    leaves = noise.start + rng.below(2) * rng.below(noise.span().minutes())
    var heard = List<Entry>()
    for entry in entries {
      if entry.start < leaves { heard.push(Entry { ..entry, end: min(entry.end, leaves) }) }
      if noise.end < entry.end {
        heard.push(Entry { ..entry, start: max(entry.start, noise.end) })
      }
    }

    entries = heard
  }

  Drawn { ..self, entries }
}

// Dates that someone might choose for a summary.
pub fn Drawn.some_dates(self, edit rng: random.Rng) -> Dates {
  third = (@dates.last - @dates.first) / 3
  Dates { first: @dates.first + rng.below(2 * third), last: @dates.last - rng.below(third) }
}

data Habit { weekday: Int, hours: Hours }

// Three to eight weeks beside a yard that makes the same noise every week, all of it reported by
// whoever is home. Their routine changes at the promise, and some nights they break it or are away.
pub fn unchanged_yard(edit rng: random.Rng) -> Drawn {
  quiet_hours = if rng.below(4) == 0 { some_hours(edit rng) } else { clock.usual_quiet_hours }
  habits = List.filled_by(1 + rng.below(4), _ => Habit {
    weekday: rng.below(7),
    hours: some_hours(edit rng),
  })

  first = night("2027-01-04") + rng.below(7)
  dates = Dates { first, last: first + 20 + rng.below(36) }
  promised = first + rng.below(dates.last - first)
  (routine_before, routine_since) = (some_stay(edit rng), some_stay(edit rng))
  var entries = List<Entry>()
  for number in first..=dates.last {
    if rng.below(6) == 0 { continue }
    routine = if number < promised { routine_before } else { routine_since }
    at_home = (if rng.below(5) == 0 { some_stay(edit rng) } else { routine }).on(number)
    entries.push(home("Ana", at_home.start, at_home.minutes()))
    for habit in habits.filter(habit => habit.weekday == clock.weekday_of(number)) {
      noise = habit.hours.on(number)
      (start, end) = (max(noise.start, at_home.start), min(noise.end, at_home.end))
      if start < end { entries.push(report("Ana", start, end - start)) }
    }
  }

  goal = Goal.all[rng.below(Goal.all.size)]
  promise = Promise { first_night: clock.evening_of(promised), goal, words: "" }
  Drawn { entries, quiet_hours, dates, promise }
}

// The same, but each noise since the promise is cut short or stops, and there are a few stray ones.
pub fn changing_yard(edit rng: random.Rng) -> Drawn {
  yard = unchanged_yard(edit rng)
  since = clock.whole_night(yard.promise.first_night.day_number()).start
  percent = rng.below(100)
  var entries = List<Entry>()
  for entry in yard.entries {
    is_cut = entry.is_report() and entry.start >= since
    minutes = if is_cut { entry.span().minutes() * percent / 100 } else { entry.span().minutes() }
    if minutes > 0 { entries.push(Entry { ..entry, end: entry.start + minutes }) }
  }

  for _ in 0..rng.below(4) {
    stray = some_hours(edit rng).on(yard.dates.first + rng.below(21))
    entries.push(report("Bo", stray.start, stray.minutes()))
  }

  Drawn { ..yard, entries }
}

// Four weeks in which the yard cuts its noise at the promise. Ana is home every night, but from
// then on she may step out for up to the last quarter of the time that the noise used to take.
pub fn nearly_heard_yard(edit rng: random.Rng) -> Drawn {
  first = night("2027-01-04") + rng.below(7)
  (dates, promised) = (Dates { first, last: first + 27 }, first + 14)
  habits = List.filled_by(7, _ => if rng.below(3) == 0 { some(some_hours(edit rng)) } else { none })
  goal = Goal.all[rng.below(Goal.all.size)]
  percent = max(0, goal.percent_left - rng.below(20))
  var entries = List<Entry>()
  for number in first..=dates.last {
    stay = Hours { start: 480, end: 1320 }.on(number)
    noise = habits[clock.weekday_of(number)]?.on(number) else {
      entries.push(home("Ana", stay.start, stay.minutes()))
      continue
    }

    (minutes, gap) = if number < promised {
      (noise.minutes(), 0)
    } else {
      (noise.minutes() * percent / 100, rng.below(2) * rng.below(noise.minutes() / 4 + 1))
    }

    if minutes > 0 { entries.push(report("Ana", noise.start, minutes)) }
    entries.push(home("Ana", stay.start, noise.end - gap - stay.start))
    entries.push(home("Ana", noise.end, stay.end - noise.end))
  }

  promise = Promise { first_night: clock.evening_of(promised), goal, words: "" }
  Drawn { entries, quiet_hours: clock.usual_quiet_hours, dates, promise }
}

// Up to two hours, which begin between 9 pm and 7 am. Half are near dawn, when people leave.
fn some_hours(edit rng: random.Rng) -> Hours {
  start = if rng.below(2) == 0 { 1020 + rng.below(120) } else { 540 + rng.below(600) }
  Hours { start, end: start + 1 + rng.below(120) }
}

// Home by 11 pm and up after 5 am, so that a night can be just well heard, or just not.
fn some_stay(edit rng: random.Rng) -> Hours {
  Hours { start: 480 + rng.below(180), end: 1020 + rng.below(180) }
}
