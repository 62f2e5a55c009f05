// A slow, plain reading of the rules for the promise, which shares no code with the real one.
import random
import ./breaches { breaches_in }
import ./cover { usual_cover }
import ./drawn { Drawn, changing_yard, nearly_heard_yard }
import ./figures { Figure, shown_before, shown_since }
import ./promise { Promise, Verdict }
import ./survey { Dates, Survey }
import ./uncovered { uncovered_minutes }

// No weekday has over eight nights on a side, so every average is a whole number of these parts.
const parts_a_minute = 840

// `noise` and `heard` are the minutes of the promise's hours, counted from noon.
data PlainNight { number: Int, is_since: Bool, noise: Set<Int>, heard: Set<Int> }

data Findings {
  verdict: Verdict,
  figures: (Figure, Figure),
  percent_left: Int?,
  counted: (Int, Int),
  left_out: List<Int>,
  to_listen: List<(Int, List<Int>)>,
  bars: List<(Int?, Bool)>,
}

fn plain_night(yard: Drawn, number: Int) -> PlainNight {
  var noise = Set<Int>(), heard = Set<Int>()
  noon = number * 1440 + 720
  hours = yard.promise.cover.hours else yard.quiet_hours
  for entry in yard.entries {
    for time in max(entry.start - noon, hours.start)..min(entry.end - noon, hours.end) {
      heard.add(time)
      if yard.promise.cover.kinds.any(kind => entry.noise == kind) { noise.add(time) }
    }
  }

  PlainNight { number, is_since: number >= yard.promise.first_night.day_number(), noise, heard }
}

fn plain_findings(yard: Drawn, dates: Dates) -> Findings {
  (weekdays, hours) = (yard.promise.cover.weekdays, yard.promise.cover.hours else yard.quiet_hours)
  diary = List
    .filled_by(yard.dates.last - yard.dates.first + 1, n => plain_night(yard, yard.dates.first + n))
    .filter(night => weekdays.has((night.number + 3) % 7))
  chosen = diary.filter(night => dates.first <= night.number <= dates.last)
  has_noise_to_go_by = diary.any(night => not night.is_since and night.noise.size > 0)
    or chosen.any(night => night.noise.size > 0)

  share = yard.promise.goal.percent_left
  var before = 0, since = 0, most_before = 0, most_since = 0, unheard = [0, 0], is_compared = false
  var counting = List<Int>(), left_out = List<Int>(), to_listen = List<(Int, List<Int>)>()
  for weekday in weekdays {
    var times = List<Int>()
    for night in diary {
      if (night.number + 3) % 7 != weekday or (night.is_since and has_noise_to_go_by) { continue }
      for time in night.noise {
        if not times.has(time) { times.push(time) }
      }
    }

    // Each has the side before and then the side since.
    var nights = [0, 0], counted_noise = [0, 0], all_noise = [0, 0], all_missed = [0, 0]
    for night in chosen.filter(one => (one.number + 3) % 7 == weekday) {
      side = if night.is_since { 1 } else { 0 }
      all_noise[side] += night.noise.size * parts_a_minute
      if night.heard.size * 5 < (hours.end - hours.start) * 4 { continue }
      missed = times.count(time => not night.heard.has(time))
      if night.is_since and (missed * 5 > times.size or (share == 0 and missed > 0)) { continue }

      all_missed[side] += missed * parts_a_minute
      counting.push(night.number)
      nights[side] += 1
      counted_noise[side] += night.noise.size * parts_a_minute
    }

    if times.size > 0 and nights[1] == 0 { to_listen.push((weekday, times.sorted())) }
    if nights[0] == 0 { left_out.push(weekday) } else { before += counted_noise[0] / nights[0] }
    if nights[0] > 0 and nights[1] > 0 {
      since += counted_noise[1] / nights[1]
      is_compared = true
    }

    most_before += all_noise[0] / max(1, nights[0])
    most_since += all_noise[1] / max(1, nights[1])
    for side in 0..2 { unheard[side] += all_missed[side] / max(1, nights[side]) }
  }

  promised = yard.promise.first_night.day_number()
  counted =
    (counting.count(number => number < promised), counting.count(number => number >= promised))
  weekdays_since = Set.of(counting.filter(number => number >= promised).map(number => number % 7))
  needed = if weekdays.size < 3 { 3 } else { weekdays.size }
  verdict = if share == 0 and most_since > 0 {
    Verdict.broken
  } else if share > 0 and counted.0 < needed {
    :too_few_before
  } else if counted.1 < needed {
    :too_few_since
  } else if to_listen.size > 0 {
    :missed_weekday
  } else if (most_since + unheard[1]) * 100 <= before * share {
    if weekdays_since.size < weekdays.size { :unheard_weekday } else { :kept }
  } else if most_since * 100 <= before * share {
    :unheard_since
  } else if since * 100 <= most_before * share {
    :unclear
  } else if since * 100 <= (most_before + unheard[0]) * share {
    :unheard_before
  } else {
    :broken
  }

  var bars = List<(Int?, Bool)>()
  for start in promised - 56..=promised + 56 by 7 {
    week = chosen.filter(night => start <= night.number < start + 7)
    (noise, nights) =
      (week.sum(night => night.noise.size), week.count(night => counting.has(night.number)))
    if week.size > 0 {
      bars.push((if noise + nights > 0 { noise } else { none }, nights < weekdays.size))
    }
  }

  is_known = is_compared and to_listen.size == 0 and verdict != :unheard_weekday
  gives_total = share == 0
    and verdict == :broken
    and (left_out.size > 0 or (is_known and since * 2 < parts_a_minute))
  total = chosen.filter(night => night.is_since).sum(night => night.noise.size)
  Findings {
    verdict,
    figures: (
      shown(before, counted.0 > 0),
      if gives_total { :in_all(total) } else { shown(since, is_known) },
    ),
    percent_left: if is_known and before > 0 { (since * 100).ceil_div(before) } else { none },
    counted,
    left_out,
    to_listen,
    bars,
  }
}

fn shown(parts: Int, is_known: Bool) -> Figure {
  if is_known { :in_a_week((parts + parts_a_minute / 2) / parts_a_minute) } else { :unknown }
}

fn real_findings(yard: Drawn, dates: Dates) -> Findings {
  found = promise.compare(yard.covered(), dates, yard.promise)
  Findings {
    verdict: found.verdict,
    figures: (shown_before(found), shown_since(found, yard.promise.goal)),
    percent_left: found.percent_left(),
    counted: (found.before.counted, found.since.counted),
    left_out: found.weekdays.filter(day => day.is_left_out()).map(day => day.number),
    to_listen: found.weekdays
      .filter(day => day.is_missed())
      .map(day => (day.number, day.noisy_times)),
    bars: found.weeks.map(week => (week.noise(), week.is_incomplete(found.weekdays.size))),
  }
}

fn some_yards(edit rng: random.Rng) -> List<Drawn> {
  (changing, nearly_heard) = (changing_yard(edit rng), nearly_heard_yard(edit rng))
  [changing, nearly_heard, nearly_heard.with_gaps_before(edit rng)]
}

test "the comparison agrees with a plain reading of the rules" (seed: u64) {
  var rng = random.new(seed)
  for whole in some_yards(edit rng) {
    for yard in [whole, whole.narrowed(edit rng)] {
      for dates in [yard.dates, yard.some_dates(edit rng)] {
        expect real_findings(yard, dates) == plain_findings(yard, dates)
      }
    }
  }
}

test "the drawn yards earn every verdict" {
  is_narrowed = each(false, true)
  var rng = random.new(1), verdicts = Set<Verdict>()
  for _ in 0..200 {
    for whole in some_yards(edit rng) {
      yard = if is_narrowed { whole.narrowed(edit rng) } else { whole }
      verdicts.add(real_findings(yard, yard.dates).verdict)
    }
  }

  expect verdicts.size == Verdict.all.size
}

test "the noise that isn't covered is each noisy minute of quiet hours that isn't the promise's" (
  seed: u64,
) {
  var rng = random.new(seed)
  yard = changing_yard(edit rng).narrowed(edit rng)
  everything = Drawn { ..yard, promise: Promise { ..yard.promise, cover: usual_cover } }
  dates = yard.some_dates(edit rng)
  var minutes = 0
  for number in dates.first..=dates.last {
    own = plain_night(yard, number)
    if not own.is_since { continue }
    is_its_night = yard.promise.cover.weekdays.has((number + 3) % 7)
    minutes += plain_night(everything, number).noise
      .count(time => not (is_its_night and own.noise.has(time)))
  }

  expect uncovered_minutes(yard.entries, yard.promise, yard.quiet_hours, dates) == minutes
}

test "the breaches are the episodes that have a covered minute since, and add up to the total" (
  seed: u64,
) {
  var rng = random.new(seed)
  yard = changing_yard(edit rng).narrowed(edit rng)
  dates = yard.some_dates(edit rng)
  var minutes = List<Int>()
  for number in dates.first..=dates.last {
    own = plain_night(yard, number)
    if not (own.is_since and yard.promise.cover.weekdays.has((number + 3) % 7)) { continue }
    for time in own.noise { minutes.push(number * 1440 + 720 + time) }
  }

  found = Survey.of(yard.entries, yard.quiet_hours, dates, yard.dates.last)
  listed = breaches_in(found, yard.covered(), yard.promise)
  expect listed.map(breach => (breach.span, breach.minutes))
    == found.episodes
      .map(episode => (episode.span, minutes.count(minute => episode.span.has(minute))))
      .filter(((_, count)) => count > 0)
  expect listed.sum(breach => breach.minutes)
    == promise.compare(yard.covered(), dates, yard.promise).since.all_noisy
}
