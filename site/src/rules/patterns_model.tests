// A slow, plain reading of the rules for patterns, which shares no code with the real one.
import random
import ./clock { Hours }
import ./diary { Entry }
import ./patterns { patterns_in }
import ./samples { home, night, report }
import ./slots { Slot }
import ./survey { Survey, dates_so_far }

const first_tuesday = night("2027-01-05")
const weeks = 9

// The three hours in which things happen. Two of these are at the ends of the night.
const window_starts = [0, 930, 1260]

fn minute_in(week: Int, time: Int) -> Int { (first_tuesday + 7 * week) * 1440 + 720 + time }

// Short reports and stays, which are crowded enough that stretches often just recur, or just don't.
fn some_entries(edit rng: random.Rng, window: Int) -> List<Entry> {
  var entries = List<Entry>()
  for _ in 0..rng.below(30) {
    start = minute_in(rng.below(weeks), window - 10 + rng.below(190))
    entries.push(report("Ana", start, 1 + rng.below(25)))
  }

  for _ in 0..rng.below(30) {
    start = minute_in(rng.below(weeks), window - 30 + rng.below(210))
    entries.push(home("Bo", start, 8 + rng.below(60)))
  }

  entries
}

// Tuesday's patterns, as the page finds them.
fn real_patterns(entries: [Entry]) -> List<Slot> {
  hours = clock.usual_quiet_hours
  dates = dates_so_far(entries, hours, minute_in(weeks, 0))
  diary = Survey.of(entries, hours, dates, dates.last)
  patterns_in(diary.nights).filter(slot => slot.weekday == 1)
}

data PlainQuarter { is_noisy: Bool, heard: Int }

fn plain_quarter(entries: [Entry], start: Int) -> PlainQuarter {
  near = entries.filter(entry => entry.start < start + 15 and start < entry.end)
  var heard = Set<Int>()
  for entry in near {
    for minute in max(entry.start, start)..min(entry.end, start + 15) { heard.add(minute) }
  }

  PlainQuarter { is_noisy: near.any(entry => entry.noise is not none), heard: heard.size }
}

// Each pattern's hours, and its numbers of noisy and quiet weeks.
fn plain_patterns(entries: [Entry]) -> List<(Int, Int, Int, Int)> {
  nights = List.filled_by(
    weeks,
    week => List.filled_by(96, quarter => plain_quarter(entries, minute_in(week, quarter * 15))),
  )

  var found = List<(Int, Int)>()
  for first in 0..96 {
    for end in first + 1..=min(first + 2, 96) {
      stretches = nights.map(quarters => quarters[first..end].map(one => one))
      noisy = stretches.count(week => week.any(one => one.is_noisy))
      against = stretches.count(
        week => week.all(one => not one.is_noisy) and week.any(one => one.heard >= 12)
      )
      each_had_noise =
        nights.any(night => night[first].is_noisy) and nights.any(night => night[end - 1].is_noisy)
      if not each_had_noise or noisy < 3 or against > noisy { continue }
      overlapping = found.filter(((from, to)) => from < end and first < to) + [(first, end)]
      found.retain(one => not overlapping.has(one))
      found.push(
        (
          overlapping.map(one => one.0).min() else first,
          overlapping.map(one => one.1).max() else end,
        )
      )
    }
  }

  found.map(((first, end)) => {
    silent = nights.filter(night => night[first..end].all(one => not one.is_noisy))
    quiet = silent.count(night => night[first..end].sum(one => one.heard) >= (end - first) * 12)
    (first * 15, end * 15, weeks - silent.size, quiet)
  })
}

test "the patterns agree with a plain reading of the rules" (seed: u64) {
  var rng = random.new(seed)
  entries = window_starts.flat_map(window => some_entries(edit rng, window))
  found = real_patterns(entries)
    .map(slot => (slot.hours.start, slot.hours.end, slot.noisy_nights.size, slot.quiet))
  expect found.sorted() == plain_patterns(entries)
}

test "whether a quarter is in a pattern doesn't depend on what's over half an hour from it" (
  seed: u64,
) {
  var rng = random.new(seed)
  window = window_starts[rng.below(3)]
  (entries, others) = (some_entries(edit rng, window), some_entries(edit rng, window))
  found = real_patterns(entries)
  for start in window..window + 180 by 15 {
    quarter = Hours { start, end: start + 15 }
    swapped = entries.filter(entry => is_near(entry, quarter))
      + others.filter(entry => not is_near(entry, quarter))
    expect real_patterns(swapped).any(slot => slot.hours.overlaps(quarter))
      == found.any(slot => slot.hours.overlaps(quarter))
  }
}

fn is_near(entry: Entry, quarter: Hours) -> Bool {
  for week in 0..weeks {
    (from, to) = (minute_in(week, quarter.start - 30), minute_in(week, quarter.end + 30))
    if entry.start <= to and from <= entry.end { return true }
  }

  false
}
