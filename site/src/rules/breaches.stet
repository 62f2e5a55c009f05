// The episodes that broke a promise of no noise. An episode goes by all the noise, so only some of
// its minutes may be the promise's.
import ./clock { Hours, noon_on }
import ./cover { Covered, is_seen_in }
import ./diary { Entry, Kind }
import ./nights { Night, is_noisy, was_noisy }
import ./promise { Comparison, Promise, compare }
import ./survey { Dates, Survey, nights_to_judge }
import ./timeline { Span, are_apart, covers }
import ./episodes { Episode }

// `at` is the episode's place among its survey's, and `span` is the whole episode's.
pub data Breach { key at: Int, span: Span, minutes: Int }

// The nights of `dates` that have covered noise since the promise.
fn disturbed_nights(diary: Covered, dates: Dates, promised: Promise) -> List<Night> {
  first_night = promised.first_night.day_number()
  diary.nights.filter(
    night => dates.has(night.number) and night.number >= first_night and night.tally.noisy > 0
  )
}

spec fn noise_in(span: Span, night: Night, hours: Hours) -> Int {
  range_list(hours.start, hours.end)
    .count(time => span.start <= noon_on(night.number) + time < span.end and is_noisy(night, time))
}

spec fn covered_minutes(span: Span, nights: [Night], hours: Hours) -> Int {
  nights.sum(night => noise_in(span, night, hours))
}

// Each episode that has covered noise since the promise, on the nights of the survey.
pub fn breaches_in(found: Survey, diary: Covered, promised: Promise) -> List<Breach> {
  spec nights = disturbed_nights(diary, found.dates, promised)

  // They're just the episodes that have such a minute, in order, and each has just those minutes.
  claim every breach in result {
    0 <= breach.at < found.episodes.size
      and breach.span == found.episodes[breach.at].span
      and breach.minutes == covered_minutes(breach.span, nights, diary.hours)
      and breach.minutes > 0
  }

  claim every at, episode in found.episodes {
    covered_minutes(episode.span, nights, diary.hours) <= 0
      or any breach in result { breach.at == at }
  }

  claim every later in 0..result.size {
    every earlier in 0..later { result[earlier].at < result[later].at }
  }

  claim result.sum(breach => breach.minutes)
    == found.episodes.sum(episode => covered_minutes(episode.span, nights, diary.hours))

  disturbed = disturbed_nights(diary, found.dates, promised)
  var breaches = List<Breach>()
  for at, episode in found.episodes {
    invariant every breach in breaches { breach.at < at }

    invariant breaches.sum(breach => breach.minutes)
      == found.episodes[..at].sum(one => covered_minutes(one.span, disturbed, diary.hours))

    minutes = disturbed.sum(night => noise_during(episode.span, night, diary.hours))
    prove minutes == covered_minutes(episode.span, disturbed, diary.hours)
    if minutes > 0 { breaches.push(Breach { at, span: episode.span, minutes }) }
  }

  breaches
}

fn noise_during(span: Span, night: Night, hours: Hours) -> Int {
  claim result == noise_in(span, night, hours)

  proof count_where_they_meet(span, night, hours.start, hours.end)
  window = hours.on(night.number)
  if not span.overlaps(window) { return 0 }
  shared = Span { start: max(span.start, window.start), end: min(span.end, window.end) }
  night.record.noise.minutes_in(shared)
}

proof fn count_where_they_meet(span: Span, night: Night, from: Int, to: Int) {
  require from <= to
  decreases to - from

  spec noon = noon_on(night.number)
  claim range_list(from, to)
      .count(time => span.start <= noon + time < span.end and is_noisy(night, time))
    == range_list(max(span.start, noon + from), min(span.end, noon + to))
      .count(minute => covers(night.record.noise.spans, minute))

  if from < to { count_where_they_meet(span, night, from, to - 1) }
}

// The breaches add up to the total that the verdict gives. This takes the screens' own steps from
// the entries. `all_dates` are the diary's, and `dates` are the same or a summary's.
pub proof fn breaches_add_up(
  entries: [Entry],
  quiet_hours: Hours,
  all_dates: Dates,
  now: Int,
  last_over: Int,
  promised: Promise,
  found: Survey,
  diary: Covered,
  listed: [Breach],
  comparison: Comparison,
) {
  spec dates = found.dates

  require identical(found, Survey.of(entries, quiet_hours, dates, last_over))
  require identical(diary, Covered.of(entries, promised.cover, quiet_hours, all_dates, now))
  require listed == breaches_in(found, diary, promised)
  require identical(comparison, compare(diary, dates, promised))

  claim listed.sum(breach => breach.minutes) == comparison.since.all_noisy

  spec (hours, first) = (diary.hours, promised.first_night.day_number())
  spec nights = disturbed_nights(diary, dates, promised)
  spec spans = found.episodes.map(episode => episode.span)
  prove identical(found.episodes, episodes.episodes_in(entries, dates.span()))
  prove every minute in noon_on(dates.first)..noon_on(dates.last + 1) {
    covers(spans, minute) == was_noisy(entries, minute)
  }

  prove every night in nights {
    night.tally.noisy == found.episodes.sum(episode => noise_in(episode.span, night, hours))
  } by {
    prove diary.nights.has(night) and dates.first <= night.number <= dates.last
    a_night_is_shared_out(entries, promised.cover.kinds, found.episodes, night, hours)
  }

  sum_by_rows_or_columns(
    found.episodes,
    nights,
    (episode, night) => noise_in(episode.span, night, hours),
    episode => covered_minutes(episode.span, nights, hours),
    night => night.tally.noisy,
  )
  quiet_nights_add_nothing(diary.nights, dates, first)
}

// Covered noise is noise, so each of its minutes is in some episode.
proof fn a_night_is_shared_out(
  entries: [Entry],
  kinds: [Kind],
  found: [Episode],
  night: Night,
  hours: Hours,
) {
  spec spans = found.map(episode => episode.span)

  require are_apart(spans), is_seen_in(night, entries, kinds, hours)
  require every minute in noon_on(night.number)..noon_on(night.number + 1) {
    covers(spans, minute) == was_noisy(entries, minute)
  }

  claim night.tally.noisy == found.sum(episode => noise_in(episode.span, night, hours))

  episodes_share_out(spans, night, hours)
  count_same(
    range_list(hours.start, hours.end),
    time => covers(spans, noon_on(night.number) + time) and is_noisy(night, time),
    time => is_noisy(night, time),
  )
}

// No minute is in two episodes.
proof fn episodes_share_out(spans: [Span], night: Night, hours: Hours) {
  require are_apart(spans)
  decreases spans.size
  claim spans.sum(span => noise_in(span, night, hours)) == range_list(hours.start, hours.end)
    .count(time => covers(spans, noon_on(night.number) + time) and is_noisy(night, time))

  if spans.size > 0 {
    spec (rest, last) = (spans[..spans.size - 1], spans[spans.size - 1])
    episodes_share_out(rest, night, hours)
  }
}

proof fn quiet_nights_add_nothing(nights: [Night], dates: Dates, first: Int) {
  decreases nights.size
  claim nights
      .filter(night => dates.has(night.number) and night.number >= first and night.tally.noisy > 0)
      .sum(night => night.tally.noisy)
    == nights_to_judge(nights, dates)
      .filter(night => night.number >= first)
      .sum(night => night.tally.noisy)

  if nights.size > 0 {
    quiet_nights_add_nothing(nights[..nights.size - 1], dates, first)
  }
}
