// The nights and the episodes between two dates, with their totals.
import time
import ./clock { Hours, noon_on }
import ./diary { Entry }
import ./episodes { Episode, episodes_of }
import ./nights { Night, Outcome, counts_each_minute_once, is_true_to, was_heard, was_noisy }
import ./timeline { Span, are_apart, count_minutes, covers, minutes_shared }

// The nights from `first` to `last`, with both included.
pub data Dates { first: Int, last: Int } where first <= last

// The nights that a span reaches into.
pub fn Dates.around(span: Span) -> Dates {
  claim noon_on(result.first) <= span.start < noon_on(result.first + 1)
  claim noon_on(result.last) < span.end <= noon_on(result.last + 1)

  Dates { first: clock.night_of(span.start), last: clock.night_of(span.end - 1) }
}

pub fn Dates.has(self, night: Int) -> Bool { @first <= night <= @last }

pub spec fn has_come_within(night: Night, dates: Dates) -> Bool {
  dates.first <= night.number <= dates.last and not night.is_to_come()
}

// A promise is judged on the nights on these dates that have come.
pub spec fn nights_to_judge(nights: [Night], dates: Dates) -> [Night] {
  nights.filter(night => has_come_within(night, dates))
}

pub fn Dates.pick_nights(self, nights: [Night]) -> List<Night> {
  claim identical(result, nights_to_judge(nights, self))

  nights.filter(night => @has(night.number) and not night.is_to_come())
}

pub fn Dates.span(self) -> Span {
  Span { start: clock.whole_night(@first).start, end: clock.whole_night(@last).end }
}

// The part of these dates that's between two others, or none if there's no such part.
pub fn Dates.between(self, from: time.Date?, to: time.Date?) -> Dates? {
  claim every night: Int {
    (result is some(dates) and dates.first <= night <= dates.last)
      == (@first <= night <= @last
        and (if from is some(date) { date.day_number() <= night })
        and (if to is some(date) { night <= date.day_number() }))
  }

  first = max(@first, from?.day_number() else @first)
  last = min(@last, to?.day_number() else @last)
  if first > last { return none }
  Dates { first, last }
}

// From the first entry until now. Tonight is left out until its quiet hours are over or someone has
// written about it.
pub fn dates_so_far(entries: [Entry], quiet_hours: Hours, now: Int) -> Dates {
  claim every entry in entries {
    noon_on(result.first) <= entry.start and entry.end <= noon_on(result.last + 1)
  }

  // They begin with the first entry, or else with the last night whose quiet hours are over.
  claim if entries.is_empty() {
    result.first == result.last
  } else {
    any entry in entries { entry.start < noon_on(result.first + 1) }
  }

  // They reach the last night whose quiet hours are over, and go further only for an entry.
  claim now < noon_on(result.last + 1) + quiet_hours.end
  claim noon_on(result.last) + quiet_hours.end <= now
    or any entry in entries { noon_on(result.last) < entry.end }

  finished = quiet_hours.last_finished(now)
  first = entries.map(entry => clock.night_of(entry.start)).min() else finished
  last = entries.map(entry => clock.night_of(entry.end - 1)).max() else finished
  Dates { first, last: max(last, finished) }
}

// Only `Survey.of` makes one, so its claims hold for each survey that a screen has.
pub type Survey {
  pub readonly dates: Dates,
  pub readonly quiet_hours: Hours,
  pub readonly nights: List<Night>,
  pub readonly episodes: List<Episode>,
}
  claim @nights.map(night => night.number) == range_list(@dates.first, @dates.last + 1)
  // The episodes' minutes in quiet hours add up to the nights' total.
  claim @episodes.sum(episode => quiet_minutes(episode.span, @quiet_hours, @dates))
    == @nights.sum(night => night.tally.noisy)

// `last_over` is the latest night whose quiet hours have ended.
pub fn Survey.of(entries: [Entry], quiet_hours: Hours, dates: Dates, last_over: Int) -> Survey {
  claim result.dates == dates and result.quiet_hours == quiet_hours

  // It has each night of the dates, in order, and each says just what the entries do.
  claim result.nights.map(night => night.number) == range_list(dates.first, dates.last + 1)
  claim every night in result.nights {
    counts_each_minute_once(night, entries, quiet_hours) and is_true_to(night, entries, quiet_hours)
  }

  claim every night in result.nights { night.is_over == (night.number <= last_over) }

  // It has every episode that reaches into the dates, whole and just once, and no other.
  spec from = noon_on(dates.first)
  spec to = noon_on(dates.last + 1)
  claim result.episodes
    == episodes_of(entries).filter(episode => episode.span.start < to and from < episode.span.end)

  // So no report in those dates goes missing, and an episode quotes nothing but the diary's own.
  claim every entry in entries {
    if entry.noise is not none and entry.start < to and from < entry.end {
      any episode in result.episodes { episode.reports.has(entry) }
    }
  }

  claim every episode in result.episodes {
    every report in episode.reports { entries.has(report) }
  }

  each_night = nights.nights_of(entries, quiet_hours, dates.first, dates.last, last_over)
  found = episodes.episodes_in(entries, dates.span())
  proof episodes_add_up(entries, found, each_night, quiet_hours, dates)
  Survey { dates, quiet_hours, nights: each_night, episodes: found }
}

pub fn Survey.count(self, outcome: Outcome) -> Int {
  @nights.count(night => night.outcome() == outcome)
}

pub fn Survey.noisy_minutes(self) -> Int {
  claim result == @episodes.sum(episode => quiet_minutes(episode.span, @quiet_hours, @dates))

  @nights.sum(night => night.tally.noisy)
}

pub fn Survey.reports(self) -> List<Entry> { @episodes.flat_map(episode => episode.reports) }

// How many of an episode's minutes are in the quiet hours of these nights.
pub fn Survey.intrusion(self, episode: Episode) -> Int {
  claim result == quiet_minutes(episode.span, @quiet_hours, @dates)

  intrusion_on(@dates, episode.span, @quiet_hours)
}

// How many of a span's minutes are in quiet hours, on any night.
pub fn whole_intrusion(span: Span, hours: Hours) -> Int {
  claim every dates: Dates {
    if noon_on(dates.first) <= span.start and span.end <= noon_on(dates.last + 1) {
      result == quiet_minutes(span, hours, dates)
    }
  }

  own = Dates.around(span)
  prove every dates: Dates {
    if dates.first <= own.first and own.last <= dates.last {
      quiet_minutes(span, hours, dates) == quiet_minutes(span, hours, own)
    }
  } by {
    if dates.first <= own.first and own.last <= dates.last {
      other_nights_add_nothing(span, hours, dates.first, dates.last + 1, own.first, own.last + 1)
    }
  }

  intrusion_on(own, span, hours)
}

fn intrusion_on(dates: Dates, span: Span, hours: Hours) -> Int {
  claim result == quiet_minutes(span, hours, dates)

  first = max(dates.first, clock.night_of(span.start))
  last = min(dates.last, clock.night_of(span.end))
  var total = 0
  for night in first..=last {
    invariant total == range_list(first, night).sum(one => quiet_minutes_on(one, span, hours))

    quiet = hours.on(night)
    total += max(0, min(span.end, quiet.end) - max(span.start, quiet.start))
  }

  proof other_nights_add_nothing(span, hours, dates.first, dates.last + 1, first, last + 1)
  total
}

spec fn quiet_minutes(span: Span, hours: Hours, dates: Dates) -> Int {
  range_list(dates.first, dates.last + 1).sum(night => quiet_minutes_on(night, span, hours))
}

spec fn quiet_minutes_on(night: Int, span: Span, hours: Hours) -> Int {
  minutes_shared(span, noon_on(night) + hours.start, noon_on(night) + hours.end)
}

// Of the nights from `from` up to `to`, only those from `start` up to `end` need to be looked at.
proof fn other_nights_add_nothing(
  span: Span,
  hours: Hours,
  from: Int,
  to: Int,
  start: Int,
  end: Int,
) {
  require from <= to, from <= start, end <= to
  require every night in from..to {
    start <= night < end or quiet_minutes_on(night, span, hours) == 0
  }

  decreases to - from
  claim range_list(from, to).sum(night => quiet_minutes_on(night, span, hours))
    == range_list(start, end).sum(night => quiet_minutes_on(night, span, hours))

  if from < to {
    other_nights_add_nothing(span, hours, from, to - 1, start, min(end, to - 1))
  }
}

// Each night's noise is shared out among the episodes, so the two give the same total.
proof fn episodes_add_up(
  entries: [Entry],
  found: [Episode],
  nights: [Night],
  hours: Hours,
  dates: Dates,
) {
  require nights.map(night => night.number) == range_list(dates.first, dates.last + 1)
  require every night in nights { counts_each_minute_once(night, entries, hours) }
  require are_apart(found.map(episode => episode.span))
  require every minute in noon_on(dates.first)..noon_on(dates.last + 1) {
    covers(found.map(episode => episode.span), minute) == was_noisy(entries, minute)
  }

  claim found.sum(episode => quiet_minutes(episode.span, hours, dates))
    == nights.sum(night => night.tally.noisy)

  spec spans = found.map(episode => episode.span)
  prove every night in nights {
    night.tally.noisy == found.sum(episode => quiet_minutes_on(night.number, episode.span, hours))
  } by {
    spec (from, to) = (noon_on(night.number) + hours.start, noon_on(night.number) + hours.end)
    timeline.shares_add_up(spans, from, to)
    count_same(
      range_list(from, to),
      minute => covers(spans, minute),
      minute => was_noisy(entries, minute),
    )
  }

  sum_by_rows_or_columns(
    found,
    nights,
    (episode, night) => quiet_minutes_on(night.number, episode.span, hours),
    episode => quiet_minutes(episode.span, hours, dates),
    night => night.tally.noisy,
  )
}

// A night is never called quiet if nobody was listening, or if anybody reported noise.
pub proof fn quiet_is_earned(
  entries: [Entry],
  hours: Hours,
  dates: Dates,
  last_over: Int,
  night: Night,
) {
  require Survey.of(entries, hours, dates, last_over).nights.has(night), night.outcome() == :quiet

  spec window = hours.on(night.number)
  claim any minute in window.start..window.end { was_heard(entries, minute) }
  claim count_minutes(window, minute => was_heard(entries, minute)) * 5 >= window.minutes() * 4
  claim every minute in window.start..window.end { not was_noisy(entries, minute) }

  spec minutes = range_list(window.start, window.end)
  prove every minute in minutes { not was_noisy(entries, minute) }
  prove every minute in window.start..window.end {
    minutes[minute - window.start] == minute and minutes.has(minute)
  }
}
