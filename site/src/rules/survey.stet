// The nights and the episodes between two dates, with their totals.
import time
import ./clock { Hours, noon_on }
import ./diary { Entry }
import ./episodes { Episode }
import ./nights { Night, Outcome, counts_each_minute_once, is_true_to, was_heard, was_noisy }
import ./timeline { Span, count_minutes }

// The nights from `first` to `last`, with both included.
pub data Dates { first: Int, last: Int } where first <= last

pub fn Dates.has(self, night: Int) -> Bool { @first <= night <= @last }

pub fn Dates.span(self) -> Span {
  Span { start: clock.whole_night(@first).start, end: clock.whole_night(@last).end }
}

// The part of these dates that's between two others, or none if there's no such part.
pub fn Dates.between(self, from: time.Date?, to: time.Date?) -> Dates? {
  claim every night: Int {
    (result is some(dates) and dates.first <= night <= dates.last)
      == (@first <= night <= @last
        and (if from is some(date) { date.day_number() <= night })
        and (if to is some(date) { night <= date.day_number() }))
  }

  first = max(@first, from?.day_number() else @first)
  last = min(@last, to?.day_number() else @last)
  if first > last { return none }
  Dates { first, last }
}

// From the first entry until now. Tonight is left out until its quiet hours are over or someone has
// written about it, since it's too soon to say that nobody was listening.
pub fn dates_so_far(entries: [Entry], quiet_hours: Hours, now: Int) -> Dates {
  claim every entry in entries {
    noon_on(result.first) <= entry.start and entry.end <= noon_on(result.last + 1)
  }

  // They reach the last night whose quiet hours are over, and go further only for an entry.
  claim now < noon_on(result.last + 1) + quiet_hours.end
  claim noon_on(result.last) + quiet_hours.end <= now
    or any entry in entries { noon_on(result.last) < entry.end }

  finished = quiet_hours.last_finished(now)
  first = entries.map(entry => clock.night_of(entry.start)).min() else finished
  last = entries.map(entry => clock.night_of(entry.end - 1)).max() else finished
  Dates { first, last: max(last, finished) }
}

// Only `Survey.of` makes one, so its claims hold for each survey that a screen has.
pub type Survey {
  pub readonly dates: Dates,
  pub readonly quiet_hours: Hours,
  pub readonly nights: List<Night>,
  pub readonly episodes: List<Episode>,
}

pub fn Survey.of(entries: [Entry], quiet_hours: Hours, dates: Dates) -> Survey {
  claim result.dates == dates and result.quiet_hours == quiet_hours

  // It has each night of the dates, in order, and each says just what the entries do.
  claim result.nights.map(night => night.number) == range_list(dates.first, dates.last + 1)
  claim every night in result.nights {
    counts_each_minute_once(night, entries, quiet_hours) and is_true_to(night, entries, quiet_hours)
  }

  // An episode in the summary quotes nothing but the diary's own reports.
  claim every episode in result.episodes {
    every report in episode.reports { entries.has(report) }
  }

  Survey {
    dates,
    quiet_hours,
    nights: nights.nights_of(entries, quiet_hours, dates.first, dates.last),
    episodes: episodes.episodes_of(entries).filter(episode => episode.span.overlaps(dates.span())),
  }
}

pub fn Survey.count(self, outcome: Outcome) -> Int {
  @nights.count(night => night.tally.outcome() == outcome)
}

pub fn Survey.noisy_minutes(self) -> Int { @nights.sum(night => night.tally.noisy) }

pub fn Survey.reports(self) -> List<Entry> { @episodes.flat_map(episode => episode.reports) }

// How many of an episode's minutes are in the quiet hours of these nights.
pub fn Survey.intrusion(self, episode: Episode) -> Int {
  span = episode.span
  var total = 0
  for night in max(@dates.first, clock.night_of(span.start))..=min(
    @dates.last,
    clock.night_of(span.end),
  ) {
    quiet = @quiet_hours.on(night)
    total += max(0, min(span.end, quiet.end) - max(span.start, quiet.start))
  }

  total
}

// A night is never called quiet if nobody was listening, or if anybody reported noise.
pub proof fn quiet_is_earned(entries: [Entry], hours: Hours, dates: Dates, night: Night) {
  require Survey.of(entries, hours, dates).nights.has(night), night.tally.outcome() == :quiet

  spec window = hours.on(night.number)
  claim any minute in window.start..window.end { was_heard(entries, minute) }
  claim count_minutes(window, minute => was_heard(entries, minute)) * 5 >= window.minutes() * 4
  claim every minute in window.start..window.end { not was_noisy(entries, minute) }

  spec minutes = range_list(window.start, window.end)
  prove every minute in minutes { not was_noisy(entries, minute) }
  prove every minute in window.start..window.end {
    minutes[minute - window.start] == minute and minutes.has(minute)
  }
}
