// The nights and the episodes between two dates, with their totals.
import time
import ./clock { Hours }
import ./diary { Entry }
import ./episodes { Episode }
import ./nights { Night, Outcome }
import ./timeline { Span }

// The nights from `first` to `last`, with both included.
pub data Dates { first: Int, last: Int } where first <= last

pub fn Dates.has(self, night: Int) -> Bool { @first <= night <= @last }

pub fn Dates.span(self) -> Span {
  Span { start: clock.whole_night(@first).start, end: clock.whole_night(@last).end }
}

// The part of these dates that's between two others, or none if there's no such part.
pub fn Dates.between(self, from: time.Date?, to: time.Date?) -> Dates? {
  first = max(@first, from?.day_number() else @first)
  last = min(@last, to?.day_number() else @last)
  if first > last { return none }
  Dates { first, last }
}

// From the first entry until now. Tonight is left out until its quiet hours are over or someone has
// written about it, since it's too soon to say that nobody was listening.
pub fn dates_so_far(entries: [Entry], quiet_hours: Hours, now: Int) -> Dates {
  finished = quiet_hours.last_finished(now)
  first = entries.map(entry => clock.night_of(entry.start)).min() else finished
  last = entries.map(entry => clock.night_of(entry.end - 1)).max() else finished
  Dates { first, last: max(last, finished) }
}

pub data Survey { dates: Dates, quiet_hours: Hours, nights: List<Night>, episodes: List<Episode> }

pub fn Survey.of(entries: [Entry], quiet_hours: Hours, dates: Dates) -> Survey {
  // An episode in the summary quotes nothing but the diary's own reports.
  claim every episode in result.episodes {
    every report in episode.reports { entries.has(report) }
  }

  Survey {
    dates,
    quiet_hours,
    nights: nights.nights_of(entries, quiet_hours, dates.first, dates.last),
    episodes: episodes.episodes_of(entries).filter(episode => episode.span.overlaps(dates.span())),
  }
}

pub fn Survey.count(self, outcome: Outcome) -> Int {
  @nights.count(night => night.tally.outcome() == outcome)
}

pub fn Survey.noisy_minutes(self) -> Int { @nights.sum(night => night.tally.noisy) }

pub fn Survey.reports(self) -> List<Entry> { @episodes.flat_map(episode => episode.reports) }

// How many of an episode's minutes are in the quiet hours of these nights.
pub fn Survey.intrusion(self, episode: Episode) -> Int {
  span = episode.span
  var total = 0
  for night in max(@dates.first, clock.night_of(span.start))..=min(
    @dates.last,
    clock.night_of(span.end),
  ) {
    quiet = @quiet_hours.on(night)
    total += max(0, min(span.end, quiet.end) - max(span.start, quiet.start))
  }

  total
}
