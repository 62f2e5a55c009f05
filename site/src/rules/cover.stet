// What a promise is about, and the diary as it looks to that promise alone.
import ./clock { Hours, count_from_noon, noon_on }
import ./diary { Entry, Kind }
import ./nights {
  Night, counts_each_minute_once, is_heard, is_noisy, is_true_to, was_heard, was_noisy,
}
import ./survey { Dates }

// A weekday is that of a night's evening, from 0 for Monday. Both lists are in order and have
// nothing twice, so two covers are equal just when they mean the same.
pub data Cover {
  kinds: List<Kind>,
  weekdays: List<Int>,

  // With none, it follows the quiet hours.
  hours: Hours?,
}
  where kinds.size > 0
    and kinds == Kind.all.filter(kind => kinds.has(kind))
    and weekdays.size > 0
    and weekdays == every_weekday.filter(number => weekdays.has(number))

const every_weekday: List<Int> = [0, 1, 2, 3, 4, 5, 6]

// All noise in quiet hours, on every night.
pub const usual_cover = Cover { kinds: Kind.all, weekdays: every_weekday, hours: none }

pub fn Cover.has_every_kind(self) -> Bool { @kinds.size == Kind.all.size }

pub fn Cover.has_every_night(self) -> Bool { @weekdays.size == 7 }

// Some report of a kind that's covered takes in this minute.
pub spec fn was_reported(entries: [Entry], kinds: [Kind], minute: Int) -> Bool {
  any entry in entries {
    entry.noise is some(kind) and kinds.has(kind) and entry.start <= minute < entry.end
  }
}

// A report of another kind only says that someone was listening.
pub fn only_kinds(entries: [Entry], kinds: [Kind]) -> List<Entry> {
  claim every minute: Int {
    was_noisy(result, minute) == was_reported(entries, kinds, minute)
  }

  claim every minute: Int { was_heard(result, minute) == was_heard(entries, minute) }

  entries.map(entry => match entry.noise {
    some(kind) if kinds.has(kind) => entry
    else => Entry { ..entry, noise: none }
  })
}

// The nights of a cover's weekdays. Their noise is of its kinds, and their tallies are for its
// hours. A promise is judged from this, and is given nothing else of the diary.
pub type Covered {
  pub readonly weekdays: List<Int>,
  pub readonly hours: Hours,
  pub readonly nights: List<Night>,
}
  claim every number in @weekdays { 0 <= number < 7 }
  claim every night in @nights { @weekdays.has(clock.weekday(night.number)) }
  claim every later in 0..@nights.size {
    every earlier in 0..later { @nights[earlier].number < @nights[later].number }
  }

// The night's tally is of its own minutes, and whoever reported noise was listening.
pub spec fn is_tallied(night: Night, hours: Hours) -> Bool {
  spec minutes = range_list(hours.start, hours.end)
  night.tally.minutes == minutes.size
    and night.tally.noisy == minutes.count(time => is_noisy(night, time))
    and night.tally.heard == minutes.count(time => is_heard(night, time))
    and every time in hours.start..hours.end { not is_noisy(night, time) or is_heard(night, time) }
}

// The night has the noise of just these kinds, with each minute once, and everyone's listening.
pub spec fn is_seen_in(night: Night, entries: [Entry], kinds: [Kind], hours: Hours) -> Bool {
  is_tallied(night, hours) and every time in 0..1440 {
    is_noisy(night, time) == was_reported(entries, kinds, noon_on(night.number) + time)
      and is_heard(night, time) == was_heard(entries, noon_on(night.number) + time)
  }
}

// `dates` are the whole diary's.
pub fn Covered.of(
  entries: [Entry],
  cover: Cover,
  quiet_hours: Hours,
  dates: Dates,
  now: Int,
) -> Covered {
  claim result.weekdays == cover.weekdays and result.hours == (cover.hours else quiet_hours)
  claim result.nights.map(night => night.number) == range_list(dates.first, dates.last + 1)
    .filter(number => cover.weekdays.has(clock.weekday(number)))
  claim every night in result.nights {
    is_seen_in(night, entries, cover.kinds, result.hours)
      and night.is_over == (noon_on(night.number) + result.hours.end <= now)
  }

  hours = cover.hours else quiet_hours
  heard = only_kinds(entries, cover.kinds)
  each_night = nights.nights_of(heard, hours, dates.first, dates.last, hours.last_finished(now))
  prove every night in each_night { is_seen_in(night, entries, cover.kinds, hours) } by {
    tallies_its_minutes(night, heard, hours)
  }

  Covered {
    weekdays: cover.weekdays,
    hours,
    nights: each_night.filter(night => cover.weekdays.has(clock.weekday_of(night.number))),
  }
}

proof fn tallies_its_minutes(night: Night, entries: [Entry], hours: Hours) {
  require counts_each_minute_once(night, entries, hours), is_true_to(night, entries, hours)
  claim is_tallied(night, hours)

  count_from_noon(
    noon_on(night.number),
    hours.start,
    hours.end,
    minute => was_heard(entries, minute),
  )
}
