// What's known about each night's quiet hours.
import ./clock { Hours }
import ./diary { Entry }
import ./timeline { Span, Timeline, count_minutes, covers }

pub spec fn was_noisy(entries: [Entry], minute: Int) -> Bool {
  any entry in entries {
    entry.noise is not none and entry.start <= minute < entry.end
  }
}

pub spec fn was_heard(entries: [Entry], minute: Int) -> Bool {
  any entry in entries { entry.start <= minute < entry.end }
}

// A stretch of time can only be called quiet if someone was listening for this much of it.
pub const needed_percent = 80

pub type Outcome = disturbed | quiet | partly_heard | unheard

// Of a window's minutes, how many someone was listening for, and how many were noisy.
pub data Tally { minutes: Int, heard: Int, noisy: Int } where heard >= 0 and noisy >= 0

pub fn Tally.is_well_heard(self) -> Bool { @heard * 100 >= @minutes * needed_percent }

pub fn Tally.outcome(self) -> Outcome {
  if @noisy > 0 { return :disturbed }
  if @heard == 0 { return :unheard }
  if @is_well_heard() { :quiet } else { :partly_heard }
}

// When there was noise, and when anyone was there to hear it.
pub type Record { pub readonly noise: Timeline, pub readonly listening: Timeline }

pub fn Record.of(entries: [Entry]) -> Record {
  claim every minute: Int {
    covers(result.noise.spans, minute) == was_noisy(entries, minute)
  }

  claim every minute: Int {
    covers(result.listening.spans, minute) == was_heard(entries, minute)
  }

  Record {
    noise: Timeline.of(entries.filter(entry => entry.is_report()).map(entry => entry.span())),
    listening: Timeline.of(entries.map(entry => entry.span())),
  }
}

fn Record.within(self, window: Span) -> Record {
  Record { noise: @noise.within(window), listening: @listening.within(window) }
}

pub fn Record.tally(self, window: Span) -> Tally {
  Tally {
    minutes: window.minutes(),
    heard: @listening.minutes_in(window),
    noisy: @noise.minutes_in(window),
  }
}

// `record` is for the whole night, from noon to noon, and `tally` for its quiet hours.
pub data Night { key number: Int, record: Record, tally: Tally }

fn Night.of(number: Int, whole: Record, quiet_hours: Hours) -> Night {
  claim result.tally.noisy
    == range_list(quiet_hours.start, quiet_hours.end).count(time => is_noisy(result, time))

  record = whole.within(clock.whole_night(number))
  proof count_from_noon(record.noise.spans, number * 1440 + 720, quiet_hours.start, quiet_hours.end)
  Night { number, record, tally: record.tally(quiet_hours.on(number)) }
}

// Here and below, `time` is in minutes after noon.
pub spec fn is_noisy(night: Night, time: Int) -> Bool {
  covers(night.record.noise.spans, night.number * 1440 + 720 + time)
}

pub spec fn is_heard(night: Night, time: Int) -> Bool {
  covers(night.record.listening.spans, night.number * 1440 + 720 + time)
}

pub fn Night.had_noise_at(self, time: Int) -> Bool {
  claim result == is_noisy(self, time)

  @record.noise.has(clock.whole_night(@number).start + time)
}

pub fn Night.was_heard_at(self, time: Int) -> Bool {
  claim result == is_heard(self, time)

  @record.listening.has(clock.whole_night(@number).start + time)
}

// In quiet hours, the night's record says just what the entries do, and agrees with its tally.
pub spec fn is_true_to(night: Night, entries: [Entry], hours: Hours) -> Bool {
  night.tally.noisy == range_list(hours.start, hours.end).count(time => is_noisy(night, time))
    and every time in hours.start..hours.end {
      is_noisy(night, time) == was_noisy(entries, night.number * 1440 + 720 + time)
        and is_heard(night, time) == was_heard(entries, night.number * 1440 + 720 + time)
    }
}

// Every night from `first` to `last`, whether or not anyone wrote about it.
pub fn nights_of(entries: [Entry], quiet_hours: Hours, first: Int, last: Int) -> List<Night> {
  claim result.map(night => night.number) == range_list(first, last + 1)

  // A minute counts once, however many entries cover it.
  claim every night in result {
    spec window = quiet_hours.on(night.number)
    night.tally.minutes == window.end - window.start
      and night.tally.noisy == count_minutes(window, minute => was_noisy(entries, minute))
      and night.tally.heard == count_minutes(window, minute => was_heard(entries, minute))
  }

  claim every night in result { is_true_to(night, entries, quiet_hours) }

  whole = Record.of(entries)
  var nights = List<Night>()
  for number in first..=last { nights.push(Night.of(number, whole, quiet_hours)) }
  nights
}

// A night is never called quiet if nobody was listening, or if anybody reported noise.
pub proof fn quiet_is_earned(entries: [Entry], hours: Hours, first: Int, last: Int, night: Night) {
  require nights_of(entries, hours, first, last).has(night), night.tally.outcome() == :quiet

  spec window = hours.on(night.number)
  claim any minute in window.start..window.end { was_heard(entries, minute) }
  claim count_minutes(window, minute => was_heard(entries, minute)) * 5 >= window.minutes() * 4
  claim every minute in window.start..window.end { not was_noisy(entries, minute) }

  spec minutes = range_list(window.start, window.end)
  prove every minute in minutes { not was_noisy(entries, minute) }
  prove every minute in window.start..window.end {
    minutes[minute - window.start] == minute and minutes.has(minute)
  }
}

proof fn count_from_noon(spans: [Span], noon: Int, from: Int, to: Int) {
  require from <= to
  decreases to - from
  claim range_list(noon + from, noon + to).count(minute => covers(spans, minute))
    == range_list(from, to).count(time => covers(spans, noon + time))

  if from < to { count_from_noon(spans, noon, from, to - 1) }
}
