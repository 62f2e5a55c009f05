// What's known about each night. Its `hours` are the ones that it's judged by, which are the quiet
// hours or a promise's own.
import ./clock { Hours, count_from_noon, noon_on }
import ./diary { Entry }
import ./timeline { Span, Timeline, covers }

pub spec fn was_noisy(entries: [Entry], minute: Int) -> Bool {
  any entry in entries {
    entry.noise is not none and entry.start <= minute < entry.end
  }
}

pub spec fn was_heard(entries: [Entry], minute: Int) -> Bool {
  any entry in entries { entry.start <= minute < entry.end }
}

// A stretch of time can only be called quiet if someone was listening for this much of it.
pub const needed_percent = 80

pub type Outcome = disturbed | quiet | partly_heard | unheard | to_come

// Of a window's minutes, how many someone was listening for, and how many were noisy.
pub data Tally { minutes: Int, heard: Int, noisy: Int } where heard >= 0 and noisy >= 0

pub fn Tally.is_well_heard(self) -> Bool { @heard * 100 >= @minutes * needed_percent }

// A tally doesn't know the time, so screens have to ask the night.
fn Tally.outcome(self) -> Outcome {
  claim (result == :disturbed) == (@noisy > 0)
  claim (result == :quiet) == (@noisy == 0 and @heard > 0 and @heard * 5 >= @minutes * 4)
  claim (result == :unheard) == (@noisy == 0 and @heard == 0)
  claim result != :to_come

  if @noisy > 0 { return :disturbed }
  if @heard == 0 { return :unheard }
  if @is_well_heard() { :quiet } else { :partly_heard }
}

// When there was noise, and when anyone was there to hear it.
pub type Record { pub readonly noise: Timeline, pub readonly listening: Timeline }

pub fn Record.of(entries: [Entry]) -> Record {
  claim every minute: Int {
    covers(result.noise.spans, minute) == was_noisy(entries, minute)
  }

  claim every minute: Int {
    covers(result.listening.spans, minute) == was_heard(entries, minute)
  }

  Record { noise: noise_in(entries), listening: Timeline.of(entries.map(entry => entry.span())) }
}

pub fn noise_in(entries: [Entry]) -> Timeline {
  claim every minute: Int { covers(result.spans, minute) == was_noisy(entries, minute) }

  Timeline.of(entries.filter(entry => entry.is_report()).map(entry => entry.span()))
}

fn Record.within(self, window: Span) -> Record {
  Record { noise: @noise.within(window), listening: @listening.within(window) }
}

fn Record.tally(self, window: Span) -> Tally {
  Tally {
    minutes: window.minutes(),
    heard: @listening.minutes_in(window),
    noisy: @noise.minutes_in(window),
  }
}

// `record` is for the whole night, from noon to noon. `tally` is for its hours, and `is_over` says
// whether those have ended.
pub data Night { key number: Int, record: Record, tally: Tally, is_over: Bool }

// Its hours aren't over, and no entry reaches into them.
pub fn Night.is_to_come(self) -> Bool { not @is_over and @tally.heard == 0 and @tally.noisy == 0 }

pub fn Night.outcome(self) -> Outcome {
  claim (result == :to_come) == @is_to_come()
  claim @is_to_come() or result == @tally.outcome()

  // Nobody is said to have missed a night that they could still hear.
  claim if result == :unheard { @is_over }

  if @is_to_come() { :to_come } else { @tally.outcome() }
}

fn Night.of(number: Int, whole: Record, hours: Hours, is_over: Bool) -> Night {
  spec minutes = range_list(noon_on(number) + hours.start, noon_on(number) + hours.end)
  claim result.number == number
    and result.tally.minutes == minutes.size
    and result.is_over == is_over
  claim result.tally.noisy == minutes.count(minute => covers(whole.noise.spans, minute))
  claim result.tally.heard == minutes.count(minute => covers(whole.listening.spans, minute))
  claim every time in 0..1440 {
    is_noisy(result, time) == covers(whole.noise.spans, noon_on(number) + time)
      and is_heard(result, time) == covers(whole.listening.spans, noon_on(number) + time)
  }

  claim result.tally.noisy
    == range_list(hours.start, hours.end).count(time => is_noisy(result, time))

  record = whole.within(clock.whole_night(number))
  Night { number, record, tally: record.tally(hours.on(number)), is_over }
}

// Here and below, `time` is in minutes after noon.
pub spec fn is_noisy(night: Night, time: Int) -> Bool {
  covers(night.record.noise.spans, noon_on(night.number) + time)
}

pub spec fn is_heard(night: Night, time: Int) -> Bool {
  covers(night.record.listening.spans, noon_on(night.number) + time)
}

pub fn Night.had_noise_at(self, time: Int) -> Bool {
  claim result == is_noisy(self, time)

  @record.noise.has(clock.whole_night(@number).start + time)
}

pub fn Night.was_heard_at(self, time: Int) -> Bool {
  claim result == is_heard(self, time)

  @record.listening.has(clock.whole_night(@number).start + time)
}

// What's known of any part of the night, whether or not that's in its hours.
pub fn Night.outcome_in(self, hours: Hours) -> Outcome {
  claim (result == :disturbed) == was_disturbed_in(self, hours)
  claim (result == :quiet) == was_quiet_in(self, hours)

  spec noon = noon_on(@number)
  proof count_from_noon(noon, hours.start, hours.end, at => covers(@record.listening.spans, at))
  @record.tally(hours.on(@number)).outcome()
}

pub spec fn was_disturbed_in(night: Night, hours: Hours) -> Bool {
  range_list(hours.start, hours.end).count(time => is_noisy(night, time)) > 0
}

pub spec fn was_quiet_in(night: Night, hours: Hours) -> Bool {
  spec times = range_list(hours.start, hours.end)
  not was_disturbed_in(night, hours)
    and times.count(time => is_heard(night, time)) * 5 >= times.size * 4
}

// From noon to noon, the night's record says just what the entries do. It agrees with its tally.
pub spec fn is_true_to(night: Night, entries: [Entry], hours: Hours) -> Bool {
  night.tally.noisy == range_list(hours.start, hours.end).count(time => is_noisy(night, time))
    and every time in 0..1440 {
      is_noisy(night, time) == was_noisy(entries, noon_on(night.number) + time)
        and is_heard(night, time) == was_heard(entries, noon_on(night.number) + time)
    }
}

// A minute counts once, however many entries cover it.
pub spec fn counts_each_minute_once(night: Night, entries: [Entry], hours: Hours) -> Bool {
  spec noon = noon_on(night.number)
  spec minutes = range_list(noon + hours.start, noon + hours.end)
  night.tally.minutes == minutes.size
    and night.tally.noisy == minutes.count(minute => was_noisy(entries, minute))
    and night.tally.heard == minutes.count(minute => was_heard(entries, minute))
}

// Every night from `first` to `last`, whether or not anyone wrote about it. `last_over` is the
// latest night whose hours have ended.
pub fn nights_of(
  entries: [Entry],
  hours: Hours,
  first: Int,
  last: Int,
  last_over: Int,
) -> List<Night> {
  claim result.map(night => night.number) == range_list(first, last + 1)
  claim every night in result { counts_each_minute_once(night, entries, hours) }
  claim every night in result { is_true_to(night, entries, hours) }
  claim every night in result { night.is_over == (night.number <= last_over) }

  whole = Record.of(entries)
  var nights = List<Night>()
  for number in first..=last {
    night = Night.of(number, whole, hours, number <= last_over)
    prove counts_each_minute_once(night, entries, hours)
    prove is_true_to(night, entries, hours)
    nights.push(night)
  }

  nights
}
