// Looks for noise that comes back on the same weekday, at about the same time.
import ./clock { Hours }
import ./diary { Entry, Kind }
import ./nights { Night, Outcome }

// Twice can be a coincidence.
pub const needed_repeats = 3

// What happened during some hours of one weekday, week after week.
pub data Slot {
  weekday: Int,
  hours: Hours,

  // The numbers of the nights that had noise in these hours.
  noisy_nights: List<Int>,

  // How many others were quiet then, and how many weren't heard well enough to say.
  quiet: Int,
  unknown: Int,
}

fn outcome_in(hours: Hours, night: Night) -> Outcome {
  night.record.tally(hours.on(night.number)).outcome()
}

pub fn Slot.of(nights: [Night], weekday: Int, hours: Hours) -> Slot {
  spec matching = nights.filter(night => clock.weekday_of(night.number) == weekday)
  claim result.noisy_nights
    == matching.filter(night => outcome_in(hours, night) == :disturbed).map(night => night.number)
  claim result.quiet == matching.count(night => outcome_in(hours, night) == :quiet)

  var slot = Slot { weekday, hours, noisy_nights: [], quiet: 0, unknown: 0 }
  for night in nights.filter(night => clock.weekday_of(night.number) == weekday) {
    match outcome_in(hours, night) {
      :disturbed => slot.noisy_nights.push(night.number)
      :quiet => slot.quiet += 1
      :partly_heard | :unheard => slot.unknown += 1
    }
  }

  slot
}

// The nights on which it's known whether there was noise.
pub fn Slot.known(self) -> Int { @noisy_nights.size + @quiet }

pub fn Slot.recurs(self) -> Bool {
  @noisy_nights.size >= needed_repeats and @noisy_nights.size >= @quiet
}

// The kind of noise that was reported on the most nights.
pub fn Slot.usual_kind(self, entries: [Entry]) -> Kind? {
  Kind.all.max_by(
    kind => @noisy_nights.count(
      night => entries.any(entry => entry.noise == kind and entry.span().overlaps(@hours.on(night)))
    )
  )
}

// The 24 hours of a weekday's night, from noon.
pub fn hour_by_hour(nights: [Night], weekday: Int) -> List<Slot> {
  List.filled_by(24, hour => Slot.of(nights, weekday, Hours {
    start: hour * 60,
    end: hour * 60 + 60,
  }))
}

// The slots that recur, with the most frequent first.
pub fn patterns_in(nights: [Night]) -> List<Slot> {
  claim every slot in result {
    slot.noisy_nights.size >= 3 and slot.noisy_nights.size * 2 >= slot.known()
  }

  var found = List<Slot>()
  for weekday in 0..7 {
    own = nights.filter(night => clock.weekday_of(night.number) == weekday)
    found.extend(patterns_on(own, weekday))
  }

  found.sorted_by(slot => -slot.noisy_nights.size)
}

// A wide stretch can look quiet on a night when nobody heard its noisy minutes, so the short ones
// are tried too, wherever no pattern has been found.
fn patterns_on(nights: [Night], weekday: Int) -> List<Slot> {
  wide = recurring_hours(nights, weekday).map(hours => narrowed(nights, weekday, hours))
  var found = List<Slot>()
  for hours in wide + short_stretches(nights) {
    if found.any(slot => slot.hours.overlaps(hours)) { continue }
    slot = Slot.of(nights, weekday, hours)
    if slot.recurs() { found.push(slot) }
  }

  found
}

// Each run of up to four quarters of an hour whose first and last have had noise. The unbroken
// runs come first, so that a stray noise isn't taken for part of a habit, and then the longest.
fn short_stretches(nights: [Night]) -> List<Hours> {
  is_noisy = List.filled_by(
    96,
    quarter => nights.any(
      night => outcome_in(Hours { start: quarter * 15, end: quarter * 15 + 15 }, night)
        == :disturbed
    ),
  )
  var found = List<Hours>()
  for length in reverse 1..=4 {
    for first in 0..=96 - length {
      if is_noisy[first] and is_noisy[first + length - 1] {
        found.push(Hours { start: first * 15, end: (first + length) * 15 })
      }
    }
  }

  found.sorted_by(hours => is_noisy[hours.start / 15..hours.end / 15].count(one => not one))
}

// Tries an hour at every quarter, so that 4:55 one week and 5:05 the next are seen as one habit.
fn recurring_hours(nights: [Night], weekday: Int) -> List<Hours> {
  var found = List<Hours>()
  for start in 0..=clock.minutes_a_day - 60 by 15 {
    hour = Hours { start, end: start + 60 }
    if not Slot.of(nights, weekday, hour).recurs() { continue }
    if found.last() is some(last) and start < last.end {
      found[found.size - 1] = Hours { start: last.start, end: hour.end }
    } else {
      found.push(hour)
    }
  }

  found
}

// Trims the hours to the quarters in which there was noise.
fn narrowed(nights: [Night], weekday: Int, hours: Hours) -> Hours {
  var noisy = List<Hours>()
  for start in hours.start..hours.end by 15 {
    quarter = Hours { start, end: start + 15 }
    if not Slot.of(nights, weekday, quarter).noisy_nights.is_empty() { noisy.push(quarter) }
  }

  Hours { start: noisy[0].start, end: noisy[noisy.size - 1].end }
}
