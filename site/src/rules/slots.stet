// The same hours of the same weekday, and how often they've had noise.
import ./clock { Hours }
import ./diary { Entry, Kind }
import ./nights { Night, was_disturbed_in, was_quiet_in }

// What happened during some hours of one weekday, week after week.
pub data Slot {
  weekday: Int,
  hours: Hours,

  // The numbers of the nights that had noise in these hours.
  noisy_nights: List<Int>,

  // How many others were quiet then, and how many weren't heard well enough to say. A night that's
  // still to come isn't one of the unknown.
  quiet: Int,
  unknown: Int,
}

// The slot says just what happened in its hours on these nights of its weekday.
pub spec fn is_slot_of(slot: Slot, nights: [Night]) -> Bool {
  spec own = nights.filter(night => clock.weekday(night.number) == slot.weekday)
  slot.noisy_nights
      == own.filter(night => was_disturbed_in(night, slot.hours)).map(night => night.number)
    and slot.quiet == own.count(night => was_quiet_in(night, slot.hours))
    and slot.unknown == own.count(night => is_unknown_in(night, slot.hours))
}

spec fn is_unknown_in(night: Night, hours: Hours) -> Bool {
  not (was_disturbed_in(night, hours) or was_quiet_in(night, hours) or night.is_to_come())
}

pub fn Slot.of(nights: [Night], weekday: Int, hours: Hours) -> Slot {
  claim result.weekday == weekday and result.hours == hours and is_slot_of(result, nights)

  own = nights_on(nights, weekday)
  var noisy_nights = List<Int>(), quiet = 0, unknown = 0
  for at, night in own {
    invariant quiet == own[..at].count(one => was_quiet_in(one, hours))
    invariant unknown == own[..at].count(one => is_unknown_in(one, hours))

    match night.outcome_in(hours) {
      :disturbed => noisy_nights.push(night.number)
      :quiet => quiet += 1
      else => if not night.is_to_come() { unknown += 1 }
    }
  }

  Slot { weekday, hours, noisy_nights, quiet, unknown }
}

pub fn nights_on(nights: [Night], weekday: Int) -> List<Night> {
  claim identical(result, nights.filter(night => clock.weekday(night.number) == weekday))

  nights.filter(night => clock.weekday_of(night.number) == weekday)
}

// The nights on which it's known whether there was noise.
pub fn Slot.known(self) -> Int { @noisy_nights.size + @quiet }

// The kind of noise that was reported on the most nights.
pub fn Slot.usual_kind(self, entries: [Entry]) -> Kind? {
  Kind.all.max_by(
    kind => @noisy_nights.count(
      night => entries.any(entry => entry.noise == kind and entry.span().overlaps(@hours.on(night)))
    )
  )
}

// The 24 hours of a weekday's night, from noon.
pub fn hour_by_hour(nights: [Night], weekday: Int) -> List<Slot> {
  claim result.size == 24
  claim every hour, slot in result {
    slot.weekday == weekday
      and slot.hours.start == hour * 60
      and slot.hours.end == hour * 60 + 60
      and is_slot_of(slot, nights)
  }

  List.filled_by(24, hour => Slot.of(nights, weekday, Hours {
    start: hour * 60,
    end: hour * 60 + 60,
  }))
}
