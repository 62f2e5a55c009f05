// The times of night at which a weekday has had noise, and whether anyone was listening at them.
// A time is a number of minutes after noon.
import ./clock { Hours }
import ./nights { Night, needed_percent }
import ./survey { Dates, Survey }
import ./timeline { Span, Timeline }

// Each weekday's noisy times, for judging `dates` by a promise that began on `first_night`. They
// come from every night before it, whichever dates are chosen. If all the noise is later and
// outside those dates, they come from that, or the dates could hide it.
pub fn by_weekday(diary: Survey, dates: Dates, first_night: Int) -> List<List<Int>> {
  is_seen = diary.nights.any(
    night => night.tally.noisy > 0 and (night.number < first_night or dates.has(night.number))
  )

  known = diary.nights.filter(night => night.number < first_night or not is_seen)
  List.filled_by(7, weekday => find(known, weekday, diary.quiet_hours))
}

// The minutes of the quiet hours that had noise on any of these nights of the weekday, in order.
fn find(nights: [Night], weekday: Int, quiet_hours: Hours) -> List<Int> {
  noisy =
    nights.filter(night => clock.weekday_of(night.number) == weekday and night.tally.noisy > 0)
  var times = List<Int>()
  for time in quiet_hours.start..quiet_hours.end {
    if noisy.any(night => night.had_noise_at(time)) { times.push(time) }
  }

  times
}

pub fn were_heard(times: [Int], night: Night) -> Bool {
  times.count(time => night.was_heard_at(time)) * 100 >= times.size * needed_percent
}

// Joins the times into stretches, to tell people when to listen.
pub fn stretches(times: [Int]) -> List<Hours> {
  joined = Timeline.of(times.map(time => Span { start: time, end: time + 1 }))
  joined.spans.map(span => Hours { start: span.start, end: span.end })
}
