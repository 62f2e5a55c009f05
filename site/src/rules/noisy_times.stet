// The times of night at which a weekday has had noise, and whether anyone was listening at them.
// A time is a number of minutes after noon.
import ./clock { Hours }
import ./nights { Night, needed_percent }
import ./timeline { Span, Timeline }

// The minutes of the quiet hours that had noise on any of these nights of the weekday, in order.
pub fn find(nights: [Night], weekday: Int, quiet_hours: Hours) -> List<Int> {
  noisy = nights.filter(night => clock.weekday_of(night.number) == weekday and night.tally.noisy > 0)
  quiet_hours.minutes().filter(time => noisy.any(night => night.had_noise_at(time)))
}

pub fn were_heard(times: [Int], night: Night) -> Bool {
  times.count(time => night.was_heard_at(time)) * 100 >= times.size * needed_percent
}

// Joins the times into stretches, to tell people when to listen.
pub fn stretches(times: [Int]) -> List<Hours> {
  joined = Timeline.of(times.map(time => Span { start: time, end: time + 1 }))
  joined.spans.map(span => Hours { start: span.start, end: span.end })
}
