// A yard that makes an hour of noise every Tuesday night, and Ana, who reports as much of it as
// she's home for. The diary runs to February 28, 2027, the night before a page test begins.
import ./mill_lane { street_of }
import ./rules/clock
import ./rules/diary { Entry }
import ./rules/promise { Goal, Promise }
import ./rules/samples { date, home, night, report, time_of_day }
import ./rules/street { Street }

pub data Story {
  begins: Text = "2027-01-04",
  promised: Text = "2027-02-01",
  goal: Goal = :half,
  is_nightly: Bool = false,
  noise_from: Text = "05:00",
  noise_from_since: Text? = none,
  minutes_since: Int = 60,

  // Ana is home from 10 pm to 7 am, but leaves at this time on the noisy nights since the promise.
  leaves_since: Text = "07:00",
  away: List<Text> = [],
  extra: List<Entry> = [],
}

pub fn tuesday_yard(story: Story) -> Street {
  var entries = copy story.extra
  for number in night(story.begins)..=night("2027-02-28") {
    if story.away.any(evening => night(evening) == number) { continue }
    is_since = number >= night(story.promised)
    is_noisy = story.is_nightly or clock.weekday_of(number) == 1
    arrives = during(number, "22:00")
    leaves = during(number, if is_since and is_noisy { story.leaves_since } else { "07:00" })
    entries.push(home("Ana", arrives, leaves - arrives))

    moved = if is_since { story.noise_from_since } else { none }
    start = during(number, moved else story.noise_from)
    heard = min(leaves - start, if is_since { story.minutes_since } else { 60 })
    if is_noisy and heard > 0 { entries.push(report("Ana", start, heard)) }
  }

  promise = Promise { first_night: date(story.promised), goal: story.goal, words: "" }
  Street { ..street_of(entries), promise }
}

fn during(number: Int, of_day: Str) -> Int {
  clock.whole_night(number).start + clock.after_noon(time_of_day(of_day))
}
