// A yard that makes an hour of noise every Tuesday night, and Ana, who reports as much of it as
// she's home for. The diary runs to February 28, 2027, the night before a page test begins.
import json
import ./rules/clock { Hours }
import ./rules/cover { Cover, usual_cover }
import ./rules/diary { Entry }
import ./rules/promise { Goal, Promise }
import ./rules/samples { at, date, home, night, report, street_of, time_of_day }
import ./rules/street { Street }

pub data Story {
  begins: Text = "2027-01-04",
  promised: Text = "2027-02-01",
  goal: Goal = :half,
  is_nightly: Bool = false,
  noise_from: Text = "05:00",
  noise_from_since: Text? = none,
  minutes_since: Int = 60,

  // Ana is home from 10 pm to 7 am, but leaves at this time on the noisy nights since the promise.
  leaves_since: Text = "07:00",
  away: List<Text> = [],
  extra: List<Entry> = [],
}

pub fn tuesday_yard(story: Story) -> Street {
  var entries = copy story.extra
  for number in night(story.begins)..=night("2027-02-28") {
    if story.away.any(evening => night(evening) == number) { continue }
    is_since = number >= night(story.promised)
    is_noisy = story.is_nightly or clock.weekday_of(number) == 1
    arrives = during(number, "22:00")
    leaves = during(number, if is_since and is_noisy { story.leaves_since } else { "07:00" })
    entries.push(home("Ana", arrives, leaves - arrives))

    moved = if is_since { story.noise_from_since } else { none }
    start = during(number, moved else story.noise_from)
    heard = min(leaves - start, if is_since { story.minutes_since } else { 60 })
    if is_noisy and heard > 0 { entries.push(report("Ana", start, heard)) }
  }

  promise = Promise { first_night: date(story.promised), goal: story.goal, words: "" }
  Street { ..street_of(entries), promises: [promise] }
}

fn during(number: Int, of_day: Str) -> Int {
  clock.whole_night(number).start + clock.after_noon(time_of_day(of_day))
}

// In January, Bo also reports ten minutes of a reversing alarm during each of those hours.
pub fn yard_with_alarms(story: Story, promises: [Promise]) -> Street {
  alarms = ["06", "13", "20", "27"].map(day => alarm("Bo", "2027-01-{day} 05:10"))
  Street { ..tuesday_yard(Story { ..story, extra: story.extra + alarms }), promises }
}

pub fn alarm(neighbor: Str, start: Str) -> Entry { report(neighbor, at(start), 10, kind: :alarm) }

pub const half_the_noise = Promise { first_night: date("2027-02-01"), goal: :half, words: "" }

pub const no_alarms = Promise {
  ..half_the_noise,
  goal: :stop,
  cover: Cover { ..usual_cover, kinds: [:alarm] },
}

// From 10 pm to 6 am.
pub const nothing_before_six = Promise {
  ..no_alarms,
  cover: Cover { ..usual_cover, hours: Hours { start: 600, end: 1080 } },
}

// From 7 to 10 am, at the end of Saturday night.
pub const quiet_sunday_mornings = Promise {
  ..no_alarms,
  cover: Cover { ..usual_cover, weekdays: [5], hours: Hours { start: 1140, end: 1320 } },
}

// That diary, with `half_the_noise`, as it was saved and shared before there could be several.
pub fn saved_with_one_promise() -> Text {
  concat([
    `{"name":"Mill Lane","quiet_hours":{"start":600,"end":1140},`,
    `"promise":{"first_night":"2027-02-01","goal":"half","words":""},"diary":`,
    json.encode(yard_with_alarms(Story {}, []).diary),
    "}",
  ]).utf8_lossy()
}
