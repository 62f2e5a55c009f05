import test_tabs { BrowserTab, css, role, wait }
import ../mill_lane { mill_lane }
import ../page_steps { open_street }
import ../rules/clock { Hours }
import ../rules/diary { Entry }
import ../rules/samples { at, home_each_night, report, street_of }

with test_tabs

test "the Wednesday habit is found, and each of its dates leads to that night" {
  tab = open_street(mill_lane(), "/patterns")
  expect tab.texts(css(".pattern h3")) == ["Wednesday mornings"]
  expect tab.texts(css(".when")) == ["5:00 AM to 5:30 AM · Engine running"]
  expect tab.texts(css(".count")) == ["3 of 4 weeks that were heard"]
  expect tab.texts(css(".evidence a")) == ["Feb 3", "Feb 10", "Feb 17"]
  tab.click("Feb 10")
  expect tab.texts(css(".episode h3")) == ["Wed, Feb 10, 2027, 5:05 AM to 5:25 AM"]
}

test "the map has each hour's noise, and keeps unheard hours apart from quiet ones" {
  tab = open_street(mill_lane(), "/patterns")
  expect tab.texts(css(".noisy")) == ["3", "1", "1", "1"]
  five_am = css("[data-weekday='1'] .hour:nth-child(18)")
  expect tab.name_of(five_am) == "Wednesday mornings, 5:00 AM to 6:00 AM: noise in 3 of 4 weeks"
  expect tab.attribute(five_am, "style") == "--share: 75%;"
  expect tab.count(css("[data-weekday='5'] .is-listening")) == 11
  expect tab.attribute(css("[data-weekday='5'] .hour:nth-child(11)"), "data-tip")
    == "Saturday nights, 10:00 PM to 11:00 PM: quiet in 2 weeks"
}

test "the nights can be split at the promise" {
  tab = open_street(mill_lane(), "/patterns")
  tab.click("Before promise")
  expect tab.texts(css(".noisy")) == ["2", "1", "1"] and tab.count(css(".pattern")) == 0
  tab.click("Since promise")
  expect tab.texts(css(".noisy")) == ["1", "1"]
}

test "the promise's first night is one of those since" {
  var street = mill_lane()
  street.diary.add(report("Bo", at("2027-02-15 23:00"), 5))
  tab = open_street(street, "/patterns")
  tab.click("Before promise")
  expect tab.texts(css("[data-weekday='0'] .noisy")).is_empty()
  tab.click("Since promise")
  expect tab.texts(css("[data-weekday='0'] .noisy")) == ["1"]
}

test "each of a night's patterns has its own kind of noise" {
  reports = ["02", "09", "16"].flat_map(day => [
    report("Ana", at("2027-02-{day} 20:00"), 5, kind: :forklift),
    report("Ana", at("2027-02-{day} 23:00"), 5, kind: :alarm),
  ])
  expect open_street(street_of(reports), "/patterns").texts(css(".when"))
    == ["8:00 PM to 8:15 PM · Forklift or cages", "11:00 PM to 11:15 PM · Reversing alarm"]
}

test "an empty diary has no pattern, and no quiet hour" {
  tab = open_street(street_of([]), "/patterns")
  expect tab.has_text(css(".empty"), "No weekly pattern so far.")
  expect tab.count(css(".hour.is-unheard")) == 7 * 24
}

test "a pattern says how many weeks are unknown" {
  reports = ["02", "09", "23"].map(day => report("Ana", at("2027-02-{day} 23:00"), 5))
  tab = open_street(street_of(reports), "/patterns")
  expect tab.texts(css(".pattern h3")) == ["Tuesday nights"]
  expect tab.texts(css(".count")) == ["3 of 3 weeks that were heard, with 1 more unknown"]
}

test "the keyboard can find out what the pointer can about an hour of the map" {
  tab = open_street(mill_lane(), "/patterns")
  tab.focus(css(".hour[tabindex='0']"))
  for key in ["up", "left", "down"] { tab.press(key) }
  for _ in 0..17 { tab.press("right") }
  wait(1s)
  expect tab.texts(role(:tooltip))
    == ["Wednesday mornings, 5:00 AM to 6:00 AM: noise in 3 of 4 weeks"]
  expect tab.is_focused(css(".hour[tabindex='0']"))
}

// Ana is home from 10 pm for this many minutes, on every night up to February 28.
fn every_night(from: Str, minutes: Int) -> List<Entry> {
  home_each_night("Ana", from, "2027-02-28", hours: Hours { start: 600, end: 600 + minutes })
}

fn patterns_shown(tab: BrowserTab) -> List<Text> { tab.texts(css(".pattern > :not(.evidence)")) }

const week = 7 * 1440

test "habits at 3:30 and at 5:00, in alternate weeks, are two patterns" {
  noise = List.filled_by(6, n => report("Ana", at("2027-01-20 03:30") + n * week + n % 2 * 90, 10))
  tab = open_street(street_of(every_night("2027-01-18", 540) + noise), "/patterns")
  expect patterns_shown(tab) == [
    "Wednesday mornings", "3:30 AM to 3:45 AM · Engine running", "3 of 6 weeks that were heard",
    "Wednesday mornings", "5:00 AM to 5:15 AM · Engine running", "3 of 6 weeks that were heard",
  ]
}

test "noise at 4:50 and at 5:05, in alternate weeks, is one pattern" {
  noise = List.filled_by(4, n => report("Ana", at("2027-02-03 04:50") + n * week + n % 2 * 15, 5))
  tab = open_street(street_of(every_night("2027-02-01", 540) + noise), "/patterns")
  expect patterns_shown(tab)
    == ["Wednesday mornings", "4:45 AM to 5:15 AM · Engine running", "4 of 4 weeks that were heard"]
}

test "a stray report doesn't make a pattern of three weeks in thirteen" {
  noise = List.filled_by(3, n => report("Ana", at("2026-12-02 05:00") + n * week, 10))
  stray = report("Bo", at("2027-02-24 {each("05:50", "05:25")}"), 5)
  tab = open_street(street_of(every_night("2026-11-30", 440) + noise + [stray]), "/patterns")
  expect patterns_shown(tab).is_empty() and tab.has_text(css(".empty"), "No weekly pattern so far.")
}

test "a pattern is named for the day on the calendar, and for the part of it in which it starts" {
  starts = ["01 17:45", "02 18:00", "03 20:45", "04 21:00", "06 11:45"]
  noise = starts.flat_map(
    start => List.filled_by(3, n => report("Ana", at("2027-02-{start}") + n * week, 5))
  )
  expect open_street(street_of(noise), "/patterns").texts(css(".pattern h3")) == [
    "Monday afternoons", "Tuesday evenings", "Wednesday evenings", "Thursday nights",
    "Saturday mornings",
  ]
}
