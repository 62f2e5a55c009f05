import test_tabs { css }
import ../page_steps { open_street }
import ../rules/samples { at, report, street_of }
import ../rules/street { Street }
import ../words

with test_tabs

test "a noise that began before dawn isn't said to be outside quiet hours once it's past noon" {
  street = street_of([report("Bo", at("2027-02-03 05:00"), 480)])
  expect open_street(street, "/summary?from=2027-02-03").texts(css(".episode .badge"))
    == ["2 h in quiet hours, none of it on these dates"]
  expect open_street(street, "/nights/2027-02-03").texts(css(".episode .badge"))
    == ["2 h in quiet hours, none of it on this night"]
}

// Ana reports one noise that goes on for this many hours, half a day at a time.
fn long_noise(start: Int, hours: Int) -> Street {
  street_of(List.filled_by(hours.ceil_div(12), half => {
    report("Ana", start + half * 720, min(12, hours - half * 12) * 60)
  }))
}

test "wherever an episode is shown, its badge has all of its time in quiet hours" {
  (from, hours) = (each(0, 6, 8, 11), each(13, 15, 23, 40))
  street = long_noise(at("2027-02-03 00:00") + from * 60, hours)
  quiet = List.filled_by(hours, hour => (from + hour) % 24).count(hour => hour >= 22 or hour < 7)
  expected = if quiet == 0 {
    "Outside quiet hours"
  } else {
    "{words.duration(quiet * 60)} in quiet hours"
  }

  tab = open_street(street, "/summary")
  for address in [
    "/summary", "/summary?to=2027-02-02", "/summary?from=2027-02-03", "/nights/2027-02-02",
    "/nights/2027-02-03",
  ] {
    tab.visit(address)
    expect (address, tab.texts(css(".episode .badge"))[0].cut(',').0) == (address, expected)
  }
}

test "a noise that goes on all weekend says which day it ended, and which day each report is for" {
  tab = open_street(long_noise(at("2027-02-05 22:00"), 36), "/summary")
  expect tab.texts(css(".episode h3"))
    == ["Fri, Feb 5, 2027, 10:00 PM to Sun, Feb 7, 2027, 10:00 AM"]
  expect tab.texts(css(".source")) == [
    "Ana · Fri, Feb 5, 2027, 10:00 PM to 10:00 AM · Engine running",
    "Ana · Sat, Feb 6, 2027, 10:00 AM to 10:00 PM · Engine running",
    "Ana · Sat, Feb 6, 2027, 10:00 PM to 10:00 AM · Engine running",
  ]
}

test "different stretches of time never read the same, as episodes or as one's reports" {
  start = at("2027-02-05 00:00") + each(0, 11, 22) * 60
  var headings = Set<Text>()
  for half_days in 1..=5 {
    tab = open_street(long_noise(start, half_days * 12), "/summary")
    headings.add(tab.texts(css(".episode h3"))[0])
    expect (headings.size, Set.of(tab.texts(css(".source"))).size) == (half_days, half_days)
  }
}

test "a name that's written from right to left comes before its report's times" {
  street = street_of([report(each("سارة", "דנה"), at("2027-02-03 05:00"), 30)])
  tab = open_street(street, "/nights/2027-02-02")
  expect tab.bounding_box(css(".source b")).x == tab.bounding_box(css(".source")).x
}
