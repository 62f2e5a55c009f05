// An entry stays in the night that its form was opened for, whichever side of midnight it starts.
import json
import random
import test_tabs { BrowserTab, css, open_tab }
import ./page_steps { add_report, add_stay, form_errors, open_street, saved_street, time_as_typed }
import ./rules/clock { Hours }
import ./rules/drafts { Problem }
import ./rules/samples { home_each_night, night, street_of }
import ./rules/street { Street }

with test_tabs

// Cy is home for all the quiet hours, from February 1 to this evening.
fn heard_until(last: Str, quiet_hours: Hours = clock.usual_quiet_hours) -> Street {
  Street { ..street_of(home_each_night("Cy", "2027-02-01", last, hours: quiet_hours)), quiet_hours }
}

const eleven_to_seven = Hours { start: 660, end: 1140 }

fn finding(tab: BrowserTab, evening: Str) -> Text {
  tab.visit("/nights/{evening}")
  tab.texts(css(".finding"))[0]
}

fn preview(tab: BrowserTab) -> Text { tab.texts(css(".preview"))[0] }

test "on a night's screen, a report's date follows its time" {
  tab = open_street(heard_until("2027-02-28"), "/nights/2027-02-09")
  tab.click("I heard noise")
  expect ["Date", "Started at", "Minutes"].map(field => tab.value(field))
    == ["2027-02-09", "22:00", "5"]
  for (from, day) in [("05:00", "10"), ("23:30", "09"), ("11:59", "10"), ("12:00", "09")] {
    tab.type("Started at", from)
    expect (from, tab.value("Date")) == (from, "2027-02-{day}")
  }

  tab.type("Started at", "05:00")
  expect preview(tab)
    == "Wed, Feb 10, 2027, 5:00 AM to 5:05 AM (5 min), starting in the night of Tue, Feb 9"
  add_report(tab, "Ana")
  expect finding(tab, "2027-02-09").starts_with("There was 5 min of noise in quiet hours.")
  expect finding(tab, "2027-02-08").starts_with("The quiet hours were quiet.")
}

test "a date that was changed by hand stays as it is" {
  (button, field) = each(("I heard noise", "Started at"), ("I was home", "From"))
  tab = open_street(heard_until("2027-02-28"), "/nights/2027-02-09")
  tab.click(button)
  tab.type("Date", "2027-02-12")
  tab.type(field, "05:00")
  expect tab.value("Date") == "2027-02-12" and preview(tab).ends_with("night of Thu, Feb 11")
}

test "several nights at home are named by their first and last" {
  tab = open_street(heard_until("2027-02-28"), "/nights/2027-02-09")
  tab.click("I was home")
  tab.type("Nights in a row", "3")
  tab.type("From", "00:15")
  expect preview(tab)
    == "Wed, Feb 10, 2027 through Fri, Feb 12, 2027, 12:15 AM to 7:00 AM each night, starting in the nights of Tue, Feb 9 through Thu, Feb 11"
}

test "coming home after midnight doesn't make the night before quiet" {
  tab = open_street(heard_until("2027-02-20", quiet_hours: eleven_to_seven), "/")
  tab.click("I was home")
  expect ["Date", "From", "Until"].map(field => tab.value(field))
    == ["2027-02-28", "23:00", "07:00"]
  tab.type("From", "00:15")
  expect tab.value("Date") == "2027-03-01" and preview(tab).ends_with("night of Sun, Feb 28")
  add_stay(tab, "Ana")
  expect finding(tab, "2027-02-28")
    == "The quiet hours were quiet. Someone was listening for 6 h 45 min of the 8 h."
  expect finding(tab, "2027-02-27").starts_with("Nobody was listening")
}

test "with quiet hours from midnight, coming home before it moves the date back" {
  quiet_hours = Hours { start: 720, end: 1200 }
  stays = home_each_night("Cy", "2027-01-04", "2027-01-31", hours: quiet_hours)
  tab = open_street(Street { ..street_of(stays), quiet_hours }, "/nights/2027-01-31")
  tab.click("I was home")
  expect ["Date", "From", "Until"].map(field => tab.value(field))
    == ["2027-02-01", "00:00", "08:00"]
  tab.type("From", "23:00")
  expect tab.value("Date") == "2027-01-31"
  expect preview(tab)
    == "Sun, Jan 31, 2027, 11:00 PM to 8:00 AM (9 h), starting in the night of Sun, Jan 31"
}

test "a report that wasn't opened for a night keeps its date" {
  set_time_limit(120s)
  (address, buttons): (Str, List<Str>) = each(
    ("/", ["I heard noise"]),
    ("/entries", ["I heard noise"]),
    ("/", ["Time it now", "It has stopped", "Write it up"]),
  )
  tab = open_street(heard_until("2027-02-20", quiet_hours: eleven_to_seven), address)
  for button in buttons { tab.click(button) }
  tab.type("Started at", "23:30")
  expect tab.value("Date") == "2027-03-01"
  add_report(tab, "Ana")
  expect form_errors(tab) == [Problem.not_begun.message]
}

test "whatever the quiet hours and the times that are tried, an entry starts in its form's night" {
  set_time_limit(120s)
  (is_report, is_on_its_screen) = each((true, true), (false, true), (false, false))
  (button, field) = if is_report { ("I heard noise", "Started at") } else { ("I was home", "From") }
  var rng = random.new(1)
  tab = open_tab("/")
  for _ in 0..5 {
    // They end by 9 am, so the first screen's form is for the night of February 28.
    start = rng.below(1200)
    quiet_hours = Hours { start, end: start + 1 + rng.below(1260 - start) }
    number = night("2027-02-28") - if is_on_its_screen { 1 + rng.below(300) } else { 0 }
    tab.store(:unsent, "street", json.encode(heard_until("2027-02-01", quiet_hours: quiet_hours)))
    tab.visit(if is_on_its_screen { "/nights/{clock.evening_of(number)}" } else { "/" })
    tab.click(button)
    for _ in 0..rng.below(4) {
      tab.type(field, if rng.below(4) == 0 { "" } else { time_as_typed(rng.below(1440)) })
    }

    // A stay on the latest night has to be over, so it starts before the quiet hours end.
    after_noon = rng.below(if is_on_its_screen { 1440 } else { quiet_hours.end })
    tab.type(field, time_as_typed(after_noon))
    if is_report { add_report(tab, "Ana") } else { add_stay(tab, "Ana") }
    saved = saved_street(tab).diary.entries.values()
    expect saved[1..].map(entry => entry.start) == [number * 1440 + 720 + after_noon]
  }
}
