import test_tabs { BrowserTab, css, open_blank_tab, open_tab, wait }
import ../page_steps { add_report, add_stay, form_errors, open_street }
import ../rules/drafts { Problem }
import ../rules/samples { at, street_of }
import ../words

with test_tabs

test "a timed noise outlasts a reload and a canceled form, and is written up once" {
  tab = open_street(street_of([]), "/")
  tab.click("Time it now")
  expect tab.is_disabled("Time it now")
  wait(12m + 30s)
  tab.reload()
  expect tab.is_visible("Timing a noise since 9:00 AM, 12 min so far.")
  tab.click("It has stopped")
  wait(10m)
  tab.click("Write it up")
  tab.click("Cancel")
  tab.click("Write it up")
  add_report(tab, "Ana")
  expect tab.count(css(".stopwatch")) == 0
  tab.click("Summary")
  expect tab.texts(css(".episode h3")) == ["Mon, Mar 1, 2027, 9:00 AM to 9:12 AM"]
}

test "a bang is a minute, and another entry doesn't discard it" {
  tab = open_street(street_of([]), "/")
  tab.click("Time it now")
  tab.click("It has stopped")
  tab.click("I was home")
  add_stay(tab, "Ana")
  expect tab.is_visible("You timed 1 min of noise from 9:00 AM. It isn't in the diary yet.")
  tab.click("Discard")
  expect tab.count(css(".stopwatch")) == 0 and tab.is_enabled("Time it now")
}

// Starts the stopwatch in New York, at a minute that's given in UTC.
fn start_in_new_york(minute: Int) -> BrowserTab {
  // The page's clock begins with its first tab, and one left open would tick through the months.
  open_tab("/").close()
  wait(1m * (minute - at("2027-03-01 09:00")))
  tab = open_blank_tab()
  tab.set_time_zone("America/New_York")
  tab.visit("/")
  tab.click("Time it now")
  tab
}

test "half an hour of noise as the clocks go back is half an hour, to enter as two reports" {
  tab = start_in_new_york(at("2027-11-07 05:50"))
  wait(30m)
  tab.click("It has stopped")
  wait(1h)
  tab.click("Write it up")
  expect (tab.value("Started at"), tab.value("Minutes")) == ("01:50", "30")
  add_report(tab, "Ana")
  expect form_errors(tab) == [Problem.clocks_changed.message]
}

test "the stopwatch gives the minutes that really passed, whatever the clocks do" {
  clocks_change = at(each("2027-03-14 07:00", "2027-11-07 06:00"))
  (from, minutes) = each((-70, 20), (-10, 45), (-50, 75), (10, 30))
  tab = start_in_new_york(clocks_change + from)
  wait(1m * minutes + 30s)
  expect tab.has_text(css(".stopwatch"), ", {words.duration(minutes)} so far.")
  tab.click("It has stopped")
  tab.click("Write it up")
  expect tab.value("Minutes") == "{minutes}"
}

test "a timing that an earlier version saved goes on" {
  tab = open_street(street_of([]), "/")
  tab.store(:unsent, "stopwatch", "\{\"running\":{at("2027-03-01 08:45")}}")
  tab.click("It has stopped")
  expect tab.is_visible("You timed 15 min of noise from 8:45 AM. It isn't in the diary yet.")
}

fn open_write_up() -> BrowserTab {
  tab = open_street(street_of([]), "/")
  for button in ["Time it now", "It has stopped", "Write it up"] { tab.click(button) }
  tab.type("Your name", "Ana")
  tab.type("Kind of noise", "Engine running")
  tab
}

test "finishing an old write-up doesn't lose a noise that another tab is timing" {
  first = open_write_up()
  second = open_tab("/")
  second.click("Discard")
  second.click("Time it now")
  wait(5m + 30s)
  first.click("Add report")
  wait(1s)
  expect second.is_visible("Timing a noise since 9:00 AM, 5 min so far.")
}

test "a write-up clears its own timing and no other, even if its tab has been asleep" {
  (nine, eight) = (at("2027-03-01 09:00"), at("2027-03-01 08:00"))
  own = Timing.stopped(Span { start: nine, end: nine + 1 })
  others = [
    Timing.stopped(Span { start: eight, end: nine }),
    :started(Moment.from_seconds(eight * 60)),
  ]
  latest = each(own, others[0], others[1])
  tab = open_write_up()
  tab.store(:unsent, "stopwatch", json.encode(latest), is_heard: each(true, false))
  tab.click("Add report")
  tab.reload()
  expect tab.count(css(".stopwatch")) == if latest == own { 0 } else { 1 }
}
