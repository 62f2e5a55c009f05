import test_tabs { css, wait }
import ../mill_lane { open_street, street_of }

with test_tabs

test "a timed noise outlasts a reload and a canceled form, and is written up once" {
  tab = open_street(street_of([]), "/")
  tab.click("Time it now")
  expect tab.is_disabled("Time it now")
  wait(12m + 30s)
  tab.reload()
  expect tab.is_visible("Timing a noise since 9:00 AM, 12 min so far.")
  tab.click("It has stopped")
  wait(10m)
  tab.click("Write it up")
  tab.click("Cancel")
  tab.click("Write it up")
  tab.type("Your name", "Ana")
  tab.type("Kind of noise", "Engine running")
  tab.click("Add report")
  expect tab.count(css(".stopwatch")) == 0
  tab.click("Summary")
  expect tab.texts(css(".episode h3")) == ["Mon, Mar 1, 2027, 9:00 AM to 9:12 AM"]
}

test "a bang is a minute, and another entry doesn't discard it" {
  tab = open_street(street_of([]), "/")
  tab.click("Time it now")
  tab.click("It has stopped")
  tab.click("I was home")
  tab.type("Your name", "Ana")
  tab.click("Add time at home")
  expect tab.is_visible("You timed a noise from 9:00 AM to 9:01 AM. It isn't in the diary yet.")
  tab.click("Discard")
  expect tab.count(css(".stopwatch")) == 0 and tab.is_enabled("Time it now")
}
