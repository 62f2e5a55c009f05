import test_tabs { BrowserTab, css }
import ../page_steps { form_errors, open_street, saved_street }
import ../rules/samples { street_of }
import ../tuesday_yard { half_the_noise, no_alarms, quiet_sunday_mornings }

with test_tabs

fn open_form() -> BrowserTab {
  tab = open_street(street_of([]), "/promise")
  tab.click("Record a promise")
  tab.type("From the night of", "2027-02-01")
  tab
}

fn saved_promise(tab: BrowserTab) -> Promise? { saved_street(tab).promises.first() }

fn choose_hours(tab: BrowserTab, from: Str, until: Str) {
  tab.click("Its own hours")
  tab.type("From", from)
  tab.type("Until", until)
}

test "a promise covers all noise in quiet hours on every night, in whatever order they're ticked" {
  tab = open_form()
  tab.type("What counts as keeping it", "Half the noise, or less")
  for _ in 0..each(0, 2) {
    for box in ["Engine running", "Monday night"] { tab.click(box) }
  }

  tab.click("Save the promise")
  expect saved_promise(tab) == half_the_noise
}

test "a promise can be about one kind of noise" {
  tab = open_form()
  for step in ["All kinds", "Reversing alarm", "Save the promise"] { tab.click(step) }
  expect saved_promise(tab) == no_alarms
}

test "Sunday morning is said to belong to Saturday night, and is there when the form reopens" {
  tab = open_form()
  expect tab.has_text(css("form"), "Sunday morning belongs to Saturday night")
  for box in ["Every night", "Saturday night"] { tab.click(box) }
  choose_hours(tab, "07:00", "10:00")
  expect tab.texts(css(".preview"))
    == ["No noise between 7:00 AM and 10:00 AM on Saturday nights (Sunday mornings)"]
  for step in ["Save the promise", "Change the promise", "Save the promise"] { tab.click(step) }
  expect saved_promise(tab) == quiet_sunday_mornings

  for step in [
    "Change the promise",
    "The quiet hours, now 10:00 PM to 7:00 AM",
    "Save the promise",
  ] {
    tab.click(step)
  }

  expect saved_promise(tab)?.cover == Cover { ..usual_cover, weekdays: [5] }
}

test "a promise with no kinds, no nights or hours through noon is refused, and what's typed stays" {
  tab = open_form()
  tab.type("In their words", "Never again.")
  choose_hours(tab, "09:00", "15:00")
  for box in ["All kinds", "Every night"] { tab.click(box) }
  for (message, box) in [
    ("Tick at least one kind of noise.", "Reversing alarm"),
    ("Tick at least one night.", "Friday night"),
    ("Its hours need a start and a later end, and can't run through noon.", "Monday night"),
  ] {
    tab.click("Save the promise")
    expect tab.texts(css("form .alert")) == [message] and saved_promise(tab) is none
    tab.click(box)
  }

  expect tab.value("In their words") == "Never again." and tab.is_checked("Reversing alarm")
  expect tab.value("From") == "09:00" and tab.value("Until") == "15:00"
  tab.type("Until", "")
  tab.click("Save the promise")
  expect saved_promise(tab) is none
  tab.type("Until", "12:00")
  tab.click("Save the promise")
  expect tab.texts(css(".terms b")) == [
    "No noise from reversing alarms between 9:00 AM and 12:00 PM on Monday and Friday nights (Tuesday and Saturday mornings)",
  ]
}

test "an error takes the focus, and goes once something is ticked or the form is reopened" {
  tab = open_form()
  for steps in [["Engine running", "Engine running"], ["Cancel", "Record a promise"]] {
    if tab.is_checked("All kinds") { tab.click("All kinds") }
    tab.click("Save the promise")
    expect form_errors(tab) == ["Tick at least one kind of noise."]
    expect tab.is_focused(css("form [role=alert]"))
    for step in steps {
      tab.click(step)
      expect form_errors(tab).is_empty()
    }
  }
}
