import test_tabs { BrowserTab, css, open_blank_tab, open_tab, role, wait }
import ../page_steps { add_report, form_errors, open_street }
import ../rules/samples { street_of }

with test_tabs

fn report_alarm(tab: BrowserTab, name: Str, date: Str, from: Str, minutes: Str) {
  tab.click("I heard noise")
  tab.type("Date", date)
  tab.type("Started at", from)
  tab.type("Minutes", minutes)
  add_report(tab, name, kind: "Reversing alarm")
}

fn night_labels(tab: BrowserTab) -> List<Text> { tab.texts(css(".night .outcome")) }

test "three neighbors report the same minute, and the diary has one minute, even after a reload" {
  tab = open_tab("/")
  for name in ["Ana", "Bo", "Cy"] { report_alarm(tab, name, "2027-02-28", "23:10", "1") }
  tab.reload()
  expect night_labels(tab) == ["1 min of noise"]
  expect tab.texts(css(".totals dd"))[..4]
    == ["1 min", "on 1 night", "1", "from 3 reports, at any hour"]
}

test "the forms start on the last five minutes and on last night, and remember the name" {
  tab = open_street(street_of([]), "/")
  tab.click("I heard noise")
  expect tab.texts(css(".preview"))
    == ["Mon, Mar 1, 2027, 8:55 AM to 9:00 AM (5 min), starting in the night of Sun, Feb 28"]
  tab.type("Your name", " Ana ")
  tab.click("Add report")
  expect form_errors(tab) == [Problem.no_kind.message]
  tab.type("Kind of noise", "Other noise")
  tab.click("Add report")
  expect night_labels(tab) == ["Nobody listening"]
  tab.click("I was home")
  expect tab.value("Your name") == "Ana"
  expect tab.texts(css(".preview"))
    == ["Sun, Feb 28, 2027, 10:00 PM to 7:00 AM (9 h), starting in the night of Sun, Feb 28"]
  tab.click("Add time at home")
  expect night_labels(tab) == ["Quiet"]
}

test "several nights at home are entered at once, but not one that's still to come" {
  tab = open_street(street_of([]), "/")
  tab.click("I was home")
  tab.type("Your name", "Ana")
  tab.type("Date", "2027-02-25")
  tab.type("Nights in a row", "5")
  tab.click("Add time at home")
  expect form_errors(tab) == [Problem.not_over.message]
  tab.type("Nights in a row", "3")
  tab.click("Add time at home")
  expect night_labels(tab) == ["Nobody listening", "Quiet", "Quiet", "Quiet"]
}

test "a mistake is explained, the form keeps what was typed, and canceling adds nothing" {
  tab = open_street(street_of([]), "/")
  report_alarm(tab, " ", "2027-02-28", "23:10", "7")
  expect form_errors(tab) == [Problem.no_name.message]
  tab.type("Your name", "Ana")
  tab.type("Date", "2027-03-01")
  tab.click("Add report")
  expect form_errors(tab) == [Problem.not_begun.message]
  expect tab.value("Minutes") == "7"
  tab.click("Cancel")
  tab.click("I was home")
  expect tab.count(css("form [role=alert]")) == 0
  tab.press("escape")
  expect tab.count(css("form")) == 0 and tab.is_visible("Report each noise.")
}

test "an error leaves the focus alone, and goes once something is typed or the form is reopened" {
  tab = open_street(street_of([]), "/")
  for step in ["I heard noise", "Add report"] { tab.click(step) }
  expect form_errors(tab) == ["Choose the kind of noise."]
  expect not tab.is_focused(css("form [role=alert]"))
  tab.type("Your name", "Ana")
  expect form_errors(tab).is_empty()
  tab.click("Add report")
  expect form_errors(tab) == ["Choose the kind of noise."]
  tab.press("escape")
  tab.click("I heard noise")
  expect form_errors(tab).is_empty()
}

test "two tabs with forms open at once both get their reports in" {
  first = open_street(street_of([]), "/")
  second = open_tab("/")
  first.click("I heard noise")
  first.type("Your name", "Ana")
  first.type("Kind of noise", "Other noise")
  report_alarm(second, "Bo", "2027-02-28", "23:10", "7")
  first.click("Add report")
  wait(1s)
  for tab in [first, second] {
    expect tab.texts(css(".totals dd"))[3] == "from 2 reports, at any hour"
  }
}

test "times are the street's own, and a report can't straddle a change of the clocks" {
  tab = open_blank_tab()
  tab.set_time_zone("America/New_York")
  tab.visit("/")
  tab.click("I heard noise")
  expect tab.value("Started at") == "03:55"
  tab.click("Cancel")
  report_alarm(tab, "Ana", "2026-03-08", "01:50", "11")
  expect form_errors(tab) == [Problem.clocks_changed.message]
  tab.type("Minutes", "10")
  tab.click("Add report")
  expect tab.texts(css(".totals dd"))[0] == "10 min"
}
