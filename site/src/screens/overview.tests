import test_tabs { css, open_tab, wait }
import ../mill_lane { mill_lane, mill_lane_with_a_saturday }
import ../page_steps { open_street }
import ../rules/clock { Hours }
import ../rules/samples { at, home, street_of }
import ../rules/street { Street }

with test_tabs

test "a first visit shows the example, six weeks at a time" {
  tab = open_tab("/")
  expect tab.texts(css("h1")) == ["Tanner's Lane"]
  expect tab.count(css(".night")) == 42
  tab.click("Show earlier nights")
  expect tab.count(css(".night")) == 63
  expect not tab.is_visible("Show earlier nights")
}

test "the totals leave out overlaps, daytime noise and withdrawn reports" {
  tab = open_street(mill_lane(), "/")
  expect tab.texts(css(".totals dd")) == [
    "1 h 25 min", "on 4 nights", "5", "from 6 reports, at any hour",
    "21", "with someone listening", "3", "never counted as quiet",
  ]
}

test "each night has its outcome, with the latest first" {
  tab = open_street(mill_lane(), "/")
  expect tab.texts(css(".night .outcome"))[..3] == ["Quiet", "Partly heard", "Quiet"]
  expect tab.texts(css("[data-outcome=unheard] .date")) == ["Sat, Feb 20", "Sat, Feb 6"]
  expect tab.texts(css("[data-outcome=disturbed] .date"))
    == ["Tue, Feb 16", "Thu, Feb 11", "Tue, Feb 9", "Tue, Feb 2"]
  expect tab.texts(css("[data-outcome=disturbed] .outcome"))
    == ["10 min of noise", "15 min of noise", "20 min of noise", "40 min of noise"]
}

test "a strip draws the listening and the noise where they happened" {
  tab = open_street(mill_lane(), "/")

  // On February 11, the noise ran from 9:50 to 10:15, and Ana was in from 9 until 8.
  style_of = ["is-listening", "is-daytime-noise", "is-noise", "quiet-hours"].map(
    name => tab.attribute(css(".night:nth-of-type(18) .{name}"), "style") else ""
  )
  expect style_of == [
    "left: 37.5%; width: 45.83%;",
    "left: 40.97%; width: 1.74%;",
    "left: 41.67%; width: 1.04%;",
    "left: 41.67%; width: 37.5%;",
  ]
}

test "a page that's left open gains a night that nobody heard" {
  tab = open_street(mill_lane(), "/")
  wait(22h + 1m)
  expect tab.texts(css("[data-outcome=unheard] .date"))[0] == "Mon, Mar 1"
}

test "the verdict leads the page, and a line marks where the promise began" {
  tab = open_street(mill_lane_with_a_saturday(), "/")
  expect tab.texts(css(".lead")) == [
    "The promise has been kept so far. Noise in quiet hours is down 86%. The yard promised a cut of 50%.",
  ]
  expect tab.texts(css(".night:has(+ .promise-line) .date")) == ["Mon, Feb 15"]
}

test "changing the quiet hours changes every screen's figures" {
  tab = open_street(mill_lane(), "/share")
  tab.click("Change the name or the hours")
  tab.type("Quiet hours from", "23:00")
  tab.type("Until", "05:15")
  tab.click("Save")
  for screen in ["Summary", "Nights"] {
    tab.click(screen)
    expect tab.texts(css(".totals dd"))[..2] == ["35 min", "on 3 nights"]
  }

  expect tab.attribute(css(".night:first-of-type .quiet-hours"), "style")
    == "left: 45.83%; width: 26.04%;"
  tab.visit("/nights/2027-02-02")
  expect tab.texts(css(".episode .badge")) == ["15 min in quiet hours"]
}

test "a night isn't listed as unheard while the street's own quiet hours are still going on" {
  // It's 9 am, and these hours run from 10 pm to 10 am.
  street = Street {
    ..street_of([home("Ana", at("2027-02-27 22:00"), 720)]),
    quiet_hours: Hours { start: 600, end: 1320 },
  }

  expect open_street(street, "/").texts(css(".night .outcome")) == ["Quiet"]
}
