// A night that an entry has begun, but whose quiet hours are still to come.
import test_tabs { BrowserTab, css, wait }
import ./mill_lane { open_street }
import ./rules/samples { at, report }
import ./tuesday_yard { Story, tuesday_yard }

with test_tabs

// It's 3 pm on March 1, and Bo has reported a noise at 2.
fn open_in_the_afternoon() -> BrowserTab {
  extra = [report("Bo", at("2027-03-01 14:00"), 10, "Pallets")]
  tab = open_street(tuesday_yard(Story { minutes_since: 30, extra }), "/")
  wait(6h)
  tab
}

test "an afternoon report leaves tonight still to come, and out of the counts" {
  tab = open_in_the_afternoon()
  expect tab.texts(css(".night .outcome"))[..2] == ["Still to come", "Quiet"]
  tab.click("Summary")
  expect tab.texts(css(".totals dd")) == [
    "6 h", "on 8 nights", "9", "from 9 reports, at any hour",
    "48", "with someone listening", "0", "never counted as quiet",
  ]
  expect tab.texts(css(".episode h3")).last() == "Mon, Mar 1, 2027, 2:00 PM to 2:10 PM"
  expect tab.texts(css(".period dd:first-of-type")) == ["28 of 28", "28 of 28"]
  expect tab.count(css(".incomplete")) == 0 and tab.count(css(".weeks li")) == 8
  expect tab.texts(css(".calendar b")).last() == "Still to come"
  tab.click("Mon, Mar 1: Still to come")
  expect tab.has_text(css(".finding"), "Still to come")
    and tab.texts(css("blockquote")) == ["Pallets"]
}

test "once its quiet hours are over, a night that nobody heard is unknown" {
  tab = open_in_the_afternoon()
  wait(15h + 59m)
  expect tab.texts(css(".night .outcome"))[0] == "Still to come"
  wait(90s)
  expect tab.texts(css(".night .outcome"))[0] == "Nobody listening"
  expect tab.texts(css(".totals dd"))[6] == "1"
  tab.click("Promise")
  expect tab.texts(css(".period dd:first-of-type")) == ["28 of 28", "28 of 29"]
}
