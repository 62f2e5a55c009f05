// A night that an entry has begun, but whose quiet hours are still to come.
import test_tabs { BrowserTab, css, wait }
import ./page_steps { nights_counted, open_street }
import ./rules/clock { Hours }
import ./rules/diary { Entry }
import ./rules/samples { at, home, report, street_of }
import ./rules/street { Street }
import ./tuesday_yard { Story, tuesday_yard }

with test_tabs

// It's 3 pm on March 1, and Bo has reported a noise at 2.
fn open_in_the_afternoon() -> BrowserTab {
  extra = [report("Bo", at("2027-03-01 14:00"), 10, "Pallets")]
  tab = open_street(tuesday_yard(Story { minutes_since: 30, extra }), "/")
  wait(6h)
  tab
}

test "an afternoon report leaves tonight still to come, and out of the counts" {
  tab = open_in_the_afternoon()
  expect tab.texts(css(".night .outcome"))[..2] == ["Still to come", "Quiet"]
  tab.click("Summary")
  expect tab.texts(css(".totals dd")) == [
    "6 h", "on 8 nights", "9", "from 9 reports, at any hour",
    "48", "with someone listening", "0", "never counted as quiet",
  ]
  expect tab.texts(css(".episode h3")).last() == "Mon, Mar 1, 2027, 2:00 PM to 2:10 PM"
  expect nights_counted(tab) == ["28 of 28", "28 of 28"]
  expect tab.count(css(".incomplete")) == 0 and tab.count(css(".weeks li")) == 8
  expect tab.texts(css(".calendar b")).last() == "Still to come"
  tab.click("Mon, Mar 1: Still to come")
  expect tab.has_text(css(".finding"), "Still to come")
    and tab.texts(css("blockquote")) == ["Pallets"]
}

test "once its quiet hours are over, a night that nobody heard is unknown" {
  tab = open_in_the_afternoon()
  wait(15h + 59m)
  expect tab.texts(css(".night .outcome"))[0] == "Still to come"
  wait(90s)
  expect tab.texts(css(".night .outcome"))[0] == "Nobody listening"
  expect tab.texts(css(".totals dd"))[6] == "1"
  tab.click("Promise")
  expect nights_counted(tab) == ["28 of 28", "28 of 29"]
}

// It's 9 am, and these quiet hours run until 10, so the night of February 28 isn't over.
const until_ten = Hours { start: 600, end: 1320 }

fn open_with_last_night(extra: [Entry], promised: Str) -> BrowserTab {
  street = tuesday_yard(Story { begins: "2027-02-15", promised, away: ["2027-02-28"], extra })
  open_street(Street { ..street, quiet_hours: until_ten }, "/")
}

fn counts_of_nights(tab: BrowserTab) -> List<Text> {
  counts = tab.texts(css(".totals dd"))[4..].map(text => text)
  tab.click("Promise")
  counts + tab.texts(css(".findings"))
}

test "whatever is entered before a night's quiet hours, no count has that night until they end" {
  promised = each("2027-02-22", "2027-03-01")
  entry = each(
    report("Bo", at("2027-02-28 21:55"), 5),
    home("Bo", at("2027-02-28 18:00"), 240),
    home("Bo", at("2027-02-28 11:00"), 61),
  )

  expected = counts_of_nights(open_with_last_night([], promised))
  tab = open_with_last_night([entry], promised)
  expect tab.texts(css(".night .outcome"))[0] == "Still to come"
  expect counts_of_nights(tab) == expected
}

test "a night has come as soon as any entry reaches into its quiet hours" {
  (entry, label) = each(
    (report("Bo", at("2027-02-28 21:55"), 6), "1 min of noise"),
    (home("Bo", at("2027-02-28 18:00"), 241), "Partly heard"),
  )

  tab = open_with_last_night([entry], "2027-02-22")
  expect tab.texts(css(".night .outcome"))[0] == label
  tab.click("Promise")
  expect nights_counted(tab)[1].ends_with("of 7")
}

test "nor does a night's own screen say that nobody listened, before that's known" {
  tab = open_with_last_night([], "2027-02-22")
  for evening in ["2027-02-28", "2027-03-01", "2030-01-01"] {
    tab.visit("/nights/{evening}")
    expect tab.has_text(css(".finding"), "Still to come")
  }
}

test "a night that's still to come adds its noise to a pattern, but isn't an unknown week" {
  evenings = ["07", "14", "21"].map(day => report("Ana", at("2027-02-{day} 23:00"), 5))
  afternoons = ["14", "21", "28"].map(day => report("Ana", at("2027-02-{day} 14:00"), 5))
  street = Street { ..street_of(evenings + afternoons), quiet_hours: until_ten }
  expect open_street(street, "/patterns").texts(css(".count"))
    == ["3 of 3 weeks that were heard, with 1 more unknown", "3 of 3 weeks that were heard"]
}

test "a diary that has only a night to come has no nights to judge" {
  street = Street {
    ..tuesday_yard(Story {
      begins: "2027-03-01",
      extra: [report("Bo", at("2027-02-28 14:00"), 5)],
    }),
    quiet_hours: until_ten,
  }

  tab = open_street(street, "/summary")
  expect nights_counted(tab) == ["0 of 0", "0 of 0"]
  expect tab.count(css(".weeks li")) == 0 and tab.count(css(".episode")) == 1
}
