// Promises that cover only some kinds of noise, some nights or some hours.
import test_tabs { BrowserTab, css, wait }
import ./page_steps {
  breaches, headline, headlines_and_figures, kept, nights_counted, not_kept, open_street, reason,
  too_soon, uncovered,
}
import ./rules/clock { Hours }
import ./rules/cover { Cover, usual_cover }
import ./rules/diary { Entry }
import ./rules/promise { Promise }
import ./rules/samples { at, date, home, home_each_night, report, street_of }
import ./rules/street { Street }
import ./tuesday_yard {
  Story, alarm, half_the_noise, no_alarms, nothing_before_six, quiet_sunday_mornings,
  yard_with_alarms,
}

with test_tabs

fn open(story: Story, promised: Promise, address: Str = "/promise") -> BrowserTab {
  open_street(yard_with_alarms(story, [promised]), address)
}

test "an engine doesn't break a promise about alarms" {
  tab = open(Story {}, no_alarms)
  expect headlines_and_figures(tab) == [kept, "10", "0"]
  expect tab.texts(css(".uncovered")) == [
    "Since this promise began, there has been 4 h of noise in quiet hours that it doesn't cover.",
  ]
  expect tab.texts(css(".terms b")) == ["No noise from reversing alarms in quiet hours"]
  expect reason(tab)
    == "No noise from reversing alarms has been reported in quiet hours since, and 28 nights count."
  expect tab.texts(css(".figure"))[1] == "0 minutes of covered noise in a typical week"
}

const two_alarms: List<Entry> = [alarm("Bo", "2027-02-10 05:10"), alarm("Cy", "2027-02-10 05:15")]

test "alarms that overlap count once, and not at all when they're withdrawn" {
  var street = yard_with_alarms(Story { extra: two_alarms }, [no_alarms])
  tab = open_street(street, "/promise")
  expect headlines_and_figures(tab) == [not_kept, "10", "4"] and uncovered(tab) == ["3 h 45 min"]
  expect reason(tab)
    == "The yard promised no noise from reversing alarms in quiet hours. There has been 15 min since, on 1 night."

  for entry in two_alarms { street.diary.set_withdrawn(entry.id, true) }
  expect headlines_and_figures(open_street(street, "/promise")) == [kept, "10", "0"]
}

test "a breach leads to its whole episode, which a summary also names for a reader on paper" {
  tab = open(Story { extra: two_alarms }, no_alarms)
  episode = "Wed, Feb 10, 2027, 5:00 AM to 6:00 AM"
  expect breaches(tab) == [episode, "15 min"]
  for (address, label) in [
    ("/promise", "Episode 6 in the full summary"),
    ("/summary?from=2027-02-01", "Episode 2 below"),
  ] {
    tab.visit(address)
    expect tab.texts(css(".breaches small")) == [label]
    tab.click(css(".breaches a"))
    card = "#{tab.address().cut('#').1 else ""}"
    expect tab.texts(css("{card} :is(h3, .source b)")) == [episode, "Ana", "Bo", "Cy"]
  }

  expect tab.address().starts_with("/summary?from=2027-02-01#")
  expect tab.texts(css(".episode:has(li:nth-child(3)) header a")) == ["Episode 2"]
}

test "breaches have just their minutes since the promise, and a summary's just those on its dates" {
  // The first runs through the noon at which the promise begins, and the second through another.
  extra = [alarm("Bo", "2027-02-20 11:57"), alarm("Bo", "2027-02-01 11:54")]
  all_day = Cover { ..no_alarms.cover, hours: Hours { start: 0, end: 1440 } }
  tab = open(Story { extra }, Promise { ..no_alarms, cover: all_day })
  (first, second) =
    ("Mon, Feb 1, 2027, 11:54 AM to 12:04 PM", "Sat, Feb 20, 2027, 11:57 AM to 12:07 PM")
  expect breaches(tab) == [first, "4 min", second, "10 min"]
    and reason(tab).contains("14 min since")
  tab.visit("/summary?from=2027-02-20")
  expect breaches(tab) == [second, "7 min"] and reason(tab).contains("7 min since")
  tab.visit("/summary?from=2027-02-21")
  expect breaches(tab).is_empty() and tab.has_text(css(".whole-diary"), "14 min since")
}

test "a cut that's missed has no breaches" {
  tab = open(Story {}, half_the_noise)
  expect headline(tab) == not_kept and tab.count(css(".breaches")) == 0
}

const after_six = Story { noise_from_since: "06:00" }
const five_minutes_early = Story { ..after_six, extra: [report("Ana", at("2027-02-10 05:55"), 65)] }

fn shorten_quiet_hours(tab: BrowserTab) {
  for button in ["Share", "Change the name or the hours"] { tab.click(button) }
  tab.type("Quiet hours from", "23:00")
  tab.type("Until", "05:00")
  for button in ["Save", "Promise"] { tab.click(button) }
}

test "a promise with its own hours goes by those, whatever the quiet hours are" {
  later = open(after_six, nothing_before_six)
  expect headlines_and_figures(later) == [kept, "60", "0"] and uncovered(later) == ["4 h"]
  tab = open(five_minutes_early, nothing_before_six)
  expect headlines_and_figures(tab) == [not_kept, "60", "1"] and uncovered(tab) == ["4 h"]
  expect breaches(tab) == ["Wed, Feb 10, 2027, 5:55 AM to 7:00 AM", "5 min"]
  shorten_quiet_hours(tab)
  expect headlines_and_figures(tab) == [not_kept, "60", "1"] and uncovered(tab).is_empty()
  expect breaches(tab) == ["Wed, Feb 10, 2027, 5:55 AM to 7:00 AM", "5 min"]
  expect reason(tab)
    == "The yard promised no noise between 10:00 PM and 6:00 AM. There has been 5 min since, on 1 night."
}

test "a promise whose hours run on past the quiet hours has its own minutes on both sides of them" {
  reports = [
    report("Bo", at("2027-02-17 05:50"), 20, kind: :alarm),
    report("Bo", at("2027-02-17 06:30"), 60),
  ]
  six_to_ten = Cover { ..usual_cover, hours: Hours { start: 1080, end: 1320 } }
  street = Street {
    ..street_of(home_each_night("Cy", "2027-02-01", "2027-02-28") + reports),
    promises: [
      Promise { first_night: date("2027-02-15"), goal: :stop, words: "", cover: six_to_ten },
    ],
  }

  tab = open_street(street, "/summary")
  expect headline(tab) == not_kept and tab.texts(css(".breaches b")) == ["10 min", "1 h"]
  expect tab.texts(css(".figure, .left-out")) == [
    "Unknown",
    "70 minutes of covered noise in all",
    "Monday, Tuesday, Wednesday, Thursday, Friday, Saturday, and Sunday nights are left out of the figure before, because none counts from before the promise.",
  ]
  expect uncovered(tab) == ["10 min"] and tab.texts(css(".totals dd"))[0] == "50 min"
}

test "a promise without its own hours follows the quiet hours" {
  tab = open(Story { extra: two_alarms }, no_alarms)
  shorten_quiet_hours(tab)
  expect headlines_and_figures(tab) == [kept, "0", "0"]
}

// Ana stays in until 10 am on two Sundays, and for this long after 7 on the third.
fn sunday_mornings(minutes: Int) -> List<Entry> {
  [("07", 180), ("14", 180), ("21", minutes)].map(
    ((day, stay)) => home("Ana", at("2027-02-{day} 07:00"), stay)
  )
}

test "a promise about Sunday mornings needs three of them to be well heard" {
  unheard = open(Story {}, quiet_sunday_mornings)
  expect headline(unheard) == too_soon and nights_counted(unheard)[1] == "0 of 4"
  expect reason(unheard)
    == "It takes 3 nights that count since the promise, and these dates have 0."
  expect unheard.texts(css(".terms b"))
    == ["No noise between 7:00 AM and 10:00 AM on Saturday nights (Sunday mornings)"]

  (minutes, expected, counted) = each((143, too_soon, "2 of 4"), (144, kept, "3 of 4"))
  tab = open(Story { extra: sunday_mornings(minutes) }, quiet_sunday_mornings)
  expect headline(tab) == expected and nights_counted(tab)[1] == counted
}

test "a night is still to come for a promise until that promise's hours are over" {
  cover = Cover { ..quiet_sunday_mornings.cover, weekdays: usual_cover.weekdays }
  tab = open(Story {}, Promise { ..quiet_sunday_mornings, cover })
  wait(59m)
  expect nights_counted(tab)[1] == "0 of 27"
  wait(90s)
  expect nights_counted(tab)[1] == "0 of 28"
}

const sunday_banging = report("Bo", at("2027-02-28 08:00"), 10, kind: :banging)

test "noise outside quiet hours can break a promise, and changes no label or total" {
  tab = open(Story { extra: sunday_mornings(144) + [sunday_banging] }, quiet_sunday_mornings)
  expect headline(tab) == not_kept and reason(tab).contains("There has been 10 min since")
  expect breaches(tab) == ["Sun, Feb 28, 2027, 8:00 AM to 8:10 AM", "10 min"]
  tab.click("Nights")
  expect tab.texts(css(".night:nth-of-type(2) :is(.date, .outcome)")) == ["Sat, Feb 27", "Quiet"]
  expect tab.texts(css(".totals dd"))[0] == "8 h"
}

const half_midweek = Promise { ..half_the_noise, cover: Cover { ..usual_cover, weekdays: [1, 2] } }

const noisy_fridays = Story {
  minutes_since: 30,
  away: ["2027-02-06", "2027-02-13", "2027-02-20", "2027-02-27"],
  extra: ["06", "13", "20", "27"].map(day => report("Ana", at("2027-02-{day} 05:00"), 60)),
}

test "only a promise's own weekdays are judged, counted or asked for" {
  tab = open(noisy_fridays, half_midweek)
  expect headlines_and_figures(tab) == [kept, "60", "30"]
    and nights_counted(tab)[1] == "8 of 8"
    and uncovered(tab) == ["4 h"]
  expect tab.count(css(".incomplete, .left-out")) == 0
  expect tab.texts(css(".value")) == ["60", "60", "60", "60", "30", "30", "30", "30"]
  expect reason(tab)
    == "Noise in quiet hours on Tuesday and Wednesday nights is down 50%. The yard promised a cut of 50%."

  away = noisy_fridays.away + ["03", "10", "17", "24"].map(day => "2027-02-{day}")
  later = open(Story { ..noisy_fridays, away }, half_midweek)
  expect headline(later) == too_soon and later.count(css(".incomplete")) == 4
  expect reason(later)
    == "Every weekday that it covers needs a night that counts since the promise, in case the noise has moved. Listen on Wednesday nights."
}

test "noise on another weekday doesn't let a summary's dates hide the noise that's covered" {
  // The only noise on a Saturday night is after the summary's dates, when Ana had already left.
  extra = [report("Bo", at("2027-02-28 07:00"), 30)]
  cover = Cover { ..usual_cover, weekdays: [5], hours: Hours { start: 600, end: 1170 } }
  tab = open(Story { extra }, Promise { ..no_alarms, cover }, address: "/summary?to=2027-02-26")
  expect headline(tab) == too_soon and reason(tab).contains("listen from 7:00 AM to 7:30 AM")
}

test "a summary takes the noise that isn't covered from its own dates, and only since the promise" {
  tab = open(Story { extra: two_alarms }, no_alarms, address: "/summary?to=2027-02-09")
  expect tab.texts(css(".uncovered")) == [
    "Since this promise began, these dates have had 1 h 45 min of noise in quiet hours that it doesn't cover.",
  ]
  for (dates, minutes) in [("from=2027-02-10", "2 h"), ("to=2027-01-31", "")] {
    tab.visit("/summary?{dates}")
    expect uncovered(tab).join("") == minutes
  }

  expect uncovered(open(Story {}, half_the_noise)).is_empty()
}

test "wherever a promise with its own hours is stated, so are they, and never as quiet hours" {
  story = each(after_six, five_minutes_early, Story { begins: "2027-01-30" })
  goal = each(promise.Goal.stop, :half)
  tab = open(story, Promise { ..nothing_before_six, goal })
  for address in ["/promise", "/summary?from=2027-01-05", "/"] {
    tab.visit(address)
    for text in tab.texts(css(".terms, .promise-line, figcaption")) {
      expect text.contains("between 10:00 PM and 6:00 AM")
    }

    for text in tab.texts(css(".terms, .verdict, .whole-diary, .period, figure, .lead")) {
      expect not text.contains("quiet hours")
    }

    expect tab.count(css(".terms")) == 1
  }
}
