import random
import test_tabs { css, open_tab }
import ../mill_lane { mill_lane, mill_lane_with_a_saturday }
import ../page_steps { figures, open_street, too_soon, verdict }
import ../rules/clock
import ../rules/drawn { changing_yard }
import ../rules/samples { at, report, street_of }
import ../rules/street { Street }
import ../tuesday_yard { Story, tuesday_yard }

with test_tabs

test "the summary is dated, and says what it covers" {
  tab = open_street(mill_lane_with_a_saturday(), "/summary")
  expect tab.texts(css(".dated")) == ["Prepared on March 1, 2027, at 9:00 AM"]
  expect tab.texts(css(".introduction")) == [
    "This summary covers 28 nights, Feb 1, 2027 to Feb 28, 2027. Quiet hours are 10:00 PM to 7:00 AM. The entries are by Ana, Bo, and Cy.",
  ]
  expect tab.texts(css(".totals dd"))[..3] == ["1 h 25 min", "on 4 nights", "5"]
  expect figures(tab) == ["38", "5"]
  expect tab.texts(css(".pattern h3")) == ["Wednesday mornings"]
  expect tab.texts(css(".withdrawn")) == ["1 entry was withdrawn, and left out of every figure."]
}

test "every episode has its reports, and leads to its night" {
  tab = open_street(mill_lane(), "/summary")
  expect tab.texts(css(".episode .badge")) == [
    "40 min in quiet hours",
    "20 min in quiet hours",
    "15 min in quiet hours",
    "10 min in quiet hours",
    "Outside quiet hours",
  ]
  expect tab.texts(css(".source b")) == ["Ana", "Bo", "Ana", "Bo", "Ana", "Cy"]
  expect tab.texts(css("blockquote"))
    == ["<b>AWFUL</b> din, again & again", "Beeping", "Idling", "Cages", "Shorter today"]
  tab.click("Episode 4")
  expect tab.address() == "/nights/2027-02-16"
}

test "the calendar has each night under its weekday" {
  tab = open_street(mill_lane(), "/summary?from=2027-02-06&to=2027-02-11")
  expect tab.texts(css(".calendar b")) == ["?", "quiet", "quiet", "20 min", "quiet", "15 min"]
  expect tab.attribute("Sat, Feb 6: Nobody listening", "style") == "grid-column: 6;"
}

test "choosing dates changes every part, and the summary says that it's an extract" {
  tab = open_street(mill_lane(), "/summary")
  tab.type("First night", "2027-02-09")
  tab.type("Last night", "2027-02-16")
  expect tab.has_text(
    css(".introduction"),
    "covers 8 nights, Feb 9, 2027 to Feb 16, 2027. That's part of a diary",
  )
  expect tab.texts(css(".totals dd"))[..3] == ["45 min", "on 3 nights", "3"]
  expect tab.texts(css("blockquote")) == ["Idling", "Cages", "Shorter today"]
  expect tab.texts(css(".verdict h3")) == [too_soon]
  expect tab.count(css(".pattern, .withdrawn")) == 0
}

test "an episode that runs outside the dates is quoted whole, and adds up to their total" {
  reports = [
    report("Ana", at("2027-02-03 06:50"), 600, "All day"),
    report("Bo", at("2027-02-03 16:00"), 365, "Still going"),
  ]
  tab = open_street(street_of(reports), "/summary?to=2027-02-02")
  expect tab.texts(css("blockquote")) == ["All day", "Still going"]
  expect tab.texts(css(".episode .badge")) == ["15 min in quiet hours, 10 min of it on these dates"]
  expect tab.texts(css(".totals dd"))[0] == "10 min"
}

test "dates the wrong way round give no summary" {
  tab = open_street(mill_lane(), "/summary?from=2027-02-20&to=2027-02-10")
  expect tab.is_disabled("Print or save as PDF") and tab.count(css(".document")) == 0
}

test "an empty diary's summary claims no quiet, and the example's says that it's made up" {
  expect open_tab("/summary").has_text(css(".introduction"), "This is a made-up example.")
  tab = open_street(street_of([]), "/summary")
  expect tab.texts(css(".totals dd"))[4] == "0" and tab.is_visible("No promise has been recorded.")
}

const leaving_early = Story { goal: :stop, noise_from: "05:30", leaves_since: "05:15" }
const listen_on_tuesdays = "Each weekday that has had noise needs a night that counts since the promise. On Tuesday nights, listen from 5:30 AM to 6:30 AM."

test "dates that leave out the noise before the promise don't hide when to listen" {
  tab = open_street(tuesday_yard(leaving_early), "/summary?from=2027-02-01")
  expect verdict(tab) == [too_soon, listen_on_tuesdays]
}

test "nor do dates that leave out the only night on which the noise was heard" {
  extra = [report("Bo", at("2027-02-24 05:30"), 60)]
  street = tuesday_yard(Story { ..leaving_early, begins: "2027-02-01", extra })
  tab = open_street(street, "/summary?to=2027-02-22")
  expect verdict(tab) == [too_soon, listen_on_tuesdays]
}

test "dates that were heard to be quiet still keep the promise, whatever came later" {
  extra = [report("Bo", at("2027-02-24 05:30"), 60)]
  begins = each("2027-01-04", "2027-02-01")
  street = tuesday_yard(Story { goal: :stop, begins, minutes_since: 0, extra })
  tab = open_street(street, "/summary?to=2027-02-22")
  expect tab.texts(css(".verdict h3")) == ["The promise was kept on these dates"]
}

test "the summary says how the promise was judged, and where an extract's noisy times came from" {
  tab = open_street(mill_lane(), "/summary")
  for words in [
    "80% of its weekday's noisy times",
    "in a typical week",
    "are shown instead",
    "tried both ways",
    "the same for each night before",
  ] {
    expect tab.has_text(css(".method"), words)
  }

  expect not tab.has_text(css(".method"), "from the whole diary")
  expect tab.count(css(".whole-diary")) == 0
  tab.visit("/summary?from=2027-02-09")
  expect tab.has_text(css(".method"), "from the whole diary")
}

test "the summary says how a promise's cover is counted, and that each kind has to be reported" {
  tab = open_street(mill_lane(), "/summary")
  for words in ["judged alone", "report each kind that they hear", "doesn't cover is", "broke it"] {
    expect tab.has_text(css(".method"), words)
  }
}

test "the summary says how patterns were found, and what that can get wrong" {
  tab = open_street(mill_lane(), "/summary")
  for words in ["80% of any one of its quarters", "across noon", "by chance"] {
    expect tab.has_text(css(".method"), words)
  }
}

test "dates that leave out a noisy night don't say that there's been no noise since" {
  extra = [report("Bo", at("2027-02-03 05:00"), 60)]
  street = tuesday_yard(Story { goal: :stop, minutes_since: 0, extra })
  tab = open_street(street, "/summary?from=2027-02-08")
  expect tab.texts(css(".verdict > *, .whole-diary")) == [
    "The promise was kept on these dates",
    "On these dates, no noise has been reported in quiet hours since, and 21 nights count.",
    "That's for these dates alone. For the whole diary: The promise has not been kept. The yard promised no noise in quiet hours. There has been 1 h since, on 1 night.",
  ]
}

test "whatever its dates, a summary tells what the Promise screen does" {
  var rng = random.new(u64(each(0..24)))
  yard = changing_yard(edit rng)
  dates = yard.some_dates(edit rng)
  street = Street {
    ..street_of(yard.entries),
    quiet_hours: yard.quiet_hours,
    promises: [yard.promise],
  }

  tab = open_street(street, "/promise")
  whole = verdict(tab)
  tab.visit("/summary?from={clock.evening_of(dates.first)}&to={clock.evening_of(dates.last)}")
  for sentence in whole { expect tab.has_text(css(".findings"), sentence) }

  // Only the whole diary can say how things stand "so far".
  expect whole[0].contains("so far") or not tab.has_text(css(".findings"), "so far")
}

test "the summary owns up to withdrawing the diary's first report" {
  first = report("Bo", at("2027-01-20 23:00"), 60)
  var street = mill_lane()
  street.diary.add(first)
  street.diary.set_withdrawn(first.id, true)
  expect open_street(street, "/summary").texts(css(".withdrawn"))
    == ["2 entries were withdrawn, and left out of every figure."]
}

test "whichever entries are withdrawn, a summary counts those of the dates that were asked for" {
  starts = ["2027-02-02 23:00", "2027-02-10 11:55", "2027-02-20 23:00"]
  reports = starts.map(start => report("Ana", at(start), 10))
  is_withdrawn = reports.map(_ => each(false, true))
  var street = street_of(reports)
  for i, entry in reports { street.diary.set_withdrawn(entry.id, is_withdrawn[i]) }

  // The second report runs past noon, so it's in the nights of February 9 and 10.
  tab = open_street(street, "/summary")
  for first, query in ["", "?from=2027-02-10", "?from=2027-02-11"] {
    tab.visit("/summary{query}")
    counts =
      tab.texts(css(".withdrawn")).map(text => text.cut(' ').0.to_int() else panic("a count"))
    expect (query, counts.sum()) == (query, is_withdrawn[first..].count(one => one))
  }
}
