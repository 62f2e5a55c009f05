import random
import test_tabs { BrowserTab, css }
import ../mill_lane { mill_lane, mill_lane_with_a_saturday }
import ../page_steps {
  figures, headline, headlines_and_figures, kept, nights_counted, not_kept, open_street, reason,
  time_as_shown, too_close, too_soon, verdict,
}
import ../rules/clock { Hours }
import ../rules/cover { Cover, usual_cover }
import ../rules/diary { Entry }
import ../rules/promise { Goal, Promise }
import ../rules/samples { at, date, home, home_each_night, night, report, street_of }
import ../rules/street { Street }
import ../tuesday_yard { Story, half_the_noise, tuesday_yard }

with test_tabs

fn incomplete_weeks(tab: BrowserTab) -> List<Text> { tab.texts(css(".week:has(+ .incomplete)")) }

fn open_story(story: Story, address: Str = "/promise") -> BrowserTab {
  open_street(tuesday_yard(story), address)
}

fn change_promise(tab: BrowserTab, field: Str, text: Str) {
  tab.click("Change the promise")
  tab.type(field, text)
  tab.click("Save the promise")
}

test "the comparison has the figures for the nights that count on each side" {
  tab = open_street(mill_lane_with_a_saturday(), "/promise")

  // Tuesdays averaged 30 minutes and Thursdays 7.5. Since then Tuesdays average 5, which is 13.3%.
  expect verdict(tab) == [kept, "Noise in quiet hours is down 86%. The yard promised a cut of 50%."]
  expect figures(tab) == ["38", "5"]
  expect tab.texts(css(".period dd"))
    == ["13 of 14", "117 h", "1 h 15 min", "0 min", "13 of 14", "117 h", "10 min", "0 min"]

  without = open_street(mill_lane(), "/promise")
  expect headline(without) == too_soon and figures(without) == ["38", "Unknown"]
  expect without.texts(css(".period dd"))[4..] == ["12 of 14", "108 h", "10 min", "0 min"]
}

test "each week's bar and the promised level are drawn to one scale" {
  tab = open_street(mill_lane(), "/promise")
  expect tab.texts(css(".week")) == ["Feb 1", "Feb 8", "Feb 15", "Feb 22"]
  expect tab.texts(css(".value")) == ["40", "35", "10", "0"]
  expect [1, 2, 3, 4].map(n => tab.attribute(css(".weeks li:nth-child({n}) .bar"), "style") else "")
    == ["height: 100%;", "height: 87.5%;", "height: 25%;", "height: 0%;"]
  expect tab.count(css(".goal")) == 2
  expect tab.attribute(css("li:last-child .goal"), "style") == "bottom: 46.9%;"
}

test "changing the promise changes the verdict" {
  tab = open_street(mill_lane(), "/promise")
  change_promise(tab, "From the night of", "2027-02-23")
  expect verdict(tab)
    == [too_soon, "It takes 7 nights that count since the promise, and these dates have 5."]
  change_promise(tab, "From the night of", "2027-02-16")
  change_promise(tab, "What counts as keeping it", "No noise")
  expect verdict(tab) == [
    not_kept,
    "The yard promised no noise in quiet hours. There has been 10 min since, on 1 night.",
  ]
  expect tab.texts(css("q")) == ["We'll halve it."]
}

test "the reasons quote the nights that count, all the noise, and the cut that was promised" {
  var street = mill_lane_with_a_saturday()
  street.diary.add(report("Bo", at("2027-02-20 23:00"), 4))
  tab = open_street(street, "/promise")
  change_promise(tab, "What counts as keeping it", "A quarter of the noise, or less")
  expect reason(tab) == "Noise in quiet hours is down 86%. The yard promised a cut of 75%."

  // Nobody was home on February 6, and only Bo's four minutes were heard on February 20.
  change_promise(tab, "From the night of", "2027-02-08")
  expect reason(tab)
    == "It takes 7 nights that count from before the promise, and these dates have 6."
  change_promise(tab, "What counts as keeping it", "No noise")
  expect reason(tab)
    == "The yard promised no noise in quiet hours. There has been 49 min since, on 4 nights."
}

test "a rise is called a rise" {
  var street = mill_lane()
  street.diary.add(report("Bo", at("2027-02-24 23:00"), 80))
  tab = open_street(street, "/promise")
  expect verdict(tab)
    == [not_kept, "Noise in quiet hours is up 20%. The yard promised a cut of 50%."]
}

test "noise on a night that was hardly heard stops the promise being called kept" {
  var street = mill_lane()
  street.diary.add(report("Bo", at("2027-02-20 23:00"), 80))
  tab = open_street(street, "/promise")
  expect headline(tab) == too_close
  expect tab.texts(css(".period dd"))[7] == "1 h 20 min"
}

test "a promise is recorded in an empty diary, needs its date, and can be removed" {
  tab = open_street(street_of([]), "/promise")
  tab.click("Record a promise")
  tab.type("From the night of", "")
  tab.click("Save the promise")
  expect verdict(tab).is_empty()
  tab.type("From the night of", "2027-02-01")
  tab.click("Save the promise")
  expect headline(tab) == too_soon
  expect figures(tab) == ["Unknown", "Unknown"] and tab.texts(css(".value")) == ["?"]
  tab.click("Change the promise")
  tab.click("Remove it")
  expect tab.is_visible("Record a promise")
}

test "a verdict that has to wait says what it's waiting for" {
  var street = mill_lane()
  street.diary.add(report("Bo", at("2027-02-13 23:00"), 5))
  tab = open_street(street, "/promise")
  expect reason(tab)
    == "Each weekday that has had noise needs a night that counts since the promise. On Saturday nights, listen from 11:00 PM to 11:05 PM."
  change_promise(tab, "From the night of", "2027-02-04")
  expect reason(tab)
    == "It takes 7 nights that count from before the promise, and these dates have 3."
}

const unchanged: List<Text> = [
  not_kept,
  "Noise in quiet hours hasn't changed. The yard promised a cut of 50%.",
]

test "missing three noisy Tuesdays is no improvement" {
  tab = open_story(Story { away: ["2027-02-09", "2027-02-16", "2027-02-23"] })
  expect verdict(tab) == unchanged and figures(tab) == ["60", "60"]
  expect tab.texts(css(".figure"))[0] == "60 minutes of noise in a typical week"
  expect nights_counted(tab) == ["28 of 28", "25 of 28"] and tab.count(css(".left-out")) == 0
  expect tab.texts(css(".value")) == ["60", "60", "60", "60", "60", "0", "0", "0"]
  expect incomplete_weeks(tab) == ["Feb 8", "Feb 15", "Feb 22"]
}

test "having fewer Tuesdays among the nights since is no improvement" {
  tab = open_story(Story { begins: "2027-02-02", promised: "2027-02-10" }, "/summary?to=2027-02-22")
  expect verdict(tab) == unchanged and figures(tab) == ["60", "60"]
}

test "a tie keeps the promise, and a miss that's too small to show breaks it" {
  halved = Story { away: ["2027-01-12", "2027-01-19", "2027-01-26"], minutes_since: 30 }
  tab = open_story(halved)
  expect figures(tab) == ["60", "30"]
  expect verdict(tab) == [kept, "Noise in quiet hours is down 50%. The yard promised a cut of 50%."]

  missed = open_story(Story { ..halved, extra: [report("Ana", at("2027-02-24 05:30"), 1)] })
  expect figures(missed) == ["60", "30"]
  expect verdict(missed)
    == [not_kept, "Noise in quiet hours is down 49%. The yard promised a cut of 50%."]
}

test "noise on a night that doesn't count is added to its weekday, with no night added" {
  by_bo = report("Bo", at("2027-02-24 05:00"), 10)
  tab = open_story(Story { minutes_since: 30, away: ["2027-02-23"], extra: [by_bo] })
  expect figures(tab) == ["60", "30"]
  expect verdict(tab) == [
    too_close,
    "Noise in quiet hours is down 50%. The yard promised a cut of 50%. But noise that's left out of the figures could tip it the other way.",
  ]
}

test "a weekday that wasn't heard before is left out, but its noise can still cast doubt" {
  (minutes, expected) = each((60, too_close), (40, kept))
  tab = open_story(Story {
    minutes_since: 20,
    away: ["2027-01-09", "2027-01-16", "2027-01-23", "2027-01-30"],
    extra: [report("Ana", at("2027-02-06 23:00"), minutes)],
  })

  expect figures(tab) == ["60", "20"] and headline(tab) == expected
  note =
    "Saturday nights are left out of both figures, because none counts from before the promise."
  expect tab.texts(css(".left-out")) == [note]
  tab.click("Nights")
  expect tab.has_text(css(".lead"), note)
}

test "a figure that's unknown isn't said to have had no noise" {
  // Ana hears seven quiet Mondays before the promise, and then seven noisy Tuesdays.
  var street = Street {
    ..street_of([]),
    promises: [Promise { first_night: date("2027-01-05"), goal: :half, words: "" }],
  }

  for week in 0..7 {
    street.diary.add(home("Ana", at("2027-01-04 22:00") - week * 7 * 1440, 540))
    street.diary.add(report("Ana", at("2027-01-05 22:00") + week * 7 * 1440, 540))
  }

  tab = open_street(street, "/promise")
  expect figures(tab) == ["0", "Unknown"]
  expect verdict(tab) == [
    too_close,
    "No weekday has nights that count on both sides, so the change is unknown. The yard promised a cut of 50%. But noise that's left out of the figures could tip it the other way.",
  ]
}

test "with no noise before there's no percentage, and with no nights before there's no figure" {
  var street = tuesday_yard(Story { noise_from: "21:00" })
  expect reason(open_street(street, "/promise"))
    == "A typical week had no noise, before or since. The yard promised a cut of 50%."
  street.diary.add(report("Bo", at("2027-02-06 23:00"), 4))
  tab = open_street(street, "/promise")
  expect reason(tab)
    == "A typical week had no noise before, and has had some since. The yard promised a cut of 50%."
  expect tab.texts(css(".figure"))[1] == "1 minute of noise in a typical week"
  nothing_before = Story { begins: "2027-02-01", goal: :stop }
  expect figures(open_story(Story { ..nothing_before, minutes_since: 0 })) == ["Unknown", "Unknown"]
  expect figures(open_story(nothing_before)) == ["Unknown", "240"]
}

test "a week with no night that counts still shows its noise, and otherwise a question mark" {
  reports = [report("Bo", at("2027-02-02 23:00"), 25)]
  tab = open_story(Story { begins: "2027-02-15", promised: "2027-02-22", extra: reports })
  expect tab.texts(css(".value")) == ["25", "?", "60", "60"]
  expect incomplete_weeks(tab) == ["Feb 2", "Feb 8"]
}

test "the promised level stays on the chart when it's above every bar" {
  tab = open_story(Story {
    begins: "2027-02-09",
    promised: "2027-02-22",
    goal: :three_quarters,
    away: ["2027-02-11", "2027-02-16"],
    extra: [report("Ana", at("2027-02-18 23:00"), 60)],
  })

  expect figures(tab)[0] == "120" and tab.texts(css(".value")) == ["60", "60", "60"]
  expect tab.attribute(css(".goal"), "style") == "bottom: 100%;"
  expect tab.attribute(css(".since .bar"), "style") == "height: 66.7%;"
}

test "leaving before the noise starts is no improvement" {
  goal = each(Goal.half, :stop)
  tab = open_story(Story { goal, is_nightly: true, noise_from: "05:30", leaves_since: "05:15" })
  expect headline(tab) == too_soon and figures(tab) == ["420", "Unknown"]
  opening = "It takes 7 nights that count since the promise, and these dates have 0."
  nights = "Monday, Tuesday, Wednesday, Thursday, Friday, Saturday, and Sunday nights"
  expect reason(tab) == "{opening} On {nights}, listen from 5:30 AM to 6:30 AM."
  expect tab.texts(css(".value")) == ["420", "420", "420", "420", "?", "?", "?", "?"]
  tab.click("Nights")
  expect tab.texts(css(".lead")) == ["It's too soon to say. {opening} Listen on {nights}."]
  expect tab.count(css("[data-outcome=quiet]")) == 28
}

test "a night since counts if four fifths of its noisy times were heard, and not a minute less" {
  tab = open_story(Story { leaves_since: "05:48" })
  expect figures(tab) == ["60", "48"]
  expect verdict(tab)
    == [not_kept, "Noise in quiet hours is down 20%. The yard promised a cut of 50%."]

  earlier = open_story(Story { leaves_since: "05:47" })
  expect figures(earlier) == ["60", "Unknown"]
  expect nights_counted(earlier) == ["28 of 28", "24 of 28"]
  expect verdict(earlier) == [
    too_soon,
    "Each weekday that has had noise needs a night that counts since the promise. On Tuesday nights, listen from 5:00 AM to 6:00 AM.",
  ]
}

test "each missed weekday is named with a stretch around its noisy times that are in quiet hours" {
  tab = open_story(Story {
    promised: "2027-02-20",
    away: ["2027-01-12", "2027-02-23", "2027-02-25"],
    extra: [
      report("Bo", at("2027-01-12 21:50"), 25),
      report("Bo", at("2027-01-13 05:50"), 20),
      report("Bo", at("2027-01-14 23:55"), 10),
    ],
  })

  expect reason(tab)
    == "Each weekday that has had noise needs a night that counts since the promise. On Tuesday nights, listen from 10:00 PM to 6:10 AM. On Thursday nights, listen from 11:55 PM to 12:05 AM."
}

test "noisy times that went unheard are tried as noise, and left out of the figures" {
  (from, since, down) = each(("05:20", "28", 53), ("05:29", "19", 68))
  tab = open_story(Story { leaves_since: "05:48", noise_from_since: from })
  expect figures(tab) == ["60", since]
  expect verdict(tab) == [
    too_close,
    "Noise in quiet hours is down {down}%. The yard promised a cut of 50%. But part of the noisy times went unheard, and noise then could tip it the other way.",
  ]
  expect tab.texts(css(".value"))[4..] == [since, since, since, since]
}

test "a cut that's met even with the unheard minutes is kept" {
  tab = open_story(Story { leaves_since: "05:48", noise_from_since: "05:30" })
  expect figures(tab) == ["60", "18"]
  expect verdict(tab) == [kept, "Noise in quiet hours is down 70%. The yard promised a cut of 50%."]
}

test "for a promise of no noise, a night counts only if all of its noisy times were heard" {
  story = Story { goal: :stop, minutes_since: 0, leaves_since: "05:59" }
  expect verdict(open_story(story)) == [
    too_soon,
    "Each weekday that has had noise needs a night that counts since the promise. On Tuesday nights, listen from 5:00 AM to 6:00 AM.",
  ]

  stayed = open_story(Story { ..story, extra: [home("Ana", at("2027-02-24 05:59"), 1)] })
  expect verdict(stayed)
    == [kept, "No noise has been reported in quiet hours since, and 25 nights count."]
  expect incomplete_weeks(stayed) == ["Feb 1", "Feb 8", "Feb 15"]
}

test "unheard times are only blamed if the promise would be kept without them" {
  // Ana hears 15 minutes and misses 12. Bo's, on a night that doesn't count, add a third of theirs.
  (minutes, doubt) = each((10, "went unheard"), (45, "went unheard"), (46, "left out"))
  tab = open_story(Story {
    leaves_since: "05:48",
    noise_from_since: "05:33",
    away: ["2027-02-23"],
    extra: [report("Bo", at("2027-02-24 05:00"), minutes)],
  })

  expect headline(tab) == too_close and reason(tab).contains(doubt)
}

// The noise starts at 5:30 am, and Ana leaves just then for the first three weeks.
fn left_early_before(minutes_since: Int) -> Street {
  stays = home_each_night("Ana", "2027-01-04", "2027-01-24", hours: Hours { start: 600, end: 1050 })
  tuesday_yard(Story { begins: "2027-01-25", noise_from: "05:30", minutes_since, extra: stays })
}

test "a yard isn't accused if the noisy times that went unheard before could clear it" {
  tab = open_street(left_early_before(20), "/promise")
  why = "Noise in quiet hours is up 34%. The yard promised a cut of 50%. But part of the noisy times went unheard before the promise, and noise then could tip it the other way."
  for screen in ["Promise", "Summary"] {
    tab.click(screen)
    expect verdict(tab) == [too_close, why] and figures(tab) == ["15", "20"]
    expect tab.texts(css(".value")) == ["0", "0", "0", "60", "20", "20", "20", "20"]
  }

  tab.click("Nights")
  expect tab.texts(css(".lead")) == ["It's too close to call. {why}"]
}

test "a summary's dates decide which of the nights before, heard or not, a promise is judged by" {
  cover = Cover { ..usual_cover, kinds: [:engine], weekdays: [1] }
  street = Street { ..left_early_before(20), promises: [Promise { ..half_the_noise, cover }] }
  doubt = "But part of the noisy times went unheard before the promise, and noise then could tip it the other way."
  tab = open_street(street, "/summary")
  expect headlines_and_figures(tab) == [too_close, "15", "20"] and reason(tab).ends_with(doubt)
  tab.visit("/summary?from=2027-01-11")
  expect headlines_and_figures(tab) == [too_close, "20", "20"] and reason(tab).ends_with(doubt)
  tab.visit("/summary?from=2027-01-18")
  expect headlines_and_figures(tab) == [too_soon, "30", "20"]
  expect reason(tab)
    == "It takes 3 nights that count from before the promise, and these dates have 2."
  expect tab.texts(css(".whole-diary b")) == ["{too_close}."]
}

test "the first screen only says which weekdays are left out where it gives a change" {
  story = Story { away: ["2027-01-09", "2027-01-16", "2027-01-23", "2027-01-30"] }
  from_february_7 = List.filled_by(22, day => "2027-02-{(day + 7).zero_pad(2)}")
  (told, expected, figure, has_note) = each(
    (story, not_kept, "60 minutes of noise in a typical week", true),
    (Story { ..story, goal: :stop }, not_kept, "240 minutes of noise in all", false),
    (
      Story { ..story, away: story.away + from_february_7 },
      too_soon,
      "60 minutes of noise in a typical week",
      false,
    ),
  )

  tab = open_story(told)
  expect headline(tab) == expected and tab.texts(css(".figure"))[1] == figure
  if expected == too_soon {
    expect reason(tab) == "It takes 7 nights that count since the promise, and these dates have 6."
  }

  (lead, note) = ("{expected}. {reason(tab)}", tab.texts(css(".left-out"))[0])
  expect note.starts_with("Saturday nights are left out")
  tab.click("Nights")
  expect tab.texts(css(".lead")) == [if has_note { "{lead} {note}" } else { lead }]
}

test "the unheard times before excuse no more than they could have held, and earn no pass" {
  (minutes, expected) = each((30, too_close), (31, not_kept), (8, too_close), (7, kept))
  expect headline(open_street(left_early_before(minutes), "/promise")) == expected
}

test "the first screen still says which weekdays such a verdict leaves out" {
  var street = left_early_before(20)
  for day in ["09", "16", "23"] {
    street.diary.set_withdrawn(home("Ana", at("2027-01-{day} 22:00"), 450).id, true)
  }

  street.diary.set_withdrawn(home("Ana", at("2027-01-30 22:00"), 540).id, true)
  expect open_street(street, "/")
    .texts(css(".lead"))[0]
    .ends_with(
      "unheard before the promise, and noise then could tip it the other way. Saturday nights are left out of both figures, because none counts from before the promise."
    )
}

test "weeks before that were heard to be quiet are no excuse" {
  stays = home_each_night("Ana", "2027-01-04", "2027-01-24")
  story = Story { begins: "2027-01-25", noise_from: "05:30", minutes_since: 20, extra: stays }
  tab = open_story(story)
  expect headline(tab) == not_kept and figures(tab) == ["15", "20"]
}

const saturdays: List<Text> = ["2027-02-06", "2027-02-13", "2027-02-20", "2027-02-27"]

test "a promise isn't kept until every weekday has been heard since" {
  story = Story { goal: each(Goal.half, :stop), minutes_since: 0, away: saturdays }
  tab = open_story(story)
  why = "Every weekday needs a night that counts since the promise, in case the noise has moved. Listen on Saturday nights."
  expect verdict(tab) == [too_soon, why] and figures(tab) == ["60", "Unknown"]
  tab.click("Nights")
  expect tab.texts(css(".lead")) == ["It's too soon to say. {why}"]

  back = open_story(Story { ..story, away: saturdays[..3] })
  expect headline(back) == kept and figures(back) == ["60", "0"]
}

test "other verdicts don't wait for every weekday" {
  tab = open_story(Story { away: saturdays })
  expect verdict(tab) == unchanged and figures(tab) == ["60", "60"]
  close = open_story(Story { away: saturdays, leaves_since: "05:48", noise_from_since: "05:20" })
  expect headline(close) == too_close and figures(close) == ["60", "28"]
}

test "a weekday has one stretch to listen in, and the first screen names just the weekday" {
  tab = open_story(Story {
    away: ["2027-02-02", "2027-02-09", "2027-02-16", "2027-02-23"],
    extra: ["05", "12", "19", "26"].map(day => report("Ana", at("2027-01-{day} 23:10"), 10)),
  })

  opening = "Each weekday that has had noise needs a night that counts since the promise."
  for screen in ["Promise", "Summary"] {
    tab.click(screen)
    expect figures(tab) == ["70", "Unknown"]
    expect verdict(tab)
      == [too_soon, "{opening} On Tuesday nights, listen from 11:10 PM to 6:00 AM."]
  }

  tab.click("Nights")
  expect tab.texts(css(".lead")) == ["It's too soon to say. {opening} Listen on Tuesday nights."]
}

test "however scattered the noise, each weekday's stretch runs from the first of it to the last" {
  var rng = random.new(u64(each(0..6)))
  var reports = List<Entry>(), stretches = Map<Int, Hours>()
  for _ in 0..1 + rng.below(60) {
    number = night("2027-01-04") + rng.below(42)
    start = 600 + rng.below(530)
    noise = Hours { start, end: start + 1 + rng.below(10) }
    reports.push(report("Bo", noise.on(number).start, noise.end - start))
    edit known = stretches.get_or_insert(clock.weekday_of(number), noise)
    known = Hours { start: min(known.start, start), end: max(known.end, noise.end) }
  }

  promise = Promise { first_night: date("2027-02-15"), goal: :half, words: "" }
  tab = open_street(Street { ..street_of(reports), promises: [promise] }, "/")
  lead = tab.texts(css(".lead"))[0]
  tab.click("Promise")
  sentences = reason(tab).split_text(". ").list()
  names = ["Monday", "Tuesday", "Wednesday", "Thursday", "Friday", "Saturday", "Sunday"]
  for weekday, name in names {
    told = sentences.filter(one => one.contains(name))
    expect told.size == Int(stretches.has(weekday))
      and lead.contains(name) == stretches.has(weekday)
    hours = stretches.get(weekday) else continue
    expect told[0].replace(".", "").cut_text("from ").1
      == "{time_as_shown(hours.start)} to {time_as_shown(hours.end)}"
  }

  expect not lead.contains(":")
}
