// What's shown as the figure since, when a promise of no noise is broken.
import test_tabs { BrowserTab, css }
import ./page_steps { not_kept, open_street, verdict }
import ./rules/cover { Cover, usual_cover }
import ./rules/diary { Entry }
import ./rules/promise { Promise }
import ./rules/samples { at, date, home_each_night, report, street_of }
import ./rules/street { Street }

with test_tabs

const no_noise = Promise { first_night: date("2027-02-18"), goal: :stop, words: "" }

const two_fridays: List<Entry> = [
  report("Bo", at("2027-02-20 05:00"), 60),
  report("Bo", at("2027-02-27 05:00"), 60),
]

// Cy is home from this evening to the end of February, apart from those in `away`.
fn promised_no_noise(
  home_from: Str,
  away: List<Text> = [],
  reports: List<Entry> = two_fridays,
) -> Street {
  stays = home_each_night("Cy", home_from, "2027-02-28", away: away)
  Street { ..street_of(reports + stays), promises: [no_noise] }
}

// The figure since, and then any note.
fn shown(tab: BrowserTab) -> List<Text> { tab.texts(css(".figure, .left-out"))[1..] }

const thursday_to_sunday = "Thursday, Friday, Saturday, and Sunday nights"

test "the verdict's total stands in for a figure that would hide the noise" {
  note = "{thursday_to_sunday} are left out of the figure before, because none counts from before the promise."
  (street, expected): (Street, List<Text>) = each(
    (promised_no_noise("2027-02-15"), ["120 minutes of noise in all", note]),
    (
      promised_no_noise("2027-02-01", away: ["2027-02-19", "2027-02-26"]),
      ["120 minutes of noise in all"],
    ),
    (promised_no_noise("2027-02-01"), ["60 minutes of noise in a typical week"]),
  )
  tab = open_street(street, "/")
  for screen in ["Promise", "Summary"] {
    tab.click(screen)
    expect verdict(tab) == [
      not_kept,
      "The yard promised no noise in quiet hours. There has been 2 h since, on 2 nights.",
    ]
    expect shown(tab) == expected
  }
}

test "so it does for a figure that only rounds to 0, and it says if it's of covered noise" {
  cover = Cover { ..usual_cover, kinds: [:engine] }
  street = Street {
    ..promised_no_noise("2027-02-01", reports: [report("Bo", at("2027-02-20 05:00"), 1)]),
    promises: [Promise { ..no_noise, first_night: date("2027-02-08"), cover }],
  }

  expect shown(open_street(street, "/promise")) == ["1 minute of covered noise in all"]
}

test "with a weekday left out, any figure gives way to the total, which is a summary's own" {
  monday = report("Bo", at("2027-02-23 05:00"), 10)
  tab = open_street(promised_no_noise("2027-02-15", reports: two_fridays + [monday]), "/promise")
  expect shown(tab)[0] == "130 minutes of noise in all"
  tab.visit("/summary?from=2027-02-21")
  expect shown(tab)[0] == "70 minutes of noise in all"
}

test "with no weekday left out, a figure that's unknown stays so" {
  before = report("Bo", at("2027-02-06 05:00"), 60)
  street = promised_no_noise(
    "2027-02-01",
    away: ["2027-02-19", "2027-02-26"],
    reports: two_fridays + [before],
  )
  expect shown(open_street(street, "/promise")) == ["Unknown"]
}

test "a promise of no noise that's kept has its typical week, and the usual note" {
  expect shown(open_street(promised_no_noise("2027-02-15", reports: []), "/promise")) == [
    "0 minutes of noise in a typical week",
    "{thursday_to_sunday} are left out of both figures, because none counts from before the promise.",
  ]
}
