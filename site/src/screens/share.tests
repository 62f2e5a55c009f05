import random
import test_tabs { BrowserTab, TabStorageArea, css, open_tab, wait }
import ../mill_lane { mill_lane }
import ../page_steps { add_stay, open_street, saved_street }
import ../rules/clock { Hours }
import ../rules/cover { Cover }
import ../rules/diary { Entry }
import ../rules/promise { Promise }
import ../rules/samples { at, date, home, report, street_of }
import ../tuesday_yard {
  Story, half_the_noise, no_alarms, quiet_sunday_mornings, saved_with_one_promise, yard_with_alarms,
}

with test_tabs

fn drop(tab: BrowserTab, contents: [Text]) {
  names = ["a.json", "b.json", "c.json", "d.json"]
  for i, text in contents { tab.add_file(names[i], "application/json", text.bytes) }
  tab.drop_files(css("h2", text: "Add theirs"), names[..contents.size])
  wait(1s)
}

test "a newcomer who opens a neighbor's file gets the same diary, and again changes nothing" {
  street = Street { ..mill_lane(), quiet_hours: Hours { start: 660, end: 1080 } }
  sender = open_street(street, "/share")
  sender.click("Download the diary")
  file = sender.downloads()[0]
  expect file.name == "noise-diary-2027-03-01.json"

  newcomer = open_tab("/share", browser: "phone")
  expect newcomer.is_disabled("Download the diary")
  for line in ["It has 33 new entries, by Ana, Bo, and Cy.", "It has no new entries."] {
    drop(newcomer, [file.text()])
    expect newcomer.texts(css(".news li")) == [line]
    newcomer.click("Merge")
    expect saved_street(newcomer) == street
  }
}

test "a merge and a summary list a neighbor by their first spelling, and each report keeps its own" {
  theirs = street_of([
    report("Pat O’Neil", at("2027-02-03 05:00"), 10),
    report("pat o'neil", at("2027-02-04 05:00"), 10),
    report("Bo", at("2027-02-05 05:00"), 10),
  ])
  tab = open_street(street_of([]), "/share")
  drop(tab, [json.encode(theirs)])
  expect tab.texts(css(".news li")) == ["It has 3 new entries, by Pat O’Neil and Bo."]
  for step in ["Merge", "Summary"] { tab.click(step) }
  expect tab.texts(css(".introduction"))[0].ends_with("The entries are by Bo and Pat O’Neil.")
  expect tab.texts(css(".source b")) == ["Pat O’Neil", "pat o'neil", "Bo"]
}

test "a file can withdraw an entry but can't reword one, and says so first" {
  var theirs = street_of([report("Bo", at("2027-02-03 05:10"), 30, "Hardly anything")])
  theirs.diary.set_withdrawn(report("Ana", at("2027-02-10 05:05"), 20).id, true)
  theirs.name = "Elm Court"
  tab = open_street(mill_lane(), "/share")
  drop(tab, [json.encode(theirs)])
  expect tab.is_visible("This file is for Elm Court, and your diary is for Mill Lane.")
  expect tab.texts(css(".news li"))
    == ["It has no new entries.", "It has a different version of 1 entry. Yours will be kept."]
  expect tab.texts(css(".withdraws > p, .withdraws blockquote"))
    == ["It withdraws 1 of the entries that you have:", "Idling"]
  tab.click("Merge")
  expect saved_street(tab).name == "Mill Lane"
  tab.click("Summary")
  expect tab.texts(css("blockquote"))[1..] == ["Beeping", "Cages", "Shorter today"]
}

test "a withdrawal reaches a neighbor by file, and their old file doesn't undo it" {
  ana = open_street(mill_lane(), "/entries")
  ana.type(css("input[type=search]"), "Beeping")
  ana.click("Withdraw Bo's entry for Wed, Feb 3, 2027, 5:10 AM to 5:40 AM")
  ana.click("Share")
  bo = open_street(mill_lane(), "/share", browser: "phone")
  for tab in [ana, bo] { tab.click("Download the diary") }
  drop(ana, [bo.downloads()[0].text()])
  drop(bo, [ana.downloads()[0].text()])
  for tab in [ana, bo] {
    tab.click("Merge")
    tab.click("Nights")
    expect tab.texts(css(".totals dd"))[0] == "1 h 15 min"
  }

  expect saved_street(ana) == saved_street(bo)
}

test "their quiet hours are taken only if that's ticked" {
  theirs = Street { ..street_of([]), quiet_hours: Hours { start: 660, end: 1080 } }
  tab = open_street(mill_lane(), "/share")
  drop(tab, [json.encode(theirs)])
  tab.click("Merge")
  expect saved_street(tab) == mill_lane()
  drop(tab, [json.encode(theirs)])
  tab.click("Use their quiet hours, 11:00 PM to 6:00 AM")
  tab.click("Merge")
  expect tab.texts(css(".about"))
    == ["Mill Lane has 33 entries. Its quiet hours are 11:00 PM to 6:00 AM."]
}

test "several files are looked over in turn, and one that's canceled adds nothing" {
  tab = open_street(street_of([]), "/share")
  drop(tab, ["Ana", "Bo"].map(name => json.encode(street_of([
    report(name, at("2027-02-03 05:10"), 5),
  ]))))
  tab.click("Cancel")
  tab.click("Merge")
  expect saved_street(tab).diary.entries.values().map(entry => entry.neighbor) == ["Bo"]
}

test "a file that's damaged, or breaks the diary's rules, is refused" {
  start = at("2027-02-03 05:10")
  good = json.encode(street_of([report("Bo", start, 5)]))
  tab = open_street(mill_lane(), "/share")
  drop(tab, [
    "\{}",
    good.first_bytes(80),
    good.replace(":{start + 5},", ":{start - 5},"),
    good.replace(`"id":"Bo`, `"id":"Cy`),
  ])
  expect tab.count(css(".card [role=alert]")) == 4 and tab.count(css("form")) == 0
  expect saved_street(tab) == mill_lane()
}

test "erasing asks first, and brings back the example" {
  tab = open_street(mill_lane(), "/share")
  tab.click("Erase this diary")
  tab.click("Cancel")
  expect saved_street(tab) == mill_lane()
  tab.click("Erase this diary")
  tab.click("Erase")
  tab.click("Nights")
  expect tab.texts(css("h1")) == ["Tanner's Lane"]
}

test "a file can restore an entry, but doesn't replace the promise unasked" {
  var theirs = mill_lane()
  theirs.diary.set_withdrawn(report("Bo", at("2027-02-23 23:00"), 50).id, false)
  theirs.promises = [Promise { first_night: date("2027-02-20"), goal: :stop, words: "" }]
  tab = open_street(mill_lane(), "/share")
  drop(tab, [json.encode(theirs)])
  expect tab.texts(css(".restores > p, .restores blockquote"))
    == ["It restores 1 that you have as withdrawn:", "Wrong yard"]
  tab.click("Merge")
  expect saved_street(tab) == Street { ..theirs, promises: mill_lane().promises }
}

test "erasing takes the copy of a damaged diary too" {
  tab = open_tab("/share")
  tab.store(:unsent, "street", json.encode(mill_lane()).first_bytes(2000))
  drop(tab, [json.encode(mill_lane())])
  tab.click("Merge")
  expect tab.stored(:unsent, "street.unread") is not none
  tab.click("Erase this diary")
  tab.click("Erase")
  expect tab.stored(:unsent, "street.unread") is none
}

test "whatever was saved, erasing leaves no name anywhere in the browser" {
  good = json.encode(mill_lane())
  from_a_later_version = good.replace(`"name":`, `"postcode":"N1","name":`)
  tab = open_tab("/")
  tab.store(:unsent, "street", [good, good.first_bytes(2000), from_a_later_version][each(0..3)])
  tab.reload()
  tab.click("I was home")
  add_stay(tab, "Ana")
  for button in ["Share", "Erase this diary", "Erase"] { tab.click(button) }
  for area in TabStorageArea.all {
    for key in tab.stored_keys(area) {
      expect (key, (tab.stored(area, key) else "").contains("Ana")) == (key, false)
    }
  }
}

const alarm = report("Bo", at("2027-01-06 05:00"), 60, "Reversing alarm again")
const alarm_listed = "Bo · Wed, Jan 6, 2027, 5:00 AM to 6:00 AM · Engine running"

// A copy in which Bo's report has been withdrawn or restored this many times.
fn after_changes(count: Int) -> Street {
  var street = street_of([alarm])
  for turn in 0..count { street.diary.set_withdrawn(alarm.id, turn % 2 == 0) }
  street
}

test "a file that would restore a report says which, and only does so if it's merged" {
  tab = open_street(after_changes(1), "/share")
  for (button, is_withdrawn) in [("Cancel", true), ("Merge", false)] {
    drop(tab, [json.encode(after_changes(2))])
    expect tab.texts(css(".restores p, .restores blockquote"))
      == ["It restores 1 that you have as withdrawn:", alarm_listed, "Reversing alarm again"]
    expect tab.count(css(".withdraws")) == 0
    tab.click(button)
    expect saved_street(tab).diary.is_withdrawn(alarm.id) == is_withdrawn
  }
}

test "a file that would withdraw a report says which" {
  tab = open_street(after_changes(0), "/share")
  drop(tab, [json.encode(after_changes(1))])
  expect tab.texts(css(".withdraws p, .withdraws blockquote"))
    == ["It withdraws 1 of the entries that you have:", alarm_listed, "Reversing alarm again"]
}

test "whatever two copies have been through, the entries listed are those that the merge changes" {
  var rng = random.new(u64(each(0..3)))
  var ours = street_of([]), theirs = street_of([]), entries = List<Entry>()
  for n in 0..30 {
    start = at("2027-02-01 23:00") + n * 60
    base = if n % 3 == 0 { home("Ana", start, 5) } else { report("Bo", start, 5) }
    entries.push(Entry { ..base, words: "Entry {n}" })
  }

  // They came in out of order. Their copy lacks some, and has others in different words.
  var shuffled = copy entries
  rng.shuffle(edit shuffled)
  for entry in shuffled {
    ours.diary.add(entry)
    for turn in 0..rng.below(4) { ours.diary.set_withdrawn(entry.id, turn % 2 == 0) }
    if rng.below(6) == 0 { continue }
    theirs.diary.add(if rng.below(4) == 0 { Entry { ..entry, words: "Reworded" } } else { entry })
    for turn in 0..rng.below(4) { theirs.diary.set_withdrawn(entry.id, turn % 2 == 0) }
  }

  tab = open_street(ours, "/share")
  drop(tab, [json.encode(theirs)])
  listed = (tab.texts(css(".withdraws blockquote")), tab.texts(css(".restores blockquote")))
  tab.click("Merge")
  merged = saved_street(tab).diary
  changed =
    entries.filter(entry => merged.is_withdrawn(entry.id) != ours.diary.is_withdrawn(entry.id))
  expect listed
    == (
      changed.filter(entry => merged.is_withdrawn(entry.id)).map(entry => entry.words),
      changed.filter(entry => not merged.is_withdrawn(entry.id)).map(entry => entry.words),
    )
}

const in_other_words = Promise { ..half_the_noise, words: "We'll halve it." }
const bos_promises: List<Promise> = [half_the_noise, no_alarms, in_other_words]

fn file_with(promises: [Promise]) -> Text { json.encode(Street { ..street_of([]), promises }) }

fn open_with(promises: [Promise]) -> BrowserTab {
  open_street(Street { ..street_of([]), promises }, "/share")
}

fn tick_box(number: Int) -> Text { css(".offer:nth-of-type({number}) input") }

fn ticks(tab: BrowserTab) -> List<Bool> {
  List.filled_by(tab.count(css(".offer")), at => tab.is_checked(tick_box(at + 1)))
}

test "each promise that we don't have is offered with its own tick, and added only if it's ticked" {
  ana = open_with([half_the_noise])
  drop(ana, [file_with(bos_promises)])
  expect ticks(ana) == [false, false]
  expect ana.texts(css(".offer :is(b, q)")) == [
    "No noise from reversing alarms in quiet hours",
    "Half the noise in quiet hours, or less",
    "We'll halve it.",
  ]
  expect ana.has_text(css(".offer:nth-of-type(1)"), "from the night of Feb 1, 2027")
  ana.click(tick_box(1))
  ana.click("Merge")
  expect saved_street(ana).promises == [half_the_noise, no_alarms]

  drop(ana, [file_with(bos_promises)])
  expect ticks(ana) == [false] and ana.texts(css(".offer q")) == ["We'll halve it."]
}

test "someone with no promise is offered them all, ticked, and can leave one out" {
  newcomer = open_tab("/share")
  drop(newcomer, [file_with(bos_promises + [no_alarms])])
  expect ticks(newcomer) == [true, true, true]
  newcomer.click(tick_box(1))
  newcomer.click("Merge")
  expect saved_street(newcomer).promises == [no_alarms, in_other_words]
}

test "a promise that differs in any one detail is offered" {
  cover = no_alarms.cover
  tab = open_with([no_alarms])
  drop(tab, [
    file_with([
      no_alarms,
      Promise { ..no_alarms, first_night: date("2027-02-02") },
      Promise { ..no_alarms, goal: :quarter },
      Promise { ..no_alarms, cover: Cover { ..cover, kinds: [:alarm, :other] } },
      Promise { ..no_alarms, cover: Cover { ..cover, weekdays: [0] } },
      Promise { ..no_alarms, cover: Cover { ..cover, hours: saved_street(tab).quiet_hours } },
    ]),
  ])
  expect ticks(tab) == [false, false, false, false, false]
}

test "a merge keeps a promise that another tab records meanwhile, and doesn't add it twice" {
  tab = open_with([])
  drop(tab, [file_with(bos_promises)])
  other = open_tab("/share")
  drop(other, [file_with([quiet_sunday_mornings, no_alarms])])
  other.click("Merge")
  tab.click("Merge")
  expect saved_street(tab).promises
    == [quiet_sunday_mornings, no_alarms, half_the_noise, in_other_words]
}

test "a file from before there could be several offers its promise to whoever hasn't got that one" {
  newcomer = open_tab("/share", browser: "phone")
  drop(newcomer, [saved_with_one_promise()])
  expect ticks(newcomer) == [true]
  newcomer.click("Merge")
  expect saved_street(newcomer) == yard_with_alarms(Story {}, [half_the_noise])

  ana = open_street(street_of([]), "/promise")
  ana.click("Record a promise")
  ana.type("From the night of", "2027-02-01")
  ana.type("What counts as keeping it", "Half the noise, or less")
  for step in ["Save the promise", "Share"] { ana.click(step) }
  drop(ana, [saved_with_one_promise()])
  expect ticks(ana).is_empty() and ana.is_visible("Merge")
}

test "a file whose promise covers nothing, or nights that don't exist, is refused" {
  good = file_with([quiet_sunday_mornings, no_alarms])
  tab = open_with([])
  drop(tab, [
    good.replace(`["alarm"]`, "[]"),
    good.replace("[5]", "[]"),
    good.replace("[5]", "[7]"),
    good.replace("[5]", "[5,5]"),
  ])
  expect tab.count(css(".card [role=alert]")) == 4 and tab.count(css("form")) == 0
}
