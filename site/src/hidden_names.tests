// A summary that says "Neighbor 1" in place of a name.
import random
import test_tabs { BrowserTab, css, open_tab, wait }
import unicode
import ./page_steps { not_kept, open_street }
import ./rules/clock
import ./rules/diary { Entry }
import ./rules/drawn { changing_yard }
import ./rules/promise { Promise }
import ./rules/samples { at, date, home, home_each_night, report, street_of }
import ./rules/street { Street }
import ./tuesday_yard { no_alarms }

with test_tabs

const tick = "Hide neighbors' names"
const first_idling = report("Ana", at("2027-02-03 05:00"), 60, "Idling")
const second_idling = report("Ana", at("2027-02-10 05:00"), 60, "Idling")
const beeping = report("Bo", at("2027-02-10 05:10"), 10, "Beeping", kind: :alarm)

// Cy is home on every night of February. The extra entries are entered last.
fn three_neighbors(extra: List<Entry> = []) -> Street {
  stays = home_each_night("Cy", "2027-02-01", "2027-02-28")
  Street {
    ..street_of(stays + [first_idling, second_idling, beeping] + extra),
    promises: [Promise { ..no_alarms, first_night: date("2027-02-08") }],
  }
}

fn open_ticked(street: Street) -> BrowserTab {
  tab = open_street(street, "/summary")
  tab.click(tick)
  tab
}

// The rest of the introduction, after "The entries are by".
fn credited(tab: BrowserTab) -> Text {
  tab.texts(css(".introduction"))[0].cut_text("The entries are by ").1 else panic("some entries")
}

fn reporters(tab: BrowserTab) -> List<Text> { tab.texts(css(".source b")) }

fn has_word(text: Str, word: Str) -> Bool {
  unicode.split_where(text, c => not unicode.is_letter(c)).has(word)
}

fn key(tab: BrowserTab) -> List<Text> { tab.texts(css(".key li")) }

fn key_names(tab: BrowserTab) -> List<Text> { tab.texts(css(".key li b")) }

const stand_in = "Numbers stand in for their names."

test "the tick puts numbers in place of names, and unticking brings the names back" {
  tab = open_street(three_neighbors(), "/summary")
  named = tab.screen()
  expect not tab.is_checked(tick) and credited(tab) == "Ana, Bo, and Cy."
  expect tab.texts(css(".avatar")) == ["A", "A", "B"] and tab.count(css(".key")) == 0

  tab.click(tick)
  expect credited(tab) == "Neighbor 1, Neighbor 2, and Neighbor 3. {stand_in}"
  expect key(tab) == ["Neighbor 1: Cy", "Neighbor 2: Ana", "Neighbor 3: Bo"]
  expect tab.texts(css(".source")) == [
    "Neighbor 2 · 5:00 AM to 6:00 AM · Engine running",
    "Neighbor 2 · 5:00 AM to 6:00 AM · Engine running",
    "Neighbor 3 · 5:10 AM to 5:20 AM · Reversing alarm",
  ]
  expect tab.texts(css(".avatar")) == ["2", "2", "3"]
  expect tab.texts(css("h1")) == ["Noise diary: Mill Lane"]

  tab.click(tick)
  expect tab.screen() == named
}

test "a badge takes its color from the name only while names are shown" {
  colored = css(".avatar:is([style], :not([class=avatar]))")
  tab = open_street(three_neighbors(), "/summary")
  expect tab.count(colored) == 3
  tab.click(tick)
  expect tab.count(colored) == 0
}

test "ticked or not, the findings are the same, and a breach's link leaves the tick as it is" {
  is_ticked = each(false, true)
  tab = if is_ticked {
    open_ticked(three_neighbors())
  } else {
    open_street(three_neighbors(), "/summary")
  }

  expect tab.texts(css(".totals dd"))[..5]
    == ["2 h", "on 2 nights", "2", "from 3 reports, at any hour", "26"]
  expect tab.texts(css(".verdict h3, .breaches :is(b, small)"))
    == [not_kept, "10 min", "Episode 2 below"]

  tab.click(css(".breaches a"))
  card = "#{tab.address().cut('#').1 else ""}"
  expect tab.is_checked(tick) == is_ticked
  expect tab.texts(css("{card} :is(header a, .source b)"))
    == if is_ticked {
      ["Episode 2", "Neighbor 2", "Neighbor 3"]
    } else {
      ["Episode 2", "Ana", "Bo"]
    }
}

test "a summary of some dates has the whole diary's numbers, and keeps its tick on a reload" {
  var street = three_neighbors()
  street.diary.set_withdrawn(second_idling.id, true)
  tab = open_ticked(street)
  tab.type("First night", "2027-02-08")
  tab.type("Last night", "2027-02-14")
  for _ in 0..2 {
    expect credited(tab) == "Neighbor 1 and Neighbor 3. {stand_in}"
    expect reporters(tab) == ["Neighbor 3"] and tab.is_checked(tick)
    expect (tab.value("First night"), tab.value("Last night")) == ("2027-02-08", "2027-02-14")
    expect key_names(tab) == ["Cy", "Ana", "Bo"]
    tab.reload()
  }
}

test "the menu opens the summary afresh, without the tick or the dates" {
  tab = open_ticked(three_neighbors())
  tab.type("First night", "2027-02-08")
  tab.click("Summary")
  expect not tab.is_checked(tick) and tab.value("First night") == ""
  expect reporters(tab) == ["Ana", "Ana", "Bo"]
}

test "a report from outside the dates has its number too, in an episode that reaches into them" {
  extra = [report("Di", at("2027-02-15 11:00"), 90), report("Ed", at("2027-02-15 12:20"), 30)]
  tab = open_ticked(three_neighbors(extra: extra))
  tab.type("First night", "2027-02-14")
  tab.type("Last night", "2027-02-14")
  expect reporters(tab) == ["Neighbor 4", "Neighbor 5"]
}

test "two spellings share a number, and the numbers follow withdrawals in another tab" {
  tab = open_ticked(three_neighbors(extra: [
    report("bo", at("2027-02-02 15:00"), 10, kind: :banging),
  ]))
  expect reporters(tab) == ["Neighbor 2", "Neighbor 3", "Neighbor 3", "Neighbor 2"]
  expect key_names(tab) == ["Cy", "Bo", "Ana"]

  other = open_tab("/entries")
  other.type(css("input[type=search]"), "Banging")
  other.click("Withdraw bo's entry for Tue, Feb 2, 2027, 3:00 PM to 3:10 PM")
  expect reporters(tab) == ["Neighbor 2", "Neighbor 2", "Neighbor 3"]
  expect key_names(tab) == ["Cy", "Ana", "Bo"]

  other.type(css("input[type=search]"), "Idling")
  for day in [3, 10] {
    other.click("Withdraw Ana's entry for Wed, Feb {day}, 2027, 5:00 AM to 6:00 AM")
  }

  expect reporters(tab) == ["Neighbor 2"] and key(tab) == ["Neighbor 1: Cy", "Neighbor 2: Bo"]
}

test "a tie goes by the alphabet, and not by case or by who wrote first" {
  tab = open_ticked(three_neighbors(extra: [home("abe", at("2027-02-01 22:00"), 540)]))
  expect key(tab) == ["Neighbor 1: abe", "Neighbor 2: Cy", "Neighbor 3: Ana", "Neighbor 4: Bo"]
  expect reporters(tab) == ["Neighbor 3", "Neighbor 3", "Neighbor 4"]
}

test "nobody has a number until an entry of theirs has happened" {
  tab = open_ticked(street_of([report("Bo", at("2027-03-01 09:00"), 5)]))
  expect tab.count(css(".key")) == 0 and not tab.has_text(css(".introduction"), stand_in)
  wait(5m)
  expect key(tab) == ["Neighbor 1: Bo"] and reporters(tab) == ["Neighbor 1"]
}

test "no name reaches the paper, and the key doesn't" {
  tab = open_ticked(three_neighbors())
  for is_printing in [false, true] {
    tab.set_printing(is_printing)
    expect tab.is_visible(css(".key")) == not is_printing
    for name in ["Ana", "Bo", "Cy"] { expect has_word(tab.screen(), name) == not is_printing }
    expect reporters(tab) == ["Neighbor 2", "Neighbor 2", "Neighbor 3"]
  }
}

test "a name in a report's words is quoted as it was written, and the key warns of that" {
  tab = open_ticked(three_neighbors(extra: [
    report("Bo", at("2027-02-20 05:00"), 5, "It woke Ana too"),
  ]))
  expect tab.texts(css("blockquote")) == ["Idling", "Idling", "Beeping", "It woke Ana too"]
  expect tab.has_text(css(".key"), "read them for names")
}

test "Neighbor 10 comes after Neighbor 9" {
  names: List<Text> = ["Kit", "Jo", "Ivy", "Hal", "Gus", "Flo", "Ed", "Di"]
  extra = List.filled_by(8, i => report(names[i], at("2027-02-20 14:00") + i * 30, 5))
  tab = open_ticked(three_neighbors(extra: extra))
  expect credited(tab)
    == "Neighbor 1, Neighbor 2, Neighbor 3, Neighbor 4, Neighbor 5, Neighbor 6, Neighbor 7, Neighbor 8, Neighbor 9, Neighbor 10, and Neighbor 11. {stand_in}"
  expect tab.texts(css(".avatar"))[8..] == ["9", "10", "11"]
}

test "the other screens, the saved diary and the file keep the real names" {
  tab = open_street(three_neighbors(), "/share")
  tab.click("Download the diary")
  saved = tab.stored(:unsent, "street")
  tab.click("Summary")
  tab.click(tick)

  tab.click("Episode 2")
  expect tab.address() == "/nights/2027-02-09" and reporters(tab) == ["Ana", "Bo"]
  tab.back()
  expect reporters(tab) == ["Neighbor 2", "Neighbor 2", "Neighbor 3"]

  tab.click("Entries")
  tab.type(css("input[type=search]"), "Feb 10")
  expect tab.is_visible("Ana") and tab.is_visible("Bo")
  tab.click("Share")
  tab.click("Download the diary")
  expect tab.downloads()[1] == tab.downloads()[0] and tab.stored(:unsent, "street") == saved
}

test "whatever the diary and the dates, the tick changes the names and nothing else" {
  var rng = random.new(u64(each(0..12)))
  yard = changing_yard(edit rng).narrowed(edit rng)
  dates = yard.some_dates(edit rng)
  street = Street {
    ..street_of(yard.entries),
    quiet_hours: yard.quiet_hours,
    promises: [yard.promise, Promise { ..yard.promise, goal: :stop }],
  }

  tab = open_street(
    street,
    "/summary?from={clock.evening_of(dates.first)}&to={clock.evening_of(dates.last)}",
  )
  unnamed = css(
    ".document > :not(.introduction, .episode), .episode :is(header, .facts, blockquote, .entered)"
  )
  (findings, names) = (tab.texts(unnamed), reporters(tab))
  tab.click(tick)
  expect tab.texts(unnamed) == findings

  numbers = reporters(tab)
  page = tab.texts(css(".document"))[0]
  expect numbers.size == names.size and has_word(page, "Neighbor")
  for i, name in names {
    expect not has_word(page, name) and names.find(name) == numbers.find(numbers[i])
    expect key(tab).has("{numbers[i]}: {name}")
  }
}
