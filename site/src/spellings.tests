// One neighbor is one witness, however their name was typed.
import json
import random
import test_tabs { css, role }
import unicode
import ./page_steps { open_street, saved_street }
import ./rules/samples { at, report, street_of }
import ./rules/street { Street }

with test_tabs

fn three_mornings() -> Street {
  street_of([
    report("Pat O'Neil", at("2027-02-03 05:00"), 60),
    report("Pat O’Neil", at("2027-02-03 05:00"), 60),
    report("Ana Lee", at("2027-02-10 05:00"), 60),
    report("Ana  Lee", at("2027-02-10 05:00"), 60),
    report("Ana Lee", at("2027-02-17 05:00"), 60),
    report("AnaLee", at("2027-02-17 05:00"), 60),
  ])
}

test "a curly apostrophe or a doubled space makes no second witness, but a missing space does" {
  tab = open_street(three_mornings(), "/summary?hide_names=true")
  expect tab.texts(css(".facts")).map(text => text.cut_text("heard by ").1?.cut('.').0 else "")
    == ["1 neighbor", "1 neighbor", "2 neighbors"]
  expect tab.texts(css(".totals dd"))[..4]
    == ["3 h", "on 3 nights", "3", "from 6 reports, at any hour"]
  expect tab.texts(css(".key li"))
    == ["Neighbor 1: Pat O'Neil", "Neighbor 2: Ana Lee", "Neighbor 3: AnaLee"]
  expect tab.texts(css(".avatar")) == ["1", "1", "2", "2", "2", "3"]

  tab.visit("/nights/2027-02-02")
  expect tab.texts(css(".lanes .name")) == ["Pat O'Neil"]
  expect tab.texts(css(".source b")) == ["Pat O'Neil", "Pat O’Neil"]

  tab.click("Share")
  tab.click("Download the diary")
  expect json.decode<Street>(tab.downloads()[0].text()) == three_mornings()
}

// Seven people, who differ in ways that aren't to be ignored.
const people: List<Text> = [
  "Pat O'Neil", "Pat ONeil", "PatO'Neil", "Pat O' Neil", "Pat O''Neil", "Pat O`Neil", "Pat-O'Neil",
]

// The same name, as some keyboard might give it.
fn retyped(name: Str, edit rng: random.Rng) -> Text {
  var typed = ""
  for c in name.chars {
    match c {
      '\'' => typed.add(["'", "‘", "’", "ʼ"][rng.below(4)])
      ' ' => for _ in 0..=rng.below(3) {
        typed.add([" ", "\u{a0}", "\u{202f}", "\u{2007}"][rng.below(4)])
      }
      else => typed.push_char(if rng.below(8) == 0 { unicode.upper_char(c) } else { c })
    }
  }

  typed
}

test "however their names are typed, each neighbor is counted, listed and numbered once" {
  var rng = random.new(u64(each(0..4)))
  count = 2 + rng.below(people.size - 1)

  // In one episode, they report in turn, three times over.
  reports = List.filled_by(count * 3, turn => {
    report(retyped(people[turn % count], edit rng), at("2027-02-03 05:00") + turn, 30)
  })

  tab = open_street(street_of(reports), "/summary?hide_names=true")
  expect tab.has_text(css(".facts"), "heard by {count} neighbors")
  expect tab.texts(css(".avatar")) == List.filled_by(count * 3, turn => "{turn % count + 1}")
  expect tab.count(css(".key li")) == count
  tab.visit("/summary")
  expect unicode.lower(tab.texts(css(".introduction"))[0]).split_text("neil").list().size
    == count + 1

  // Each lane has all three of its neighbor's reports, which make 30 minutes and two turns.
  tab.visit("/nights/2027-02-02")
  expect tab.count(css(".lanes .name")) == count
  for lane in 1..=count {
    style = tab.attribute(css(".lanes > :nth-child({lane * 2 + 2}) .is-noise"), "style") else ""
    expect style.ends_with("width: {(F64(30 + count * 2) / 14.4).round_to(2)}%;")
  }

  tab.click("Entries")
  expect tab.count(css("tbody tr")) == count * 3
  tab.click("Filter by Who")
  expect tab.count(role(:checkbox)) == count
}

test "any spelling of a name is offered the one that's in the diary, and is saved as it was typed" {
  tab = open_street(three_mornings(), "/")
  tab.click("I was home")
  for (typed, offered) in [("ana ", "Ana Lee"), ("Ana  L", "Ana Lee"), ("Pat Oʼ", "Pat O'Neil")] {
    tab.type("Your name", typed)
    expect (typed, tab.texts(role(:option))) == (typed, [offered])
  }

  tab.type("Your name", "Pat\u{a0} OʼNeil")
  tab.press("tab")
  tab.click("Add time at home")
  saved = saved_street(tab)
  expect saved.diary.entries.values().last()?.neighbor == "Pat\u{a0} OʼNeil"
}

test "Entries finds all of a neighbor's entries together, each with its own spelling" {
  tab = open_street(three_mornings(), "/entries")
  tab.type(css("input[type=search]"), "O’Neil")
  expect tab.texts(css("tbody td:nth-child(2)")).has("Pat O’Neil")
  tab.type(css("input[type=search]"), "")
  tab.click("Filter by Who")
  tab.click(css("label", showing: "Pat O'Neil"))
  expect tab.texts(css("tbody td:nth-child(2)")).sorted() == ["Pat O'Neil", "Pat O’Neil"]
}
