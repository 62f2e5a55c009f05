import random
import ./samples { at, home, report }

const evening = at("2027-02-01 22:00")

test "neighbors are numbered by their earliest entries, whenever those were entered" {
  numbering = Numbering.of([
    report("Ana", evening + 20, 5),
    report("Bo", evening + 30, 5),
    home("Cy", evening + 10, 540),
    report("bo ", evening, 600),
  ])
  expect numbering.names == ["Bo", "Cy", "Ana"]
  expect ["Ana", "Bo", " BO", "Cy", "Di"].map(name => numbering.number_of(name))
    == [some(3), some(1), some(1), some(2), none]
}

test "a tie is broken alphabetically, whatever the case and the order of entry" (seed: u64) {
  names: List<Text> = ["abe", "Cy", "Émile", "eve", "Flat 2", "flat 10", "zoe", "Zoë"]
  var rng = random.new(seed), entries = names.map(name => home(name, evening, 540))
  rng.shuffle(edit entries)
  expect Numbering.of(entries).names == names
}

test "an empty diary has no numbers" {
  expect Numbering.of([]).names.is_empty() and Numbering.of([]).number_of("Ana") is none
}

// Each neighbor's spellings, in alphabetical order. The last is typed with a separate accent.
const spellings: List<List<Text>> = [
  ["abe", "ABE"],
  ["Bo", "bo "],
  ["cy", "Cy"],
  ["Dee", " dee"],
  ["Émile", "e\u{301}mile"],
]

data Written {
  who: Int where 0 <= it < 5,
  spelling: Int where 0 <= it < 2,
  hour: Int where 0 <= it < 4,
}

test "the numbers are those of a roll call, hour by hour" (written: List<Written>) {
  var order = List<Int>()
  for hour in 0..4 {
    for who in 0..5 {
      has_entry = written.any(one => one.who == who and one.hour == hour)
      if has_entry and not order.has(who) { order.push(who) }
    }
  }

  numbering = Numbering.of(
    written.map(one => home(spellings[one.who][one.spelling], evening + one.hour * 60, 30))
  )
  expect numbering.names.size == order.size
  for at, who in order { expect spellings[who].has(numbering.names[at]) }
  for who, names in spellings {
    for name in names {
      expect numbering.number_of(name) == order.find(who).map(at => at + 1)
    }
  }
}
