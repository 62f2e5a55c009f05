// A small street whose figures can be worked out by hand. A page test begins at 9 am on Monday,
// March 1, 2027, so this has the four weeks of February.
import ./rules/promise { Promise }
import ./rules/samples { at, date, home, report, street_of }
import ./rules/street { Street }

pub const odd_wording = "  <b>AWFUL</b>   din,\nagain & again "

pub fn mill_lane() -> Street {
  withdrawn = report("Bo", at("2027-02-23 23:00"), 50, "Wrong yard")
  var street = street_of([
    report("Ana", at("2027-02-03 05:00"), 30, odd_wording),
    report("Bo", at("2027-02-03 05:10"), 30, "Beeping", kind: :alarm),
    report("Ana", at("2027-02-10 05:05"), 20, "Idling"),
    report("Bo", at("2027-02-11 21:50"), 25, "Cages", kind: :forklift),
    report("Ana", at("2027-02-17 05:00"), 10, "Shorter today"),
    report("Cy", at("2027-02-26 15:00"), 12, kind: :voices),
    withdrawn,
    home("Ana", at("2027-02-27 22:00"), 180),
  ])

  // Ana is home from 9 pm to 8 am, but for three Saturdays.
  for day in 1..=28 {
    if day is 6 | 20 | 27 { continue }
    street.diary.add(home("Ana", at("2027-02-{day.zero_pad(2)} 21:00"), 660))
  }

  street.diary.set_withdrawn(withdrawn.id, true)
  street.promises = [
    Promise { first_night: date("2027-02-15"), goal: :half, words: "We'll halve it." },
  ]

  street
}

// No Saturday since Mill Lane's promise counts, so it takes this for the promise to be kept.
pub fn mill_lane_with_a_saturday() -> Street {
  var street = mill_lane()
  street.diary.add(home("Bo", at("2027-02-28 01:00"), 360))
  street
}
