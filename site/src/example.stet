// A made-up street to look around before starting a diary. It always ends at last night.
import random
import ./rules/clock
import ./rules/cover { Cover, usual_cover }
import ./rules/diary { Diary, Entry, Kind }
import ./rules/promise { Promise }
import ./rules/street { Street }

const nights_before = 35
const nights_since = 28
const nights_since_second = 21

// Something that the yard does every week. `start` is in minutes after noon, and
// `minutes_since` is how long it has lasted since the promise.
data Habit {
  weekday: Int,
  start: Int,
  minutes: Int,
  kind: Kind,
  minutes_since: Int,
  remarks: List<Text>,
}

const habits: List<Habit> = [
  Habit {
    weekday: 1,
    start: 990,
    minutes: 38,
    kind: :cooling,
    minutes_since: 44,
    remarks: [
      "Chiller truck parked under our window with the compressor going.",
      "That drone again. You feel it through the bed frame.",
      "woke the baby. AGAIN.",
      "White truck waiting for the gate to open, unit running the whole time.",
      "Could hear it with earplugs in.",
    ],
  },
  Habit {
    weekday: 3,
    start: 680,
    minutes: 26,
    kind: :forklift,
    minutes_since: 0,
    remarks: [
      "Metal cages rolled across the yard, one after another.",
      "Like shopping carts falling down a staircase.",
      "Forklift going back and forth. Gave up and went to the sofa.",
      "I have an exam tomorrow!!",
    ],
  },
  Habit {
    weekday: 4,
    start: 1070,
    minutes: 14,
    kind: :alarm,
    minutes_since: 26,
    remarks: [
      "Beep beep beep, all the way down the lane.",
      "Took him four tries to back into the bay.",
      "It's Saturday. It isn't even light.",
    ],
  },
]

const one_offs: List<(Kind, Text)> = [
  (:banging, "Tail lift dropped onto the concrete. Thought it was a crash."),
  (:voices, "Two drivers shouting across the yard, radio on."),
  (:engine, "Truck idling at the gate."),
]

const neighbors: List<Text> = ["Marisol", "Dev", "Mrs. Okafor"]

pub fn example_street(last_night: Int) -> Street {
  var diary = Diary()
  for age in 0..nights_before + nights_since {
    for entry in entries_on(last_night - age, age) { diary.add(entry) }
  }

  halving = Promise {
    first_night: clock.evening_of(last_night - nights_since + 1),
    goal: :half,
    words: "We're rescheduling our deliveries, and you can expect night-time noise to be cut in half.",
  }

  // This one is kept, though the street is hardly quieter for it.
  no_cages = Promise {
    first_night: clock.evening_of(last_night - nights_since_second + 1),
    goal: :stop,
    words: "The forklift and the cages won't be used at night again.",
    cover: Cover { ..usual_cover, kinds: [:forklift] },
  }

  Street {
    name: "Tanner's Lane",
    quiet_hours: clock.usual_quiet_hours,
    promises: [halving, no_cages],
    diary,
  }
}

fn entries_on(night: Int, age: Int) -> List<Entry> {
  // Everyone was away for a few days, and on some nights Dev alone was in, after a late shift.
  if age is 5 | 16 | 17 | 41 | 42 | 43 { return [] }
  if age is 10 | 30 | 52 { return [entry(night, "Dev", 870, 330)] }

  var rng = random.new(u64(age))
  var entries = neighbors.map(name => {
    start = 360 + 30 * rng.below(7)
    entry(night, name, start, 1200 - start)
  })

  for habit in habits {
    minutes = if age < nights_since { habit.minutes_since } else { habit.minutes }
    if habit.weekday == clock.weekday_of(night) and minutes > 0 {
      entries.append(reports_of(Habit { ..habit, minutes }, night, edit rng))
    }
  }

  if age % 11 == 2 {
    (kind, words) = one_offs[age % one_offs.size]
    report = entry(night, neighbors[age % neighbors.size], 520 + rng.below(300), 4 + rng.below(8))
    entries.push(Entry { ..report, noise: kind, words })
  }

  entries
}

// Two or three neighbors hear the same thing, and each remembers the times a little differently.
fn reports_of(habit: Habit, night: Int, edit rng: random.Rng) -> List<Entry> {
  start = habit.start + rng.below(12)
  first = rng.below(12)
  List.filled_by(2 + rng.below(2), n => {
    neighbor = neighbors[(first + n) % neighbors.size]
    report = entry(
      night,
      neighbor,
      start + n * habit.minutes / 4,
      habit.minutes - rng.below(habit.minutes / 2),
    )
    Entry { ..report, noise: habit.kind, words: habit.remarks[(first + n) % habit.remarks.size] }
  })
}

fn entry(night: Int, neighbor: Str, after_noon: Int, minutes: Int) -> Entry {
  start = clock.whole_night(night).start + after_noon
  end = start + minutes
  Entry { id: "{neighbor} {start} {end}", neighbor, start, end, noise: none, entered: end }
}
