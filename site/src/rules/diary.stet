// The diary's entries. Once an entry is in, nothing can reword it or take it out. A mistake is
// withdrawn, which leaves it on record and stops it being counted.
import json { Json }
import ./clock
import ./timeline { Span }

pub table Kind | label: Str {
  engine       | "Engine running"
  alarm        | "Reversing alarm"
  banging      | "Banging or crashing"
  forklift     | "Forklift or cages"
  cooling      | "Refrigeration unit"
  voices       | "Shouting or radio"
  other        | "Other noise"
}

// Dates run from 2000 to 2099, so that a damaged file can't ask for a million nights.
pub type Minute = Int where 15_778_080 <= it <= 68_374_080

// A neighbor was listening for the whole of an entry. It's a report if it names a kind of noise,
// and otherwise it only says that they were home.
pub data Entry {
  key id: Text,
  neighbor: Text,
  start: Minute,
  end: Minute,
  noise: Kind?,
  words: Text = "",
  entered: Minute,
} where start < end <= start + clock.minutes_a_day

pub fn Entry.span(self) -> Span { Span { start: @start, end: @end } }

pub fn Entry.is_report(self) -> Bool { @noise is not none }

// The minute that's under way counts, so that a noise can be reported as it's heard.
pub fn has_happened(span: Span, now: Int) -> Bool { span.end <= now + 1 }

pub type Diary {
  pub readonly entries: Map<Text, Entry> = Map(),

  // How often each entry has been withdrawn or restored, so an odd number means withdrawn. When two
  // copies of a diary meet, the higher number has seen more of the story.
  turns: Map<Text, u32> = Map(),
}
  claim every id, entry in @entries { entry.id == id }
  // This covers any method that's added later too.
  claim every method {
    every id, kept in old @entries { @entries.get(id) == kept }
  }

pub Diary is Json

pub fn Diary.new() -> Diary { Diary {} }

pub fn Diary.turns_of(self, id: Str) -> u32 { @turns.get(id) else 0 }

pub fn Diary.is_withdrawn(self, id: Str) -> Bool { @turns_of(id) % 2 == 1 }

// Does nothing if there's already an entry with this id.
pub fn Diary.add(edit self, entry: Entry) {
  claim every id, kept in old @entries { @entries.get(id) == kept }
  claim (old @entries).has(entry.id) or @entries.get(entry.id) == entry
  claim every id, _ in @entries { id == entry.id or (old @entries).has(id) }
  claim identical(@turns, old @turns)

  if not @entries.has(entry.id) { @entries[entry.id] = entry }
}

pub fn Diary.set_withdrawn(edit self, id: Str, is_withdrawn: Bool) {
  claim identical(@entries, old @entries)
  claim @is_withdrawn(id) == is_withdrawn
  claim every other: Text { other == id or @turns_of(other) == old @turns_of(other) }

  // A change is the next turn. Only a file that was edited by hand can have used up the turns, and
  // then they start again, so that the entry can still be restored.
  claim @turns_of(id)
    == (old @turns_of(id) + Int(old @is_withdrawn(id) != is_withdrawn)) % 0x1_0000_0000

  if @is_withdrawn(id) != is_withdrawn { @turns[id] = @turns_of(id) +% 1 }
}

// Takes in a neighbor's copy. Where the two disagree about what an entry says, ours stands.
pub fn Diary.merge(edit self, theirs: Diary) {
  claim every id, kept in old @entries { @entries.get(id) == kept }
  claim every id, entry in theirs.entries { (old @entries).has(id) or @entries.get(id) == entry }
  claim every id, _ in @entries { (old @entries).has(id) or theirs.entries.has(id) }

  // Each entry is withdrawn or not as it is in the copy that has seen more of its story.
  claim every id: Text { @turns_of(id) == max(old @turns_of(id), theirs.turns_of(id)) }

  for id, entry in theirs.entries {
    if not @entries.has(id) { @entries[id] = entry }
  }

  for id, turns in theirs.turns {
    if turns > (@turns.get(id) else 0) { @turns[id] = turns }
  }
}

// The entries that the figures are worked out from.
pub fn Diary.counted(self, now: Int) -> List<Entry> {
  claim every entry in result {
    @entries.get(entry.id) == entry and not @is_withdrawn(entry.id) and entry.end <= now + 1
  }

  claim every id, entry in @entries {
    @is_withdrawn(id) or entry.end > now + 1 or result.has(entry)
  }

  // None is there twice.
  claim result.size == @entries.count((id, entry) => not @is_withdrawn(id) and entry.end <= now + 1)

  @entries.values().filter(entry => not @is_withdrawn(entry.id) and has_happened(entry.span(), now))
}
