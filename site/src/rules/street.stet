// All that the neighbors keep and pass around: their entries, and what those are measured against.
import json { Json }
import ./clock { Hours }
import ./diary { Diary, Entry }
import ./swapping { is_merge }
import ./promise { Promise }

// `name` is empty until someone gives one. The promises are in the order they were recorded.
pub data Street { name: Text, quiet_hours: Hours, promises: List<Promise>, diary: Diary }

pub Street is Json {
  is_saved = true
  version = 2

  fn upgrade(take old: StreetV1) -> Street {
    promises: List<Promise> = if old.promise is some(promise) { [promise] } else { [] }
    Street { name: old.name, quiet_hours: old.quiet_hours, promises, diary: old.diary }
  }
}

// A diary used to have one promise at most. That named no cover, so it's read with the usual one.
data StreetV1 { name: Text, quiet_hours: Hours, promise: Promise?, diary: Diary }
pub StreetV1 is Json

pub fn Street.blank() -> Street {
  Street { name: "", quiet_hours: clock.usual_quiet_hours, promises: [], diary: Diary() }
}

pub fn Street.is_blank(self) -> Bool {
  @name.is_empty() and @promises.is_empty() and @diary.entries.size == 0
}

// A promise, and where it is among the street's.
pub data Recorded { key at: Int, promise: Promise }

// By first night, and then as they were recorded.
pub fn Street.promises_in_order(self) -> List<Recorded> {
  claim result.size == @promises.size
  claim every one in result { @promises.get(one.at) == one.promise }
  claim every later in 1..result.size {
    spec (one, next) = (result[later - 1], result[later])
    spec (night, next_night) =
      (one.promise.first_night.day_number(), next.promise.first_night.day_number())
    night < next_night or (night == next_night and one.at < next.at)
  }

  List
    .filled_by(@promises.size, at => Recorded { at, promise: @promises[at] })
    .sorted_by(one => (one.promise.first_night.day_number(), one.at))
}

// Another tab may have moved the promise since it was shown, or changed or removed it.
fn Street.find(self, shown: Recorded) -> Int? {
  if @promises.get(shown.at) == shown.promise { shown.at } else { @promises.find(shown.promise) }
}

// Puts a promise in place of the one that was shown. If there's no such one, it's added.
pub fn Street.record(edit self, promise: Promise, shown: Recorded?) {
  claim @promises.has(promise) and @promises.size >= (old @promises).size
  claim every at, other in old @promises { @promises[at] == other or other == shown?.promise }

  if shown is some(one) and @find(one) is some(at) {
    @promises[at] = promise
  } else {
    @promises.push(promise)
  }
}

pub fn Street.remove(edit self, shown: Recorded) {
  claim @promises.size == (old @promises).size - Int((old @promises).has(shown.promise))
  claim every other in old @promises { @promises.has(other) or other == shown.promise }

  if @find(shown) is some(at) { _ = @promises.remove(at) }
}

// What a neighbor's copy would change, so that it can be looked over first.
pub data News {
  added: List<Entry>,

  // Those of our entries that it would withdraw or restore, with the earliest first.
  withdrawn: List<Entry>,
  restored: List<Entry>,

  // How many of our entries say something else in their copy.
  altered: Int,
}

pub fn Street.news_in(self, theirs: Street) -> News {
  // It warns of each entry that the merge would withdraw, restore or keep in our own words.
  spec overruled = @diary.entries.values().filter(
    entry => theirs.diary.is_withdrawn(entry.id) != @diary.is_withdrawn(entry.id)
      and theirs.diary.turns_of(entry.id) > @diary.turns_of(entry.id)
  )
  claim is_permutation(
    result.withdrawn,
    overruled.filter(entry => not @diary.is_withdrawn(entry.id)),
  )
  claim is_permutation(result.restored, overruled.filter(entry => @diary.is_withdrawn(entry.id)))
  claim result.altered == theirs.diary.entries.count(
    (id, entry) => @diary.entries.has(id) and @diary.entries.get(id) != entry
  )

  var merged = copy @diary
  merged.merge(theirs.diary)
  altered = theirs.diary.entries.count((id, entry) => merged.entries.get(id) != entry)
  prove altered == theirs.diary.entries.count(
    (id, entry) => @diary.entries.has(id) and @diary.entries.get(id) != entry
  )
  changed = @diary.entries.values()
    .filter(entry => merged.is_withdrawn(entry.id) != @diary.is_withdrawn(entry.id))
  News {
    added: theirs.diary.entries.values().filter(entry => not @diary.entries.has(entry.id)),
    withdrawn: in_order(changed.filter(entry => not @diary.is_withdrawn(entry.id))),
    restored: in_order(changed.filter(entry => @diary.is_withdrawn(entry.id))),
    altered,
  }
}

fn in_order(entries: [Entry]) -> List<Entry> { entries.sorted_by(entry => entry.start) }

// Those of their promises that differ from each of ours in some detail, once each.
pub fn Street.promises_new_in(self, theirs: Street) -> List<Promise> {
  claim every promise: Promise {
    result.has(promise) == (theirs.promises.has(promise) and not @promises.has(promise))
  }

  claim every later in 0..result.size {
    every earlier in 0..later { result[earlier] != result[later] }
  }

  var found = List<Promise>()
  for promise in theirs.promises.sorted_by(one => one.first_night.day_number()) {
    if not (@promises.has(promise) or found.has(promise)) { found.push(promise) }
  }

  found
}

// The quiet hours change every figure, and a promise is something to hold the yard to, so theirs
// are only taken if that's chosen.
pub data Choices { takes_hours: Bool, promises: List<Promise> }

pub fn Street.take_in(edit self, theirs: Street, choices: Choices) {
  claim every id, kept in old @diary.entries { @diary.entries.get(id) == kept }
  claim is_merge(@diary, old @diary, theirs.diary)
  claim @quiet_hours == if choices.takes_hours { theirs.quiet_hours } else { old @quiet_hours }

  // Our promises stay as they are, where they are. Just those of theirs that were chosen are added.
  claim (old @promises).is_prefix_of(@promises)
  claim every promise: Promise {
    @promises.has(promise)
      == ((old @promises).has(promise)
        or (theirs.promises.has(promise) and choices.promises.has(promise)))
  }

  chosen = @promises_new_in(theirs).filter(promise => choices.promises.has(promise))
  @diary.merge(theirs.diary)
  if @name.is_empty() { @name = theirs.name }
  if choices.takes_hours { @quiet_hours = theirs.quiet_hours }
  @promises.append(chosen)
}
