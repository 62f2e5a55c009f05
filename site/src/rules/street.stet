// All that the neighbors keep and pass around: their entries, and what those are measured against.
import json { Json }
import ./clock { Hours }
import ./diary { Diary, Entry }
import ./swapping { is_merge }
import ./promise { Promise }

// `name` is empty until someone gives one.
pub data Street { name: Text, quiet_hours: Hours, promise: Promise?, diary: Diary }
pub Street is Json

pub fn Street.blank() -> Street {
  Street { name: "", quiet_hours: clock.usual_quiet_hours, promise: none, diary: Diary() }
}

pub fn Street.is_blank(self) -> Bool {
  @name.is_empty() and @promise is none and @diary.entries.size == 0
}

// What a neighbor's copy would change, so that it can be looked over first.
pub data News {
  added: List<Entry>,

  // Those of our entries that it would withdraw or restore, with the earliest first.
  withdrawn: List<Entry>,
  restored: List<Entry>,

  // How many of our entries say something else in their copy.
  altered: Int,
}

pub fn Street.news_in(self, theirs: Street) -> News {
  // It warns of each entry that the merge would withdraw, restore or keep in our own words.
  spec overruled = @diary.entries.values().filter(
    entry => theirs.diary.is_withdrawn(entry.id) != @diary.is_withdrawn(entry.id)
      and theirs.diary.turns_of(entry.id) > @diary.turns_of(entry.id)
  )
  claim is_permutation(
    result.withdrawn,
    overruled.filter(entry => not @diary.is_withdrawn(entry.id)),
  )
  claim is_permutation(result.restored, overruled.filter(entry => @diary.is_withdrawn(entry.id)))
  claim result.altered == theirs.diary.entries.count(
    (id, entry) => @diary.entries.has(id) and @diary.entries.get(id) != entry
  )

  var merged = copy @diary
  merged.merge(theirs.diary)
  altered = theirs.diary.entries.count((id, entry) => merged.entries.get(id) != entry)
  prove altered == theirs.diary.entries.count(
    (id, entry) => @diary.entries.has(id) and @diary.entries.get(id) != entry
  )
  changed = @diary.entries.values()
    .filter(entry => merged.is_withdrawn(entry.id) != @diary.is_withdrawn(entry.id))
  News {
    added: theirs.diary.entries.values().filter(entry => not @diary.entries.has(entry.id)),
    withdrawn: in_order(changed.filter(entry => not @diary.is_withdrawn(entry.id))),
    restored: in_order(changed.filter(entry => @diary.is_withdrawn(entry.id))),
    altered,
  }
}

fn in_order(entries: [Entry]) -> List<Entry> { entries.sorted_by(entry => entry.start) }

// The quiet hours and the promise change every figure, so theirs are only taken if that's chosen.
pub data Choices { takes_hours: Bool, takes_promise: Bool }

pub fn Street.take_in(edit self, theirs: Street, choices: Choices) {
  claim every id, kept in old @diary.entries { @diary.entries.get(id) == kept }
  claim is_merge(@diary, old @diary, theirs.diary)
  claim @quiet_hours == if choices.takes_hours { theirs.quiet_hours } else { old @quiet_hours }
  claim @promise
    == if choices.takes_promise and theirs.promise is not none {
      theirs.promise
    } else {
      old @promise
    }

  @diary.merge(theirs.diary)
  if @name.is_empty() { @name = theirs.name }
  if choices.takes_hours { @quiet_hours = theirs.quiet_hours }
  if choices.takes_promise and theirs.promise is not none { @promise = theirs.promise }
}
