// What the neighbors can rely on as they pass copies of the diary around.
import ./diary { Diary }

// `merged` is what `ours` becomes when it takes in `theirs`. `Street.take_in` claims this.
pub spec fn is_merge(merged: Diary, ours: Diary, theirs: Diary) -> Bool {
  every id: Text {
    merged.entries.get(id)
        == (if ours.entries.has(id) { ours.entries.get(id) } else { theirs.entries.get(id) })
      and merged.turns_of(id) == max(ours.turns_of(id), theirs.turns_of(id))
  }
}

// A withdrawal survives a merge, and so does a restoring, whether we open their file or they open
// ours. Only a copy that has seen a later change to the entry can undo it.
pub proof fn a_change_survives(
  before: Diary,
  id: Str,
  is_withdrawn: Bool,
  theirs: Diary,
  merged: Diary,
) {
  require before.is_withdrawn(id) != is_withdrawn, theirs.turns_of(id) <= before.turns_of(id) + 1
  require is_withdrawn or before.turns_of(id) < u32.max_value()

  spec ours = after_setting(before, id, is_withdrawn)
  claim if is_merge(merged, ours, theirs) or is_merge(merged, theirs, ours) {
    merged.is_withdrawn(id) == is_withdrawn
  }
}

fn after_setting(take diary: Diary, id: Str, is_withdrawn: Bool) -> Diary {
  diary.set_withdrawn(id, is_withdrawn)
  diary
}

// A merge never withdraws an entry that both copies count, or restores one that both withdrew.
pub proof fn no_change_is_invented(ours: Diary, theirs: Diary, merged: Diary, id: Str) {
  require is_merge(merged, ours, theirs), ours.is_withdrawn(id) == theirs.is_withdrawn(id)
  claim merged.is_withdrawn(id) == ours.is_withdrawn(id)
}

// The first of `files` is a neighbor's own diary, and they open the rest in turn. `copies` has what
// their diary is after each.
spec fn opens_in_turn(files: [Diary], copies: [Diary]) -> Bool {
  copies.size == files.size
    and files.size > 0
    and identical(copies[0], files[0])
    and every at in 1..files.size { is_merge(copies[at], copies[at - 1], files[at]) }
}

spec fn are_among(files: [Diary], others: [Diary]) -> Bool {
  every file in files {
    any other in others { identical(file, other) }
  }
}

spec fn has_one_version(files: [Diary], id: Text) -> Bool {
  every one in files {
    every other in files {
      if one.entries.has(id) and other.entries.has(id) {
        one.entries.get(id) == other.entries.get(id)
      }
    }
  }
}

// Two neighbors who swap files, and open the same other ones, end up with the same diary. It makes
// no difference in what order they open them, or how often.
pub proof fn order_never_matters(
  our_files: [Diary],
  our_copies: [Diary],
  their_files: [Diary],
  their_copies: [Diary],
  id: Text,
) {
  require opens_in_turn(our_files, our_copies), opens_in_turn(their_files, their_copies)
  require are_among(our_files, their_files), are_among(their_files, our_files)

  spec ours = our_copies[our_files.size - 1]
  spec theirs = their_copies[their_files.size - 1]
  claim ours.turns_of(id) == theirs.turns_of(id)
    and ours.is_withdrawn(id) == theirs.is_withdrawn(id)
  claim ours.entries.has(id) == theirs.entries.has(id)

  // The entry itself can only differ if two of the files already had different versions of it.
  claim if has_one_version(our_files, id) { ours.entries.get(id) == theirs.entries.get(id) }

  opening_gathers(our_files, our_copies, id)
  opening_gathers(their_files, their_copies, id)
}

// The last copy has the highest turn of any file, and the entry if any had it.
proof fn opening_gathers(files: [Diary], copies: [Diary], id: Text) {
  require opens_in_turn(files, copies)
  decreases files.size

  spec merged = copies[files.size - 1]
  claim every file in files { file.turns_of(id) <= merged.turns_of(id) }
  claim any file in files { file.turns_of(id) == merged.turns_of(id) }
  claim merged.entries.has(id) == any file in files { file.entries.has(id) }
  claim any file in files { file.entries.get(id) == merged.entries.get(id) }

  if files.size > 1 {
    opening_gathers(files[..files.size - 1], copies[..files.size - 1], id)
  }
}
