// The numbers that stand in for neighbors' names, in a summary that hides them.
import extra/text_order { sort_key }
import ./diary { Entry }
import ./names { name_key }

// `name` is the first spelling that was entered, and `since` is when their earliest entry starts.
data Neighbor { name: Text, name_key: Text, sort_key: Text, since: Int }

// `names` has Neighbor 1's first. `numbers` is by name key, so that any spelling finds its number.
pub type Numbering { pub readonly names: List<Text>, numbers: Map<Text, Int> }
  // The key is true: each name in it has the number of its place, and there are no other numbers.
  claim every at, name in @names { @numbers.get(name_key(name)) == at + 1 }
  claim every key, number in @numbers {
    1 <= number <= @names.size and name_key(@names[number - 1]) == key
  }

pub fn Numbering.of(entries: [Entry]) -> Numbering {
  // Just those who have an entry get a number, and the key spells each name as some entry does.
  claim every entry in entries { result.number_of(entry.neighbor) is not none }
  claim every name in result.names {
    any entry in entries { entry.neighbor == name }
  }

  // They're numbered by their earliest entries, and then alphabetically.
  claim every later in 0..result.names.size {
    every earlier in 0..later {
      comes_before(result.names[earlier], result.names[later], entries)
    }
  }

  var names = List<Text>(), numbers = Map<Text, Int>()
  in_order = neighbors_in_order(entries)
  for done, neighbor in in_order {
    invariant names.size == done
    invariant every at in 0..done {
      names[at] == in_order[at].name and numbers.get(in_order[at].name_key) == at + 1
    }

    invariant every key, number in numbers {
      1 <= number <= done and in_order[number - 1].name_key == key
    }

    names.push(neighbor.name)
    numbers[neighbor.name_key] = names.size
  }

  prove every later in 0..names.size {
    every earlier in 0..later { comes_before(names[earlier], names[later], entries) }
  } by {
    rank_gives_the_order(in_order[earlier], in_order[later], entries)
  }

  Numbering { names, numbers }
}

pub fn Numbering.number_of(self, name: Str) -> Int? { @numbers.get(name_key(name)) }

// One neighbor has an entry that starts before all of the next's. Or else it starts with their
// earliest, and the two are in alphabetical order.
spec fn comes_before(one: Str, next: Str, entries: [Entry]) -> Bool {
  is_alphabetical = sort_key(name_key(one)) <= sort_key(name_key(next))
  any first in entries {
    name_key(first.neighbor) == name_key(one) and every other in entries {
      if name_key(other.neighbor) == name_key(next) {
        first.start < other.start or (first.start == other.start and is_alphabetical)
      }
    }
  }
}

// Nobody is counted as two witnesses, and nobody's report is put down to someone else.
pub proof fn each_has_a_number_of_their_own(entries: [Entry], one: Entry, other: Entry) {
  require entries.has(one), entries.has(other)

  spec numbering = Numbering.of(entries)
  claim numbering.number_of(one.neighbor) is not none
  claim (numbering.number_of(one.neighbor) == numbering.number_of(other.neighbor))
    == (name_key(one.neighbor) == name_key(other.neighbor))
}

// The name is one that they wrote, the keys are that name's, and `since` is the start of one of
// their entries.
spec fn Neighbor.is_from(self, entries: [Entry]) -> Bool {
  name_key(@name) == @name_key
    and sort_key(@name_key) == @sort_key
    and (any entry in entries { entry.neighbor == @name })
    and any entry in entries {
      name_key(entry.neighbor) == @name_key and entry.start == @since
    }
}

fn neighbors_in_order(entries: [Entry]) -> List<Neighbor> {
  claim every neighbor in result { neighbor.is_from(entries) }
  claim every entry in entries {
    any neighbor in result { neighbor.name_key == name_key(entry.neighbor) }
  }

  claim every neighbor in result {
    every entry in entries {
      name_key(entry.neighbor) != neighbor.name_key or neighbor.since <= entry.start
    }
  }

  claim every later in 0..result.size {
    every earlier in 0..later {
      spec (one, next) = (result[earlier], result[later])
      one.name_key != next.name_key
        and (one.since < next.since or (one.since == next.since and one.sort_key <= next.sort_key))
    }
  }

  var found = Map<Text, Neighbor>()
  for done, entry in entries {
    invariant every key, neighbor in found {
      neighbor.name_key == key and neighbor.is_from(entries)
    }

    invariant every seen in entries[..done] {
      found.get(name_key(seen.neighbor)) is some(neighbor) and neighbor.since <= seen.start
    }

    key = name_key(entry.neighbor)
    if edit found.get(key) is some(neighbor) {
      neighbor.since = min(neighbor.since, entry.start)
    } else {
      found[key] = Neighbor {
        name: entry.neighbor,
        name_key: key,
        sort_key: sort_key(key),
        since: entry.start,
      }
    }
  }

  found.values().sorted_by(rank)
}

// The alphabet ignores accents, so it takes the key itself to put Zoe before Zoë in every copy of
// the diary.
fn rank(neighbor: Neighbor) -> (Int, Text, Text) {
  (neighbor.since, neighbor.sort_key, neighbor.name_key)
}

proof fn rank_gives_the_order(one: Neighbor, next: Neighbor, entries: [Entry]) {
  require one.is_from(entries), next.is_from(entries)
  require one.since < next.since or (one.since == next.since and one.sort_key <= next.sort_key)
  require every entry in entries {
    name_key(entry.neighbor) != next.name_key or next.since <= entry.start
  }

  claim comes_before(one.name, next.name, entries)
}
