// The numbers that stand in for neighbors' names, in a summary that hides them.
import unicode { name_key }
import extra/text_order
import ./diary { Entry }

// `name` is the first spelling that was entered, and `since` is when their earliest entry starts.
data Neighbor { name_key: Text, name: Text, since: Int }

// `names` has Neighbor 1's first. `numbers` is by name key, so that any spelling finds its number.
pub type Numbering { pub readonly names: List<Text>, numbers: Map<Text, Int> }

pub fn Numbering.of(entries: [Entry]) -> Numbering {
  var names = List<Text>(), numbers = Map<Text, Int>()
  for neighbor in neighbors_of(entries).sorted_by(rank) {
    names.push(neighbor.name)
    numbers[neighbor.name_key] = names.size
  }

  Numbering { names, numbers }
}

pub fn Numbering.number_of(self, name: Str) -> Int? { @numbers.get(name_key(name)) }

fn neighbors_of(entries: [Entry]) -> List<Neighbor> {
  var found = Map<Text, Neighbor>()
  for entry in entries {
    key = name_key(entry.neighbor)
    edit neighbor =
      found.get_or_insert(key, Neighbor { name_key: key, name: entry.neighbor, since: entry.start })
    neighbor.since = min(neighbor.since, entry.start)
  }

  found.values()
}

// The alphabet ignores accents, so it takes the key itself to put Zoe before Zoë in every copy of
// the diary.
fn rank(neighbor: Neighbor) -> (Int, Text, Text) {
  (neighbor.since, text_order.sort_key(neighbor.name_key), neighbor.name_key)
}
