// Who's who: when two spellings are one neighbor's name. Whatever counts, lists or numbers
// neighbors goes by this, and an entry keeps the spelling that was typed.
import unicode
import ./diary { Entry }

// Two names have one key if they differ only in capitals, in spaces at the ends, or in how an
// accent, an apostrophe or the gap between two words was typed.
pub fn name_key(name: Str) -> Text { with_plain_marks(unicode.name_key(name)) }

// Each neighbor's name as it's first spelled in these entries, by its key.
pub fn first_spellings(entries: [Entry]) -> Map<Text, Text> {
  var spellings = Set<Text>(), names = Map<Text, Text>()
  for entry in entries { spellings.add(entry.neighbor) }
  for name in spellings { _ = names.get_or_insert(name_key(name), name) }
  names
}

// The people who made these entries. "Ana" and "ana " are one neighbor, and not two witnesses.
pub fn neighbors_in(entries: [Entry]) -> List<Text> { first_spellings(entries).values() }

pub fn entries_by(neighbor: Str, entries: [Entry]) -> List<Entry> {
  key = name_key(neighbor)
  entries.filter(entry => name_key(entry.neighbor) == key)
}

// For a name that's still being typed, so a space at its end counts.
pub fn begins_with(name: Str, typed: Str) -> Bool {
  with_plain_marks(unicode.lower(name)).starts_with(with_plain_marks(unicode.lower(typed)))
}

// Each apostrophe becomes a straight one, and each run of spaces becomes one ordinary space.
fn with_plain_marks(text: Str) -> Text {
  var plain = "", is_after_space = false
  for c in text.chars {
    match c {
      '‘' | '’' | 'ʼ' => plain.add("'")
      _ if c.is_space() => if not is_after_space { plain.add(" ") }
      else => plain.push_char(c)
    }

    is_after_space = c.is_space()
  }

  plain
}

expect name_key(" Pat\u{a0} OʼNeil ") == "pat o'neil"
