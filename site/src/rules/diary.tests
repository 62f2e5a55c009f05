import ./samples { at, report }

const late = at("2026-03-02 23:00")

fn diary_of(entries: [Entry]) -> Diary {
  var diary = Diary()
  for entry in entries { diary.add(entry) }
  diary
}

test "a withdrawn entry stays on record, and counts again once it's restored" {
  entry = report("Ana", late, 5)
  var diary = diary_of([entry])
  diary.set_withdrawn(entry.id, true)
  diary.set_withdrawn(entry.id, true)
  expect diary.counted(late + 60).is_empty() and diary.entries.size == 1
  diary.set_withdrawn(entry.id, false)
  expect diary.counted(late + 60) == [entry]
}

test "an entry isn't counted until it has happened" {
  diary = diary_of([report("Ana", late, 5)])
  expect diary.counted(late + 3).is_empty()
  expect diary.counted(late + 4).size == 1
}

test "a neighbor's copy can't reword a report" {
  var ours = diary_of([report("Ana", late, 5, "Very loud")])
  ours.merge(diary_of([report("Ana", late, 5, "Barely there"), report("Bo", late, 2, "Beeps")]))
  expect ours.counted(late + 60).map(entry => entry.words) == ["Very loud", "Beeps"]
}

test "an old copy doesn't undo a withdrawal, or a restoring" {
  entry = report("Ana", late, 5)
  var ours = diary_of([entry])
  first_copy = copy ours
  ours.set_withdrawn(entry.id, true)
  second_copy = copy ours
  ours.merge(first_copy)
  expect ours.is_withdrawn(entry.id)
  ours.set_withdrawn(entry.id, false)
  ours.merge(second_copy)
  expect not ours.is_withdrawn(entry.id)
}

type Step = add | withdraw | restore | take_in

test "two neighbors who swap copies end up with the same diary" (steps: List<(Bool, Step, u8)>) {
  var copies = [Diary(), Diary()]
  for (is_second, step, number) in steps {
    entry = report("Ana", late + number % 4, 5)
    other = copy copies[Int(not is_second)]
    edit mine = copies[Int(is_second)]
    match step {
      :add => mine.add(entry)
      :withdraw => mine.set_withdrawn(entry.id, true)
      :restore => mine.set_withdrawn(entry.id, false)
      :take_in => mine.merge(other)
    }
  }

  var first = copy copies[0], second = copy copies[1]
  first.merge(copies[1])
  second.merge(copies[0])
  expect first == second
}

test "any wording survives being saved" (words: Text) {
  diary = diary_of([report("Ana", late, 5, words)])
  expect json.try_decode<Diary>(json.encode(diary)) == diary
}

test "three neighbors agree, whatever they did and in whichever order they pass files on" (
  steps: List<(u8, Step, u8)>,
) {
  var copies = [Diary(), Diary(), Diary()], files: List<Diary> = [Diary()]
  for (who, step, number) in steps {
    entry = report("Ana", late + number % 3, 5)
    edit mine = copies[who % 3]
    match step {
      :add => mine.add(entry)
      :withdraw => mine.set_withdrawn(entry.id, true)
      :restore => mine.set_withdrawn(entry.id, false)
      :take_in => mine.merge(files[Int(number) % files.size])
    }

    files.push(json.decode<Diary>(json.encode(mine)))
  }

  // A file goes along the street and back, and then someone opens an old one.
  for (to, from) in [(1, 0), (2, 1), (1, 2), (0, 1)] {
    file = copy copies[from]
    copies[to].merge(file)
  }

  copies[1].merge(files[files.size / 2])
  expect copies[0] == copies[1] and copies[1] == copies[2]
}

test "an entry can be restored even if a file was edited to use up its turns" {
  entry = report("Ana", late, 5)
  var ours = diary_of([entry])
  ours.merge(Diary { turns: Map.of([entry], one => (one.id, u32.max_value())) })
  expect ours.is_withdrawn(entry.id)
  ours.set_withdrawn(entry.id, false)
  expect ours.counted(late + 60) == [entry]
}
