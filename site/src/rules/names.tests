import ./samples { at, report }

const late = at("2026-03-02 23:00")

test "one neighbor isn't two witnesses" {
  entries = [report("Ana", late, 5), report("ANA", late, 6), report("Bo", late, 5)]
  expect neighbors_in(entries) == ["Ana", "Bo"]
}
