import ./rules/cover { Covered }
import ./rules/patterns
import ./rules/samples { night }
import ./rules/survey { Dates, Survey }

test "the example tells the same story on whichever weekday it's opened" {
  last = night("2026-03-02") + each(0..7)
  street = example_street(last)
  entries = street.diary.entries.values()
  found = Survey.of(entries, street.quiet_hours, Dates { first: last - 62, last }, last)
  now = clock.whole_night(last).end
  verdicts = street.promises.map(promised => {
    covered = Covered.of(entries, promised.cover, street.quiet_hours, found.dates, now)
    promise.compare(covered, found.dates, promised).verdict
  })

  expect verdicts == [:broken, :kept]
  expect patterns.patterns_in(found.nights).map(slot => slot.weekday).sorted() == [1, 3, 4]
}
