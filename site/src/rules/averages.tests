fn total(parts: [(Int, Int)]) -> Total {
  Total.of(parts.map(((minutes, nights)) => Average { minutes, nights }))
}

test "a tie is a tie, where floats would miss it" {
  (tenths, whole) = (total([(1, 10), (2, 10)]), total([(3, 5)]))
  expect tenths.is_within(50, whole) and not tenths.is_within(49, whole)
  expect tenths.percent_of(whole) == 50
}

test "minutes go to the nearest, and a percentage goes up" {
  expect [120, 121, 122, 123].map(minutes => total([(minutes, 4)]).nearest()) == [30, 30, 31, 31]
  expect total([(121, 4)]).percent_of(total([(60, 1)])) == 51
  expect total([(1, 1)]).percent_of(total([(0, 3)])) is none
  expect total([(121, 4)]).to_float() == 30.25
}

test "a century of weekdays with no common factor is still exact" {
  counts = [5147, 5153, 5167, 5171, 5179, 5189, 5197]
  whole = total(counts.map(nights => (1440 * nights - 2, nights)))
  half = counts.map(nights => (720 * nights - 1, nights))
  expect total(half).is_within(50, whole) and total(half).nearest() == 5040
  expect not total(half + [(1, 5209)]).is_within(50, whole)
}
