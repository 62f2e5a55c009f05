// Adds up averages without rounding, so that a tie is a tie. The common denominator of a few years
// of weekdays is too large for an Int.
import big { Integer }

pub data Average { minutes: Int, nights: Int } where minutes >= 0 and nights >= 1

// A sum of averages is the fraction `top_of / bottom_of`.
pub spec fn top_of(averages: [Average]) -> Int {
  claim result >= 0
  claim (result == 0) == every average in averages { average.minutes == 0 }

  last = averages.last() else return 0
  rest = averages[..averages.size - 1]
  top_of(rest) * last.nights + last.minutes * bottom_of(rest)
}

pub spec fn bottom_of(averages: [Average]) -> Int {
  claim result >= 1

  last = averages.last() else return 1
  bottom_of(averages[..averages.size - 1]) * last.nights
}

// Whether the sum of `part` is at most `percent` of the sum of `whole`.
pub spec fn is_within(part: [Average], percent: Int, whole: [Average]) -> Bool {
  top_of(part) * bottom_of(whole) * 100 <= top_of(whole) * bottom_of(part) * percent
}

// A number of minutes that needn't be whole.
pub type Total { pub readonly top: Integer, pub readonly bottom: Integer }
  claim @top.value() >= 0 and @bottom.value() >= 1

pub spec fn is_sum_of(total: Total, averages: [Average]) -> Bool {
  total.top.value() == top_of(averages) and total.bottom.value() == bottom_of(averages)
}

pub fn Total.of(averages: [Average]) -> Total {
  claim is_sum_of(result, averages)

  var top = Integer.from_int(0), bottom = Integer.from_int(1)
  for at, average in averages {
    invariant top.value() == top_of(averages[..at]) and bottom.value() == bottom_of(averages[..at])

    top = top.mul_int(average.nights).add(bottom.mul_int(average.minutes))
    bottom = bottom.mul_int(average.nights)
  }

  Total { top, bottom }
}

pub fn Total.is_zero(self) -> Bool { @top.is_zero() }

// Whether this is at most `percent` of `whole`.
pub fn Total.is_within(self, percent: Int, whole: Total) -> Bool {
  @top.mul(whole.bottom).mul_int(100).compare(whole.top.mul(@bottom).mul_int(percent)) <= 0
}

// It's rounded up, and is none if `whole` is zero.
pub fn Total.percent_of(self, whole: Total) -> Int? {
  spec dividend = @top.value() * whole.bottom.value() * 100
  spec divisor = whole.top.value() * @bottom.value()
  claim (result is none) == (whole.top.value() == 0)
  claim if result is some(percent) { (percent - 1) * divisor < dividend <= percent * divisor }

  percent = try @top.mul(whole.bottom).mul_int(100).div_rounded(whole.top.mul(@bottom), :ceiling)
  percent.to_int() else panic("a diary's percentages fit in an Int")
}

pub fn Total.nearest(self) -> Int {
  // It's within half a minute, and a half goes up.
  claim -@bottom.value() < 2 * (result * @bottom.value() - @top.value()) <= @bottom.value()

  @top.div_rounded(@bottom, :half_up)?.to_int() else panic("a total of Ints over a count")
}

pub fn Total.to_float(self) -> F64 {
  @top.divide_to_float(@bottom) else panic("a total of Ints over a count")
}

// Each average of `more` is over the same nights as that of `less`, and has at least its minutes.
pub spec fn adds_minutes(less: [Average], more: [Average]) -> Bool {
  less.size == more.size and every at in 0..less.size {
    less[at].nights == more[at].nights and less[at].minutes <= more[at].minutes
  }
}

// Adding minutes to a part can't bring it within a goal, and adding them to the whole can't put it
// outside.
pub proof fn more_minutes_keep_order(
  part: [Average],
  more_part: [Average],
  percent: Int,
  whole: [Average],
  more_whole: [Average],
) {
  require percent >= 0, adds_minutes(part, more_part), adds_minutes(whole, more_whole)
  claim if is_within(more_part, percent, whole) { is_within(part, percent, whole) }
  claim if is_within(part, percent, whole) { is_within(part, percent, more_whole) }

  // On each side, the fraction keeps its bottom and its top can only grow.
  more_minutes_add_up(part, more_part)
  more_minutes_add_up(whole, more_whole)
}

proof fn more_minutes_add_up(less: [Average], more: [Average]) {
  require adds_minutes(less, more)
  decreases less.size
  claim bottom_of(less) == bottom_of(more) and top_of(less) <= top_of(more)

  if less.size > 0 {
    spec last = less.size - 1
    more_minutes_add_up(less[..last], more[..last])
  }
}

// Whether `part` is at least four fifths of `whole`.
pub spec fn is_most_of(part: Average, whole: Average) -> Bool {
  part.minutes * whole.nights * 5 >= whole.minutes * part.nights * 4
}

// If no average has fallen by more than a fifth, their sum isn't down by a quarter, unless it's
// zero.
pub proof fn small_falls_make_no_cut(part: [Average], percent: Int, whole: [Average]) {
  require part.size == whole.size, every at in 0..part.size { is_most_of(part[at], whole[at]) }
  require 0 <= percent <= 75, is_within(part, percent, whole)
  claim every average in part { average.minutes == 0 }

  small_falls_add_up(part, whole)
}

proof fn small_falls_add_up(part: [Average], whole: [Average]) {
  require part.size == whole.size, every at in 0..part.size { is_most_of(part[at], whole[at]) }
  decreases part.size
  claim top_of(part) * bottom_of(whole) * 5 >= top_of(whole) * bottom_of(part) * 4

  if part.size > 0 {
    spec last = part.size - 1
    small_falls_add_up(part[..last], whole[..last])
    spec nights = part[last].nights * whole[last].nights
    spec bottoms = bottom_of(part[..last]) * bottom_of(whole[..last])
    prove top_of(part[..last]) * bottom_of(whole[..last]) * 5 * nights
      >= top_of(whole[..last]) * bottom_of(part[..last]) * 4 * nights
    prove part[last].minutes * whole[last].nights * 5 * bottoms
      >= whole[last].minutes * part[last].nights * 4 * bottoms
  }
}
