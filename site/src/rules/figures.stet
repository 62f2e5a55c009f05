// The large figures before and since a promise, in whole minutes of the noise that it covers.
import ./averages { Total }
import ./cover { Covered }
import ./promise { Comparison, Promise, compare }
import ./survey { Dates }

pub type Figure = in_a_week(minutes: Int) | unknown

fn weekly(total: Total?) -> Figure {
  if total is some(known) { :in_a_week(known.nearest()) } else { :unknown }
}

pub fn shown_before(found: Comparison) -> Figure { weekly(found.figure_before()) }

pub fn shown_since(found: Comparison) -> Figure { weekly(found.figure_since()) }

// A yard that broke a promise of no noise is never handed a 0 to quote.
pub proof fn a_breach_never_reads_as_zero(
  diary: Covered,
  dates: Dates,
  promised: Promise,
  found: Comparison,
  shown: Figure,
) {
  require identical(found, compare(diary, dates, promised)), shown == shown_since(found)

  claim if promised.goal == :stop and found.verdict == :broken {
    match shown {
      :in_a_week(minutes) => minutes > 0
      :unknown => true
    }
  }
}
