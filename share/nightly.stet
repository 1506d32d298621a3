// What each night of a share came to, for the calendar that explains it.
import ./calendar { Calendar }
import ./rounding { divide }
import ./split { Charge }

// The costs are in cents, and are rounded so that they add up to the share.
pub fn costs(charge: Charge, calendar: Calendar) -> List<Int> {
  require calendar.lived() > 0
  require if charge is :by_nights(_, usage) and usage > 0 { calendar.slept() > 0 }
  claim result.size == calendar.nights.size and result.sum() == charge.total()

  lived = calendar.nights.map(night => if night is none { 0 } else { 1 })
  match charge {
    :even(total) => divide(total, lived)
    :by_nights(fixed, 0) => divide(fixed, lived)
    :by_nights(fixed, usage) => {
      slept = calendar.nights.map(night => night?.sleepers() else 0)
      add_pairs(divide(fixed, lived), divide(usage, slept))
    }
  }
}

fn add_pairs(left: [Int], right: [Int]) -> List<Int> {
  require left.size == right.size
  claim result.size == left.size and result.sum() == left.sum() + right.sum()

  var sums = List<Int>()
  for i in 0..left.size {
    invariant sums.size == i and sums.sum() == left[..i].sum() + right[..i].sum()

    sums.push(left[i] + right[i])
  }

  sums
}
