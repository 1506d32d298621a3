// What each night of a share came to, for the calendar that explains it.
import ./calendar { Calendar }
import ./money { Cents }
import ./rounding { divide, is_in_proportion }
import ./split { Charge }

// The costs are in cents, and are rounded so that they add up to the share.
pub fn costs(charge: Charge, calendar: Calendar) -> List<Int> {
  require calendar.lived() > 0
  require if charge is :by_nights(_, usage) and usage > 0 { calendar.slept() > 0 }
  claim result.size == calendar.nights.size and result.sum() == charge.total()
  claim every cost in result { cost >= 0 }

  // A night outside the stay costs nothing.
  claim every i, night in calendar.nights {
    if night is none { result[i] == 0 }
  }

  // A night away with no guests costs its part of the fixed charge, and nothing for use.
  claim every i, night in calendar.nights {
    if night is some(lived) and ((lived.is_away and lived.guests == 0) or charge.for_use() == 0) {
      is_in_proportion(result[i], charge.for_living(), 1, calendar.lived())
    }
  }

  // Any other night costs that, and a part of the charge for use for each person who slept there.
  claim every i, night in calendar.nights {
    if night is some(lived) and charge.for_use() > 0 {
      any fixed_part in 0..=result[i] {
        is_in_proportion(fixed_part, charge.for_living(), 1, calendar.lived())
          and is_in_proportion(
            result[i] - fixed_part,
            charge.for_use(),
            lived.sleepers(),
            calendar.slept(),
          )
      }
    }
  }

  living = living_costs(charge.for_living(), calendar)
  using = use_costs(charge.for_use(), calendar)
  add_pairs(living, using)
}

fn living_costs(amount: Cents, calendar: Calendar) -> List<Int> {
  require calendar.lived() > 0
  claim result.size == calendar.nights.size and result.sum() == amount
  claim every i, cost in result {
    if calendar.nights[i] is none {
      cost == 0
    } else {
      cost >= 0 and is_in_proportion(cost, amount, 1, calendar.lived())
    }
  }

  divide(amount, calendar.nights.map(night => if night is none { 0 } else { 1 }))
}

fn use_costs(amount: Cents, calendar: Calendar) -> List<Int> {
  require amount == 0 or calendar.slept() > 0
  claim result.size == calendar.nights.size and result.sum() == amount
  claim every i, cost in result {
    sleepers = calendar.nights[i]?.sleepers() else 0
    if amount == 0 or sleepers == 0 {
      cost == 0
    } else {
      cost >= 0 and is_in_proportion(cost, amount, sleepers, calendar.slept())
    }
  }

  if amount == 0 { return List.filled(calendar.nights.size, 0) }
  divide(amount, calendar.nights.map(night => night?.sleepers() else 0))
}

fn add_pairs(left: [Int], right: [Int]) -> List<Int> {
  require left.size == right.size
  claim result.size == left.size and result.sum() == left.sum() + right.sum()
  claim every i, sum in result { sum == left[i] + right[i] }

  var sums = List<Int>()
  for i in 0..left.size {
    invariant sums.size == i and sums.sum() == left[..i].sum() + right[..i].sum()

    sums.push(left[i] + right[i])
  }

  sums
}
