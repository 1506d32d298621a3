// Comparing what a bill cost a day with the one before it.
import ../share/bill { Bill }
import ../share/dates { Period }

// An open or closed bill, without its shares.
pub data SavedBill { id: Text, bill: Bill }

// The amounts are in cents, and `percent` is negative if the cost a day went down. `is_far_off`
// says that it has at least doubled or halved.
pub data Comparison {
  earlier_id: Text,
  earlier_period: Period,
  earlier_total: Int,
  earlier_daily: Int,
  daily: Int,
  percent: Int,
  is_far_off: Bool,
}

pub fn with_one_before(bill: Bill, others: [SavedBill]) -> Comparison? {
  if bill.utility == :other { return none }
  earlier = others.filter(
    it => it.bill.utility == bill.utility and it.bill.period.first < bill.period.first
  )

  // Ids sort in the order that they were made, and a bill keeps its own when it's closed.
  compare(bill, try earlier.max_by(it => (it.bill.period.first, it.id[..])))
}

fn compare(bill: Bill, earlier: SavedBill) -> Comparison {
  (nights, earlier_nights) = (bill.period.night_count(), earlier.bill.period.night_count())

  // These are the two costs a day, times both counts of nights, so that neither is rounded.
  (now, was) = (bill.total() * earlier_nights, earlier.bill.total() * nights)
  Comparison {
    earlier_id: earlier.id,
    earlier_period: earlier.bill.period,
    earlier_total: earlier.bill.total(),
    earlier_daily: nearest(earlier.bill.total(), earlier_nights),
    daily: nearest(bill.total(), nights),
    percent: nearest(100 * (now - was), was),
    is_far_off: now >= 2 * was or 2 * now <= was,
  }
}

// Divides to the nearest whole number. A half rounds away from zero.
fn nearest(amount: Int, divisor: Int) -> Int {
  size = (2 * amount.abs() + divisor) / (2 * divisor)
  if amount < 0 { -size } else { size }
}
