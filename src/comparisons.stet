// Comparing what a bill cost a day with the one before it.
import ../share/bill { Bill }
import ../share/dates { Period }
import ./ledger

// An open or closed bill, without its shares.
pub data SavedBill { id: Text, bill: Bill }

// The amounts are in cents, and `percent` is negative if the cost a day went down. `is_far_off`
// says that it has at least doubled or halved.
pub data Comparison {
  earlier_id: Text,
  earlier_period: Period,
  earlier_total: Int,
  earlier_daily: Int,
  daily: Int,
  percent: Int,
  is_far_off: Bool,
}

pub fn with_one_before(bill: Bill, others: [SavedBill]) -> Comparison? {
  // The screen that closes a bill waits for this.
  claim never panics

  claim (result is none) == not others.any(it => ledger.may_precede(it.bill, bill))
  claim if result is some(comparison) {
    any earlier in others {
      earlier.id == comparison.earlier_id
        and ledger.may_precede(earlier.bill, bill)
        and ledger.has_figures_of(comparison, earlier.bill, bill)
        and every it in others {
          not (ledger.may_precede(it.bill, bill) and ledger.is_later(it, earlier))
        }
    }
  }

  if bill.utility == :other { return none }
  candidates = others.filter(
    it => it.bill.utility == bill.utility and it.bill.period.first < bill.period.first
  )

  // Ids sort in the order that they were made, and a bill keeps its own when it's closed.
  latest = try candidates.max_by(it => (it.bill.period.first, it.id[..]))
  prove others.has(latest)
  prove every it in candidates { not ledger.is_later(it, latest) }
  compare(bill, latest)
}

fn compare(bill: Bill, earlier: SavedBill) -> Comparison {
  claim result.earlier_id == earlier.id and ledger.has_figures_of(result, earlier.bill, bill)

  // It never says "up" beside a cost that fell, nor "down" beside one that rose.
  claim if result.percent > 0 { result.daily >= result.earlier_daily }
  claim if result.percent < 0 { result.daily <= result.earlier_daily }

  // Nor does it warn of a small change, or keep quiet about a large one.
  claim if result.is_far_off {
    not (-50 < result.percent < 100)
  } else {
    -50 <= result.percent <= 100
  }

  (nights, earlier_nights) = (bill.period.night_count(), earlier.bill.period.night_count())

  // These are the two costs a day, times both counts of nights, so that neither is rounded.
  (now, was) = (bill.total() * earlier_nights, earlier.bill.total() * nights)
  proof rounding_keeps_order(bill.total(), nights, earlier.bill.total(), earlier_nights)
  proof rounding_keeps_order(earlier.bill.total(), earlier_nights, bill.total(), nights)
  Comparison {
    earlier_id: earlier.id,
    earlier_period: earlier.bill.period,
    earlier_total: earlier.bill.total(),
    earlier_daily: nearest(earlier.bill.total(), earlier_nights),
    daily: nearest(bill.total(), nights),
    percent: nearest(100 * (now - was), was),
    is_far_off: now >= 2 * was or 2 * now <= was,
  }
}

// Divides to the nearest whole number. A half rounds away from zero.
fn nearest(amount: Int, divisor: Int) -> Int {
  size = (2 * amount.abs() + divisor) / (2 * divisor)
  if amount < 0 { -size } else { size }
}

proof fn rounding_keeps_order(a: Int, a_nights: Int, b: Int, b_nights: Int) {
  require a > 0 and b > 0 and a_nights > 0 and b_nights > 0
  claim if a * b_nights >= b * a_nights {
    (2 * a + a_nights) / (2 * a_nights) >= (2 * b + b_nights) / (2 * b_nights)
  }
}
