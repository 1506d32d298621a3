// How a bill is divided. This knows nothing of dates, accounts or the store.
import decimal
import ./money { Cents }
import ./calendar { Calendar }

// Someone who lived in the house during a bill, with their calendar for the bill's nights.
pub data Sharer { id: Text, name: Text, calendar: Calendar } where calendar.lived() > 0

pub type Charge = by_nights(fixed: Cents, usage: Cents) | even(total: Cents)

pub fn Charge.total(self) -> Int {
  match self {
    :by_nights(fixed, usage) => fixed + usage
    :even(total) => total
  }
}

pub data Share { sharer: Sharer, charge: Charge }

// Whether `part` is less than a cent from `amount * weight / whole`.
spec fn is_in_proportion(part: Int, amount: Int, weight: Int, whole: Int) -> Bool {
  -whole < part * whole - amount * weight < whole
}

pub fn split(fixed: Cents, usage: Cents, sharers: [Sharer]) -> List<Share> {
  require not sharers.is_empty()
  require fixed + usage <= 200_000_000
  spec all_lived = sharers.sum(sharer => sharer.calendar.lived())
  spec all_slept = sharers.sum(sharer => sharer.calendar.slept())

  // Everyone gets one share, and the shares add up to the bill.
  claim result.size == sharers.size
  claim every i, share in result { share.sharer == sharers[i] }
  claim result.sum(share => share.charge.total()) == fixed + usage

  // The fixed charge goes by nights lived there and the rest by nights slept there, unless nobody
  // was home. Then the whole bill is split evenly.
  claim every share in result {
    match share.charge {
      :by_nights(fixed_part, usage_part) => all_slept > 0
        and is_in_proportion(fixed_part, fixed, share.sharer.calendar.lived(), all_lived)
        and is_in_proportion(usage_part, usage, share.sharer.calendar.slept(), all_slept)
      :even(total) => all_slept == 0 and is_in_proportion(total, fixed + usage, 1, sharers.size)
    }
  }

  // Someone who was away throughout, with no guests, doesn't pay a cent for what others used.
  claim every share in result {
    if share.charge is :by_nights(_, usage_part) and share.sharer.calendar.slept() == 0 {
      usage_part == 0
    }
  }

  slept = sharers.map(sharer => sharer.calendar.slept())
  if slept.sum() == 0 {
    // Dividing each charge by itself could give the same person both odd cents.
    totals = divide(fixed + usage, sharers.map(_ => 1))
    return List.filled_by(sharers.size, i => Share { sharer: sharers[i], charge: :even(totals[i]) })
  }

  fixed_parts = divide(fixed, sharers.map(sharer => sharer.calendar.lived()))
  usage_parts = divide(usage, slept)
  List.filled_by(sharers.size, i => Share {
    sharer: sharers[i],
    charge: :by_nights(fixed_parts[i], usage_parts[i]),
  })
}

// The cents that are left over go to the parts that lost most by rounding down.
pub fn divide(amount: Cents, weights: [Int]) -> List<Int> {
  require weights.all(weight => weight >= 0) and weights.sum() > 0
  claim result.size == weights.size and result.sum() == amount
  claim every i, part in result { is_in_proportion(part, amount, weights[i], weights.sum()) }
  claim every part in result { 0 <= part <= amount }

  decimal.split_by_weights(amount, weights) else never
}
