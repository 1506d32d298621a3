// How a bill is divided. This knows nothing of dates, accounts or the store.
import ./money { Cents }
import ./calendar { Calendar }
import ./rounding { divide, is_in_proportion, odd_cents_go_by_loss }

// Someone who lived in the house during a bill, with their calendar for the bill's nights. If
// nobody has taken their place, it's waiting, and the calendar has them home on every night.
pub data Sharer { id: Text, name: Text, calendar: Calendar, is_waiting: Bool = false }
  where calendar.lived() > 0

pub type Charge = by_nights(fixed: Cents, usage: Cents) | even(total: Cents)

pub fn Charge.total(self) -> Int {
  match self {
    :by_nights(fixed, usage) => fixed + usage
    :even(total) => total
  }
}

// What's paid for living there, home or away. That's all of an even share.
pub fn Charge.for_living(self) -> Int {
  match self {
    :by_nights(fixed, _) => fixed
    :even(total) => total
  }
}

pub fn Charge.for_use(self) -> Int {
  claim @for_living() + result == @total()

  if self is :by_nights(_, usage) { usage } else { 0 }
}

pub data Share { sharer: Sharer, charge: Charge }

// The fixed charge goes by nights lived there and the rest by nights slept there, unless nobody was
// home. Then the whole bill is split evenly.
spec fn are_in_proportion(shares: [Share], fixed: Int, usage: Int) -> Bool {
  all_lived = shares.sum(share => share.sharer.calendar.lived())
  all_slept = shares.sum(share => share.sharer.calendar.slept())
  every share in shares {
    match share.charge {
      :by_nights(fixed_part, usage_part) => all_slept > 0
        and is_in_proportion(fixed_part, fixed, share.sharer.calendar.lived(), all_lived)
        and is_in_proportion(usage_part, usage, share.sharer.calendar.slept(), all_slept)
      :even(total) => all_slept == 0 and is_in_proportion(total, fixed + usage, 1, shares.size)
    }
  }
}

// Each charge's odd cents go to those who lost most by rounding down, and in a tie to the first.
spec fn are_rounded_by_loss(shares: [Share], fixed: Int, usage: Int) -> Bool {
  lived = shares.map(share => share.sharer.calendar.lived())
  slept = shares.map(share => share.sharer.calendar.slept())
  if slept.sum() == 0 {
    odd_cents_go_by_loss(shares.map(it => it.charge.total()), fixed + usage, shares.map(_ => 1))
  } else {
    odd_cents_go_by_loss(shares.map(it => it.charge.for_living()), fixed, lived)
      and odd_cents_go_by_loss(shares.map(it => it.charge.for_use()), usage, slept)
  }
}

pub spec fn is_fair(shares: [Share], fixed: Int, usage: Int) -> Bool {
  opaque

  shares.sum(share => share.charge.total()) == fixed + usage
    and are_in_proportion(shares, fixed, usage)
    and are_rounded_by_loss(shares, fixed, usage)
}

pub fn split(fixed: Cents, usage: Cents, sharers: [Sharer]) -> List<Share> {
  require not sharers.is_empty()
  require fixed + usage <= 200_000_000

  // Everyone gets one share, and the shares add up to the bill.
  claim result.size == sharers.size
  claim every i, share in result { share.sharer == sharers[i] }
  claim result.sum(share => share.charge.total()) == fixed + usage
  claim is_fair(result, fixed, usage)

  // Someone who was away throughout, with no guests, doesn't pay a cent for what others used.
  claim every share in result {
    if share.charge is :by_nights(_, usage_part) and share.sharer.calendar.slept() == 0 {
      usage_part == 0
    }
  }

  // Rounding never has someone pay more for use than a housemate who slept there more.
  claim every lighter in result {
    every heavier in result {
      if lighter.sharer.calendar.slept() < heavier.sharer.calendar.slept() {
        lighter.charge.for_use() <= heavier.charge.for_use()
      }
    }
  }

  slept = sharers.map(sharer => sharer.calendar.slept())
  if slept.sum() == 0 {
    // Dividing each charge by itself could give the same person both odd cents.
    totals = divide(fixed + usage, sharers.map(_ => 1))
    return List.filled_by(sharers.size, i => Share { sharer: sharers[i], charge: :even(totals[i]) })
  }

  fixed_parts = divide(fixed, sharers.map(sharer => sharer.calendar.lived()))
  usage_parts = divide(usage, slept)
  List.filled_by(sharers.size, i => Share {
    sharer: sharers[i],
    charge: :by_nights(fixed_parts[i], usage_parts[i]),
  })
}
