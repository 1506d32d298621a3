// Dividing an amount into whole cents. std's `decimal.split_by_weights` gives the same parts, but
// its claims don't say who gets a cent that's left over.
import ./money { Cents }

// Whether `part` is less than a cent from `amount * weight / whole`.
pub spec fn is_in_proportion(part: Int, amount: Int, weight: Int, whole: Int) -> Bool {
  -whole < part * whole - amount * weight < whole
}

// Whether each part that was rounded up would have lost more by rounding down than each that
// wasn't, or would have lost the same and comes before it.
pub spec fn odd_cents_go_by_loss(parts: [Int], amount: Int, weights: [Int]) -> Bool {
  whole = weights.sum()
  if whole <= 0 or parts.size != weights.size { return false }
  every i, up in parts {
    every j, down in parts {
      if up > amount * weights[i] / whole and down <= amount * weights[j] / whole {
        goes_first(amount * weights[i] % whole, i, amount * weights[j] % whole, j)
      }
    }
  }
}

spec fn goes_first(loss: Int, position: Int, other_loss: Int, other_position: Int) -> Bool {
  loss > other_loss or (loss == other_loss and position < other_position)
}

pub fn divide(amount: Cents, weights: [Int]) -> List<Int> {
  require weights.all(weight => weight >= 0) and weights.sum() > 0
  claim result.size == weights.size and result.sum() == amount
  claim every i, part in result { is_in_proportion(part, amount, weights[i], weights.sum()) }
  claim every part in result { 0 <= part <= amount }
  claim odd_cents_go_by_loss(result, amount, weights)
  claim every i, lighter in result {
    every j, heavier in result {
      if weights[i] < weights[j] { lighter <= heavier }
    }
  }

  whole = weights.sum()
  floors = weights.map(weight => amount * weight / whole)
  losses = weights.map(weight => amount * weight % whole)
  prove every n in 0..=weights.size {
    floors[..n].sum() * whole + losses[..n].sum() == amount * weights[..n].sum()
  }

  round_up(floors, losses, amount - floors.sum(), whole)
}

// Adds a cent to `left` of the parts. Each loss is a fraction of a cent, out of `whole`.
fn round_up(floors: [Int], losses: [Int], left: Int, whole: Int) -> List<Int> {
  proved require floors.size == losses.size and whole > 0 and losses.sum() == left * whole
  proved require every loss in losses { 0 <= loss < whole }
  claim result.size == floors.size and result.sum() == floors.sum() + left
  claim every i, part in result {
    part == floors[i] or (part == floors[i] + 1 and losses[i] > 0)
  }

  claim every i, up in result {
    every j, down in result {
      if up > floors[i] and down == floors[j] { goes_first(losses[i], i, losses[j], j) }
    }
  }

  order = by_loss(losses)
  proof enough_have_lost(order.map(i => losses[i]), left, whole)
  var parts = floors.list()
  for done in 0..left {
    invariant parts.size == floors.size and parts.sum() == floors.sum() + done
    invariant every rank, i in order {
      parts[i] == floors[i] + if rank < done { 1 } else { 0 }
    }

    parts[order[done]] += 1
  }

  parts
}

// The positions of the losses, from the greatest to the least.
fn by_loss(losses: [Int]) -> List<Int> {
  claim result.size == losses.size
  claim every i in result { 0 <= i < losses.size }
  claim every i in 0..losses.size { result.has(i) }
  claim result.sum(i => losses[i]) == losses.sum()
  claim every later, j in result {
    every earlier in 0..later {
      goes_first(losses[result[earlier]], result[earlier], losses[j], j)
    }
  }

  List.filled_by(losses.size, i => Int(i)).sorted_by(i => -losses[i])
}

// Each loss is under a cent, so the odd cents run out before they reach a part that lost nothing.
proof fn enough_have_lost(losses: [Int], left: Int, whole: Int) {
  require whole > 0 and losses.sum() == left * whole
  require every loss in losses { 0 <= loss < whole }
  require every later, loss in losses {
    every earlier in 0..later { losses[earlier] >= loss }
  }

  claim 0 <= left <= losses.size
  claim every rank in 0..left { losses[rank] > 0 }

  prove every n in 0..=losses.size { 0 <= losses[..n].sum() <= n * whole }
  prove left <= losses.size

  if left > 0 and losses[left - 1] == 0 {
    prove losses[left - 1..].sum() == 0
    prove losses[..left - 1].sum() <= (left - 1) * whole
  }
}
