import ../share/dates { day, february }
import ../share/money { Amount }

const january = Bill { period: Period { first: day(1, 1), last: day(1, 31) }, fixed: 31, usage: 93 }

fn costing(total: Amount, period: Period) -> Bill { Bill { period, fixed: 0, usage: total } }

fn against(earlier: Bill, bill: Bill) -> Comparison {
  with_one_before(bill, [SavedBill { id: "earlier", bill: earlier }]) else panic("they compare")
}

test "half a cent a day rounds up, on either bill" {
  shown = against(costing(0.05, february(1, 2)), costing(0.09, february(3, 8)))
  expect (shown.earlier_daily, shown.daily) == (3, 2)
  expect against(january, costing(0.01, february(1, 3))).daily == 0
}

test "the percentage comes from the unrounded costs, and a half rounds away from zero" {
  totals: List<Amount> = [112, 112.55, 112.56, 111.45, 111.44, 100.80, 1130]
  expect totals.map(total => against(january, costing(total, february(1, 28))).percent)
    == [0, 0, 1, 0, -1, -10, 909]
}

test "a cost is far off from exactly twice the earlier one, and from exactly half" {
  totals: List<Amount> = [224, 223.99, 56.01, 56]
  expect totals.map(total => against(january, costing(total, february(1, 28))).is_far_off)
    == [true, false, false, true]
}

test "the dearest and the cheapest bills compare, whichever comes first" {
  dearest = Bill { period: february(1, 1), fixed: 1_000_000, usage: 1_000_000 }
  year = Period { first: day(1, 1), last: day(12, 31).plus_days(1) else never }
  up = against(costing(0.01, year), dearest)
  expect (up.earlier_daily, up.daily, up.percent) == (0, 200_000_000, 7_319_999_999_900)
  down = against(dearest, costing(0.01, Period { ..year, first: day(2, 2) }))
  expect down.percent == -100 and down.is_far_off and up.is_far_off
}

test "the one before starts latest, and in a tie was entered last, in whatever order they come" {
  var others = [("a", 3, 28), ("b", 3, 4), ("c", 2, 4), ("d", 5, 5), ("e", 6, 9)].map(
    ((id, first, last)) => SavedBill { id, bill: costing(1, february(first, last)) }
  )

  if each(false, true) { others.reverse() }
  expect [2, 3, 5, 6].map(
    first => with_one_before(costing(1, february(first, 9)), others)?.earlier_id
  ) == [none, "c", "b", "d"]
}
