// A comparison's arithmetic, what a bill's screen says of it, and the warning before closing.
import calls { Edit, Seen }
import random
import test_tabs { BrowserTab, css }
import server/scenarios
import ../share/dates { Stay, day, february }
import ../share/money { Amount, Money }
import ./bills
import ./housemates { Details }
import ./houses
import ./main { play }
import ./nights
import ./page_steps { closing_question, open_bill, usual_closing_question }
import ./sample_house {
  ElmStreet, amounts, closing, elm_street, invite, move_in, owed_to, person, remove, since_january,
}
import ./statements

fn january(first: Int, last: Int) -> Period { Period { first: day(1, first), last: day(1, last) } }

const january_bill = Bill { period: january(1, 31), fixed: 31, usage: 93 }

fn costing(total: Amount, period: Period) -> Bill { Bill { period, fixed: 0, usage: total } }

fn against(earlier: Bill, bill: Bill) -> Comparison {
  with_one_before(bill, [SavedBill { id: "earlier", bill: earlier }]) else panic("they compare")
}

test "half a cent a day rounds up, on either bill" {
  shown = against(costing(0.05, february(1, 2)), costing(0.09, february(3, 8)))
  expect (shown.earlier_daily, shown.daily) == (3, 2)
  expect against(january_bill, costing(0.01, february(1, 3))).daily == 0
}

test "the percentage comes from the unrounded costs, and a half rounds away from zero" {
  totals: List<Amount> = [112, 112.55, 112.56, 111.45, 111.44, 100.80, 1130]
  expect totals.map(total => against(january_bill, costing(total, february(1, 28))).percent)
    == [0, 0, 1, 0, -1, -10, 909]
}

test "a cost is far off from exactly twice the earlier one, and from exactly half" {
  totals: List<Amount> = [224, 223.99, 56.01, 56]
  expect totals.map(total => against(january_bill, costing(total, february(1, 28))).is_far_off)
    == [true, false, false, true]
}

test "the dearest and the cheapest bills compare, whichever comes first" {
  dearest = Bill { period: february(1, 1), fixed: 1_000_000, usage: 1_000_000 }
  year = Period { first: day(1, 1), last: day(12, 31).plus_days(1) else never }
  up = against(costing(0.01, year), dearest)
  expect (up.earlier_daily, up.daily, up.percent) == (0, 200_000_000, 7_319_999_999_900)
  down = against(dearest, costing(0.01, Period { ..year, first: day(2, 2) }))
  expect down.percent == -100 and down.is_far_off and up.is_far_off
}

test "the one before starts latest, and in a tie was entered last, in whatever order they come" {
  var others = [("a", 3, 28), ("b", 3, 4), ("c", 2, 4), ("d", 5, 5), ("e", 6, 9)].map(
    ((id, first, last)) => SavedBill { id, bill: costing(1, february(first, last)) }
  )

  if each(false, true) { others.reverse() }
  expect [2, 3, 5, 6].map(
    first => with_one_before(costing(1, february(first, 9)), others)?.earlier_id
  ) == [none, "c", "b", "d"]
}

// ## Through the page

const february_at_5_a_day = Bill { period: february(1, 28), fixed: 30, usage: 110 }
const of_january = "The bill for Jan 1 to Jan 31, 2027 was $124.00, or $4.00 a day."
const up_a_quarter = "This bill is $5.00 a day, up 25%."

// This first waits for an open screen to follow any change.
fn comparison(tab: BrowserTab) -> List<Text> {
  scenarios.wait(5s)
  expect tab.is_visible("Whole bill")
  tab.texts(css(".comparison p"))
}

// What the question before closing adds to the usual one.
fn warning(tab: BrowserTab) -> Text {
  closing_question(tab).strip_suffix(usual_closing_question)?.trim()
    else panic("it asks the usual question too")
}

fn correct(elm: ElmStreet, id: Str, change: fn(Bill) -> Bill) {
  was = elm.ann.send(Server.statements.one(elm.id, id)).bill
  _ = elm.ann.send(Server.bills.update(elm.id, id, Edit.of(was, change(was))))
}

fn type_charges(tab: BrowserTab, fixed: Amount, usage: Amount) {
  tab.click("Edit")
  tab.type("Fixed charge", "{fixed}")
  tab.type("Charge for use", "{usage}")
  tab.click("Save")
}

test "everyone sees the bill before and can open it, whoever was home" with scenarios, test_tabs {
  play(() => {
    elm = elm_street()
    earlier = elm.enter_and_close(january_bill, "Ann")
    id = elm.enter(february_at_5_a_day, "Ann")
    tabs = [elm.ann, elm.bo, elm.cy].map(reader => open_bill(reader, elm.id, id))
    for tab in tabs { expect comparison(tab) == [up_a_quarter, of_january] }

    elm.bo.send(Server.nights.set_away(elm.id, true, february(5, 14)))
    expect comparison(tabs[0]) == [up_a_quarter, of_january] and warning(tabs[0]) == ""
    for tab in tabs {
      expect comparison(tab) == [up_a_quarter, of_january]
      tab.click("Jan 1 to Jan 31, 2027")
      expect tab.address().ends_with("/bills/{earlier}") and comparison(tab).is_empty()
    }
  })
}

test "a bill is up, down or about the same by its unrounded cost a day" with scenarios, test_tabs {
  set_time_limit(2m)
  play(() => {
    elm = elm_street()
    _ = elm.enter_and_close(january_bill, "Ann")
    id = elm.enter(february_at_5_a_day, "Ann")
    tab = open_bill(elm.ann, elm.id, id)
    cases: List<(Amount, Text)> = [
      (112, "$4.00 a day, about the same"),
      (100.80, "$3.60 a day, down 10%"),
      (112.55, "$4.02 a day, about the same"),
      (112.56, "$4.02 a day, up 1%"),
      (111.44, "$3.98 a day, down 1%"),
      (112.14, "$4.01 a day, about the same"),
    ]
    for (total, shown) in cases {
      type_charges(tab, 30, total - 30)
      expect comparison(tab) == ["This bill is {shown}.", of_january]
    }
  })
}

test "the question before closing warns from twice or half the cost a day, and still closes"
    with scenarios, test_tabs {
  set_time_limit(2m)
  play(() => {
    elm = elm_street()
    _ = elm.enter_and_close(january_bill, "Ann")
    id = elm.enter(february_at_5_a_day, "Ann")
    tab = open_bill(elm.ann, elm.id, id)
    type_charges(tab, 30, 1100)
    expect comparison(tab) == ["This bill is $40.36 a day, up 909%.", of_january]
    expect warning(tab)
      == "Check the amounts: the bill before was $4.00 a day, and this one is $40.36 a day."

    cases: List<(Amount, Text, Text, Bool)> = [
      (224, "$8.00", "up 100%", true),
      (223.99, "$8.00", "up 100%", false),
      (56.01, "$2.00", "down 50%", false),
      (56, "$2.00", "down 50%", true),
    ]
    for (total, daily, change, warns) in cases {
      type_charges(tab, 30, total - 30)
      expect comparison(tab) == ["This bill is {daily} a day, {change}.", of_january]
      asked = "Check the amounts: the bill before was $4.00 a day, and this one is {daily} a day."
      expect warning(tab) == if warns { asked } else { "" }
    }

    tab.click("Close the bill")
    tab.click("Close it")
    expect tab.is_visible("Closed")
    expect amounts(elm.bo, elm.id, id) == ["Ann 18.67", "Bo 18.67", "Cy 18.66"]
  })
}

test "a change to the bill before doesn't stop the organizer who is deciding to close"
    with scenarios, test_tabs {
  play(() => {
    elm = elm_street()
    earlier = elm.enter(january_bill, "Ann")
    id = elm.enter(february_at_5_a_day, "Ann")
    tab = open_bill(elm.ann, elm.id, id)
    tab.click("Close the bill")
    correct(elm, earlier, was => Bill { ..was, usage: 0 })
    if each(false, true) { scenarios.wait(5s) }
    tab.click("Close it")
    expect tab.is_visible("Closed") and comparison(tab)[0] == "This bill is $5.00 a day, up 400%."
    expect_as_closed(elm, id)
  })
}

// This first waits for an open question to follow any change.
fn open_warning(tab: BrowserTab) -> Text {
  scenarios.wait(5s)
  expect tab.is_visible(usual_closing_question)
  tab.texts(css("dialog .alert.warning")).join(" ")
}

test "the warning comes, changes and goes while the question is open, and never stops the closing"
    with scenarios, test_tabs {
  set_time_limit(2m)
  count = each(0..=3)
  play(() => {
    elm = elm_street()
    earlier = elm.enter(Bill { ..january_bill, usage: 930 }, "Ann")
    tab = open_bill(elm.ann, elm.id, elm.enter(Bill { ..february_at_5_a_day, usage: 1100 }, "Ann"))
    expect comparison(tab)[0] == "This bill is $40.36 a day, up 30%."
    tab.click("Close the bill")
    expect open_warning(tab) == ""

    changes: List<(Amount, Text)> = [
      (93, "Check the amounts: the bill before was $4.00 a day, and this one is $40.36 a day."),
      (124, "Check the amounts: the bill before was $5.00 a day, and this one is $40.36 a day."),
      (930, ""),
    ]
    for (usage, shown) in changes[..count] {
      correct(elm, earlier, was => Bill { ..was, usage })
      expect open_warning(tab) == shown
    }

    tab.click("Close it")
    expect tab.is_visible("Closed")
  })
}

// A run in Chromium is slow, so this draws one long history in place of many short ones.
test "after any change, a question that was left open says just what a new one does"
    with scenarios, test_tabs {
  set_time_limit(5m)
  var rng = random.new(1)
  play(() => {
    elm = elm_street()
    id = elm.enter(february_at_5_a_day, "Ann")
    (left_open, fresh) = (open_bill(elm.ann, elm.id, id), open_bill(elm.ann, elm.id, id))
    left_open.click("Close the bill")
    var earlier = List<Text>()
    for step in 0..24 {
      usage = Money.units([0, 9_300, 93_000][rng.below(3)])
      match (rng.below(6), earlier.last()) {
        (0, some(last)) => correct(elm, last, was => Bill { ..was, usage })
        (1, some(last)) => {
          seen = Seen.of(elm.ann.send(Server.statements.one(elm.id, last)).bill)
          elm.ann.send(Server.bills.delete(elm.id, last, seen))
          earlier.truncate(earlier.size - 1)
        }
        (2, _) => correct(elm, id, was => Bill { ..was, usage })
        (3, _) => {
          payer_id = person(elm.ann, elm.id, ["Ann", "Bo", "Cy"][rng.below(3)]).id
          correct(elm, id, was => Bill { ..was, payer_id })
        }
        (4, _) => _ = invite(elm.ann, elm.id, since_january("Lodger {step}"))
        else => earlier.push(elm.enter(Bill { ..january_bill, usage }, "Ann"))
      }

      scenarios.wait(5s)
      fresh.click("Close the bill")
      expect left_open.texts(css("dialog")) == fresh.texts(css("dialog"))
      fresh.click("Cancel")
    }
  })
}

test "even a closed bill follows the one before, and keeps its shares and balances"
    with scenarios, test_tabs {
  play(() => {
    elm = elm_street()
    id = elm.enter(february_at_5_a_day, "Ann")
    tab = open_bill(elm.bo, elm.id, id)
    expect comparison(tab).is_empty()
    earlier = elm.enter(january_bill, "Ann")
    expect comparison(tab) == [up_a_quarter, of_january]

    elm.ann.send(closing(elm.ann, elm.id, id))
    expect_as_closed(elm, id)
    correct(elm, earlier, was => Bill { ..was, usage: 124 })
    expect comparison(tab) == [
      "This bill is $5.00 a day, about the same.",
      "The bill for Jan 1 to Jan 31, 2027 was $155.00, or $5.00 a day.",
    ]

    changed = elm.ann.send(Server.statements.one(elm.id, earlier)).bill
    elm.ann.send(Server.bills.delete(elm.id, earlier, Seen.of(changed)))
    expect comparison(tab).is_empty()
    expect_as_closed(elm, id)
  })
}

fn expect_as_closed(elm: ElmStreet, id: Str) {
  expect amounts(elm.bo, elm.id, id) == ["Ann 46.67", "Bo 46.67", "Cy 46.66"]
  expect [elm.ann, elm.bo, elm.cy].map(it => owed_to(it, elm.id))
    == ["Bo 46.67, Cy 46.66", "Ann -46.67", "Ann -46.66"]
}

test "the one before starts latest before the first night, and in a tie was entered last"
    with scenarios, test_tabs {
  play(() => {
    elm = elm_street()
    _ = elm.enter(Bill { period: january(1, 15), fixed: 45, usage: 0 }, "Ann")
    of_45 = "The bill for Jan 1 to Jan 15, 2027 was $45.00, or $3.00 a day."
    second = elm.enter(Bill { period: january(16, 31), fixed: 80, usage: 0 }, "Ann")
    id = elm.enter(february_at_5_a_day, "Ann")
    tab = open_bill(elm.ann, elm.id, id)
    expect comparison(open_bill(elm.ann, elm.id, second))
      == ["This bill is $5.00 a day, up 67%.", of_45]
    expect comparison(tab) == [
      "This bill is $5.00 a day, about the same.",
      "The bill for Jan 16 to Jan 31, 2027 was $80.00, or $5.00 a day.",
    ]

    twin = elm.enter(Bill { period: january(16, 31), fixed: 64, usage: 0 }, "Ann")
    of_64 = "The bill for Jan 16 to Jan 31, 2027 was $64.00, or $4.00 a day."
    expect comparison(open_bill(elm.ann, elm.id, twin))
      == ["This bill is $4.00 a day, up 33%.", of_45]
    expect comparison(tab) == [up_a_quarter, of_64]

    // Closing a bill isn't entering it.
    elm.ann.send(closing(elm.ann, elm.id, second))
    expect comparison(tab) == [up_a_quarter, of_64]
    correct(elm, id, was => Bill { ..was, period: Period { ..was.period, first: day(1, 31) } })
    expect comparison(tab) == ["This bill is $4.83 a day, up 21%.", of_64]
  })
}

test "a bill isn't compared with another utility's or another house's, and \"Other\" never is"
    with scenarios, test_tabs {
  play(() => {
    elm = elm_street()
    ids = [
      Bill { ..january_bill, utility: :gas },
      Bill { ..january_bill, utility: :other },
      february_at_5_a_day,
      Bill { ..february_at_5_a_day, utility: :other },
    ].map(bill => elm.enter(bill, "Ann"))
    oak = elm.ann.send(Server.houses.start("Oak Street", :usd, day(1, 1)))
    elsewhere = elm.ann.send(Server.bills.add(oak, january_bill))
    for id in ids { expect comparison(open_bill(elm.ann, elm.id, id)).is_empty() }
    expect comparison(open_bill(elm.ann, oak, elsewhere)).is_empty()
  })
}

test "a newcomer isn't shown a bill from before they moved in, unless they paid it"
    with scenarios, test_tabs {
  play(() => {
    elm = elm_street()
    di = move_in(elm.ann, elm.id, Details { name: "Di", stay: Stay { first: day(2, 1) } })
    payer = each("Ann", "Di")
    earlier = elm.enter(january_bill, payer)
    if each(false, true) { elm.ann.send(closing(elm.ann, elm.id, earlier)) }
    id = elm.enter(february_at_5_a_day, "Ann")
    expect comparison(open_bill(di, elm.id, id))
      == if payer == "Di" { [up_a_quarter, of_january] } else { [] }
  })
}

test "someone who was removed has comparisons only among their closed bills"
    with scenarios, test_tabs {
  play(() => {
    elm = elm_street()
    _ = elm.enter_and_close(january_bill, "Ann")
    between = elm.enter(Bill { period: january(16, 31), fixed: 80, usage: 0 }, "Ann")
    id = elm.enter_and_close(february_at_5_a_day, "Ann")
    tab = open_bill(elm.bo, elm.id, id)
    expect comparison(tab)[0] == "This bill is $5.00 a day, about the same."
    remove(elm.ann, elm.id, "Bo")
    expect comparison(tab) == [up_a_quarter, of_january]
    elm.ann.send(closing(elm.ann, elm.id, between))
    expect comparison(tab) == [up_a_quarter, of_january]
  })
}
