// Marking a share as paid, which is the export in payments.stet.
import random
import test_tabs { BrowserTab, css }
import server/scenarios
import ../share/bill { Bill }
import ../share/money { Money }
import ./account { joined }
import ./balances
import ./history
import ./houses
import ./invitations
import ./main { play }
import ./payments
import ./page_steps { open_bill, press, question }
import ./sample_house {
  busy_february, closing, elm_street, february_bill, fixed_bill, history_of, invite, mark, owed_to,
  person, settling, since_january, unpaid,
}
import ./transfers

with scenarios

test "only the two people concerned can say that a share is paid, once its bill is closed" {
  play(() => {
    (elm, id) = busy_february()
    bo_id = person(elm.ann, elm.id, "Bo").id
    paying = Server.payments.set_paid(elm.id, id, bo_id, true)
    expect elm.bo.send(paying) fails e and e.message == "That share isn't due."
    expect unpaid(elm.bo, elm.id).is_empty()

    elm.ann.send(closing(elm.ann, elm.id, id))
    expect unpaid(elm.ann, elm.id).map(debt => debt.cents) == [3700, 6100]
    expect unpaid(elm.cy, elm.id).map(debt => debt.cents) == [6100]
    expect elm.cy.send(paying) fails e and e.kind is :forbidden
    elm.bo.send(paying)
    elm.ann.send(paying)
    expect unpaid(elm.ann, elm.id).map(debt => debt.cents) == [6100]
    elm.ann.send(Server.payments.set_paid(elm.id, id, bo_id, false))
    expect unpaid(elm.bo, elm.id).map(debt => debt.cents) == [3700]
  })
}

test "a new organizer can't mark a share that's owed to the old one" {
  play(() => {
    (elm, id) = busy_february()
    elm.ann.send(closing(elm.ann, elm.id, id))
    elm.ann.send(Server.houses.hand_over(elm.id, person(elm.ann, elm.id, "Bo").id))
    paying = Server.payments.set_paid(elm.id, id, person(elm.ann, elm.id, "Cy").id, true)
    expect elm.bo.send(paying) fails e and e.kind is :forbidden
    elm.ann.send(paying)
    expect unpaid(elm.cy, elm.id).is_empty()
  })
}

test "whoever takes a waiting place has its marks in their history, and can take one off" {
  play(() => {
    elm = elm_street()
    code = invite(elm.ann, elm.id, since_january("Di"))
    id = elm.enter_and_close(Bill { ..february_bill, fixed: 40 }, "Ann")
    mark(elm.ann, elm.id, id, "Di", true)
    di = joined("Di")
    _ = di.send(Server.invitations.accept(code))
    expect owed_to(di, elm.id) == ""
    expect history_of(di, elm.id) == ["mark of 40.00 from Di, by Ann"]

    mark(di, elm.id, id, "Di", false)
    expect history_of(di, elm.id).is_empty() and history_of(elm.ann, elm.id).is_empty()
    expect owed_to(di, elm.id) == "Ann -40.00"
  })
}

// ## Through the page

test "a closed bill shows who has paid, with a button on just the reader's own share"
    with test_tabs {
  play(() => {
    (elm, id) = busy_february()
    elm.ann.send(closing(elm.ann, elm.id, id))
    tab = open_bill(elm.bo, elm.id, id)
    tab.click("Mark paid: Bo")
    expect tab.texts(css("tbody td:last-child")) == ["Nothing due", "Paid Mark unpaid", "Unpaid"]
    tab.click("Mark unpaid: Bo")
    expect tab.texts(css("tbody .badge")) == ["Unpaid", "Unpaid"]
  })
}

// ## The question before marking

const on_bill = "Mark paid: Bo"
const on_card = "Mark paid: Bo, Electricity, Feb 1 to Feb 28, 2027"

// Like `press`, on a screen that has been offline, and only comes back after the press.
fn press_offline(tab: BrowserTab, button: Str) -> Text {
  tab.click(button)
  tab.set_network(:ok)
  scenarios.wait(2s)
  question(tab)
}

fn asked(payments: Str, outcome: Str) -> Text {
  "{payments}, which already counts toward your balance. If you mark this share as paid too, {outcome}."
}

test "the payer is asked before marking a share that has been paid by a payment" with test_tabs {
  play(() => {
    elm = elm_street()
    id = elm.enter_and_close(february_bill, "Ann")
    _ = elm.pay(elm.bo, :sender, "Ann", 50)
    (tab, warning) =
      (open_bill(elm.ann, elm.id, id), asked("Bo has paid you $50.00", "you'll owe Bo $50.00"))
    expect press(tab, on_bill) == warning
    tab.click("Leave it unpaid")
    expect owed_to(elm.ann, elm.id) == "Bo 0.00, Cy 50.00"
    expect tab.texts(css("tbody .badge")) == ["Unpaid", "Unpaid"]

    tab.click("Bills")
    expect press(tab, on_card) == warning
    tab.click("Mark it paid")
    expect tab.texts(css(".debts h3")).sorted() == ["Cy owes you $50.00", "You owe Bo $50.00"]

    tab.click("Electricity, Feb 1 to Feb 28, 2027")
    expect press(tab, "Mark paid: Cy") == "" and press(tab, "Mark unpaid: Bo") == ""
    expect owed_to(elm.ann, elm.id) == "Bo 0.00"
  })
}

test "the one who owes is asked too, about just their own payments that aren't canceled"
    with test_tabs {
  play(() => {
    elm = elm_street()
    _ = elm.enter_and_close(february_bill, "Ann")
    bos = [elm.pay(elm.bo, :sender, "Ann", 20), elm.pay(elm.bo, :sender, "Ann", 10)]
    _ = elm.pay(elm.ann, :sender, "Bo", 8)
    tab = elm.bo.open_tab("/")
    expect tab.texts(css(".debts h3")) == ["You owe Ann $28.00"]
    expect press(tab, on_card) == asked("You've paid Ann $30.00", "Ann will owe you $22.00")
    tab.click("Leave it unpaid")

    for id in bos { elm.bo.send(Server.transfers.cancel(elm.id, id)) }
    expect press(tab, on_card) == ""
    expect tab.texts(css(".debts h3")) == ["You owe Ann $8.00"]
  })
}

test "a payment that has been settled asks nothing" with test_tabs {
  play(() => {
    elm = elm_street()
    _ = elm.enter_and_close(february_bill, "Ann")
    _ = elm.pay(elm.bo, :sender, "Ann", 50)
    _ = elm.bo.send(settling(elm.bo, elm.id, "Ann"))
    id = elm.enter_and_close(february_bill, "Ann")
    expect press(open_bill(elm.ann, elm.id, id), on_bill) == ""
    expect owed_to(elm.bo, elm.id) == ""
  })
}

test "marking from a screen that's out of date asks nothing, and keeps the first mark"
    with test_tabs {
  play(() => {
    elm = elm_street()
    id = elm.enter_and_close(february_bill, "Ann")
    _ = elm.pay(elm.bo, :sender, "Ann", 20)
    tab = open_bill(elm.ann, elm.id, id)
    tab.set_network(:offline)
    mark(elm.bo, elm.id, id, "Bo", true)
    was = elm.ann.send(Server.history.page(elm.id, none))
    expect press_offline(tab, on_bill) == "" and tab.is_visible("Mark unpaid: Bo")
    expect elm.ann.send(Server.history.page(elm.id, none)) == was
  })
}

// A payment that's neither canceled nor settled. `cents` is negative if it's from Ann to Bo.
data Standing { id: Text, cents: Int }

fn dollars(cents: Int) -> Text { "${Money.units(cents.abs())}" }

// `owed` is what Bo would then owe Ann.
fn fair_question(is_ann: Bool, paid: Int, owed: Int) -> Text {
  if paid == 0 { return "" }
  other = if is_ann { "Bo" } else { "Ann" }
  payments = if is_ann { "Bo has paid you" } else { "You've paid Ann" }
  outcome = if owed == 0 {
    "you and {other} will be even"
  } else if (owed > 0) == is_ann {
    "{other} will owe you {dollars(owed)}"
  } else {
    "you'll owe {other} {dollars(owed)}"
  }

  asked("{payments} {dollars(paid)}", outcome)
}

// A run in Chromium is slow, so this draws a few long histories in place of many short ones.
test "after any payments, each button asks just if some count, and foretells the balance"
    with test_tabs {
  set_time_limit(5m)
  (is_ann, button) = (each(true, false), each(on_bill, on_card))
  var rng = random.new(Int(is_ann) + 2 * Int(button == on_bill))
  play(() => {
    elm = elm_street()
    id = elm.enter_and_close(february_bill, "Ann")
    _ = elm.enter_and_close(fixed_bill(:water, 60), "Ann")
    _ = elm.enter_and_close(fixed_bill(:gas, 30), "Bo")
    _ = [elm.pay(elm.bo, :sender, "Cy", 7), elm.pay(elm.cy, :sender, "Ann", 9)]
    reader = if is_ann { elm.ann } else { elm.bo }
    tab = reader.open_tab("/houses/{elm.id}" + if button == on_bill { "/bills/{id}" } else { "" })

    var standing = List<Standing>(), other_shares = 1000
    for _ in 0..16 {
      // The screen is out of date when the button is pressed.
      tab.set_network(:offline)
      change = rng.below(6)
      if change == 0 and not standing.is_empty() {
        mark(elm.bo, elm.id, id, "Bo", true)
        _ = elm.bo.send(settling(elm.bo, elm.id, "Ann"))
        mark(elm.bo, elm.id, id, "Bo", false)
        (standing, other_shares) = ([], 0)
      } else if change == 1 and not standing.is_empty() {
        elm.ann.send(Server.transfers.cancel(elm.id, standing.remove(rng.below(standing.size)).id))
      } else {
        (cents, is_from_bo) = (1000 * (1 + rng.below(2)), rng.below(2) == 0)
        paid =
          elm.pay(elm.bo, if is_from_bo { :sender } else { :receiver }, "Ann", Money.units(cents))
        standing.push(Standing { id: paid, cents: if is_from_bo { cents } else { -cents } })
      }

      owed = other_shares - standing.sum(it => it.cents)
      expected = fair_question(is_ann, standing.sum(it => max(it.cents, 0)), owed)
      expect press_offline(tab, button) == expected
      if expected != "" {
        expect owed_to(elm.ann, elm.id).starts_with("Bo {Money.units(owed + 5000)},")
        tab.click("Mark it paid")
      }

      expect elm.ann.send(Server.balances.cards(elm.id))
          .sum(card => if card.other.name == "Bo" { card.cents } else { 0 })
        == owed
      tab.click(if button == on_bill { "Mark unpaid: Bo" } else { "Undo" })
    }
  })
}

test "the question is put again if its figures change while it's open" with test_tabs {
  play(() => {
    elm = elm_street()
    _ = elm.enter_and_close(february_bill, "Ann")
    _ = elm.pay(elm.bo, :sender, "Ann", 20)
    tab = elm.ann.open_tab("/")
    expect press(tab, on_card) == asked("Bo has paid you $20.00", "you'll owe Bo $20.00")
    _ = elm.pay(elm.bo, :sender, "Ann", 30)
    scenarios.wait(each(0s, 5s))
    expect press(tab, "Mark it paid") == asked("Bo has paid you $50.00", "you'll owe Bo $50.00")
    expect owed_to(elm.bo, elm.id) == "Ann 0.00"
    expect press(tab, "Mark it paid") == "" and owed_to(elm.bo, elm.id) == "Ann 50.00"
  })
}
