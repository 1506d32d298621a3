// What someone keeps of a house once they've been removed from it, and what they lose.
import calls { Edit }
import test_tabs { css }
import server/scenarios { TestClient, becomes_true }
import ../share/bill { Bill }
import ../share/dates { Period, Stay, day, february }
import ./account { joined }
import ./bills
import ./housemates { Details }
import ./houses
import ./invitations
import ./main { play }
import ./nights
import ./page_steps { open_bill }
import ./sample_house {
  ElmStreet, amounts, busy_february, closing, elm_street, enter_and_close, february_bill,
  fixed_bill, invite, mark, move_in, owed_to, person, remove, settling, since_january, since_march,
  start_house, three_bills, unpaid,
}
import ./payments
import ./statements
import ./transfers

with scenarios

const march_bill = Bill {
  period: Period { first: day(3, 1), last: day(3, 31) },
  fixed: 31,
  usage: 62,
}

// Bo and Cy each owe Ann $50 for a closed bill. She has handed the house to Bo, who removed her.
fn without_ann() -> (ElmStreet, Text) {
  elm = elm_street()
  id = enter_and_close(elm.ann, elm.id, february_bill)
  elm.ann.send(Server.houses.hand_over(elm.id, person(elm.ann, elm.id, "Bo").id))
  remove(elm.bo, elm.id, "Ann")
  (elm, id)
}

// Bo was away for half of a closed bill, so he owes Ann $34 and Cy owes $58. She has removed Cy.
fn without_cy() -> (ElmStreet, Text) {
  elm = elm_street()
  elm.bo.send(Server.nights.set_away(elm.id, true, february(1, 14)))
  id = enter_and_close(elm.ann, elm.id, february_bill)
  remove(elm.ann, elm.id, "Cy")
  (elm, id)
}

fn debts(asker: TestClient, house: Str) -> List<Text> {
  unpaid(asker, house).map(it => "{it.debtor.name} owes {it.creditor.name} {it.cents}")
}

fn house_names(asker: TestClient) -> List<Text> {
  asker.send(Server.houses.mine())
    .map(it => if it.is_removed { "{it.name}, removed" } else { it.name })
}

// ## What they keep

test "a removed organizer sees what they're owed, and can dispute a payment" {
  restarts = each(false, true)
  play(() => {
    (elm, id) = without_ann()
    restart_if(restarts)
    expect house_names(elm.ann) == ["Elm Street, removed"]
    expect debts(elm.ann, elm.id) == ["Bo owes Ann 5000", "Cy owes Ann 5000"]

    mark(elm.bo, elm.id, id, "Bo", true)
    restart_if(restarts)
    expect elm.ann.send(Server.statements.one(elm.id, id)).shares.map(it => it.payment)
      == [:not_due, :paid, :unpaid]
    expect debts(elm.ann, elm.id) == ["Cy owes Ann 5000"]

    mark(elm.ann, elm.id, id, "Bo", false)
    restart_if(restarts)
    expect debts(elm.ann, elm.id) == ["Bo owes Ann 5000", "Cy owes Ann 5000"]
  })
}

fn restart_if(restarts: Bool) {
  if not restarts { return }
  scenarios.kill()
  scenarios.start([])
}

test "a removed housemate sees what they owe and their own nights, but can't say that it's paid" {
  play(() => {
    (elm, id) = without_cy()
    expect debts(elm.cy, elm.id) == ["Cy owes Ann 5800"]
    shares = elm.cy.send(Server.statements.one(elm.id, id)).shares
    expect shares.map(it => (it.at_home, it.calendar.lived())) == [(28, 0), (14, 0), (28, 28)]
    expect mark(elm.cy, elm.id, id, "Cy", true) fails e and e.kind is :forbidden

    mark(elm.ann, elm.id, id, "Cy", true)
    expect mark(elm.cy, elm.id, id, "Cy", false) fails e and e.kind is :forbidden
    expect debts(elm.cy, elm.id).is_empty() and house_names(elm.cy) == ["Elm Street, removed"]
    expect amounts(elm.cy, elm.id, id) == ["Ann 58.00", "Bo 34.00", "Cy 58.00"]
  })
}

test "a removed housemate sees no other bill, no housemates and no month, and records no nights" {
  play(() => {
    (elm, id) = without_cy()
    march = elm.ann.send(Server.bills.add(elm.id, march_bill))
    scenarios.wait(712h)  // until early on March 31, just before their sessions end
    for is_closed in [false, true] {
      if is_closed { elm.ann.send(closing(elm.ann, elm.id, march)) }
      expect amounts(elm.ann, elm.id, march) == ["Ann 46.50", "Bo 46.50"]
      expect elm.cy.send(Server.statements.list(elm.id)).map(it => it.id) == [id]
      for hidden in [march, "no-such-bill"] {
        expect elm.cy.send(Server.statements.one(elm.id, hidden)) fails e
          and e.kind is :not_found
          and e.message == "That bill has been deleted, or isn't one of yours."
      }
    }

    for refusal in [
      elm.cy.post_call(Server.housemates.list(elm.id)),
      elm.cy.post_call(Server.nights.in_month(elm.id, day(2, 1).year_month())),
      elm.cy.post_call(Server.nights.set_away(elm.id, true, february(1, 1))),
    ] {
      expect refusal.status() == 403
    }
  })
}

test "someone who is removed with no closed bill is a stranger" {
  play(() => {
    (elm, id) = without_cy()
    di = move_in(elm.ann, elm.id, since_january("Di"))
    _ = elm.ann.send(Server.bills.add(elm.id, march_bill))
    remove(elm.ann, elm.id, "Di")
    expect house_names(di).is_empty()
    for house in [elm.id, "no-such-house"] {
      refusal = "That isn't one of your houses."
      expect di.send(Server.houses.one(house)) fails e and e.message == refusal
      expect di.send(Server.statements.list(house)) fails e and e.message == refusal
      expect di.send(Server.housemates.list(house)) fails e and e.message == refusal
      expect amounts(di, house, id) fails e and e.message == refusal
      expect debts(di, house) fails e and e.message == refusal
    }
  })
}

test "someone who has been removed isn't told a new name" {
  play(() => {
    (elm, _) = three_bills()
    remove(elm.ann, elm.id, "Bo")
    cy = person(elm.ann, elm.id, "Cy")
    _ = elm.ann.send(
      Server.housemates.update(elm.id, cy.id, Edit.of(cy.details, since_january("Cyril")))
    )
    expect owed_to(elm.ann, elm.id) == "Bo 30.00, Cyril 35.00"
    expect owed_to(elm.bo, elm.id) == "Ann -30.00, Cy 5.00"
  })
}

test "the share of a place that's removed before it's taken stays on a card, and is nobody's" {
  play(() => {
    elm = elm_street()
    _ = invite(elm.ann, elm.id, since_january("Di"))
    _ = elm.enter_and_close(Bill { ..february_bill, fixed: 40 }, "Ann")
    remove(elm.ann, elm.id, "Di")
    code = invite(elm.ann, elm.id, since_january("Di"))
    second = elm.enter_and_close(Bill { ..february_bill, fixed: 60 }, "Ann")
    di = joined("Di")
    _ = di.send(Server.invitations.accept(code))

    expect owed_to(elm.ann, elm.id) == "Bo 85.00, Cy 85.00, Di 40.00, Di 45.00"
    expect owed_to(di, elm.id) == "Ann -45.00"
    expect di.send(Server.statements.list(elm.id)).map(it => it.id) == [second]
  })
}

// ## Payments and settlements

test "someone who is removed with only a payment keeps the house, even if that's canceled" {
  play(() => {
    (elm, _) = three_bills()
    di = move_in(elm.ann, elm.id, since_march("Di"))
    id = elm.pay(di, :sender, "Ann", 25)
    remove(elm.ann, elm.id, "Di")
    expect di.send(Server.statements.list(elm.id)).is_empty() and owed_to(di, elm.id) == "Ann 25.00"
    expect elm.pay(di, :receiver, "Bo", 1) fails e and e.kind is :not_found

    elm.ann.send(Server.transfers.cancel(elm.id, id))
    expect di.send(Server.houses.mine()).map(it => it.is_removed) == [true]
    expect elm.pay(di, :receiver, "Ann", 1) fails e and e.kind is :not_found
  })
}

test "someone who has been removed can record or cancel a payment to them, and none from them" {
  play(() => {
    (elm, _) = three_bills()
    (sent, got) = (elm.pay(elm.bo, :sender, "Ann", 10), elm.pay(elm.cy, :sender, "Bo", 4))
    remove(elm.ann, elm.id, "Bo")
    expect elm.pay(elm.bo, :sender, "Ann", 1) fails e and e.kind is :forbidden
    expect elm.bo.send(Server.transfers.cancel(elm.id, sent)) fails e and e.kind is :forbidden
    elm.bo.send(Server.transfers.cancel(elm.id, got))
    _ = elm.pay(elm.bo, :receiver, "Cy", 2)
    expect owed_to(elm.bo, elm.id) == "Ann -20.00, Cy 3.00"
  })
}

test "a payment can be with someone removed who had a settlement, but not who only had a mark" {
  play(() => {
    elm = elm_street()
    [bo, cy] = ["Bo", "Cy"].map(name => person(elm.ann, elm.id, name).id) else never
    mark(elm.ann, elm.id, elm.enter_and_close(february_bill, "Ann"), "Bo", true)
    _ = elm.ann.send(settling(elm.ann, elm.id, "Cy"))
    for name in ["Bo", "Cy"] { remove(elm.ann, elm.id, name) }
    expect owed_to(elm.ann, elm.id) == ""
    expect elm.ann.send(Server.transfers.removed_partners(elm.id)).map(it => it.name) == ["Cy"]

    expect elm.ann.send(Server.transfers.record(elm.id, bo, :sender, 5, "")) fails e
      and e.kind is :not_found
    _ = elm.ann.send(Server.transfers.record(elm.id, cy, :sender, 5, ""))
    expect owed_to(elm.ann, elm.id) == "Cy 5.00" and owed_to(elm.cy, elm.id) == "Ann -5.00"
  })
}

test "someone who has been removed can undo a settlement, but can't settle up until they're back" {
  play(() => {
    (elm, _) = three_bills()
    remove(elm.ann, elm.id, "Bo")
    expect owed_to(elm.bo, elm.id) == "Ann -30.00, Cy 5.00"
    for other in ["Ann", "Cy"] {
      expect elm.bo.send(settling(elm.bo, elm.id, other)) fails e and e.kind is :forbidden
    }

    expect elm.pay(elm.bo, :sender, "Ann", 30) fails e and e.kind is :forbidden
    _ = elm.pay(elm.bo, :receiver, "Cy", 2)
    id = elm.cy.send(settling(elm.cy, elm.id, "Bo"))
    expect owed_to(elm.bo, elm.id) == "Ann -30.00"
    elm.bo.send(Server.transfers.undo(elm.id, id))
    expect owed_to(elm.bo, elm.id) == "Ann -30.00, Cy 3.00"

    _ = elm.bo.send(Server.invitations.accept(invite(elm.ann, elm.id, since_january("Bo"))))
    _ = elm.enter_and_close(fixed_bill(:water, 30), "Ann")
    expect owed_to(elm.bo, elm.id) == "Ann -40.00, Cy 3.00"
    _ = elm.bo.send(settling(elm.bo, elm.id, "Ann"))
    expect owed_to(elm.ann, elm.id) == "Cy 45.00"
  })
}

// ## Coming back

test "someone who is invited back has the house and their debt once, and can settle it" {
  play(() => {
    (elm, id) = without_cy()
    for is_paid in [true, false] { mark(elm.ann, elm.id, id, "Cy", is_paid) }
    _ = elm.cy.send(Server.invitations.accept(invite(elm.ann, elm.id, since_january("Cy"))))
    expect house_names(elm.cy) == ["Elm Street"]
    expect debts(elm.cy, elm.id) == ["Cy owes Ann 5800"]
    mark(elm.cy, elm.id, id, "Cy", true)
    expect debts(elm.cy, elm.id).is_empty()
  })
}

test "someone who is removed and invited back can still see and settle what they owe" {
  play(() => {
    (elm, id) = busy_february()
    elm.ann.send(closing(elm.ann, elm.id, id))
    cy = person(elm.ann, elm.id, "Cy")
    remove(elm.ann, elm.id, "Cy")
    _ = elm.cy.send(Server.invitations.accept(invite(elm.ann, elm.id, since_january("Cy"))))
    expect unpaid(elm.ann, elm.id).map(it => it.cents) == [3700, 6100]
    expect unpaid(elm.cy, elm.id).map(it => it.cents) == [6100]
    elm.cy.send(Server.payments.set_paid(elm.id, id, cy.id, true))
    expect unpaid(elm.ann, elm.id).map(it => it.cents) == [3700]
  })
}

test "someone new gets nothing of a removed housemate's by having the same name" {
  play(() => {
    (elm, id) = busy_february()
    elm.ann.send(closing(elm.ann, elm.id, id))
    remove(elm.ann, elm.id, "Cy")
    newcomer = joined("Cyril")
    _ = newcomer.send(Server.invitations.accept(invite(elm.ann, elm.id, since_january("Cy"))))
    expect unpaid(newcomer, elm.id).is_empty()
    expect newcomer.send(Server.statements.list(elm.id)).is_empty()
  })
}

// ## Through the page

test "a removed organizer finds the house in their list, and marks a share as unpaid"
    with test_tabs {
  play(() => {
    (elm, id) = without_ann()
    _ = elm.ann.send(Server.houses.start("Oak Lane", :usd, day(3, 1)))
    tab = elm.ann.open_tab("/")
    expect tab.texts(css(".house-link")) == ["Oak Lane", "Elm Street You've been removed"]
    tab.click(css(".house-link", showing: "Elm Street"))
    expect tab.texts(css(".stats div")) == ["You owe $0.00", "Owed to you $100.00"]
    expect tab.texts(css(".debts li button")) == ["Mark paid", "Mark paid"]

    mark(elm.bo, elm.id, id, "Bo", true)
    expect becomes_true(5s, () => tab.texts(css(".stats dd"))[1] == "$50.00")
    tab.click("Electricity, Feb 1 to Feb 28, 2027")
    expect tab.texts(css("tbody td:last-child"))
      == ["Nothing due", "Paid Mark unpaid", "Unpaid Mark paid"]
    tab.click("Mark unpaid: Bo")
    tab.click("Bills")
    expect tab.texts(css(".stats dd"))[1] == "$100.00"
  })
}

test "a removed organizer keeps a bill that they're owed but have no share of" with test_tabs {
  play(() => {
    elm = elm_street()
    ann = person(elm.ann, elm.id, "Ann")
    from_march = since_march("Ann")
    _ = elm.ann.send(Server.housemates.update(elm.id, ann.id, Edit.of(ann.details, from_march)))
    _ = enter_and_close(elm.ann, elm.id, february_bill)
    elm.ann.send(Server.houses.hand_over(elm.id, person(elm.ann, elm.id, "Bo").id))
    remove(elm.bo, elm.id, "Ann")
    tab = elm.ann.open_tab("/")
    tab.click("Electricity, Feb 1 to Feb 28, 2027")
    expect tab.texts(css("tbody strong")) == ["$75.00", "$75.00"]
    expect tab.count(css("main section")) == 1
  })
}

test "a removed housemate is shown their debt and their bill, and nothing that they can't use"
    with test_tabs {
  play(() => {
    (elm, _) = without_cy()
    tab = elm.cy.open_tab("/")
    expect tab.has_text(css("main"), "You've been removed from this house.")
    expect tab.texts(css("header nav a")) == ["Bills", "History"]
    expect tab.texts(css(".stats div")) == ["You owe $58.00"]
    expect tab.texts(css(".debts h3")) == ["You owe Ann $58.00"]
    expect tab.texts(css(".debts button")) == ["Record a payment"]

    tab.click("Electricity, Feb 1 to Feb 28, 2027")
    expect tab.texts(css("tbody tr")) == [
      "A Ann 28 0 0 $10.00 $48.00 $58.00 Nothing due",
      "B Bo 14 14 0 $10.00 $24.00 $34.00 Unpaid",
      "C Cy 28 0 0 $10.00 $48.00 $58.00 Unpaid",
    ]
    expect tab.texts(css("[role=tab]")) == ["You"] and tab.count(css(".night.home")) == 28
    expect tab.count(css("main a, tbody button, .strip")) == 0

    _ = elm.cy.send(Server.invitations.accept(invite(elm.ann, elm.id, since_january("Cy"))))
    tab.visit("/houses")
    expect tab.texts(css(".house-link")) == ["Elm Street"]
    tab.click("Elm Street")
    expect tab.texts(css("header nav a")) == ["Bills", "History", "Nights", "Housemates"]
    tab.click("Mark paid: Cy, Electricity, Feb 1 to Feb 28, 2027")
    expect tab.texts(css(".stats dd"))[0] == "$0.00"
  })
}

test "someone who is removed loses the calendars or the housemates on their screen" with test_tabs {
  screen = each("nights?month=2027-02", "housemates")
  play(() => {
    elm = elm_street()
    _ = enter_and_close(elm.ann, elm.id, february_bill)
    tab = elm.cy.open_tab("/houses/{elm.id}/{screen}")
    expect tab.has_text(css("main"), "Bo")
    remove(elm.ann, elm.id, "Cy")
    expect becomes_true(5s, () => tab.screen().contains("You've been removed"))
    for reloads in [false, true] {
      if reloads { tab.reload() }
      expect tab.has_text(css("main"), "You've been removed")
      expect not tab.screen().contains("Bo") and tab.count(css("main button")) == 0
    }
  })
}

test "someone who is removed loses the bill that's on their screen" with test_tabs {
  play(() => {
    (elm, id) = busy_february()
    tab = open_bill(elm.cy, elm.id, id)
    remove(elm.ann, elm.id, "Cy")
    expect becomes_true(5s, () => tab.is_visible("That isn't one of your houses."))
    expect not tab.screen().contains("$")
    expect elm.cy.send(closing(elm.ann, elm.id, id)) fails e and e.kind is :not_found
    expect amounts(elm.bo, elm.id, id) == ["Ann 88.04", "Bo 61.96"]
  })
}

test "someone who has been removed undoes a settlement from their history" with test_tabs {
  play(() => {
    (elm, _) = three_bills()
    remove(elm.ann, elm.id, "Bo")
    _ = elm.cy.send(settling(elm.cy, elm.id, "Bo"))
    tab = elm.bo.open_tab("/houses/{elm.id}/history")
    tab.click("Undo settling $5.00 with Cy")
    tab.click("Undo it")
    tab.click("Bills")
    expect tab.texts(css(".debts h3")) == ["You owe Ann $30.00", "Cy owes you $5.00"]
  })
}

test "someone who has held two places is shown both shares of a closed bill" with test_tabs {
  play(() => {
    (ann, house) = start_house()
    until_the_7th = Stay { first: day(1, 1), last: day(2, 7) }
    bo = move_in(ann, house, Details { name: "Bo", stay: until_the_7th })
    code = invite(ann, house, Details { name: "Bo again", stay: Stay { first: day(2, 14) } })
    id = enter_and_close(ann, house, february_bill)
    remove(ann, house, "Bo")
    _ = bo.send(Server.invitations.accept(code))

    // That's 28, 7 and 15 nights, at $3 each.
    tab = bo.open_tab("/")
    expect tab.texts(css(".stats div"))[0] == "You owe $66.00"
    expect tab.texts(css("tbody strong")) == ["$66.00"]
    tab.visit("/houses/{house}/bills/{id}")
    expect tab.texts(css(".stats div"))[0] == "Your share $66.00"
    expect tab.texts(css("[role=tab]")) == ["You", "You"] and tab.count(css(".cost")) == 7
  })
}
