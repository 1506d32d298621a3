// Settling up, and undoing it.
import calls { Seen }
import tasks
import test_tabs { css }
import server/scenarios
import ./balances
import ./history
import ./main { play }
import ./page_steps { press }
import ./sample_house {
  ElmStreet, elm_street, february_bill, fixed_bill, history_of, mark, owed_to, settling,
  three_bills,
}
import ./statements { ShareStatus }
import ./transfers

with scenarios

// Whether each share of a bill is paid, which all three have to be told alike.
fn statuses(elm: ElmStreet, id: Str) -> List<ShareStatus> {
  seen = [elm.ann, elm.bo, elm.cy].map(
    it => it.send(Server.statements.one(elm.id, id)).shares.map(share => share.payment)
  )
  expect seen[0] == seen[1] and seen[1] == seen[2]
  seen[0]
}

test "settling up clears the card, and undoing it puts back just the lines that it covered" {
  play(() => {
    (elm, bills) = three_bills()
    cash = elm.pay(elm.bo, :sender, "Ann", 10, note: "Cash")
    elm.bo.send(Server.transfers.cancel(elm.id, elm.pay(elm.ann, :receiver, "Bo", 25)))
    id = elm.bo.send(settling(elm.bo, elm.id, "Ann"))
    expect owed_to(elm.bo, elm.id) == "Cy 5.00"
      and owed_to(elm.cy, elm.id) == "Ann -35.00, Bo -5.00"
    expect statuses(elm, bills.electricity) == [:not_due, :paid, :unpaid]
    expect statuses(elm, bills.gas) == [:paid, :not_due, :unpaid]

    for party in [elm.ann, elm.bo] {
      mark(party, elm.id, bills.electricity, "Bo", true)
      expect mark(party, elm.id, bills.electricity, "Bo", false) fails e
        and e.message.contains("has been settled")
      expect party.send(Server.transfers.cancel(elm.id, cash)) fails e
        and e.message.contains("has been settled")
      expect party.send(Server.transfers.cancel(elm.id, id)) fails e and e.kind is :not_found
      expect party.send(Server.transfers.undo(elm.id, cash)) fails e and e.kind is :not_found
    }

    for asked in [id, "no-such-settlement"] {
      expect elm.cy.send(Server.transfers.undo(elm.id, asked)) fails e
        and e.message == "You have no such settlement."
    }

    scenarios.kill()
    scenarios.start([])
    for party in [elm.ann, elm.bo] {
      party.send(Server.transfers.undo(elm.id, id))
      expect owed_to(elm.bo, elm.id) == "Ann -20.00, Cy 5.00"
      expect statuses(elm, bills.electricity) == [:not_due, :unpaid, :unpaid]
      expect statuses(elm, bills.gas) == [:unpaid, :not_due, :unpaid]
    }
  })
}

test "a share that was marked before a settlement isn't covered by it, and can be marked as unpaid" {
  play(() => {
    elm = elm_street()
    id = elm.enter_and_close(february_bill, "Ann")
    mark(elm.ann, elm.id, id, "Bo", true)
    _ = elm.pay(elm.bo, :sender, "Ann", 50)
    expect owed_to(elm.ann, elm.id) == "Bo -50.00, Cy 50.00"

    settlement = elm.ann.send(settling(elm.ann, elm.id, "Bo"))
    mark(elm.ann, elm.id, id, "Bo", false)
    expect owed_to(elm.bo, elm.id) == "Ann -50.00"
    expect history_of(elm.ann, elm.id)
      == ["settlement of 50.00 from Ann, by Ann", "payment of 50.00 from Bo, by Bo"]

    elm.bo.send(Server.transfers.undo(elm.id, settlement))
    expect elm.bo.send(Server.balances.cards(elm.id)).map(it => (it.cents, it.lines.size))
      == [(0, 2)]
  })
}

test "undoing a settlement again leaves a later one of the same lines alone" {
  play(() => {
    (elm, bills) = three_bills()
    mark(elm.ann, elm.id, bills.gas, "Ann", true)
    undoing = Server.transfers.undo(elm.id, elm.bo.send(settling(elm.bo, elm.id, "Ann")))
    elm.ann.send(undoing)
    expect owed_to(elm.bo, elm.id) == "Ann -50.00, Cy 5.00"
    _ = elm.ann.send(settling(elm.ann, elm.id, "Bo"))
    elm.bo.send(undoing)
    expect owed_to(elm.bo, elm.id) == "Cy 5.00"
  })
}

test "settling is refused after a new bill, and an undone settlement joins the newer lines" {
  play(() => {
    (elm, bills) = three_bills()
    for_30 = settling(elm.bo, elm.id, "Ann")
    _ = elm.enter_and_close(fixed_bill(:water, 30), "Ann")
    expect elm.bo.send(for_30) fails e and e.code == "changed_elsewhere"
    expect owed_to(elm.bo, elm.id) == "Ann -40.00, Cy 5.00"
    expect statuses(elm, bills.electricity) == [:not_due, :unpaid, :unpaid]

    id = elm.bo.send(settling(elm.bo, elm.id, "Ann"))
    _ = elm.enter_and_close(fixed_bill(:trash, 15), "Bo")
    expect owed_to(elm.bo, elm.id) == "Ann 5.00, Cy 10.00"
    elm.bo.send(Server.transfers.undo(elm.id, id))
    expect owed_to(elm.bo, elm.id) == "Ann -35.00, Cy 10.00"
  })
}

test "two people who settle up at the same moment make one settlement" {
  play(() => {
    (elm, _) = three_bills()
    _ = elm.enter_and_close(fixed_bill(:water, 30), "Ann")
    both = [(elm.ann, settling(elm.ann, elm.id, "Bo")), (elm.bo, settling(elm.bo, elm.id, "Ann"))]
    statuses =
      simulate(only: [], () => tasks.map_index(2, i => both[i].0.post_call(both[i].1).status()))
    expect statuses.sorted() == [200, 400]
    expect elm.bo.send(Server.history.page(elm.id, none)).entries.map(it => it.cents) == [4000]
  })
}

test "a card is settled once and in full, even if the server crashes or its disk fails" {
  play(() => {
    (elm, _) = three_bills()
    settle_it = settling(elm.bo, elm.id, "Ann")
    same_call = elm.bo.with_header("idempotency-key", "settling")
    _ = simulate(() => same_call.post_call(settle_it))
    _ = same_call.send(settle_it)
    expect elm.bo.send(Server.history.page(elm.id, none)).entries.map(it => it.cents) == [3000]
    expect owed_to(elm.bo, elm.id) == "Cy 5.00"
  })
}

test "settling is refused if the lines have changed but the balance hasn't, and only for its own card" {
  play(() => {
    (elm, _) = three_bills()
    first = elm.pay(elm.bo, :sender, "Ann", 10)
    (with_ann, with_cy) = (settling(elm.bo, elm.id, "Ann"), settling(elm.bo, elm.id, "Cy"))
    elm.ann.send(Server.transfers.cancel(elm.id, first))
    _ = elm.pay(elm.ann, :receiver, "Bo", 10)
    expect elm.bo.send(with_ann) fails e and e.code == "changed_elsewhere"
    _ = elm.bo.send(with_cy)
  })
}

test "an even card stays, with its shares unpaid, until it's settled" {
  play(() => {
    (elm, bills) = three_bills()
    _ = elm.pay(elm.cy, :sender, "Bo", 5)
    card = copy elm.bo.send(Server.balances.cards(elm.id))[1]
    expect card.cents == 0 and card.lines.size == 3
    expect statuses(elm, bills.gas)[2] == :unpaid and statuses(elm, bills.internet)[1] == :unpaid

    // The organizer has no say, even with all that Bo would send.
    settle_it = Server.transfers.settle(elm.id, card.other.id, Seen.of(card.terms))
    expect elm.ann.send(settle_it) fails e and e.code == "changed_elsewhere"
    id = elm.bo.send(settle_it)
    expect elm.ann.send(Server.transfers.undo(elm.id, id)) fails e and e.kind is :not_found
    expect statuses(elm, bills.gas)[2] == :paid and statuses(elm, bills.internet)[1] == :paid
  })
}

// ## Through the page

test "the question says who pays whom how much, and settling leaves no button on the bill"
    with test_tabs {
  play(() => {
    (elm, bills) = three_bills()
    _ = [elm.pay(elm.bo, :sender, "Ann", 10), elm.pay(elm.cy, :sender, "Bo", 5)]
    (anns, bos) = (elm.ann.open_tab("/"), elm.bo.open_tab("/"))
    expect press(anns, "Settle up with Bo").starts_with("Bo pays you $20.00. That settles 3 lines")
    expect press(bos, "Settle up with Ann").starts_with("You pay Ann $20.00.")
    bos.click("Settle up")
    expect bos.texts(css(".debts h3")) == ["You and Cy are even"]
    anns.click("Settle up")
    expect anns.has_text(css("body"), "There's nothing left")

    expect press(bos, "Settle up with Cy").starts_with("You're even, so there's nothing to pay.")
    bos.click("Settle up")
    expect bos.count(css(".debts")) == 0
    bos.visit("/houses/{elm.id}/bills/{bills.gas}")
    expect bos.texts(css("tbody td:last-child")) == ["Paid", "Nothing due", "Paid"]
  })
}

test "settling is stopped if a bill is closed while the question is open" with test_tabs {
  play(() => {
    (elm, _) = three_bills()
    tab = elm.bo.open_tab("/")
    expect press(tab, "Settle up with Ann").starts_with("You pay Ann $30.00.")
    _ = elm.enter_and_close(fixed_bill(:water, 30), "Ann")
    scenarios.wait(each(0s, 5s))
    tab.click("Settle up")
    expect tab.has_text(css("body"), "nothing was settled")
    expect scenarios.becomes_true(5s, () => tab.texts(css(".debts h3"))[0] == "You owe Ann $40.00")

    expect press(tab, "Settle up with Ann").starts_with("You pay Ann $40.00.")
    tab.click("Settle up")
    expect owed_to(elm.bo, elm.id) == "Cy 5.00"
  })
}

test "a long card shows its first lines until it's asked for the rest" with test_tabs {
  play(() => {
    (elm, _) = three_bills()
    for _ in 0..19 { _ = elm.pay(elm.bo, :sender, "Ann", 1) }
    tab = elm.bo.open_tab("/")
    expect tab.count(css(".debts .card:first-child li")) == 20
    tab.click("Show all 21 lines")
    expect tab.count(css(".debts .card:first-child li")) == 21
  })
}
