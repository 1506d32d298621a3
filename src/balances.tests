import calls { Edit }
import test_tabs { css }
import server/scenarios
import ../share/bill { Bill }
import ../share/dates { february }
import ./bills
import ./housemates
import ./houses
import ./nights
import ./invitations
import ./main { play }
import ./statements
import ./sample_house {
  busy_february, closing, elm_street, enter_and_close, february_bill, fixed_bill, invite, mark,
  owed_to, person, remove, since_january, since_march, three_bills, unpaid,
}

with scenarios

test "two people's shares of each other's bills are netted" {
  play(() => {
    (elm, bills) = three_bills()
    expect owed_to(elm.ann, elm.id) == "Bo 30.00, Cy 35.00"
    expect owed_to(elm.bo, elm.id) == "Ann -30.00, Cy 5.00"
    expect owed_to(elm.cy, elm.id) == "Ann -35.00, Bo -5.00"
    expect elm.bo.send(Server.statements.one(elm.id, bills.gas)).shares.map(it => it.payment)
      == [:unpaid, :not_due, :unpaid]
    expect mark(elm.ann, elm.id, bills.gas, "Cy", true) fails e and e.kind is :forbidden

    mark(elm.cy, elm.id, bills.electricity, "Cy", true)
    expect owed_to(elm.ann, elm.id) == "Bo 30.00, Cy -15.00"
  })
}

test "a share of nothing isn't a debt" {
  play(() => {
    elm = elm_street()
    elm.bo.send(Server.nights.set_away(elm.id, true, february(1, 28)))
    _ = enter_and_close(elm.ann, elm.id, Bill { ..february_bill, fixed: 0 })
    expect unpaid(elm.ann, elm.id).map(it => it.debtor.name) == ["Cy"]
  })
}

test "a former organizer is still owed for a bill that they had no share of" {
  play(() => {
    elm = elm_street()
    ann = person(elm.ann, elm.id, "Ann")
    from_march = since_march("Ann")
    _ = elm.ann.send(Server.housemates.update(elm.id, ann.id, Edit.of(ann.details, from_march)))
    _ = enter_and_close(elm.ann, elm.id, february_bill)
    elm.ann.send(Server.houses.hand_over(elm.id, person(elm.ann, elm.id, "Bo").id))
    expect unpaid(elm.ann, elm.id).map(it => it.cents) == [7500, 7500]
  })
}

test "someone who has held two places has one card, under the name that they have now" {
  play(() => {
    (elm, _) = three_bills()
    remove(elm.ann, elm.id, "Bo")
    code = invite(elm.ann, elm.id, since_january("Robert"))
    _ = elm.enter_and_close(fixed_bill(:water, 30), "Ann")
    expect owed_to(elm.ann, elm.id) == "Bo 30.00, Cy 45.00, Robert 10.00"

    _ = elm.bo.send(Server.invitations.accept(code))
    expect owed_to(elm.ann, elm.id) == "Cy 45.00, Robert 40.00"
    expect owed_to(elm.bo, elm.id) == "Ann -40.00, Cy 5.00"
  })
}

test "nothing is due from a payer who comes to hold another of their bill's shares" {
  play(() => {
    elm = elm_street()
    code = invite(elm.ann, elm.id, since_january("Bo again"))
    id = elm.enter_and_close(fixed_bill(:water, 40), "Bo")
    remove(elm.ann, elm.id, "Bo")
    _ = elm.bo.send(Server.invitations.accept(code))
    expect owed_to(elm.bo, elm.id) == "Ann 10.00, Cy 10.00"
    expect elm.bo.send(Server.statements.one(elm.id, id)).shares.map(it => it.payment)
      == [:unpaid, :not_due, :unpaid, :not_due]
  })
}

// ## Through the page

test "each card's lines add up to its balance, and the balances to the totals" with test_tabs {
  play(() => {
    (elm, _) = three_bills()
    [anns, bos, cys] = [elm.ann, elm.bo, elm.cy].map(it => it.open_tab("/")) else never
    open_bills = "Your share of open bills $0.00"
    expect anns.texts(css(".stats div")) == ["Owed to you $65.00", open_bills]
    expect bos.texts(css(".stats div")) == ["You owe $30.00", "Owed to you $5.00", open_bills]
    expect cys.texts(css(".stats div")) == ["You owe $40.00", open_bills]
    expect bos.texts(css(".debts h3")) == ["You owe Ann $30.00", "Cy owes you $5.00"]
    expect bos.texts(css(".debts li")) == [
      "Electricity, your share Feb 1 to Feb 28, 2027 $50.00 Mark paid",
      "Gas, Ann's share Feb 1 to Feb 28, 2027 -$20.00 Mark paid",
      "Gas, Cy's share Feb 1 to Feb 28, 2027 $20.00 Mark paid",
      "Internet, your share Feb 1 to Feb 28, 2027 -$15.00 Mark paid",
    ]

    cys.click("Mark paid: Cy, Electricity, Feb 1 to Feb 28, 2027")
    expect cys.texts(css(".debts h3")).sorted() == ["Ann owes you $15.00", "You owe Bo $5.00"]
  })
}

test "the first screen adds up what's unpaid, apart from what's still open" with test_tabs {
  play(() => {
    (elm, id) = busy_february()
    internet = fixed_bill(:internet, 45)
    elm.ann.send(closing(elm.ann, elm.id, id))
    _ = enter_and_close(elm.ann, elm.id, internet)
    _ = elm.ann.send(Server.bills.add(elm.id, Bill { ..february_bill, utility: :gas, usage: 8 }))

    (anns, bos) = (elm.ann.open_tab("/"), elm.bo.open_tab("/"))
    expect anns.texts(css(".stats div"))
      == ["Owed to you $128.00", "Your share of open bills $12.80"]
    expect anns.texts(css(".debts h3")) == ["Bo owes you $52.00", "Cy owes you $76.00"]
    expect bos.texts(css(".stats div")) == ["You owe $52.00", "Your share of open bills $11.80"]
    expect bos.texts(css(".debts li")) == [
      "Electricity, your share Feb 1 to Feb 28, 2027 $37.00 Mark paid",
      "Internet, your share Feb 1 to Feb 28, 2027 $15.00 Mark paid",
    ]

    bos.click("Mark paid: Bo, Electricity, Feb 1 to Feb 28, 2027")
    expect bos.texts(css(".debts h3")) == ["You owe Ann $15.00"]
    expect scenarios.becomes_true(5s, () => anns.texts(css(".stats dd"))[0] == "$91.00")
    bos.click("Undo")
    expect bos.texts(css(".debts h3")) == ["You owe Ann $52.00"]
  })
}
