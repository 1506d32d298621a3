// Recording and canceling payments.
import test_tabs { BrowserTab, css }
import server/scenarios
import ./account { joined }
import ./invitations
import ./main { play }
import ./statements
import ./sample_house {
  elm_street, invite, move_in, owed_to, person, remove, since_january, since_march, start_house,
  three_bills,
}

with scenarios

test "a payment moves the balance, can turn it around, and can be canceled by either of the two" {
  play(() => {
    (elm, bills) = three_bills()
    cash = elm.pay(elm.bo, :sender, "Ann", 10, note: "Cash")
    expect owed_to(elm.bo, elm.id) == "Ann -20.00, Cy 5.00"
    more = elm.pay(elm.ann, :receiver, "Bo", 25)
    expect owed_to(elm.ann, elm.id) == "Bo -5.00, Cy 35.00"
    expect elm.cy.send(Server.statements.one(elm.id, bills.electricity)).shares[1].payment
      == :unpaid

    for canceler in [elm.bo, elm.ann] {
      canceler.send(Server.transfers.cancel(elm.id, more))
      expect owed_to(elm.bo, elm.id) == "Ann -20.00, Cy 5.00"
    }

    for id in [cash, "no-such-payment"] {
      expect elm.cy.send(Server.transfers.cancel(elm.id, id)) fails e
        and e.kind is :not_found
        and e.message == "You have no such payment."
    }

    expect owed_to(elm.cy, elm.id) == "Ann -35.00, Bo -5.00"
  })
}

test "the organizer can't cancel other people's payment" {
  play(() => {
    elm = elm_street()
    id = elm.pay(elm.bo, :sender, "Cy", 10)
    expect elm.ann.send(Server.transfers.cancel(elm.id, id)) fails e and e.kind is :not_found
    expect owed_to(elm.ann, elm.id) == "" and owed_to(elm.cy, elm.id) == "Bo -10.00"
  })
}

test "a payment is from 0.01 to 1,000,000, with a note of up to 200 characters" {
  play(() => {
    elm = elm_street()
    ann = person(elm.ann, elm.id, "Ann").id
    for (amount, size, is_saved) in [
      ("0", 0, false), ("-1", 0, false), ("1000000.01", 0, false), ("1", 201, false),
      ("0.01", 200, true), ("1000000", 0, true),
    ] {
      fields = `"house_id":"` + elm.id + `","other_id":"` + ann + `","side":"sender"`
      body = "\{{fields},\"amount\":{amount},\"note\":\"{"é".repeat(size)}\"}"
      reply = elm.bo.with_header("idempotency-key", "{amount}-{size}")
        .post("/_calls/transfers/record", body)
      expect reply.status() == if is_saved { 200 } else { 400 }
    }

    expect owed_to(elm.bo, elm.id) == "Ann 1000000.01"
  })
}

test "a payment is with another housemate, or someone on one's cards" {
  play(() => {
    ((elm, _), (mal, next_door)) = (three_bills(), start_house("Mal"))
    _ = move_in(elm.ann, elm.id, since_march("Di"))
    [bo, cy, di] = ["Bo", "Cy", "Di"].map(name => person(elm.ann, elm.id, name).id) else never
    for name in ["Bo", "Cy", "Di"] { remove(elm.ann, elm.id, name) }
    _ = elm.bo.send(Server.invitations.accept(invite(elm.ann, elm.id, since_january("Bo"))))

    expect elm.pay(elm.bo, :sender, "Bo", 1) fails e and e.kind is :invalid
    for id in [bo, di, person(mal, next_door, "Mal").id] {
      expect elm.bo.send(Server.transfers.record(elm.id, id, :sender, 1, "")) fails e
        and e.kind is :not_found
    }

    _ = elm.bo.send(Server.transfers.record(elm.id, cy, :sender, 1, ""))
    expect owed_to(elm.cy, elm.id) == "Ann -35.00, Bo -6.00"
  })
}

test "someone who was removed twice is offered once, and not at all once they're back" {
  play(() => {
    elm = elm_street()
    offered = Server.transfers.removed_partners(elm.id)
    for (was, now) in [("Bo", "Bob"), ("Bob", "Robert")] {
      elm.bo.send(Server.transfers.cancel(elm.id, elm.pay(elm.ann, :sender, was, 5)))
      remove(elm.ann, elm.id, was)
      expect elm.ann.send(offered).map(it => it.name) == [was]
      _ = elm.bo.send(Server.invitations.accept(invite(elm.ann, elm.id, since_january(now))))
      expect elm.ann.send(offered).is_empty()
    }
  })
}

test "a payment with a place that's waiting goes to whoever takes it" {
  play(() => {
    elm = elm_street()
    code = invite(elm.ann, elm.id, since_march("Di"))
    id = elm.pay(elm.bo, :receiver, "Di", 10)
    di = joined("Di")
    _ = di.send(Server.invitations.accept(code))
    expect owed_to(di, elm.id) == "Bo 10.00"
    di.send(Server.transfers.cancel(elm.id, id))
    expect owed_to(elm.bo, elm.id) == ""
  })
}

// ## Through the page

fn record_on_card(tab: BrowserTab, other: Str, amount: Str) {
  tab.click("Record a payment with {other}")
  tab.type("Amount", amount)
  tab.click("Record")
}

test "a payment is recorded from a card, in the direction that's owed, and canceled there"
    with test_tabs {
  play(() => {
    (elm, _) = three_bills()
    (anns, bos) = (elm.ann.open_tab("/"), elm.bo.open_tab("/"))
    bos.click("Record a payment with Ann")
    bos.type("Note (optional)", "Cash")
    for amount in ["0", "1000000.01"] {
      bos.type("Amount", amount)
      bos.click("Record")
      expect bos.has_text(css("dialog"), "Enter an amount from 0.01 to 1,000,000.")
    }

    bos.type("Amount", "10")
    bos.click("Record")
    expect bos.texts(css(".debts h3"))[0] == "You owe Ann $20.00"
    line = copy bos.texts(css(".debts li"))[2]
    expect line.starts_with("You paid Ann Mar 1, 2027") and line.ends_with("· Cash -$10.00 Cancel")

    record_on_card(anns, "Bo", "25")
    expect anns.texts(css(".debts h3"))[0] == "You owe Bo $5.00"
    expect anns.texts(css(".debts .card:first-child .number"))
      == ["-$50.00", "$20.00", "$10.00", "$25.00"]

    bos.reload()
    bos.click("Cancel $25.00 from Bo to Ann")
    bos.click("Cancel it")
    expect bos.texts(css(".debts h3"))[0] == "You owe Ann $20.00"
  })
}

test "a payment can be with a housemate who has no card, and outlasts a removal" with test_tabs {
  play(() => {
    (elm, _) = three_bills()
    di = move_in(elm.ann, elm.id, since_march("Di"))
    tab = di.open_tab("/")
    tab.click("Record a payment")
    expect tab.texts(css("[name=other_id] option")) == ["Choose someone", "Ann", "Bo", "Cy"]
    tab.type("With", "Ann")
    tab.type("Amount", "25")
    tab.click("Record")

    remove(elm.ann, elm.id, "Di")
    tab.reload()
    expect tab.texts(css(".debts h3")) == ["Ann owes you $25.00"] and tab.is_visible("No bills")
    expect tab.texts(css("main button, main a")) == ["Record a payment"]
    tab.click("Record a payment with Ann")
    expect tab.texts(css("dialog option")) == ["Ann", "They paid me"]
    tab.click("Cancel")
    record_on_card(tab, "Ann", "25")
    expect tab.texts(css(".debts h3")) == ["You and Ann are even"]

    anns = elm.ann.open_tab("/")
    anns.click(css("header button", text: "Record a payment"))
    expect anns.texts(css("[name=other_id] option"))
      == ["Choose someone", "Bo", "Cy", "Di (removed)"]
  })
}

test "a payment that someone cancels after they were removed can be recorded again" with test_tabs {
  play(() => {
    elm = elm_street()
    [ann, bo] = ["Ann", "Bo"].map(name => person(elm.ann, elm.id, name).id) else never
    id = elm.pay(elm.ann, :sender, "Bo", 200)
    remove(elm.ann, elm.id, "Bo")
    elm.bo.send(Server.transfers.cancel(elm.id, id))
    expect owed_to(elm.bo, elm.id) == ""
    for (asker, other) in [(elm.bo, ann), (elm.cy, bo)] {
      for side in Side.all {
        expect asker.send(Server.transfers.record(elm.id, other, side, 1, "")) fails _
      }
    }

    (anns, cys) = (elm.ann.open_tab("/"), elm.cy.open_tab("/"))
    for tab in [anns, cys] { tab.click("Record a payment") }
    expect cys.texts(css("[name=other_id] option")) == ["Ann"]
    expect anns.texts(css("[name=other_id] option")) == ["Choose someone", "Cy", "Bo (removed)"]
    anns.type("With", "Bo (removed)")
    anns.type("Amount", "200")
    anns.click("Record")
    expect anns.texts(css(".debts h3")) == ["Bo owes you $200.00"]
    bos = elm.bo.open_tab("/")
    expect bos.texts(css(".debts h3")) == ["You owe Ann $200.00"]
    for (tab, paid) in [(anns, "You paid Bo $200.00"), (bos, "Ann paid you $200.00")] {
      tab.click("History")
      expect tab.texts(css("article h2, article .badge")) == [paid, paid, "Canceled"]
    }
  })
}

test "a payment keeps its direction if the balance turns around while it's being typed"
    with test_tabs {
  play(() => {
    (elm, _) = three_bills()
    tab = elm.bo.open_tab("/")
    tab.click("Record a payment with Ann")
    tab.type("Amount", "10")
    _ = elm.pay(elm.ann, :receiver, "Bo", 50)
    scenarios.wait(5s)
    tab.click("Record")
    expect owed_to(elm.bo, elm.id) == "Ann 30.00, Cy 5.00"
  })
}

test "a payment is recorded once, whatever the network does" with test_tabs {
  play(() => {
    (elm, _) = three_bills()
    tab = elm.bo.open_tab("/")
    tab.click("Record a payment with Ann")
    tab.type("Amount", "10")
    tab.set_network(each(:lost_request(1), :lost_reply(1), :repeat(5s)))
    tab.click("Record")
    scenarios.wait(45s)
    expect owed_to(elm.bo, elm.id) == "Ann -20.00, Cy 5.00" and not tab.is_visible("New payment")
  })
}
