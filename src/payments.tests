import calls { Edit, Seen }
import test_tabs { css }
import server/scenarios
import ../share/dates { Stay, day, february }
import ./account { joined }
import ./bills
import ./statements
import ./housemates { Details }
import ./houses
import ./invitations
import ./main { play }
import ./nights
import ./sample_house {
  busy_february, closing, elm_street, february_bill, history_of, invite, mark, move_in, owed_to,
  person, since_january, start_house, unpaid,
}
import ../share/bill { Bill }

with scenarios

test "only the two people concerned can say that a share is paid, once its bill is closed" {
  play(() => {
    (elm, id) = busy_february()
    bo_id = person(elm.ann, elm.id, "Bo").id
    paying = Server.payments.set_paid(elm.id, id, bo_id, true)
    expect elm.bo.send(paying) fails e and e.message == "That share isn't due."
    expect unpaid(elm.bo, elm.id).is_empty()

    elm.ann.send(closing(elm.ann, elm.id, id))
    expect unpaid(elm.ann, elm.id).map(debt => debt.cents) == [3700, 6100]
    expect unpaid(elm.cy, elm.id).map(debt => debt.cents) == [6100]
    expect elm.cy.send(paying) fails e and e.kind is :forbidden
    elm.bo.send(paying)
    elm.ann.send(paying)
    expect unpaid(elm.ann, elm.id).map(debt => debt.cents) == [6100]
    elm.ann.send(Server.payments.set_paid(elm.id, id, bo_id, false))
    expect unpaid(elm.bo, elm.id).map(debt => debt.cents) == [3700]
  })
}

test "a share of nothing isn't a debt" {
  play(() => {
    elm = elm_street()
    elm.bo.send(Server.nights.set_away(elm.id, true, february(1, 28)))
    id = elm.ann.send(Server.bills.add(elm.id, Bill { ..february_bill, fixed: 0 }))
    elm.ann.send(closing(elm.ann, elm.id, id))
    expect unpaid(elm.ann, elm.id).map(it => it.debtor.name) == ["Cy"]
  })
}

test "a former organizer is still owed for a bill that they had no share of" {
  play(() => {
    elm = elm_street()
    ann = person(elm.ann, elm.id, "Ann")
    from_march = Details { name: "Ann", stay: Stay { first: day(3, 1) } }
    _ = elm.ann.send(Server.housemates.update(elm.id, ann.id, Edit.of(ann.details, from_march)))
    elm.ann.send(closing(elm.ann, elm.id, elm.ann.send(Server.bills.add(elm.id, february_bill))))
    elm.ann.send(Server.houses.hand_over(elm.id, person(elm.ann, elm.id, "Bo").id))
    expect unpaid(elm.ann, elm.id).map(it => it.cents) == [7500, 7500]
  })
}

test "a new organizer can't mark a share that's owed to the old one" {
  play(() => {
    (elm, id) = busy_february()
    elm.ann.send(closing(elm.ann, elm.id, id))
    elm.ann.send(Server.houses.hand_over(elm.id, person(elm.ann, elm.id, "Bo").id))
    paying = Server.payments.set_paid(elm.id, id, person(elm.ann, elm.id, "Cy").id, true)
    expect elm.bo.send(paying) fails e and e.kind is :forbidden
    elm.ann.send(paying)
    expect unpaid(elm.cy, elm.id).is_empty()
  })
}

test "someone who is removed and invited back can still see and settle what they owe" {
  play(() => {
    (elm, id) = busy_february()
    elm.ann.send(closing(elm.ann, elm.id, id))
    cy = person(elm.ann, elm.id, "Cy")
    elm.ann.send(Server.housemates.remove(elm.id, Seen.of(cy)))
    _ = elm.cy.send(Server.invitations.accept(invite(elm.ann, elm.id, since_january("Cy"))))
    expect unpaid(elm.ann, elm.id).map(it => it.cents) == [3700, 6100]
    expect unpaid(elm.cy, elm.id).map(it => it.cents) == [6100]
    elm.cy.send(Server.payments.set_paid(elm.id, id, cy.id, true))
    expect unpaid(elm.ann, elm.id).map(it => it.cents) == [3700]
  })
}

test "someone new gets nothing of a removed housemate's by having the same name" {
  play(() => {
    (elm, id) = busy_february()
    elm.ann.send(closing(elm.ann, elm.id, id))
    elm.ann.send(Server.housemates.remove(elm.id, Seen.of(person(elm.ann, elm.id, "Cy"))))
    newcomer = joined("Cyril")
    _ = newcomer.send(Server.invitations.accept(invite(elm.ann, elm.id, since_january("Cy"))))
    expect unpaid(newcomer, elm.id).is_empty()
    expect newcomer.send(Server.statements.list(elm.id)).is_empty()
  })
}

test "whoever takes a waiting place has its marks in their history, and can take one off" {
  play(() => {
    elm = elm_street()
    code = invite(elm.ann, elm.id, since_january("Di"))
    id = elm.enter_and_close(Bill { ..february_bill, fixed: 40 }, "Ann")
    mark(elm.ann, elm.id, id, "Di", true)
    di = joined("Di")
    _ = di.send(Server.invitations.accept(code))
    expect owed_to(di, elm.id) == ""
    expect history_of(di, elm.id) == ["mark of 40.00 from Di, by Ann"]

    mark(di, elm.id, id, "Di", false)
    expect history_of(di, elm.id).is_empty() and history_of(elm.ann, elm.id).is_empty()
    expect owed_to(di, elm.id) == "Ann -40.00"
  })
}

// ## Through the page

test "the first screen adds up what's unpaid, apart from what's still open" with test_tabs {
  play(() => {
    (elm, id) = busy_february()
    internet = Bill { ..february_bill, utility: :internet, fixed: 45, usage: 0 }
    elm.ann.send(closing(elm.ann, elm.id, id))
    elm.ann.send(closing(elm.ann, elm.id, elm.ann.send(Server.bills.add(elm.id, internet))))
    _ = elm.ann.send(Server.bills.add(elm.id, Bill { ..february_bill, utility: :gas, usage: 8 }))

    (anns, bos) = (elm.ann.open_tab("/"), elm.bo.open_tab("/"))
    expect anns.texts(css(".stats div"))
      == ["Owed to you $128.00", "Your share of open bills $12.80"]
    expect anns.texts(css(".debts h3")) == ["Bo owes you $52.00", "Cy owes you $76.00"]
    expect bos.texts(css(".stats div")) == ["You owe $52.00", "Your share of open bills $11.80"]
    expect bos.texts(css(".debts li")) == [
      "Electricity, your share Feb 1 to Feb 28, 2027 $37.00 Mark paid",
      "Internet, your share Feb 1 to Feb 28, 2027 $15.00 Mark paid",
    ]

    bos.click("Mark paid: Bo, Electricity, Feb 1 to Feb 28, 2027")
    expect bos.texts(css(".debts h3")) == ["You owe Ann $15.00"]
    expect scenarios.becomes_true(5s, () => anns.texts(css(".stats dd"))[0] == "$91.00")
    bos.click("Undo")
    expect bos.texts(css(".debts h3")) == ["You owe Ann $52.00"]
  })
}

test "a closed bill shows who has paid, with a button on just the reader's own share"
    with test_tabs {
  play(() => {
    (elm, id) = busy_february()
    elm.ann.send(closing(elm.ann, elm.id, id))
    tab = elm.bo.open_tab("/houses/{elm.id}/bills/{id}")
    tab.click("Mark paid: Bo")
    expect tab.texts(css("tbody td:last-child")) == ["Nothing due", "Paid Mark unpaid", "Unpaid"]
    tab.click("Mark unpaid: Bo")
    expect tab.texts(css("tbody .badge")) == ["Unpaid", "Unpaid"]
  })
}

test "someone who has held two places is shown both shares of a closed bill" with test_tabs {
  play(() => {
    (ann, house) = start_house()
    until_the_7th = Stay { first: day(1, 1), last: day(2, 7) }
    bo = move_in(ann, house, Details { name: "Bo", stay: until_the_7th })
    code = invite(ann, house, Details { name: "Bo again", stay: Stay { first: day(2, 14) } })
    id = ann.send(Server.bills.add(house, february_bill))
    ann.send(closing(ann, house, id))
    ann.send(Server.housemates.remove(house, Seen.of(person(ann, house, "Bo"))))
    _ = bo.send(Server.invitations.accept(code))

    // That's 28, 7 and 15 nights, at $3 each.
    tab = bo.open_tab("/")
    expect tab.texts(css(".stats div"))[0] == "You owe $66.00"
    expect tab.texts(css("tbody strong")) == ["$66.00"]
    tab.visit("/houses/{house}/bills/{id}")
    expect tab.texts(css(".stats div"))[0] == "Your share $66.00"
    expect tab.texts(css("[role=tab]")) == ["You", "You"] and tab.count(css(".cost")) == 7
  })
}
