// Who paid a bill, and so is owed its shares.
import calls { Edit }
import test_tabs { css }
import server/scenarios
import ../share/bill { Bill, Utility }
import ../share/dates { february }
import ./bills
import ./houses
import ./invitations
import ./main { play }
import ./page_steps { fill_in, open_bill }
import ./sample_house {
  ElmStreet, amounts, closing, elm_street, february_bill, fixed_bill, invite, move_in, person,
  remove, since_january, since_march, start_house, three_bills, unpaid,
}
import ./statements
import ./housemates

with scenarios

test "a payer who has no share sees the open bill, can't be removed, and is owed every share" {
  play(() => {
    elm = elm_street()
    di = move_in(elm.ann, elm.id, since_march("Di"))
    _ = invite(elm.ann, elm.id, since_march("Ed"))
    expect elm.enter(february_bill, "Ed") fails e and e.message == "Ed has to join first."
    id = elm.enter(february_bill, "Di")
    _ = elm.enter(fixed_bill(:water, 30), "Ann")

    expect di.send(Server.statements.list(elm.id)).map(it => (it.id, it.payer_name, it.my_share))
      == [(id, some("Di"), none)]
    expect amounts(di, elm.id, id) == ["Ann 50.00", "Bo 50.00", "Cy 50.00"]
    expect di.send(Server.statements.one(elm.id, id)).shares.all(it => it.calendar.lived() == 0)
    expect remove(elm.ann, elm.id, "Di") fails e and e.message.contains("still open")

    elm.ann.send(Server.houses.hand_over(elm.id, person(elm.ann, elm.id, "Bo").id))
    elm.bo.send(closing(elm.bo, elm.id, id))
    remove(elm.bo, elm.id, "Di")
    expect unpaid(di, elm.id).map(it => "{it.debtor.name} {it.cents}")
      == ["Ann 5000", "Bo 5000", "Cy 5000"]
  })
}

test "a payer has to be a housemate of this house who has joined" {
  play(() => {
    (elm, (mal, next_door)) = (elm_street(), start_house("Mal"))
    _ = invite(elm.ann, elm.id, since_march("Ed"))
    unfit = [person(mal, next_door, "Mal").id, ""]
      + ["Cy", "Ed"].map(it => person(elm.ann, elm.id, it).id)
    remove(elm.ann, elm.id, "Cy")
    id = elm.enter(february_bill, "Bo")
    saved = elm.ann.send(Server.statements.one(elm.id, id)).bill
    for payer_id in unfit {
      bill = Bill { ..february_bill, payer_id }
      expect elm.ann.send(Server.bills.add(elm.id, bill)) fails e
        and e.kind is :not_found | :invalid
      expect elm.ann.send(Server.bills.update(elm.id, id, Edit.of(saved, bill))) fails e
        and e.kind is :not_found | :invalid
    }
  })
}

test "changing the payer takes the bill from the old one, and stops a closing that named them" {
  play(() => {
    elm = elm_street()
    di = move_in(elm.ann, elm.id, since_march("Di"))
    id = elm.enter(february_bill, "Di")
    (close_it, was) =
      (closing(elm.ann, elm.id, id), di.send(Server.statements.one(elm.id, id)).bill)
    by_bo = Bill { ..was, payer_id: person(elm.ann, elm.id, "Bo").id }
    _ = elm.ann.send(Server.bills.update(elm.id, id, Edit.of(was, by_bo)))
    expect elm.ann.send(close_it) fails e and e.code == "changed_elsewhere"
    expect di.send(Server.statements.list(elm.id)).is_empty()
    remove(elm.ann, elm.id, "Di")
  })
}

test "a bill that names no payer goes to whoever closes it" {
  play(() => {
    elm = elm_street()
    id = elm.ann.send(Server.bills.add(elm.id, february_bill))
    expect elm.cy.send(Server.statements.one(elm.id, id)).payer_name is none
    elm.ann.send(Server.houses.hand_over(elm.id, person(elm.ann, elm.id, "Bo").id))
    elm.bo.send(closing(elm.bo, elm.id, id))
    expect elm.cy.send(Server.statements.one(elm.id, id)).payer_name == "Bo"
  })
}

fn suggested(elm: ElmStreet, utility: Utility) -> Text {
  suggestions = elm.ann.send(Server.bills.suggested_payers(elm.id))
  id = suggestions.first_where(it => it.utility == utility)?.payer_id
  elm.ann.send(Server.housemates.list(elm.id)).first_where(it => it.id == id)?.details.name
    else panic("the suggestion isn't a housemate")
}

test "the suggested payer is that of the utility's last entered bill, if they're a housemate" {
  play(() => {
    (elm, _) = three_bills()
    expect suggested(elm, :gas) == "Bo" and suggested(elm, :water) == "Ann"

    // The order of entering counts, and not the order of the dates or of closing.
    first = elm.enter(fixed_bill(:water, 30), "Bo")
    second = elm.enter(Bill { ..fixed_bill(:water, 30), period: february(1, 2) }, "Cy")
    elm.ann.send(closing(elm.ann, elm.id, first))
    expect suggested(elm, :water) == "Cy"

    elm.ann.send(closing(elm.ann, elm.id, second))
    remove(elm.ann, elm.id, "Cy")
    code = invite(elm.ann, elm.id, since_january("Cy"))
    expect suggested(elm, :water) == "Ann"
    _ = elm.cy.send(Server.invitations.accept(code))
    expect suggested(elm, :water) == "Cy"
  })
}

// ## Through the page

const all_of_february: (Str, Str) = ("2027-02-01", "2027-02-28")

test "the form's payer follows the utility, until one is picked" with test_tabs {
  play(() => {
    (elm, _) = three_bills()
    [ann, bo, cy] = ["Ann", "Bo", "Cy"].map(name => person(elm.ann, elm.id, name).id) else never
    tab = elm.ann.open_tab("/")
    tab.click("Add a bill")
    expect tab.value("Paid by") == ann
    for (utility, payer) in [("Gas", bo), ("Water", ann), ("Internet", cy)] {
      tab.type("Utility", utility)
      expect tab.value("Paid by") == payer
    }

    fill_in(tab, all_of_february, "30", "120")
    tab.click("Add")
    tab.click("Add a bill")
    tab.type("Paid by", "Bo")
    tab.type("Utility", "Trash")
    fill_in(tab, all_of_february, "30", "120")
    tab.click("Add")
    open = elm.ann.send(Server.statements.list(elm.id)).filter(it => not it.is_closed)
    expect open.map(it => (it.bill.utility, it.payer_name))
      == [(:internet, some("Cy")), (:trash, some("Bo"))]

    tab.visit("/houses/{elm.id}/bills/{open[1].id}")
    tab.click("Edit")
    tab.type("Utility", "Internet")
    expect tab.value("Paid by") == bo
  })
}

test "the list, the bill and the question before closing name the payer" with test_tabs {
  play(() => {
    elm = elm_street()
    di = move_in(elm.ann, elm.id, since_march("Di"))
    _ = invite(elm.ann, elm.id, since_march("Ed"))
    anns = elm.ann.open_tab("/")
    anns.click("Add a bill")
    expect anns.texts(css("dialog label:nth-child(2) option")) == ["Ann", "Bo", "Cy", "Di"]
    anns.type("Paid by", "Di")
    fill_in(anns, all_of_february, "30", "120")
    anns.click("Add")

    dis = di.open_tab("/")
    expect dis.texts(css("tbody tr")) == ["Electricity Feb 1 to Feb 28, 2027 Di Open $150.00 None"]
    dis.click("Electricity, Feb 1 to Feb 28, 2027")
    expect dis.is_visible("Paid by Di") and dis.count(css("main .home")) == 0
    expect dis.texts(css("tbody strong")) == ["$50.00", "$50.00", "$50.00"]

    elm.ann.send(Server.houses.hand_over(elm.id, person(elm.ann, elm.id, "Bo").id))
    bos = elm.bo.open_tab(dis.address())
    bos.click("Close the bill")
    expect bos.has_text(css("dialog"), "Its shares become final, and are owed to Di.")
    bos.click("Close it")
    expect bos.texts(css(".stage")) == ["Closed These shares are final, and go to Di."]
  })
}

test "a bill that names no payer can be edited as it is, or be given one" with test_tabs {
  play(() => {
    elm = elm_street()
    id = elm.ann.send(Server.bills.add(elm.id, february_bill))
    tab = open_bill(elm.ann, elm.id, id)
    tab.click("Edit")
    tab.type("Fixed charge", "60")
    tab.click("Save")
    expect tab.has_text(css(".stage"), "and go to whoever closes it.")
    tab.click("Edit")
    tab.type("Paid by", "Cy")
    tab.click("Save")
    expect tab.has_text(css(".stage"), "and go to Cy.")
    tab.click("Edit")
    expect not tab.has_text(css("dialog"), "Whoever closes it")
  })
}
