import test_tabs { css, open_tab }
import server/scenarios
import ../share/dates { day }
import ./account { join_by_form, joined }
import ./bills
import ./invitations
import ./main { play }
import ./sample_house {
  busy_february, closing, elm_street, enter_and_close, february_bill, invite, person, since_january,
}

test "someone joins and starts a house" with scenarios, test_tabs {
  play(() => {
    tab = open_tab("/")
    join_by_form(tab, "Ann")
    tab.type("House name", "Elm Street")
    tab.type("Your first night there", "2027-01-01")
    tab.click("Start the house")
    expect tab.texts(css(".person")) == ["Ann (you) From Jan 1, 2027"]
    tab.visit("/houses")
    expect tab.texts(css(".house-link")) == ["Elm Street"]
  })
}

test "the organizer renames the house and hands it over, but is still owed for old bills"
    with scenarios, test_tabs {
  play(() => {
    (elm, id) = busy_february()
    elm.ann.send(closing(elm.ann, elm.id, id))
    tab = elm.ann.open_tab("/houses/{elm.id}/housemates")
    tab.type("House name", "The Elms")
    tab.click("Rename")
    expect tab.texts(css(".brand")) == ["The Elms"]
    tab.click("Change Bo")
    tab.click("Make organizer")
    tab.click("Hand over")
    expect not tab.is_visible("Add a housemate")

    adding = Server.bills.add(elm.id, february_bill)
    expect elm.ann.send(adding) fails e and e.kind is :forbidden
    _ = enter_and_close(elm.bo, elm.id, february_bill)
    tab.click("Bills")
    expect tab.texts(css(".debts h3")) == ["You owe Bo $15.00", "Cy owes you $61.00"]
    expect tab.texts(css(".debts .number")) == ["-$37.00", "$52.00", "$61.00"]
  })
}

test "only the organizer can rename the house or hand it over, which ends old links"
    with scenarios {
  play(() => {
    elm = elm_street()
    code = invite(elm.ann, elm.id, since_january("Di"))
    to_bo = Server.houses.hand_over(elm.id, person(elm.ann, elm.id, "Bo").id)
    to_di = Server.houses.hand_over(elm.id, person(elm.ann, elm.id, "Di").id)
    renaming = Server.houses.rename(elm.id, Edit.of("Elm Street", "Bo's"))
    expect elm.bo.send(renaming) fails e and e.kind is :forbidden
    expect elm.bo.send(to_bo) fails e and e.kind is :forbidden
    expect elm.ann.send(to_di) fails e and e.message == "Di has to join first."
    elm.ann.send(to_bo)
    expect joined("Di").send(Server.invitations.accept(code)) fails e and e.kind is :not_found
  })
}

test "someone who has no room for another house is told so" with scenarios, test_tabs {
  play(() => {
    ann = joined("Ann")
    for i in 0..10 {
      _ = ann.send(Server.houses.start("House {i}", :usd, day(1, 1)))
    }

    tab = ann.open_tab("/")
    tab.type("House name", "Elm Street")
    tab.type("Your first night there", "2027-01-01")
    tab.click("Start the house")
    expect tab.has_text(css("form"), "An organizer has room for only 10 houses.")
    expect tab.value("House name") == "Elm Street" and tab.count(css(".house-link")) == 10
  })
}
