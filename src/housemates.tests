import test_tabs { css }
import server/scenarios
import ../share/dates { day }
import ./account { joined }
import ./bills
import ./main { play }
import ./sample_house {
  amounts, elm_street, enter_and_close, february_bill, person, remove, since_january, start_house,
}
import ./houses

with scenarios

test "the organizer adds a housemate, moves them out and removes them" {
  play(() => {
    (ann, house) = start_house()
    id = ann.send(Server.housemates.add(house, since_january("Bo")))
    leaving = Details { name: "Bo", stay: Stay { first: day(1, 1), last: day(2, 10) } }
    _ = ann.send(Server.housemates.update(house, id, Edit.of(since_january("Bo"), leaving)))
    expect person(ann, house, "Bo").details == leaving
    remove(ann, house, "Bo")
    expect ann.send(Server.housemates.list(house)).map(it => it.details.name) == ["Ann"]
  })
}

test "a new name shows in the list and on open bills, but not on a closed one" {
  play(() => {
    elm = elm_street()
    open = elm.ann.send(Server.bills.add(elm.id, february_bill))
    closed = enter_and_close(elm.ann, elm.id, february_bill)
    bo = person(elm.ann, elm.id, "Bo")
    renaming = Edit.of(bo.details, since_january("Bo K"))
    _ = elm.ann.send(Server.housemates.update(elm.id, bo.id, renaming))
    expect elm.bo.send(Server.housemates.list(elm.id)).map(it => it.details)
      == ["Ann", "Bo K", "Cy"].map(name => since_january(name))
    expect amounts(elm.bo, elm.id, open) == ["Ann 50.00", "Bo K 50.00", "Cy 50.00"]
    expect amounts(elm.bo, elm.id, closed) == ["Ann 50.00", "Bo 50.00", "Cy 50.00"]
  })
}

test "two housemates can't have the same name" {
  play(() => {
    (ann, house) = start_house()
    id = ann.send(Server.housemates.add(house, since_january("Bo")))
    expect ann.send(Server.housemates.add(house, since_january(" bo"))) fails e
      and e.message.contains("has that name")
    renaming = Edit.of(since_january("Bo"), since_january("ANN"))
    expect ann.send(Server.housemates.update(house, id, renaming)) fails e
      and e.message.contains("has that name")
  })
}

test "the organizer can't be removed" {
  play(() => {
    (ann, house) = start_house()
    expect remove(ann, house, "Ann") fails e
      and e.message == "Make someone else the organizer first."
  })
}

test "a stranger can't tell that a house exists" {
  play(() => {
    ((_, house), stranger) = (start_house(), joined("Mal"))
    expect stranger.send(Server.houses.mine()).is_empty()
    for id in [house, "no-such-house"] {
      expect stranger.send(Server.housemates.list(id)) fails e
        and e.message == "That isn't one of your houses."
    }
  })
}

// ## Through the page

test "the organizer is told if a stay ends before it begins, and can correct it" with test_tabs {
  play(() => {
    (ann, house) = start_house()
    tab = ann.open_tab("/houses/{house}/housemates")
    tab.click("Add a housemate")
    tab.type("Name", "Bo")
    tab.type("First night", "2027-02-10")
    tab.type("Last night", "2027-02-09")
    tab.click("Add")
    expect tab.has_text(css("dialog"), "The last night can't be before the first.")
    tab.type("Last night", "2027-04-09")
    tab.click("Add")
    expect tab.texts(css(".person"))[1] == "Bo Feb 10, 2027 to Apr 9, 2027"

    tab.click("Change Bo")
    tab.click("Edit name and dates")
    tab.type("Last night", "")
    tab.click("Save")
    expect tab.texts(css(".person"))[1] == "Bo From Feb 10, 2027"

    tab.click("Change Bo")
    tab.click("Remove")
    tab.click("Remove them")
    expect tab.count(css(".person")) == 1
  })
}

test "a housemate sees the list without its buttons" with test_tabs {
  play(() => {
    elm = elm_street()
    tab = elm.bo.open_tab("/houses/{elm.id}/housemates")
    expect tab.texts(css(".person strong")) == ["Ann", "Bo", "Cy"]
    expect tab.count(css("main button")) == 0
  })
}
