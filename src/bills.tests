import test_tabs { css }
import server/scenarios { anonymous }
import ../share/dates { Day, Period, Stay, day, february }
import ./housemates { Details }
import ./houses
import ./main { play }
import ./nights
import ./page_steps { fill_in, open_bill }
import ./sample_house {
  amounts, busy_february, closing, elm_street, february_bill, invite, move_in, person, remove,
  since_january, since_march, start_house,
}
import ./statements

with scenarios

test "only the organizer can enter, change or delete a bill" {
  play(() => {
    elm = elm_street()
    adding = Server.bills.add(elm.id, february_bill)
    id = elm.ann.send(adding)
    dearer = Bill { ..february_bill, fixed: 60 }
    changing = Server.bills.update(elm.id, id, Edit.of(february_bill, dearer))
    deleting = Server.bills.delete(elm.id, id, Seen.of(dearer))
    expect elm.bo.send(adding) fails e and e.message == "Only the house's organizer can do that."
    expect elm.bo.send(changing) fails e and e.kind is :forbidden

    _ = elm.ann.send(changing)
    expect amounts(elm.bo, elm.id, id) == ["Ann 60.00", "Bo 60.00", "Cy 60.00"]
    expect elm.bo.send(deleting) fails e and e.kind is :forbidden
    expect elm.ann.send(Server.bills.delete(elm.id, id, Seen.of(february_bill))) fails e
      and e.code == "changed_elsewhere"
    elm.ann.send(deleting)
    expect elm.bo.send(Server.statements.list(elm.id)).is_empty()
  })
}

test "correcting a bill saves its utility and its note" {
  play(() => {
    elm = elm_street()
    estimated = Bill { ..february_bill, note: "Estimated" }
    id = elm.ann.send(Server.bills.add(elm.id, estimated))
    corrected = Bill { ..estimated, utility: :gas, note: "Meter read" }
    _ = elm.ann.send(Server.bills.update(elm.id, id, Edit.of(estimated, corrected)))
    expect elm.bo.send(Server.statements.one(elm.id, id)).bill == corrected
    expect elm.bo.send(Server.statements.list(elm.id)).map(it => it.bill) == [corrected]
  })
}

test "nobody else can correct or close a bill, even with the call that works for the organizer" {
  play(() => {
    (elm, id) = busy_february()
    ((neighbor, next_door), removed) =
      (start_house("Mal"), move_in(elm.ann, elm.id, since_january("Di")))
    remove(elm.ann, elm.id, "Di")
    elm.ann.send(Server.houses.hand_over(elm.id, person(elm.ann, elm.id, "Bo").id))
    asking = Server.statements.one(elm.id, id)
    as_entered = elm.bo.send(asking)
    :open(review) = as_entered.stage else never
    dearer = Edit.of(february_bill, Bill { ..february_bill, fixed: 60 })
    (changing, close_it) =
      (Server.bills.update(elm.id, id, dearer), Server.bills.close(elm.id, id, Seen.of(review)))

    for (caller, status) in [
      (elm.ann, 403),
      (elm.cy, 403),
      (removed, 404),
      (neighbor, 404),
      (anonymous(), 401),
    ] {
      expect caller.post_call(changing).status() == status
      expect caller.post_call(close_it).status() == status
    }

    // Organizing another house is no way in.
    expect neighbor.post_call(Server.bills.update(next_door, id, dearer)).status() == 404
    expect neighbor.post_call(Server.bills.close(next_door, id, Seen.of(review))).status() == 404
    expect elm.bo.send(asking) == as_entered
    reply = if each(true, false) { elm.bo.post_call(changing) } else { elm.bo.post_call(close_it) }
    expect reply.status() == 200 and elm.bo.send(asking) != as_entered
  })
}

test "a bill is never left with nobody to pay it" {
  play(() => {
    (ann, house) = start_house()
    me = person(ann, house, "Ann")
    from_march = since_march("Ann")
    moving = Server.housemates.update(house, me.id, Edit.of(me.details, from_march))
    id = ann.send(Server.bills.add(house, february_bill))
    expect ann.send(moving) fails e and e.message.starts_with("That would leave an open bill")

    ann.send(Server.bills.delete(house, id, Seen.of(february_bill)))
    _ = ann.send(moving)
    expect ann.send(Server.bills.add(house, february_bill)) fails e
      and e.message.starts_with("Nobody lived here")
    one_more_night = Bill { ..february_bill, period: Period { first: day(2, 1), last: day(3, 1) } }
    expect amounts(ann, house, ann.send(Server.bills.add(house, one_more_night))) == ["Ann 150.00"]
  })
}

test "a bill can't be moved to nights when nobody lived there, or have its only sharer removed" {
  play(() => {
    (ann, house) = start_house()
    new_years_eve: Day = day(1, 1).plus_days(-1) else never
    earlier = Bill { ..february_bill, period: Period { first: new_years_eve, last: new_years_eve } }
    id = ann.send(Server.bills.add(house, february_bill))
    redating = Server.bills.update(house, id, Edit.of(february_bill, earlier))
    expect ann.send(redating) fails e and e.message.starts_with("Nobody lived here")

    _ = invite(ann, house, Details { name: "Di", stay: Stay { first: new_years_eve } })
    _ = ann.send(redating)
    expect remove(ann, house, "Di") fails e
      and e.message.starts_with("That would leave an open bill")
    expect amounts(ann, house, id) == ["Di 150.00"]
  })
}

test "a closed bill keeps its shares and calendars, whatever happens afterward" {
  play(() => {
    (elm, id) = busy_february()
    close_it = closing(elm.ann, elm.id, id)
    expect elm.bo.send(close_it) fails e and e.kind is :forbidden
    elm.ann.send(close_it)
    as_closed = elm.ann.send(Server.statements.one(elm.id, id))

    elm.bo.send(Server.nights.set_away(elm.id, true, february(1, 28)))
    _ = invite(elm.ann, elm.id, since_january("Di"))
    cy = person(elm.ann, elm.id, "Cy")
    from_march = since_march("Cy")
    remove(elm.ann, elm.id, "Bo")
    _ = elm.ann.send(Server.housemates.update(elm.id, cy.id, Edit.of(cy.details, from_march)))

    dearer = Edit.of(february_bill, Bill { ..february_bill, fixed: 60 })
    refusal = "That bill has been closed, so it can't be changed."
    expect elm.ann.send(Server.bills.update(elm.id, id, dearer)) fails e and e.message == refusal
    expect elm.ann.send(Server.bills.delete(elm.id, id, Seen.of(february_bill))) fails e
      and e.message == refusal
    expect elm.ann.send(close_it) fails e and e.message == refusal

    scenarios.kill()
    scenarios.start([])
    expect elm.ann.send(Server.statements.one(elm.id, id)) == as_closed
    expect elm.cy.send(Server.statements.one(elm.id, id)).shares[2].calendar
      == as_closed.shares[2].calendar
    expect amounts(elm.cy, elm.id, id) == ["Ann 52.00", "Bo 37.00", "Cy 61.00"]
  })
}

test "a bill can be closed on the date of its last night, and not before" {
  play(() => {
    (ann, house) = start_house()
    unfinished = Bill { ..february_bill, period: Period { first: day(2, 1), last: day(3, 2) } }
    close_it = closing(ann, house, ann.send(Server.bills.add(house, unfinished)))
    expect ann.send(close_it) fails e and e.message.contains("until its last night")
    scenarios.wait(24h)
    ann.send(close_it)
  })
}

// ## Through the page

const thirty_nights: (Str, Str) = ("2027-01-20", "2027-02-18")

test "the organizer enters a bill, and each person's list has their own share" with test_tabs {
  play(() => {
    elm = elm_street()
    (anns, bos) = (elm.ann.open_tab("/"), elm.bo.open_tab("/"))
    expect bos.is_visible("No bills yet") and not bos.is_visible("Add a bill")
    anns.click("Add a bill")
    anns.type("Utility", "Water")
    fill_in(anns, thirty_nights, "10", "60.30")
    expect anns.is_visible("That's $70.30 for 30 nights.")
    anns.click("Add")
    _ = elm.ann.send(Server.bills.add(elm.id, february_bill))

    anns.click("Bills")
    expect scenarios.becomes_true(5s, () => bos.count(css("tbody tr")) == 2)
    expect anns.texts(css("tbody strong")) == ["$50.00", "$23.44"]
    expect bos.texts(css("tbody tr")) == [
      "Electricity Feb 1 to Feb 28, 2027 Whoever closes it Open $150.00 $50.00",
      "Water Jan 20 to Feb 18, 2027 Ann Open $70.30 $23.43",
    ]
  })
}

test "a click beside the dialog doesn't lose a new bill" with test_tabs {
  play(() => {
    (ann, _) = start_house()
    tab = ann.open_tab("/")
    tab.click("Add a bill")
    tab.type("Utility", "Water")
    fill_in(tab, thirty_nights, "10", "60.30")
    tab.point_at(css("dialog"), -20.0, 20.0)
    tab.pointer_down()
    tab.pointer_up()
    expect tab.is_visible("That's $70.30 for 30 nights.")
  })
}

test "a mistaken amount is explained, and nothing is saved" with test_tabs {
  play(() => {
    (ann, house) = start_house()
    tab = ann.open_tab("/")
    tab.click("Add a bill")
    for (fixed, reason) in [
      ("-5", "Enter an amount from 0 to 1,000,000."),
      ("0", "Enter a fixed charge, a charge for use, or both."),
      ("1.234", "decimal"),
    ] {
      tab.type("Utility", "Water")
      fill_in(tab, thirty_nights, fixed, "0")
      tab.click("Add")
      expect tab.has_text(css("dialog"), reason)
    }

    expect ann.send(Server.statements.list(house)).is_empty()
  })
}

test "the organizer corrects a bill, and then deletes it" with test_tabs {
  play(() => {
    elm = elm_street()
    _ = elm.ann.send(Server.bills.add(elm.id, february_bill))
    tab = elm.ann.open_tab("/")
    tab.click("Electricity, Feb 1 to Feb 28, 2027")
    tab.click("Edit")
    expect not tab.has_text(css("dialog"), "Another bill")
    tab.type("Utility", "Water")
    fill_in(tab, thirty_nights, "3", "9")
    tab.click("Save")
    expect tab.texts(css(".stats dd")) == ["$4.00", "$12.00", "$3.00", "$9.00"]
    expect tab.is_visible("Jan 20 to Feb 18, 2027 · 30 nights")
    tab.click("Delete")
    tab.click("Delete it")
    expect tab.is_visible("No bills yet")
  })
}

test "closing is stopped if the shares change while the organizer is deciding" with test_tabs {
  play(() => {
    (elm, id) = busy_february()
    tab = open_bill(elm.ann, elm.id, id)
    tab.click("Close the bill")
    elm.cy.send(Server.nights.set_away(elm.id, true, february(1, 20)))
    scenarios.wait(each(0s, 5s))
    tab.click("Close it")
    expect tab.has_text(css("body"), "changed") and tab.is_visible("Open")

    scenarios.wait(2s)
    tab.click("Close the bill")
    tab.click("Close it")
    expect tab.texts(css(".stage")) == ["Closed These shares are final, and go to Ann."]
    expect tab.texts(css("tbody strong")) == ["$66.00", "$46.00", "$38.00"]
    expect not tab.is_visible("Edit")
    tab.click("Bills")
    expect tab.texts(css("tbody .badge")) == ["Closed"]
  })
}

test "the organizer is warned of a bill that shares a night with another for its utility"
    with test_tabs {
  play(() => {
    (ann, house) = start_house()
    _ = ann.send(Server.bills.add(house, february_bill))
    tab = ann.open_tab("/")
    tab.click("Add a bill")
    tab.type("First night", "2027-03-01")
    tab.type("Last night", "2027-03-31")
    expect tab.is_visible("The latest bill for this utility covers Feb 1 to Feb 28, 2027.")
    tab.type("First night", "2027-02-28")
    expect tab.is_visible("Another bill for this utility covers Feb 1 to Feb 28, 2027.")
    tab.type("Utility", "Gas")
    expect not tab.has_text(css("dialog"), "for this utility")
  })
}
