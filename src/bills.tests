import server/scenarios
import ../share/dates { Period, Stay, day, february }
import ./housemates { Details }
import ./main { play }
import ./sample_house { amounts, elm_street, february_bill, person, start_house }
import ./statements

with scenarios

test "only the organizer can enter, change or delete a bill" {
  play(() => {
    elm = elm_street()
    adding = Server.bills.add(elm.id, february_bill)
    id = elm.ann.send(adding)
    dearer = Bill { ..february_bill, fixed: 60 }
    changing = Server.bills.update(elm.id, id, Edit.of(february_bill, dearer))
    deleting = Server.bills.delete(elm.id, id, Seen.of(dearer))
    expect elm.bo.send(adding) fails e and e.message == "Only the house's organizer can do that."
    expect elm.bo.send(changing) fails e and e.kind is :forbidden

    _ = elm.ann.send(changing)
    expect amounts(elm.bo, elm.id, id) == ["Ann 60.00", "Bo 60.00", "Cy 60.00"]
    expect elm.bo.send(deleting) fails e and e.kind is :forbidden
    elm.ann.send(deleting)
    expect elm.bo.send(Server.statements.list(elm.id)).is_empty()
  })
}

test "a bill is never left with nobody to pay it" {
  play(() => {
    (ann, house) = start_house()
    me = person(ann, house, "Ann")
    from_march = Details { name: "Ann", stay: Stay { first: day(3, 1) } }
    moving = Server.housemates.update(house, me.id, Edit.of(me.details, from_march))
    id = ann.send(Server.bills.add(house, february_bill))
    expect ann.send(moving) fails e and e.message.starts_with("That would leave an open bill")

    ann.send(Server.bills.delete(house, id, Seen.of(february_bill)))
    _ = ann.send(moving)
    expect ann.send(Server.bills.add(house, february_bill)) fails e
      and e.message.starts_with("Nobody lived here")
    one_more_night = Bill { ..february_bill, period: Period { first: day(2, 1), last: day(3, 1) } }
    expect amounts(ann, house, ann.send(Server.bills.add(house, one_more_night))) == ["Ann 150.00"]
  })
}
