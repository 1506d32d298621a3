import test_tabs { css }
import server/scenarios
import ../share/dates { Period, Stay, day, february }
import ./bills
import ./housemates { Details }
import ./main { play }
import ./nights
import ./page_steps { open_bill }
import ./sample_house {
  amounts, busy_february, elm_street, february_bill, invite, move_in, start_house,
}

with scenarios

test "an open bill follows the nights within its dates, and no others" {
  play(() => {
    (elm, id) = busy_february()
    elm.ann.send(Server.nights.set_guests(elm.id, 9, Period {
      first: day(1, 31),
      last: day(1, 31),
    }))

    elm.ann.send(Server.nights.set_away(elm.id, true, Period { first: day(3, 1), last: day(3, 9) }))
    expect amounts(elm.bo, elm.id, id) == ["Ann 52.00", "Bo 37.00", "Cy 61.00"]
  })
}

test "someone who moves in partway has a share before they've joined" {
  play(() => {
    (ann, house) = start_house()
    id = ann.send(Server.bills.add(house, february_bill))
    _ = invite(ann, house, Details { name: "Di", stay: Stay { first: day(2, 15) } })
    expect amounts(ann, house, id) == ["Ann 100.00", "Di 50.00"]
  })
}

test "nobody pays for or sees a bill from outside their stay" {
  play(() => {
    (ann, house) = start_house()
    stay = each(Stay { first: day(1, 1), last: day(1, 31) }, Stay { first: day(3, 1) })
    di = move_in(ann, house, Details { name: "Di", stay })
    id = ann.send(Server.bills.add(house, february_bill))
    expect amounts(ann, house, id) == ["Ann 150.00"]
    expect di.send(Server.statements.list(house)).is_empty()
    expect amounts(di, house, id) fails e and e.kind is :not_found
  })
}

test "someone's last bill doesn't tell them which nights the house was empty after they left" {
  play(() => {
    (ann, house) = start_house()
    di = move_in(ann, house, Details {
      name: "Di",
      stay: Stay { first: day(1, 1), last: day(2, 9) },
    })

    id = ann.send(Server.bills.add(house, february_bill))
    ann.send(Server.nights.set_away(house, true, february(9, 20)))
    anns = copy di.send(Server.statements.one(house, id)).shares[0]
    expect anns.at_home == 16 and anns.calendar.away() == 1
    expect anns.calendar.nights[9..].all(night => night is none)
  })
}

test "a bill's counts cover all of its nights, even where that gives a hidden one away" {
  play(() => {
    (ann, house) = start_house()
    stay = Stay { first: day(1, 1), last: day(2, 27) }
    cy = move_in(ann, house, Details { name: "Cy", stay })
    asking = Server.statements.one(house, ann.send(Server.bills.add(house, february_bill)))
    if_home = copy cy.send(asking).shares[0]
    ann.send(Server.nights.set_away(house, true, february(28, 28)))
    if_away = copy cy.send(asking).shares[0]
    expect if_home.calendar == if_away.calendar and if_away.calendar.nights[27] is none
    expect (if_home.at_home, if_away.at_home) == (28, 27)
  })
}

// ## Through the page

test "a bill shows everyone's nights and share" with test_tabs {
  play(() => {
    (elm, id) = busy_february()
    tab = open_bill(elm.bo, elm.id, id)
    expect tab.texts(css(".stats dd")) == ["$37.00", "$150.00", "$30.00", "$120.00"]
    expect tab.texts(css("tbody tr")) == [
      "A Ann 28 0 0 $10.00 $42.00 $52.00",
      "B Bo 18 10 0 $10.00 $27.00 $37.00",
      "C Cy 28 0 6 $10.00 $51.00 $61.00",
    ]
    expect tab.count(css(".strip .away")) == 10 and tab.count(css(".strip b")) == 3
    expect not tab.is_visible("Edit") and not tab.is_visible("Delete")
  })
}

test "a calendar and its sums explain each share" with test_tabs {
  play(() => {
    (elm, id) = busy_february()
    tab = open_bill(elm.bo, elm.id, id)

    // $10 over 28 nights is 36 cents for the first 20 and 35 for the rest. A night home adds $1.50.
    runs: List<(Int, Text)> = [(4, "1.86"), (10, "0.36"), (6, "1.86"), (8, "1.85")]
    expect tab.texts(css(".cost")) == runs.flat_map(((count, cost)) => List.filled(count, cost))
    expect tab.texts(css(".night.away .date")).join(" ") == "5 6 7 8 9 10 11 12 13 14"

    tab.click(css("[role=tab]", text: "Cy"))
    expect tab.texts(css(".night:has(.guests) .cost")) == ["4.86", "4.86", "4.85"]
    expect tab.texts(css(".sums dd")) == [
      "$10.00",
      "28 of the 84 nights that housemates lived here, home or away, so 28/84 of $30.00.",
      "$51.00",
      "34 of the 80 nights slept here, counting 6 for guests, so 34/80 of $120.00.",
      "$61.00",
    ]

    tab.click("You")
    tab.click("Change your nights")
    expect tab.is_visible("Feb 5: away")
  })
}

test "an open screen turns to an even split once everyone has said they were away" with test_tabs {
  play(() => {
    elm = elm_street()
    id = elm.ann.send(Server.bills.add(elm.id, february_bill))
    tab = open_bill(elm.bo, elm.id, id)
    for housemate in [elm.ann, elm.bo, elm.cy] {
      housemate.send(Server.nights.set_away(elm.id, true, february(1, 28)))
    }

    expect scenarios.becomes_true(5s, () => tab.is_visible("An even split"))
    expect tab.texts(css(".sums dd"))
      == ["$50.00", "Nobody was home, so 1/3 of the whole $150.00.", "$50.00"]
    expect tab.texts(css("tbody tr"))[1] == "B Bo 0 28 0 $50.00"
  })
}

test "someone who moved in partway sees a cost for each night from then on" with test_tabs {
  play(() => {
    (ann, house) = start_house()
    di = move_in(ann, house, Details { name: "Di", stay: Stay { first: day(2, 27) } })
    id = ann.send(Server.bills.add(house, february_bill))
    tab = open_bill(di, house, id)
    expect tab.texts(css(".cost")) == ["5.00", "5.00"] and tab.count(css(".night.outside")) == 26
    expect tab.texts(css("[role=tab]")) == ["You"]
    expect tab.is_visible("This shows only the nights of your own stay.")
    expect tab.texts(css("tbody tr"))
      == ["A Ann 28 0 0 $28.00 $112.00 $140.00", "D Di 2 0 0 $2.00 $8.00 $10.00"]
  })
}
