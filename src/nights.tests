import calls { Seen }
import server/scenarios { TestClient }
import ../share/dates { Stay, day, february }
import ./housemates { Details }
import ./invitations
import ./main { play }
import ./sample_house { elm_street, invite, move_in, person, since_january, start_house }

with scenarios

// Each person's first six nights of February, as the asker sees them. A digit is how many slept in
// the house on that person's account, and a dot is a night that isn't shown.
fn first_nights(asker: TestClient, house: Str) -> List<Text> {
  asker.send(Server.nights.in_month(house, day(2, 1).year_month())).people.map(shown => {
    marks = shown.calendar.nights[..6].map(night => night.map(it => "{it.sleepers()}") else ".")
    "{shown.name} {marks.join("")}"
  })
}

test "absences and guests change only the caller's calendar, and leave each other alone" {
  play(() => {
    elm = elm_street()
    elm.bo.send(Server.nights.set_away(elm.id, true, february(2, 4)))
    elm.bo.send(Server.nights.set_guests(elm.id, 2, february(4, 5)))
    elm.ann.send(Server.nights.set_away(elm.id, false, february(1, 28)))
    expect first_nights(elm.cy, elm.id) == ["Ann 111111", "Bo 100231", "Cy 111111"]

    elm.bo.send(Server.nights.set_away(elm.id, false, february(3, 4)))
    expect first_nights(elm.cy, elm.id)[1] == "Bo 101331"
  })
}

test "someone can only record and see the nights of their own stay" {
  play(() => {
    (ann, house) = start_house()
    di = move_in(ann, house, Details {
      name: "Di",
      stay: Stay { first: day(2, 2), last: day(2, 4) },
    })

    ann.send(Server.nights.set_away(house, true, february(4, 6)))
    for period in [february(1, 2), february(4, 5)] {
      expect di.send(Server.nights.set_away(house, true, period)) fails e
        and e.message.contains("outside your stay")
    }

    expect first_nights(di, house) == ["Ann .110..", "Di .111.."]
    expect first_nights(ann, house) == ["Ann 111000", "Di .111.."]
  })
}

test "someone who is in two houses has a calendar in each" {
  play(() => {
    (elm, (di, cottage)) = (elm_street(), start_house("Di"))
    _ = elm.bo.send(Server.invitations.accept(invite(di, cottage, since_january("Bo"))))
    elm.bo.send(Server.nights.set_away(elm.id, true, february(1, 6)))
    expect first_nights(di, cottage) == ["Di 111111", "Bo 111111"]
  })
}

test "the organizer can't wipe someone's nights by removing them and inviting them back" {
  play(() => {
    elm = elm_street()
    elm.cy.send(Server.nights.set_away(elm.id, true, february(1, 2)))
    elm.ann.send(Server.housemates.remove(elm.id, Seen.of(person(elm.ann, elm.id, "Cy"))))
    expect first_nights(elm.cy, elm.id) fails e and e.kind is :not_found
    _ = elm.cy.send(Server.invitations.accept(invite(elm.ann, elm.id, since_january("Cy"))))
    expect first_nights(elm.cy, elm.id)[2] == "Cy 001111"
  })
}
