import calls { Edit, Seen }
import server/access_test { Customer }
import server/scenarios { TestClient }
import ../share/dates { Stay, day }
import ./account { joined }
import ./housemates { Details }
import ./invitations
import ./main { play }
import ./sample_house { invite, move_in, person, since_january, start_house }

// This finds each export by itself, and fails if one house can use it to see or change another.
test "each route keeps houses apart" with scenarios {
  set_time_limit(5m)
  access_test.run(play, set_up_house, [
    :shared("/_calls/account/join"),
    :shared("/_calls/reset/*"),
    :shared_input("/_calls/invitations/look_at", "code"),
    :shared_input("/_calls/invitations/accept", "code"),
  ])
}

fn set_up_house(name: Str) -> Customer {
  ((organizer, house), signed_out) = (start_house(name), joined("old-{name}"))
  expect signed_out.post("/_calls/sign_out", "").status() == 204
  resident = move_in(organizer, house, since_january("mate-{name}"))
  leaver = move_in(organizer, house, since_january("left-{name}"))
  change_housemates(organizer, house, name)

  removing = Server.housemates.remove(house, Seen.of(person(organizer, house, "left-{name}")))
  Customer {
    people: [organizer, resident],
    refused: [(signed_out, "/_calls/account/my_name")],
    leavers: [(leaver, organizer.new_call(removing))],
  }
}

// The test copies these calls, whose arguments it couldn't make up.
fn change_housemates(organizer: TestClient, house: Str, name: Str) {
  code = invite(organizer, house, since_january("new-{name}"))
  _ = organizer.send(Server.invitations.look_at(code))
  waiting = person(organizer, house, "new-{name}")
  leaving = Details { ..waiting.details, stay: Stay { first: day(1, 1), last: day(6, 30) } }
  _ = organizer.send(Server.housemates.update(house, waiting.id, Edit.of(waiting.details, leaving)))
  organizer.send(Server.invitations.renew(house, waiting.id))
  _ = invite(organizer, house, since_january("gone-{name}"))
  organizer.send(Server.housemates.remove(house, Seen.of(person(organizer, house, "gone-{name}"))))
}
