import calls { Edit, Seen }
import server/access_test { Customer }
import server/request_search
import server/scenarios { TestClient, anonymous }
import ../share/bill { Bill }
import ../share/dates { Period, Stay, day }
import ./account { joined }
import ./bills
import ./housemates { Details }
import ./houses
import ./invitations
import ./main { play }
import ./nights
import ./payments
import ./reset { reset_code }
import ./transfers
import ./sample_house {
  closing, february_bill, invite, move_in, person, remove, settling, since_january, start_house,
}

// This finds each export by itself, and fails if one house can use it to see or change another.
test "each route keeps houses apart" with scenarios {
  set_time_limit(5m)
  access_test.run(play, set_up_house, [
    :shared("/_calls/account/join"),
    :shared("/_calls/reset/*"),
    :shared_input("/_calls/invitations/look_at", "code"),
    :shared_input("/_calls/invitations/accept", "code"),
  ])
}

test "no request breaks a rule or panics" (seed: request_search.Seed) with scenarios {
  set_time_limit(10m)
  request_search.run(play, seed, set_up_house)
}

// A new export is for the organizer alone until it's listed here.
const not_for_housemates: Text = "/_calls/* except "
  + [
    "account/*", "reset/*", "session", "sign_out", "houses/mine", "houses/one", "houses/start",
    "housemates/list", "invitations/look_at", "invitations/accept", "nights/in_month",
    "nights/set_away", "nights/set_guests", "statements/list", "statements/one",
    "balances/cards", "transfers/*", "history/page", "payments/set_paid",
  ]
    .map(path => "/_calls/{path}")
    .join(" ")

fn set_up_house(name: Str) -> Customer {
  ((organizer, house), signed_out) = (start_house(name), joined("old-{name}"))
  expect signed_out.post("/_calls/sign_out", "").status() == 204
  reset_password("old-{name}")
  resident = move_in(organizer, house, since_january("mate-{name}"))
  leaver =
    move_in(organizer, house, Details { name: "left-{name}", stay: Stay { first: day(2, 1) } })
  organizer.send(Server.houses.hand_over(house, person(organizer, house, name).id))
  _ = organizer.send(Server.houses.rename(house, Edit.of("Elm Street", "{name} House")))
  change_housemates(organizer, house, name)
  change_bills(organizer, house, name)
  _ = organizer.send(Server.nights.in_month(house, day(2, 1).year_month()))

  removing = Server.housemates.remove(house, Seen.of(person(organizer, house, "left-{name}")))
  Customer {
    people: [organizer, resident],
    refused: [(signed_out, "/_calls/account/my_name"), (copy resident, not_for_housemates)],
    leavers: [(leaver, organizer.new_call(removing))],
  }
}

// The test copies these calls, whose arguments it couldn't make up.
fn change_housemates(organizer: TestClient, house: Str, name: Str) {
  code = invite(organizer, house, since_january("new-{name}"))
  _ = organizer.send(Server.invitations.look_at(code))
  waiting = person(organizer, house, "new-{name}")
  leaving = Details { ..waiting.details, stay: Stay { first: day(1, 1), last: day(6, 30) } }
  _ = organizer.send(Server.housemates.update(house, waiting.id, Edit.of(waiting.details, leaving)))
  organizer.send(Server.invitations.renew(house, waiting.id))
  _ = invite(organizer, house, since_january("gone-{name}"))
  remove(organizer, house, "gone-{name}")
}

fn change_bills(organizer: TestClient, house: Str, name: Str) {
  noted = Bill { ..february_bill, note: "for {name}", payer_id: person(organizer, house, name).id }
  _ = organizer.send(Server.bills.add(house, noted))
  mistake = organizer.send(Server.bills.add(house, noted))
  organizer.send(Server.bills.delete(house, mistake, Seen.of(noted)))

  // The leaver has no share of January, so the call that closes it still works once they've gone.
  january = Bill { ..noted, period: Period { first: day(1, 1), last: day(1, 31) } }
  id = organizer.send(Server.bills.add(house, february_bill))
  _ = organizer.send(Server.bills.update(house, id, Edit.of(february_bill, january)))
  organizer.send(closing(organizer, house, id))
  debtor = person(organizer, house, "mate-{name}")
  organizer.send(Server.payments.set_paid(house, id, debtor.id, true))
  for cancels in [true, false] {
    paid = organizer.send(Server.transfers.record(house, debtor.id, :sender, 5, "from {name}"))
    if cancels { organizer.send(Server.transfers.cancel(house, paid)) }
  }

  organizer.send(
    Server.transfers.undo(house, organizer.send(settling(organizer, house, "mate-{name}")))
  )
}

// A link works only once, so this also shows the search one that hasn't been used up.
fn reset_password(name: Str) {
  anonymous().send(Server.reset.set_password(reset_code(name), "another-password"))
  expect anonymous().send(Server.reset.set_password(reset_code(name), "short")) fails _
}
