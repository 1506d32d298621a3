// Who lives in a house, and when. The organizer keeps this list.
import calls { Edit, Seen }
import unicode
import server/backend { Tx, User }
import ../share/dates { Stay }
import ./access { Viewer }
import ./ledger
import ./rows { Housemate, Name }
import ./state { State }

pub data Details { name: Name, stay: Stay }

pub data Person {
  key id: Text,
  details: Details,
  has_joined: Bool,
  is_organizer: Bool,
  invitation: Text?,
}

fn Person.new(viewer: Viewer, id: Str, saved: Housemate) -> Person {
  Person {
    id,
    details: Details { name: saved.name, stay: saved.stay },
    has_joined: saved.account() is not none,
    is_organizer: saved.account() == viewer.house.organizer,
    invitation: access.invitation_code(viewer, saved),
  }
}

spec fn saved_details(db: State, house_id: Str, id: Str) -> Details? {
  saved = try db.housemates.row((house_id, id))
  Details { name: saved.name, stay: saved.stay }
}

export query list(user: User, db: State, house_id: Text) -> List<Person> {
  claim succeeds == (db.place_of(user.id, house_id) is not none)

  // Each person is listed with their saved name and stay.
  claim if succeeds {
    every person in result { saved_details(db, house_id, person.id) == person.details }
  }

  // The organizer is sent the link for each place that's waiting, and nobody else is sent any.
  claim if succeeds {
    every person in result {
      if db.houses.row(house_id)?.organizer == user.id
          and db.housemates.row((house_id, person.id))?.place is some(:invited(code)) {
        person.invitation == code
      } else {
        person.invitation is none
      }
    }
  }

  viewer = access.viewer_for(db, user, house_id)
  access.housemates(db, viewer).map(((id, saved)) => Person(viewer, id, saved))
}

export mutation add(
  user: User,
  edit db: State,
  edit tx: Tx,
  house_id: Text,
  details: Details,
) -> Text {
  claim if succeeds { saved_details(db, house_id, result) == details }

  organizer = access.organizer_for(db, user, house_id)
  Details { name, stay } = details
  id = tx.new_id()
  check_name_is_free(db, organizer, id, name)
  db.housemates.insert((house_id, id), Housemate { name, stay, place: :invited(tx.new_id()) })
  id
}

export mutation update(
  user: User,
  edit db: State,
  house_id: Text,
  id: Text,
  change: Edit<Details>,
) -> Details {
  // It saves, and returns, all that was typed.
  claim if succeeds {
    saved_details(old db, house_id, id) is some(was)
      and change.over(was) returns typed
      and saved_details(db, house_id, id) == typed
      and result == typed
  }

  organizer = access.organizer_for(db, user, house_id)
  saved = access.housemate(db, organizer, id)
  details = change.over(Person(organizer, id, saved).details)
  check_name_is_free(db, organizer, id, details.name)
  db.housemates.put((house_id, id), Housemate { ..saved, name: details.name, stay: details.stay })
  check_bills_keep_sharers(db, organizer)
  details
}

// This is for someone who was added by mistake. Someone who moves out is given a last night.
export mutation remove(user: User, edit db: State, house_id: Text, seen: Seen<Person>) {
  // It hides no closed bill from anyone who shares it or is owed it.
  claim every account: Text {
    every bill_id: Text {
      if succeeds and ledger.is_own_closed_bill(old db, house_id, account, bill_id) {
        ledger.may_see_bill(db, house_id, account, bill_id)
      }
    }
  }

  // Each place stays its holder's, so everyone keeps their cards and their history.
  claim if succeeds {
    every id: Text {
      ledger.holder(db, house_id, id) == ledger.holder(old db, house_id, id)
    }
  }

  claim identical(db, State { ..old db, housemates: db.housemates, past_places: db.past_places })

  organizer = access.organizer_for(db, user, house_id)
  id = seen.value.id
  saved = access.housemate(db, organizer, id)
  person = Person(organizer, id, saved)
  seen.check_unchanged(person)
  if person.is_organizer { fail calls.invalid("Make someone else the organizer first.") }
  if access.open_bills(db, organizer).any(((_, bill)) => bill.payer_id == id) {
    fail calls.invalid(
      "{saved.name} paid a bill that's still open. Close it, or change who paid it."
    )
  }

  db.housemates.remove((house_id, id))
  if saved.account() is some(holder) { db.past_places.insert((house_id, id), holder) }
  check_bills_keep_sharers(db, organizer)
}

// Call this after the change, which a failure undoes.
fn check_bills_keep_sharers(db: State, organizer: Viewer) {
  proved require organizer.is_organizer
  claim every id: Text {
    if succeeds and ledger.open_bill(db, organizer.house_id, id) is some(bill) {
      ledger.has_resident(db.housemates, organizer.house_id, bill.period)
    }
  }

  everyone = access.housemates(db, organizer)
  are_shared = access.open_bills(db, organizer)
    .all(((_, bill)) => everyone.any(((_, it)) => it.stay.overlaps(bill.period)))
  if not are_shared {
    fail calls.invalid(
      "That would leave an open bill with nobody to pay it. Change or delete the bill first."
    )
  }
}

// Shares are listed by name, so two people with the same one couldn't tell which was theirs.
fn check_name_is_free(db: State, viewer: Viewer, id: Str, name: Str) {
  for (other_id, other) in access.housemates(db, viewer) {
    if other_id != id and unicode.name_key(other.name) == unicode.name_key(name) {
      fail calls.invalid("Another housemate has that name. Try adding an initial.", field: "name")
    }
  }
}
