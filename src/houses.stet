// Starting a house, finding one's own, renaming it and handing it over.
import calls { Edit }
import server/backend { Tx, User }
import ../share/dates { Day, Period, Stay }
import ../share/money { Currency }
import ./access
import ./account
import ./ledger
import ./rows { House, Housemate, Name }
import ./state { State }

pub data ListedHouse { key id: Text, name: Text, is_removed: Bool }

// A house, and the user's own place in it. Someone who has been removed has no id or stay.
pub data MyHouse {
  id: Text,
  name: Name,
  currency: Currency,
  my_id: Text?,
  my_name: Text,
  my_stay: Stay?,
  is_organizer: Bool,
  is_removed: Bool,
}

export query mine(user: User, db: State) -> List<ListedHouse> {
  // It has each house in which they have a place, a closed bill or any history, and says if they've
  // been removed.
  claim succeeds and every id: Text {
    result.any(listed => listed.id == id) == ledger.may_see_house(db, id, user.id)
  }

  claim succeeds and every listed in result {
    listed.is_removed != ledger.has_place(db, listed.id, user.id)
  }

  access.houses(db, user).map(viewer => ListedHouse {
    id: viewer.house_id,
    name: viewer.house.name,
    is_removed: viewer.place is none,
  })
}

export query one(user: User, db: State, house_id: Text) -> MyHouse {
  claim succeeds == ledger.may_see_house(db, house_id, user.id)

  viewer = access.viewer_or_removed_for(db, user, house_id)
  MyHouse {
    id: house_id,
    name: viewer.house.name,
    currency: viewer.house.currency,
    my_id: viewer.place?.id,
    my_name: viewer.place?.housemate.name else account.name_of(db, user),
    my_stay: viewer.place?.housemate.stay,
    is_organizer: viewer.place?.is_organizer == true,
    is_removed: viewer.place is none,
  }
}

// Whoever starts a house is its organizer and its first housemate.
export mutation start(
  user: User,
  edit db: State,
  edit tx: Tx,
  name: Name,
  currency: Currency,
  first_night: Day,
) -> Text {
  claim if succeeds {
    db.houses.row(result) == House { name, currency, organizer: user.id } and any id: Text {
      ledger.holds_place(db, result, id, user.id)
        and db.housemates.row((result, id))?.stay == Stay { first: first_night }
    }
  }

  house_id = tx.new_id()
  db.houses.insert(house_id, House { name, currency, organizer: user.id })
  db.housemates.insert((house_id, tx.new_id()), Housemate {
    name: account.name_of(db, user),
    stay: Stay { first: first_night },
    place: :taken(user.id),
  })

  house_id
}

export mutation rename(user: User, edit db: State, house_id: Text, change: Edit<Name>) -> Name {
  // It saves, and returns, what was typed.
  claim if succeeds {
    (old db).houses.row(house_id) is some(was)
      and change.over(was.name) returns typed
      and db.houses.row(house_id)?.name == typed
      and result == typed
  }

  house = access.organizer_for(db, user, house_id).house
  name = change.over(house.name)
  db.houses.put(house_id, House { ..house, name })
  name
}

export mutation hand_over(user: User, edit db: State, edit tx: Tx, house_id: Text, id: Text) {
  organizer = access.organizer_for(db, user, house_id)
  successor = access.housemate(db, organizer, id)
  account_id = successor.account() else fail calls.invalid("{successor.name} has to join first.")
  db.houses.put(house_id, House { ..organizer.house, organizer: account_id })

  // The old organizer knows every link that's waiting, and may no longer let anyone in.
  renew_invitations(edit db, edit tx, house_id)
}

fn renew_invitations(edit db: State, edit tx: Tx, house_id: Str) {
  // Everyone still shares the bills that they did.
  claim every key: (Text, Text) {
    db.housemates.row(key)?.stay == (old db).housemates.row(key)?.stay
  }

  claim every id: Text {
    every period: Period {
      ledger.has_resident(db.housemates, id, period)
        == ledger.has_resident((old db).housemates, id, period)
    }
  }

  spec before = db.housemates
  for (_, id) in db.housemates.all().under(house_id).keys() {
    // Only the places that are waiting in this house have changed, and they're still waiting.
    invariant every key: (Text, Text) {
      identical(db.housemates.row(key), before.row(key))
        or (key.0 == house_id
          and before.row(key)?.place is some(:invited(_))
          and db.housemates.row(key)?.place is some(:invited(_)))
    }

    invariant every key: (Text, Text) { db.housemates.row(key)?.stay == before.row(key)?.stay }

    housemate = db.housemates.get((house_id, id)) else continue
    if housemate.place is :invited(_) {
      db.housemates.put((house_id, id), Housemate { ..housemate, place: :invited(tx.new_id()) })
    }
  }
}
