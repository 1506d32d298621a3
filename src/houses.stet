// Starting a house, and finding one's own.
import server/backend { Tx, User }
import ../share/dates { Day, Stay }
import ../share/money { Currency }
import ./access
import ./account
import ./rows { House, Housemate, Name }
import ./state { State }

pub data ListedHouse { key id: Text, name: Text }

// A house, and the user's own place in it.
pub data MyHouse {
  id: Text,
  name: Name,
  currency: Currency,
  my_id: Text,
  my_name: Text,
  my_stay: Stay,
  is_organizer: Bool,
}

export query mine(user: User, db: State) -> List<ListedHouse> {
  access.houses(db, user).map(((id, house)) => ListedHouse { id, name: house.name })
}

export query one(user: User, db: State, house_id: Text) -> MyHouse {
  viewer = access.viewer_for(db, user, house_id)
  MyHouse {
    id: house_id,
    name: viewer.house.name,
    currency: viewer.house.currency,
    my_id: viewer.id,
    my_name: viewer.housemate.name,
    my_stay: viewer.housemate.stay,
    is_organizer: viewer.is_organizer,
  }
}

// Whoever starts a house is its organizer and its first housemate.
export mutation start(
  user: User,
  edit db: State,
  edit tx: Tx,
  name: Name,
  currency: Currency,
  first_night: Day,
) -> Text {
  house_id = tx.new_id()
  db.houses.insert(house_id, House { name, currency, organizer: user.id })
  db.housemates.insert((house_id, tx.new_id()), Housemate {
    name: account.name_of(db, user),
    stay: Stay { first: first_night },
    place: :taken(user.id),
  })

  house_id
}
