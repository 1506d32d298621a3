// Starting a house, and finding one's own.
import server/backend { Tx, User }
import ../share/money { Currency }
import ./state { House, Name, State }

pub data ListedHouse { key id: Text, name: Text }

export query mine(user: User, db: State) -> List<ListedHouse> {
  own = db.houses.all().to_list().filter(((_, house)) => house.organizer == user.id)
  own.map(((id, house)) => ListedHouse { id, name: house.name })
}

export mutation start(
  user: User,
  edit db: State,
  edit tx: Tx,
  name: Name,
  currency: Currency,
) -> Text {
  house_id = tx.new_id()
  db.houses.insert(house_id, House { name, currency, organizer: user.id })
  house_id
}
