// The house that most scenes start from.
import server/scenarios { TestClient }
import ../share/dates { Stay, day }
import ./account { joined }
import ./housemates { Details, Person }
import ./houses

// Ann starts Elm Street, where she has lived since January 1. Returns her and the house's id.
pub fn start_house(name: Str = "Ann") -> (TestClient, Text) {
  organizer = joined(name)
  house = organizer.send(Server.houses.start("Elm Street", :usd, day(1, 1)))
  (organizer, house)
}

pub fn since_january(name: Str) -> Details { Details { name, stay: Stay { first: day(1, 1) } } }

pub fn person(asker: TestClient, house: Str, name: Str) -> Person {
  everyone = asker.send(Server.housemates.list(house))
  everyone.first_where(it => it.details.name == name) else panic("nobody has that name")
}
