// The house that most scenes start from.
import server/scenarios { TestClient }
import ../share/dates { Stay, day }
import ./account { joined }
import ./housemates { Details, Person }
import ./houses
import ./invitations

pub data ElmStreet { id: Text, ann: TestClient, bo: TestClient, cy: TestClient }

// Ann is the organizer, and all three have lived there since January 1.
pub fn elm_street() -> ElmStreet {
  (ann, id) = start_house()
  bo = move_in(ann, id, since_january("Bo"))
  cy = move_in(ann, id, since_january("Cy"))
  ElmStreet { id, ann, bo, cy }
}

// Returns the organizer and the house's id.
pub fn start_house(name: Str = "Ann") -> (TestClient, Text) {
  organizer = joined(name)
  house = organizer.send(Server.houses.start("Elm Street", :usd, day(1, 1)))
  (organizer, house)
}

pub fn since_january(name: Str) -> Details { Details { name, stay: Stay { first: day(1, 1) } } }

pub fn person(asker: TestClient, house: Str, name: Str) -> Person {
  everyone = asker.send(Server.housemates.list(house))
  everyone.first_where(it => it.details.name == name) else panic("nobody has that name")
}

// Adds a housemate, and returns their invitation's code.
pub fn invite(organizer: TestClient, house: Str, details: Details) -> Text {
  _ = organizer.send(Server.housemates.add(house, details))
  person(organizer, house, details.name).invitation else panic("the organizer sees the code")
}

pub fn move_in(organizer: TestClient, house: Str, details: Details) -> TestClient {
  newcomer = joined(details.name)
  _ = newcomer.send(Server.invitations.accept(invite(organizer, house, details)))
  newcomer
}
