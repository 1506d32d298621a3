// The house that most scenes start from.
import calls { ExportCall, Seen }
import server/scenarios { TestClient }
import ../share/bill { Bill }
import ../share/dates { Stay, day, february }
import ../share/money { Money }
import ./account { joined }
import ./bills
import ./housemates { Details, Person }
import ./houses
import ./invitations
import ./nights
import ./statements

pub data ElmStreet { id: Text, ann: TestClient, bo: TestClient, cy: TestClient }

// Ann is the organizer, and all three have lived there since January 1.
pub fn elm_street() -> ElmStreet {
  (ann, id) = start_house()
  bo = move_in(ann, id, since_january("Bo"))
  cy = move_in(ann, id, since_january("Cy"))
  ElmStreet { id, ann, bo, cy }
}

// Returns the organizer and the house's id.
pub fn start_house(name: Str = "Ann") -> (TestClient, Text) {
  organizer = joined(name)
  house = organizer.send(Server.houses.start("Elm Street", :usd, day(1, 1)))
  (organizer, house)
}

pub fn since_january(name: Str) -> Details { Details { name, stay: Stay { first: day(1, 1) } } }

pub fn person(asker: TestClient, house: Str, name: Str) -> Person {
  everyone = asker.send(Server.housemates.list(house))
  everyone.first_where(it => it.details.name == name) else panic("nobody has that name")
}

// Adds a housemate, and returns their invitation's code.
pub fn invite(organizer: TestClient, house: Str, details: Details) -> Text {
  _ = organizer.send(Server.housemates.add(house, details))
  person(organizer, house, details.name).invitation else panic("the organizer sees the code")
}

pub fn move_in(organizer: TestClient, house: Str, details: Details) -> TestClient {
  newcomer = joined(details.name)
  _ = newcomer.send(Server.invitations.accept(invite(organizer, house, details)))
  newcomer
}

pub fn remove(organizer: TestClient, house: Str, name: Str) {
  organizer.send(Server.housemates.remove(house, Seen.of(person(organizer, house, name))))
}

pub const february_bill = Bill { period: february(1, 28), fixed: 30, usage: 120 }

// Ann is home for all 28 nights, Bo for 18, and Cy for 28 with 6 more for guests. That's 80 nights
// at $1.50, and $10 each of the fixed charge, so their shares are $52, $37 and $61.
pub fn busy_february() -> (ElmStreet, Text) {
  elm = elm_street()
  id = elm.ann.send(Server.bills.add(elm.id, february_bill))
  elm.bo.send(Server.nights.set_away(elm.id, true, february(5, 14)))
  elm.cy.send(Server.nights.set_guests(elm.id, 2, february(19, 21)))
  (elm, id)
}

// Each share of a bill, as in "Ann 52.00".
pub fn amounts(asker: TestClient, house: Str, id: Str) -> List<Text> {
  shares = asker.send(Server.statements.one(house, id)).shares
  shares.map(share => "{share.name} {Money.units(share.charge.total())}")
}

// The call that closes a bill as it is now.
pub fn closing(asker: TestClient, house: Str, id: Str) -> ExportCall<()> {
  :open(review) = asker.send(Server.statements.one(house, id)).stage else panic("it's closed")
  Server.bills.close(house, id, Seen.of(review))
}
