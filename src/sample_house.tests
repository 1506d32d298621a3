// The house that most scenes start from.
import calls { ExportCall, Seen }
import server/scenarios { TestClient }
import ../share/bill { Bill, Note, Utility }
import ../share/dates { Stay, day, february }
import ../share/lines { Debt }
import ../share/money { Amount, Money, PaymentAmount }
import ./account { joined }
import ./balances
import ./bills
import ./history
import ./housemates { Details, Person }
import ./houses
import ./invitations
import ./nights
import ./payments
import ./rows { Side }
import ./statements
import ./transfers

pub data ElmStreet { id: Text, ann: TestClient, bo: TestClient, cy: TestClient }

// Ann is the organizer, and all three have lived there since January 1.
pub fn elm_street() -> ElmStreet {
  (ann, id) = start_house()
  bo = move_in(ann, id, since_january("Bo"))
  cy = move_in(ann, id, since_january("Cy"))
  ElmStreet { id, ann, bo, cy }
}

// Returns the organizer and the house's id.
pub fn start_house(name: Str = "Ann") -> (TestClient, Text) {
  organizer = joined(name)
  house = organizer.send(Server.houses.start("Elm Street", :usd, day(1, 1)))
  (organizer, house)
}

pub fn since_january(name: Str) -> Details { Details { name, stay: Stay { first: day(1, 1) } } }

pub fn person(asker: TestClient, house: Str, name: Str) -> Person {
  everyone = asker.send(Server.housemates.list(house))
  everyone.first_where(it => it.details.name == name) else panic("nobody has that name")
}

// Adds a housemate, and returns their invitation's code.
pub fn invite(organizer: TestClient, house: Str, details: Details) -> Text {
  _ = organizer.send(Server.housemates.add(house, details))
  person(organizer, house, details.name).invitation else panic("the organizer sees the code")
}

pub fn move_in(organizer: TestClient, house: Str, details: Details) -> TestClient {
  newcomer = joined(details.name)
  _ = newcomer.send(Server.invitations.accept(invite(organizer, house, details)))
  newcomer
}

pub fn remove(organizer: TestClient, house: Str, name: Str) {
  organizer.send(Server.housemates.remove(house, Seen.of(person(organizer, house, name))))
}

pub const february_bill = Bill { period: february(1, 28), fixed: 30, usage: 120 }

// Ann is home for all 28 nights, Bo for 18, and Cy for 28 with 6 more for guests. That's 80 nights
// at $1.50, and $10 each of the fixed charge, so their shares are $52, $37 and $61.
pub fn busy_february() -> (ElmStreet, Text) {
  elm = elm_street()
  id = elm.ann.send(Server.bills.add(elm.id, february_bill))
  elm.bo.send(Server.nights.set_away(elm.id, true, february(5, 14)))
  elm.cy.send(Server.nights.set_guests(elm.id, 2, february(19, 21)))
  (elm, id)
}

pub fn since_march(name: Str) -> Details { Details { name, stay: Stay { first: day(3, 1) } } }

pub fn fixed_bill(utility: Utility, fixed: Amount) -> Bill {
  Bill { ..february_bill, utility, fixed, usage: 0 }
}

// Returns the bill's id. If it names no payer, it's owed to this organizer.
pub fn enter_and_close(organizer: TestClient, house: Str, bill: Bill) -> Text {
  id = organizer.send(Server.bills.add(house, bill))
  organizer.send(closing(organizer, house, id))
  id
}

fn ElmStreet.paid_by(self, bill: Bill, payer: Str) -> Bill {
  Bill { ..bill, payer_id: person(@ann, @id, payer).id }
}

// Ann enters a bill that this housemate paid. Returns its id.
pub fn ElmStreet.enter(self, bill: Bill, payer: Str) -> Text {
  @ann.send(Server.bills.add(@id, @paid_by(bill, payer)))
}

pub fn ElmStreet.enter_and_close(self, bill: Bill, payer: Str) -> Text {
  enter_and_close(@ann, @id, @paid_by(bill, payer))
}

pub data ThreeBills { electricity: Text, gas: Text, internet: Text }

// Each person's shares are $50 of Ann's electricity, $20 of Bo's gas and $15 of Cy's internet.
pub fn three_bills() -> (ElmStreet, ThreeBills) {
  elm = elm_street()
  electricity = elm.enter_and_close(february_bill, "Ann")
  gas = elm.enter_and_close(Bill { ..february_bill, utility: :gas, fixed: 15, usage: 45 }, "Bo")
  internet = elm.enter_and_close(fixed_bill(:internet, 45), "Cy")
  (elm, ThreeBills { electricity, gas, internet })
}

// Each share of a bill, as in "Ann 52.00".
pub fn amounts(asker: TestClient, house: Str, id: Str) -> List<Text> {
  shares = asker.send(Server.statements.one(house, id)).shares
  shares.map(share => "{share.name} {Money.units(share.charge.total())}")
}

// The lines of all their cards.
pub fn unpaid(asker: TestClient, house: Str) -> List<Debt> {
  asker.send(Server.balances.cards(house)).flat_map(card => card.lines.map(line => line.debt))
}

// What each person owes them, as in "Bo 30.00, Cy -5.00".
pub fn owed_to(asker: TestClient, house: Str) -> Text {
  cards = asker.send(Server.balances.cards(house))
  cards.map(card => "{card.other.name} {Money.units(card.cents)}").sorted().join(", ")
}

// The first page of their history, as in "payment of 10.00 from Bo, by Ann".
pub fn history_of(asker: TestClient, house: Str) -> List<Text> {
  asker.send(Server.history.page(house, none)).entries.map(entry => {
    kind = match entry.covered {
      :payment(_, _) => "payment"
      :settlement(_) => "settlement"
      :mark(_) => "mark"
    }

    recorder = entry.recorded.name else panic("only an old mark names nobody")
    "{kind} of {Money.units(entry.cents)} from {entry.sender}, by {recorder}"
  })
}

// `side` is the recorder's own. Returns the payment's id.
pub fn ElmStreet.pay(
  self,
  recorder: TestClient,
  side: Side,
  other: Str,
  amount: PaymentAmount,
  note: Note = "",
) -> Text {
  recorder.send(Server.transfers.record(@id, person(@ann, @id, other).id, side, amount, note))
}

// The call that settles their card with this person as it is now.
pub fn settling(asker: TestClient, house: Str, other: Str) -> ExportCall<Text> {
  cards = asker.send(Server.balances.cards(house))
  card = cards.first_where(it => it.other.name == other) else panic("they have no such card")
  Server.transfers.settle(house, card.other.id, Seen.of(card.terms))
}

pub fn mark(asker: TestClient, house: Str, id: Str, name: Str, is_paid: Bool) {
  shares = asker.send(Server.statements.one(house, id)).shares
  share = shares.first_where(it => it.name == name) else panic("nobody has that name")
  asker.send(Server.payments.set_paid(house, id, share.id, is_paid))
}

// The call that closes a bill as it is now.
pub fn closing(asker: TestClient, house: Str, id: Str) -> ExportCall<()> {
  :open(review) = asker.send(Server.statements.one(house, id)).stage else panic("it's closed")
  Server.bills.close(house, id, Seen.of(review))
}
