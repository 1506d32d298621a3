// Who may see and change what's between two people. The organizer has no special say in it.
part of access

import ../share/lines { Debt, Line, LineKey, Party }
import ./rows { Side, Transfer }

// Returns none unless the viewer owes it or is owed it.
pub fn line(db: State, viewer: BillViewer, source: LineKey) -> Line? {
  debt = try find_debt(db, viewer, source)
  is_owed_by_me = viewer.is_holder(db, debt.debtor.id)
  if not (is_owed_by_me or viewer.is_holder(db, debt.creditor.id)) { return none }
  is_paid_to_me = if source is :payment(_) { is_owed_by_me } else { not is_owed_by_me }
  Line { debt, is_owed_by_me, may_clear: viewer.place is not none or is_paid_to_me }
}

fn BillViewer.is_holder(self, db: State, id: Str) -> Bool {
  db.holder_of(@house_id, id) == :account(@account)
}

// A card asks this of each line, so it copies no bill.
fn find_debt(db: State, viewer: BillViewer, source: LineKey) -> Debt? {
  claim result == ledger.debt(db, viewer.house_id, source)

  match source {
    :share(bill_id, debtor_id) => try db.closed_bills.read((viewer.house_id, bill_id), stored => {
      closed = try stored.read(viewer.reader)
      share = try closed.shares.first_where(it => it.sharer.id == debtor_id)
      some(Debt {
        source,
        reason: :share(closed.bill.utility, closed.bill.period),
        debtor: Party { id: debtor_id, name: share.sharer.name },
        creditor: Party { id: closed.payee.id, name: closed.payee.name },
        cents: share.charge.total(),
      })
    })
    :payment(id) => {
      paid = try find_transfer(db, viewer, id)
      :payment(note) = paid.purpose else return none
      Debt {
        source,
        reason: :payment(note, paid.recorded.at),
        debtor: paid.receiver,
        creditor: paid.sender,
        cents: paid.cents,
      }
    }
  }
}

// Every share that the viewer owes or is owed, paid or not, and then every payment of theirs.
pub fn own_sources(db: State, viewer: BillViewer) -> List<LineKey> {
  db.closed_bills.all().under(viewer.house_id).keys().flat_map(key => own_shares(db, viewer, key.1))
    + transfer_ids(db, viewer).map(id => LineKey.payment(id))
}

fn own_shares(db: State, viewer: BillViewer, bill_id: Str) -> List<LineKey> {
  ids = db.closed_bills.read((viewer.house_id, bill_id), stored => {
    closed = stored.read(viewer.reader) else panic("a row is private to the house in its key")
    is_payee = viewer.has_held(db, closed.payee.id)
    closed.shares.map(it => copy it.sharer.id).filter(id => is_payee or viewer.has_held(db, id))
  })

  (ids else []).map(id => LineKey.share(bill_id, id))
}

// Whether a line has been settled, marked as paid or canceled.
pub fn is_cleared(db: State, viewer: BillViewer, source: LineKey) -> Bool {
  claim result == ledger.is_cleared(db, viewer.house_id, source)

  db.is_settled(viewer.house_id, source) or match source {
    :share(bill_id, debtor_id) => db.paid_shares.has((viewer.house_id, bill_id, debtor_id))
    :payment(id) => find_transfer(db, viewer, id) is some(it) and it.reversed is not none
  }
}

// The place and the name that someone on a card has now. Someone who has been removed isn't told
// who lives there, and goes by what's on their own lines.
pub fn present_party(db: State, viewer: BillViewer, was: Party) -> Party {
  if viewer.place is none { return was }
  id = present_place(db, viewer.house_id, was.id) else return was
  Party { id, name: db.housemates.get((viewer.house_id, id))?.name else never }
}

// The viewer and one of their housemates. It's none if either has been removed.
pub fn me_and_housemate(db: State, viewer: BillViewer, id: Str) -> (Party, Party)? {
  place = try viewer.place
  other = try db.housemates.get((viewer.house_id, id))
  if id == place.id {
    fail calls.invalid("You can't record a payment to yourself.")
  }

  (Party { id: place.id, name: place.housemate.name }, Party { id, name: other.name })
}

// ## Payments and settlements

fn find_transfer(db: State, viewer: BillViewer, id: Str) -> Transfer? {
  (try db.transfers.get((viewer.house_id, id))).read(viewer.reader)
}

// Returns none unless the viewer is one of its two people, and otherwise says which.
pub fn transfer(db: State, viewer: BillViewer, id: Str) -> (Transfer, Side)? {
  found = try find_transfer(db, viewer, id)
  if viewer.is_holder(db, found.receiver.id) { return (found, :receiver) }
  if viewer.is_holder(db, found.sender.id) { (found, :sender) } else { none }
}

// The viewer's own, oldest first.
pub fn transfer_ids(db: State, viewer: BillViewer) -> List<Text> {
  var places =
    db.past_places.all_with_key(it => it.account, (viewer.account, viewer.house_id)).keys()
  if viewer.place is some(place) { places.push((viewer.house_id, place.id)) }
  keys = places.flat_map(place => db.transfers.all_with_key(it => it.place, place).keys())
  Set.of(keys.map(key => key.1)).keys().sorted()
}

fn has_transfer(db: State, viewer: BillViewer) -> Bool {
  transfer_ids(db, viewer).any(id => transfer(db, viewer, id) is not none)
}

// For recording or canceling a payment. Someone who has been removed may have been an intruder, so
// they can only say whether they've been paid.
pub fn may_vouch(viewer: BillViewer, side: Side) -> Bool {
  viewer.place is not none or side == :receiver
}

pub fn check_may_vouch(viewer: BillViewer, side: Side) {
  if not may_vouch(viewer, side) {
    fail calls.forbidden("You've been removed, so you can only record or cancel a payment to you.")
  }
}

pub fn check_may_settle(viewer: BillViewer) {
  if viewer.place is none {
    fail calls.forbidden("You've been removed, so ask the other person to settle up.")
  }
}
