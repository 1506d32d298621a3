// Who may see and change what's between two people. The organizer has no special say in it.
part of access

import ../share/lines { Debt, Line, LineKey, Party }
import ./rows { Holder }

// Returns none unless the viewer owes it or is owed it.
pub fn line(db: State, viewer: BillViewer, source: LineKey) -> Line? {
  debt = try find_debt(db, viewer, source)
  is_owed_by_me = viewer.is_holder(db, debt.debtor.id)
  if not (is_owed_by_me or viewer.is_holder(db, debt.creditor.id)) { return none }
  Line { debt, is_owed_by_me, may_clear: viewer.place is not none or not is_owed_by_me }
}

fn BillViewer.is_holder(self, db: State, id: Str) -> Bool {
  db.holder_of(@house_id, id) == :account(@account)
}

// A card asks this of each line, so it copies no bill.
fn find_debt(db: State, viewer: BillViewer, source: LineKey) -> Debt? {
  claim result == ledger.debt(db, viewer.house_id, source)

  match source {
    :share(bill_id, debtor_id) => try db.closed_bills.read((viewer.house_id, bill_id), stored => {
      closed = try stored.read(viewer.reader)
      share = try closed.shares.first_where(it => it.sharer.id == debtor_id)
      some(Debt {
        source,
        reason: :share(closed.bill.utility, closed.bill.period),
        debtor: Party { id: debtor_id, name: share.sharer.name },
        creditor: Party { id: closed.payee.id, name: closed.payee.name },
        cents: share.charge.total(),
      })
    })
  }
}

// Every share that the viewer owes or is owed, paid or not.
pub fn own_sources(db: State, viewer: BillViewer) -> List<LineKey> {
  db.closed_bills.all().under(viewer.house_id).keys().flat_map(key => own_shares(db, viewer, key.1))
}

fn own_shares(db: State, viewer: BillViewer, bill_id: Str) -> List<LineKey> {
  ids = db.closed_bills.read((viewer.house_id, bill_id), stored => {
    closed = stored.read(viewer.reader) else panic("a row is private to the house in its key")
    is_payee = viewer.has_held(db, closed.payee.id)
    closed.shares.map(it => copy it.sharer.id).filter(id => is_payee or viewer.has_held(db, id))
  })

  (ids else []).map(id => LineKey.share(bill_id, id))
}

// What the other person on a card is called now. Someone who has been removed isn't told who lives
// there, and goes by what's on their own lines.
pub fn present_party(db: State, viewer: BillViewer, was: Party) -> Party {
  if viewer.place is none { return was }
  id = present_place(db, viewer.house_id, was.id) else return was
  Party { id, name: db.housemates.get((viewer.house_id, id))?.name else never }
}
