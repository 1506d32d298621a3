// Who has paid their share of a closed bill. The money itself moves outside this app.
import calls
import server/backend { Tx, User }
import ../share/split { Share }
import ./access { BillViewer, DividedBill }
import ./balances
import ./ledger
import ./rows { Mark, Marking, Side }
import ./state { State }

// Nothing is due on an open bill, on a share of nothing, or from the payer themselves.
pub type Payment = not_due | unpaid | paid

pub fn status(db: State, viewer: BillViewer, divided: DividedBill, share: Share) -> Payment {
  payer = divided.closed_payer else return :not_due
  if not balances.is_due(db, viewer.house_id, share.sharer.id, payer.id, share.charge.total()) {
    return :not_due
  }

  if access.is_cleared(db, viewer, :share(divided.id, share.sharer.id)) { :paid } else { :unpaid }
}

export mutation set_paid(
  user: User,
  edit db: State,
  edit tx: Tx,
  house_id: Text,
  bill_id: Text,
  debtor_id: Text,
  is_paid: Bool,
) {
  // It records what was said about that share, and leaves every other alone.
  claim if succeeds {
    ledger.is_cleared(db, house_id, :share(bill_id, debtor_id)) == is_paid
  }

  claim db.paid_shares.differs_only_at((old db).paid_shares, (house_id, bill_id, debtor_id))

  // A new mark has the time, and marking it again changes nothing.
  claim if succeeds and is_paid {
    if ledger.is_cleared(old db, house_id, :share(bill_id, debtor_id)) {
      identical(db, old db)
    } else {
      ledger.marking(db, house_id, :share(bill_id, debtor_id))?.at == (old tx).now
    }
  }

  viewer = access.bill_viewer_for(db, user, house_id)
  divided = access.divided_bill(db, viewer, bill_id)
  share = divided.share_of(debtor_id) else fail calls.not_found("They have no share of that bill.")
  if status(db, viewer, divided, share) == :not_due { fail calls.invalid("That share isn't due.") }
  if not access.is_party(db, viewer, divided, debtor_id) {
    fail calls.forbidden("Only the person who owes a share, or is owed it, can say if it's paid.")
  }

  if not access.may_mark_paid(db, viewer, divided, debtor_id) {
    fail calls.forbidden("You've been removed, so ask the person you owe to mark it.")
  }

  if db.is_settled(house_id, :share(bill_id, debtor_id)) {
    if is_paid { return }
    fail calls.invalid("That share has been settled. To change it, undo the settlement.")
  }

  key: (Text, Text, Text) = (house_id, bill_id, debtor_id)
  if not is_paid {
    db.paid_shares.remove(key)
  } else if not db.paid_shares.has(key) {
    by: Side = if viewer.has_held(db, debtor_id) { :sender } else { :receiver }
    db.paid_shares.insert(key, Mark(Marking { id: tx.new_id(), by, at: tx.now }))
  }
}
