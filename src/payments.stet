// Who has paid their share of a closed bill. The money itself moves outside this app.
import calls
import server/backend { Tx, User }
import ../share/bill { Bill }
import ../share/split { Share }
import ./access { DividedBill, Viewer }
import ./state { State }

// Nothing is due on an open bill, on a share of nothing, or from the payee themselves.
pub type Payment = not_due | unpaid | paid

pub data Debt {
  bill_id: Text,
  bill: Bill,
  debtor_id: Text,
  debtor_name: Text,
  payee_id: Text,
  payee_name: Text,
  cents: Int,
}

pub fn status(db: State, viewer: Viewer, divided: DividedBill, share: Share) -> Payment {
  payee = divided.payee else return :not_due
  if payee.id == share.sharer.id or share.charge.total() == 0 { return :not_due }
  if db.payments.has((viewer.house_id, divided.id, share.sharer.id)) { :paid } else { :unpaid }
}

// The unpaid shares that the user owes or is owed.
export query outstanding(user: User, db: State, house_id: Text) -> List<Debt> {
  viewer = access.viewer_for(db, user, house_id)
  var debts = List<Debt>()
  for divided in access.divided_bills(db, viewer) {
    payee = divided.payee else continue
    for share in divided.shares {
      if not access.is_party(viewer, divided, share.sharer.id) { continue }
      if status(db, viewer, divided, share) != :unpaid { continue }
      debts.push(Debt {
        bill_id: divided.id,
        bill: divided.bill,
        debtor_id: share.sharer.id,
        debtor_name: share.sharer.name,
        payee_id: payee.id,
        payee_name: payee.name,
        cents: share.charge.total(),
      })
    }
  }

  debts
}

export mutation set_paid(
  user: User,
  edit db: State,
  edit tx: Tx,
  house_id: Text,
  bill_id: Text,
  debtor_id: Text,
  is_paid: Bool,
) {
  viewer = access.viewer_for(db, user, house_id)
  divided = access.divided_bill(db, viewer, bill_id)
  share = divided.share_of(debtor_id) else fail calls.not_found("They have no share of that bill.")
  if status(db, viewer, divided, share) == :not_due { fail calls.invalid("That share isn't due.") }
  if not access.is_party(viewer, divided, debtor_id) {
    fail calls.forbidden("Only the person who owes a share, or is owed it, can say if it's paid.")
  }

  key: (Text, Text, Text) = (house_id, bill_id, debtor_id)
  if is_paid { db.payments.put(key, tx.now) } else { db.payments.remove(key) }
}
