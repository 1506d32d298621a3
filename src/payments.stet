// Marking a share as paid. Payments themselves are in transfers.stet. This file's name is older
// than they are, and stays because it's part of the call's address, /_calls/payments/set_paid.
import calls
import server/backend { Tx, User }
import ./access
import ./dividing
import ./ledger
import ./rows { Mark, Marking }
import ./state { State }
import ./statements

export mutation set_paid(
  user: User,
  edit db: State,
  edit tx: Tx,
  house_id: Text,
  bill_id: Text,
  debtor_id: Text,
  is_paid: Bool,
) {
  // It records what was said about that share, and leaves every other alone.
  claim if succeeds {
    ledger.is_cleared(db, house_id, :share(bill_id, debtor_id)) == is_paid
  }

  claim db.marks.differs_only_at((old db).marks, (house_id, bill_id, debtor_id))

  // A new mark has the time, and marking it again changes nothing.
  claim if succeeds and is_paid {
    if ledger.is_cleared(old db, house_id, :share(bill_id, debtor_id)) {
      identical(db, old db)
    } else {
      ledger.marking(db, house_id, :share(bill_id, debtor_id))?.at == (old tx).now
    }
  }

  viewer = access.viewer_or_removed_for(db, user, house_id)
  divided = dividing.divided_bill(db, viewer, bill_id)
  share = divided.share_of(debtor_id) else fail calls.not_found("They have no share of that bill.")
  if statements.status_of(db, viewer, divided, share) == :not_due {
    fail calls.invalid("That share isn't due.")
  }

  side = access.side_of_share(viewer, debtor_id, divided.closed_payer) else fail calls.forbidden(
    "Only the person who owes a share, or is owed it, can say if it's paid."
  )
  if not access.may_vouch(viewer, side) {
    fail calls.forbidden("You've been removed, so ask the person you owe to mark it.")
  }

  if db.is_settled(house_id, :share(bill_id, debtor_id)) {
    if is_paid { return }
    fail calls.invalid("That share has been settled. To change it, undo the settlement.")
  }

  key: (Text, Text, Text) = (house_id, bill_id, debtor_id)
  if not is_paid {
    db.marks.remove(key)
  } else if not db.marks.has(key) {
    db.marks.insert(key, Mark(Marking { id: tx.new_id(), by: side, at: tx.now }))
  }
}
