// Payments between two people. The money itself moves outside this app.
import calls
import server/backend { Tx, User }
import server/private_rows { Private }
import ../share/bill { Note }
import ../share/lines { Party }
import ../share/money { PaymentAmount }
import ./access { BillViewer }
import ./balances
import ./rows { Side, Stamp, Transfer }
import ./state { State }

// `side` is the user's own. Returns the payment's id.
export mutation record(
  user: User,
  edit db: State,
  edit tx: Tx,
  house_id: Text,
  other_id: Text,
  side: Side,
  amount: PaymentAmount,
  note: Note,
) -> Text {
  viewer = access.bill_viewer_for(db, user, house_id)
  access.check_may_vouch(viewer, side)
  (me, other) = parties(db, viewer, other_id)
  (sender, receiver) = if side == :sender { (me, other) } else { (other, me) }
  id = tx.new_id()
  db.transfers.insert((house_id, id), Private(house_id, Transfer {
    sender,
    receiver,
    cents: amount.units,
    purpose: :payment(note),
    account: user.id,
    recorded: Stamp { by: side, at: tx.now },
  }))

  id
}

fn parties(db: State, viewer: BillViewer, other_id: Str) -> (Party, Party) {
  if access.me_and_housemate(db, viewer, other_id) is some(both) { return both }
  card = balances.card_with(db, viewer, other_id)
    else fail calls.not_found("A payment has to be with a housemate, or someone on your cards.")
  (card.me, card.other)
}

export mutation cancel(user: User, edit db: State, edit tx: Tx, house_id: Text, id: Text) {
  viewer = access.bill_viewer_for(db, user, house_id)
  (payment, side) =
    access.transfer(db, viewer, id) else fail calls.not_found("You have no such payment.")
  access.check_may_vouch(viewer, side)
  reverse(edit db, house_id, id, payment, Stamp { by: side, at: tx.now })
}

// Doing it again changes nothing.
fn reverse(edit db: State, house_id: Str, id: Str, transfer: Transfer, stamp: Stamp) {
  if transfer.reversed is not none { return }
  db.transfers.put((house_id, id), Private(house_id, Transfer { ..transfer, reversed: stamp }))
}
