// Payments and settlements between two people. The money itself moves outside this app.
import calls { Seen }
import server/backend { Tx, User }
import server/private_rows { Private }
import ../share/bill { Note }
import ../share/lines { Party }
import ../share/money { PaymentAmount }
import ./access { BillViewer }
import ./balances { Terms }
import ./rows { Side, Stamp, Transfer }
import ./state { State }

// `side` is the user's own. Returns the payment's id.
export mutation record(
  user: User,
  edit db: State,
  edit tx: Tx,
  house_id: Text,
  other_id: Text,
  side: Side,
  amount: PaymentAmount,
  note: Note,
) -> Text {
  viewer = access.bill_viewer_for(db, user, house_id)
  access.check_may_vouch(viewer, side)
  (me, other) = parties(db, viewer, other_id)
  (sender, receiver) = if side == :sender { (me, other) } else { (other, me) }
  id = tx.new_id()
  db.transfers.insert((house_id, id), Private(house_id, Transfer {
    sender,
    receiver,
    cents: amount.units,
    purpose: :payment(note),
    account: user.id,
    recorded: Stamp { by: side, at: tx.now },
  }))

  id
}

fn parties(db: State, viewer: BillViewer, other_id: Str) -> (Party, Party) {
  if access.me_and_housemate(db, viewer, other_id) is some(both) { return both }
  card = balances.card_with(db, viewer, other_id)
    else fail calls.not_found("A payment has to be with a housemate, or someone on your cards.")
  (card.me, card.other)
}

export mutation cancel(user: User, edit db: State, edit tx: Tx, house_id: Text, id: Text) {
  viewer = access.bill_viewer_for(db, user, house_id)
  missing = calls.not_found("You have no such payment.")
  (payment, side) = access.transfer(db, viewer, id) else fail missing
  if payment.purpose is not :payment(_) { fail missing }
  access.check_may_vouch(viewer, side)
  if db.is_settled(house_id, :payment(id)) {
    fail calls.invalid("That payment has been settled. To cancel it, undo the settlement.")
  }

  reverse(edit db, house_id, id, payment, Stamp { by: side, at: tx.now })
}

// Settles every line on the user's card with this person. Returns the settlement's id.
export mutation settle(
  user: User,
  edit db: State,
  edit tx: Tx,
  house_id: Text,
  other_id: Text,
  seen: Seen<Terms>,
) -> Text {
  viewer = access.bill_viewer_for(db, user, house_id)
  access.check_may_settle(viewer)
  card = balances.card_with(db, viewer, other_id)
    else fail calls.invalid("There's nothing left for the two of you to settle.")
  seen.check_unchanged(
    card.terms,
    "Your card has changed since you looked, so nothing was settled. Check it and try again.",
  )
  side: Side = if card.cents > 0 { :receiver } else { :sender }
  (sender, receiver) = if side == :sender { (card.me, card.other) } else { (card.other, card.me) }
  id = tx.new_id()
  db.transfers.insert((house_id, id), Private(house_id, Transfer {
    sender,
    receiver,
    cents: card.cents.abs(),
    purpose: :settlement(card.lines.map(line => line.debt.source)),
    account: user.id,
    recorded: Stamp { by: side, at: tx.now },
  }))

  id
}

export mutation undo(user: User, edit db: State, edit tx: Tx, house_id: Text, id: Text) {
  viewer = access.bill_viewer_for(db, user, house_id)
  missing = calls.not_found("You have no such settlement.")
  (settlement, side) = access.transfer(db, viewer, id) else fail missing
  if settlement.purpose is not :settlement(_) { fail missing }
  reverse(edit db, house_id, id, settlement, Stamp { by: side, at: tx.now })
}

// Doing it again changes nothing.
fn reverse(edit db: State, house_id: Str, id: Str, transfer: Transfer, stamp: Stamp) {
  if transfer.reversed is not none { return }
  db.transfers.put((house_id, id), Private(house_id, Transfer { ..transfer, reversed: stamp }))
}
