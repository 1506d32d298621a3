// Payments and settlements between two people. The money itself moves outside this app.
import calls { Seen }
import server/backend { Tx, User }
import server/private_rows { Private }
import ../share/bill { Note }
import ../share/lines { LineKey, Party }
import ../share/money { PaymentAmount }
import ./access { ViewerOrRemoved }
import ./balances { Card, Terms }
import ./ledger
import ./rows { Side, Stamp, Transfer }
import ./state { State }

// `side` is the user's own. Returns the payment's id.
export mutation record(
  user: User,
  edit db: State,
  edit tx: Tx,
  house_id: Text,
  other_id: Text,
  side: Side,
  amount: PaymentAmount,
  note: Note,
) -> Text {
  // It saves all that was typed, between the user and the person that they chose.
  claim if succeeds {
    ledger.transfer(db, house_id, result) is some(saved)
      and saved.cents == amount.units
      and saved.purpose == :payment(note)
      and saved.recorded == Stamp { by: side, at: (old tx).now }
      and is_between(db, house_id, saved, side, user.id, other_id)
  }

  // That's someone whom they may deal with.
  claim if succeeds { may_deal_with(old db, house_id, user.id, other_id) }

  // Nothing that the other person cancels or undoes can stop a housemate from recording it again.
  claim if ledger.has_place(old db, house_id, user.id)
      and ledger.have_dealt(old db, house_id, user.id, ledger.holder(old db, house_id, other_id)) {
    succeeds
  }

  // It marks no share as paid, and leaves every other payment and settlement alone.
  claim if succeeds { changes_only(old db, db, house_id, result) }

  viewer = access.viewer_or_removed_for(db, user, house_id)
  access.check_may_vouch(viewer, side)
  (me, other) = parties(db, viewer, other_id)
  (sender, receiver) = if side == :sender { (me, other) } else { (other, me) }
  id = tx.new_id()
  add(edit db, house_id, id, Transfer {
    sender,
    receiver,
    cents: amount.units,
    purpose: :payment(note),
    account: user.id,
    recorded: Stamp { by: side, at: tx.now },
  })

  id
}

spec fn is_between(
  db: State,
  house_id: Str,
  saved: Transfer,
  side: Side,
  account: Str,
  other_id: Str,
) -> Bool {
  (me, other) = if side == :sender {
    (saved.sender, saved.receiver)
  } else {
    (saved.receiver, saved.sender)
  }

  ledger.holder(db, house_id, me.id) == :account(account)
    and ledger.holder(db, house_id, other.id) == ledger.holder(db, house_id, other_id)
}

// That's someone else who is on their cards. For a housemate it's also any other housemate, or
// anyone with whom they've had a payment or a settlement.
spec fn may_deal_with(db: State, house_id: Str, account: Str, other_id: Str) -> Bool {
  opaque

  other = ledger.holder(db, house_id, other_id)
  if ledger.has_place(db, house_id, account)
      and db.housemates.row((house_id, other_id)) is not none {
    return not ledger.holds_place(db, house_id, other_id, account)
  }

  if ledger.has_place(db, house_id, account) and ledger.have_dealt(db, house_id, account, other) {
    return true
  }

  any source: LineKey {
    ledger.stands_between(db, house_id, source, :account(account), other)
  }
}

fn parties(db: State, viewer: ViewerOrRemoved, other_id: Str) -> (Party, Party) {
  proved require viewer.is_as_saved(db)
  claim if succeeds { may_deal_with(db, viewer.house_id, viewer.account, other_id) }
  claim if viewer.place is not none
      and ledger.have_dealt(
        db,
        viewer.house_id,
        viewer.account,
        ledger.holder(db, viewer.house_id, other_id),
      ) {
    succeeds
  }

  claim if succeeds {
    ledger.holder(db, viewer.house_id, result.0.id) == :account(viewer.account)
      and ledger.holder(db, viewer.house_id, result.1.id)
        == ledger.holder(db, viewer.house_id, other_id)
  }

  if access.me_and_housemate(db, viewer, other_id) is some(both) { return both }
  if balances.card_with(db, viewer, other_id) is some(card) { return (card.me, card.other) }
  place = viewer.place else fail calls.not_found("A payment has to be with someone on your cards.")
  holder = db.holder_of(viewer.house_id, other_id)
  other = access.past_partners(db, viewer)
      .last_where(it => db.holder_of(viewer.house_id, it.id) == holder)
    else fail calls.not_found(
      "A payment has to be with a housemate, someone on your cards, or someone with whom you've had a payment or a settlement."
    )
  (Party { id: place.id, name: place.housemate.name }, other)
}

// Everyone who has been removed, but with whom the user can still record a payment.
export query removed_partners(user: User, db: State, house_id: Text) -> List<Party> {
  claim if succeeds {
    every it in result { may_deal_with(db, house_id, user.id, it.id) }
  }

  housemate = access.viewer_for(db, user, house_id)
  cards = balances.cards(user, db, house_id)
  prove every card in cards {
    ledger.stands_between(
      db,
      house_id,
      card.lines[0].debt.source,
      :account(user.id),
      ledger.holder(db, house_id, card.other.id),
    )
  }

  past = access.past_partners(db, access.viewer_or_removed_for(db, user, house_id))
  removed =
    (past + cards.map(card => card.other)).filter(it => access.is_removed(db, housemate, it.id))
  prove every it in removed { may_deal_with(db, house_id, user.id, it.id) }

  // Each person is kept once, under the name on their card, or else on their last payment.
  Map.of(removed, it => (db.holder_of(house_id, it.id), it)).values()
}

export mutation cancel(user: User, edit db: State, edit tx: Tx, house_id: Text, id: Text) {
  claim if succeeds {
    changes_only(old db, db, house_id, id) and is_reversed(db, house_id, id)
  }

  viewer = access.viewer_or_removed_for(db, user, house_id)
  missing = calls.not_found("You have no such payment.")
  (payment, side) = access.transfer(db, viewer, id) else fail missing
  if payment.purpose is not :payment(_) { fail missing }
  access.check_may_vouch(viewer, side)
  if db.is_settled(house_id, :payment(id)) {
    fail calls.invalid("That payment has been settled. To cancel it, undo the settlement.")
  }

  reverse(edit db, house_id, id, payment, Stamp { by: side, at: tx.now })
}

// Settles every line on the user's card with this person. Returns the settlement's id.
export mutation settle(
  user: User,
  edit db: State,
  edit tx: Tx,
  house_id: Text,
  other_id: Text,
  seen: Seen<Terms>,
) -> Text {
  // It lists each line of the card that the user saw, and is for their balance, the right way
  // round.
  claim if succeeds {
    ledger.transfer(db, house_id, result) is some(saved) and any card: Card {
      balances.is_true_card(
        old db,
        house_id,
        user.id,
        ledger.holder(old db, house_id, other_id),
        card,
      )
        and card.terms == seen.value
        and saved.purpose == :settlement(card.lines.map(line => line.debt.source))
        and is_between(db, house_id, saved, saved.recorded.by, user.id, other_id)
        and card.cents == if saved.recorded.by == :receiver { saved.cents } else { -saved.cents }
    }
  }

  // It settles every line that stood between the two, and no other. So none was settled already.
  claim if succeeds {
    every source: LineKey {
      ledger.settles(db, house_id, result, source) == ledger.stands_between(
        old db,
        house_id,
        source,
        :account(user.id),
        ledger.holder(old db, house_id, other_id),
      )
    }
  }

  claim if succeeds { changes_only(old db, db, house_id, result) }

  viewer = access.viewer_or_removed_for(db, user, house_id)
  access.check_may_settle(viewer)
  card = balances.card_with(db, viewer, other_id)
    else fail calls.invalid("There's nothing left for the two of you to settle.")
  seen.check_unchanged(
    card.terms,
    "Your card has changed since you looked, so nothing was settled. Check it and try again.",
  )
  side: Side = if card.cents > 0 { :receiver } else { :sender }
  (sender, receiver) = if side == :sender { (card.me, card.other) } else { (card.other, card.me) }
  id = tx.new_id()
  add(edit db, house_id, id, Transfer {
    sender,
    receiver,
    cents: card.cents.abs(),
    purpose: :settlement(card.lines.map(line => line.debt.source)),
    account: user.id,
    recorded: Stamp { by: side, at: tx.now },
  })

  id
}

export mutation undo(user: User, edit db: State, edit tx: Tx, house_id: Text, id: Text) {
  claim if succeeds {
    changes_only(old db, db, house_id, id) and is_reversed(db, house_id, id)
  }

  viewer = access.viewer_or_removed_for(db, user, house_id)
  missing = calls.not_found("You have no such settlement.")
  (settlement, side) = access.transfer(db, viewer, id) else fail missing
  if settlement.purpose is not :settlement(_) { fail missing }
  reverse(edit db, house_id, id, settlement, Stamp { by: side, at: tx.now })
}

spec fn is_reversed(db: State, house_id: Str, id: Str) -> Bool {
  ledger.transfer(db, house_id, id) is some(it) and it.reversed is not none
}

spec fn changes_only(before: State, after: State, house_id: Str, id: Str) -> Bool {
  identical(after, State { ..before, transfers: after.transfers })
    and after.transfers.differs_only_at(before.transfers, (house_id, id))
}

fn add(edit db: State, house_id: Str, id: Str, transfer: Transfer) {
  claim (old db).transfers.row((house_id, id)) is none and changes_only(old db, db, house_id, id)
  claim ledger.transfer(db, house_id, id) is some(saved) and identical(saved, transfer)

  db.transfers.insert((house_id, id), Private(house_id, transfer))
  prove db.transfers.row((house_id, id)) is some(row) and row.owner == house_id
}

// Doing it again changes nothing.
fn reverse(edit db: State, house_id: Str, id: Str, transfer: Transfer, stamp: Stamp) {
  claim if transfer.reversed is none {
    changes_only(old db, db, house_id, id)
      and identical(
        ledger.transfer(db, house_id, id),
        some(Transfer { ..transfer, reversed: stamp }),
      )
  } else {
    identical(db, old db)
  }

  if transfer.reversed is not none { return }
  db.transfers.put((house_id, id), Private(house_id, Transfer { ..transfer, reversed: stamp }))
  prove db.transfers.row((house_id, id)) is some(row) and row.owner == house_id
}
