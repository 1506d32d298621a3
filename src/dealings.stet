// Who may see and change what's between two people. The organizer has no special say in it.
part of access

import ../share/lines { Debt, Line, LineKey }
import ./rows { Holder, Marking, Side, Transfer }

// ## Who may say that money was paid

// Whether the viewer, who is on this side of it, may mark or unmark a share, or record or cancel a
// payment. Someone who has been removed may have been an intruder, so they can only say whether
// they've been paid.
pub fn may_vouch(viewer: ViewerOrRemoved, side: Side) -> Bool {
  viewer.place is not none or side == :receiver
}

pub fn check_may_vouch(viewer: ViewerOrRemoved, side: Side) {
  if not may_vouch(viewer, side) {
    fail calls.forbidden("You've been removed, so you can only record or cancel a payment to you.")
  }
}

pub fn check_may_settle(viewer: ViewerOrRemoved) {
  if viewer.place is none {
    fail calls.forbidden("You've been removed, so ask the other person to settle up.")
  }
}

// Returns none unless the viewer owes this share or is owed it.
pub fn side_of_share(viewer: ViewerOrRemoved, debtor_id: Str, closed_payer: Party?) -> Side? {
  if closed_payer is some(payer) and viewer.has_held(payer.id) { return :receiver }
  if viewer.has_held(debtor_id) { :sender } else { none }
}

// ## Lines

// Returns none unless the viewer owes it or is owed it.
pub fn line(db: State, viewer: ViewerOrRemoved, source: LineKey) -> Line? {
  proved require viewer.is_as_saved(db)
  claim (result is not none) == ledger.is_party(db, viewer.house_id, viewer.account, source)
  claim if result is some(found) {
    found.debt.source == source and ledger.is_own_line(db, viewer.house_id, viewer.account, found)
  }

  debt = try find_debt(db, viewer, source)
  is_owed_by_me = viewer.has_held(debt.debtor.id)
  if not (is_owed_by_me or viewer.has_held(debt.creditor.id)) { return none }
  is_paid_to_me = if source is :payment(_) { is_owed_by_me } else { not is_owed_by_me }
  side: Side = if is_paid_to_me { :receiver } else { :sender }
  Line { debt, is_owed_by_me, may_clear: may_vouch(viewer, side) }
}

// A card asks this of each line, so it copies no bill.
fn find_debt(db: State, viewer: ViewerOrRemoved, source: LineKey) -> Debt? {
  claim result == ledger.debt(db, viewer.house_id, source)

  match source {
    :share(bill_id, debtor_id) => try db.closed_bills.read((viewer.house_id, bill_id), stored => {
      closed = try stored.read(viewer.reader)
      share = try closed.shares.first_where(it => it.sharer.id == debtor_id)
      some(Debt {
        source,
        reason: :share(closed.bill.utility, closed.bill.period),
        debtor: Party { id: debtor_id, name: share.sharer.name },
        creditor: Party { id: closed.payer.id, name: closed.payer.name },
        cents: share.charge.total(),
      })
    })
    :payment(id) => {
      paid = try find_transfer(db, viewer, id)
      :payment(note) = paid.purpose else return none
      Debt {
        source,
        reason: :payment(note, paid.recorded.at),
        debtor: paid.receiver,
        creditor: paid.sender,
        cents: paid.cents,
      }
    }
  }
}

// Every share that the viewer owes or is owed, paid or not, and then every payment of theirs.
pub fn own_sources(db: State, viewer: ViewerOrRemoved) -> List<LineKey> {
  proved require viewer.is_as_saved(db)
  claim every source: LineKey {
    if ledger.is_party(db, viewer.house_id, viewer.account, source) { result.has(source) }
  }

  shares = own_shares(db, viewer)
  payments = transfer_ids(db, viewer).map(id => LineKey.payment(id))
  prove every source: LineKey {
    if ledger.is_party(db, viewer.house_id, viewer.account, source) {
      match source {
        :share(bill_id, debtor_id) =>
          has_share(db, viewer, bill_id, debtor_id, shares) and shares.has(source)
        :payment(id) =>
          ledger.is_own_transfer(db, viewer.house_id, viewer.account, id) and payments.has(source)
      }
    }
  }

  shares + payments
}

// Whether the list has this share, if it's the viewer's business.
spec fn has_share(
  db: State,
  viewer: ViewerOrRemoved,
  bill_id: Str,
  debtor_id: Str,
  sources: [LineKey],
) -> Bool {
  closed = ledger.closed_bill(db, viewer.house_id, bill_id) else return true
  is_own = viewer.has_held(closed.payer.id) or viewer.has_held(debtor_id)
  if is_own and closed.shares.any(it => it.sharer.id == debtor_id) {
    sources.has(:share(bill_id, debtor_id))
  }
}

fn own_shares(db: State, viewer: ViewerOrRemoved) -> List<LineKey> {
  claim every bill_id: Text {
    every debtor_id: Text { has_share(db, viewer, bill_id, debtor_id, result) }
  }

  keys = db.closed_bills.all().under(viewer.house_id).keys()
  shares = keys.flat_map(key => own_shares_of(db, viewer, key.1))
  prove every key in keys {
    every debtor_id: Text { has_share(db, viewer, key.1, debtor_id, shares) }
  }

  prove every id: Text {
    if db.closed_bills.row((viewer.house_id, id)) is not none { keys.has((viewer.house_id, id)) }
  }

  shares
}

fn own_shares_of(db: State, viewer: ViewerOrRemoved, bill_id: Str) -> List<LineKey> {
  claim every debtor_id: Text { has_share(db, viewer, bill_id, debtor_id, result) }

  ids = db.closed_bills.read((viewer.house_id, bill_id), stored => {
    closed = stored.read(viewer.reader) else panic("a row is private to the house in its key")
    is_payer = viewer.has_held(closed.payer.id)
    closed.shares.map(it => copy it.sharer.id).filter(id => is_payer or viewer.has_held(id))
  })

  (ids else []).map(id => LineKey.share(bill_id, id))
}

// Whether a line has been settled, marked as paid or canceled.
pub fn is_cleared(db: State, viewer: ViewerOrRemoved, source: LineKey) -> Bool {
  claim result == ledger.is_cleared(db, viewer.house_id, source)

  db.is_settled(viewer.house_id, source) or match source {
    :share(bill_id, debtor_id) => db.marks.has((viewer.house_id, bill_id, debtor_id))
    :payment(id) => find_transfer(db, viewer, id) is some(it) and it.reversed is not none
  }
}

// The place and the name that someone on a card has now. Someone who has been removed isn't told
// who lives there, and goes by what's on their own lines.
pub fn present_party(db: State, viewer: ViewerOrRemoved, was: Party) -> Party {
  claim ledger.holder(db, viewer.house_id, result.id) == ledger.holder(db, viewer.house_id, was.id)

  place = viewer.place else return was
  id = present_place(db, place, was.id) else return was
  Party { id, name: db.housemates.get((viewer.house_id, id))?.name else never }
}

// The viewer and one of their housemates. It's none if either has been removed.
pub fn me_and_housemate(db: State, viewer: ViewerOrRemoved, id: Str) -> (Party, Party)? {
  place = try viewer.place
  other = try db.housemates.get((viewer.house_id, id))
  if id == place.id {
    fail calls.invalid("You can't record a payment to yourself.")
  }

  (Party { id: place.id, name: place.housemate.name }, Party { id, name: other.name })
}

// ## Marks

// Returns none unless the share is marked as paid, and the viewer owes it or is owed it.
pub fn mark(db: State, viewer: ViewerOrRemoved, source: LineKey) -> (Marking, Line)? {
  proved require viewer.is_as_saved(db)
  claim (result is not none)
    == (ledger.marking(db, viewer.house_id, source) is not none
      and ledger.is_party(db, viewer.house_id, viewer.account, source))
  claim if result is some((marking, share)) {
    ledger.marking(db, viewer.house_id, source) == marking
      and share.debt.source == source
      and ledger.is_own_line(db, viewer.house_id, viewer.account, share)
  }

  :share(bill_id, debtor_id) = source else return none
  saved = try db.marks.get((viewer.house_id, bill_id, debtor_id))
  (saved.open(), try line(db, viewer, source))
}

// The viewer's own, each with its share.
pub fn mark_ids(db: State, viewer: ViewerOrRemoved) -> List<(Text, LineKey)> {
  proved require viewer.is_as_saved(db)
  claim every (id, source) in result {
    ledger.marking(db, viewer.house_id, source)?.id == id
      and ledger.is_party(db, viewer.house_id, viewer.account, source)
  }

  claim every source: LineKey {
    if ledger.marking(db, viewer.house_id, source) is some(it)
        and ledger.is_party(db, viewer.house_id, viewer.account, source) {
      result.has((it.id, source))
    }
  }

  keys = db.marks.all().under(viewer.house_id).keys()
  sources = keys.map(((_, bill_id, debtor_id)) => LineKey.share(bill_id, debtor_id))
  prove every source: LineKey {
    if ledger.marking(db, viewer.house_id, source) is not none { sources.has(source) }
  }

  ids = sources.filter_map(source => mark(db, viewer, source).map(((it, _)) => (it.id, source)))
  prove every source in sources {
    if mark(db, viewer, source) is some((it, _)) { ids.has((it.id, source)) }
  }

  ids
}

// ## Payments and settlements

fn find_transfer(db: State, viewer: ViewerOrRemoved, id: Str) -> Transfer? {
  (try db.transfers.get((viewer.house_id, id))).read(viewer.reader)
}

// Returns none unless the viewer is one of its two people, and otherwise says which.
pub fn transfer(db: State, viewer: ViewerOrRemoved, id: Str) -> (Transfer, Side)? {
  proved require viewer.is_as_saved(db)
  claim (result is not none) == ledger.is_own_transfer(db, viewer.house_id, viewer.account, id)
  claim if result is some((found, side)) {
    identical(ledger.transfer(db, viewer.house_id, id), some(found))
      and ledger.holder(db, viewer.house_id, found.party(side).id) == :account(viewer.account)
  }

  found = try find_transfer(db, viewer, id)
  if viewer.has_held(found.receiver.id) { return (found, :receiver) }
  if viewer.has_held(found.sender.id) { (found, :sender) } else { none }
}

// The viewer's own, oldest first.
pub fn transfer_ids(db: State, viewer: ViewerOrRemoved) -> List<Text> {
  proved require viewer.is_as_saved(db)
  claim every id: Text {
    if ledger.is_own_transfer(db, viewer.house_id, viewer.account, id) { result.has(id) }
  }

  claim every later, id in result {
    every earlier in 0..later { result[earlier] < id }
  }

  places = viewer.held.keys()
  ids = places.flat_map(place_id => transfers_at(db, viewer.house_id, place_id))
  prove every id: Text {
    if ledger.transfer(db, viewer.house_id, id) is some(it)
        and ledger.is_own_transfer(db, viewer.house_id, viewer.account, id) {
      (places.has(it.sender.id) or places.has(it.receiver.id)) and ids.has(id)
    }
  }

  Set.of(ids).keys().sorted()
}

fn transfers_at(db: State, house_id: Str, place_id: Str) -> List<Text> {
  claim every id: Text {
    if ledger.transfer(db, house_id, id) is some(it)
        and (it.sender.id == place_id or it.receiver.id == place_id) {
      result.has(id)
    }
  }

  db.transfers.all_with_key(it => it.place, (house_id, place_id)).keys().map(key => key.1)
}

// The other person in each of the viewer's payments and settlements, oldest first, even those that
// were canceled or undone. It's empty for someone who has been removed.
pub fn past_partners(db: State, viewer: ViewerOrRemoved) -> List<Party> {
  proved require viewer.is_as_saved(db)
  claim every other: Holder {
    result.any(it => ledger.holder(db, viewer.house_id, it.id) == other)
      == (viewer.place is not none
        and ledger.have_dealt(db, viewer.house_id, viewer.account, other))
  }

  if viewer.place is none { return [] }
  ids = transfer_ids(db, viewer)
  prove every other: Holder {
    every id: Text {
      if ledger.is_transfer_with(db, viewer.house_id, viewer.account, other, id) { ids.has(id) }
    }
  }

  partners = ids.filter_map(id => partner_in(db, viewer, id))
  prove every id in ids {
    if partner_in(db, viewer, id) is some(it) { partners.has(it) }
  }

  partners
}

fn partner_in(db: State, viewer: ViewerOrRemoved, id: Str) -> Party? {
  proved require viewer.is_as_saved(db)
  claim every other: Holder {
    (result is some(it) and ledger.holder(db, viewer.house_id, it.id) == other)
      == (other != :account(viewer.account)
        and ledger.is_transfer_with(db, viewer.house_id, viewer.account, other, id))
  }

  (found, side) = try transfer(db, viewer, id)
  other = if side == :sender { found.receiver } else { found.sender }
  if viewer.has_held(other.id) { none } else { present_party(db, viewer, other) }
}

fn has_transfer(db: State, viewer: ViewerOrRemoved) -> Bool {
  proved require viewer.is_as_saved(db)
  claim result == any id: Text {
    ledger.is_own_transfer(db, viewer.house_id, viewer.account, id)
  }

  transfer_ids(db, viewer).any(id => transfer(db, viewer, id) is not none)
}
