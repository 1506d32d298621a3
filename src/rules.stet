// What each of the rules in state.stet means. Each compares the State before a change with the
// State after it, and `account` is whoever made the change.
import server/private_rows { Private }
import ../share/lines { LineKey }
import ./ledger
import ./rows { Holder, Housemate, OpenBill, Transfer }
import ./state { State }

fn organizes(db: State, account: Str, house_id: Str) -> Bool {
  db.houses.get(house_id) is some(house) and house.organizer == account
}

pub fn only_own_name(before: State, after: State, account: Str) -> Bool {
  after.names.all_changes(before.names, (named, _, _) => named == account)
}

pub fn only_own_house(before: State, after: State, account: Str) -> Bool {
  after.houses.all_old_rows(before.houses, house => house.organizer == account)
}

// Otherwise nobody could ever again enter or close one of the house's bills.
pub fn organizer_keeps_a_place(before: State, after: State) -> Bool {
  is_not_removed = after.housemates.all_changes(before.housemates, ((house_id, _), was, now) => {
    some(:taken(holder)) = was?.place else return true
    now is not none or not organizes(after, holder, house_id)
  })

  is_not_removed and after.houses.all_changes(before.houses, (house_id, was, now) => {
    house = now else return true
    was?.organizer == house.organizer or after.place_of(house.organizer, house_id) is not none
  })
}

pub fn currency_is_kept(before: State, after: State) -> Bool {
  after.houses.all_changes(before.houses, (_, was, now) => {
    was is none or was?.currency == now?.currency
  })
}

// Anyone else can only take a place that's waiting for them.
pub fn organizer_sets_housemates(before: State, after: State, account: Str) -> Bool {
  after.housemates.all_changes(before.housemates, ((house_id, _), was, now) => {
    organizes(before, account, house_id)
      or (not before.houses.has(house_id) and organizes(after, account, house_id))
      or (was is some(invited)
        and invited.place is :invited(_)
        and now == Housemate { ..invited, place: :taken(account) })
  })
}

pub fn places_are_kept(before: State, after: State, account: Str) -> Bool {
  after.housemates.all_changes(before.housemates, (_, was, now) => {
    match (was?.place, now?.place) {
      (some(:taken(holder)), some(place)) => place == :taken(holder)
      (_, some(:taken(taker))) => taker == account
      else => true
    }
  })
}

// Each place that was taken is recorded as it's removed, and no record is made up, changed or lost.
pub fn past_places_are_kept(before: State, after: State) -> Bool {
  are_recorded = after.housemates.all_changes(before.housemates, (key, was, now) => {
    some(:taken(holder)) = was?.place else return true
    now is not none or after.past_places.get(key) == holder
  })

  are_recorded and after.past_places.all_changes(before.past_places, (key, was, now) => {
    was is none and now is some(holder) and before.housemates.get(key)?.place == :taken(holder)
  })
}

pub fn only_own_nights(before: State, after: State, account: Str) -> Bool {
  after.nights.all_changes(before.nights, ((house_id, sleeper, _), _, _) => {
    sleeper == account and before.place_of(account, house_id) is not none
  })
}

pub fn organizer_sets_bills(before: State, after: State, account: Str) -> Bool {
  after.open_bills.all_changes(before.open_bills, (key, _, _) => organizes(before, account, key.0))
    and after.closed_bills.all_changes(
      before.closed_bills,
      (key, _, _) => organizes(before, account, key.0),
    )
}

// Otherwise a bill could be closed in favor of someone who can't say whether they've been paid.
pub fn payers_have_places(before: State, after: State) -> Bool {
  have_joined = after.open_bills.all_changes(before.open_bills, ((house_id, _), _, now) => {
    id = payer_of(house_id, now else return true) else return true
    after.housemates.get((house_id, id))?.place is some(:taken(_))
  })

  have_joined and after.housemates.all_changes(before.housemates, ((house_id, id), _, now) => {
    now is not none or not is_payer(after, house_id, id)
  })
}

fn is_payer(db: State, house_id: Str, id: Str) -> Bool {
  claim if result {
    any bill_id: Text { ledger.open_bill(db, house_id, bill_id)?.payer_id == id }
  }

  rows = db.open_bills.all().under(house_id).to_list()
  prove every (key, it) in rows {
    ledger.open_bill(db, house_id, key.1)?.payer_id == payer_of(house_id, it)
  }

  rows.any(((_, it)) => payer_of(house_id, it) == id)
}

fn payer_of(house_id: Str, stored: Private<OpenBill>) -> Text? {
  open = try stored.read(private_rows.read_as(house_id))
  open.bill.payer_id
}

pub fn closed_bills_are_kept(before: State, after: State) -> Bool {
  after.closed_bills.all_old_rows(before.closed_bills, _ => false)
}

fn has_sharer(db: State, house_id: Str, stored: Private<OpenBill>) -> Bool {
  claim result
    == (stored.read(private_rows.read_as(house_id)) is some(it)
      and ledger.has_resident(db.housemates, house_id, it.bill.period))

  open = stored.read(private_rows.read_as(house_id)) else return false
  db.housemates.all().under(house_id).to_list().any(((_, it)) => it.stay.overlaps(open.bill.period))
}

pub fn new_bills_have_sharers(before: State, after: State) -> Bool {
  after.open_bills.all_changes(before.open_bills, ((house_id, _), _, now) => {
    stored = now else return true
    has_sharer(after, house_id, stored)
  })
}

// This reads every open bill, so it's for a start.
pub fn all_bills_have_sharers(db: State) -> Bool {
  claim if result { ledger.bills_have_sharers(db) }

  db.open_bills.all().to_list().all(((key, stored)) => has_sharer(db, key.0, stored))
}

// One change can renew every link in a house, so this only reads the bills if a stay has changed.
pub fn bills_keep_sharers(before: State, after: State) -> Bool {
  after.housemates.all_changes(before.housemates, ((house_id, _), was, now) => {
    was is none or was?.stay == now?.stay or house_has_sharers(after, house_id)
  })
}

fn house_has_sharers(db: State, house_id: Str) -> Bool {
  claim every id: Text {
    if result and db.open_bills.row((house_id, id)) is not none {
      ledger.has_sharer(db, (house_id, id))
    }
  }

  everyone = db.housemates.all().under(house_id).to_list()
  db.open_bills.all().under(house_id).to_list().all(((_, stored)) => {
    open = stored.read(private_rows.read_as(house_id)) else return false
    everyone.any(((_, it)) => it.stay.overlaps(open.bill.period))
  })
}

// Someone who has been removed can only say whether they've been paid.
pub fn only_own_marks(before: State, after: State, account: Str) -> Bool {
  after.marks.all_changes(before.marks, ((house_id, bill_id, debtor_id), _, _) => {
    stored = before.closed_bills.get((house_id, bill_id)) else return false
    payer_id = stored.read(private_rows.read_as(house_id))?.payer.id else return false
    if before.past_places.get((house_id, payer_id)) == account { return true }
    ((_, id), _) = before.place_of(account, house_id) else return false
    id == debtor_id or id == payer_id or before.past_places.get((house_id, debtor_id)) == account
  })
}

// So marking a share again can't hide who marked it first, or when.
pub fn marks_are_kept(before: State, after: State) -> Bool {
  after.marks.all_changes(before.marks, (_, was, now) => was is none or now is none)
}

pub fn marks_name_their_makers(before: State, after: State, account: Str) -> Bool {
  after.marks.all_changes(before.marks, ((house_id, bill_id, debtor_id), _, now) => {
    mark = now else return true
    side = mark.open().by else return false
    stored = before.closed_bills.get((house_id, bill_id)) else return false
    payer_id = stored.read(private_rows.read_as(house_id))?.payer.id else return false
    id = if side == :sender { debtor_id } else { payer_id }
    before.past_places.get((house_id, id)) == account
      or (before.place_of(account, house_id) is some(((_, own_id), _)) and own_id == id)
  })
}

fn transfer_in(house_id: Str, stored: Private<Transfer>?) -> Transfer? {
  row = try stored
  row.read(private_rows.read_as(house_id))
}

// Each stamp names whoever made it. Someone who has been removed can only speak for a payment to
// them, or undo a settlement.
pub fn only_own_transfers(before: State, after: State, account: Str) -> Bool {
  after.transfers.all_changes(before.transfers, ((house_id, _), was, now) => {
    transfer = transfer_in(house_id, now) else return false
    stamp = transfer.reversed else transfer.recorded
    is_left_to_them = match transfer.purpose {
      :payment(_) => stamp.by == :receiver
      :settlement(_) => was is not none
    }

    before.holder_of(house_id, transfer.party(stamp.by).id) == :account(account)
      and (was is not none or transfer.account == account)
      and (before.place_of(account, house_id) is not none or is_left_to_them)
  })
}

pub fn transfers_are_kept(before: State, after: State) -> Bool {
  after.transfers.all_changes(before.transfers, ((house_id, _), was, now) => {
    transfer = transfer_in(house_id, now) else return false
    if was is none { return transfer.reversed is none }
    transfer.reversed is not none
      and transfer_in(house_id, was) == Transfer { ..transfer, reversed: none }
  })
}

pub fn settlements_cover_own_lines(before: State, after: State) -> Bool {
  after.transfers.all_changes(before.transfers, ((house_id, _), was, now) => {
    if was is not none { return true }
    transfer = transfer_in(house_id, now) else return false
    :settlement(covered) = transfer.purpose else return true
    one = before.holder_of(house_id, transfer.sender.id)
    other = before.holder_of(house_id, transfer.receiver.id)
    covered.all(source => is_between(before, house_id, source, one, other))
  })
}

fn is_between(db: State, house_id: Str, source: LineKey, one: Holder, other: Holder) -> Bool {
  claim if ledger.stands_between(db, house_id, source, one, other)
      or ledger.stands_between(db, house_id, source, other, one) {
    result
  }

  (first_id, second_id) = places_in(db, house_id, source) else return false
  holders = (db.holder_of(house_id, first_id), db.holder_of(house_id, second_id))
  holders == (one, other) or holders == (other, one)
}

fn places_in(db: State, house_id: Str, source: LineKey) -> (Text, Text)? {
  claim if ledger.debt(db, house_id, source) is some(it) {
    result == (it.debtor.id, it.creditor.id)
  }

  match source {
    :share(bill_id, debtor_id) => try db.closed_bills.read((house_id, bill_id), stored => {
      stored.read(private_rows.read_as(house_id)).map(it => (copy debtor_id, copy it.payer.id))
    })
    :payment(id) => transfer_in(house_id, db.transfers.get((house_id, id)))
      .map(it => (copy it.receiver.id, copy it.sender.id))
  }
}

// So undoing a settlement puts its lines back just as they were.
pub fn settled_lines_are_kept(before: State, after: State) -> Bool {
  after.marks.all_changes(before.marks, ((house_id, bill_id, debtor_id), _, _) => {
    not before.is_settled(house_id, :share(bill_id, debtor_id))
  })
    and after.transfers.all_changes(before.transfers, ((house_id, id), was, _) => {
      transfer_in(house_id, was)?.purpose is not some(:payment(_))
        or not before.is_settled(house_id, :payment(id))
    })
}
