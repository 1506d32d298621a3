// What the saved rows mean, for claims to compare the replies with. None of this runs. It reads the
// tables itself and calls nothing in access.stet, so that a slip there can't be here too.
import time { Date }
import server/private_rows
import server/store
import ../share/bill { Bill }
import ../share/calendar { Night }
import ../share/dates { Period }
import ../share/lines { Debt, Line, LineKey, Party }
import ../share/split { Share, Sharer }
import ./comparisons { Comparison, SavedBill }
import ./rows { ClosedBill, Holder, Housemate, HousemateIndexes, Marking, Transfer }
import ./state { State }

// ## People

pub spec fn holds_place(db: State, house_id: Str, housemate_id: Str, account: Str) -> Bool {
  db.housemates.row((house_id, housemate_id))?.place is some(:taken(holder)) and holder == account
}

pub spec fn has_place(db: State, house_id: Str, account: Str) -> Bool {
  any id: Text { holds_place(db, house_id, id, account) }
}

pub spec fn organizes(db: State, house_id: Str, housemate_id: Str) -> Bool {
  db.houses.row(house_id) is some(house)
    and holds_place(db, house_id, housemate_id, house.organizer)
}

// Whether this is the account's place, or one that it was removed from.
pub spec fn is_own_place(db: State, house_id: Str, account: Str, id: Str) -> Bool {
  holder(db, house_id, id) == :account(account)
}

// Two places are one person's if they have the same holder.
pub spec fn holder(db: State, house_id: Str, id: Str) -> Holder {
  if db.housemates.row((house_id, id))?.place is some(:taken(account)) { return :account(account) }
  if db.past_places.row((house_id, id)) is some(account) { :account(account) } else { :place(id) }
}

// ## Nights

pub spec fn lives_there(housemate: Housemate, date: Date) -> Bool {
  date >= housemate.stay.first and not (housemate.stay.last is some(last) and date > last)
}

pub spec fn lives_there_during(housemate: Housemate, period: Period) -> Bool {
  opaque

  claim result == housemate.stay.overlaps(period)

  any date: Date {
    period.first <= date and date <= period.last and lives_there(housemate, date)
  }
}

// It's none outside their stay. Within it, they're home alone unless they've said otherwise.
pub spec fn night(db: State, house_id: Str, housemate: Housemate, date: Date) -> Night? {
  if not lives_there(housemate, date) { return none }
  if housemate.place is :taken(account) and db.nights.row((house_id, account, date)) is some(row) {
    return row.read(private_rows.read_as(house_id))
  }

  Night { is_away: false, guests: 0 }
}

// What an account has said of a night, whether or not that's within its stay.
pub spec fn recorded(db: State, house_id: Str, account: Str, date: Date) -> Night? {
  row = db.nights.row((house_id, account, date)) else return Night { is_away: false, guests: 0 }
  row.read(private_rows.read_as(house_id))
}

// The organizer sees every night, and anyone else those of their own stay.
pub spec fn may_see_night(db: State, house_id: Str, viewer_id: Str, date: Date) -> Bool {
  organizes(db, house_id, viewer_id)
    or (db.housemates.row((house_id, viewer_id)) is some(viewer) and lives_there(viewer, date))
}

// ## Bills

pub spec fn open_bill(db: State, house_id: Str, id: Str) -> Bill? {
  row = try db.open_bills.row((house_id, id))
  row.read(private_rows.read_as(house_id))?.bill
}

pub spec fn closed_bill(db: State, house_id: Str, id: Str) -> ClosedBill? {
  row = try db.closed_bills.row((house_id, id))
  row.read(private_rows.read_as(house_id))
}

// Whether this is someone who lived there then, with their own name and their own nights, and
// waiting just if nobody has taken their place.
spec fn is_resident(db: State, house_id: Str, period: Period, sharer: Sharer) -> Bool {
  opaque

  housemate = db.housemates.row((house_id, sharer.id)) else return false
  days = period.first.through(period.last)
  lives_there_during(housemate, period)
    and sharer.name == housemate.name
    and sharer.is_waiting == (housemate.place is :invited(_))
    and sharer.calendar.nights.size == days.size
    and every i, date in days {
      sharer.calendar.nights[i] == night(db, house_id, housemate, date)
    }
}

// Whether these are all those who lived there then, once each, and nobody else.
pub spec fn are_the_residents(db: State, house_id: Str, period: Period, sharers: [Sharer]) -> Bool {
  opaque

  leaves_nobody_out = every id: Text {
    if db.housemates.row((house_id, id)) is some(housemate)
        and lives_there_during(housemate, period) {
      any sharer in sharers { sharer.id == id }
    }
  }

  // Ids sort in the order that they were made, and that order settles a tie for an odd cent.
  are_in_order = every later, sharer in sharers {
    every earlier in 0..later { sharers[earlier].id < sharer.id }
  }

  leaves_nobody_out and are_in_order and sharers.all(it => is_resident(db, house_id, period, it))
}

// Whether these are the shares that the saved stays and nights give a bill.
pub spec fn are_current_shares(db: State, house_id: Str, bill: Bill, shares: [Share]) -> Bool {
  opaque

  are_the_residents(db, house_id, bill.period, shares.map(share => share.sharer))
    and split.is_fair(shares, bill.fixed.units, bill.usage.units)
}

// Whether the house has this bill with these shares: the saved ones if it's closed, and otherwise
// the current ones.
pub spec fn has_bill(db: State, house_id: Str, id: Str, bill: Bill, shares: [Share]) -> Bool {
  opaque

  match closed_bill(db, house_id, id) {
    some(closed) => bill == closed.bill and shares == closed.shares
    none => open_bill(db, house_id, id) == bill and are_current_shares(db, house_id, bill, shares)
  }
}

// Whether this is a closed bill that the account shares or is owed.
pub spec fn is_own_closed_bill(db: State, house_id: Str, account: Str, id: Str) -> Bool {
  opaque

  closed = closed_bill(db, house_id, id) else return false
  is_own_place(db, house_id, account, closed.payer.id)
    or closed.shares.any(share => is_own_place(db, house_id, account, share.sharer.id))
}

// The organizer sees every bill, and anyone else the ones that they share or paid. Someone who has
// been removed has no part in an open bill.
pub spec fn may_see_bill(db: State, house_id: Str, account: Str, id: Str) -> Bool {
  opaque

  is_own_closed_bill(db, house_id, account, id) or any viewer_id: Text {
    holds_place(db, house_id, viewer_id, account) and comes_with_place(db, house_id, viewer_id, id)
  }
}

spec fn comes_with_place(db: State, house_id: Str, viewer_id: Str, id: Str) -> Bool {
  if closed_bill(db, house_id, id) is not none { return organizes(db, house_id, viewer_id) }
  bill = open_bill(db, house_id, id) else return false
  viewer = db.housemates.row((house_id, viewer_id)) else return false
  organizes(db, house_id, viewer_id)
    or bill.payer_id == viewer_id
    or lives_there_during(viewer, bill.period)
}

// Someone who has been removed keeps the house if they have a closed bill or any history in it.
pub spec fn may_see_house(db: State, house_id: Str, account: Str) -> Bool {
  opaque

  has_place(db, house_id, account)
    or any id: Text { is_own_closed_bill(db, house_id, account, id) }
    or any id: Text { is_own_transfer(db, house_id, account, id) }
}

pub type Housemates = store.Table<(Text, Text), Housemate, store.InMemory, HousemateIndexes>

pub spec fn has_resident(housemates: Housemates, house_id: Str, period: Period) -> Bool {
  opaque

  any key: (Text, Text) {
    key.0 == house_id
      and housemates.row(key) is some(housemate)
      and lives_there_during(housemate, period)
  }
}

pub spec fn has_sharer(db: State, key: (Text, Text)) -> Bool {
  open_bill(db, key.0, key.1) is some(bill) and has_resident(db.housemates, key.0, bill.period)
}

// A closed bill has its own copy of its payer's name.
pub spec fn payer_name(db: State, house_id: Str, id: Str) -> Text? {
  if closed_bill(db, house_id, id) is some(closed) { return closed.payer.name }
  bill = try open_bill(db, house_id, id)
  housemate = try db.housemates.row((house_id, try bill.payer_id))
  housemate.name
}

// Whether someone lived in the house during each open bill.
pub spec fn bills_have_sharers(db: State) -> Bool {
  every key: (Text, Text) { db.open_bills.row(key) is none or has_sharer(db, key) }
}

// ## Comparisons

// The bill with this id, open or closed, if the account may see it.
pub spec fn seen_bill(db: State, house_id: Str, account: Str, id: Str) -> Bill? {
  opaque

  if not may_see_bill(db, house_id, account, id) { return none }
  if closed_bill(db, house_id, id) is some(closed) {
    closed.bill
  } else {
    open_bill(db, house_id, id)
  }
}

pub spec fn may_precede(earlier: Bill, bill: Bill) -> Bool {
  earlier.utility == bill.utility
    and earlier.utility != :other
    and earlier.period.first < bill.period.first
}

// Whether it starts later, or starts on the same night and was entered later.
pub spec fn is_later(one: SavedBill, other: SavedBill) -> Bool {
  one.bill.period.first > other.bill.period.first
    or (one.bill.period.first == other.bill.period.first and one.id > other.id)
}

// Whether `whole` is the nearest whole number to `top / bottom`, with a half going away from zero.
spec fn is_nearest(whole: Int, top: Int, bottom: Int) -> Bool {
  excess = 2 * (whole * bottom - top)
  if top >= 0 { -bottom < excess <= bottom } else { -bottom <= excess < bottom }
}

spec fn cents_and_nights(bill: Bill) -> (Int, Int) {
  (bill.fixed.units + bill.usage.units, bill.period.first.through(bill.period.last).size)
}

pub spec fn has_figures_of(comparison: Comparison, earlier: Bill, bill: Bill) -> Bool {
  opaque

  (earlier_cents, earlier_nights) = cents_and_nights(earlier)
  (cents, nights) = cents_and_nights(bill)

  // One cost a day divided by the other is `top / bottom`.
  (top, bottom) = (cents * earlier_nights, nights * earlier_cents)
  comparison.earlier_period == earlier.period
    and comparison.earlier_total == earlier_cents
    and is_nearest(comparison.earlier_daily, earlier_cents, earlier_nights)
    and is_nearest(comparison.daily, cents, nights)
    and is_nearest(comparison.percent, 100 * top - 100 * bottom, bottom)
    and comparison.is_far_off == not (bottom < 2 * top and top < 2 * bottom)
}

// Whether this is the bill's comparison with the one before, of those that the account may see.
pub spec fn is_comparison(
  db: State,
  house_id: Str,
  account: Str,
  bill: Bill,
  shown: Comparison?,
) -> Bool {
  opaque

  comparison = shown else return every id: Text {
    not (seen_bill(db, house_id, account, id) is some(other) and may_precede(other, bill))
  }

  earlier = seen_bill(db, house_id, account, comparison.earlier_id) else return false
  may_precede(earlier, bill) and has_figures_of(comparison, earlier, bill) and every id: Text {
    if seen_bill(db, house_id, account, id) is some(other) and may_precede(other, bill) {
      not is_later(
        SavedBill { id, bill: other },
        SavedBill { id: comparison.earlier_id, bill: earlier },
      )
    }
  }
}

// ## Debts

pub spec fn transfer(db: State, house_id: Str, id: Str) -> Transfer? {
  row = try db.transfers.row((house_id, id))
  row.read(private_rows.read_as(house_id))
}

// Whether this is a payment or a settlement, and the account is one of its two people.
pub spec fn is_own_transfer(db: State, house_id: Str, account: Str, id: Str) -> Bool {
  opaque

  it = transfer(db, house_id, id) else return false
  holder(db, house_id, it.sender.id) == :account(account)
    or holder(db, house_id, it.receiver.id) == :account(account)
}

// Whether the account has had a payment or a settlement with this other person, even one that was
// canceled or undone.
pub spec fn have_dealt(db: State, house_id: Str, account: Str, other: Holder) -> Bool {
  other != :account(account) and any id: Text { is_transfer_with(db, house_id, account, other, id) }
}

pub spec fn is_transfer_with(
  db: State,
  house_id: Str,
  account: Str,
  other: Holder,
  id: Str,
) -> Bool {
  it = transfer(db, house_id, id) else return false
  ends = (holder(db, house_id, it.sender.id), holder(db, house_id, it.receiver.id))
  ends == (:account(account), other) or ends == (other, :account(account))
}

// What a line is for, whether or not it still stands.
pub spec fn debt(db: State, house_id: Str, source: LineKey) -> Debt? {
  opaque

  match source {
    :share(bill_id, debtor_id) => {
      closed = try closed_bill(db, house_id, bill_id)
      share = try closed.shares.first_where(it => it.sharer.id == debtor_id)
      Debt {
        source,
        reason: :share(closed.bill.utility, closed.bill.period),
        debtor: Party { id: debtor_id, name: share.sharer.name },
        creditor: Party { id: closed.payer.id, name: closed.payer.name },
        cents: share.charge.total(),
      }
    }
    :payment(id) => {
      paid = try transfer(db, house_id, id)
      :payment(note) = paid.purpose else return none
      Debt {
        source,
        reason: :payment(note, paid.recorded.at),
        debtor: paid.receiver,
        creditor: paid.sender,
        cents: paid.cents,
      }
    }
  }
}

// Whether this is a settlement that has this line, and hasn't been undone.
pub spec fn settles(db: State, house_id: Str, id: Str, source: LineKey) -> Bool {
  it = transfer(db, house_id, id) else return false
  it.reversed is none and it.purpose is :settlement(covered) and covered.has(source)
}

pub spec fn is_settled(db: State, house_id: Str, source: LineKey) -> Bool {
  opaque

  any id: Text { settles(db, house_id, id, source) }
}

// Whether a line has been settled, or else is a share that's marked as paid or a canceled payment.
pub spec fn is_cleared(db: State, house_id: Str, source: LineKey) -> Bool {
  is_settled(db, house_id, source) or match source {
    :share(bill_id, debtor_id) => db.marks.row((house_id, bill_id, debtor_id)) is not none
    :payment(id) => transfer(db, house_id, id) is some(it) and it.reversed is not none
  }
}

pub spec fn marking(db: State, house_id: Str, source: LineKey) -> Marking? {
  :share(bill_id, debtor_id) = source else return none
  db.marks.row((house_id, bill_id, debtor_id))?.open()
}

// Whether the account owes this, or is owed it.
pub spec fn is_party(db: State, house_id: Str, account: Str, source: LineKey) -> Bool {
  opaque

  it = debt(db, house_id, source) else return false
  holder(db, house_id, it.debtor.id) == :account(account)
    or holder(db, house_id, it.creditor.id) == :account(account)
}

// Whether this line counts toward the balance of these two, whichever of them owes it.
pub spec fn stands_between(
  db: State,
  house_id: Str,
  source: LineKey,
  one: Holder,
  other: Holder,
) -> Bool {
  opaque

  it = debt(db, house_id, source) else return false
  ends = (holder(db, house_id, it.debtor.id), holder(db, house_id, it.creditor.id))
  (ends == (one, other) or ends == (other, one))
    and one != other
    and it.cents > 0
    and not is_cleared(db, house_id, source)
}

// Whether this is a saved share or payment of the account's, and says truly which way it goes.
pub spec fn is_own_line(db: State, house_id: Str, account: Str, line: Line) -> Bool {
  debt(db, house_id, line.debt.source) == line.debt
    and line.is_owed_by_me == (holder(db, house_id, line.debt.debtor.id) == :account(account))
    and (line.is_owed_by_me or holder(db, house_id, line.debt.creditor.id) == :account(account))
}

// Whether these are all the lines that stand between the two, once each, and no others.
pub spec fn are_all_lines(
  db: State,
  house_id: Str,
  account: Str,
  other: Holder,
  lines: [Line],
) -> Bool {
  opaque

  lines.all_distinct(line => line.debt.source)
    and lines.all(line => is_own_line(db, house_id, account, line))
    and every source: LineKey {
      lines.any(line => line.debt.source == source)
        == stands_between(db, house_id, source, :account(account), other)
    }
}

// What these lines leave the other person owing the reader.
pub spec fn balance(lines: [Line]) -> Int {
  lines.sum(line => if line.is_owed_by_me { -line.debt.cents } else { line.debt.cents })
}
