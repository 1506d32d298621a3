// Reading bills, with everyone's share of them.
import server/backend { User }
import ../share/bill { Bill }
import ../share/calendar { Calendar }
import ../share/split { Charge, Share }
import ./access { ViewerOrRemoved }
import ./balances
import ./comparisons { Comparison }
import ./dividing { DividedBill }
import ./ledger
import ./rows { Housemate }
import ./state { State }

// Nothing is due on an open bill, on a share of nothing, or from the payer themselves. A share
// is paid if it's marked or settled.
pub type ShareStatus = not_due | unpaid | paid

// The counts cover the whole bill, though the calendar has only the nights that the user may see.
pub data ShownShare {
  key id: Text,
  name: Text,
  is_mine: Bool,
  is_waiting: Bool,
  lived: Int,
  at_home: Int,
  guest_nights: Int,
  calendar: Calendar,
  charge: Charge,
  payment: ShareStatus,  // It's no payment, but replies have always had this name.
  may_mark_paid: Bool,
}

// What the organizer agrees to by closing a bill. `amounts` has each housemate's id and cents.
pub data Review { bill: Bill, amounts: List<(Text, Int)> }

pub type Stage = open(Review) | closed

// An open bill that has no `payer_name` goes to whoever closes it.
pub data Statement {
  id: Text,
  bill: Bill,
  payer_name: Text?,
  shares: List<ShownShare>,
  stage: Stage,
  comparison: Comparison?,
}

// `my_share` is in cents. An organizer who didn't live in the house at the time has none.
pub data ListedBill { key id: Text, bill: Bill, payer_name: Text?, my_share: Int?, is_closed: Bool }

export query list(user: User, db: State, house_id: Text) -> List<ListedBill> {
  // Each bill is listed with its payer, and the user's own share of it.
  claim if succeeds {
    every listed in result { is_listed_truly(db, house_id, user.id, listed) }
  }

  // It has all the bills that they may see, and no others.
  claim succeeds == ledger.may_see_house(db, house_id, user.id)
  claim if succeeds {
    every id: Text {
      result.any(listed => listed.id == id) == ledger.may_see_bill(db, house_id, user.id, id)
    }
  }

  viewer = access.viewer_or_removed_for(db, user, house_id)
  dividing.divided_bills(db, viewer).map(divided => ListedBill {
    id: divided.id,
    bill: divided.bill,
    payer_name: dividing.payer(db, viewer, divided)?.name,
    my_share: own_cents(db, viewer, divided.shares),
    is_closed: divided.closed_payer is not none,
  })
}

// Someone who has held two places can have two shares of a closed bill.
fn own_cents(db: State, viewer: ViewerOrRemoved, shares: [Share]) -> Int? {
  claim if viewer.is_as_saved(db) {
    is_own_total(db, viewer.house_id, viewer.account, shares, result)
  }

  if not shares.any(share => viewer.has_held(share.sharer.id)) { return none }
  shares.sum(share => if viewer.has_held(share.sharer.id) { share.charge.total() } else { 0 })
}

spec fn is_own_total(db: State, house_id: Str, account: Str, shares: [Share], cents: Int?) -> Bool {
  opaque

  own = shares.filter(share => ledger.is_own_place(db, house_id, account, share.sharer.id))
  match cents {
    some(total) => not own.is_empty() and total == own.sum(share => share.charge.total())
    none => own.is_empty()
  }
}

spec fn is_listed_truly(db: State, house_id: Str, account: Str, listed: ListedBill) -> Bool {
  listed.is_closed == (ledger.closed_bill(db, house_id, listed.id) is not none)
    and listed.payer_name == ledger.payer_name(db, house_id, listed.id)
    and any shares: List<Share> {
      ledger.has_bill(db, house_id, listed.id, listed.bill, shares)
        and is_own_total(db, house_id, account, shares, listed.my_share)
    }
}

export query one(user: User, db: State, house_id: Text, id: Text) -> Statement {
  // It's shown to all those who may see it, and nobody else.
  claim succeeds == ledger.may_see_bill(db, house_id, user.id, id)

  // The shares that reach the page add up to the bill.
  claim if succeeds {
    result.shares.sum(share => share.charge.total())
      == result.bill.fixed.units + result.bill.usage.units
  }

  // They're the shares that the saved rows give, with each person's name, counts and nights, and
  // whether their place is waiting.
  claim if succeeds {
    any shares: List<Share> {
      ledger.has_bill(db, house_id, id, result.bill, shares) and reports(result.shares, shares)
    }
  }

  // The user's own share says that it's theirs, and its calendar has every night that it counts.
  claim if succeeds {
    every share in result.shares {
      share.is_mine == ledger.is_own_place(db, house_id, user.id, share.id)
        and (not share.is_mine or share.calendar.lived() == share.lived)
    }
  }

  // Another person's calendar has no night that the user may not see.
  claim if succeeds and db.place_of(user.id, house_id) is some(((_, my_id), me)) {
    every share in result.shares {
      ledger.organizes(db, house_id, my_id)
        or ledger.is_own_place(db, house_id, user.id, share.id)
        or is_within_stay(share.calendar, result.bill, me)
    }
  }

  // Someone who has been removed is sent no night of anyone else's.
  claim if succeeds and db.place_of(user.id, house_id) is none {
    every share in result.shares {
      ledger.is_own_place(db, house_id, user.id, share.id) or share.calendar.lived() == 0
    }
  }

  // Everyone who sees a bill is told truly which of its shares have been paid.
  claim if succeeds {
    every share in result.shares { shows_status(db, house_id, id, share) }
  }

  // The Review that closes a bill has the very amounts that are shown beside it.
  claim if succeeds {
    match result.stage {
      :open(review) => ledger.closed_bill(db, house_id, id) is none
        and review.bill == result.bill
        and review.amounts == result.shares.map(share => (share.id, share.charge.total()))
      :closed => ledger.closed_bill(db, house_id, id) is not none
    }
  }

  claim if succeeds { result.payer_name == ledger.payer_name(db, house_id, id) }

  // It's compared exactly with the one before, and no bill that's hidden from the user plays a
  // part.
  claim if succeeds {
    ledger.is_comparison(db, house_id, user.id, result.bill, result.comparison)
  }

  viewer = access.viewer_or_removed_for(db, user, house_id)
  statement_of(db, viewer, dividing.divided_bill(db, viewer, id))
}

pub fn statement_of(db: State, viewer: ViewerOrRemoved, divided: DividedBill) -> Statement {
  proved require viewer.is_as_saved(db)
  claim ledger.is_comparison(db, viewer.house_id, viewer.account, divided.bill, result.comparison)
  claim result.bill == divided.bill and reports(result.shares, divided.shares)
  claim result.shares.sum(share => share.charge.total()) == divided.bill.total()

  Statement {
    id: divided.id,
    bill: divided.bill,
    payer_name: dividing.payer(db, viewer, divided)?.name,
    shares: divided.shares.map(share => {
      shown(db, viewer, divided, share, status_of(db, viewer, divided, share))
    }),
    stage: if divided.closed_payer is none { :open(review_of(divided)) } else { :closed },
    comparison: comparisons.with_one_before(divided.bill, access.visible_bills(db, viewer)),
  }
}

spec fn reports(shown_shares: [ShownShare], shares: [Share]) -> Bool {
  opaque

  shown_shares.size == shares.size and every i, share in shares {
    (it, whole) = (shown_shares[i], share.sharer.calendar)
    it.id == share.sharer.id
      and it.name == share.sharer.name
      and it.is_waiting == share.sharer.is_waiting
      and it.charge == share.charge
      and it.lived == whole.lived()
      and it.at_home == whole.at_home()
      and it.guest_nights == whole.guest_nights()
      and is_part_of(it.calendar, whole)
  }
}

spec fn shows_status(db: State, house_id: Str, bill_id: Str, share: ShownShare) -> Bool {
  closed = ledger.closed_bill(db, house_id, bill_id) else return share.payment == :not_due
  is_payers = ledger.holder(db, house_id, share.id) == ledger.holder(db, house_id, closed.payer.id)
  if is_payers or share.charge.total() == 0 { return share.payment == :not_due }
  share.payment
    == if ledger.is_cleared(db, house_id, :share(bill_id, share.id)) { :paid } else { :unpaid }
}

spec fn is_part_of(part: Calendar, whole: Calendar) -> Bool {
  opaque

  every i, night in part.nights {
    night is none or (i < whole.nights.size and night == whole.nights[i])
  }
}

spec fn is_within_stay(calendar: Calendar, bill: Bill, viewer: Housemate) -> Bool {
  opaque

  days = bill.period.first.through(bill.period.last)
  calendar.nights.size == days.size and every i, date in days {
    calendar.nights[i] is none or ledger.lives_there(viewer, date)
  }
}

pub fn review_of(divided: DividedBill) -> Review {
  Review {
    bill: divided.bill,
    amounts: divided.shares.map(share => (share.sharer.id, share.charge.total())),
  }
}

pub fn status_of(
  db: State,
  viewer: ViewerOrRemoved,
  divided: DividedBill,
  share: Share,
) -> ShareStatus {
  payer = divided.closed_payer else return :not_due
  if not balances.is_due(db, viewer.house_id, share.sharer.id, payer.id, share.charge.total()) {
    return :not_due
  }

  if access.is_cleared(db, viewer, :share(divided.id, share.sharer.id)) { :paid } else { :unpaid }
}

fn shown(
  db: State,
  viewer: ViewerOrRemoved,
  divided: DividedBill,
  share: Share,
  status: ShareStatus,
) -> ShownShare {
  claim result.charge == share.charge and result.id == share.sharer.id
  claim is_part_of(result.calendar, share.sharer.calendar)
  claim result.is_mine == viewer.has_held(result.id)
  claim if result.is_mine { result.calendar.lived() == result.lived }
  claim viewer.has_held(result.id) or match viewer.place {
    some(place) =>
      place.is_organizer or is_within_stay(result.calendar, divided.bill, place.housemate)
    none => result.calendar.lived() == 0
  }

  whole = share.sharer.calendar
  side = access.side_of_share(viewer, share.sharer.id, divided.closed_payer)
  ShownShare {
    id: share.sharer.id,
    name: share.sharer.name,
    is_mine: viewer.has_held(share.sharer.id),
    is_waiting: share.sharer.is_waiting,
    lived: whole.lived(),
    at_home: whole.at_home(),
    guest_nights: whole.guest_nights(),
    calendar: access.visible_part(viewer, share.sharer, divided.bill.period),
    charge: share.charge,
    payment: status,
    may_mark_paid: side is some(mine)
      and access.may_vouch(viewer, mine)
      and not db.is_settled(viewer.house_id, :share(divided.id, share.sharer.id)),
  }
}
