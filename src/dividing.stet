// A bill's shares: the saved ones if it's closed, and otherwise those that the stays and nights
// give it now. access.stet says which bills those may be.
part privacy

import ../share/bill { Bill }
import ../share/dates { Period }
import ../share/lines { Party }
import ../share/split { Share, Sharer }
import ./access { Viewer, ViewerOrRemoved }
import ./comparisons { SavedBill }
import ./ledger
import ./state { State }

// The shares have whole calendars, so pass one through `access.visible_part` before showing it. An
// open bill has no `closed_payer`, since its shares aren't owed to anyone yet.
pub type DividedBill {
  pub readonly id: Text,
  pub readonly bill: Bill,
  pub readonly shares: List<Share>,
  pub readonly closed_payer: Party?,
}
  claim @shares.sum(share => share.charge.total()) == @bill.total()

pub fn DividedBill.share_of(self, housemate_id: Str) -> Share? {
  @shares.first_where(share => share.sharer.id == housemate_id)
}

pub spec fn DividedBill.is_as_saved(self, db: State, house_id: Str) -> Bool {
  ledger.has_bill(db, house_id, @id, @bill, @shares)
    and @closed_payer == ledger.closed_bill(db, house_id, @id)?.payer
}

// Who paid a bill, unless it's open and names nobody.
pub fn payer(db: State, viewer: ViewerOrRemoved, divided: DividedBill) -> Party? {
  if divided.closed_payer is not none { return divided.closed_payer }
  id = try divided.bill.payer_id
  saved = db.housemates.get((viewer.house_id, id)) else panic("an open bill's payer lives there")
  Party { id, name: saved.name }
}

pub fn divided_bill(db: State, viewer: ViewerOrRemoved, id: Str) -> DividedBill {
  proved require viewer.is_as_saved(db)
  claim if succeeds { result.id == id and result.is_as_saved(db, viewer.house_id) }
  claim succeeds == ledger.may_see_bill(db, viewer.house_id, viewer.account, id)

  divide(db, viewer, access.saved_bill(db, viewer, id))
}

pub fn divided_bills(db: State, viewer: ViewerOrRemoved) -> List<DividedBill> {
  proved require viewer.is_as_saved(db)
  claim every divided in result { divided.is_as_saved(db, viewer.house_id) }
  claim every id: Text {
    result.any(divided => divided.id == id)
      == ledger.may_see_bill(db, viewer.house_id, viewer.account, id)
  }

  access.visible_bills(db, viewer).map(saved => divide(db, viewer, saved))
}

fn divide(db: State, viewer: ViewerOrRemoved, saved: SavedBill) -> DividedBill {
  proved require viewer.is_as_saved(db)
  proved require ledger.seen_bill(db, viewer.house_id, viewer.account, saved.id) == saved.bill
  claim result.id == saved.id and result.is_as_saved(db, viewer.house_id)

  SavedBill { id, bill } = saved
  if access.closed_bill(db, viewer, id) is some(closed) {
    return DividedBill { id, bill, shares: closed.shares, closed_payer: closed.payer }
  }

  place = viewer.place else panic("only a housemate sees an open bill")
  DividedBill { id, bill, shares: current_shares(db, place, bill), closed_payer: none }
}

fn current_shares(db: State, viewer: Viewer, bill: Bill) -> List<Share> {
  claim ledger.are_current_shares(db, viewer.house_id, bill, result)

  split.split(bill.fixed.units, bill.usage.units, sharers(db, viewer, bill.period))
}

fn sharers(db: State, viewer: Viewer, period: Period) -> List<Sharer> {
  claim ledger.are_the_residents(db, viewer.house_id, period, result)

  days = period.dates()
  residents = access.housemates(db, viewer).filter(((_, it)) => it.stay.overlaps(period))
  prove every later, (id, _) in residents {
    every earlier in 0..later { residents[earlier].0 < id }
  }

  prove every id: Text {
    if db.housemates.row((viewer.house_id, id)) is some(it) and it.stay.overlaps(period) {
      residents.has((id, it))
    }
  }

  residents.map(((id, resident)) => Sharer {
    id,
    name: resident.name,
    calendar: access.whole_calendar(db, viewer, resident, days),
    is_waiting: resident.account() is none,
  })
}
