// Reading bills, with everyone's share of them.
import server/backend { User }
import ../share/bill { Bill }
import ../share/calendar { Calendar }
import ../share/split { Charge, Share }
import ./access { DividedBill, Viewer }
import ./payments { Payment }
import ./state { State }

// The counts cover the whole bill, though the calendar has only the nights that the user may see.
pub data ShownShare {
  key id: Text,
  name: Text,
  lived: Int,
  at_home: Int,
  guest_nights: Int,
  calendar: Calendar,
  charge: Charge,
  payment: Payment,
  may_mark_paid: Bool,
}

// What the organizer agrees to by closing a bill. `amounts` has each housemate's id and cents.
pub data Review { bill: Bill, amounts: List<(Text, Int)> }

pub type Stage = open(Review) | closed(payee_name: Text)

pub data Statement { id: Text, bill: Bill, shares: List<ShownShare>, stage: Stage }

// `my_share` is in cents. An organizer who didn't live in the house at the time has none.
pub data ListedBill { key id: Text, bill: Bill, my_share: Int?, is_closed: Bool }

export query list(user: User, db: State, house_id: Text) -> List<ListedBill> {
  viewer = access.viewer_for(db, user, house_id)
  access.divided_bills(db, viewer).map(divided => ListedBill {
    id: divided.id,
    bill: divided.bill,
    my_share: divided.share_of(viewer.id)?.charge.total(),
    is_closed: divided.payee is not none,
  })
}

export query one(user: User, db: State, house_id: Text, id: Text) -> Statement {
  // The shares that reach the page add up to the bill.
  claim if succeeds {
    result.shares.sum(share => share.charge.total())
      == result.bill.fixed.units + result.bill.usage.units
  }

  viewer = access.viewer_for(db, user, house_id)
  divided = access.divided_bill(db, viewer, id)
  Statement {
    id,
    bill: divided.bill,
    shares: divided.shares.map(share => shown(db, viewer, divided, share)),
    stage: match divided.payee {
      some(payee) => :closed(payee.name)
      none => :open(review_of(divided))
    },
  }
}

pub fn review_of(divided: DividedBill) -> Review {
  Review {
    bill: divided.bill,
    amounts: divided.shares.map(share => (share.sharer.id, share.charge.total())),
  }
}

fn shown(db: State, viewer: Viewer, divided: DividedBill, share: Share) -> ShownShare {
  claim result.charge == share.charge

  whole = share.sharer.calendar
  ShownShare {
    id: share.sharer.id,
    name: share.sharer.name,
    lived: whole.lived(),
    at_home: whole.at_home(),
    guest_nights: whole.guest_nights(),
    calendar: access.visible_part(viewer, share.sharer, divided.bill.period),
    charge: share.charge,
    payment: payments.status(db, viewer, divided, share),
    may_mark_paid: access.is_party(viewer, divided, share.sharer.id),
  }
}
