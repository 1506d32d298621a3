// Reading bills, with everyone's share of them.
import server/backend { User }
import ../share/bill { Bill }
import ../share/calendar { Calendar }
import ../share/dates { Period }
import ../share/split { Charge, Share }
import ./access { Viewer }
import ./state { State }

// The counts cover the whole bill, though the calendar has only the nights that the user may see.
pub data ShownShare {
  key id: Text,
  name: Text,
  lived: Int,
  at_home: Int,
  guest_nights: Int,
  calendar: Calendar,
  charge: Charge,
}

pub data Statement { id: Text, bill: Bill, shares: List<ShownShare> }

// `my_share` is in cents. An organizer who didn't live in the house at the time has none.
pub data ListedBill { key id: Text, bill: Bill, my_share: Int? }

export query list(user: User, db: State, house_id: Text) -> List<ListedBill> {
  viewer = access.viewer_for(db, user, house_id)
  access.divided_bills(db, viewer).map(divided => ListedBill {
    id: divided.id,
    bill: divided.bill,
    my_share: divided.share_of(viewer.id)?.charge.total(),
  })
}

export query one(user: User, db: State, house_id: Text, id: Text) -> Statement {
  // The shares that reach the page add up to the bill.
  claim if succeeds {
    result.shares.sum(share => share.charge.total())
      == result.bill.fixed.units + result.bill.usage.units
  }

  viewer = access.viewer_for(db, user, house_id)
  divided = access.divided_bill(db, viewer, id)
  Statement {
    id,
    bill: divided.bill,
    shares: divided.shares.map(share => shown(viewer, share, divided.bill.period)),
  }
}

fn shown(viewer: Viewer, share: Share, period: Period) -> ShownShare {
  whole = share.sharer.calendar
  ShownShare {
    id: share.sharer.id,
    name: share.sharer.name,
    lived: whole.lived(),
    at_home: whole.at_home(),
    guest_nights: whole.guest_nights(),
    calendar: access.visible_part(viewer, share.sharer, period),
    charge: share.charge,
  }
}
