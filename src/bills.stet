// What the organizer does to bills.
import calls { Edit, Seen }
import time
import server/backend { Tx, User }
import server/private_rows { Private }
import ../share/bill { Bill, Utility }
import ../share/lines { Party }
import ./access { Viewer }
import ./comparisons
import ./dividing
import ./ledger
import ./rows { ClosedBill, OpenBill }
import ./state { State }
import ./statements { Review }

export mutation add(user: User, edit db: State, edit tx: Tx, house_id: Text, bill: Bill) -> Text {
  claim if succeeds { ledger.open_bill(db, house_id, result) == bill }

  organizer = access.organizer_for(db, user, house_id)
  check_someone_shares(db, organizer, bill)
  check_payer_has_joined(db, organizer, bill)
  id = tx.new_id()
  db.open_bills.insert((organizer.house_id, id), Private(house_id, OpenBill { bill }))
  id
}

export mutation update(
  user: User,
  edit db: State,
  house_id: Text,
  id: Text,
  change: Edit<Bill>,
) -> Bill {
  // It saves, and returns, all that was typed.
  claim if succeeds {
    ledger.open_bill(old db, house_id, id) is some(was)
      and change.over(was) returns typed
      and ledger.open_bill(db, house_id, id) == typed
      and result == typed
  }

  organizer = access.organizer_for(db, user, house_id)
  bill = change.over(access.open_bill(db, organizer, id))
  check_someone_shares(db, organizer, bill)
  check_payer_has_joined(db, organizer, bill)
  db.open_bills.put((house_id, id), Private(house_id, OpenBill { bill }))
  bill
}

fn check_someone_shares(db: State, organizer: Viewer, bill: Bill) {
  claim succeeds == ledger.has_resident(db.housemates, organizer.house_id, bill.period)

  if not access.housemates(db, organizer).any(((_, it)) => it.stay.overlaps(bill.period)) {
    fail calls.invalid(
      "Nobody lived here on those nights. Check the bill's dates, or the housemates'."
    )
  }
}

fn check_payer_has_joined(db: State, organizer: Viewer, bill: Bill) {
  id = bill.payer_id else return
  payer = access.housemate(db, organizer, id)
  if payer.account() is none { fail calls.invalid("{payer.name} has to join first.") }
}

pub data Suggestion { utility: Utility, payer_id: Text }

// Who is likely to have paid a new bill for each utility.
export query suggested_payers(user: User, db: State, house_id: Text) -> List<Suggestion> {
  organizer = access.organizer_for(db, user, house_id)
  open = access.open_bills(db, organizer).map(((id, bill)) => (id, bill.utility, bill.payer_id))
  closed = access.closed_bills(db, organizer)
    .map(((id, bill, payer)) => (id, bill.utility, some(payer.id)))

  // Ids sort in the order that they were made, and a bill keeps its own when it's closed.
  entered = (open + closed).sorted_by(it => it.0)
  Utility.all.map(utility => {
    last = entered.last_where(it => it.1 == utility)
    place = if last is some((_, _, some(id))) {
      access.present_place(db, organizer, id)
    } else {
      none
    }

    Suggestion { utility, payer_id: place else organizer.id }
  })
}

export mutation delete(user: User, edit db: State, house_id: Text, id: Text, seen: Seen<Bill>) {
  organizer = access.organizer_for(db, user, house_id)
  seen.check_unchanged(access.open_bill(db, organizer, id))
  db.open_bills.remove((house_id, id))
}

// Saves the shares for good, provided that they're the ones that the organizer was looking at.
export mutation close(
  user: User,
  edit db: State,
  edit tx: Tx,
  house_id: Text,
  id: Text,
  seen: Seen<Review>,
) {
  // What's saved is the bill and the amounts that the organizer saw.
  claim if succeeds {
    ledger.closed_bill(db, house_id, id) is some(saved)
      and saved.bill == seen.value.bill
      and saved.shares.map(share => (share.sharer.id, share.charge.total())) == seen.value.amounts
  }

  // Its shares and calendars are the ones that it had while open.
  claim if succeeds {
    ledger.closed_bill(db, house_id, id) is some(saved)
      and ledger.has_bill(old db, house_id, id, saved.bill, saved.shares)
      and db.open_bills.row((house_id, id)) is none
  }

  // They're owed to the payer that the organizer saw, or to whoever closed it if there was none.
  claim if succeeds {
    ledger.closed_bill(db, house_id, id) is some(saved)
      and db.housemates.row((house_id, saved.payer.id))?.name == saved.payer.name
      and match seen.value.bill.payer_id {
        some(payer_id) => saved.payer.id == payer_id
        none => ledger.holds_place(db, house_id, saved.payer.id, user.id)
      }
  }

  // No comparison can stop a bill being closed.
  claim never uses comparisons.with_one_before

  organizer = access.organizer_for(db, user, house_id)
  bill = access.open_bill(db, organizer, id)
  if time.date(tx.now) < bill.period.last {
    fail calls.invalid("This bill can't be closed until its last night, since plans may change.")
  }

  divided = dividing.divided_bill(db, access.viewer_or_removed_for(db, user, house_id), id)
  seen.check_unchanged(statements.review_of(divided))
  prove seen.value.bill == bill
  prove seen.value.amounts == divided.shares.map(share => (share.sharer.id, share.charge.total()))
  prove ledger.has_bill(db, house_id, id, bill, divided.shares)
  db.open_bills.remove((house_id, id))
  payer_id = bill.payer_id else organizer.id
  payer = Party { id: payer_id, name: access.housemate(db, organizer, payer_id).name }

  // allow(slow-guard): It adds up one share for each housemate, once.
  closed = ClosedBill { bill, shares: divided.shares, payer }
  spec was = closed
  db.closed_bills.insert((house_id, id), Private(house_id, closed))
  prove db.closed_bills.row((house_id, id)) is some(row) and row.owner == house_id
  prove ledger.closed_bill(db, house_id, id) is some(saved) and identical(saved, was)
}
