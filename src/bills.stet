// What the organizer does to bills.
import calls { Edit, Seen }
import server/backend { Tx, User }
import server/private_rows { Private }
import ../share/bill { Bill }
import ./access
import ./rows { OpenBill }
import ./state { State }

export mutation add(user: User, edit db: State, edit tx: Tx, house_id: Text, bill: Bill) -> Text {
  organizer = access.organizer_for(db, user, house_id)
  id = tx.new_id()
  db.open_bills.insert((organizer.house_id, id), Private(house_id, OpenBill { bill }))
  id
}

export mutation update(
  user: User,
  edit db: State,
  house_id: Text,
  id: Text,
  change: Edit<Bill>,
) -> Bill {
  organizer = access.organizer_for(db, user, house_id)
  bill = change.over(access.open_bill(db, organizer, id))
  db.open_bills.put((house_id, id), Private(house_id, OpenBill { bill }))
  bill
}

export mutation delete(user: User, edit db: State, house_id: Text, id: Text, seen: Seen<Bill>) {
  organizer = access.organizer_for(db, user, house_id)
  seen.check_unchanged(access.open_bill(db, organizer, id))
  db.open_bills.remove((house_id, id))
}
