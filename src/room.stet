// How much an account or a house can save. Anyone can create an account, and every house shares the
// server's memory and time. The limits are far beyond what a real house needs.
import server/private_rows
import server/saved_state { Tx }
import ./rows { room_for_shares }
import ./state { State }

// Refuses a change that goes over a limit, whichever mutation made it.
pub fn guard(before: State, after: State, edit tx: Tx) {
  houses_fit = after.houses.all_new_values(
    before.houses,
    house => house.organizer,
    organizer => {
      fits(before, after, 10, db => db.houses.count_by(it => it.organizer, organizer))
    },
  )
  tx.guard_rule(
    "an account's houses fit",
    houses_fit,
    message: "An organizer has room for only 10 houses.",
  )

  account = copy tx.user_id
  tx.guard_rule(
    "an account's nights fit",
    fits(before, after, 20_000, db => db.nights.count_by(it => it.account, account)),
    message: "An account has room for only 20,000 nights away or with guests. Clear some old ones.",
  )

  tx.guard_rule(
    "an account's payments and settlements fit",
    fits(before, after, 10_000, db => db.transfers.sum_by(it => it.room, account)),
    message: "An account has room for only 10,000 payments and settlements. Ask the other person to record this one.",
  )

  for house_id in changed_houses(before, after) { guard_house(before, after, edit tx, house_id) }
}

fn guard_house(before: State, after: State, edit tx: Tx, house_id: Str) {
  tx.guard_rule(
    "a house's places fit",
    fits(before, after, 500, db => place_count(db, house_id)),
    message: "A house has room for only 500 housemates, past and present.",
  )
  tx.guard_rule(
    "a house's bills fit",
    fits(before, after, 2_000, db => bill_count(db, house_id)),
    message: "A house has room for only 2,000 bills. Start a new house for the next ones.",
  )
  tx.guard_rule(
    "a house's shares fit",
    fits(before, after, 30_000, db => share_count(db, house_id)),
    message: "A house has room for only 30,000 monthly shares. Start a new house for the next bills.",
  )
}

// What was saved before there were limits may be over one, and can then stay or shrink.
fn fits(before: State, after: State, limit: Int, size: fn(State) -> Int) -> Bool {
  new_size = size(after)
  new_size <= limit or new_size <= size(before)
}

fn changed_houses(before: State, after: State) -> Set<Text> {
  var ids = Set<Text>()
  _ = after.housemates.all_changes(before.housemates, (key, _, _) => note(edit ids, key.0))
  _ = after.open_bills.all_changes(before.open_bills, (key, _, _) => note(edit ids, key.0))
  _ = after.closed_bills.all_changes(before.closed_bills, (key, _, _) => note(edit ids, key.0))
  ids
}

// Returns true, so that `all_changes` goes on to the next row.
fn note(edit ids: Set<Text>, house_id: Str) -> Bool {
  _ = ids.add(house_id)
  true
}

fn place_count(db: State, house_id: Str) -> Int {
  db.housemates.count_under(house_id) + db.past_places.count_under(house_id)
}

fn bill_count(db: State, house_id: Str) -> Int {
  db.open_bills.count_under(house_id) + db.closed_bills.count_under(house_id)
}

// An open bill counts for as much as it will once it's closed, so there's always room to close it.
fn share_count(db: State, house_id: Str) -> Int {
  everyone = db.housemates.all().under(house_id).values()
  open = db.open_bills.all().under(house_id).values().sum(stored => {
    period = stored.read(private_rows.read_as(house_id))?.bill.period
      else panic("a row is private to the house in its key")
    room_for_shares(everyone.count(it => it.stay.overlaps(period)), period)
  })

  open + db.closed_bills.sum_by(it => it.shares, house_id)
}
