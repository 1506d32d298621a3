// test/greedy_account.py meets each limit through the mutations. These try a house that's over one.
import server/private_rows { Private }
import ../share/dates { Stay, day }
import ../share/lines { LineKey, Party }
import ../share/split { sharer }
import ./rows { ClosedBill, House, Housemate, OpenBill, Purpose, Stamp, Transfer }
import ./sample_house { february_bill }

const open_row = Private("elm", OpenBill { bill: february_bill })

// Each bill has 100 shares.
fn house_with(bills: Int) -> State {
  var db = State {}
  db.houses.insert("elm", House { name: "Elm Street", currency: :usd, organizer: "ann" })
  for i in 0..100 {
    stay = Stay { first: day(1, 1) }
    db.housemates.insert(("elm", "{i}"), Housemate { name: "Bo", stay, place: :invited("{i}") })
  }

  for i in 0..bills { db.open_bills.insert(("elm", "{i}"), open_row) }

  db
}

fn has_room(before: State, account: Str = "ann", change: fn(edit State)) -> Bool {
  var after = copy before, tx = saved_state.fake_tx(account, Moment.epoch())
  change(edit after)
  guard(before, after, edit tx)
  tx.broken_rule is none
}

test "a house takes bills up to its limit of shares, and no further" {
  bills = each(299, 300, 400)
  expect has_room(house_with(bills), db => db.open_bills.insert(("elm", "new"), open_row))
    == (bills < 300)
}

test "a house that's at or over its limit can still close and delete its bills" {
  full = house_with(each(300, 400))
  shares = split.split(3_000, 12_000, List.filled(100, sharer("a")))
  closed = ClosedBill { bill: february_bill, shares, payer: Party { id: "0", name: "Bo" } }
  expect has_room(full, db => db.open_bills.remove(("elm", "0")))
  expect has_room(full, db => {
    db.open_bills.remove(("elm", "0"))
    db.closed_bills.insert(("elm", "0"), Private("elm", closed))
  })
}

test "a house can't be handed to someone who organizes ten" {
  var before = house_with(0)
  (house, count) = (House { name: "Bo's", currency: :usd, organizer: "bo" }, each(9, 10))
  for i in 0..count { before.houses.insert("{i}", house) }

  expect has_room(before, db => db.houses.put("elm", house)) == (count < 10)
}

const stamp = Stamp { by: :sender, at: Moment.epoch() }

fn transfer(account: Str, purpose: Purpose, reversed: Stamp? = none) -> Private<Transfer> {
  party = Party { id: "0", name: "Bo" }
  Private("elm", Transfer {
    sender: party,
    receiver: party,
    cents: 1,
    purpose,
    account,
    recorded: stamp,
    reversed,
  })
}

// Ann has recorded this many payments, and every other one is canceled.
fn with_payments(count: Int) -> State {
  var db = State {}
  for i in 0..count {
    db.transfers.insert(
      ("elm", "{i}"),
      transfer("ann", :payment(""), reversed: if i % 2 == 1 { stamp } else { none }),
    )
  }

  db
}

test "a settlement counts once for each 20 lines" {
  lines = each(40, 41)
  settled = transfer("ann", :settlement(List.filled_by(lines, i => LineKey.payment("{i}"))))
  expect has_room(with_payments(9_998), db => db.transfers.insert(("elm", "new"), settled))
    == (lines == 40)
}

test "an account that has no room for a payment stops nobody else, and can still cancel" {
  full = with_payments(10_000)
  for account in ["ann", "bo"] {
    paid = transfer(account, :payment(""))
    expect has_room(full, account: account, db => db.transfers.insert(("oak", "new"), paid))
      == (account == "bo")
    canceled = transfer("ann", :payment(""), reversed: stamp)
    expect has_room(full, account: account, db => db.transfers.put(("elm", "0"), canceled))
  }
}
