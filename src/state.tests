// These tests break each rule on purpose. The mutations never do, so nothing else would notice if a
// rule were weakened or removed.
import ../share/bill { Bill }
import ../share/dates { Day, Period, Stay, day }
import ../share/lines { Party }
import ../share/split { Share, sharer }
import ./rows { Marking, Place, Side, Stamp }
import ./sample_house { february_bill }

const elm = House { name: "Elm Street", currency: :usd, organizer: "ann" }

fn housemate(place: Place, since_month: Int = 1) -> Housemate {
  Housemate { name: "Someone", stay: Stay { first: day(since_month, 1) }, place }
}

fn closed_bill(letters: Str, payer_id: Str = "a") -> Private<ClosedBill> {
  whole = Share { sharer: sharer(letters), charge: :even(15_000) }
  Private("elm", ClosedBill {
    bill: february_bill,
    shares: [whole],
    payer: Party { id: payer_id, name: "Ann" },
  })
}

fn mark(by: Side?, at: Moment = Moment.epoch()) -> Mark { Mark(Marking { id: "m", by, at }) }

// Ann organizes the house. Bo has taken his place in it, and Cy's is waiting. Bo has been
// removed once before.
fn sample_state() -> State {
  var db = State {}
  db.houses.insert("elm", elm)
  db.housemates.insert(("elm", "a"), housemate(:taken("ann")))
  db.housemates.insert(("elm", "b"), housemate(:taken("bo")))
  db.housemates.insert(("elm", "c"), housemate(:invited("code")))
  db.past_places.insert(("elm", "old"), "bo")
  db.nights.insert(("elm", "bo", day(2, 1)), Private("elm", Night { is_away: true }))
  db.open_bills.insert(("elm", "open"), Private("elm", OpenBill { bill: february_bill }))
  db.closed_bills.insert(("elm", "closed"), closed_bill("a"))
  db.marks.insert(("elm", "closed", "d"), mark(:receiver))
  db
}

fn is_allowed(account: Str, change: fn(edit State)) -> Bool {
  is_allowed_from(sample_state(), account, change)
}

fn is_allowed_from(before: State, account: Str, change: fn(edit State)) -> Bool {
  var after = copy before, tx = saved_state.fake_tx(account, Moment.epoch())
  change(edit after)
  saved_state.run_rules(before, after, edit tx)
  tx.broken_rule is none
}

test "nobody can name someone else's account" {
  expect is_allowed("ann", db => db.names.put("ann", "Ann"))
  expect not is_allowed("bo", db => db.names.put("ann", "Ann"))
}

test "only its organizer can change a house" {
  handed_over = House { ..elm, organizer: "bo" }
  expect is_allowed("ann", db => db.houses.put("elm", handed_over))
  expect not is_allowed("bo", db => db.houses.put("elm", handed_over))
}

test "a house's organizer has a place in it" {
  expect not is_allowed("ann", db => db.houses.put("elm", House { ..elm, organizer: "mal" }))
  expect not is_allowed("mal", db => db.houses.put("oak", elm))
  expect not is_allowed("ann", db => {
    db.housemates.remove(("elm", "a"))
    db.past_places.put(("elm", "a"), "ann")
  })
}

test "a house's currency never changes" {
  expect not is_allowed("ann", db => db.houses.put("elm", House { ..elm, currency: :eur }))
}

test "only the organizer can say who lives there and when" {
  moved = housemate(:taken("bo"), since_month: 2)
  expect is_allowed("ann", db => db.housemates.put(("elm", "b"), moved))
  expect not is_allowed("bo", db => db.housemates.put(("elm", "b"), moved))
  expect not is_allowed("bo", db => db.housemates.remove(("elm", "c")))
  expect not is_allowed("mal", db => db.housemates.put(("elm", "m"), housemate(:taken("mal"))))
  moving_in_late = housemate(:taken("cy"), since_month: 2)
  expect not is_allowed("cy", db => db.housemates.put(("elm", "c"), moving_in_late))
}

test "people take their own places, which never pass to another account" {
  expect is_allowed("cy", db => db.housemates.put(("elm", "c"), housemate(:taken("cy"))))
  expect not is_allowed("ann", db => db.housemates.put(("elm", "c"), housemate(:taken("cy"))))
  expect not is_allowed("ann", db => db.housemates.put(("elm", "b"), housemate(:taken("mal"))))
  expect not is_allowed("ann", db => db.housemates.put(("elm", "b"), housemate(:invited("new"))))
}

test "a place that's removed stays with the account that held it" {
  holder = each("bo", "ann")
  is_recorded = is_allowed("ann", db => {
    db.housemates.remove(("elm", "b"))
    db.past_places.put(("elm", "b"), holder)
  })

  expect is_recorded == (holder == "bo")
  expect not is_allowed("ann", db => db.housemates.remove(("elm", "b")))
  expect not is_allowed("ann", db => db.past_places.remove(("elm", "old")))
  expect not is_allowed("ann", db => db.past_places.put(("elm", "old"), "ann"))
  expect not is_allowed("bo", db => db.past_places.put(("elm", "c"), "bo"))
}

test "housemates can change only their own nights" {
  away = Private("elm", Night { is_away: true })
  expect is_allowed("bo", db => db.nights.put(("elm", "bo", day(2, 2)), away))
  expect not is_allowed("ann", db => db.nights.put(("elm", "bo", day(2, 2)), away))
  expect not is_allowed("ann", db => db.nights.remove(("elm", "bo", day(2, 1))))
  expect not is_allowed("mal", db => db.nights.put(("elm", "mal", day(2, 2)), away))
}

test "only the organizer can change the bills" {
  another = Private("elm", OpenBill { bill: february_bill })
  expect is_allowed("ann", db => db.open_bills.put(("elm", "new"), another))
  expect not is_allowed("bo", db => db.open_bills.put(("elm", "new"), another))
  expect not is_allowed("bo", db => db.open_bills.remove(("elm", "open")))
  expect is_allowed("ann", db => db.closed_bills.put(("elm", "new"), closed_bill("a")))
  expect not is_allowed("bo", db => db.closed_bills.put(("elm", "new"), closed_bill("a")))
}

fn paid_by(payer_id: Str) -> Private<OpenBill> {
  Private("elm", OpenBill { bill: Bill { ..february_bill, payer_id } })
}

test "an open bill's payer has joined, and isn't removed" {
  (id, payer_id) = (each("new", "open"), each("a", "b", "c", "old"))
  is_saved = is_allowed("ann", db => db.open_bills.put(("elm", id), paid_by(payer_id)))
  expect is_saved == (payer_id is "a" | "b")
  if not is_saved { return }

  var before = sample_state()
  before.open_bills.put(("elm", id), paid_by(payer_id))
  is_removed = is_allowed_from(before, "ann", db => {
    db.housemates.remove(("elm", "b"))
    db.past_places.put(("elm", "b"), "bo")
  })

  expect is_removed == (payer_id != "b")
}

test "a closed bill keeps its shares" {
  expect not is_allowed("ann", db => db.closed_bills.put(("elm", "closed"), closed_bill("aa")))
  expect not is_allowed("ann", db => db.closed_bills.remove(("elm", "closed")))
}

test "only those who owe or are owed a share can say if it's paid" {
  now = mark(:sender)
  expect is_allowed("bo", db => db.marks.put(("elm", "closed", "b"), now))
  expect is_allowed("ann", db => db.marks.put(("elm", "closed", "b"), mark(:receiver)))
  expect not is_allowed(each("bo", "mal"), db => db.marks.put(("elm", "closed", "c"), now))
  expect not is_allowed("bo", db => db.marks.put(("elm", "open", "b"), now))
  expect is_allowed("bo", db => db.marks.put(("elm", "closed", "old"), now))
  expect is_allowed("ann", db => db.marks.remove(("elm", "closed", "d")))
  expect not is_allowed("bo", db => db.marks.remove(("elm", "closed", "d")))
}

test "a mark is never edited" {
  later = mark(:receiver, at: Moment.epoch() + 1s)
  expect not is_allowed("ann", db => db.marks.put(("elm", "closed", "d"), later))
}

test "a mark names whoever made it" {
  (account, by) = (each("ann", "bo"), each(some(Side.sender), some(Side.receiver), none))
  is_saved = is_allowed(account, db => db.marks.put(("elm", "closed", "b"), mark(by)))
  expect is_saved == (by == if account == "bo" { Side.sender } else { Side.receiver })
}

test "someone who has been removed can only say whether they've been paid" {
  var before = sample_state()
  before.past_places.insert(("elm", "h"), "di")
  before.past_places.insert(("elm", "e"), "ed")
  before.closed_bills.insert(("elm", "eds"), closed_bill("h", payer_id: "e"))
  account = each("di", "ed")
  is_recorded = is_allowed_from(before, account, db => {
    db.marks.put(("elm", "eds", "h"), mark(if account == "di" { :sender } else { :receiver }))
  })

  expect is_recorded == (account == "ed")
  expect not is_allowed_from(before, account, db => db.marks.remove(("elm", "closed", "d")))
}

fn stamp(by: Side) -> Stamp { Stamp { by, at: Moment.epoch() } }

fn payment(sender_id: Str, receiver_id: Str, account: Str, by: Side) -> Transfer {
  Transfer {
    sender: Party { id: sender_id, name: "Someone" },
    receiver: Party { id: receiver_id, name: "Someone" },
    cents: 500,
    purpose: :payment(""),
    account,
    recorded: stamp(by),
  }
}

// Di has been removed from the place "gone".
fn state_with(transfer: Transfer?) -> State {
  var db = sample_state()
  db.past_places.insert(("elm", "gone"), "di")
  if transfer is some(it) { db.transfers.insert(("elm", "t"), Private("elm", it)) }
  db
}

fn may_save(account: Str, was: Transfer?, now: Transfer) -> Bool {
  is_allowed_from(
    state_with(was),
    account,
    db => db.transfers.put(("elm", "t"), Private("elm", now)),
  )
}

test "only its two people can record or cancel a payment, and only in their own name" {
  (account, by) = (each("ann", "bo", "di", "mal"), each(Side.sender, Side.receiver))
  (sender_id, receiver_id) = each(("old", "gone"), ("gone", "b"))
  is_fair = match (account, sender_id) {
    ("bo", "old") => by == :sender
    ("bo", _) | ("di", "old") => by == :receiver
    else => false
  }

  paid = payment(sender_id, receiver_id, account, by)
  expect may_save(account, none, paid) == is_fair
  expect not may_save(account, none, Transfer { ..paid, account: "someone else" })
  was = payment(sender_id, receiver_id, "someone else", :sender)
  expect may_save(account, was, Transfer { ..was, reversed: stamp(by) }) == is_fair
}

test "a payment can be canceled once, and is never edited or deleted" {
  paid = payment("a", "b", "ann", :sender)
  canceled = Transfer { ..paid, reversed: stamp(:sender) }
  expect may_save("ann", paid, canceled)
  expect not may_save("ann", none, canceled) and not may_save("ann", canceled, paid)
  expect not may_save("ann", paid, Transfer { ..each(paid, canceled), cents: 1 })
  expect not may_save("bo", canceled, Transfer { ..paid, reversed: stamp(:receiver) })
  expect not is_allowed_from(state_with(paid), "ann", db => db.transfers.remove(("elm", "t")))
}

fn settlement(
  covered: List<LineKey>,
  receiver_id: Str = "b",
  account: Str = "ann",
  by: Side = :sender,
) -> Transfer {
  Transfer { ..payment("a", receiver_id, account, by), purpose: :settlement(covered) }
}

test "a settlement covers only what's between its two people" {
  (bos, cys) = (LineKey.share("closed", each("b", "old")), LineKey.share("closed", "c"))
  expect may_save("ann", none, settlement([bos]))
  expect not may_save("ann", none, settlement([
    bos,
    each(cys, :share("open", "b"), :payment("none")),
  ]))

  sender_id = each("a", "c")
  settled = Private("elm", settlement([:payment("t")]))
  is_saved = is_allowed_from(state_with(payment(sender_id, "b", "bo", :receiver)), "ann", db => {
    db.transfers.put(("elm", "s"), settled)
  })

  expect is_saved == (sender_id == "a")
}

test "two settlements can't cover one line, unless one has been undone" {
  (covered, is_undone) = (settlement([:share("closed", "b")]), each(false, true))
  db = state_with(Transfer { ..covered, reversed: if is_undone { stamp(:sender) } else { none } })
  expect db.transfers.has_conflict(("elm", "again"), Private("elm", covered)) != is_undone
}

test "someone who has been removed can undo a settlement, but not make one" {
  settled =
    settlement([:share("closed", "gone")], receiver_id: "gone", account: "di", by: :receiver)
  undone = Transfer { ..settled, reversed: stamp(:receiver) }
  expect not may_save("di", none, settled) and may_save("di", settled, undone)
  expect not may_save("bo", settled, undone)
}

test "a settled share can't be marked, nor a settled payment canceled" {
  (paid, is_undone) = (payment("a", "b", "ann", :sender), each(false, true))
  var before = state_with(paid)
  before.transfers.insert(("elm", "s"), Private("elm", Transfer {
    ..settlement([:share("closed", "b"), :payment("t")]),
    reversed: if is_undone { stamp(:sender) } else { none },
  }))

  canceled = Private("elm", Transfer { ..paid, reversed: stamp(:sender) })
  expect is_allowed_from(before, "ann", db => db.transfers.put(("elm", "t"), canceled)) == is_undone
  expect is_allowed_from(before, "ann", db => db.marks.put(("elm", "closed", "b"), mark(:receiver)))
    == is_undone
}

test "an open bill always has someone to pay it" {
  expect not is_allowed("ann", db => {
    for id in ["b", "c"] { db.housemates.remove(("elm", id)) }
    db.housemates.put(("elm", "a"), housemate(:taken("ann"), since_month: 3))
    db.past_places.put(("elm", "b"), "bo")
  })

  expect not is_allowed("ann", db => {
    for id in ["a", "b", "c"] {
      _ = db.housemates.update(("elm", id), it => { it.stay = Stay { first: day(3, 1) } })
    }
  })

  new_years_eve: Day = day(1, 1).plus_days(-1) else never
  earlier = Bill { ..february_bill, period: Period { first: new_years_eve, last: new_years_eve } }
  (id, unpayable) = (each("new", "open"), Private("elm", OpenBill { bill: earlier }))
  expect not is_allowed("ann", db => db.open_bills.put(("elm", id), unpayable))
}
