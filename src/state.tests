// These tests break each rule on purpose. The mutations never do, so nothing else would notice if a
// rule were weakened or removed.

const elm = House { name: "Elm Street", currency: :usd, organizer: "ann" }

// Ann organizes the house.
fn sample_state() -> State {
  var db = State {}
  db.houses.insert("elm", elm)
  db
}

fn is_allowed(account: Str, change: fn(edit State)) -> Bool {
  before = sample_state()
  var after = copy before, tx = saved_state.fake_tx(account, Moment.epoch())
  change(edit after)
  saved_state.run_rules(before, after, edit tx)
  tx.broken_rule is none
}

test "nobody can name someone else's account" {
  expect is_allowed("ann", db => db.names.put("ann", "Ann"))
  expect not is_allowed("bo", db => db.names.put("ann", "Ann"))
}

test "only its organizer can change a house" {
  handed_over = House { ..elm, organizer: "bo" }
  expect is_allowed("ann", db => db.houses.put("elm", handed_over))
  expect not is_allowed("bo", db => db.houses.put("elm", handed_over))
}

test "a house's currency never changes" {
  expect not is_allowed("ann", db => db.houses.put("elm", House { ..elm, currency: :eur }))
}
