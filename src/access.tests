import server/access_test { Customer }
import server/scenarios
import ./account { joined }
import ./main { play }

// This finds each export by itself, and fails if one house can use it to see or change another.
test "each route keeps houses apart" with scenarios {
  set_time_limit(5m)
  access_test.run(play, set_up_house, [
    :shared("/_calls/account/join"),
    :shared("/_calls/reset/*"),
  ])
}

fn set_up_house(name: Str) -> Customer {
  (organizer, signed_out) = (joined(name), joined("old-{name}"))
  expect signed_out.post("/_calls/sign_out", "").status() == 204
  Customer { people: [organizer], refused: [(signed_out, "/_calls/account/my_name")] }
}
