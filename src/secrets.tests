// Each of these runs in two worlds that differ in one secret, and fails if someone who may not know
// it can tell them apart by any query or mutation.
import calls { Edit, Seen }
import server/scenarios { Reply, TestClient, anonymous }
import server/two_worlds
import ../share/bill { Bill }
import ../share/dates { Period, Stay, day, february }
import ./account { joined }
import ./bills
import ./housemates { Details }
import ./houses
import ./invitations
import ./main { play }
import ./nights
import ./reset { reset_code }
import ./payments
import ./statements
import ./transfers
import ./sample_house {
  closing, enter_and_close, february_bill, invite, move_in, person, remove, settling, since_january,
  start_house,
}

with scenarios

// Ann is the organizer, Di lived there from February 5 to 9, and Mal is a stranger.
data Cast { house: Text, ann: TestClient, di: TestClient, mal: TestClient }

fn Cast.new() -> Cast {
  (ann, house) = start_house()
  stay = Stay { first: day(2, 5), last: day(2, 9) }
  di = move_in(ann, house, Details { name: "Di", stay })

  // This shows two_worlds how to settle up.
  _ = ann.send(Server.transfers.record(house, person(ann, house, "Di").id, :sender, 1, ""))
  ann.send(Server.transfers.undo(house, ann.send(settling(ann, house, "Di"))))
  Cast { house, ann, di, mal: joined("Mal") }
}

fn Cast.outsiders(self) -> List<TestClient> { [@di, @mal, anonymous()] }

fn Cast.ann_is_away(self, period: Period) -> Reply {
  @ann.post_call(Server.nights.set_away(@house, true, period))
}

// Sends the calls whose arguments two_worlds couldn't make up.
fn Cast.pry(self, bill_id: Str, bill: Bill) {
  month = Server.nights.in_month(@house, day(2, 1).year_month())
  changing = Server.bills.update(@house, bill_id, Edit.of(bill, Bill { ..bill, fixed: 1 }))
  close_it = closing(@ann, @house, bill_id)
  _ = joined("Flo")
  resetting = Server.reset.set_password(reset_code("Flo"), "another-password")
  _ = @ann.send(month)
  for outsider in @outsiders() {
    _ = [outsider.post_call(month), outsider.post_call(changing), outsider.post_call(close_it)]
    _ = outsider.post_call(Server.houses.rename(@house, Edit.of("Elm Street", "Mine")))
  }

  for outsider in @outsiders() { _ = outsider.post_call(resetting) }
}

// Where Ann is an outsider too, this shows two_worlds how she corrects and deletes a bill.
fn Cast.change_a_bill(self) {
  id = @ann.send(Server.bills.add(@house, february_bill))
  _ = @ann.send(Server.bills.update(@house, id, Edit.of(february_bill, february_bill)))
  @ann.send(Server.bills.delete(@house, id, Seen.of(february_bill)))
}

test "neither a stranger nor someone who wasn't living there can tell when the house is empty" {
  set_time_limit(5m)
  absence = each(february(1, 4), february(10, 20))
  two_worlds.run(play, worlds => {
    (cast, bill) = (Cast(), Bill { ..february_bill, period: february(5, 9) })
    id = cast.ann.send(Server.bills.add(cast.house, bill))
    _ = worlds.secretly(
      owner: cast.ann,
      outsiders: cast.outsiders(),
      () => cast.ann_is_away(absence),
    )
    cast.pry(id, bill)
  })
}

test "a bill that runs beyond someone's stay doesn't say which of those nights were away" {
  set_time_limit(5m)
  two_worlds.run(play, worlds => {
    cast = Cast()
    id = cast.ann.send(Server.bills.add(cast.house, february_bill))
    to_close = cast.ann.send(Server.bills.add(cast.house, february_bill))
    _ = worlds.secretly_either(
      owner: cast.ann,
      outsiders: cast.outsiders(),
      () => cast.ann_is_away(february(2, 4)),
      () => cast.ann_is_away(february(10, 12)),
    )
    cast.ann.send(closing(cast.ann, cast.house, to_close))
    cast.pry(id, february_bill)
  })
}

test "someone who doesn't share a bill can't tell what it's for, even by a right guess" {
  set_time_limit(5m)
  is_closed = each(false, true)
  two_worlds.run(play, worlds => {
    (cast, bill) = (Cast(), Bill { ..february_bill, period: february(10, 28) })
    other = Bill { utility: :gas, period: february(1, 4), fixed: 5, usage: 7 }
    id = cast.ann.send(Server.bills.add(cast.house, bill))
    _ = worlds.secretly(owner: cast.ann, outsiders: cast.outsiders(), () => {
      cast.ann.post_call(Server.bills.update(cast.house, id, Edit.of(bill, other)))
    })

    cast.pry(id, bill)
    if is_closed { cast.ann.send(closing(cast.ann, cast.house, id)) }
  })
}

test "someone who doesn't share a bill can't tell that there is one" {
  set_time_limit(5m)
  two_worlds.run(play, worlds => {
    (cast, hidden) = (Cast(), Bill { ..february_bill, period: february(10, 28) })
    _ = worlds.secretly(owner: cast.ann, outsiders: cast.outsiders(), () => {
      cast.ann.post_call(Server.bills.add(cast.house, hidden))
    })

    cast.pry(cast.ann.send(Server.bills.add(cast.house, february_bill)), february_bill)
  })
}

test "a bill's comparison doesn't give away an earlier one that someone doesn't share" {
  set_time_limit(5m)
  (has_older, is_closed) = (each(false, true), each(false, true))
  two_worlds.run(play, worlds => {
    (cast, bill) = (Cast(), Bill { ..february_bill, period: february(6, 28) })
    if has_older {
      _ = cast.ann.send(Server.bills.add(cast.house, february_bill))
    }

    _ = worlds.secretly(owner: cast.ann, outsiders: cast.outsiders(), () => {
      adding = Server.bills.add(cast.house, Bill { ..february_bill, period: february(2, 4) })
      if not is_closed { return cast.ann.post_call(adding) }
      cast.ann.post_call(closing(cast.ann, cast.house, cast.ann.send(adding)))
    })

    id = cast.ann.send(Server.bills.add(cast.house, bill))
    comparison = cast.di.send(Server.statements.one(cast.house, id)).comparison
    expect comparison?.earlier_period == if has_older { some(february(1, 28)) } else { none }
    cast.pry(id, bill)
  })
}

test "someone who was removed can't tell who lives there, or their nights or other bills" {
  set_time_limit(5m)
  two_worlds.run(play, worlds => {
    cast = Cast()
    kept = enter_and_close(cast.ann, cast.house, february_bill)
    remove(cast.ann, cast.house, "Di")
    _ = move_in(cast.ann, cast.house, since_january("Ed"))
    _ = worlds.secretly(owner: cast.ann, outsiders: cast.outsiders(), () => {
      remove(cast.ann, cast.house, "Ed")
      _ = enter_and_close(cast.ann, cast.house, Bill { ..february_bill, utility: :gas })
      cast.ann_is_away(february(6, 7))
    })

    id = cast.ann.send(Server.bills.add(cast.house, february_bill))
    statuses = cast.outsiders().flat_map(outsider => {
      [kept, id].map(asked => outsider.post_call(Server.statements.one(cast.house, asked)).status())
    })

    expect statuses == [200, 404, 404, 404, 401, 401]
    cast.pry(id, february_bill)
  })
}

test "not even the organizer can tell two people's settlement from their marking a share" {
  set_time_limit(5m)
  two_worlds.run(play, worlds => {
    cast = Cast()
    ed = move_in(cast.ann, cast.house, since_january("Ed"))
    [di_id, ed_id] = ["Di", "Ed"].map(name => person(cast.ann, cast.house, name).id) else never
    id = enter_and_close(cast.ann, cast.house, Bill { ..february_bill, payer_id: ed_id })
    _ = worlds.secretly_either(
      owner: ed,
      outsiders: [cast.ann, cast.mal, anonymous()],
      () => {
        _ = ed.send(Server.transfers.record(cast.house, di_id, :receiver, 10, "Cash"))
        ed.post_call(settling(ed, cast.house, "Di"))
      },
      () => ed.post_call(Server.payments.set_paid(cast.house, id, di_id, true)),
    )

    _ = cast.ann.post_call(Server.payments.set_paid(cast.house, id, di_id, false))
    _ = cast.ann.post_call(Server.bills.delete(cast.house, id, Seen.of(february_bill)))
    cast.change_a_bill()
    cast.pry(cast.ann.send(Server.bills.add(cast.house, february_bill)), february_bill)
  })
}

test "not even the organizer can tell who marked a share as paid, or when" {
  set_time_limit(5m)
  two_worlds.run(play, worlds => {
    cast = Cast()
    ed = move_in(cast.ann, cast.house, since_january("Ed"))
    [di_id, ed_id] = ["Di", "Ed"].map(name => person(cast.ann, cast.house, name).id) else never
    id = enter_and_close(cast.ann, cast.house, Bill { ..february_bill, payer_id: ed_id })
    marking = Server.payments.set_paid(cast.house, id, di_id, true)
    _ = worlds.secretly_either(
      owner: ed,
      outsiders: [cast.ann, cast.mal, anonymous()],
      () => cast.di.post_call(marking),
      () => {
        scenarios.wait(1s)
        ed.post_call(marking)
      },
    )

    _ = cast.ann.send(Server.statements.one(cast.house, id))
    _ = cast.ann.post_call(marking)
    _ = cast.ann.post_call(Server.bills.delete(cast.house, id, Seen.of(february_bill)))
    cast.change_a_bill()
    cast.pry(cast.ann.send(Server.bills.add(cast.house, february_bill)), february_bill)
  })
}

test "only the organizer can tell one invitation link from another" {
  set_time_limit(5m)
  two_worlds.run(play, worlds => {
    cast = Cast()
    _ = invite(cast.ann, cast.house, since_january("Ed"))
    id = cast.ann.send(Server.bills.add(cast.house, february_bill))
    ed = person(cast.ann, cast.house, "Ed")
    renewing = Server.invitations.renew(cast.house, ed.id)
    _ = worlds.secretly(
      owner: cast.ann,
      outsiders: cast.outsiders(),
      () => cast.ann.post_call(renewing),
    )
    for asker in [cast.ann] + cast.outsiders() {
      _ = asker.post_call(Server.housemates.list(cast.house))
    }

    // A refusal mustn't say whether the link in `ed` is still the right one.
    renaming =
      Server.housemates.update(cast.house, ed.id, Edit.of(ed.details, since_january("Ted")))
    for outsider in cast.outsiders() {
      _ = outsider.post_call(Server.housemates.remove(cast.house, Seen.of(ed)))
      _ = outsider.post_call(renaming)
    }

    // two_worlds goes on to hand everyone the link, which would rightly work for them.
    cast.ann.send(renewing)
    cast.pry(id, february_bill)
  })
}
