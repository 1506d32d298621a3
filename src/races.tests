// A simulation of a whole server gets through few orders of its tasks. So these generate when each
// caller starts, and each such input also runs the tasks in an order of its own.
import calls { Edit, Seen }
import sim
import tasks
import server/scenarios { Reply }
import ../share/bill { Bill }
import ../share/dates { february }
import ./account { joined }
import ./bills
import ./housemates
import ./houses
import ./invitations
import ./main { play }
import ./nights
import ./sample_house {
  amounts, closing, enter_and_close, february_bill, invite, move_in, owed_to, person, remove,
  settling, since_january, since_march, start_house,
}
import ./history
import ./payments
import ./statements
import ./transfers

with scenarios

type Milliseconds = Int where 0 <= it <= 12

// Returns whether each caller's call was carried out. Any other has to have been refused.
fn race(starts: [Milliseconds], call: concurrent fn(Int) -> Reply) -> List<Bool> {
  replies = tasks.map_index(starts.size, caller => {
    sim.sleep(1ms * starts[caller])
    call(caller)
  })

  expect replies.all(reply => reply.status() == 200 or 400 <= reply.status() < 500)
  replies.map(reply => reply.status() == 200)
}

test "a link that three people use while it's being replaced lets in one, or is replaced" (
  starts: [Milliseconds; 4],
) {
  set_time_limit(5m)
  play(() => {
    (ann, house) = start_house()
    accepting = Server.invitations.accept(invite(ann, house, since_january("Bo")))
    renewing = Server.invitations.renew(house, person(ann, house, "Bo").id)
    people = ["Bo", "Cy", "Di"].map(name => joined(name))
    done = race(starts, i => if i < 3 {
      people[i].post_call(accepting)
    } else {
      ann.post_call(renewing)
    })

    expect done.count(it => it) == 1
    for i, someone in people {
      expect someone.send(Server.houses.mine()).size == Int(done[i])
    }

    expect person(ann, house, "Bo").has_joined != done[3]
  })
}

test "a bill closes as it was seen or stays open, in a race with an absence and a correction" (
  starts: [Milliseconds; 3],
) {
  set_time_limit(5m)
  play(() => {
    (ann, house) = start_house()
    bo = move_in(ann, house, since_january("Bo"))
    id = ann.send(Server.bills.add(house, february_bill))
    close_it = closing(ann, house, id)
    dearer = Edit.of(february_bill, Bill { ..february_bill, fixed: 60 })
    done = race(starts, i => match i {
      0 => ann.post_call(close_it)
      1 => ann.post_call(Server.bills.update(house, id, dearer))
      else => bo.post_call(Server.nights.set_away(house, true, february(1, 14)))
    })

    expect done[0] != done[1] and done[2]
    expect bo.send(Server.statements.list(house)).map(it => it.is_closed) == [done[0]]
    expected = if done[0] { "Ann 75.00, Bo 75.00" } else { "Ann 110.00, Bo 70.00" }
    expect amounts(bo, house, id).join(", ") == expected
  })
}

test "a bill that's closed while someone joins says they hadn't, or stays open for their absence" (
  starts: [Milliseconds; 2],
) {
  set_time_limit(5m)
  play(() => {
    (ann, house) = start_house()
    bo = move_in(ann, house, since_january("Bo"))
    bo.send(Server.nights.set_away(house, true, february(1, 28)))
    remove(ann, house, "Bo")
    accepting = Server.invitations.accept(invite(ann, house, since_january("Bo")))
    id = ann.send(Server.bills.add(house, february_bill))
    close_it = closing(ann, house, id)
    done = race(starts, i => if i == 0 { ann.post_call(close_it) } else { bo.post_call(accepting) })

    bos = copy bo.send(Server.statements.one(house, id)).shares[1]
    expect done[1] and bos.is_waiting == done[0]
    expect bos.charge.total() == if done[0] { 7500 } else { 1500 }
  })
}

test "a bill that's added while both of its sharers are leaving keeps one, or is refused" (
  starts: [Milliseconds; 3],
) {
  set_time_limit(5m)
  play(() => {
    (ann, house) = start_house()
    _ = invite(ann, house, since_january("Bo"))
    (me, bo) = (person(ann, house, "Ann"), person(ann, house, "Bo"))
    from_march = Edit.of(me.details, since_march("Ann"))
    done = race(starts, i => match i {
      0 => ann.post_call(Server.bills.add(house, february_bill))
      1 => ann.post_call(Server.housemates.update(house, me.id, from_march))
      else => ann.post_call(Server.housemates.remove(house, Seen.of(bo)))
    })

    // Whichever came last was refused.
    expect done.count(it => it) == 2
    shares = ann.send(Server.statements.list(house)).flat_map(it => amounts(ann, house, it.id))
    expect shares.join(", ")
      == if not done[0] { "" } else if done[1] { "Bo 150.00" } else { "Ann 150.00" }
  })
}

test "two people who settle up at once, in a race with a canceling and a mark, lose no line" (
  starts: [Milliseconds; 4],
) {
  set_time_limit(5m)
  play(() => {
    (ann, house) = start_house()
    bo = move_in(ann, house, since_january("Bo"))
    (id, bo_id) = (enter_and_close(ann, house, february_bill), person(ann, house, "Bo").id)
    cash = ann.send(Server.transfers.record(house, bo_id, :receiver, 10, ""))
    (anns, bos) = (settling(ann, house, "Bo"), settling(bo, house, "Ann"))
    done = race(starts, i => match i {
      0 => ann.post_call(anns)
      1 => bo.post_call(bos)
      2 => bo.post_call(Server.transfers.cancel(house, cash))
      else => ann.post_call(Server.payments.set_paid(house, id, bo_id, true))
    })

    // One settlement stops the other and the canceling, or else a change has stopped them both.
    expect done[..3].count(it => it) == 1 and done[3]
    expect owed_to(ann, house) == ""
    entries = bo.send(Server.history.page(house, none)).entries
    expect entries.map(it => it.cents) == if done[2] { [7500, 1000] } else { [6500, 1000] }
    if done[2] { return }
    bo.send(Server.transfers.undo(house, entries[0].id))
    expect owed_to(ann, house) == "Bo 65.00"
  })
}
