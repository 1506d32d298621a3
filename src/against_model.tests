// Plays generated steps on the server and on model.tests, and compares what each person sees.
import calls { Edit, Seen }
import server/scenarios { TestClient }
import ../share/bill { Bill }
import ../share/dates { Stay, day, february }
import ../share/lines { Line }
import ../share/money { Money }
import ./balances { Terms }
import ./bills
import ./history
import ./housemates { Details }
import ./houses
import ./main { play }
import ./model { Action, Charges, PlainComparison, PlainHouse, Span, Who }
import ./nights
import ./payments
import ./sample_house { elm_street, february_bill, invite, person }
import ./statements { Review }
import ./invitations
import ./rows { Side }
import ./transfers

// With no actor, it's the organizer. `pick` picks one of the house's bills, or of its payments
// and settlements, or else it's the newest.
data Step { actor: Who?, action: Action, pick: u8? = 0 }

fn by_organizer(actions: [Action]) -> List<Step> {
  actions.map(action => Step { actor: none, action })
}

data LiveHouse { id: Text, clients: List<TestClient>, ids: List<Text> }

fn bill_of(charges: Charges) -> Bill {
  Bill {
    period: february(charges.span.first, charges.span.last),
    fixed: Money.units(charges.fixed),
    usage: Money.units(charges.usage),
  }
}

fn LiveHouse.bill_of(self, charges: Charges, payer: Who?) -> Bill {
  Bill { ..bill_of(charges), payer_id: payer.map(who => copy @ids[Int(who)]) }
}

fn details_of(who: Who, span: Span) -> Details {
  Details { name: who.label, stay: Stay { first: day(2, span.first), last: day(2, span.last) } }
}

// Sends the action with up-to-date arguments, and returns the id of what it's about.
fn LiveHouse.send(edit self, organizer: Who, actor: Who, action: Action, id: Str) -> Text {
  (insider, client) = (@clients[Int(organizer)], @clients[Int(actor)])
  people = insider.send(Server.housemates.list(@id))
  statement = some(insider.send(Server.statements.one(@id, id))) catch _ { none }
  stage = statement?.stage
  review = if stage is some(:open(it)) { it } else { Review { bill: february_bill, amounts: [] } }
  match action {
    :set_away(span, is_away) =>
      client.send(Server.nights.set_away(@id, is_away, february(span.first, span.last)))
    :set_guests(span, count) =>
      client.send(Server.nights.set_guests(@id, count, february(span.first, span.last)))
    :set_stay(who, span) => {
      moved = details_of(who, span)
      was = people.first_where(it => it.id == @ids[Int(who)])?.details else moved
      _ = client.send(Server.housemates.update(@id, @ids[Int(who)], Edit.of(was, moved)))
    }
    :remove(who) => {
      seen = people.first_where(it => it.id == @ids[Int(who)])
        else housemates.Person { ..people[0], id: @ids[Int(who)] }
      client.send(Server.housemates.remove(@id, Seen.of(seen)))
    }
    :invite_back(who, span) => {
      code = invite(client, @id, details_of(who, span))
      _ = @clients[Int(who)].send(Server.invitations.accept(code))
      @ids[Int(who)] = person(client, @id, who.label).id
    }
    :add_back(who, span) =>
      @ids[Int(who)] = client.send(Server.housemates.add(@id, details_of(who, span)))
    :take_link(who) => {
      code = people.first_where(it => it.id == @ids[Int(who)])?.invitation else "no-such-code"
      _ = @clients[Int(who)].send(Server.invitations.accept(code))
    }
    :hand_over(who) => client.send(Server.houses.hand_over(@id, @ids[Int(who)]))
    :add(charges, payer) => return client.send(Server.bills.add(@id, @bill_of(charges, payer)))
    :correct(charges, payer) =>
      _ = client.send(Server.bills.update(@id, id, Edit.of(review.bill, @bill_of(charges, payer))))
    :delete => client.send(Server.bills.delete(@id, id, Seen.of(review.bill)))
    :close => client.send(Server.bills.close(@id, id, Seen.of(review)))
    :set_paid(who, is_paid) => {
      share_id = (statement?.shares else []).first_where(it => it.name == who.label)?.id
      client.send(Server.payments.set_paid(@id, id, share_id else @ids[Int(who)], is_paid))
    }
    :pay(who, cents) | :receive(who, cents) => {
      side: Side = if action is :pay(_, _) { :sender } else { :receiver }
      return client.send(Server.transfers.record(@id, @ids[Int(who)], side, Money.units(cents), ""))
    }
    :cancel => client.send(Server.transfers.cancel(@id, id))
    :undo => client.send(Server.transfers.undo(@id, id))
    :settle(who) => {
      // Several cards can have one name, and only the right one's terms may work.
      for card in client.send(Server.balances.cards(@id)) {
        settling = Server.transfers.settle(@id, @ids[Int(who)], Seen.of(card.terms))
        if client.post_call(settling).status() == 200 {
          return client.send(Server.history.page(@id, none)).entries[0].id
        }
      }

      return client.send(Server.transfers.settle(@id, @ids[Int(who)], Seen.of(Terms {
        cents: 0,
        lines: "",
      })))
    }
  }

  id
}

fn LiveHouse.expect_bills(self, plain: PlainHouse, viewer: Who) {
  (client, visible) = (@clients[Int(viewer)], plain.bills_seen_by(viewer))
  listed = client.send(Server.statements.list(@id)).sorted_by(it => it.id)
  expect listed.map(it => it.payer_name)
    == visible.map(it => (it.closed_payer else it.payer).map(who => Text(who.label)))
  expect listed.map(it => (it.id, Bill { ..it.bill, payer_id: none }, it.is_closed))
    == visible.map(it => (it.id, bill_of(it.charges), it.closed_payer is not none))
  for i, bill in visible {
    shares = plain.shares(bill)
    expect listed[i].my_share == shares.first_where(it => it.belongs_to(viewer))?.cents
    statement = client.send(Server.statements.one(@id, bill.id))
    expect plain.comparison(viewer, bill.charges)
      == statement.comparison.map(it => PlainComparison {
        id: it.earlier_id,
        total: it.earlier_total,
        daily: (it.earlier_daily, it.daily),
        percent: it.percent,
        warns: it.is_far_off,
      })

    shown = statement.shares
    expect shown.map(
      it => "{it.name} {it.lived} {it.at_home + it.guest_nights} {it.charge.total()}"
    ) == shares.map(it => "{it.who.label} {it.lived} {it.slept} {it.cents}")
    expect shown.map(it => (it.payment != :not_due, it.payment == :paid)) == shares.map(
      it => (
        bill.is_due(it.who),
        bill.paid.has(it.who) or plain.settled.has("{bill.id} {it.who.label}"),
      )
    )
    expect shown.map(it => it.is_waiting) == shares.map(it => it.is_waiting)
    if not plain.has_joined(viewer) {
      expect shown.map(it => it.calendar.lived())
        == shares.map(it => if it.belongs_to(viewer) { it.lived } else { 0 })
    }
  }

  for bill in plain.bills.filter(other => not visible.any(it => it.id == other.id)) {
    expect client.post_call(Server.statements.one(@id, bill.id)).status() == 404
  }
}

fn name_of(line: Line) -> Text {
  match line.debt.source {
    :share(bill_id, _) => "{bill_id} {line.debt.debtor.name}"
    :payment(id) => id
  }
}

fn LiveHouse.expect_cards(self, plain: PlainHouse, viewer: Who) {
  shown = @clients[Int(viewer)].send(Server.balances.cards(@id)).map(card => {
    (card.other.name, card.cents, card.lines.map(it => (name_of(it), it.cents())))
  })

  expected = plain.cards_of(viewer).map((other, lines) => {
    (Text(other.who.label), lines.sum(it => it.cents), lines.map(it => (it.name, it.cents)))
  })

  expect shown == expected
}

fn LiveHouse.expect_history(self, plain: PlainHouse, viewer: Who) {
  expected = plain.history_of(viewer)
  var shown = List<history.Entry>(), before: Text? = none
  loop {
    page = @clients[Int(viewer)].send(Server.history.page(@id, before))
    shown.extend(page.entries)
    before = page.next else break
  }

  expect shown.size == expected.size
  for i, entry in shown {
    it = expected[i]
    expect it.is_mark == (entry.covered is :mark(_))
    expect it.id == if entry.covered is :mark(share) { name_of(share) } else { entry.id }
    expect (entry.sender, entry.receiver, entry.cents)
      == (it.sender.who.label, it.receiver.who.label, it.cents)
    expect entry.recorded.name == it.recorder.label and entry.reversed?.name == it.reverser?.label
    expect it.covered
      == if entry.covered is :settlement(lines) { some(lines.map(name_of)) } else { none }
  }
}

fn LiveHouse.expect_nights(self, plain: PlainHouse, viewer: Who) {
  month = @clients[Int(viewer)].send(Server.nights.in_month(@id, day(2, 1).year_month()))
  for who in Who.all {
    shown = month.people.first_where(it => it.name == who.label)
    for night in 1..=28 {
      is_visible =
        plain.lives(who, night) and (viewer == plain.organizer or plain.lives(viewer, night))
      sleepers = if shown is some(it) { it.calendar.nights[night - 1]?.sleepers() } else { none }
      expect sleepers == if is_visible { some(plain.sleepers(who, night)) } else { none }
    }
  }
}

fn LiveHouse.expect_view(self, plain: PlainHouse, viewer: Who) {
  (client, is_listed) = (@clients[Int(viewer)], plain.is_listed_for(viewer))
  expect client.send(Server.houses.mine()).map(it => (it.id, it.is_removed))
    == if is_listed { [(@id, not plain.has_joined(viewer))] } else { [] }
  if is_listed {
    @expect_bills(plain, viewer)
    @expect_cards(plain, viewer)
    @expect_history(plain, viewer)
  } else {
    expect client.post_call(Server.houses.one(@id)).status() == 404
    expect client.post_call(Server.statements.list(@id)).status() == 404
  }

  if plain.has_joined(viewer) {
    @expect_nights(plain, viewer)
    expect client.send(Server.transfers.removed_partners(@id)).map(it => it.name).sorted()
      == plain.removed_partners(viewer).map(it => Text(it.who.label)).sorted()
  } else {
    refusal = if is_listed { 403 } else { 404 }
    expect client.post_call(Server.housemates.list(@id)).status() == refusal
    expect client.post_call(Server.transfers.removed_partners(@id)).status() == refusal
    expect client.post_call(Server.nights.in_month(@id, day(2, 1).year_month())).status() == refusal
  }
}

test "the server agrees with a plain house after any steps" (
  stays: [Span; 3],
  charges: Charges,
  payer: Who?,
  steps: [Step; 24],
  takes_link: Bool,
) with scenarios {
  set_time_limit(5m)
  opening = Who.all.map(who => Action.set_stay(who, stays[Int(who)]))
    + [:add(charges, payer), :close, :add(charges, none)]

  // Few runs would by chance have each person removed, try to settle up, be paid with no card,
  // and come back.
  ending = Who.all.flat_map(who => {
    next = Who.all[(Int(who) + 1) % 3]
    by_organizer([:hand_over(next), :pay(who, 7), :remove(who)])
      + [(who, Action.receive(next, 3)), (next, Action.settle(who)), (who, Action.undo)].map(
        ((actor, action)) => Step { actor, action, pick: none }
      )
      + [who, next].map(debtor => Step { actor: who, action: :set_paid(debtor, true) })
      + by_organizer([:settle(who), :pay(who, 2), :invite_back(who, stays[Int(who)])])
  })

  // Nor would they close a bill while a place is waiting, and then have that taken or replaced.
  waiting = by_organizer([:remove(:bo), :add_back(:bo, charges.span), :add(charges, none)])
    + [Step { actor: none, action: :close, pick: none }]
    + by_organizer([:settle(:bo), :pay(:bo, 5)])
    + by_organizer(
      if takes_link { [:take_link(:bo)] } else { [:remove(:bo), :invite_back(:bo, charges.span)] }
    )
  play(() => {
    elm = elm_street()
    ids = Who.all.map(who => person(elm.ann, elm.id, who.label).id)
    var house = LiveHouse { id: elm.id, clients: [elm.ann, elm.bo, elm.cy], ids }
    var plain = PlainHouse {}
    for done, step in by_organizer(opening) + steps.list() + ending + waiting {
      actor = step.actor else plain.organizer
      choices = if step.action is :cancel | :undo {
        plain.transfers.filter(it => not it.is_mark).map(it => it.id)
      } else {
        plain.bills.map(it => it.id)
      }

      picked = step.pick.map(it => it % max(choices.size, 1)) else choices.size - 1
      id = copy choices.get(picked) else "no-such-id"
      acted_on = some(house.send(plain.organizer, actor, step.action, id)) catch refusal {
        expect refusal.kind is :forbidden | :not_found | :invalid
        none
      }

      next = plain.after(actor, step.action, acted_on else id)
      expect (acted_on is none) == (next is none)
      plain = next else plain

      // The two only have the same stays once the opening has set them.
      if done < 2 { continue }
      for viewer in Who.all { house.expect_view(plain, viewer) }
    }
  })
}
