// What the reader owes and is owed.
import calls { Seen }
import widgets/dialog
import widgets/toasts
import ../../share/lines { Line }
import ../../src/balances { Card }
import ../../src/houses { MyHouse }
import ../../src/payments
import ../../src/statements { ListedBill }
import ../../src/transfers
import ./line_list { LineList }
import ./marking { mark_paid }
import ./payment_form { PaymentDialog }
import ./words { money }

pub view Totals(house: MyHouse, bills: List<ListedBill>, cards: List<Card>) {
  live owing = -cards.filter(card => card.cents < 0).sum(card => card.cents)
  live owed = cards.filter(card => card.cents > 0).sum(card => card.cents)
  live coming = bills.filter(bill => not bill.is_closed).sum(bill => bill.my_share else 0)

  <dl class="stats totals">
    if @owing > 0 or not house.is_organizer {
      <div><dt>"You owe"</dt><dd>{money(@owing, house.currency)}</dd></div>
    }
    if @owed > 0 or house.is_organizer {
      <div><dt>"Owed to you"</dt><dd>{money(@owed, house.currency)}</dd></div>
    }
    if not house.is_removed {
      <div><dt>"Your share of open bills"</dt><dd>{money(@coming, house.currency)}</dd></div>
    }
  </dl>
}

// There's a card for each person to settle up with.
pub view Cards(house: MyHouse, cards: List<Card>) {
  <div class="debts">
    for card in cards key card.other.id { <BalanceCard house={house} card={card}/> }
  </div>
}

view BalanceCard(house: MyHouse, card: Card) {
  live amount = money(card.cents.abs(), house.currency)
  var is_paying = false

  <div class="card stack">
    <h3>
      if card.cents < 0 {
        "You owe {card.other.name} {@amount}"
      } else if card.cents > 0 {
        "{card.other.name} owes you {@amount}"
      } else {
        "You and {card.other.name} are even"
      }
    </h3>
    <LineList
      lines={card.lines}
      other={card.other.name}
      is_owed_by_me={card.cents < 0}
      currency={house.currency}
    >
      view button(line) {
        if line.may_clear { <ClearButton house={house} line={line}/> }
      }
    </LineList>
    <div class="row">
      if not house.is_removed {
        <button
          class="small primary"
          aria-label="Settle up with {card.other.name}"
          on.click={settle_up(house, card)}
        >
          "Settle up"
        </button>
      }
      <button
        class="small"
        aria-label="Record a payment with {card.other.name}"
        on.click={@is_paying = true}
      >
        "Record a payment"
      </button>
    </div>
    if @is_paying {
      <PaymentDialog
        house={house}
        others={[card.other]}
        is_to_me={card.cents > 0}
        on.close={@is_paying = false}
      />
    }
  </div>
}

view ClearButton(house: MyHouse, line: Line) {
  if line.debt.source is :share(bill_id, debtor_id)
      and line.debt.reason is :share(utility, period) {
    <button
      class="small"
      aria-label="Mark paid: {line.debt.debtor.name}, {utility.label}, {words.period(period)}"
      on.click={
        if await mark_paid(house, bill_id, debtor_id) { offer_undo(house.id, bill_id, debtor_id) }
      }
    >
      "Mark paid"
    </button>
  } else if line.debt.source is :payment(id) {
    <CancelButton
      house={house}
      id={id}
      sender={line.debt.creditor.name}
      receiver={line.debt.debtor.name}
      cents={line.debt.cents}
    />
  }
}

pub view CancelButton(house: MyHouse, id: Text, sender: Text, receiver: Text, cents: Int) {
  live payment = "{money(cents, house.currency)} from {sender} to {receiver}"

  fn cancel() {
    detail = "The {@payment} will stop counting toward your balance, and stay in your history."
    if await dialog.confirm(
      "Cancel this payment?",
      detail,
      accept: "Cancel it",
      decline: "Keep it",
      is_destructive: true,
    ) {
      await Server.transfers.cancel(house.id, id)
    }
  }

  <button class="small" aria-label="Cancel {@payment}" on.click={await cancel()}>"Cancel"</button>
}

// This isn't in the row's view, since the row goes while Undo is still on offer.
action offer_undo(house_id: Text, bill_id: Text, debtor_id: Text) {
  overlap if running

  if await toasts.show_with_button("Marked as paid.", "Undo") {
    await Server.payments.set_paid(house_id, bill_id, debtor_id, false)
  }
}

// This keeps the card as it was when the question was put, so that's all that can be settled.
action settle_up(house: MyHouse, card: Card) {
  overlap if running

  (name, amount) = (card.other.name, money(card.cents.abs(), house.currency))
  who_pays = if card.cents < 0 {
    "You pay {name} {amount}."
  } else if card.cents > 0 {
    "{name} pays you {amount}."
  } else {
    "You're even, so there's nothing to pay."
  }

  detail = "{who_pays} That settles {card.lines.size.with_noun("line", "lines")}, and either of you can undo it from your history."
  if await dialog.confirm("Settle up with {name}?", detail, accept: "Settle up") {
    // allow(unchecked-edit): No refresh reaches this copy, which is the one that the question gave.
    _ = await Server.transfers.settle(house.id, card.other.id, Seen.of(card.terms))
    toasts.show("You've settled up with {name}.", kind: :success)
  }
}
