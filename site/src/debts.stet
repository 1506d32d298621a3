// What the reader owes and is owed.
import widgets/toasts
import ../../src/houses { MyHouse }
import ../../src/payments { Debt }
import ../../src/statements { ListedBill }
import ./words { money }

pub view Totals(house: MyHouse, bills: List<ListedBill>, debts: List<Debt>) {
  live owing = debts.filter(debt => debt.is_owed_by_me).sum(debt => debt.cents)
  live owed = debts.filter(debt => not debt.is_owed_by_me).sum(debt => debt.cents)
  live coming = bills.filter(bill => not bill.is_closed).sum(bill => bill.my_share else 0)

  <dl class="stats totals">
    if @owing > 0 or not house.is_organizer {
      <div><dt>"You owe"</dt><dd>{money(@owing, house.currency)}</dd></div>
    }
    if @owed > 0 or house.is_organizer {
      <div><dt>"Owed to you"</dt><dd>{money(@owed, house.currency)}</dd></div>
    }
    if not house.is_removed {
      <div><dt>"Your share of open bills"</dt><dd>{money(@coming, house.currency)}</dd></div>
    }
  </dl>
}

// There's a card for each person to settle up with.
pub view Debts(house: MyHouse, debts: List<Debt>) {
  live pairs = Set.of(debts.map(debt => (debt.debtor_id, debt.payee_id)))

  <div class="debts">
    for pair in @pairs key pair {
      <DebtCard
        house={house}
        debts={debts.filter(debt => (debt.debtor_id, debt.payee_id) == pair)}
      />
    }
  </div>
}

view DebtCard(house: MyHouse, debts: List<Debt>) {
  live total = money(debts.sum(debt => debt.cents), house.currency)

  first = debts.first() else return

  <div class="card">
    <h3>
      if first.is_owed_by_me {
        "You owe {first.payee_name} {@total}"
      } else {
        "{first.debtor_name} owes you {@total}"
      }
    </h3>
    <ul class="list">
      for debt in debts key debt.bill_id { <DebtRow house={house} debt={debt}/> }
    </ul>
  </div>
}

view DebtRow(house: MyHouse, debt: Debt) {
  live utility = debt.bill.utility.label
  live period = words.period(debt.bill.period)

  <li>
    <div>"{@utility}, {money(debt.cents, house.currency)}"<small>{@period}</small></div>
    if debt.may_mark_paid {
      <button
        class="small"
        aria-label="Mark paid: {debt.debtor_name}, {@utility}, {@period}"
        on.click={mark_paid(house.id, debt)}
      >
        "Mark paid"
      </button>
    }
  </li>
}

// This isn't in the row's view, since the row goes while Undo is still on offer.
action mark_paid(house_id: Text, debt: Debt) {
  overlap if running

  await Server.payments.set_paid(house_id, debt.bill_id, debt.debtor_id, true)
  if await toasts.show_with_button("Marked as paid.", "Undo") {
    await Server.payments.set_paid(house_id, debt.bill_id, debt.debtor_id, false)
  }
}
