// Marking a share as paid. A payment counts by itself, so marking too could count it twice.
import widgets/dialog
import ../../share/lines { LineKey }
import ../../share/money { Currency }
import ../../src/balances { Card }
import ../../src/houses { MyHouse }
import ../../src/payments
import ./words

// Asks first if any payments already count. Returns false if the reader declines.
pub fn mark_paid(house: MyHouse, bill_id: Text, debtor_id: Text) -> Bool {
  var agreed: Text? = none
  loop {
    // The screen may be out of date, and so may a question by the time that it's answered.
    cards = await Server.balances.cards(house.id)
    detail = warning(cards, :share(bill_id, debtor_id), house.currency) else break
    if agreed == detail { break }
    goes_ahead = await dialog.confirm(
      "Mark this share as paid?",
      detail,
      accept: "Mark it paid",
      decline: "Leave it unpaid",
    )
    if not goes_ahead { return false }
    agreed = detail
  }

  await Server.payments.set_paid(house.id, bill_id, debtor_id, true)
  true
}

// It's none unless the share's card has payments from the one who owes it.
fn warning(cards: [Card], source: LineKey, currency: Currency) -> Text? {
  card = try cards.first_where(it => it.lines.any(line => line.debt.source == source))
  share = try card.lines.first_where(line => line.debt.source == source)

  // A payment counts as owed by whoever got it.
  counted = card.lines.filter(
    line => line.debt.source is :payment(_) and line.is_owed_by_me != share.is_owed_by_me
  )
  if counted.is_empty() { return none }

  (name, balance) = (card.other.name, card.cents - share.cents())
  who_paid = if share.is_owed_by_me { "You've paid {name}" } else { "{name} has paid you" }
  outcome = if balance < 0 {
    "you'll owe {name} {words.money(-balance, currency)}"
  } else if balance > 0 {
    "{name} will owe you {words.money(balance, currency)}"
  } else {
    "you and {name} will be even"
  }

  "{who_paid} {words.money(counted.sum(line => line.debt.cents), currency)}, which already counts toward your balance. If you mark this share as paid too, {outcome}."
}
