// What one person owes another, line by line.
import ./bill { Utility }
import ./dates { Period }

// A place in a house, with the name that it had at the time.
pub data Party { id: Text, name: Text }

pub type LineKey = share(bill_id: Text, debtor_id: Text) | payment(id: Text)

pub type Reason = share(utility: Utility, period: Period) | payment(note: Text, at: Moment)

// This is the same for both of them, and never changes. A payment counts as owed by whoever got it.
pub data Debt { source: LineKey, reason: Reason, debtor: Party, creditor: Party, cents: Int }

// A debt as one of the two sees it. `may_clear` says whether they may mark it as paid, or
// cancel it.
pub data Line { debt: Debt, is_owed_by_me: Bool, may_clear: Bool }

// What it adds to the amount that the other person owes the reader.
pub fn Line.cents(self) -> Int {
  if @is_owed_by_me { -@debt.cents } else { @debt.cents }
}

pub fn Line.me(self) -> Party {
  if @is_owed_by_me { @debt.debtor } else { @debt.creditor }
}

pub fn Line.other(self) -> Party {
  if @is_owed_by_me { @debt.creditor } else { @debt.debtor }
}
