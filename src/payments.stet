// Who has paid their share of a closed bill. The money itself moves outside this app.
import calls
import server/backend { Tx, User }
import ../share/bill { Bill }
import ../share/split { Share }
import ./access { BillViewer, DividedBill }
import ./ledger
import ./state { State }

// Nothing is due on an open bill, on a share of nothing, or from the payee themselves.
pub type Payment = not_due | unpaid | paid

// Either the user owes it, or it's owed to them.
pub data Debt {
  bill_id: Text,
  bill: Bill,
  debtor_id: Text,
  debtor_name: Text,
  payee_id: Text,
  payee_name: Text,
  cents: Int,
  is_owed_by_me: Bool,
  may_mark_paid: Bool,
}

pub fn status(db: State, viewer: BillViewer, divided: DividedBill, share: Share) -> Payment {
  payee = divided.payee else return :not_due
  if payee.id == share.sharer.id or share.charge.total() == 0 { return :not_due }
  if db.paid_shares.has((viewer.house_id, divided.id, share.sharer.id)) { :paid } else { :unpaid }
}

// The unpaid shares that the user owes or is owed.
export query outstanding(user: User, db: State, house_id: Text) -> List<Debt> {
  // Each debt is a saved share that's unpaid, and is the user's own business.
  claim if succeeds {
    every debt in result { is_saved(db, house_id, user.id, debt) }
  }

  // No such share is left out.
  claim succeeds == ledger.may_see_house(db, house_id, user.id)
  claim if succeeds {
    every bill_id: Text { has_debts_of(db, house_id, user.id, bill_id, result) }
  }

  viewer = access.bill_viewer_for(db, user, house_id)
  visible = access.divided_bills(db, viewer)
  debts = visible.flat_map(divided => debts_on(db, viewer, divided))
  prove every divided in visible {
    has_debts_of(db, house_id, viewer.account, divided.id, debts)
  }

  prove every id: Text {
    ledger.may_see_bill(db, house_id, viewer.account, id)
      or has_debts_of(db, house_id, viewer.account, id, debts)
  }

  debts
}

fn debts_on(db: State, viewer: BillViewer, divided: DividedBill) -> List<Debt> {
  claim if viewer.is_as_saved(db) and divided.is_as_saved(db, viewer.house_id) {
    result.all(debt => is_saved(db, viewer.house_id, viewer.account, debt))
      and has_debts_of(db, viewer.house_id, viewer.account, divided.id, result)
  }

  payee = divided.payee else return []
  unpaid = divided.shares.filter(share => {
    access.is_party(db, viewer, divided, share.sharer.id)
      and status(db, viewer, divided, share) == :unpaid
  })

  unpaid.map(share => Debt {
    bill_id: divided.id,
    bill: divided.bill,
    debtor_id: share.sharer.id,
    debtor_name: share.sharer.name,
    payee_id: payee.id,
    payee_name: payee.name,
    cents: share.charge.total(),
    is_owed_by_me: viewer.has_held(db, share.sharer.id),
    may_mark_paid: access.may_mark_paid(db, viewer, divided, share.sharer.id),
  })
}

spec fn is_saved(db: State, house_id: Str, account: Str, debt: Debt) -> Bool {
  closed = ledger.closed_bill(db, house_id, debt.bill_id) else return false
  debt.is_owed_by_me == ledger.is_own_place(db, house_id, account, debt.debtor_id)
    and (debt.is_owed_by_me or ledger.is_own_place(db, house_id, account, debt.payee_id))
    and debt.bill == closed.bill
    and debt.payee_id == closed.payee.id
    and debt.payee_name == closed.payee.name
    and any share in closed.shares {
      debt.debtor_id == share.sharer.id
        and debt.debtor_name == share.sharer.name
        and debt.cents == share.charge.total()
        and ledger.is_unpaid(db, house_id, debt.bill_id, closed.payee.id, share)
    }
}

spec fn has_debts_of(db: State, house_id: Str, account: Str, bill_id: Str, debts: [Debt]) -> Bool {
  opaque

  closed = ledger.closed_bill(db, house_id, bill_id) else return true
  every share in closed.shares {
    if (ledger.is_own_place(db, house_id, account, share.sharer.id)
          or ledger.is_own_place(db, house_id, account, closed.payee.id))
        and ledger.is_unpaid(db, house_id, bill_id, closed.payee.id, share) {
      any debt in debts {
        debt.bill_id == bill_id and debt.debtor_id == share.sharer.id
      }
    }
  }
}

export mutation set_paid(
  user: User,
  edit db: State,
  edit tx: Tx,
  house_id: Text,
  bill_id: Text,
  debtor_id: Text,
  is_paid: Bool,
) {
  // It records what was said about that share, and leaves every other alone.
  claim if succeeds {
    (db.paid_shares.row((house_id, bill_id, debtor_id)) is not none) == is_paid
  }

  claim db.paid_shares.differs_only_at((old db).paid_shares, (house_id, bill_id, debtor_id))

  viewer = access.bill_viewer_for(db, user, house_id)
  divided = access.divided_bill(db, viewer, bill_id)
  share = divided.share_of(debtor_id) else fail calls.not_found("They have no share of that bill.")
  if status(db, viewer, divided, share) == :not_due { fail calls.invalid("That share isn't due.") }
  if not access.is_party(db, viewer, divided, debtor_id) {
    fail calls.forbidden("Only the person who owes a share, or is owed it, can say if it's paid.")
  }

  if not access.may_mark_paid(db, viewer, divided, debtor_id) {
    fail calls.forbidden("You've been removed, so ask the person you owe to mark it.")
  }

  key: (Text, Text, Text) = (house_id, bill_id, debtor_id)
  if is_paid { db.paid_shares.put(key, tx.now) } else { db.paid_shares.remove(key) }
}
