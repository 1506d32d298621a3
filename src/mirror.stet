// The proof that two people's cards agree. Nothing calls this code.
import ../share/lines { Line }
import ./balances { Card }
import ./ledger
import ./state { State }

// Whoever is on my cards has me on theirs, with the opposite balance.
pub proof fn balances_mirror(
  db: State,
  house_id: Str,
  me: Str,
  mine: [Card],
  you: Str,
  yours: [Card],
  at: Int,
) {
  require balances.are_true_cards(db, house_id, me, mine)
  require balances.are_true_cards(db, house_id, you, yours)
  require 0 <= at < mine.size and ledger.holder(db, house_id, mine[at].other.id) == :account(you)
  claim any card in yours {
    ledger.holder(db, house_id, card.other.id) == :account(me) and card.cents == -mine[at].cents
  }

  prove ledger.stands_between(
    db,
    house_id,
    mine[at].lines[0].debt.source,
    :account(you),
    :account(me),
  )

  theirs =
    yours.first_where(card => ledger.holder(db, house_id, card.other.id) == :account(me)) else never
  lines_mirror(db, house_id, me, mine[at].lines, you, theirs.lines)
}

proof fn lines_mirror(db: State, house_id: Str, me: Str, mine: [Line], you: Str, yours: [Line]) {
  require ledger.are_all_lines(db, house_id, me, :account(you), mine)
  require ledger.are_all_lines(db, house_id, you, :account(me), yours)
  claim ledger.balance(mine) == -ledger.balance(yours)

  prove every line in mine { yours.any(other => are_opposite(line, other)) }
  prove every other in yours { mine.any(line => are_opposite(line, other)) }

  opposites_cancel(mine, yours)
}

spec fn are_opposite(line: Line, other: Line) -> Bool {
  line.debt.source == other.debt.source
    and line.debt.cents == other.debt.cents
    and line.is_owed_by_me != other.is_owed_by_me
}

proof fn opposites_cancel(mine: [Line], yours: [Line]) {
  require mine.all_distinct(line => line.debt.source)
    and yours.all_distinct(line => line.debt.source)
  require every line in mine { yours.any(other => are_opposite(line, other)) }
  require every other in yours { mine.any(line => are_opposite(line, other)) }
  claim ledger.balance(mine) == -ledger.balance(yours)

  last = mine.last() else return
  at = yours.find_where(other => are_opposite(last, other)) else never
  opposites_cancel(mine[..mine.size - 1], yours.without(at))
}
