// What each two people owe each other, all told.
import codec
import sha256
import server/backend { User }
import ../share/lines { Line, LineKey, Party }
import ./access { ViewerOrRemoved }
import ./ledger
import ./rows { Holder }
import ./state { State }

// What someone agrees to by settling up. A card can have more lines than a request has room for, so
// `lines` is a hash of which they are.
pub data Terms { cents: Int, lines: Text }

// `cents` is what the other person owes the user, which is negative if it's the user who owes.
pub data Card { me: Party, other: Party, cents: Int, lines: List<Line>, terms: Terms }

// Whether it has every line that stands between the two, and their balance.
pub spec fn is_true_card(
  db: State,
  house_id: Str,
  account: Str,
  other: Holder,
  card: Card,
) -> Bool {
  opaque

  ledger.holder(db, house_id, card.me.id) == :account(account)
    and ledger.holder(db, house_id, card.other.id) == other
    and not card.lines.is_empty()
    and ledger.are_all_lines(db, house_id, account, other, card.lines)
    and card.cents == ledger.balance(card.lines)
    and card.terms == Terms { cents: card.cents, lines: hash_of(card.lines) }
}

// Whether there's one true card for each person with whom a line stands, and no other.
pub spec fn are_true_cards(db: State, house_id: Str, account: Str, shown: [Card]) -> Bool {
  shown.all_distinct(card => ledger.holder(db, house_id, card.other.id))
    and shown.all(
      card => is_true_card(db, house_id, account, ledger.holder(db, house_id, card.other.id), card)
    )
    and every source: LineKey {
      every other: Holder {
        if ledger.stands_between(db, house_id, source, :account(account), other) {
          shown.any(card => ledger.holder(db, house_id, card.other.id) == other)
        }
      }
    }
}

export query cards(user: User, db: State, house_id: Text) -> List<Card> {
  claim succeeds == ledger.may_see_house(db, house_id, user.id)
  claim if succeeds { are_true_cards(db, house_id, user.id, result) }

  viewer = access.viewer_or_removed_for(db, user, house_id)
  groups = by_person(db, viewer)
  shown = groups.map((other, lines) => card_of(db, viewer, other, lines))
  prove shown.map(card => ledger.holder(db, house_id, card.other.id)) == groups.keys()
  shown
}

// The viewer's card with whoever holds or held this place, if they have one.
pub fn card_with(db: State, viewer: ViewerOrRemoved, other_id: Str) -> Card? {
  proved require viewer.is_as_saved(db)
  claim if result is some(card) {
    is_true_card(
      db,
      viewer.house_id,
      viewer.account,
      ledger.holder(db, viewer.house_id, other_id),
      card,
    )
  }

  other = db.holder_of(viewer.house_id, other_id)
  card_of(db, viewer, other, try by_person(db, viewer).get(other))
}

fn by_person(db: State, viewer: ViewerOrRemoved) -> Map<Holder, List<Line>> {
  proved require viewer.is_as_saved(db)
  claim every other, lines in result {
    not lines.is_empty() and ledger.are_all_lines(db, viewer.house_id, viewer.account, other, lines)
  }

  claim every source: LineKey {
    every other: Holder {
      if ledger.stands_between(db, viewer.house_id, source, :account(viewer.account), other) {
        result.has(other)
      }
    }
  }

  standing = standing_lines(db, viewer)
  groups = grouped(db, viewer.house_id, standing)
  prove every other, lines in groups {
    ledger.are_all_lines(db, viewer.house_id, viewer.account, other, lines)
  } by {
    group_is_whole(db, viewer, standing, other, lines)
  }

  groups
}

proof fn group_is_whole(
  db: State,
  viewer: ViewerOrRemoved,
  standing: [Line],
  other: Holder,
  lines: [Line],
) {
  require are_all_that_stand(db, viewer, standing)
  require lines
    == standing.filter(line => ledger.holder(db, viewer.house_id, line.other().id) == other)
  claim ledger.are_all_lines(db, viewer.house_id, viewer.account, other, lines)
}

spec fn are_all_that_stand(db: State, viewer: ViewerOrRemoved, lines: [Line]) -> Bool {
  lines.all_distinct(line => line.debt.source)
    and lines.all(line => stands(db, viewer, line))
    and every source: LineKey {
      every other: Holder {
        if ledger.stands_between(db, viewer.house_id, source, :account(viewer.account), other) {
          lines.any(line => line.debt.source == source)
        }
      }
    }
}

fn standing_lines(db: State, viewer: ViewerOrRemoved) -> List<Line> {
  proved require viewer.is_as_saved(db)
  claim are_all_that_stand(db, viewer, result)

  sources = Set.of(access.own_sources(db, viewer)).keys()
  lines = sources.filter_map(source => standing_line(db, viewer, source))
  prove lines.map(line => line.debt.source)
    == sources.filter(source => standing_line(db, viewer, source) is not none)
  prove lines.all_distinct(line => line.debt.source)
  lines
}

spec fn stands(db: State, viewer: ViewerOrRemoved, line: Line) -> Bool {
  opaque

  ledger.is_own_line(db, viewer.house_id, viewer.account, line) and every other: Holder {
    ledger.stands_between(db, viewer.house_id, line.debt.source, :account(viewer.account), other)
      == (other == ledger.holder(db, viewer.house_id, line.other().id))
  }
}

fn standing_line(db: State, viewer: ViewerOrRemoved, source: LineKey) -> Line? {
  proved require viewer.is_as_saved(db)
  claim match result {
    some(line) => line.debt.source == source and stands(db, viewer, line)
    none => every other: Holder {
      not ledger.stands_between(db, viewer.house_id, source, :account(viewer.account), other)
    }
  }

  if access.is_cleared(db, viewer, source) { return none }
  line = try access.line(db, viewer, source)
  if is_due(db, viewer.house_id, line.debt.debtor.id, line.debt.creditor.id, line.debt.cents) {
    line
  } else {
    none
  }
}

// Nobody owes themselves anything, even if they've held two places.
pub fn is_due(db: State, house_id: Str, debtor_id: Str, creditor_id: Str, cents: Int) -> Bool {
  cents > 0 and db.holder_of(house_id, debtor_id) != db.holder_of(house_id, creditor_id)
}

fn grouped(db: State, house_id: Str, lines: [Line]) -> Map<Holder, List<Line>> {
  claim every line in lines { result.has(ledger.holder(db, house_id, line.other().id)) }
  claim every other, group in result {
    not group.is_empty()
      and group == lines.filter(line => ledger.holder(db, house_id, line.other().id) == other)
  }

  var groups = Map<Holder, List<Line>>()
  for line in lines {
    groups.get_or_insert(db.holder_of(house_id, line.other().id), []).push(line)
  }

  groups
}

fn card_of(db: State, viewer: ViewerOrRemoved, other: Holder, lines: [Line]) -> Card {
  proved require ledger.are_all_lines(db, viewer.house_id, viewer.account, other, lines)
  claim is_true_card(db, viewer.house_id, viewer.account, other, result)
  claim ledger.holder(db, viewer.house_id, result.other.id) == other

  last = lines.last() else panic("a card has a line")
  cents = lines.sum(line => line.cents())
  Card {
    me: access.present_party(db, viewer, last.me()),
    other: access.present_party(db, viewer, last.other()),
    cents,
    lines,
    terms: Terms { cents, lines: hash_of(lines) },
  }
}

fn hash_of(lines: [Line]) -> Text {
  names = lines.map(line => match line.debt.source {
    :share(bill_id, debtor_id) => "{bill_id}/{debtor_id}"
    :payment(id) => copy id
  })

  codec.hex(sha256.sha256(names.join(" ")))
}
