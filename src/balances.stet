// What each two people owe each other, all told.
import codec
import sha256
import server/backend { User }
import ../share/lines { Line, LineKey, Party }
import ./access { BillViewer }
import ./rows { Holder }
import ./state { State }

// What someone agrees to by settling up. A card can have more lines than a request has room for, so
// `lines` is a hash of which they are.
pub data Terms { cents: Int, lines: Text }

// `cents` is what the other person owes the user, which is negative if it's the user who owes.
pub data Card { me: Party, other: Party, cents: Int, lines: List<Line>, terms: Terms }

export query cards(user: User, db: State, house_id: Text) -> List<Card> {
  viewer = access.bill_viewer_for(db, user, house_id)
  by_person(db, house_id, standing_lines(db, viewer))
    .values()
    .map(lines => card_of(db, viewer, lines))
}

// The viewer's card with whoever holds or held this place, if they have one.
pub fn card_with(db: State, viewer: BillViewer, other_id: Str) -> Card? {
  groups = by_person(db, viewer.house_id, standing_lines(db, viewer))
  card_of(db, viewer, try groups.get(db.holder_of(viewer.house_id, other_id)))
}

fn standing_lines(db: State, viewer: BillViewer) -> List<Line> {
  Set.of(access.own_sources(db, viewer))
    .keys()
    .filter_map(source => standing_line(db, viewer, source))
}

fn standing_line(db: State, viewer: BillViewer, source: LineKey) -> Line? {
  if access.is_cleared(db, viewer, source) { return none }
  line = try access.line(db, viewer, source)
  if is_due(db, viewer.house_id, line.debt.debtor.id, line.debt.creditor.id, line.debt.cents) {
    line
  } else {
    none
  }
}

// Nobody owes themselves anything, even if they've held two places.
pub fn is_due(db: State, house_id: Str, debtor_id: Str, creditor_id: Str, cents: Int) -> Bool {
  cents > 0 and db.holder_of(house_id, debtor_id) != db.holder_of(house_id, creditor_id)
}

fn by_person(db: State, house_id: Str, lines: [Line]) -> Map<Holder, List<Line>> {
  var groups = Map<Holder, List<Line>>()
  for line in lines {
    groups.get_or_insert(db.holder_of(house_id, line.other().id), []).push(line)
  }

  groups
}

fn card_of(db: State, viewer: BillViewer, lines: [Line]) -> Card {
  last = lines.last() else panic("a card has a line")
  cents = lines.sum(line => line.cents())
  Card {
    me: access.present_party(db, viewer, last.me()),
    other: access.present_party(db, viewer, last.other()),
    cents,
    lines,
    terms: Terms { cents, lines: hash_of(lines) },
  }
}

fn hash_of(lines: [Line]) -> Text {
  names = lines.map(line => match line.debt.source {
    :share(bill_id, debtor_id) => "{bill_id}/{debtor_id}"
    :payment(id) => copy id
  })

  codec.hex(sha256.sha256(names.join(" ")))
}
