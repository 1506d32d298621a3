// Someone's own payments and settlements, with those that were canceled or undone, and their shares
// that are marked as paid.
import server/backend { User }
import ../share/lines { Line, LineKey }
import ./access { ViewerOrRemoved }
import ./ledger
import ./rows { Marking, Side, Stamp, Transfer }
import ./state { State }

pub type Covered =
  | payment(note: Text, is_settled: Bool)
  | settlement(lines: List<Line>)
  | mark(share: Line)

// Who did something, and when. It has no name if it's an old mark (rows.Mark).
pub data Act { name: Text?, at: Moment }

// `may_reverse` says whether the user can now cancel it, or undo it.
pub data Entry {
  id: Text,
  sender: Text,
  receiver: Text,
  is_from_me: Bool,
  cents: Int,
  covered: Covered,
  recorded: Act,
  reversed: Act?,
  may_reverse: Bool,
}

// If there are older entries, `next` is the `before` that asks for them.
pub data HistoryPage { entries: List<Entry>, next: Text? }

// A page ends once its entries take this much room, so long settlements make for fewer of them.
const page_room = 25

// The newest entries, or the newest that are older than the one whose id is `before`.
export query page(user: User, db: State, house_id: Text, before: Text?) -> HistoryPage {
  claim succeeds == ledger.may_see_house(db, house_id, user.id)

  // Each entry is one of the user's own, as it was saved.
  claim if succeeds {
    every shown in result.entries { is_true_entry(db, house_id, user.id, shown) }
  }

  // They're newest first, and each is there once.
  claim if succeeds {
    every later, shown in result.entries {
      every earlier in 0..later {
        shown.id <= result.entries[earlier].id
          and item_of(shown) != item_of(result.entries[earlier])
      }
    }
  }

  // No payment, settlement or mark is left out between `before` and `next`.
  claim if succeeds {
    every item: Item {
      if is_own_item(db, house_id, user.id, item)
          and not (before is some(newest) and item.id >= newest)
          and not (result.next is some(oldest) and item.id < oldest) {
        result.entries.any(shown => item_of(shown) == item)
      }
    }
  }

  claim if succeeds and result.next is some(oldest) { result.entries.last()?.id == oldest }

  viewer = access.viewer_or_removed_for(db, user, house_id)
  items = newest_first(own_items(db, viewer), before)
  var entries = List<Entry>(), room = 0
  for done, item in items {
    invariant entries.size == done and every i, shown in entries {
      item_of(shown) == items[i] and is_true_entry(db, house_id, user.id, shown)
    }

    (entry, size) = entry_of(db, viewer, item)
    entries.push(entry)
    room += size

    // An old mark was saved with only its time, and its id is made from that (rows.Mark). So two
    // can have one id, and `next` couldn't point between them.
    if room >= page_room and items.get(done + 1) is some(older) and older.id != item.id {
      return HistoryPage { entries, next: item.id }
    }
  }

  HistoryPage { entries, next: none }
}

// What an entry is about. A transfer is a payment or a settlement.
data Item { id: Text, kind: Kind }

type Kind = transfer | mark(share: LineKey)

spec fn item_of(shown: Entry) -> Item {
  match shown.covered {
    :payment(_, _) | :settlement(_) => Item { id: shown.id, kind: :transfer }
    :mark(share) => Item { id: shown.id, kind: :mark(share.debt.source) }
  }
}

spec fn is_own_item(db: State, house_id: Str, account: Str, item: Item) -> Bool {
  match item.kind {
    :transfer => ledger.is_own_transfer(db, house_id, account, item.id)
    :mark(source) => ledger.marking(db, house_id, source)?.id == item.id
      and ledger.is_party(db, house_id, account, source)
  }
}

fn own_items(db: State, viewer: ViewerOrRemoved) -> List<Item> {
  proved require viewer.is_as_saved(db)
  claim every item in result {
    item.kind is :transfer or is_own_item(db, viewer.house_id, viewer.account, item)
  }

  claim every item: Item {
    if is_own_item(db, viewer.house_id, viewer.account, item) { result.has(item) }
  }

  transfers = access.transfer_ids(db, viewer).map(id => Item { id, kind: :transfer })
  marks = access.mark_ids(db, viewer).map(((id, share)) => Item { id, kind: :mark(share) })
  prove every item: Item {
    if is_own_item(db, viewer.house_id, viewer.account, item) {
      if item.kind is :transfer { transfers.has(item) } else { marks.has(item) }
    }
  }

  transfers + marks
}

fn newest_first(items: [Item], before: Text?) -> List<Item> {
  claim every later, item in result {
    every earlier in 0..later { item.id <= result[earlier].id and item != result[earlier] }
  }

  claim every item in result { items.has(item) }
  claim every item in items { result.has(item) or (before is some(it) and item.id >= it) }

  older = Set.of(items.filter(item => not (before is some(it) and item.id >= it))).keys()
  sorted = older.sorted_by(item => item.id)
  prove sorted.all_distinct(item => item)
  sorted.reversed()
}

spec fn is_true_entry(db: State, house_id: Str, account: Str, shown: Entry) -> Bool {
  opaque

  if shown.covered is :mark(share) { return is_true_mark(db, house_id, account, shown, share) }
  saved = ledger.transfer(db, house_id, shown.id) else return false
  me = if shown.is_from_me { saved.sender } else { saved.receiver }
  ledger.holder(db, house_id, me.id) == :account(account)
    and (shown.sender, shown.receiver, shown.cents)
      == (saved.sender.name, saved.receiver.name, saved.cents)
    and tells_of(saved, saved.recorded, shown.recorded)
    and match (saved.reversed, shown.reversed) {
      (some(stamp), some(told)) => tells_of(saved, stamp, told)
      (none, none) => true
      else => false
    }
    and match shown.covered {
      :payment(note, is_settled) => saved.purpose is :payment(saved_note)
        and saved_note == note
        and is_settled == ledger.is_settled(db, house_id, :payment(shown.id))
      :settlement(lines) => saved.purpose is :settlement(sources)
        and sources == lines.map(line => line.debt.source)
        and lines.all(line => ledger.is_own_line(db, house_id, account, line))
      :mark(_) => false
    }
}

spec fn is_true_mark(db: State, house_id: Str, account: Str, shown: Entry, share: Line) -> Bool {
  saved = ledger.marking(db, house_id, share.debt.source) else return false
  ledger.is_own_line(db, house_id, account, share)
    and (shown.sender, shown.receiver, shown.cents)
      == (share.debt.debtor.name, share.debt.creditor.name, share.debt.cents)
    and shown.is_from_me == share.is_owed_by_me
    and shown.id == saved.id
    and shown.recorded.at == saved.at
    and shown.reversed is none
    and match saved.by {
      some(:sender) => shown.recorded.name == shown.sender
      some(:receiver) => shown.recorded.name == shown.receiver
      none => shown.recorded.name is none
    }
}

spec fn tells_of(saved: Transfer, stamp: Stamp, told: Act) -> Bool {
  told.at == stamp.at
    and told.name == if stamp.by == :sender { saved.sender.name } else { saved.receiver.name }
}

// Also returns how much of a page's room it takes.
fn entry_of(db: State, viewer: ViewerOrRemoved, item: Item) -> (Entry, Size) {
  proved require viewer.is_as_saved(db)
  proved require item.kind is :transfer or is_own_item(db, viewer.house_id, viewer.account, item)
  claim item_of(result.0) == item and is_true_entry(db, viewer.house_id, viewer.account, result.0)

  match item.kind {
    :transfer => {
      (transfer, side) =
        access.transfer(db, viewer, item.id) else panic("the index has their own rows")
      (transfer_entry(db, viewer, item.id, transfer, side), transfer.room())
    }
    :mark(source) => {
      (marking, share) = access.mark(db, viewer, source) else panic("it's one of their marks")
      (mark_entry(marking, share), 1)
    }
  }
}

fn transfer_entry(
  db: State,
  viewer: ViewerOrRemoved,
  id: Str,
  transfer: Transfer,
  side: Side,
) -> Entry {
  proved require viewer.is_as_saved(db)
  proved require ledger.transfer(db, viewer.house_id, id) == transfer
  proved require ledger.holder(db, viewer.house_id, transfer.party(side).id)
    == :account(viewer.account)
  claim item_of(result) == Item { id, kind: :transfer }
    and is_true_entry(db, viewer.house_id, viewer.account, result)

  covered: Covered = match transfer.purpose {
    :payment(note) => :payment(note, db.is_settled(viewer.house_id, :payment(id)))
    :settlement(sources) => :settlement(sources.map(source => {
      access.line(db, viewer, source) else panic("a settlement covers its own people's lines")
    }))
  }

  Entry {
    id,
    sender: transfer.sender.name,
    receiver: transfer.receiver.name,
    is_from_me: side == :sender,
    cents: transfer.cents,
    covered,
    recorded: act(transfer, transfer.recorded),
    reversed: transfer.reversed.map(stamp => act(transfer, stamp)),
    may_reverse: transfer.reversed is none
      and if covered is :payment(_, is_settled) {
        not is_settled and access.may_vouch(viewer, side)
      } else {
        true
      },
  }
}

fn mark_entry(marking: Marking, share: Line) -> Entry {
  (sender, receiver) = (share.debt.debtor.name, share.debt.creditor.name)
  Entry {
    id: marking.id,
    sender,
    receiver,
    is_from_me: share.is_owed_by_me,
    cents: share.debt.cents,
    covered: :mark(share),
    recorded: Act {
      name: marking.by.map(side => if side == :sender { sender } else { receiver }),
      at: marking.at,
    },
    reversed: none,
    may_reverse: false,
  }
}

fn act(transfer: Transfer, stamp: Stamp) -> Act {
  Act { name: transfer.party(stamp.by).name, at: stamp.at }
}
