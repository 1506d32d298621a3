// Someone's own payments and settlements, with those that were canceled or undone.
import server/backend { User }
import ../share/lines { Line }
import ./access { BillViewer }
import ./ledger
import ./rows { Side, Stamp, Transfer }
import ./state { State }

pub type Covered = payment(note: Text, is_settled: Bool) | settlement(lines: List<Line>)

// Who did something, and when.
pub data Act { name: Text, at: Moment }

// `may_reverse` says whether the user can now cancel it, or undo it.
pub data Entry {
  key id: Text,
  sender: Text,
  receiver: Text,
  is_from_me: Bool,
  cents: Int,
  covered: Covered,
  recorded: Act,
  reversed: Act?,
  may_reverse: Bool,
}

// If there are older entries, `next` is the `before` that asks for them.
pub data HistoryPage { entries: List<Entry>, next: Text? }

// A page ends once its entries take this much room, so long settlements make for fewer of them.
const page_room = 25

// The newest entries, or the newest that are older than the one whose id is `before`.
export query page(user: User, db: State, house_id: Text, before: Text?) -> HistoryPage {
  claim succeeds == ledger.may_see_house(db, house_id, user.id)

  // Each entry is one of the user's own, as it was saved.
  claim if succeeds {
    every shown in result.entries { is_true_entry(db, house_id, user.id, shown) }
  }

  // They're newest first, and none is left out between `before` and `next`.
  claim if succeeds {
    every later, shown in result.entries {
      every earlier in 0..later { shown.id < result.entries[earlier].id }
    }
  }

  claim if succeeds {
    every id: Text {
      if ledger.is_own_transfer(db, house_id, user.id, id)
          and not (before is some(newest) and id >= newest)
          and not (result.next is some(oldest) and id < oldest) {
        result.entries.any(shown => shown.id == id)
      }
    }
  }

  claim if succeeds and result.next is some(oldest) { result.entries.last()?.id == oldest }

  viewer = access.bill_viewer_for(db, user, house_id)
  ids = access.transfer_ids(db, viewer)
    .filter(id => not (before is some(it) and id >= it))
    .reversed()
  prove every later, id in ids {
    every earlier in 0..later { id < ids[earlier] }
  }

  prove every id: Text {
    if ledger.is_own_transfer(db, house_id, user.id, id) and not (before is some(it) and id >= it) {
      ids.has(id)
    }
  }

  var entries = List<Entry>(), room = 0
  for done, id in ids {
    invariant entries.size == done and every i, shown in entries {
      shown.id == ids[i] and is_true_entry(db, house_id, user.id, shown)
    }

    (transfer, side) = access.transfer(db, viewer, id) else panic("the index has their own rows")
    entries.push(entry(db, viewer, id, transfer, side))
    room += transfer.room()
    if room >= page_room and done + 1 < ids.size { return HistoryPage { entries, next: id } }
  }

  HistoryPage { entries, next: none }
}

spec fn is_true_entry(db: State, house_id: Str, account: Str, shown: Entry) -> Bool {
  opaque

  saved = ledger.transfer(db, house_id, shown.id) else return false
  me = if shown.is_from_me { saved.sender } else { saved.receiver }
  ledger.holder(db, house_id, me.id) == :account(account)
    and (shown.sender, shown.receiver, shown.cents)
      == (saved.sender.name, saved.receiver.name, saved.cents)
    and tells_of(saved, saved.recorded, shown.recorded)
    and match (saved.reversed, shown.reversed) {
      (some(stamp), some(told)) => tells_of(saved, stamp, told)
      (none, none) => true
      else => false
    }
    and match shown.covered {
      :payment(note, is_settled) => saved.purpose is :payment(saved_note)
        and saved_note == note
        and is_settled == ledger.is_settled(db, house_id, :payment(shown.id))
      :settlement(lines) => saved.purpose is :settlement(sources)
        and sources == lines.map(line => line.debt.source)
        and lines.all(line => ledger.is_own_line(db, house_id, account, line))
    }
}

spec fn tells_of(saved: Transfer, stamp: Stamp, told: Act) -> Bool {
  told.at == stamp.at
    and told.name == if stamp.by == :sender { saved.sender.name } else { saved.receiver.name }
}

fn entry(db: State, viewer: BillViewer, id: Str, transfer: Transfer, side: Side) -> Entry {
  proved require ledger.transfer(db, viewer.house_id, id) == transfer
  proved require ledger.holder(db, viewer.house_id, transfer.party(side).id)
    == :account(viewer.account)
  claim result.id == id and is_true_entry(db, viewer.house_id, viewer.account, result)

  covered: Covered = match transfer.purpose {
    :payment(note) => :payment(note, db.is_settled(viewer.house_id, :payment(id)))
    :settlement(sources) => :settlement(sources.map(source => {
      access.line(db, viewer, source) else panic("a settlement covers its own people's lines")
    }))
  }

  Entry {
    id,
    sender: transfer.sender.name,
    receiver: transfer.receiver.name,
    is_from_me: side == :sender,
    cents: transfer.cents,
    covered,
    recorded: act(transfer, transfer.recorded),
    reversed: transfer.reversed.map(stamp => act(transfer, stamp)),
    may_reverse: transfer.reversed is none and match covered {
      :payment(_, is_settled) => not is_settled and access.may_vouch(viewer, side)
      :settlement(_) => true
    },
  }
}

fn act(transfer: Transfer, stamp: Stamp) -> Act {
  Act { name: transfer.party(stamp.by).name, at: stamp.at }
}
