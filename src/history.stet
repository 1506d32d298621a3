// Someone's own payments and settlements, with those that were canceled or undone.
import server/backend { User }
import ../share/lines { Line }
import ./access { BillViewer }
import ./rows { Side, Stamp, Transfer }
import ./state { State }

pub type Covered = payment(note: Text, is_settled: Bool) | settlement(lines: List<Line>)

// Who did something, and when.
pub data Act { name: Text, at: Moment }

// `may_reverse` says whether the user can now cancel it, or undo it.
pub data Entry {
  key id: Text,
  sender: Text,
  receiver: Text,
  is_from_me: Bool,
  cents: Int,
  covered: Covered,
  recorded: Act,
  reversed: Act?,
  may_reverse: Bool,
}

// If there are older entries, `next` is the `before` that asks for them.
pub data HistoryPage { entries: List<Entry>, next: Text? }

// A page ends once its entries take this much room, so long settlements make for fewer of them.
const page_room = 25

// The newest entries, or the newest that are older than the one whose id is `before`.
export query page(user: User, db: State, house_id: Text, before: Text?) -> HistoryPage {
  viewer = access.bill_viewer_for(db, user, house_id)
  ids = access.transfer_ids(db, viewer).filter(id => not (before is some(it) and id >= it))
  var entries = List<Entry>(), room = 0
  for id in reverse ids {
    (transfer, side) = access.transfer(db, viewer, id) else panic("the index has their own rows")
    entries.push(entry(db, viewer, id, transfer, side))
    room += transfer.room()
    if room >= page_room and entries.size < ids.size { return HistoryPage { entries, next: id } }
  }

  HistoryPage { entries, next: none }
}

fn entry(db: State, viewer: BillViewer, id: Str, transfer: Transfer, side: Side) -> Entry {
  covered: Covered = match transfer.purpose {
    :payment(note) => :payment(note, db.is_settled(viewer.house_id, :payment(id)))
    :settlement(sources) => :settlement(sources.map(source => {
      access.line(db, viewer, source) else panic("a settlement covers its own people's lines")
    }))
  }

  Entry {
    id,
    sender: transfer.sender.name,
    receiver: transfer.receiver.name,
    is_from_me: side == :sender,
    cents: transfer.cents,
    covered,
    recorded: act(transfer, transfer.recorded),
    reversed: transfer.reversed.map(stamp => act(transfer, stamp)),
    may_reverse: transfer.reversed is none and match covered {
      :payment(_, is_settled) => not is_settled and access.may_vouch(viewer, side)
      :settlement(_) => true
    },
  }
}

fn act(transfer: Transfer, stamp: Stamp) -> Act {
  Act { name: transfer.party(stamp.by).name, at: stamp.at }
}
