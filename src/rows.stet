// The rows that the server saves. A form shows the message that follows each `where`.
import time { Date }
import server/private_rows { Private }
import server/store
import ../share/bill { Bill, Note }
import ../share/calendar { Night }
import ../share/dates { Period, Stay }
import ../share/lines { LineKey, Party }
import ../share/money { Currency }
import ../share/split { Share }

pub type Name = Text
  where not it.is_blank() and it.char_count() <= 60, "Enter a name of up to 60 characters."

// `organizer` is an account's id.
pub data House { name: Name, currency: Currency, organizer: Text }

pub data HouseIndexes { organizer: store.Index<Text> }

pub HouseIndexes is store.Indexes<Text, House> {
  fn add_keys(edit self, _id: Text, house: House) { @organizer.add(house.organizer) }
}

// A housemate shares the bills as soon as they're added, even before they have an account.
pub data Housemate { name: Name, stay: Stay, place: Place }

pub type Place = invited(code: Text) | taken(account: Text)

pub fn Housemate.account(self) -> Text? {
  if @place is :taken(account) { account } else { none }
}

// Whose a place is, or was. One that nobody has taken stands for a person of its own.
pub type Holder = account(Text) | place(Text)

// `account` has an account's id and then a house's, so nobody can have two places in one house.
pub data HousemateIndexes { account: store.Index<(Text, Text)>, code: store.Index<Text> }

pub HousemateIndexes is store.Indexes<(Text, Text), Housemate> {
  fn add_keys(edit self, key: (Text, Text), housemate: Housemate) {
    match housemate.place {
      :invited(code) => @code.add_unique(code)
      :taken(account) => @account.add_unique((account, key.0))
    }
  }
}

// `account` has an account's id and then a house's.
pub data PastPlaceIndexes { account: store.Index<(Text, Text)> }

pub PastPlaceIndexes is store.Indexes<(Text, Text), Text> {
  fn add_keys(edit self, key: (Text, Text), account: Text) { @account.add((account, key.0)) }
}

pub data NightIndexes { account: store.Index<Text> }

pub NightIndexes is store.Indexes<(Text, Text, Date), Private<Night>> {
  fn add_keys(edit self, key: (Text, Text, Date), _night: Private<Night>) { @account.add(key.1) }
}

// An open bill's shares aren't saved, since they follow the calendars.
pub data OpenBill { bill: Bill }

// This has its own copy of every name and calendar, so nothing that happens later can change it.
// `payer` is owed its shares. If `bill` names nobody, that's whoever closed it.
pub data ClosedBill { bill: Bill, shares: List<Share>, payer: Party }
  where shares.sum(share => share.charge.total()) == bill.total()

// The first releases called the payer the payee, and saved rows keep that name.
pub ClosedBill is store.Row { payer as "payee" }

// A share has a calendar, so it counts once for each 31 nights of its bill, or part of that.
pub fn room_for_shares(count: Int, period: Period) -> Int {
  count * period.night_count().ceil_div(31)
}

// `shares` adds up the room that each house's closed bills take.
pub data ClosedBillIndexes { shares: store.Index<Text> }

pub ClosedBillIndexes is store.Indexes<(Text, Text), Private<ClosedBill>> {
  fn add_keys(edit self, key: (Text, Text), stored: Private<ClosedBill>) {
    closed = stored.read_for_index(@shares)
    room = room_for_shares(closed.shares.size, closed.bill.period)
    @shares.add_amount(key.0, room)
  }
}

pub type Side = sender | receiver

// Which of the two did something, and when.
pub data Stamp { by: Side, at: Moment }

// Who marked a share as paid, and when. Whoever owes it is the sender. `id` places it among the
// payments and settlements.
pub data Marking { id: Text, by: Side?, at: Moment }

// This can only be read by `open`, and main.stet says what may call that.
pub type Mark { marking: Marking }

pub fn Mark.new(marking: Marking) -> Mark { Mark { marking } }

pub fn Mark.open(self) -> Marking { @marking }

// An old mark is one from a release that saved only its time, before the history listed marks. It
// can't say who made it, and its id is that time in microseconds, which is how the store's ids
// begin. So it sorts among the payments, but two that were made in one microsecond have one id.
pub Mark is store.Row {
  version = 2

  fn upgrade(take at: Moment) -> Mark { Mark(Marking { id: at.micros().hex(14), by: none, at }) }
}

pub type Purpose = payment(note: Note) | settlement(covered: List<LineKey>)

// Money that passed between two places. `account` recorded it. `reversed` says who canceled a
// payment, or undid a settlement.
pub data Transfer {
  sender: Party,
  receiver: Party,
  cents: Int,
  purpose: Purpose,
  account: Text,
  recorded: Stamp,
  reversed: Stamp? = none,
}

pub fn Transfer.party(self, side: Side) -> Party {
  if side == :sender { @sender } else { @receiver }
}

// A settlement lists what it covered, so it counts once for each 20 lines, or part of that.
pub fn Transfer.room(self) -> Size {
  match @purpose {
    :payment(_) => 1
    :settlement(covered) => max(covered.size.ceil_div(20), 1)
  }
}

// An index's key can't be a variant. This is a house's id, whether it's a share, and the line's
// ids.
pub type SettledKey = (Text, Bool, Text, Text)

pub fn settled_key(house_id: Str, source: LineKey) -> SettledKey {
  match source {
    :share(bill_id, debtor_id) => (house_id, true, bill_id, debtor_id)
    :payment(id) => (house_id, false, id, "")
  }
}

// `place` has a house's id and then a housemate's, and `room` adds up what each account has
// recorded. `settled` is the only record that a line is settled. So settling and undoing each write
// one row, and the store refuses to have two settlements cover one line.
pub data TransferIndexes {
  place: store.Index<(Text, Text)>,
  settled: store.Index<SettledKey>,
  room: store.Index<Text>,
}

pub TransferIndexes is store.Indexes<(Text, Text), Private<Transfer>> {
  fn add_keys(edit self, key: (Text, Text), stored: Private<Transfer>) {
    claim every other: (Text, Text) {
      @place.has(other)
        == ((old @place).has(other)
          or (stored.read(private_rows.read_as(key.0)) is some(it)
            and (other == (key.0, it.sender.id) or other == (key.0, it.receiver.id))))
    }

    claim every other: SettledKey {
      @settled.has(other)
        == ((old @settled).has(other)
          or (stored.read(private_rows.read_as(key.0)) is some(it)
            and it.reversed is none
            and it.purpose is :settlement(covered)
            and covered.any(source => settled_key(key.0, source) == other)))
    }

    transfer = stored.read_for_index(@place)
    @room.add_amount(transfer.account, transfer.room())

    // No mutation saves such a row, and nobody in the house could read it.
    if stored.owner != key.0 { return }
    @place.add((key.0, transfer.sender.id))
    @place.add((key.0, transfer.receiver.id))
    if transfer.reversed is none and transfer.purpose is :settlement(covered) {
      for source in covered { @settled.add_unique(settled_key(key.0, source)) }
    }
  }
}
