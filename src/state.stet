// What the server saves, and the rules that it follows. Rows are held in memory, and each change is
// synced to a log on disk before the reply is sent.
import time { Date }
import server/members
import server/private_rows { Private }
import server/saved_state
import server/store
import ../share/calendar { Night }
import ../share/lines { LineKey }
import ./ledger
import ./room
import ./rows {
  ClosedBill, ClosedBillIndexes, Holder, House, HouseIndexes, Housemate, HousemateIndexes, Mark,
  Name, NightIndexes, OpenBill, PastPlaceIndexes, Transfer, TransferIndexes,
}
import ./rules

pub type State {
  pub names: store.Table<Text, Name> = store.Table(),  // by account
  pub houses: store.Table<Text, House, store.InMemory, HouseIndexes> = store.Table(),

  // By house and id.
  pub housemates: store.Table<(Text, Text), Housemate, store.InMemory, HousemateIndexes> =
    store.Table(),

  // The account that held each place that was removed, by house and id. Closed bills go by those
  // ids.
  pub past_places: store.Table<(Text, Text), Text, store.InMemory, PastPlaceIndexes> =
    store.Table(),

  // By house, account and date. A night at home with no guests has no row. These say when a house
  // is empty, so each is private to its house.
  pub nights: store.Table<(Text, Text, Date), Private<Night>, store.InMemory, NightIndexes> =
    store.Table(),

  // By house and id. Each is private to its house.
  pub open_bills: store.Table<(Text, Text), Private<OpenBill>> = store.Table(),
  pub closed_bills: store.Table<(
    Text,
    Text,
  ), Private<ClosedBill>, store.InMemory, ClosedBillIndexes> = store.Table(),

  // The shares that are marked as paid, by house, bill and housemate.
  pub marks: store.Table<(Text, Text, Text), Mark> = store.Table(),

  // Payments and settlements, by house and id. Each is private to its house.
  pub transfers: store.Table<(Text, Text), Private<Transfer>, store.InMemory, TransferIndexes> =
    store.Table(),
}

// The table of marks was named before there were real payments, and saved data keeps that name.
pub State is store.Tables { marks as "payments" }

// The key and the row of the housemate whose place this account has taken, if it has one there.
pub fn State.place_of(self, account: Str, house_id: Str) -> ((Text, Text), Housemate)? {
  // The code, the rules and the claims all call this, so only these would notice a mistake in it.
  claim if result is some((key, housemate)) {
    key.0 == house_id
      and @housemates.row(key) == housemate
      and ledger.holds_place(self, house_id, key.1, account)
  }

  claim every id: Text {
    ledger.holds_place(self, house_id, id, account) == (result is some((key, _)) and key.1 == id)
  }

  @housemates.find(it => it.account, (account, house_id))
}

pub fn State.holder_of(self, house_id: Str, id: Str) -> Holder {
  // The code and the rules both call this.
  claim result == ledger.holder(self, house_id, id)

  account = @housemates.get((house_id, id))?.account() else @past_places.get((house_id, id))
  if account is some(holder) { :account(holder) } else { :place(id) }
}

pub fn State.is_settled(self, house_id: Str, source: LineKey) -> Bool {
  // The code and the rules both call this.
  claim result == ledger.is_settled(self, house_id, source)

  @transfers.count_by(it => it.settled, rows.settled_key(house_id, source)) > 0
}

pub const database = saved_state.Database<State>.new()

// Users sign in with an email address that they've shown is theirs. Their session is in a cookie.
pub const store_options: saved_state.Options = saved_state.Options {
  members: members.Options { token_transport: :cookie, names: :confirmed_emails },
}

pub State is saved_state.Stored {
  keeps_members = true
  keeps_jobs = true

  // Each rule is checked before a change is saved. Each but the limits on room is also proved for
  // every mutation.
  fn rules(before: State, after: State, edit tx: saved_state.Tx) {
    // A new table won't compile until it's listed here, as a reminder to give it a rule.
    State {
      names: _,
      houses: _,
      housemates: _,
      past_places: _,
      nights: _,
      open_bills: _,
      closed_bills: _,
      marks: _,
      transfers: _,
    } = after

    account = copy tx.user_id

    kept_own_marks = tx.keeps_rule(
      "only those who owe or are owed a share can say if it's paid",
      rules.only_own_marks(before, after, account),
    )
    proved require kept_own_marks

    kept_marks = tx.keeps_rule("a mark is never edited", rules.marks_are_kept(before, after))
    proved require kept_marks

    kept_makers = tx.keeps_rule(
      "a mark names whoever made it",
      rules.marks_name_their_makers(before, after, account),
    )
    proved require kept_makers

    kept_own_transfers = tx.keeps_rule(
      "only its two people can record or reverse a payment or a settlement",
      rules.only_own_transfers(before, after, account),
    )
    proved require kept_own_transfers

    kept_transfers = tx.keeps_rule(
      "a payment or a settlement can be reversed once, and is never edited or deleted",
      rules.transfers_are_kept(before, after),
    )
    proved require kept_transfers

    kept_own_lines = tx.keeps_rule(
      "a settlement covers only what's between its two people",
      rules.settlements_cover_own_lines(before, after),
    )
    proved require kept_own_lines

    kept_settled_lines = tx.keeps_rule(
      "a settled share can't be marked, nor a settled payment canceled",
      rules.settled_lines_are_kept(before, after),
    )
    proved require kept_settled_lines

    kept_names = tx.keeps_rule(
      "nobody can name someone else's account",
      rules.only_own_name(before, after, account),
    )
    proved require kept_names

    kept_houses = tx.keeps_rule(
      "only its organizer can change a house",
      rules.only_own_house(before, after, account),
    )
    proved require kept_houses

    kept_organizer = tx.keeps_rule(
      "a house's organizer has a place in it",
      rules.organizer_keeps_a_place(before, after),
    )
    proved require kept_organizer

    kept_currency =
      tx.keeps_rule("a house's currency never changes", rules.currency_is_kept(before, after))
    proved require kept_currency

    kept_housemates = tx.keeps_rule(
      "only the organizer can say who lives there and when",
      rules.organizer_sets_housemates(before, after, account),
    )
    proved require kept_housemates

    kept_places = tx.keeps_rule(
      "people take their own places, which never pass to another account",
      rules.places_are_kept(before, after, account),
    )
    proved require kept_places

    kept_past_places = tx.keeps_rule(
      "a place that's removed stays with the account that held it",
      rules.past_places_are_kept(before, after),
    )
    proved require kept_past_places

    kept_nights = tx.keeps_rule(
      "housemates can change only their own nights",
      rules.only_own_nights(before, after, account),
    )
    proved require kept_nights

    kept_bills = tx.keeps_rule(
      "only the organizer can change the bills",
      rules.organizer_sets_bills(before, after, account),
    )
    proved require kept_bills

    kept_payers = tx.keeps_rule(
      "an open bill's payer has joined, and isn't removed",
      rules.payers_have_places(before, after),
    )
    proved require kept_payers

    kept_closed_bills =
      tx.keeps_rule("a closed bill keeps its shares", rules.closed_bills_are_kept(before, after))
    proved require kept_closed_bills

    room.guard(before, after, edit tx)

    // No mutation relies on `invariants` to refuse it.
    if not tx.skips_proof {
      proved require if ledger.bills_have_sharers(before) { ledger.bills_have_sharers(after) }
    }
  }

  // These are checked on each change too, and on the rows that a new release starts with.
  fn invariants(before: State, after: State, edit checks: saved_state.Checks) {
    // A start comes from an empty State, and its proof needs a walk over the rows.
    have_sharers = if before.open_bills.size() == 0 {
      rules.all_bills_have_sharers(after)
    } else {
      rules.new_bills_have_sharers(before, after)
    }

    checks.guard_rule("someone lives in the house during each bill", have_sharers)
    checks.guard_rule(
      "a bill never loses the last person to pay it",
      rules.bills_keep_sharers(before, after),
    )
    proved require if ledger.bills_have_sharers(before) and have_sharers and checks.have_passed() {
      ledger.bills_have_sharers(after)
    }
  }
}

pub proof fn a_new_state_has_sharers() { claim ledger.bills_have_sharers(State {}) }
