// Who may see and do what. Queries and mutations get their rows from these functions, and don't
// test the user themselves.
part dealings

import calls
import time { Date }
import server/backend { User }
import server/private_rows { Private, Reader }
import ../share/bill { Bill }
import ../share/calendar { Calendar, Night }
import ../share/dates { Period }
import ../share/lines { Party }
import ../share/split { Sharer }
import ./comparisons { SavedBill }
import ./ledger
import ./rows { ClosedBill, House, Housemate }
import ./state { State }

// Someone who has a place in a house. `id` is their id as a housemate, which isn't their
// account's.
pub check Viewer {
  pub readonly house_id: Text,
  pub readonly house: House,
  pub readonly id: Text,
  pub readonly housemate: Housemate,
  pub readonly is_organizer: Bool,
  reader: Reader,
} where reader.owner == house_id

pub spec fn Viewer.is_as_saved(self, db: State) -> Bool {
  db.housemates.row((@house_id, @id)) == @housemate
    and @is_organizer == ledger.organizes(db, @house_id, @id)
}

// A Viewer, or else someone who has been removed from the house, whose `place` is none. This is the
// way to one's own bills, cards, payments and history. Everything else takes a Viewer.
pub check ViewerOrRemoved {
  pub readonly house_id: Text,
  pub readonly house: House,
  pub readonly account: Text,
  pub readonly place: Viewer?,
  held: Set<Text>,
  reader: Reader,
} where reader.owner == house_id and (place is none or place?.house_id == house_id)

pub spec fn ViewerOrRemoved.is_as_saved(self, db: State) -> Bool {
  has_own_places = every id: Text {
    @has_held(id) == ledger.is_own_place(db, @house_id, @account, id)
  }

  has_own_places and match @place {
    some(place) => place.house_id == @house_id and place.is_as_saved(db) and every id: Text {
      ledger.holds_place(db, @house_id, id, @account) == (id == place.id)
    }
    none => not ledger.has_place(db, @house_id, @account)
  }
}

// Whether this is their place, or one that they were removed from. Closed bills and payments keep a
// removed place's id, and someone who is invited back has a new one.
pub fn ViewerOrRemoved.has_held(self, id: Str) -> Bool { @held.has(id) }

// Nothing else makes either kind of viewer, so this is the only way to a house's private rows.
fn admit(db: State, user: User, house_id: Str) -> ViewerOrRemoved? {
  claim (result is not none) == ledger.may_see_house(db, house_id, user.id)
  claim if result is some(viewer) {
    viewer.house_id == house_id and viewer.account == user.id and viewer.is_as_saved(db)
  }

  held = places_held(db, user.id, house_id)
  if held.is_empty() { return none }

  house = db.houses.get(house_id) else panic("a housemate's house exists")
  reader = private_rows.read_as(house_id)
  place = db.place_of(user.id, house_id).map(((key, housemate)) => Viewer {
    house_id,
    house,
    id: key.1,
    housemate,
    is_organizer: house.organizer == user.id,
    reader,
  })

  viewer = ViewerOrRemoved { house_id, house, account: user.id, place, held, reader }
  if viewer.place is not none or has_closed_bill(db, viewer) or has_transfer(db, viewer) {
    viewer
  } else {
    none
  }
}

fn places_held(db: State, account: Str, house_id: Str) -> Set<Text> {
  claim every id: Text {
    result.has(id) == ledger.is_own_place(db, house_id, account, id)
  }

  keys = db.housemates.all_with_key(it => it.account, (account, house_id)).keys()
    + db.past_places.all_with_key(it => it.account, (account, house_id)).keys()
  prove every id: Text {
    if ledger.is_own_place(db, house_id, account, id) { keys.has((house_id, id)) }
  }

  Set.of(keys.map(key => key.1).filter(id => db.holder_of(house_id, id) == :account(account)))
}

// A stranger gets the same refusal whether or not there's such a house.
pub fn viewer_or_removed_for(db: State, user: User, house_id: Str) -> ViewerOrRemoved {
  admit(db, user, house_id) else fail calls.not_found("That isn't one of your houses.")
}

pub fn viewer_for(db: State, user: User, house_id: Str) -> Viewer {
  claim if succeeds { result.reader.owner == house_id }
  claim succeeds == (db.place_of(user.id, house_id) is not none)
  claim if succeeds {
    ledger.holds_place(db, house_id, result.id, user.id) and result.is_as_saved(db)
  }

  viewer_or_removed_for(db, user, house_id).place
    else fail calls.forbidden("You've been removed from that house.")
}

pub fn organizer_for(db: State, user: User, house_id: Str) -> Viewer {
  viewer = viewer_for(db, user, house_id)
  if not viewer.is_organizer {
    fail calls.forbidden("Only the house's organizer can do that.")
  }

  viewer
}

fn open<T: Copy>(stored: Private<T>, reader: Reader) -> T {
  stored.read(reader) else panic("a row is private to the house in its key")
}

// The houses in which the user has a place, and then those that they've been removed from but have
// a closed bill or any history in.
pub fn houses(db: State, user: User) -> List<ViewerOrRemoved> {
  claim every viewer in result { viewer.account == user.id and viewer.is_as_saved(db) }
  claim every id: Text {
    result.any(viewer => viewer.house_id == id) == ledger.may_see_house(db, id, user.id)
  }

  places = db.housemates.all_by(it => it.account).under(user.id).keys()
    + db.past_places.all_by(it => it.account).under(user.id).keys()
  house_ids = Set.of(places.map(((house_id, _)) => house_id)).keys()
  prove every key: (Text, Text) {
    if ledger.holds_place(db, key.0, key.1, user.id) { places.has(key) }
  }

  prove every key: (Text, Text) {
    if db.past_places.row(key) == user.id { places.has(key) }
  }

  prove every key: (Text, Text) {
    if ledger.is_own_place(db, key.0, user.id, key.1) { places.has(key) }
  }

  prove every id: Text {
    if ledger.may_see_house(db, id, user.id) {
      any place_id: Text { ledger.is_own_place(db, id, user.id, place_id) }
    }
  }

  prove every (house_id, _) in places { house_ids.has(house_id) }
  prove every id: Text {
    if ledger.may_see_house(db, id, user.id) { house_ids.has(id) }
  }

  house_ids.filter_map(house_id => admit(db, user, house_id))
}

pub fn has_place(db: State, user: User, house_id: Str) -> Bool {
  db.place_of(user.id, house_id) is not none
}

// ## Housemates

// Everyone who lives or has lived in the house, with their ids, in the order that they were added.
pub fn housemates(db: State, viewer: Viewer) -> List<(Text, Housemate)> {
  claim every (id, saved) in result { db.housemates.row((viewer.house_id, id)) == saved }
  claim every id: Text {
    if db.housemates.row((viewer.house_id, id)) is some(saved) { result.has((id, saved)) }
  }

  claim every later, (id, _) in result {
    every earlier in 0..later { result[earlier].0 < id }
  }

  db.housemates.all().under(viewer.house_id).to_list().map(((key, saved)) => (key.1, saved))
}

pub fn housemate(db: State, viewer: Viewer, id: Str) -> Housemate {
  db.housemates.get((viewer.house_id, id))
    else fail calls.not_found("That housemate has been removed.")
}

pub fn is_removed(db: State, viewer: Viewer, id: Str) -> Bool {
  not db.housemates.has((viewer.house_id, id))
}

// The place that whoever held this one has now. Someone who was invited back has a new one.
pub fn present_place(db: State, viewer: Viewer, id: Str) -> Text? {
  house_id = viewer.house_id
  if db.housemates.has((house_id, id)) { return id }
  (key, _) = try db.place_of(try db.past_places.get((house_id, id)), house_id)
  key.1
}

// ## Invitations

// Whoever has a code can take that place, so only the organizer is told it.
pub fn invitation_code(viewer: Viewer, saved: Housemate) -> Text? {
  if viewer.is_organizer and saved.place is :invited(code) { code } else { none }
}

pub data Invited { key: (Text, Text), housemate: Housemate, house_name: Text }

pub fn invited(db: State, code: Str) -> Invited {
  (key, saved) = db.housemates.find(it => it.code, code) else fail calls.not_found(
    "That invitation has been used or replaced. Ask the organizer for a new link."
  )
  house = db.houses.get(key.0) else panic("a housemate's house exists")
  Invited { key, housemate: saved, house_name: house.name }
}

// ## Nights

fn night_of(db: State, viewer: Viewer, sleeper: Housemate, date: Date) -> Night {
  account = sleeper.account() else return Night {}
  stored = db.nights.get((viewer.house_id, account, date)) else return Night {}
  open(stored, viewer.reader)
}

pub fn own_night(db: State, viewer: Viewer, date: Date) -> Night {
  night_of(db, viewer, viewer.housemate, date)
}

// This has nights that the viewer may not see, so main.stet says what may call it.
pub fn whole_calendar(db: State, viewer: Viewer, sleeper: Housemate, days: [Date]) -> Calendar {
  claim result.nights.size == days.size
  claim every i, date in days {
    result.nights[i] == ledger.night(db, viewer.house_id, sleeper, date)
  }

  nights = days.map(date => if sleeper.stay.has(date) {
    some(night_of(db, viewer, sleeper, date))
  } else {
    none
  })

  Calendar { nights }
}

// Someone who has moved out has no business knowing when the house is empty, so this leaves out
// the nights beyond the viewer's own stay.
fn within_stay(viewer: Viewer, whole: Calendar, days: [Date]) -> Calendar {
  claim if viewer.is_organizer { result == whole } else { result.nights.size == days.size }
  claim every i, date in days {
    result.nights.get(i)
      == if viewer.is_organizer or ledger.lives_there(viewer.housemate, date) {
        whole.nights.get(i)
      } else {
        some(none)
      }
  }

  if viewer.is_organizer { return whole }
  stay = viewer.housemate.stay
  Calendar {
    nights: List.filled_by(days.size, i => if stay.has(days[i]) { whole.nights[i] } else { none }),
  }
}

pub fn visible_calendar(db: State, viewer: Viewer, sleeper: Housemate, days: [Date]) -> Calendar {
  claim result.nights.size == days.size
  claim every i, date in days {
    if viewer.is_organizer or ledger.lives_there(viewer.housemate, date) {
      result.nights[i] == ledger.night(db, viewer.house_id, sleeper, date)
    } else {
      result.nights[i] is none
    }
  }

  within_stay(viewer, whole_calendar(db, viewer, sleeper, days), days)
}

// People always see all of the calendar that explains their own share. Someone who has been removed
// has no stay, and so sees no night of anyone else's.
pub fn visible_part(viewer: ViewerOrRemoved, sharer: Sharer, period: Period) -> Calendar {
  if viewer.has_held(sharer.id) { return sharer.calendar }
  days = period.dates()
  place = viewer.place else return Calendar { nights: List.filled(days.size, none) }
  within_stay(place, sharer.calendar, days)
}

// ## Bills

// This alone decides who may see a bill. One bill's screen asks it of all the others, so it copies
// no shares.
fn visible_bill(db: State, viewer: ViewerOrRemoved, id: Str) -> Bill? {
  proved require viewer.is_as_saved(db)
  claim result == ledger.seen_bill(db, viewer.house_id, viewer.account, id)

  key = (viewer.house_id, id)

  // This is none if there's no such closed bill, and some(none) if there's one that's hidden.
  if_closed = db.closed_bills.read(key, stored => {
    closed = stored.read(viewer.reader) else panic("a row is private to the house in its key")
    may_see = viewer.place?.is_organizer == true or viewer.shares_or_is_owed(closed)
    if may_see { some(copy closed.bill) } else { none }
  })

  if if_closed is some(answer) { return answer }
  place = try viewer.place
  bill = open(try db.open_bills.get(key), viewer.reader).bill
  is_own = bill.payer_id == place.id or place.housemate.stay.overlaps(bill.period)
  if place.is_organizer or is_own { bill } else { none }
}

fn ViewerOrRemoved.shares_or_is_owed(self, closed: ClosedBill) -> Bool {
  @has_held(closed.payer.id) or closed.shares.any(share => @has_held(share.sharer.id))
}

pub fn visible_bills(db: State, viewer: ViewerOrRemoved) -> List<SavedBill> {
  proved require viewer.is_as_saved(db)
  claim every it in result {
    ledger.seen_bill(db, viewer.house_id, viewer.account, it.id) == it.bill
  }

  claim every id: Text {
    ledger.seen_bill(db, viewer.house_id, viewer.account, id) is none
      or result.any(it => it.id == id)
  }

  keys = db.open_bills.all().under(viewer.house_id).keys()
    + db.closed_bills.all().under(viewer.house_id).keys()
  prove every id: Text {
    ledger.seen_bill(db, viewer.house_id, viewer.account, id) is none
      or keys.has((viewer.house_id, id))
  }

  keys.filter_map(((_, id)) => visible_bill(db, viewer, id).map(bill => SavedBill { id, bill }))
}

// A bill that's hidden gets the same refusal as one that doesn't exist.
pub fn saved_bill(db: State, viewer: ViewerOrRemoved, id: Str) -> SavedBill {
  proved require viewer.is_as_saved(db)
  claim succeeds == ledger.may_see_bill(db, viewer.house_id, viewer.account, id)
  claim if succeeds {
    result.id == id and ledger.seen_bill(db, viewer.house_id, viewer.account, id) == result.bill
  }

  bill = visible_bill(db, viewer, id)
    else fail calls.not_found("That bill has been deleted, or isn't one of yours.")
  SavedBill { id, bill }
}

// Returns none if the bill is open. Its shares have whole calendars, so pass one through
// `visible_part` before showing it.
pub fn closed_bill(db: State, viewer: ViewerOrRemoved, id: Str) -> ClosedBill? {
  proved require ledger.may_see_bill(db, viewer.house_id, viewer.account, id)
  claim identical(result, ledger.closed_bill(db, viewer.house_id, id))

  open(try db.closed_bills.get((viewer.house_id, id)), viewer.reader)
}

// Someone's list of houses asks this of each that they've left, so it copies no bill.
fn has_closed_bill(db: State, viewer: ViewerOrRemoved) -> Bool {
  claim if viewer.is_as_saved(db) {
    result == any id: Text {
      ledger.is_own_closed_bill(db, viewer.house_id, viewer.account, id)
    }
  }

  db.closed_bills.all()
    .under(viewer.house_id)
    .keys()
    .any(key => is_own_closed_bill(db, viewer, key.1))
}

fn is_own_closed_bill(db: State, viewer: ViewerOrRemoved, id: Str) -> Bool {
  claim if viewer.is_as_saved(db) {
    result == ledger.is_own_closed_bill(db, viewer.house_id, viewer.account, id)
  }

  is_own = db.closed_bills.read((viewer.house_id, id), stored => {
    stored.read(viewer.reader) is some(closed) and viewer.shares_or_is_owed(closed)
  })

  is_own == true
}

// ## For the organizer, who sees every bill

// A bill for the organizer to change.
pub fn open_bill(db: State, organizer: Viewer, id: Str) -> Bill {
  proved require organizer.is_organizer
  claim if succeeds {
    ledger.open_bill(db, organizer.house_id, id) == result
      and db.closed_bills.row((organizer.house_id, id)) is none
  }

  if db.closed_bills.has((organizer.house_id, id)) {
    fail calls.invalid("That bill has been closed, so it can't be changed.")
  }

  stored = db.open_bills.get((organizer.house_id, id))
    else fail calls.not_found("That bill has been deleted.")
  open(stored, organizer.reader).bill
}

// With their ids.
pub fn open_bills(db: State, organizer: Viewer) -> List<(Text, Bill)> {
  proved require organizer.is_organizer
  claim every id: Text {
    if ledger.open_bill(db, organizer.house_id, id) is some(bill) { result.has((id, bill)) }
  }

  rows = db.open_bills.all().under(organizer.house_id).to_list()
  rows.map(((key, stored)) => (key.1, open(stored, organizer.reader).bill))
}

// With their ids and their payers, but not their shares.
pub fn closed_bills(db: State, organizer: Viewer) -> List<(Text, Bill, Party)> {
  proved require organizer.is_organizer

  db.closed_bills.all().under(organizer.house_id).map(row => {
    closed = open(row.value(), organizer.reader)
    (row.key().1, closed.bill, closed.payer)
  })
}
