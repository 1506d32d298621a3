// Proofs that what someone may not see makes no difference to a reply, or to a refusal. Each asks
// the same query of two States. Nothing calls this code. It's a part of dividing.stet in order to
// follow the steps there, which are private.
part of dividing

import time { Date }
import server/backend { User }
import ./nights
import ./rows { Housemate }
import ./statements

type Outcome<T, E> = replied(T) | refused(E)

fn outcome<T, E>(ask: fn() -> T fails E) -> Outcome<T, E> {
  :replied(ask() catch refusal { return :refused(refusal) })
}

spec fn have_same_people(one: State, other: State) -> Bool {
  identical(one.houses, other.houses) and identical(one.housemates, other.housemates)
}

// A stranger gets one refusal, and someone who was removed but has a closed bill gets another.
spec fn agree_on_house(one: State, other: State, user: User, house_id: Str) -> Bool {
  ledger.may_see_house(one, house_id, user.id) == ledger.may_see_house(other, house_id, user.id)
}

// A month's calendars depend only on the nights that the user may see.
pub fn hidden_nights_change_no_month(
  one: State,
  other: State,
  user: User,
  house_id: Text,
  month: time.YearMonth,
) -> ProofOnly<Bool> fails nothing {
  proved require have_same_people(one, other)
  proved require agree_on_house(one, other, user, house_id)
  proved require every key: (Text, Text, Date) {
    if one.place_of(user.id, house_id) is some(((_, my_id), _))
        and key.0 == house_id
        and ledger.may_see_night(one, house_id, my_id, key.2) {
      identical(one.nights.row(key), other.nights.row(key))
    }
  }

  claim result

  first = outcome(() => nights.in_month(user, one, house_id, month))
  second = outcome(() => nights.in_month(user, other, house_id, month))
  viewer = access.viewer_for(one, user, house_id) catch _ {
    return proof_only(identical(first, second))
  }

  prove access.viewer_for(other, user, house_id) returns same and identical(same, viewer)
  everyone = access.housemates(one, viewer)
  prove identical(everyone, access.housemates(other, viewer))
  days = dates.in_month(month)
  prove every (_, housemate) in everyone {
    if access.visible_calendar(one, viewer, housemate, days) returns a
        and access.visible_calendar(other, viewer, housemate, days) returns b {
      identical(a, b)
    }
  }

  proof_only(identical(first, second))
}

// An open bill's counts and amounts do depend on all of the nights that it covers, even those that
// the user may not see. No other night makes a difference to it, and none does once it's closed.
pub fn other_nights_change_no_bill(
  one: State,
  other: State,
  user: User,
  house_id: Text,
  id: Text,
) -> ProofOnly<Bool> fails nothing {
  proved require identical(other, State { ..one, nights: other.nights })
  proved require if ledger.open_bill(one, house_id, id) is some(bill) {
    agree_during(one, other, house_id, bill.period)
  }

  claim result

  first = outcome(() => statements.one(user, one, house_id, id))
  second = outcome(() => statements.one(user, other, house_id, id))
  viewer = access.viewer_or_removed_for(one, user, house_id) catch _ {
    return proof_only(identical(first, second))
  }

  prove access.viewer_or_removed_for(other, user, house_id) returns same and identical(same, viewer)
  proof if viewer.place is some(place) and ledger.open_bill(one, house_id, id) is some(bill) {
    shares_follow_their_nights(one, other, place, bill)
  }

  prove if access.saved_bill(one, viewer, id) returns saved
      and divide(one, viewer, saved) returns a
      and divide(other, viewer, saved) returns b {
    identical(a, b)
  }

  first_bill = outcome(() => divided_bill(one, viewer, id))
  second_bill = outcome(() => divided_bill(other, viewer, id))
  prove identical(first_bill, second_bill)
  prove if first_bill is :replied(divided)
      and statements.statement_of(one, viewer, divided) returns a
      and statements.statement_of(other, viewer, divided) returns b {
    identical(a, b)
  }

  proof_only(identical(first, second))
}

spec fn agree_during(one: State, other: State, house_id: Str, period: Period) -> Bool {
  every key: (Text, Text, Date) {
    if key.0 == house_id and period.first <= key.2 and key.2 <= period.last {
      identical(one.nights.row(key), other.nights.row(key))
    }
  }
}

proof fn shares_follow_their_nights(one: State, other: State, viewer: Viewer, bill: Bill) {
  require have_same_people(one, other) and agree_during(one, other, viewer.house_id, bill.period)
  claim if current_shares(one, viewer, bill) returns a
      and current_shares(other, viewer, bill) returns b {
    identical(a, b)
  }

  prove if access.housemates(one, viewer) returns a and access.housemates(other, viewer) returns b {
    identical(a, b)
  }

  prove every housemate: Housemate {
    if access.whole_calendar(one, viewer, housemate, bill.period.dates()) returns a
        and access.whole_calendar(other, viewer, housemate, bill.period.dates()) returns b {
      identical(a, b)
    }
  }

  prove if sharers(one, viewer, bill.period) returns a
      and sharers(other, viewer, bill.period) returns b {
    identical(a, b)
  }
}

// A bill that the user may not see is refused just as one that doesn't exist is.
pub fn hidden_bills_are_refused_alike(
  one: State,
  other: State,
  user: User,
  house_id: Text,
  id: Text,
) -> ProofOnly<Bool> fails nothing {
  proved require have_same_people(one, other)
  proved require agree_on_house(one, other, user, house_id)
  proved require not ledger.may_see_bill(one, house_id, user.id, id)
  proved require not ledger.may_see_bill(other, house_id, user.id, id)

  claim result

  first = outcome(() => statements.one(user, one, house_id, id))
  second = outcome(() => statements.one(user, other, house_id, id))
  proof_only(identical(first, second))
}
