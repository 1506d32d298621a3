// Nights away and guests. No mutation here says whose calendar to change, since it's always the
// user's own.
import calls
import time { YearMonth }
import server/backend { User }
import server/private_rows { Private }
import ../share/calendar { Calendar, Guests, Night }
import ../share/dates { Period }
import ./access
import ./ledger
import ./state { State }

pub data PersonMonth { key id: Text, name: Text, calendar: Calendar }
pub data HouseMonth { month: YearMonth, people: List<PersonMonth> }

// The calendars of those who live in the house that month, as far as the user may see them.
export query in_month(user: User, db: State, house_id: Text, month: YearMonth) -> HouseMonth {
  claim succeeds == (db.place_of(user.id, house_id) is not none)
  claim if succeeds and db.place_of(user.id, house_id) is some(((_, my_id), _)) {
    every person in result.people { shows_visible_nights(db, house_id, my_id, month, person) }
  }

  viewer = access.viewer_for(db, user, house_id)
  days = dates.in_month(month)
  people = access.housemates(db, viewer).map(((id, housemate)) => PersonMonth {
    id,
    name: housemate.name,
    calendar: access.visible_calendar(db, viewer, housemate, days),
  })

  HouseMonth { month, people: people.filter(person => person.calendar.lived() > 0) }
}

// Whether it has that person's saved night on each date that the viewer may see, and no other.
spec fn shows_visible_nights(
  db: State,
  house_id: Str,
  my_id: Str,
  month: YearMonth,
  person: PersonMonth,
) -> Bool {
  housemate = db.housemates.row((house_id, person.id)) else return false
  days = dates.in_month(month)
  person.calendar.nights.size == days.size and every i, date in days {
    if ledger.may_see_night(db, house_id, my_id, date) {
      person.calendar.nights[i] == ledger.night(db, house_id, housemate, date)
    } else {
      person.calendar.nights[i] is none
    }
  }
}

// Absences and guests are set separately, so that a screen that's behind on one can't undo it by
// saving the other.
export mutation set_away(
  user: User,
  edit db: State,
  house_id: Text,
  is_away: Bool,
  period: Period,
) {
  // It sets that on each of those nights, and changes nothing else on their calendar.
  claim if succeeds {
    every date: time.Date {
      was = ledger.recorded(old db, house_id, user.id, date)
      ledger.recorded(db, house_id, user.id, date)
        == if period.first <= date and date <= period.last {
          was.map(night => Night { ..night, is_away })
        } else {
          was
        }
    }
  }

  change_own(edit db, user, house_id, period, night => Night { ..night, is_away })
}

export mutation set_guests(
  user: User,
  edit db: State,
  house_id: Text,
  guests: Guests,
  period: Period,
) {
  // It sets that on each of those nights, and changes nothing else on their calendar.
  claim if succeeds {
    every date: time.Date {
      was = ledger.recorded(old db, house_id, user.id, date)
      ledger.recorded(db, house_id, user.id, date)
        == if period.first <= date and date <= period.last {
          was.map(night => Night { ..night, guests })
        } else {
          was
        }
    }
  }

  change_own(edit db, user, house_id, period, night => Night { ..night, guests })
}

fn change_own(
  edit db: State,
  user: User,
  house_id: Str,
  period: Period,
  change: pure fn(Night) -> Night,
) {
  claim if succeeds {
    every date: time.Date {
      was = ledger.recorded(old db, house_id, user.id, date)
      if period.first <= date and date <= period.last {
        was is some(night) and ledger.recorded(db, house_id, user.id, date) == change(night)
      } else {
        ledger.recorded(db, house_id, user.id, date) == was
      }
    }
  }

  viewer = access.viewer_for(db, user, house_id)
  stay = viewer.housemate.stay
  if not (stay.has(period.first) and stay.has(period.last)) {
    fail calls.invalid(
      "Some of those nights are outside your stay. The organizer can change its dates."
    )
  }

  spec before = db
  days = period.dates()
  for done, date in days {
    // Every night that isn't the user's own, in this house, is as it was.
    invariant every key: (Text, Text, time.Date) {
      (key.0 == house_id and key.1 == user.id)
        or identical(db.nights.row(key), before.nights.row(key))
    }

    invariant every other: time.Date {
      if 0 <= time.days_between(period.first, other) < done {
        ledger.recorded(before, house_id, user.id, other) is some(was)
          and ledger.recorded(db, house_id, user.id, other) == change(was)
      } else {
        ledger.recorded(db, house_id, user.id, other)
          == ledger.recorded(before, house_id, user.id, other)
      }
    }

    night = change(access.own_night(db, viewer, date))
    prove time.days_between(period.first, date) == done
    prove every other: time.Date {
      (time.days_between(period.first, other) == done) == (other == date)
    }

    prove ledger.recorded(before, house_id, user.id, date) is some(was) and night == change(was)
    record(edit db, house_id, user.id, date, night)
  }
}

fn record(edit db: State, house_id: Str, account: Str, date: time.Date, night: Night) {
  claim ledger.recorded(db, house_id, account, date) == night

  if night == Night {} {
    db.nights.remove((house_id, account, date))
  } else {
    db.nights.put((house_id, account, date), Private(house_id, night))
    prove db.nights.row((house_id, account, date)) is some(row) and row.owner == house_id
  }
}
