// The link by which a housemate takes the place that the organizer has made for them.
import calls
import server/backend { Tx, User }
import ./access
import ./rows { Housemate }
import ./state { State }

pub data Invitation { house_name: Text, housemate_name: Text }

export query look_at(_user: User, db: State, code: Text) -> Invitation {
  invited = access.invited(db, code)
  Invitation { house_name: invited.house_name, housemate_name: invited.housemate.name }
}

// Returns the house's id.
export mutation accept(user: User, edit db: State, code: Text) -> Text {
  // The only place that it can change is the one that was waiting with this code.
  claim every key: (Text, Text) {
    identical(db.housemates.row(key), (old db).housemates.row(key))
      or ((old db).housemates.row(key)?.place is some(:invited(waiting)) and waiting == code)
  }

  access.Invited { key, housemate, .. } = access.invited(db, code)
  if access.has_place(db, user, key.0) {
    fail calls.invalid("You're already in this house. Send this link to {housemate.name}.")
  }

  db.housemates.put(key, Housemate { ..housemate, place: :taken(user.id) })
  key.0
}

// Ends a link that may have reached the wrong person, and makes another.
export mutation renew(user: User, edit db: State, edit tx: Tx, house_id: Text, id: Text) {
  saved = access.housemate(db, access.organizer_for(db, user, house_id), id)
  if saved.place is :taken(_) { fail calls.invalid("{saved.name} has already joined.") }
  db.housemates.put((house_id, id), Housemate { ..saved, place: :invited(tx.new_id()) })
}
