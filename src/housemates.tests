import server/scenarios
import ../share/dates { day }
import ./account { joined }
import ./main { play }
import ./sample_house { person, since_january, start_house }
import ./houses

with scenarios

test "the organizer adds a housemate, moves them out and removes them" {
  play(() => {
    (ann, house) = start_house()
    id = ann.send(Server.housemates.add(house, since_january("Bo")))
    leaving = Details { name: "Bo", stay: Stay { first: day(1, 1), last: day(2, 10) } }
    _ = ann.send(Server.housemates.update(house, id, Edit.of(since_january("Bo"), leaving)))
    expect person(ann, house, "Bo").details == leaving
    ann.send(Server.housemates.remove(house, Seen.of(person(ann, house, "Bo"))))
    expect ann.send(Server.housemates.list(house)).map(it => it.details.name) == ["Ann"]
  })
}

test "two housemates can't have the same name" {
  play(() => {
    (ann, house) = start_house()
    id = ann.send(Server.housemates.add(house, since_january("Bo")))
    expect ann.send(Server.housemates.add(house, since_january(" bo"))) fails e
      and e.message.contains("has that name")
    renaming = Edit.of(since_january("Bo"), since_january("ANN"))
    expect ann.send(Server.housemates.update(house, id, renaming)) fails e
      and e.message.contains("has that name")
  })
}

test "the organizer can't be removed" {
  play(() => {
    (ann, house) = start_house()
    expect ann.send(Server.housemates.remove(house, Seen.of(person(ann, house, "Ann")))) fails e
      and e.message == "Make someone else the organizer first."
  })
}

test "a stranger can't tell that a house exists" {
  play(() => {
    ((_, house), stranger) = (start_house(), joined("Mal"))
    expect stranger.send(Server.houses.mine()).is_empty()
    for id in [house, "no-such-house"] {
      expect stranger.send(Server.housemates.list(id)) fails e
        and e.message == "That isn't one of your houses."
    }
  })
}
