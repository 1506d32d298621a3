import test_tabs { css }
import server/scenarios { TestClient }
import ../share/dates { Stay, day, february }
import ./account { sign_in_by_form }
import ./housemates { Details }
import ./invitations
import ./main { play }
import ./sample_house { elm_street, invite, move_in, remove, since_january, start_house }

with scenarios

// Each person's first six nights of February, as the asker sees them. A digit is how many slept in
// the house on that person's account, and a dot is a night that isn't shown.
fn first_nights(asker: TestClient, house: Str) -> List<Text> {
  asker.send(Server.nights.in_month(house, day(2, 1).year_month())).people.map(shown => {
    digits = shown.calendar.nights[..6].map(night => night.map(it => "{it.sleepers()}") else ".")
    "{shown.name} {digits.join("")}"
  })
}

test "absences and guests change only the caller's calendar, and leave each other alone" {
  play(() => {
    elm = elm_street()
    elm.bo.send(Server.nights.set_away(elm.id, true, february(2, 4)))
    elm.bo.send(Server.nights.set_guests(elm.id, 2, february(4, 5)))
    elm.ann.send(Server.nights.set_away(elm.id, false, february(1, 28)))
    expect first_nights(elm.cy, elm.id) == ["Ann 111111", "Bo 100231", "Cy 111111"]

    elm.bo.send(Server.nights.set_away(elm.id, false, february(3, 4)))
    expect first_nights(elm.cy, elm.id)[1] == "Bo 101331"
  })
}

test "someone can only record and see the nights of their own stay" {
  play(() => {
    (ann, house) = start_house()
    di = move_in(ann, house, Details {
      name: "Di",
      stay: Stay { first: day(2, 2), last: day(2, 4) },
    })

    ann.send(Server.nights.set_away(house, true, february(4, 6)))
    for period in [february(1, 2), february(4, 5)] {
      expect di.send(Server.nights.set_away(house, true, period)) fails e
        and e.message.contains("outside your stay")
    }

    expect first_nights(di, house) == ["Ann .110..", "Di .111.."]
    expect first_nights(ann, house) == ["Ann 111000", "Di .111.."]
  })
}

test "someone who is in two houses has a calendar in each" {
  play(() => {
    (elm, (di, cottage)) = (elm_street(), start_house("Di"))
    _ = elm.bo.send(Server.invitations.accept(invite(di, cottage, since_january("Bo"))))
    elm.bo.send(Server.nights.set_away(elm.id, true, february(1, 6)))
    expect first_nights(di, cottage) == ["Di 111111", "Bo 111111"]
  })
}

test "the organizer can't wipe someone's nights by removing them and inviting them back" {
  play(() => {
    elm = elm_street()
    elm.cy.send(Server.nights.set_away(elm.id, true, february(1, 2)))
    remove(elm.ann, elm.id, "Cy")
    expect first_nights(elm.cy, elm.id) fails e and e.kind is :not_found
    _ = elm.cy.send(Server.invitations.accept(invite(elm.ann, elm.id, since_january("Cy"))))
    expect first_nights(elm.cy, elm.id)[2] == "Cy 001111"
  })
}

// ## Through the page

test "a housemate picks nights on the calendar, from either end and across months" with test_tabs {
  play(() => {
    (ann, house) = start_house()
    tab = ann.open_tab("/houses/{house}/nights")
    tab.click("Mar 2: home")
    tab.click("Previous month")
    tab.click("Feb 27: home")
    expect tab.texts(css("[aria-pressed=true] .date")) == ["27", "28"]
    tab.click("I'm away")
    expect tab.is_visible("Saved 4 nights away: Feb 27 to Mar 2, 2027.")
    expect tab.texts(css(".night.away .date")) == ["27", "28"]

    tab.click("Next month")
    tab.click("Mar 2: away")
    tab.click("I'm home")
    tab.click("Mar 1: away")
    tab.type("Guests each night", "2 guests")
    tab.click("Save guests")
    expect tab.texts(css(".night.away .date")) == ["1"] and tab.is_visible("Mar 1: away, 2 guests")
  })
}

test "Enter saves what its button says, and in a field it saves nothing" with test_tabs {
  (control, expected) = each(
    ("First night", "101111"),
    ("Last night", "101111"),
    ("Guests each night", "101111"),
    ("I'm away", "100111"),
    ("I'm home", "111111"),
    ("Save guests", "123111"),
  )
  play(() => {
    (ann, house) = start_house()
    ann.send(Server.nights.set_away(house, true, february(2, 2)))
    tab = ann.open_tab("/houses/{house}/nights")
    tab.type("Guests each night", "2 guests")
    tab.type("First night", "2027-02-02")
    tab.type("Last night", "2027-02-03")
    tab.press_in(control, "enter")
    expect first_nights(ann, house) == ["Ann {expected}"]
  })
}

test "a month starts under its weekday, and nights before moving in can't be picked"
    with test_tabs {
  play(() => {
    (ann, house) = start_house()
    tab = ann.open_tab("/houses/{house}/nights?month=2027-01")

    // January 1, 2027 is a Friday.
    expect tab.texts(css(".weekday"))[tab.count(css(".blank"))] == "Fri"
    tab.click("Previous month")
    expect tab.is_disabled("Dec 31: not living here")
  })
}

test "mistyped dates are explained" with test_tabs {
  play(() => {
    (ann, house) = start_house()
    tab = ann.open_tab("/houses/{house}/nights")
    for (last, reason) in [
      ("2027-03-04", "The last night can't be before the first."),
      ("2029-03-06", "That's more than a year of nights."),
      ("2207-03-06", "Enter a date from 2000 to 2099."),
    ] {
      tab.type("First night", "2027-03-05")
      tab.type("Last night", last)
      tab.click("I'm away")
      expect tab.has_text(css("form"), reason)
    }
  })
}

test "the house's strips follow what the others record" with test_tabs {
  play(() => {
    elm = elm_street()
    tab = elm.cy.open_tab("/houses/{elm.id}/nights?month=2027-02")
    elm.bo.send(Server.nights.set_away(elm.id, true, february(9, 9)))
    elm.bo.send(Server.nights.set_guests(elm.id, 2, february(20, 22)))
    expect scenarios.becomes_true(5s, () => tab.texts(css(".strip b")) == ["2", "2", "2"])
    expect tab.attribute(css(".strip .away"), "data-tip") == "Feb 9: away"
    expect tab.name_of(css(".strip:has(.away)")) == "Bo's nights: 27 home, 1 away, 6 for guests"
    expect tab.count(css(".night.away")) == 0
  })
}

test "the calendar opens on the reader's own today, and moves on at midnight" with test_tabs {
  play(() => {
    (_, house) = start_house()
    tab = test_tabs.open_blank_tab()

    // It's 11 at night on February 28 there.
    tab.set_time_zone("Pacific/Honolulu")
    tab.visit("/houses/{house}/nights")
    sign_in_by_form(tab, "Ann", "a-password")
    expect tab.name_of(css(".night[aria-current]")) == "Feb 28: home"
    scenarios.wait(61m)
    expect tab.name_of(css(".night[aria-current]")) == "Mar 1: home"
  })
}

test "someone with only a keyboard can find out when a housemate is away" with test_tabs {
  play(() => {
    elm = elm_street()
    elm.bo.send(Server.nights.set_away(elm.id, true, february(9, 11)))
    tab = elm.cy.open_tab("/houses/{elm.id}/nights?month=2027-02")
    tab.press_in("List absences and guests", "enter")
    expect tab.texts(css("details dt")) == ["Ann", "Bo", "Cy"]
    expect tab.texts(css("details dd"))
      == ["None to show", "Feb 9 to Feb 11, 2027: away", "None to show"]
  })
}

// Turns "Feb 2 to Feb 3, 2027: away" into the tooltips "Feb 2: away" and "Feb 3: away".
fn as_tooltips(line: Str) -> List<Text> {
  (run, some(what)) = line.cut_text(", 2027: ") else return []
  ends = run.words().list().filter_map(word => word.to_int())
  List.filled_by(ends[ends.size - 1] - ends[0] + 1, i => "Feb {ends[0] + i}: {what}")
}

test "the list of dates says just what a strip's tooltips do" (choices: [(Bool, Bool); 5])
    with test_tabs {
  set_time_limit(5m)
  play(() => {
    (ann, house) = start_house()
    for i, (is_away, has_guest) in choices {
      night = february(24 + i, 24 + i)
      ann.send(Server.nights.set_away(house, is_away, night))
      ann.send(Server.nights.set_guests(house, Int(has_guest), night))
    }

    tab = ann.open_tab("/houses/{house}/nights?month=2027-02")
    tab.press_in("List absences and guests", "enter")
    tooltips = List.filled_by(
      5,
      i => tab.attribute(css(".strip > :nth-child({24 + i})"), "data-tip") else never,
    )
    expect tab.texts(css("details dd")).flat_map(line => as_tooltips(line))
      == tooltips.filter(tip => not tip.ends_with("home"))
  })
}
