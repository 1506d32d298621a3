import calls { Edit, Seen }
import tasks
import test_tabs { css, open_tab }
import server/scenarios { becomes_true }
import ./account { join_by_form, joined }
import ./housemates
import ./houses
import ./main { play }
import ./sample_house { elm_street, invite, person, since_january, start_house }

with scenarios

test "of three people who use one link at once, exactly one gets in" {
  play(() => {
    simulate(only: [], () => {
      (ann, house) = start_house()
      accepting = Server.invitations.accept(invite(ann, house, since_january("Bo")))
      people = ["Bo", "Cy", "Di"].map(name => joined(name))
      replies = tasks.map_index(people.size, i => people[i].post_call(accepting))
      expect replies.count(reply => reply.status() == 200) == 1
      expect people.sum(someone => someone.send(Server.houses.mine()).size) == 1
    })
  })
}

test "a new link ends the old one, but can't take away a place that's taken" {
  play(() => {
    ((ann, house), bo) = (start_house(), joined("Bo"))
    old_code = invite(ann, house, since_january("Bo"))
    renewing = Server.invitations.renew(house, person(ann, house, "Bo").id)
    ann.send(renewing)
    expect bo.send(Server.invitations.accept(old_code)) fails e and e.kind is :not_found
    _ = bo.send(Server.invitations.accept(person(ann, house, "Bo").invitation else never))
    expect ann.send(renewing) fails e and e.message == "Bo has already joined."
  })
}

test "the organizer can't take a second place" {
  play(() => {
    (ann, house) = start_house()
    code = invite(ann, house, since_january("Bo"))
    expect ann.send(Server.invitations.accept(code)) fails e
      and e.message == "You're already in this house. Send this link to Bo."
  })
}

test "a housemate can't see an invitation, or change who lives there" {
  play(() => {
    elm = elm_street()
    _ = invite(elm.ann, elm.id, since_january("Di"))
    di = person(elm.bo, elm.id, "Di")
    expect di.invitation is none

    renaming = Edit.of(di.details, since_january("Dee"))
    expect elm.bo.post_call(Server.housemates.add(elm.id, since_january("Ed"))).status() == 403
    expect elm.bo.post_call(Server.housemates.update(elm.id, di.id, renaming)).status() == 403
    expect elm.bo.post_call(Server.housemates.remove(elm.id, Seen.of(di))).status() == 403
    expect elm.bo.post_call(Server.invitations.renew(elm.id, di.id)).status() == 403
  })
}

test "someone with no account follows a link, joins and takes their place" with test_tabs {
  play(() => {
    (ann, house) = start_house()
    code = invite(ann, house, since_january("Bo"))
    anns_tab = ann.open_tab("/houses/{house}/housemates")
    anns_tab.click("Invite Bo")
    anns_tab.click("Copy link")
    expect anns_tab.copied()?.ends_with("/join#{code}") == true

    tab = open_tab("/join#{code}", browser: "phone")
    join_by_form(tab, "Robert")
    tab.click("Join as Bo")
    expect tab.address().starts_with("/houses/{house}")
    expect becomes_true(5s, () => not anns_tab.is_visible("Hasn't joined"))
    tab.visit("/join#{code}")
    expect tab.has_text(css("main"), "That invitation has been used or replaced.")
  })
}
