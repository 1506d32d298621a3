import test_tabs { css }
import server/scenarios { TestClient, wait }
import ./main { play }
import ./sample_house {
  ElmStreet, elm_street, invite, owed_to, remove, settling, since_january, three_bills,
}
import ./invitations
import ./transfers

with scenarios

fn entries(asker: TestClient, house: Str) -> List<Entry> {
  asker.send(Server.history.page(house, none)).entries
}

// Bo paid Ann $10. A minute later she recorded $25 more, and a minute after that he canceled it.
fn two_payments() -> ElmStreet {
  (elm, _) = three_bills()
  _ = elm.pay(elm.bo, :sender, "Ann", 10, note: "Cash")
  wait(1m)
  more = elm.pay(elm.ann, :receiver, "Bo", 25)
  wait(1m)
  elm.bo.send(Server.transfers.cancel(elm.id, more))
  elm
}

test "both people see a payment, who recorded it and who first canceled it, and nobody else does" {
  play(() => {
    elm = two_payments()
    wait(1m)
    elm.ann.send(Server.transfers.cancel(elm.id, entries(elm.ann, elm.id)[0].id))
    for party in [elm.ann, elm.bo] {
      [more, cash] = entries(party, elm.id) else panic("there are two")
      expect (more.cents, more.sender, more.receiver, more.recorded.name)
        == (2500, "Bo", "Ann", "Ann")
      expect more.reversed is some(act)
        and act.name == "Bo"
        and 1m <= act.at - more.recorded.at < 2m
      expect (cash.cents, cash.covered, cash.recorded.name) == (1000, :payment("Cash", false), "Bo")
      expect cash.reversed is none and cash.may_reverse and not more.may_reverse
    }

    expect entries(elm.cy, elm.id).is_empty()
  })
}

test "the organizer is sent nothing of other people's payment or settlement" {
  play(() => {
    (elm, _) = three_bills()
    _ = [elm.pay(elm.cy, :sender, "Bo", 5), elm.bo.send(settling(elm.bo, elm.id, "Cy"))]
    expect entries(elm.cy, elm.id).map(it => it.cents) == [0, 500]
    expect entries(elm.ann, elm.id).is_empty()
  })
}

test "someone's history has what they did in each of their places, and is kept through a removal" {
  play(() => {
    elm = two_payments()
    _ = elm.pay(elm.bo, :receiver, "Cy", 1)
    remove(elm.ann, elm.id, "Bo")
    expect entries(elm.bo, elm.id).map(it => it.may_reverse) == [true, false, false]
    code = invite(elm.ann, elm.id, since_january("Bo"))
    _ = elm.pay(elm.cy, :sender, "Bo", 2)
    _ = elm.bo.send(Server.invitations.accept(code))
    expect entries(elm.bo, elm.id).map(it => it.cents) == [200, 100, 2500, 1000]
  })
}

// ## Through the page

test "a settlement lists what it covered, and stays once it's undone" with test_tabs {
  play(() => {
    elm = two_payments()
    _ = elm.bo.send(settling(elm.bo, elm.id, "Ann"))
    tab = elm.ann.open_tab("/")
    tab.click("History")
    expect tab.texts(css("article h2"))
      == ["Settled up with Bo", "Bo paid you $25.00", "Bo paid you $10.00"]
    expect tab.texts(css("article p")) == ["Bo paid you $20.00.", "Cash"]
    expect tab.texts(css("article .number")) == ["$50.00", "-$20.00", "-$10.00"]
    expect tab.texts(css("article li"))[0] == "Electricity, Bo's share Feb 1 to Feb 28, 2027 $50.00"
    expect tab.texts(css("article .badge, article button")) == ["Undo", "Canceled", "Settled"]

    wait(1m)
    tab.click("Undo settling $20.00 with Bo")
    tab.click("Undo it")
    expect tab.texts(css("article .badge, article button")) == ["Undone", "Canceled", "Cancel"]
    expect tab.count(css("article li")) == 3 and owed_to(elm.bo, elm.id) == "Ann -20.00, Cy 5.00"
    expect tab.texts(css(".acts small")).map(it => it.replace("\u{202f}", " ")) == [
      "Recorded by Bo, Mar 1, 2027, 9:02 AM",
      "Undone by Ann, Mar 1, 2027, 9:03 AM",
      "Recorded by Ann, Mar 1, 2027, 9:01 AM",
      "Canceled by Bo, Mar 1, 2027, 9:02 AM",
      "Recorded by Bo, Mar 1, 2027, 9:00 AM",
    ]

    tab.click("Cancel $10.00 from Bo to Ann")
    tab.click("Cancel it")
    expect owed_to(elm.bo, elm.id) == "Ann -30.00, Cy 5.00"
  })
}

test "someone who has been removed undoes a settlement from their history" with test_tabs {
  play(() => {
    (elm, _) = three_bills()
    remove(elm.ann, elm.id, "Bo")
    _ = elm.cy.send(settling(elm.cy, elm.id, "Bo"))
    tab = elm.bo.open_tab("/houses/{elm.id}/history")
    tab.click("Undo settling $5.00 with Cy")
    tab.click("Undo it")
    tab.click("Bills")
    expect tab.texts(css(".debts h3")) == ["You owe Ann $30.00", "Cy owes you $5.00"]
  })
}

test "a long history is in pages, which have each entry once" with test_tabs {
  count = each(0, 25, 26)
  play(() => {
    elm = elm_street()
    for _ in 0..count { _ = elm.pay(elm.bo, :sender, "Ann", 1) }
    tab = elm.bo.open_tab("/houses/{elm.id}/history")
    expect tab.is_visible("No payments or settlements yet") == (count == 0)
    expect tab.count(css("article")) == min(count, 25) and tab.is_visible("Older") == (count > 25)
    if count <= 25 { return }
    tab.click("Older")
    expect tab.count(css("article")) == 1 and not tab.is_visible("Older")
    tab.click("Newest")
    expect tab.count(css("article")) == 25
  })
}
