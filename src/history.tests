// The History screen's list of payments, settlements and marks.
import calls { Edit }
import test_tabs { BrowserTab, css }
import server/scenarios { TestClient, wait }
import ./housemates
import ./main { play }
import ./sample_house {
  ElmStreet, elm_street, february_bill, history_of, invite, mark, owed_to, person, remove, settling,
  since_january, three_bills,
}
import ./invitations
import ./transfers

with scenarios

fn entries(asker: TestClient, house: Str) -> List<Entry> {
  asker.send(Server.history.page(house, none)).entries
}

// Bo paid Ann $10. A minute later she recorded $25 more, and a minute after that he canceled it.
fn two_payments() -> ElmStreet {
  (elm, _) = three_bills()
  _ = elm.pay(elm.bo, :sender, "Ann", 10, note: "Cash")
  wait(1m)
  more = elm.pay(elm.ann, :receiver, "Bo", 25)
  wait(1m)
  elm.bo.send(Server.transfers.cancel(elm.id, more))
  elm
}

test "both people see a payment, who recorded it and who first canceled it, and nobody else does" {
  play(() => {
    elm = two_payments()
    wait(1m)
    elm.ann.send(Server.transfers.cancel(elm.id, entries(elm.ann, elm.id)[0].id))
    for party in [elm.ann, elm.bo] {
      [more, cash] = entries(party, elm.id) else panic("there are two")
      expect (more.cents, more.sender, more.receiver, more.recorded.name)
        == (2500, "Bo", "Ann", "Ann")
      expect more.reversed is some(act)
        and act.name == "Bo"
        and 1m <= act.at - more.recorded.at < 2m
      expect (cash.cents, cash.covered, cash.recorded.name) == (1000, :payment("Cash", false), "Bo")
      expect cash.reversed is none and cash.may_reverse and not more.may_reverse
    }

    expect entries(elm.cy, elm.id).is_empty()
  })
}

test "the organizer is sent nothing of other people's payment or settlement" {
  play(() => {
    (elm, _) = three_bills()
    _ = [elm.pay(elm.cy, :sender, "Bo", 5), elm.bo.send(settling(elm.bo, elm.id, "Cy"))]
    expect entries(elm.cy, elm.id).map(it => it.cents) == [0, 500]
    expect entries(elm.ann, elm.id).is_empty()
  })
}

test "someone's history has what they did in each of their places, and is kept through a removal" {
  play(() => {
    elm = two_payments()
    _ = elm.pay(elm.bo, :receiver, "Cy", 1)
    remove(elm.ann, elm.id, "Bo")
    expect entries(elm.bo, elm.id).map(it => it.may_reverse) == [true, false, false]
    code = invite(elm.ann, elm.id, since_january("Bo"))
    _ = elm.pay(elm.cy, :sender, "Bo", 2)
    _ = elm.bo.send(Server.invitations.accept(code))
    expect entries(elm.bo, elm.id).map(it => it.cents) == [200, 100, 2500, 1000]
  })
}

test "a payment has the names of its day, a mark those of its bill, and the card the present one" {
  play(() => {
    elm = elm_street()
    id = elm.enter_and_close(february_bill, "Ann")
    _ = elm.pay(elm.bo, :sender, "Ann", 10)
    bo = person(elm.ann, elm.id, "Bo")
    renaming = Edit.of(bo.details, since_january("Robert"))
    _ = elm.ann.send(Server.housemates.update(elm.id, bo.id, renaming))
    _ = elm.pay(elm.bo, :sender, "Ann", 5)
    mark(elm.bo, elm.id, id, "Bo", true)

    expect owed_to(elm.ann, elm.id) == "Cy 50.00, Robert -15.00"
    expect history_of(elm.ann, elm.id) == [
      "mark of 50.00 from Bo, by Bo",
      "payment of 5.00 from Robert, by Robert",
      "payment of 10.00 from Bo, by Bo",
    ]
  })
}

test "a page can end at a mark, and the next goes on from there even if it's taken off" {
  play(() => {
    (elm, bills) = three_bills()
    _ = elm.pay(elm.bo, :sender, "Ann", 2)
    mark(elm.bo, elm.id, bills.gas, "Ann", true)
    mark(elm.bo, elm.id, bills.electricity, "Bo", true)
    for _ in 0..24 { _ = elm.pay(elm.bo, :sender, "Ann", 1) }
    first = elm.bo.send(Server.history.page(elm.id, none))
    expect first.entries.map(it => it.cents) == List.filled(24, 100) + [5000]
    if each(false, true) { mark(elm.bo, elm.id, bills.electricity, "Bo", false) }
    second = elm.bo.send(Server.history.page(elm.id, first.next))
    expect second.entries.map(it => it.cents) == [2000, 200] and second.next is none
  })
}

// ## Through the page

test "a settlement lists what it covered, and stays once it's undone" with test_tabs {
  play(() => {
    elm = two_payments()
    _ = elm.bo.send(settling(elm.bo, elm.id, "Ann"))
    tab = elm.ann.open_tab("/")
    tab.click("History")
    expect tab.texts(css("article h2"))
      == ["Settled up with Bo", "Bo paid you $25.00", "Bo paid you $10.00"]
    expect tab.texts(css("article p")) == ["Bo paid you $20.00.", "Cash"]
    expect tab.texts(css("article .number")) == ["$50.00", "-$20.00", "-$10.00"]
    expect tab.texts(css("article li"))[0] == "Electricity, Bo's share Feb 1 to Feb 28, 2027 $50.00"
    expect tab.texts(css("article .badge, article button")) == ["Undo", "Canceled", "Settled"]

    wait(1m)
    tab.click("Undo settling $20.00 with Bo")
    tab.click("Undo it")
    expect tab.texts(css("article .badge, article button")) == ["Undone", "Canceled", "Cancel"]
    expect tab.count(css("article li")) == 3 and owed_to(elm.bo, elm.id) == "Ann -20.00, Cy 5.00"
    expect tab.texts(css(".acts small")).map(it => it.replace("\u{202f}", " ")) == [
      "Recorded by Bo, Mar 1, 2027, 9:02 AM",
      "Undone by Ann, Mar 1, 2027, 9:03 AM",
      "Recorded by Ann, Mar 1, 2027, 9:01 AM",
      "Canceled by Bo, Mar 1, 2027, 9:02 AM",
      "Recorded by Bo, Mar 1, 2027, 9:00 AM",
    ]

    tab.click("Cancel $10.00 from Bo to Ann")
    tab.click("Cancel it")
    expect owed_to(elm.bo, elm.id) == "Ann -30.00, Cy 5.00"
  })
}

test "a long history is in pages, which have each entry once" with test_tabs {
  count = each(0, 25, 26)
  play(() => {
    elm = elm_street()
    for _ in 0..count { _ = elm.pay(elm.bo, :sender, "Ann", 1) }
    tab = elm.bo.open_tab("/houses/{elm.id}/history")
    expect tab.is_visible("No payments or settlements yet") == (count == 0)
    expect tab.count(css("article")) == min(count, 25) and tab.is_visible("Older") == (count > 25)
    if count <= 25 { return }
    tab.click("Older")
    expect tab.count(css("article")) == 1 and not tab.is_visible("Older")
    tab.click("Newest")
    expect tab.count(css("article")) == 25
  })
}

// This first waits for an open screen to follow any change.
fn listed(tab: BrowserTab) -> List<Text> {
  wait(5s)
  tab.texts(css("article")).map(it => it.replace("\u{202f}", " "))
}

test "a share's two people see who first marked it as paid and when, for as long as it's marked"
    with test_tabs {
  play(() => {
    elm = elm_street()
    id = elm.enter_and_close(february_bill, "Bo")
    [anns, bos, cys] =
      [elm.ann, elm.bo, elm.cy].map(it => it.open_tab("/houses/{elm.id}/history")) else never
    mark(elm.cy, elm.id, id, "Cy", true)
    rest = "Electricity, Feb 1 to Feb 28, 2027 Marked by Cy, Mar 1, 2027, 9:00 AM"
    marked: List<List<Text>> = [
      ["Cy's $50.00 to you is marked as paid {rest}"],
      ["Your $50.00 to Bo is marked as paid {rest}"],
      [],
    ]
    expect [bos, cys, anns].map(listed) == marked

    wait(1m)
    mark(elm.bo, elm.id, id, "Cy", true)
    expect [bos, cys, anns].map(listed) == marked
    remove(elm.ann, elm.id, "Cy")
    expect [bos, cys, anns].map(listed) == marked

    cys.click("Electricity, Feb 1 to Feb 28, 2027")
    expect cys.address() == "/houses/{elm.id}/bills/{id}"
    cys.back()
    anns.visit("/houses/{elm.id}/bills/{id}")
    expect anns.texts(css("tbody td:last-child")) == ["Unpaid Mark paid", "Nothing due", "Paid"]

    mark(elm.bo, elm.id, id, "Cy", false)
    expect listed(bos).is_empty() and listed(cys).is_empty()
    expect owed_to(elm.cy, elm.id) == "Bo -50.00"
  })
}

test "a mark is listed in order among payments and settlements, and a settled share has none"
    with test_tabs {
  play(() => {
    elm = elm_street()
    first = elm.enter_and_close(february_bill, "Ann")
    _ = elm.pay(elm.bo, :sender, "Ann", 50)
    _ = elm.bo.send(settling(elm.bo, elm.id, "Ann"))
    second = elm.enter_and_close(february_bill, "Ann")
    for id in [second, first] { mark(elm.ann, elm.id, id, "Bo", true) }
    tab = elm.ann.open_tab("/houses/{elm.id}/history")
    expect tab.texts(css("article h2"))
      == ["Bo's $50.00 to you is marked as paid", "Settled up with Bo", "Bo paid you $50.00"]
    expect tab.attribute(css("article a"), "href") == "/houses/{elm.id}/bills/{second}"
  })
}
