// The question before a share is marked as paid.
import test_tabs { BrowserTab, css }
import server/scenarios
import ./main { play }
import ./sample_house { elm_street, february_bill, owed_to, settling }
import ./statements
import ./transfers

with scenarios
with test_tabs

const on_bill = "Mark paid: Bo"
const on_card = "Mark paid: Bo, Electricity, Feb 1 to Feb 28, 2027"

fn question(tab: BrowserTab) -> Text { tab.texts(css("dialog p")).join(" ") }

// Presses a button, and returns the question that it asks, or "" if it asks none.
fn press(tab: BrowserTab, button: Str) -> Text {
  tab.click(button)
  question(tab)
}

fn asked(payments: Str, outcome: Str) -> Text {
  "{payments}, which already counts toward your balance. If you mark this share as paid too, {outcome}."
}

test "the payer is asked before marking a share that has been paid by a payment" {
  play(() => {
    elm = elm_street()
    id = elm.enter_and_close(february_bill, "Ann")
    _ = elm.pay(elm.bo, :sender, "Ann", 50)
    (tab, warning) = (
      elm.ann.open_tab("/houses/{elm.id}/bills/{id}"),
      asked("Bo has paid you $50.00", "you'll owe Bo $50.00"),
    )
    expect press(tab, on_bill) == warning
    tab.click("Leave it unpaid")
    expect owed_to(elm.ann, elm.id) == "Bo 0.00, Cy 50.00"
    expect tab.texts(css("tbody .badge")) == ["Unpaid", "Unpaid"]

    tab.click("Bills")
    expect press(tab, on_card) == warning
    tab.click("Mark it paid")
    expect tab.texts(css(".debts h3")).sorted() == ["Cy owes you $50.00", "You owe Bo $50.00"]

    tab.click("Electricity, Feb 1 to Feb 28, 2027")
    expect press(tab, "Mark paid: Cy") == "" and press(tab, "Mark unpaid: Bo") == ""
    expect owed_to(elm.ann, elm.id) == "Bo 0.00"
  })
}

test "the one who owes is asked too, about just their own payments that aren't canceled" {
  play(() => {
    elm = elm_street()
    _ = elm.enter_and_close(february_bill, "Ann")
    bos = [elm.pay(elm.bo, :sender, "Ann", 20), elm.pay(elm.bo, :sender, "Ann", 10)]
    _ = elm.pay(elm.ann, :sender, "Bo", 8)
    tab = elm.bo.open_tab("/")
    expect tab.texts(css(".debts h3")) == ["You owe Ann $28.00"]
    expect press(tab, on_card) == asked("You've paid Ann $30.00", "Ann will owe you $22.00")
    tab.click("Leave it unpaid")

    for id in bos { elm.bo.send(Server.transfers.cancel(elm.id, id)) }
    expect press(tab, on_card) == ""
    expect tab.texts(css(".debts h3")) == ["You owe Ann $8.00"]
  })
}

test "a payment that has been settled asks nothing" {
  play(() => {
    elm = elm_street()
    _ = elm.enter_and_close(february_bill, "Ann")
    _ = elm.pay(elm.bo, :sender, "Ann", 50)
    _ = elm.bo.send(settling(elm.bo, elm.id, "Ann"))
    id = elm.enter_and_close(february_bill, "Ann")
    expect press(elm.ann.open_tab("/houses/{elm.id}/bills/{id}"), on_bill) == ""
    expect owed_to(elm.bo, elm.id) == ""
  })
}
