// What a bill says of a waiting place, which nobody has taken and so counts as home on every night.
import test_tabs { BrowserTab, css }
import server/scenarios { TestClient, becomes_true }
import ../share/dates { february }
import ./account { joined }
import ./bills
import ./invitations
import ./main { play }
import ./nights
import ./statements
import ./page_steps { closing_question, open_bill, usual_closing_question }
import ./sample_house {
  closing, february_bill, invite, move_in, remove, since_january, since_march, start_house,
}

with scenarios, test_tabs

data Pair { house: Text, bill: Text, ann: TestClient, bo: TestClient }

// Bo was away for all of the open bill, so it's $135 for Ann and $15 for him.
fn Pair.new() -> Pair {
  (ann, house) = start_house()
  bo = move_in(ann, house, since_january("Bo"))
  bo.send(Server.nights.set_away(house, true, february(1, 28)))
  Pair { house, bill: ann.send(Server.bills.add(house, february_bill)), ann, bo }
}

// Returns his new invitation's code.
fn Pair.add_bo_again(self) -> Text {
  remove(@ann, @house, "Bo")
  invite(@ann, @house, since_january("Bo"))
}

fn shares(tab: BrowserTab) -> List<Text> {
  totals = tab.texts(css("tbody strong"))
  names = tab.texts(css("tbody .titled"))
  List.filled_by(names.size, i => "{names[i]} {totals[i]}")
}

test "an open bill, and the question before closing it, name someone until they've joined" {
  play(() => {
    pair = Pair()
    tab = open_bill(pair.ann, pair.house, pair.bill)
    expect shares(tab) == ["A Ann $135.00", "B Bo $15.00"]

    code = pair.add_bo_again()
    tab.reload()
    expect shares(tab) == ["A Ann $75.00", "B Bo Hasn't joined, so counted as home $75.00"]
    expect closing_question(tab)
      == "{usual_closing_question} Bo hasn't joined, so is counted as home."

    _ = pair.bo.send(Server.invitations.accept(code))
    expect becomes_true(5s, () => shares(tab) == ["A Ann $135.00", "B Bo $15.00"])
    expect closing_question(tab) == usual_closing_question
  })
}

test "a closed bill goes on saying who hadn't joined" {
  play(() => {
    pair = Pair()
    code = pair.add_bo_again()
    tab = open_bill(pair.ann, pair.house, pair.bill)
    tab.click("Close the bill")
    tab.click("Close it")
    _ = pair.bo.send(Server.invitations.accept(code))
    if each(false, true) {
      scenarios.kill()
      scenarios.start([])
    }

    expect pair.bo.open_tab("/").texts(css(".debts h3")) == ["You owe Ann $75.00"]
    for reader in [pair.ann, pair.bo] {
      expect shares(open_bill(reader, pair.house, pair.bill))
        == ["A Ann $75.00", "B Bo Hadn't joined, so counted as home $75.00"]
    }
  })
}

test "everyone sees who hasn't joined, and the question names only those who share the bill" {
  play(() => {
    pair = Pair()
    for name in ["Cy", "Di"] { _ = invite(pair.ann, pair.house, since_january(name)) }
    _ = invite(pair.ann, pair.house, since_march("Ed"))
    expect shares(open_bill(pair.bo, pair.house, pair.bill)) == [
      "A Ann $47.50",
      "B Bo $7.50",
      "C Cy Hasn't joined, so counted as home $47.50",
      "D Di Hasn't joined, so counted as home $47.50",
    ]
    expect closing_question(open_bill(pair.ann, pair.house, pair.bill))
      == "{usual_closing_question} Cy and Di haven't joined, so are counted as home."
  })
}

test "someone who joins while the organizer is deciding stops the closing only if a share changes" {
  play(() => {
    pair = Pair()
    (bos_code, cys_code) = (pair.add_bo_again(), invite(pair.ann, pair.house, since_january("Cy")))
    before_bo = closing(pair.ann, pair.house, pair.bill)
    _ = pair.bo.send(Server.invitations.accept(bos_code))
    expect pair.ann.send(before_bo) fails e and e.code == "changed_elsewhere"

    before_cy = closing(pair.ann, pair.house, pair.bill)
    _ = joined("Cy").send(Server.invitations.accept(cys_code))
    pair.ann.send(before_cy)
    closed = pair.ann.send(Server.statements.one(pair.house, pair.bill))
    expect closed.shares.map(it => it.is_waiting) == [false, false, false]
  })
}
