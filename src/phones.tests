// Reading a bill's amounts on a phone. test/amounts.py tries every screen, width and currency.
import test_tabs { BrowserTab, css }
import server/scenarios
import ../share/bill { Bill }
import ../share/dates { day }
import ../share/money { Amount, Currency }
import ./account { joined }
import ./bills
import ./houses
import ./main { play }
import ./page_steps { open_bill }
import ./sample_house { february_bill }

with scenarios
with test_tabs

// Ann lives alone, and opens this bill on a phone.
fn bill_on_phone(currency: Currency, fixed: Amount, usage: Amount) -> BrowserTab {
  ann = joined("Ann")
  house = ann.send(Server.houses.start("Elm Street", currency, day(1, 1)))
  id = ann.send(Server.bills.add(house, Bill { ..february_bill, fixed, usage }))
  tab = open_bill(ann, house, id)
  tab.resize(360, 800)
  tab
}

// Each of a night's dates is on one line, and its cost is in type of about that size.
fn expect_first_night(tab: BrowserTab, cost: Str) {
  expect tab.texts(css(".cost"))[0].ends_with(cost)
  line = tab.bounding_boxes(css(".night .date"))[0].height
  expect tab.bounding_boxes(css(".cost"))[0].height < 1.5 * line
  expect not tab.overflows_horizontally(css(".night:has(.cost)"))
}

fn expect_figures(tab: BrowserTab, amounts: [Text]) {
  figures = css(".stats dd")
  expect tab.texts(figures).map(it => it.replace("\u{a0}", " ")) == amounts
  expect not tab.overflows_horizontally(css("html, .stats, .stats *"))
  boxes = tab.bounding_boxes(figures)
  for i, box in boxes { expect not boxes[..i].any(other => other.overlaps(box)) }
}

test "a night's cost in Canadian dollars is on one line" {
  play(() => expect_first_night(bill_on_phone(:cad, 30, 110), "5.01"))
}

test "a bill in Swiss francs has each night's cost on one line, and its figures apart" {
  play(() => {
    tab = bill_on_phone(:chf, 30, 1100)
    expect_figures(tab, ["CHF 1,130.00", "CHF 1,130.00", "CHF 30.00", "CHF 1,100.00"])
    expect_first_night(tab, "40.37")
  })
}

test "the largest bill's figures can all be read" {
  play(() => {
    (whole, half) = ("CHF 2,000,000.00", "CHF 1,000,000.00")
    expect_figures(bill_on_phone(:chf, 1_000_000, 1_000_000), [whole, whole, half, half])
  })
}
