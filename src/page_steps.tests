// The steps that several files' tests take in the page.
import test_tabs { BrowserTab, css }
import server/scenarios { TestClient }

pub fn open_bill(reader: TestClient, house: Str, id: Str) -> BrowserTab {
  reader.open_tab("/houses/{house}/bills/{id}")
}

// Types a bill's first and last nights, and its charges, into the form that's open.
pub fn fill_in(tab: BrowserTab, nights: (Str, Str), fixed: Str, usage: Str) {
  tab.type("First night", nights.0)
  tab.type("Last night", nights.1)
  tab.type("Fixed charge", fixed)
  tab.type("Charge for use", usage)
}

// What the open dialog asks, or "" if there's none.
pub fn question(tab: BrowserTab) -> Text { tab.texts(css("dialog p")).join(" ") }

// Presses a button, and returns the question that it asks.
pub fn press(tab: BrowserTab, button: Str) -> Text {
  tab.click(button)
  question(tab)
}

// Asks to close the bill, and cancels.
pub fn closing_question(tab: BrowserTab) -> Text {
  asked = press(tab, "Close the bill")
  tab.click("Cancel")
  asked
}

// All that it asks of an ordinary bill of Ann's.
pub const usual_closing_question = "Its shares become final, and are owed to Ann. It can't be reopened. Check that everyone has recorded their nights."
