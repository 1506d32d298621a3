// What the organizer can do to an open bill.
import calls
import icons { Icon }
import locale
import router
import widgets/dialog
import ../../share/money { Currency }
import ../../src/bills
import ../../src/comparisons { Comparison }
import ../../src/houses { MyHouse }
import ../../src/statements { Review }
import ./bill_forms { BillEditor }
import ./words

// `waiting` names those who share the bill but haven't joined.
pub view OrganizerButtons(
  house: MyHouse,
  id: Text,
  review: Review,
  payer: Text,
  waiting: List<Text>,
  comparison: Comparison?,
) {
  live deleting = calls.deciding_on(review.bill)
  live closing = calls.deciding_on(review)
  var is_editing = false
  var is_asking = false

  fn close() {
    @is_asking = false
    await Server.bills.close(house.id, id, @closing.seen)
  }

  fn delete() {
    if await dialog.confirm("Delete this bill?", accept: "Delete it", is_destructive: true) {
      await Server.bills.delete(house.id, id, @deleting.seen)
      router.replace("/houses/{house.id}")
    }
  }

  <div class="row end">
    <button class="ghost" on.click={await delete()}>"Delete"</button>
    <button class="ghost" on.click={@is_editing = true}>"Edit"</button>
    <button class="primary" on.click={@is_asking = true}>
      <Icon name={icons.lock}/>"Close the bill"
    </button>
  </div>
  if @is_editing {
    <BillEditor house={house} id={id} bill={review.bill} on.close={@is_editing = false}/>
  }

  // `dialog.confirm` would keep the words that it opened with, and this has to follow the bills.
  if @is_asking {
    <dialog.AlertDialog
      class="confirm"
      aria-labelledby="closing-title"
      aria-describedby="closing-warning closing-detail"
      on.close={@is_asking = false}
    >
      <h2 id="closing-title">"Close this bill?"</h2>
      if comparison is some(it) and it.is_far_off {
        <AmountsWarning comparison={it} currency={house.currency}/>
      }
      <p id="closing-detail">
        "Its shares become final, and are owed to {payer}. It can't be reopened. Check that everyone has recorded their nights.{waiting_notice(waiting)}"
      </p>
      <div class="confirm-buttons">
        <button type="button" autofocus on.click={@is_asking = false}>"Cancel"</button>
        <button type="button" class="primary" on.click={await close()}>"Close it"</button>
      </div>
    </dialog.AlertDialog>
  }
}

view AmountsWarning(comparison: Comparison, currency: Currency) {
  <p id="closing-warning" class="alert warning" role="alert">
    <Icon name={icons.triangle_alert}/>
    <span>
      <strong>"Check the amounts:"</strong>
      " the bill before was {words.money(comparison.earlier_daily, currency)} a day, and this one is {words.money(comparison.daily, currency)} a day."
    </span>
  </p>
}

fn waiting_notice(names: [Text]) -> Text {
  match names {
    [] => ""
    [name] => " {name} hasn't joined, so is counted as home."
    else => " {locale.list(names)} haven't joined, so are counted as home."
  }
}
