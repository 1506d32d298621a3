// What the organizer can do to an open bill.
import calls
import icons { Icon }
import locale
import router
import widgets/dialog
import ../../share/money { Currency }
import ../../src/bills
import ../../src/comparisons { Comparison }
import ../../src/houses { MyHouse }
import ../../src/statements { Review }
import ./bill_forms { BillEditor }
import ./words

// `waiting` names those who share the bill but haven't joined.
pub view OrganizerButtons(
  house: MyHouse,
  id: Text,
  review: Review,
  payer: Text,
  waiting: List<Text>,
  comparison: Comparison?,
) {
  live deleting = calls.deciding_on(review.bill)
  live closing = calls.deciding_on(review)
  var is_editing = false

  fn close() {
    detail = amounts_notice(comparison, house.currency)
      + "Its shares become final, and are owed to {payer}. It can't be reopened. Check that everyone has recorded their nights."
      + waiting_notice(waiting)
    if await dialog.confirm("Close this bill?", detail, accept: "Close it") {
      await Server.bills.close(house.id, id, @closing.seen)
    }
  }

  fn delete() {
    if await dialog.confirm("Delete this bill?", accept: "Delete it", is_destructive: true) {
      await Server.bills.delete(house.id, id, @deleting.seen)
      router.replace("/houses/{house.id}")
    }
  }

  <div class="row end">
    <button class="ghost" on.click={await delete()}>"Delete"</button>
    <button class="ghost" on.click={@is_editing = true}>"Edit"</button>
    <button class="primary" on.click={await close()}>
      <Icon name={icons.lock}/>"Close the bill"
    </button>
  </div>
  if @is_editing {
    <BillEditor house={house} id={id} bill={review.bill} on.close={@is_editing = false}/>
  }
}

fn amounts_notice(comparison: Comparison?, currency: Currency) -> Text {
  it = comparison else return ""
  if not it.is_far_off { return "" }
  "Check the amounts: the bill before was {words.money(it.earlier_daily, currency)} a day, and this one is {words.money(it.daily, currency)} a day. "
}

fn waiting_notice(names: [Text]) -> Text {
  match names {
    [] => ""
    [name] => " {name} hasn't joined, so is counted as home."
    else => " {locale.list(names)} haven't joined, so are counted as home."
  }
}
