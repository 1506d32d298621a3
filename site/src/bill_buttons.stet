// What the organizer can do to an open bill.
import calls
import router
import widgets/dialog
import ../../src/bills
import ../../src/houses { MyHouse }
import ../../src/statements { Statement }
import ./bill_forms { BillEditor }

pub view OrganizerButtons(house: MyHouse, statement: Statement) {
  live deleting = calls.deciding_on(statement.bill)
  var is_editing = false

  fn delete() {
    if await dialog.confirm("Delete this bill?", accept: "Delete it", is_destructive: true) {
      await Server.bills.delete(house.id, statement.id, @deleting.seen)
      router.replace("/houses/{house.id}")
    }
  }

  <div class="row end">
    <button class="ghost" on.click={await delete()}>"Delete"</button>
    <button class="ghost" on.click={@is_editing = true}>"Edit"</button>
  </div>
  if @is_editing {
    <BillEditor
      house={house}
      id={statement.id}
      bill={statement.bill}
      on.close={@is_editing = false}
    />
  }
}
