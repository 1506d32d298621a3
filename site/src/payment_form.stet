// The dialog that records a payment. A click outside an AlertDialog loses no typing.
import widgets/dialog { AlertDialog }
import ../../share/lines { Party }
import ../../src/housemates
import ../../src/houses { MyHouse }
import ../../src/transfers
import ./layout { Field, FormButtons }

// For a housemate, who can choose any other, or someone they've dealt with who has been removed.
pub view NewPayment(house: MyHouse, on.close) {
  live people = Server.housemates.list(house.id)
  live removed = Server.transfers.removed_partners(house.id)

  everyone = @people else return
  housemates_now = everyone.map(it => Party { id: it.id, name: it.details.name })
  former = @removed else return

  <PaymentDialog
    house={house}
    others={
      housemates_now.filter(it => it.id != house.my_id)
        + former.map(it => Party { ..it, name: "{it.name} (removed)" })
    }
    on.close={on.close()}
  />
}

// The form starts out on a payment from the reader, unless `is_to_me`.
pub view PaymentDialog(house: MyHouse, others: List<Party>, is_to_me: Bool = false, on.close) {
  // This is a var, so that the form doesn't turn around if the balance does.
  var first_side = if is_to_me or house.is_removed { "receiver" } else { "sender" }

  <AlertDialog aria-label="New payment" on.close={on.close()}>
    // allow(unchecked-edit): It only adds a payment, and suggests which way that went.
    <form
      on.submit={
        _ = await Server.transfers.record(house.id, form)
        form.reset()
        await on.close()
      }
    >
      <h2>"New payment"</h2>
      <div class="field-pair">
        <label>
          "With"
          <select name="other_id" required>
            if others.size != 1 { <option value="">"Choose someone"</option> }
            for other in others key other.id { <option value={other.id}>{other.name}</option> }
          </select>
        </label>
        <label>
          "Who paid"
          <select name="side" value={@first_side}>
            if not house.is_removed { <option value="sender">"I paid them"</option> }
            <option value="receiver">"They paid me"</option>
          </select>
        </label>
      </div>
      <Field label="Amount" name="amount" inputmode="decimal" required/>
      <Field label="Note (optional)" name="note"/>
      <p class="muted">
        "This changes your balance, and marks no share as paid. Only the two of you see it."
      </p>
      <FormButtons submit="Record" on.cancel={on.close()}/>
    </form>
  </AlertDialog>
}
