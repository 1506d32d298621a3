// The dialogs that add a bill and edit one. A click outside an AlertDialog loses no typing.
import editing { Draft }
import widgets/dialog { AlertDialog }
import ../../share/bill { Bill, Utility }
import ../../share/dates { Period }
import ../../src/bills
import ../../src/houses { MyHouse }
import ../../src/statements
import ./layout { Field, FormButtons }
import ./words

pub view NewBill(house: MyHouse, on.close) {
  var draft = Draft<Bill>.blank()

  <AlertDialog aria-label="New bill" on.close={on.close()}>
    <form
      edits={edit @draft}
      key={house.id}
      on.submit={
        _ = await Server.bills.add(house.id, form)
        await on.close()
      }
    >
      <h2>"New bill"</h2>
      <BillFields bill={edit @draft} house={house}/>
      <FormButtons submit="Add" on.cancel={on.close()}/>
    </form>
  </AlertDialog>
}

pub view BillEditor(house: MyHouse, id: Text, bill: Bill, on.close) {
  var draft = Draft.of(bill)

  <AlertDialog aria-label="Edit bill" on.close={on.close()}>
    <form
      edits={edit @draft}
      key={id}
      on.submit={
        await Server.bills.update(house.id, id, form)
        await on.close()
      }
    >
      <h2>"Edit bill"</h2>
      <BillFields bill={edit @draft} house={house} id={id}/>
      <FormButtons submit="Save" on.cancel={on.close()}/>
    </form>
  </AlertDialog>
}

view BillFields(edit bill: Draft<Bill>, house: MyHouse, id: Text? = none) {
  <label>
    "Utility"
    <select value={edit @bill.utility}>
      for utility in Utility.all { <option value={utility.name}>{utility.label}</option> }
    </select>
  </label>
  <div class="field-pair">
    <Field label="First night" type="date" value={edit @bill.period.first} required/>
    <Field label="Last night" type="date" value={edit @bill.period.last} required/>
  </div>
  <DatesAdvice
    house_id={house.id}
    id={id}
    utility={@bill.utility.value()}
    period={@bill.period.value()}
  />
  <div class="field-pair">
    <Field
      label="Fixed charge"
      hint="Shared by all who live here."
      inputmode="decimal"
      value={edit @bill.fixed}
      required
    />
    <Field
      label="Charge for use"
      hint="Shared by nights slept here."
      inputmode="decimal"
      value={edit @bill.usage}
      required
    />
  </div>
  <Field label="Note (optional)" value={edit @bill.note}/>

  // The total lets the organizer check what they've typed against the bill itself.
  <p class="muted" role="status">
    if @bill.value() is some(entered) {
      "That's {words.money(entered.total(), house.currency)} for {words.nights(entered.period.night_count())}."
    } else {
      "If the bill has only one of these charges, enter 0 for the other."
    }
  </p>
}

// This helps the organizer not to enter a bill twice. It doesn't refuse one, since a supplier can
// send a second bill for the same nights.
view DatesAdvice(house_id: Text, id: Text?, utility: Utility?, period: Period?) {
  live listed = Server.statements.list(house_id)
  live others = (@listed else [])
    .filter(it => it.id != id and it.bill.utility == utility)
    .map(it => it.bill.period)

  if @others.first_where(other => period?.overlaps(other) == true) is some(other) {
    <p class="alert warning">"Another bill for this utility covers {words.period(other)}."</p>
  } else if id is none and @others.max_by(other => other.last) is some(latest) {
    <small class="muted">"The latest bill for this utility covers {words.period(latest)}."</small>
  }
}
