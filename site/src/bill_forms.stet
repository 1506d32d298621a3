// The dialogs that add a bill and edit one. A click outside an AlertDialog loses no typing.
import editing { Draft }
import widgets/dialog { AlertDialog }
import ../../share/bill { Bill, Utility }
import ../../share/dates { Period }
import ../../src/bills { Suggestion }
import ../../src/housemates { Person }
import ../../src/houses { MyHouse }
import ../../src/statements
import ./layout { Field, FormButtons }
import ./words

pub view NewBill(house: MyHouse, on.close) {
  live people = Server.housemates.list(house.id)
  live suggestions = Server.bills.suggested_payers(house.id)

  if @people is some(people) and @suggestions is some(suggestions) {
    <NewBillDialog house={house} people={people} suggestions={suggestions} on.close={on.close()}/>
  }
}

fn suggested_payer(suggestions: [Suggestion], utility: Utility?) -> Text? {
  suggestions.first_where(it => it.utility == utility)?.payer_id
}

view NewBillDialog(house: MyHouse, people: List<Person>, suggestions: List<Suggestion>, on.close) {
  var draft = Draft<Bill>.blank()
    .preset((edit new) => new.payer_id.set(suggested_payer(suggestions, new.utility.value())))
  var has_picked_payer = false

  fn follow_utility() {
    if @has_picked_payer { return }
    @draft.payer_id.set(suggested_payer(suggestions, @draft.utility.value()))
  }

  <AlertDialog aria-label="New bill" on.close={on.close()}>
    <form
      edits={edit @draft}
      key={house.id}
      on.submit={
        _ = await Server.bills.add(house.id, form)
        await on.close()
      }
    >
      <h2>"New bill"</h2>
      <BillFields bill={edit @draft} house={house} on.pick_utility={follow_utility()}>
        <PayerField
          payer_id={edit @draft.payer_id}
          people={people}
          on.pick={@has_picked_payer = true}
        />
      </BillFields>
      <FormButtons submit="Add" on.cancel={on.close()}/>
    </form>
  </AlertDialog>
}

pub view BillEditor(house: MyHouse, id: Text, bill: Bill, on.close) {
  live people = Server.housemates.list(house.id)
  var draft = Draft.of(bill)

  <AlertDialog aria-label="Edit bill" on.close={on.close()}>
    <form
      edits={edit @draft}
      key={id}
      on.submit={
        await Server.bills.update(house.id, id, form)
        await on.close()
      }
    >
      <h2>"Edit bill"</h2>
      <BillFields bill={edit @draft} house={house} id={id}>
        if @people is some(people) {
          <PayerField
            payer_id={edit @draft.payer_id}
            people={people}
            may_be_blank={bill.payer_id is none}
          />
        }
      </BillFields>
      <FormButtons submit="Save" on.cancel={on.close()}/>
    </form>
  </AlertDialog>
}

// Only a bill from before there were payers may go on having none.
view PayerField(
  edit payer_id: Draft<Text?>,
  people: List<Person>,
  may_be_blank: Bool = false,
  on.pick,
) {
  <label>
    "Paid by"
    <select value={edit @payer_id} on.change={on.pick()}>
      if may_be_blank { <option value="">{words.payer(none)}</option> }
      for person in people if person.has_joined {
        <option value={person.id}>{person.details.name}</option>
      }
    </select>
  </label>
}

// `children` is the field for who paid.
view BillFields(
  edit bill: Draft<Bill>,
  house: MyHouse,
  id: Text? = none,
  children: view(),
  on.pick_utility,
) {
  <div class="field-pair">
    <label>
      "Utility"
      <select value={edit @bill.utility} on.change={on.pick_utility()}>
        for utility in Utility.all { <option value={utility.name}>{utility.label}</option> }
      </select>
    </label>
    children()
  </div>
  <div class="field-pair">
    <Field label="First night" type="date" value={edit @bill.period.first} required/>
    <Field label="Last night" type="date" value={edit @bill.period.last} required/>
  </div>
  <DatesAdvice
    house_id={house.id}
    id={id}
    utility={@bill.utility.value()}
    period={@bill.period.value()}
  />
  <div class="field-pair">
    <Field
      label="Fixed charge"
      hint="Shared by all who live here."
      inputmode="decimal"
      value={edit @bill.fixed}
      required
    />
    <Field
      label="Charge for use"
      hint="Shared by nights slept here."
      inputmode="decimal"
      value={edit @bill.usage}
      required
    />
  </div>
  <Field label="Note (optional)" value={edit @bill.note}/>

  // The total lets the organizer check what they've typed against the bill itself.
  <p class="muted" role="status">
    if @bill.value() is some(entered) {
      "That's {words.money(entered.total(), house.currency)} for {words.nights(entered.period.night_count())}."
    } else {
      "If the bill has only one of these charges, enter 0 for the other."
    }
  </p>
}

// This helps the organizer not to enter a bill twice. It doesn't refuse one, since a supplier can
// send a second bill for the same nights.
view DatesAdvice(house_id: Text, id: Text?, utility: Utility?, period: Period?) {
  live listed = Server.statements.list(house_id)
  live others = (@listed else [])
    .filter(it => it.id != id and it.bill.utility == utility)
    .map(it => it.bill.period)

  if @others.first_where(other => period?.overlaps(other) == true) is some(other) {
    <p class="alert warning">"Another bill for this utility covers {words.period(other)}."</p>
  } else if id is none and @others.max_by(other => other.last) is some(latest) {
    <small class="muted">"The latest bill for this utility covers {words.period(latest)}."</small>
  }
}
