// The dialogs that add a housemate and edit one. A click outside an AlertDialog loses no typing.
import editing { Draft }
import widgets/dialog { AlertDialog }
import ../../src/housemates { Details, Person }
import ./layout { Field, FormButtons }

pub view NewHousemate(house_id: Text, on.close) {
  var draft = Draft<Details>.blank()

  <AlertDialog aria-label="New housemate" on.close={on.close()}>
    <form
      edits={edit @draft}
      key={house_id}
      on.submit={
        _ = await Server.housemates.add(house_id, form)
        await on.close()
      }
    >
      <h2>"New housemate"</h2>
      <HousemateFields details={edit @draft}/>
      <FormButtons submit="Add" on.cancel={on.close()}/>
    </form>
  </AlertDialog>
}

pub view HousemateEditor(house_id: Text, person: Person, on.close) {
  var draft = Draft.of(person.details)

  <AlertDialog aria-label="Edit housemate" on.close={on.close()}>
    <form
      edits={edit @draft}
      key={person.id}
      on.submit={
        await Server.housemates.update(house_id, person.id, form)
        await on.close()
      }
    >
      <h2>"Edit housemate"</h2>
      <HousemateFields details={edit @draft}/>
      <p class="muted">
        "New dates change the shares of open bills. Closed bills stay as they are."
      </p>
      <FormButtons submit="Save" on.cancel={on.close()}/>
    </form>
  </AlertDialog>
}

view HousemateFields(edit details: Draft<Details>) {
  <Field label="Name" value={edit @details.name} required autofocus/>
  <div class="field-pair">
    <Field label="First night" type="date" value={edit @details.stay.first} required/>
    <Field
      label="Last night"
      hint="Only if they're moving out."
      type="date"
      value={edit @details.stay.last}
    />
  </div>
}
