// Who lives in the house. The organizer adds, invites and edits them here.
import avatar { Avatar }
import calls
import editing { Draft }
import icons { Icon }
import locale
import widgets/dialog
import widgets/menus
import widgets/toasts
import ../../share/dates { Stay }
import ../../src/housemates { Person }
import ../../src/houses { MyHouse }
import ./house_layout { HouseLayout }
import ./housemate_forms { HousemateEditor, NewHousemate }
import ./invitation_screens { InvitationDialog }

view HousematesScreen(house_id: Text) at "/houses/{house_id}/housemates" in HouseLayout {
  live house = await Server.houses.one(house_id)
  live people = await Server.housemates.list(house_id)
  var is_adding = false

  <title>"Housemates"</title>
  <header>
    <hgroup>
      <h1>"Housemates"</h1>
      <p>
        "Everyone here shares the bills for the nights of their stay, even before they've joined."
      </p>
    </hgroup>
    if @house.is_organizer {
      <button class="primary" on.click={@is_adding = true}>
        <Icon name={icons.user_plus}/>"Add a housemate"
      </button>
    }
  </header>
  <ul class="list">
    for person in @people { <PersonRow house={@house} person={person}/> }
  </ul>
  if @house.is_organizer { <HouseName house={@house}/> }
  if @is_adding {
    <NewHousemate house_id={house_id} on.close={@is_adding = false}/>
  }
}

view HouseName(house: MyHouse) {
  var draft = Draft.of(house.name)

  <section>
    <h2>"The house's name"</h2>
    <form
      class="row"
      edits={edit @draft}
      key={house.id}
      on.submit={
        await Server.houses.rename(house.id, form)
        toasts.show("The name has been saved.", kind: :success)
      }
    >
      <div><input aria-label="House name" value={edit @draft} required/></div>
      <button>"Rename"</button>
    </form>
  </section>
}

fn stay_text(stay: Stay) -> Text {
  last = stay.last else return "From {locale.date(stay.first)}"
  "{locale.date(stay.first)} to {locale.date(last)}"
}

view PersonRow(house: MyHouse, person: Person) {
  <li>
    <Avatar name={person.details.name}/>
    <div class="person">
      <strong>{person.details.name}</strong>
      if person.id == house.my_id { " (you)" }
      <small>{stay_text(person.details.stay)}</small>
    </div>
    if person.is_organizer { <span class="badge primary">"Organizer"</span> }
    if not person.has_joined {
      <span class="badge warning" class.wide-only={house.is_organizer}>"Hasn't joined"</span>
    }
    if house.is_organizer { <PersonButtons house_id={house.id} person={person}/> }
  </li>
}

type Task = inviting | editing

view PersonButtons(house_id: Text, person: Person) {
  live name = person.details.name
  live decision = calls.deciding_on(person)
  var open: Task? = none

  fn hand_over() {
    detail = "They'll look after the bills and housemates in your place. Unused invitation links will stop working."
    if await dialog.confirm("Make {@name} the organizer?", detail, accept: "Hand over") {
      await Server.houses.hand_over(house_id, person.id)
    }
  }

  fn remove() {
    detail = "They'll see only their own balances, payments and closed bills, and the others will cover their share of every open bill. If they're moving out, give them a last night instead."
    if await dialog.confirm(
      "Remove {@name}?",
      detail,
      accept: "Remove them",
      is_destructive: true,
    ) {
      await Server.housemates.remove(house_id, @decision.seen)
    }
  }

  if not person.has_joined {
    <button class="small" aria-label="Invite {@name}" on.click={@open = :inviting}>
      <Icon name={icons.link}/>"Invite"
    </button>
  }
  <menus.Menu aria-label="Change {@name}" class="ghost icon">
    view label() { <Icon name={icons.ellipsis}/> }
    <menus.MenuItem on.click={@open = :editing}>"Edit name and dates"</menus.MenuItem>
    if person.has_joined and not person.is_organizer {
      <menus.MenuItem on.click={await hand_over()}>"Make organizer"</menus.MenuItem>
    }
    if not person.is_organizer {
      <menus.MenuItem on.click={await remove()}>"Remove"</menus.MenuItem>
    }
  </menus.Menu>
  if @open == :editing {
    <HousemateEditor house_id={house_id} person={person} on.close={@open = none}/>
  }
  if @open == :inviting and person.invitation is some(code) {
    <InvitationDialog house_id={house_id} person={person} code={code} on.close={@open = none}/>
  }
}
