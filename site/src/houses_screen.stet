// Someone's houses, and the form that starts one.
import icons { Icon }
import router
import ../../share/money { Currency }
import ../../src/houses { ListedHouse }
import ./layout { AccountLayout, Field }

view FirstScreen() at "/" in AccountLayout {
  live mine = await Server.houses.mine()

  task go_to_only_house {
    if @mine is [only] { router.replace("/houses/{only.id}") }
  }

  <Houses mine={@mine}/>
}

view HousesScreen() at "/houses" in AccountLayout {
  live mine = await Server.houses.mine()

  <Houses mine={@mine}/>
}

view Houses(mine: List<ListedHouse>) {
  <title>"Your houses"</title>
  <h1>"Your houses"</h1>
  if mine.is_empty() {
    <p class="muted">
      "You aren't in a house yet. If someone else looks after your bills, ask them for an invitation link. If that's your job, start here."
    </p>
  } else {
    for house in mine {
      <a class="card house-link" href="/houses/{house.id}">
        <Icon name={icons.house}/>{house.name}
        if house.is_removed { <span class="badge warning">"You've been removed"</span> }
      </a>
    }
  }
  <NewHouseForm/>
}

view NewHouseForm() {
  <form
    class="card"
    on.submit={
      house_id = await Server.houses.start(form)
      router.push("/houses/{house_id}/housemates")
    }
  >
    <h2>"Start a house"</h2>
    <Field label="House name" name="name" placeholder="14 Elm Street" required/>
    <Field
      label="Your first night there"
      hint="You'll only share bills from this night on."
      name="first_night"
      type="date"
      required
    />
    <label>
      "Currency"
      <select name="currency" value="usd">
        for currency in Currency.all { <option value={currency.name}>{currency.label}</option> }
      </select>
    </label>
    <button class="primary">"Start the house"</button>
  </form>
}
