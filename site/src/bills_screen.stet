// A house's first screen, which lists its bills.
import icons { Icon }
import ../../src/balances
import ../../src/houses { MyHouse }
import ../../src/statements
import ./bill_forms { NewBill }
import ./bills_table { BillsTable }
import ./debts { Cards, Totals }
import ./house_layout { HouseLayout }
import ./payment_form { NewPayment }

view BillsScreen(house_id: Text) at "/houses/{house_id}" in HouseLayout {
  live house = await Server.houses.one(house_id)
  live bills = await Server.statements.list(house_id)
  live cards = await Server.balances.cards(house_id)
  var is_adding = false
  var is_paying = false

  <title>"Bills at {@house.name}"</title>
  <header>
    <h1>"Bills"</h1>
    <div class="row end">
      if not @house.is_removed {
        <button on.click={@is_paying = true}>
          <Icon name={icons.hand_coins}/>"Record a payment"
        </button>
      }
      if @house.is_organizer {
        <button class="primary" on.click={@is_adding = true}>
          <Icon name={icons.plus}/>"Add a bill"
        </button>
      }
    </div>
  </header>
  if not (@bills.is_empty() and @cards.is_empty()) {
    <Totals house={@house} bills={@bills} cards={@cards}/>
  }
  if not @cards.is_empty() { <Cards house={@house} cards={@cards}/> }
  if @bills.is_empty() {
    <NoBills house={@house}/>
  } else {
    <section>
      <h2>"Every bill"</h2>
      <BillsTable house={@house} bills={@bills}/>
    </section>
  }
  if @is_adding { <NewBill house={@house} on.close={@is_adding = false}/> }
  if @is_paying and not @house.is_removed {
    <NewPayment house={@house} on.close={@is_paying = false}/>
  }
}

view NoBills(house: MyHouse) {
  <div class="empty">
    <Icon name={icons.receipt_text}/>
    <h2>
      if house.is_removed { "No bills" } else { "No bills yet" }
    </h2>
    if house.is_organizer {
      <p>"Add your housemates first, and then each bill as it arrives."</p>
      <a class="button" href="/houses/{house.id}/housemates">"Add your housemates"</a>
    } else if not house.is_removed {
      <p>"You'll see your share here once the organizer enters a bill from your stay."</p>
      <a class="button" href="/houses/{house.id}/nights">"Record your nights"</a>
    }
  </div>
}
