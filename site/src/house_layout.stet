// The frame around one house's screens.
import icons { Icon }
import router
import ../../src/houses
import ./layout { AccountMenu, Layout }

pub view HouseLayout(house_id: Text, children: view()) at "/houses/{house_id}" in Layout {
  live house = await Server.houses.one(house_id)
  live section = router.segments().get(2) else "bills"

  task live { await Server.follow_changes() }

  <div class="shell">
    <header>
      <a class="brand" href="/houses/{house_id}">
        <Icon name={icons.moon_star}/>{@house.name}
      </a>
      <nav>
        <a href="/houses/{house_id}" aria-current={if @section == "bills" { "page" }}>
          <Icon name={icons.receipt_text}/>"Bills"
        </a>
        <a href="/houses/{house_id}/history" aria-current={if @section == "history" { "page" }}>
          <Icon name={icons.hand_coins}/>"History"
        </a>
        if not @house.is_removed {
          <a href="/houses/{house_id}/nights" aria-current={if @section == "nights" { "page" }}>
            <Icon name={icons.calendar_days}/>"Nights"
          </a>
          <a
            href="/houses/{house_id}/housemates"
            aria-current={if @section == "housemates" { "page" }}
          >
            <Icon name={icons.users}/>"Housemates"
          </a>
        }
      </nav>
      <AccountMenu name={@house.my_name}/>
    </header>
    <main class="flow">
      if @house.is_removed {
        <p class="alert warning">
          "You've been removed from this house. You can still see your balances, your payments, and the closed bills that you share or are owed."
        </p>
      }

      // Any other screen would go on showing what it had last been sent.
      if not @house.is_removed or @section is "bills" | "history" { children() }
    </main>
  </div>
}
