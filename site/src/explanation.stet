// The calendar and the sums that explain a share.
import widgets/tabs
import ../../share/money { Currency }
import ../../share/nightly
import ../../src/houses { MyHouse }
import ../../src/statements { ShownShare, Statement }
import ./calendar_parts { Legend, NightFace, Weeks, night_class }
import ./words

// This starts on the reader's own share, and has a tab for each other one that they may see in
// full.
pub view Explanation(house: MyHouse, statement: Statement) {
  live complete = statement.shares.filter(share => share.calendar.lived() == share.lived)
  var chosen_id: Text? = none
  live own = @complete.find_where(share => share.is_mine) else 0
  live chosen = @complete.get(@complete.find_where(share => @chosen_id == share.id) else @own)

  share = @chosen else return

  <section>
    <h2>
      if share.is_mine {
        "Your share, night by night"
      } else {
        "{share.name}'s share, night by night"
      }
    </h2>
    <tabs.Tabs
      id="whose"
      aria-label="Whose share"
      items={@complete}
      selected={share}
      on.select={@chosen_id = value.id}
    >
      view label(other) {
        if other.is_mine { "You" } else { {other.name} }
      }
    </tabs.Tabs>
    <tabs.Panel id="whose" class="with-aside">
      <CostCalendar statement={statement} share={share} currency={house.currency}/>
      <div class="stack">
        <Sums statement={statement} share={share} currency={house.currency}/>
        if share.is_mine and statement.stage is :open(_) {
          month = statement.bill.period.first.year_month()
          <a class="button" href="/houses/{house.id}/nights?month={month}">"Change your nights"</a>
        }
      </div>
    </tabs.Panel>
  </section>
}

view CostCalendar(statement: Statement, share: ShownShare, currency: Currency) {
  live costs = nightly.costs(share.charge, share.calendar)

  <div class="stack">
    <Weeks days={statement.bill.period.dates()}>
      view cell(i, date) {
        night = share.calendar.nights.get(i) else none
        cost = @costs.get(i)
        <div
          class="night {night_class(night)}"
          class.dear={cost is some(cents) and cents >= 100_000}
        >
          <NightFace date={date} night={night} names_month={i == 0 or date.day == 1}/>
          <span class="sr-only">{words.night(night)}</span>
          if night is not none and cost is some(cents) {
            <span class="cost">{words.number(cents)}</span>
          }
        </div>
      }
    </Weeks>
    <Legend/>
    <small class="muted">"Each night's cost is in {currency.code}."</small>
  </div>
}

view Sums(statement: Statement, share: ShownShare, currency: Currency) {
  live bill = statement.bill
  live all_lived = statement.shares.sum(it => it.lived)
  live all_slept = statement.shares.sum(it => it.at_home + it.guest_nights)

  <div class="card stack">
    <dl class="sums">
      match share.charge {
        :by_nights(fixed, usage) => {
          <dt>"Fixed charge"</dt>
          <dd>{words.money(fixed, currency)}</dd>
          <dd class="why">
            "{share.lived} of the {words.nights(@all_lived)} that housemates lived here, home or away, so {share.lived}/{@all_lived} of {words.money(@bill.fixed.units, currency)}."
          </dd>
          slept = share.at_home + share.guest_nights
          <dt>"Charge for use"</dt>
          <dd>{words.money(usage, currency)}</dd>
          <dd class="why">
            "{slept} of the {words.nights(@all_slept)} slept here, "
            if share.guest_nights > 0 { "counting {share.guest_nights} for guests, " }
            "so {slept}/{@all_slept} of {words.money(@bill.usage.units, currency)}."
          </dd>
        }
        :even(total) => {
          <dt>"An even split"</dt>
          <dd>{words.money(total, currency)}</dd>
          <dd class="why">
            "Nobody was home, so 1/{statement.shares.size} of the whole {words.money(@bill.total(), currency)}."
          </dd>
        }
      }
      <dt class="total">"Share"</dt>
      <dd class="total">{words.money(share.charge.total(), currency)}</dd>
    </dl>
    <small class="muted">
      "Amounts are rounded so that the nights add up to the share, and the shares to the bill."
    </small>
  </div>
}
