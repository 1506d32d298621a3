// One bill, and everyone's share of it.
import ../../src/houses
import ../../src/statements
import ./bill_buttons { OrganizerButtons }
import ./bills_table { UtilityIcon }
import ./comparison { BillComparison }
import ./explanation { Explanation }
import ./house_layout { HouseLayout }
import ./shares_table { SharesTable }
import ./timeline { Strip, Timeline }
import ./words { money }

view BillScreen(house_id: Text, id: Text) at "/houses/{house_id}/bills/{id}" in HouseLayout {
  live house = await Server.houses.one(house_id)
  live statement = await Server.statements.one(house_id, id)
  live bill = @statement.bill
  live payer = @statement.payer_name else "whoever closes it"
  live mine = @statement.shares.filter(share => share.is_mine).map(share => share.charge.total())
  live waiting = @statement.shares.filter(share => share.is_waiting).map(share => share.name)

  <title>"{@bill.utility.label}, {words.period(@bill.period)}"</title>
  <header>
    <div class="titled">
      <UtilityIcon utility={@bill.utility}/>
      <hgroup>
        <h1>{@bill.utility.label}</h1>
        <p>"{words.period(@bill.period)} · {words.nights(@bill.period.night_count())}"</p>
        if @statement.payer_name is some(name) { <p>"Paid by {name}"</p> }
        if not @bill.note.is_blank() { <p>{@bill.note}</p> }
      </hgroup>
    </div>
    if @house.is_organizer and @statement.stage is :open(review) {
      <OrganizerButtons
        house={@house}
        id={id}
        review={review}
        payer={@statement.payer_name else @house.my_name}
        waiting={@waiting}
        comparison={@statement.comparison}
      />
    }
  </header>
  <p class="stage">
    match @statement.stage {
      :open(_) => {
        <span class="badge warning">"Open"</span>
        " Shares follow everyone's nights until the organizer closes this bill, and go to {@payer}."
      }
      :closed => {
        <span class="badge success">"Closed"</span>
        " These shares are final, and go to {@payer}."
      }
    }
  </p>
  <dl class="stats">
    if not @mine.is_empty() {
      <div>
        <dt>"Your share"</dt><dd class="primary">{money(@mine.sum(), @house.currency)}</dd>
      </div>
    }
    <div><dt>"Whole bill"</dt><dd>{money(@bill.total(), @house.currency)}</dd></div>
    <div><dt>"Fixed"</dt><dd>{money(@bill.fixed.units, @house.currency)}</dd></div>
    <div><dt>"For use"</dt><dd>{money(@bill.usage.units, @house.currency)}</dd></div>
  </dl>
  if @statement.comparison is some(comparison) {
    <BillComparison house={@house} comparison={comparison}/>
  }
  <Explanation house={@house} statement={@statement}/>
  <section>
    <h2>"Everyone's share"</h2>
    <SharesTable house={@house} statement={@statement}/>
  </section>
  if not @house.is_removed {
    <section>
      <h2>"Who was home"</h2>
      if @statement.shares.any(share => share.calendar.lived() < share.lived) {
        <p class="muted">"This shows only the nights of your own stay."</p>
      }
      <Timeline
        days={@bill.period.dates()}
        strips={@statement.shares.map(it => Strip {
          id: it.id,
          name: it.name,
          calendar: it.calendar,
        })}
      />
    </section>
  }
}
