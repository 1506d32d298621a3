// The reader's payments, settlements and marked shares, newest first.
import icons { Icon }
import locale
import widgets/dialog
import ../../share/lines { Line, LineKey }
import ../../src/history { Act, Entry }
import ../../src/houses { MyHouse }
import ../../src/transfers
import ./debts { CancelButton }
import ./house_layout { HouseLayout }
import ./line_list { LineList }
import ./words { money }

view HistoryScreen(
  house_id: Text,
  before: Text? = none,
) at "/houses/{house_id}/history" in HouseLayout {
  live house = await Server.houses.one(house_id)
  live page = await Server.history.page(house_id, before)

  <title>"Your history"</title>
  <header>
    <hgroup>
      <h1>"History"</h1>
      <p>
        "Your payments and settlements, and shares that are marked as paid. Only you and the other person see each one."
      </p>
    </hgroup>
  </header>
  if @page.entries.is_empty() {
    <div class="empty">
      <Icon name={icons.hand_coins}/>
      <h2>"No payments or settlements yet"</h2>
    </div>
  }
  <div class="stack history">
    for entry in @page.entries key key_of(entry) { <HistoryEntry house={@house} entry={entry}/> }
    <div class="row">
      if before is not none {
        <a class="button" href="/houses/{house_id}/history">"Newest"</a>
      }
      if @page.next is some(next) {
        <a class="button" href="/houses/{house_id}/history?before={next}">"Older"</a>
      }
    </div>
  </div>
}

// An old mark was saved with only its time, and its id is made from that (Mark, in src/rows.stet).
// So two can have one id, and it takes their shares to tell them apart.
fn key_of(entry: Entry) -> (Text, LineKey?) {
  (entry.id, if entry.covered is :mark(share) { some(share.debt.source) } else { none })
}

view HistoryEntry(house: MyHouse, entry: Entry) {
  match entry.covered {
    :payment(note, is_settled) => <PaymentEntry
      house={house}
      entry={entry}
      note={note}
      is_settled={is_settled}
    />
    :settlement(lines) => <SettlementEntry house={house} entry={entry} lines={lines}/>
    :mark(share) => <MarkEntry house={house} entry={entry} share={share}/>
  }
}

view PaymentEntry(house: MyHouse, entry: Entry, note: Text, is_settled: Bool) {
  <article class="card stack" class.reversed={entry.reversed is not none}>
    <div class="row">
      <h2>{who_paid(house, entry)}</h2>
      if entry.reversed is not none {
        <span class="badge warning">"Canceled"</span>
      } else if is_settled {
        <span class="badge success">"Settled"</span>
      }
    </div>
    if not note.is_blank() { <p>{note}</p> }
    <div class="row">
      <div class="acts">
        <Told verb="Recorded" act={entry.recorded}/>
        if entry.reversed is some(act) { <Told verb="Canceled" act={act}/> }
      </div>
      if entry.may_reverse {
        <CancelButton
          house={house}
          id={entry.id}
          sender={entry.sender}
          receiver={entry.receiver}
          cents={entry.cents}
        />
      }
    </div>
  </article>
}

view SettlementEntry(house: MyHouse, entry: Entry, lines: List<Line>) {
  live other = other_in(entry)

  fn undo() {
    detail = "The shares and payments that it covered go back on your card with {@other}."
    if await dialog.confirm(
      "Undo this settlement?",
      detail,
      accept: "Undo it",
      decline: "Keep it",
      is_destructive: true,
    ) {
      await Server.transfers.undo(house.id, entry.id)
    }
  }

  <article class="card stack" class.reversed={entry.reversed is not none}>
    <div class="row">
      <h2>"Settled up with {@other}"</h2>
      if entry.reversed is not none { <span class="badge warning">"Undone"</span> }
    </div>
    <p>
      if entry.cents == 0 { "There was nothing to pay." } else { "{who_paid(house, entry)}." }
    </p>
    <LineList
      lines={lines}
      other={@other}
      is_owed_by_me={entry.is_from_me and entry.cents > 0}
      currency={house.currency}
    />
    <div class="row">
      <div class="acts">
        <Told verb="Recorded" act={entry.recorded}/>
        if entry.reversed is some(act) { <Told verb="Undone" act={act}/> }
      </div>
      if entry.may_reverse {
        <button
          class="small"
          aria-label="Undo settling {money(entry.cents, house.currency)} with {@other}"
          on.click={await undo()}
        >
          "Undo"
        </button>
      }
    </div>
  </article>
}

view MarkEntry(house: MyHouse, entry: Entry, share: Line) {
  live amount = money(entry.cents, house.currency)

  <article class="card stack">
    <div class="row">
      <h2>
        if entry.is_from_me {
          "Your {@amount} to {entry.receiver} is marked as paid"
        } else {
          "{entry.sender}'s {@amount} to you is marked as paid"
        }
      </h2>
    </div>
    if share.debt.source is :share(bill_id, _) and share.debt.reason is :share(utility, period) {
      <p>
        <a href="/houses/{house.id}/bills/{bill_id}">"{utility.label}, {words.period(period)}"</a>
      </p>
    }
    <div class="row">
      <div class="acts"><Told verb="Marked" act={entry.recorded}/></div>
    </div>
  </article>
}

// As in "Marked by Cy, Mar 1, 2027, 9:00 AM".
view Told(verb: Str, act: Act) {
  live time = locale.date_time(act.at)

  <small class="muted">
    if act.name is some(name) { "{verb} by {name}, {@time}" } else { "{verb} {@time}" }
  </small>
}

fn other_in(entry: Entry) -> Text {
  if entry.is_from_me { entry.receiver } else { entry.sender }
}

fn who_paid(house: MyHouse, entry: Entry) -> Text {
  (other, amount) = (other_in(entry), money(entry.cents, house.currency))
  if entry.is_from_me { "You paid {other} {amount}" } else { "{other} paid you {amount}" }
}
