// The reader's payments, settlements and marked shares, newest first.
import icons { Icon }
import locale
import widgets/dialog
import ../../share/lines { LineKey }
import ../../src/history { Act, Entry }
import ../../src/houses { MyHouse }
import ../../src/transfers
import ./debts { CancelButton }
import ./house_layout { HouseLayout }
import ./line_list { LineList }
import ./words { money }

view HistoryScreen(
  house_id: Text,
  before: Text? = none,
) at "/houses/{house_id}/history" in HouseLayout {
  live house = await Server.houses.one(house_id)
  live page = await Server.history.page(house_id, before)

  <title>"Your history"</title>
  <header>
    <hgroup>
      <h1>"History"</h1>
      <p>
        "Your payments and settlements, and shares that are marked as paid. Only you and the other person see each one."
      </p>
    </hgroup>
  </header>
  if @page.entries.is_empty() {
    <div class="empty">
      <Icon name={icons.hand_coins}/>
      <h2>"No payments or settlements yet"</h2>
    </div>
  }
  <div class="stack history">
    for entry in @page.entries key key_of(entry) { <EntryCard house={@house} entry={entry}/> }
    <div class="row">
      if before is not none {
        <a class="button" href="/houses/{house_id}/history">"Newest"</a>
      }
      if @page.next is some(next) {
        <a class="button" href="/houses/{house_id}/history?before={next}">"Older"</a>
      }
    </div>
  </div>
}

// Two old marks can have one id.
fn key_of(entry: Entry) -> (Text, LineKey?) {
  (entry.id, if entry.covered is :mark(share) { some(share.debt.source) } else { none })
}

// As in "Marked by Cy, Mar 1, 2027, 9:00 AM".
fn told(verb: Str, act: Act) -> Text {
  time = locale.date_time(act.at)
  if act.name is some(name) { "{verb} by {name}, {time}" } else { "{verb} {time}" }
}

view EntryCard(house: MyHouse, entry: Entry) {
  live other = if entry.is_from_me { entry.receiver } else { entry.sender }
  live amount = money(entry.cents, house.currency)
  live paid = if entry.is_from_me {
    "You paid {@other} {@amount}"
  } else {
    "{@other} paid you {@amount}"
  }

  live reversal = if entry.covered is :settlement(_) { "Undone" } else { "Canceled" }

  fn undo() {
    detail = "The shares and payments that it covered go back on your card with {@other}."
    if await dialog.confirm(
      "Undo this settlement?",
      detail,
      accept: "Undo it",
      decline: "Keep it",
      is_destructive: true,
    ) {
      await Server.transfers.undo(house.id, entry.id)
    }
  }

  <article class="card stack" class.reversed={entry.reversed is not none}>
    <div class="row">
      <h2>
        match entry.covered {
          :payment(_, _) => "{@paid}"
          :settlement(_) => "Settled up with {@other}"
          :mark(_) if entry.is_from_me => "Your {@amount} to {@other} is marked as paid"
          :mark(_) => "{@other}'s {@amount} to you is marked as paid"
        }
      </h2>
      if entry.reversed is not none {
        <span class="badge warning">{@reversal}</span>
      } else if entry.covered is :payment(_, true) {
        <span class="badge success">"Settled"</span>
      }
    </div>
    match entry.covered {
      :payment(note, _) => if not note.is_blank() { <p>{note}</p> }
      :settlement(lines) => {
        <p>
          if entry.cents == 0 { "There was nothing to pay." } else { "{@paid}." }
        </p>
        <LineList
          lines={lines}
          other={@other}
          is_owed_by_me={entry.is_from_me and entry.cents > 0}
          currency={house.currency}
        />
      }
      :mark(share) => if share.debt.source is :share(bill_id, _)
          and share.debt.reason is :share(utility, period) {
        <p>
          <a href="/houses/{house.id}/bills/{bill_id}">"{utility.label}, {words.period(period)}"</a>
        </p>
      }
    }
    <div class="row">
      <div class="acts">
        <small class="muted">
          {told(if entry.covered is :mark(_) { "Marked" } else { "Recorded" }, entry.recorded)}
        </small>
        if entry.reversed is some(act) {
          <small class="muted">{told(@reversal, act)}</small>
        }
      </div>
      if entry.may_reverse and entry.covered is :settlement(_) {
        <button
          class="small"
          aria-label="Undo settling {@amount} with {@other}"
          on.click={await undo()}
        >
          "Undo"
        </button>
      } else if entry.may_reverse {
        <CancelButton
          house={house}
          id={entry.id}
          sender={entry.sender}
          receiver={entry.receiver}
          cents={entry.cents}
        />
      }
    </div>
  </article>
}
