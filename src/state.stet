// What the server saves, and the rules that it follows. Rows are held in memory, and each change is
// synced to a log on disk before the reply is sent.
import server/members
import server/saved_state
import server/store
import ../share/money { Currency }

// A form shows the message that follows each `where`.
pub type Name = Text
  where not it.is_blank() and it.char_count() <= 60, "Enter a name of up to 60 characters."

// `organizer` is an account's id.
pub data House { name: Name, currency: Currency, organizer: Text }

pub type State {
  pub names: store.Table<Text, Name> = store.Table(),  // by account
  pub houses: store.Table<Text, House> = store.Table(),
}

pub State is store.Tables

pub const database = saved_state.Database<State>.new()

// Users sign in with an email address that they've shown is theirs. Their session is in a cookie.
pub const store_options: saved_state.Options = saved_state.Options {
  members: members.Options { token_transport: :cookie, names: :confirmed_emails },
}

pub State is saved_state.Stored {
  keeps_members = true
  keeps_jobs = true

  // This runs after every change. If a rule is broken, nothing is saved.
  fn rules(before: State, after: State, edit tx: saved_state.Tx) {
    State { names, houses } = after

    only_own_name = names.all_changes(before.names, (account, _, _) => account == tx.user_id)
    tx.guard_rule("nobody can name someone else's account", only_own_name)

    only_own_house = houses.all_old_rows(before.houses, house => house.organizer == tx.user_id)
    kept_house = tx.keeps_rule("only its organizer can change a house", only_own_house)
    proved require kept_house

    same_currency = houses.all_changes(before.houses, (_, was, now) => {
      was is none or was?.currency == now?.currency
    })

    kept_currency = tx.keeps_rule("a house's currency never changes", same_currency)
    proved require kept_currency
  }
}
