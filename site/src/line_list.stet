// The lines that add up to a balance.
import locale
import ../../share/lines { Line }
import ../../share/money { Currency }
import ./words

// Years of bills would otherwise bury the buttons below them.
const usual_count = 20

// `is_owed_by_me` says which way the balance goes. A line that goes the other way is negative.
pub view LineList(
  lines: List<Line>,
  other: Text,
  is_owed_by_me: Bool,
  currency: Currency,
  button: view(Line) = view(_line) {},
) {
  var shows_all = false

  count = if @shows_all { lines.size } else { min(lines.size, usual_count) }

  <ul class="list lines">
    for line in lines[..count] key line.debt.source {
      <li>
        <div>
          match line.debt.reason {
            :share(utility, period) => {
              whose = if line.is_owed_by_me { "your" } else { "{other}'s" }
              "{utility.label}, {whose} share"
              <small>{words.period(period)}</small>
            }
            :payment(note, at) => {
              if line.is_owed_by_me { "{other} paid you" } else { "You paid {other}" }
              <small>
                {locale.date_time(at)}
                if not note.is_blank() { " · {note}" }
              </small>
            }
          }
        </div>
        <span class="number">
          {words.money(if is_owed_by_me { -line.cents() } else { line.cents() }, currency)}
        </span>
        button(line)
      </li>
    }
  </ul>
  if count < lines.size {
    <button class="link" on.click={@shows_all = true}>
      "Show all {lines.size.with_commas()} lines"
    </button>
  }
}
