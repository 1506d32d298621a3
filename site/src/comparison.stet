// What a bill cost a day, beside the one before it.
import locale
import ../../src/comparisons { Comparison }
import ../../src/houses { MyHouse }
import ./words { money }

pub view BillComparison(house: MyHouse, comparison: Comparison) {
  <div class="card comparison">
    <p>
      "This bill is "
      <strong>
        "{money(comparison.daily, house.currency)} a day, {change(comparison.percent)}"
      </strong>
      "."
    </p>
    <p class="muted">
      "The bill for "
      <a href="/houses/{house.id}/bills/{comparison.earlier_id}">
        {words.period(comparison.earlier_period)}
      </a>
      " was {money(comparison.earlier_total, house.currency)}, or {money(comparison.earlier_daily, house.currency)} a day."
    </p>
  </div>
}

fn change(percent: Int) -> Text {
  if percent == 0 { return "about the same" }
  direction = if percent > 0 { "up" } else { "down" }
  "{direction} {locale.number(percent.abs())}%"
}
