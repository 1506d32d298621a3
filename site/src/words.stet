// How the screens put things into words.
import locale
import time { Date }
import ../../share/calendar { Night }
import ../../share/dates { Period }
import ../../share/money { Currency, Money }

pub fn money(cents: Int, currency: Currency) -> Text { locale.money_minor(cents, currency.code) }

// An amount without its currency's sign.
pub fn number(cents: Int) -> Text { locale.number(Money.units(cents), decimals: 2) }

pub fn payer(name: Text?) -> Text { name else "Whoever closes it" }

pub fn nights(count: Int) -> Text { count.with_noun("night", "nights") }

pub fn guests(count: Int) -> Text { count.with_noun("guest", "guests") }

pub fn period(run: Period) -> Text { date_range(run.first, run.last) }

pub fn date_range(first: Date, last: Date) -> Text {
  if first == last { return locale.date(first) }
  start = locale.date(first, if first.year == last.year { :month_and_day } else { :medium })
  "{start} to {locale.date(last)}"
}

pub fn night(shown: Night?) -> Text {
  lived = shown else return "not living here"
  place = if lived.is_away { "away" } else { "home" }
  if lived.guests == 0 { place } else { "{place}, {guests(lived.guests)}" }
}
