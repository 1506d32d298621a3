// How the screens put things into words.
import locale
import ../../share/calendar { Night }
import ../../share/dates { Period }
import ../../share/money { Currency }

pub fn money(cents: Int, currency: Currency) -> Text { locale.money_minor(cents, currency.code) }

pub fn nights(count: Int) -> Text { count.with_noun("night", "nights") }

pub fn guests(count: Int) -> Text { count.with_noun("guest", "guests") }

pub fn period(run: Period) -> Text {
  if run.first == run.last { return locale.date(run.first) }
  first =
    locale.date(run.first, if run.first.year == run.last.year { :month_and_day } else { :medium })
  "{first} to {locale.date(run.last)}"
}

pub fn night(shown: Night?) -> Text {
  lived = shown else return "not living here"
  place = if lived.is_away { "away" } else { "home" }
  if lived.guests == 0 { place } else { "{place}, {guests(lived.guests)}" }
}
