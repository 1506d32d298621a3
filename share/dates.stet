// Runs of nights. A night goes by the date of its evening, and a run includes both of its ends.
import time { Date }

// The limits catch a mistyped year.
pub type Day = Date where 2000 <= it.year <= 2099, "Enter a date from 2000 to 2099."

pub fn in_month(month: time.YearMonth) -> List<Date> { month.first_day().through(month.last_day()) }

pub data Period { first: Day, last: Day }
  where first <= last, "The last night can't be before the first.",
    time.days_between(first, last) < 366, "That's more than a year of nights."

pub fn Period.dates(self) -> List<Date> { @first.through(@last) }

pub fn Period.night_count(self) -> Int { time.days_between(@first, @last) + 1 }

pub fn Period.overlaps(self, other: Period) -> Bool {
  @first <= other.last and other.first <= @last
}

// When someone lives in the house. It has no last night until they're moving out.
pub data Stay { first: Day, last: Day? = none }
  where (last else first) >= first, "The last night can't be before the first."

pub fn Stay.has(self, night: Date) -> Bool { @first <= night and night <= (@last else night) }

pub fn Stay.overlaps(self, period: Period) -> Bool {
  @first <= period.last and period.first <= (@last else period.first)
}
