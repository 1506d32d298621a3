// Amounts of money. People type an Amount, and the sums are done in whole cents.

pub type Money = Decimal(2)
pub type Amount = Money where 0 <= it <= 1_000_000, "Enter an amount from 0 to 1,000,000."

pub type PaymentAmount = Money
  where 0.01 <= it <= 1_000_000, "Enter an amount from 0.01 to 1,000,000."

// This has room for a whole bill, which is two Amounts.
pub type Cents = Int where 0 <= it <= 200_000_000

// Each of these has a hundred cents to its unit.
pub table Currency | code: Str | label: Str {
  usd              | "USD"     | "US dollars"
  eur              | "EUR"     | "Euros"
  gbp              | "GBP"     | "Pounds sterling"
  cad              | "CAD"     | "Canadian dollars"
  aud              | "AUD"     | "Australian dollars"
  nzd              | "NZD"     | "New Zealand dollars"
  chf              | "CHF"     | "Swiss francs"
}
