// A date in 2027, which is the year that scenes start in.
pub fn day(month: Int, number: Int) -> Day {
  Date.of(2027, month, number) else panic("no such day")
}

test "a stay includes its first and last nights" {
  stay = Stay { first: day(2, 3), last: day(2, 5) }
  expect [2, 3, 5, 6].map(number => stay.has(day(2, number))) == [false, true, true, false]
  expect Stay { first: day(2, 3) }.has(day(12, 31))
}
