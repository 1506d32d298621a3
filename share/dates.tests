// A date in 2027, which is the year that scenes start in.
pub fn day(month: Int, number: Int) -> Day {
  Date.of(2027, month, number) else panic("no such day")
}

pub fn february(first: Int, last: Int) -> Period {
  Period { first: day(2, first), last: day(2, last) }
}

test "a period includes its first and last nights" {
  expect february(3, 5).dates() == [day(2, 3), day(2, 4), day(2, 5)]
  expect february(3, 5).night_count() == 3 and february(3, 3).night_count() == 1
}

test "a stay includes its first and last nights" {
  stay = Stay { first: day(2, 3), last: day(2, 5) }
  expect [2, 3, 5, 6].map(number => stay.has(day(2, number))) == [false, true, true, false]
  expect Stay { first: day(2, 3) }.has(day(12, 31))
}

test "a stay overlaps a period if it has any of its nights" {
  first = each(1..8)
  stay = Stay { first: day(2, first), last: each(none, some(day(2, first + 1))) }
  expect stay.overlaps(february(4, 6)) == february(4, 6).dates().any(date => stay.has(date))
}
