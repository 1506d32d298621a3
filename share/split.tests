import ./calendar { Night }

// Each letter is a night: `h` at home, `a` away, `g` home with a guest, `l` away with the room lent
// to two guests, and `.` not living there.
pub fn sharer(letters: Str) -> Sharer {
  nights = letters.bytes.map(letter => match letter {
    'h' => some(Night {})
    'a' => some(Night { is_away: true })
    'g' => some(Night { guests: 1 })
    'l' => some(Night { is_away: true, guests: 2 })
    else => none
  })

  Sharer { id: letters, name: letters, calendar: Calendar { nights } }
}

fn totals(fixed: Cents, usage: Cents, calendars: [Str]) -> List<Int> {
  split(fixed, usage, calendars.map(letters => sharer(letters))).map(share => share.charge.total())
}

test "someone who was away still pays toward the fixed charge, and for nothing else" {
  expect totals(3000, 6000, ["hhhh", "hhaa", "aaaa"]) == [5000, 3000, 1000]
}

test "a guest counts against their host, but not toward the fixed charge" {
  expect totals(1000, 5000, ["hg", "hh"]) == [3500, 2500]
}

test "guests count even if every housemate is away" {
  expect totals(1000, 5000, ["al", "aa"]) == [5500, 500]
}

test "someone who moves in pays toward the fixed charge from then on" {
  expect totals(1000, 0, ["hhaa", "...h"]) == [800, 200]
}

test "if nobody was home, the whole bill is split evenly" {
  expect totals(101, 101, ["aa", "aa"]) == [101, 101]
  expect totals(400, 600, ["aa", ".a", "aa"]) == [334, 333, 333]
}

test "an odd cent goes to whoever lost most by rounding, or else to the first" {
  expect totals(0, 100, ["ha", "hh"]) == [33, 67]
  expect totals(0, 1, ["a", "h", "h"]) == [0, 1, 0]
}

test "the largest bill is split exactly" {
  expect totals(100_000_000, 100_000_000, ["g", "h", "a"]) == [100_000_001, 66_666_666, 33_333_333]
}

test "nobody pays less for use than someone who slept there less" (usage: u16, home: [u8; 3]) {
  calendars = home.map(count => "a" + "h".repeat(Int(count)))
  paid = totals(0, Int(usage), calendars.map(letters => letters[..]))
  for i in 0..3 {
    for j in 0..3 {
      if home[i] > home[j] { expect paid[i] >= paid[j] }
    }
  }
}
