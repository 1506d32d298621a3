import decimal

test divide {
  100, [1, 1, 1]  => [34, 33, 33]
  100, [1, 2]     => [33, 67]
  2, [0, 1, 1, 1] => [0, 1, 1, 0]
  10, [5, 1, 1]   => [7, 2, 1]
  0, [3, 4]       => [0, 0]
}

test "the largest bill is divided over the longest and fullest calendar" {
  expect divide(200_000_000, List.filled(366, 10))
    == List.filled(32, 546_449) + List.filled(334, 546_448)
}

test "std divides an amount in the same way" (amount: Cents, counts: List<u8>) {
  weights = counts.map(count => Int(count)) + [1]
  expect decimal.split_by_weights(amount, weights) == divide(amount, weights)
}
