import ./split { sharer }

test "each night costs its part of the fixed charge, and more for each person who slept there" {
  expect costs(:by_nights(40, 500), sharer(".hagl").calendar) == [0, 110, 10, 210, 210]
}

test "someone who was never home has only nights of the fixed charge, or of an even share" {
  expect costs(each(:by_nights(100, 0), :even(100)), sharer("aaa.").calendar) == [34, 33, 33, 0]
}

test "an odd cent doesn't land on a night outside the stay, or for use on a night away" {
  expect costs(:by_nights(1, 1), sharer(".ahh").calendar) == [0, 1, 1, 0]
  expect costs(:by_nights(0, 1), sharer(".ahh").calendar) == [0, 0, 1, 0]
}
