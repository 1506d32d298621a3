import ./split { sharer }

test "each night costs its part of the fixed charge, and more for each person who slept there" {
  expect costs(:by_nights(40, 500), sharer(".hagl").calendar) == [0, 110, 10, 210, 210]
}

test "someone who was never home has only nights of the fixed charge, or of an even share" {
  expect costs(each(:by_nights(100, 0), :even(100)), sharer("aaa.").calendar) == [34, 33, 33, 0]
}
