test "stars fall from three at par, to two within four more cracks, to one" {
  expect [5, 6, 9, 10].map(cracks => stars(cracks, 5, false)) == [3, 2, 2, 1]
  expect [5, 6, 9, 10].map(cracks => stars(cracks, 5, true)) == [2, 2, 2, 1]
}
