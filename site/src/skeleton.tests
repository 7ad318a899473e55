// Joint 1 is a fork, with 0, 2 and 3 around it. Joint 4 hangs from 3.
const fork = Skeleton { limits: [3, 5, 4, 3, 2], bones: [(0, 1), (1, 2), (3, 1), (3, 4)] }

test "a crack flips its joint and adds the old bend to the adjoining joints alone" {
  expect fork.cracked([1, -2, 0, 3, 1], 1) == [-1, 2, -2, 1, 1]
  expect fork.cracked([1, -2, 0, 3, 1], 3) == [1, 1, 0, -3, 4]
  expect fork.cracked([1, -2, 0, 3, 1], 0) == [-1, -1, 0, 3, 1]
}

test "cracking a straight joint changes nothing" {
  expect fork.cracked([1, -2, 0, 3, 1], 2) == [1, -2, 0, 3, 1]
}

test "a joint may rest at its limit, but not go beyond it in either direction" {
  expect fork.overstrained([3, -5, 4, -3, 2]).is_empty()
  expect fork.overstrained([4, -5, 4, -4, 2]) == [0, 3]
}
