import ./model

type Bend = Int where -3 <= it <= 3
type Joint = Int where 0 <= it < 5

const fork = Skeleton { limits: [3, 5, 4, 3, 4], bones: [(0, 1), (1, 2), (1, 3), (3, 4)] }

test "the route is legal, and as short as a plain search finds" (
  bends: (Bend, Bend, Bend, Bend, Bend),
  wander: List<Joint>,
) {
  from: List<Int> = [bends.0, bends.1, bends.2, bends.3, bends.4]
  var to = copy from
  for joint in wander { to = model.crack(fork, to, joint) else continue }

  route = shortest_route(fork, from, to, 99) else panic("no route was found")
  expect model.play(fork, from, route) == to
  expect model.fewest_cracks(fork, from, to) == route.size
}

test "there's no route if the limits block every way" {
  expect shortest_route(Skeleton { limits: [2, 2], bones: [(0, 1)] }, [1, 1], [-1, -1], 99)?.size
    == 3
  expect shortest_route(Skeleton { limits: [1, 1], bones: [(0, 1)] }, [1, 1], [-1, -1], 99) is none
}

test "the search gives up on a route that takes too many cracks" {
  to = model.play(fork, [1, 1, 1, 1, 1], [0, 2, 4, 3]) else panic("a crack was refused")
  expect shortest_route(fork, [1, 1, 1, 1, 1], to, 3) is none
  expect shortest_route(fork, [1, 1, 1, 1, 1], to, 4)?.size == 4
}
