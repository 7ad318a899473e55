import ./creatures/hatchling

test "each limit may be from 1 to the usual one" {
  for belly in -1..=5 {
    for tail in -1..=4 {
      skeleton = skeleton_for(hatchling.pip.anatomy, some([belly, 3, tail]))
      if 1 <= belly <= 4 and 1 <= tail <= 3 {
        expect skeleton == Skeleton { limits: [belly, 3, tail], bones: [(0, 1), (0, 2)] }
      } else {
        expect skeleton is none
      }
    }
  }
}
