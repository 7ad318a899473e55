const fork = Skeleton { limits: [5, 5, 5, 5, 5], bones: [(0, 1), (1, 2), (1, 3), (3, 4)] }

test "a ripple pops every joint once, the nearest first" {
  var motion = Motion.resting([0, 0, 0, 0, 1]), heard = List<(Int, Int)>()
  motion.ripple(fork, 4, [0, 0, 0, 1, -1])
  for _ in 0..60 {
    heard.extend(motion.advance(0.016).map(pop => (pop.joint, pop.distance)))
  }

  expect heard == [(4, 0), (3, 1), (1, 2), (0, 3), (2, 3)]
}

test "however fast the cracks and slow the frames, the body comes to rest in the latest pose" (
  picks: List<u8>,
  is_slow: Bool,
) {
  seconds = if is_slow { 0.05 } else { 0.008 }
  var pose: List<Int> = [1, -2, 0, 3, 1], motion = Motion.resting(pose)
  for pick in picks {
    pose = fork.cracked(pose, Int(pick) % 5)
    motion.ripple(fork, Int(pick) % 5, pose)
    _ = motion.advance(seconds)
  }

  for _ in 0..500 { _ = motion.advance(seconds) }
  expect motion.is_still() and motion.bends() == pose.map(bend => F64(bend))
}
