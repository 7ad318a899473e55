import ./creatures/dragon

test "a hint that can't see the stretch says that it leads back" {
  expect suggestion(dragon.aurelia.anatomy, Hint { joint: 9, cracks_left: none })
    == "The stretch is a long way off. Crack the fork to head back, or restart."
}
