import test_tabs
import ./model
import ./player { bends, deal, finish_by_hints, follow_hint, open_game, total }
import ./series

test "random kinks are never already solved, and their par is true" {
  set_time_limit(120s)
  original = series.all[each(0..series.all.size)].puzzle
  var rng = random.new(each(1, 2))
  fresh = dealt(original, edit rng)
  expect fresh.picture == original.picture and fresh.start != fresh.picture
  expect model.fewest_cracks(fresh.skeleton, fresh.start, fresh.picture) == fresh.par()
}

test "every deal can be made again from its start and its par" (seed: u32, pick: u8) {
  var rng = random.new(seed)
  original = series.all[Int(pick) % series.all.size].puzzle
  fresh = dealt(original, edit rng)
  expect redealt(original, fresh.start, fresh.par()) == fresh
}

test "the kinks differ from one night to the next" {
  var rng = random.new(1), starts = Set<Pose>()
  for _ in 0..10 { starts.add(dealt(series.all[20].puzzle, edit rng).start) }
  expect starts.size == 10
}

test "every night deals kinks that take at least one crack" (seed: u32) {
  var rng = random.new(seed)
  for stretch in series.all[..12] { expect dealt(stretch.puzzle, edit rng).par() > 0 }
}

test "random kinks can be restarted and solved, lead to more, and keep no stars" with test_tabs {
  tab = open_game()
  deal(tab, "Tristan")
  expect tab.is_visible("Tristan the hydra · random")
  start = bends(tab)
  follow_hint(tab)
  tab.click("Restart")
  expect bends(tab) == start
  finish_by_hints(tab)
  tab.click("Next")
  expect tab.is_visible("Tristan the hydra · random") and bends(tab) != start
  expect total(tab) == "0/72"
}
