fn Game.stamp(self) -> Text { clock.stamp(@now()) }

fn Game.play(edit self, actions: [Action]) {
  for action in actions { _ = @act(action) }
}

test "a step takes five minutes, and the lake and the lava stop her" {
  var game = Game.new(1)
  expect game.act(:walk(:south)) fails :lava
  game.play([:walk(:north)])
  expect game.place == game.shore.land.hut - grid.columns and game.stamp() == "Mon 08:05"
  expect game.play(List.filled(grid.rows, Action.walk(:north))) fails :deep_water
  expect not game.shore.land.is_lake(game.place)
}

test "she waits to the full hour, stops work at dusk, and wakes in the hut" {
  var game = Game.new(1)
  game.play([:walk(:north), :wait])
  expect game.stamp() == "Mon 09:00"
  expect game.play(List.filled(24, Action.wait)) fails :dark
  expect game.stamp() == "Mon 21:00"
  game.play([:sleep])
  expect game.stamp() == "Tue 07:00" and game.place == game.shore.land.hut
}

test "the week ends at the feast" {
  var game = Game.new(1)
  expect game.play(List.filled(7, Action.sleep)) fails :week_is_over
  expect game.stamp() == "Sat 18:00"
}

test "a probe notes the ground's real heat, with the time, and leaves it as it was" {
  var game = Game.new(1), undisturbed = Game.new(1).shore
  game.play([:walk(:north), :probe])
  for _ in 0..3 { undisturbed.pass_turn() }
  expect game.shore.heats == undisturbed.heats

  (place, found) = (game.place, undisturbed.heats[game.place])
  game.play([:sleep, :probe])
  expect game.notebook.entries[0]
    == Entry { turn: clock.at(0, 8) + 3, place, note: :reading(found) }
}

test "there's no time to probe five minutes before the feast" {
  var game = Game.new(1)
  game.play(List.filled(5, Action.sleep) + List.filled(10, Action.wait))
  game.play(List.filled(5, Action.probe) + [:walk(:north)])
  expect game.act(:probe) fails :no_time
  expect game.stamp() == "Sat 17:55"
}
