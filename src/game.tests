fn Game.stamp(self) -> Text { clock.stamp(@now()) }

// Fails at the first action that's refused.
pub fn play(edit game: Game, actions: [Action]) {
  for action in actions { _ = game.act(action) }
}

test "a step takes five minutes, and the lake and the lava stop her" {
  var game = Game.new(1)
  expect game.act(:walk(:south)) fails :lava
  play(edit game, [:walk(:north)])
  expect game.place == game.shore.land.hut - grid.columns and game.stamp() == "Mon 08:05"
  expect play(edit game, List.filled(grid.rows, Action.walk(:north))) fails :deep_water
  expect not game.shore.land.is_lake(game.place)
}

test "she waits to the full hour, stops work at dusk, and wakes in the hut" {
  var game = Game.new(1)
  play(edit game, [:walk(:north), :wait])
  expect game.stamp() == "Mon 09:00"
  expect play(edit game, List.filled(24, Action.wait)) fails :dark
  expect game.stamp() == "Mon 21:00"
  play(edit game, [:sleep])
  expect game.stamp() == "Tue 07:00" and game.place == game.shore.land.hut
}

test "the week ends at the feast" {
  var game = Game.new(1)
  expect play(edit game, List.filled(7, Action.sleep)) fails :week_is_over
  expect game.stamp() == "Sat 18:00"
}

test "a probe notes the ground's real heat, with the time, and leaves it as it was" {
  var game = Game.new(1), undisturbed = Game.new(1).shore
  play(edit game, [:walk(:north), :probe])
  for _ in 0..3 { undisturbed.pass_turn() }
  expect game.shore.heats == undisturbed.heats

  (place, found) = (game.place, undisturbed.heats[game.place])
  play(edit game, [:sleep, :probe])
  expect game.notebook.entries[0]
    == Entry { turn: clock.at(0, 8) + 3, place, note: :reading(found) }
}

test "there's no time to probe five minutes before the feast" {
  var game = Game.new(1)
  play(edit game, List.filled(5, Action.sleep) + List.filled(10, Action.wait))
  play(edit game, List.filled(5, Action.probe) + [:walk(:north)])
  expect game.act(:probe) fails :no_time
  expect game.stamp() == "Sat 17:55"
}

test "a job that's begun before dark is finished, and its loaf is dealt with" {
  var game = Game.new(1)
  play(edit game, [:walk(:north), :bury, :sleep] + List.filled(13, Action.wait))
  play(edit game, List.filled(5, Action.probe) + [:walk(:north)])
  expect game.act(:dig) == :dug_up and game.stamp() == "Tue 21:05"
  expect game.act(:sleep) fails :loaf_on_board
  expect game.act(:mark) fails :loaf_on_board
  play(edit game, [:write("late"), :keep])
  expect game.act(each(Action.walk(:north), :probe, :bury, :dig, :wait)) fails :dark
  expect game.act(:mark) == :set_stone and game.act(:mark) == :took_stone
}

test "after dark she can't dig up a pot, even one that she buried in a pit" {
  var game = Game.new(1)
  play(edit game, [:walk(:north), :dig, :walk(:south)] + List.filled(12, Action.wait))
  play(edit game, List.filled(5, Action.probe) + [:walk(:north), :bury])
  expect game.stamp() == "Mon 21:00"
  expect game.act(:dig) fails :dark
}

test "a refusal gives its real reason" {
  var game = Game.new(1)
  expect game.act(:mark) fails :hut_floor
  expect game.act(:dig) fails :hut_floor
  expect game.act(:give(0)) fails :no_loaf
  expect game.act(:keep) fails :no_loaf
  play(edit game, [:walk(:north), :bury, :dig])
  expect game.act(:give(0)) fails :inedible
  expect game.act(:give(each(-1, 3, 10))) fails :not_open
}

// Leaves her at the last place before the lake, due north of the hut.
fn Game.go_to_the_water(edit self) {
  expect play(edit self, List.filled(grid.rows, Action.walk(:north))) fails :deep_water
}

test "a pot that's dug up has the ground's heat from every turn, night and digging included" {
  var game = Game.new(1)
  play(edit game, [:walk(:north), :walk(:north), :bury])
  place = game.place

  // A second shore is watched turn by turn, from 08:25 until she has dug for ten minutes.
  var watched = copy game.shore, seen = List<Heat>()
  while watched.now < clock.at(1, 7) + 4 {
    if watched.now == clock.at(1, 7) + 2 { watched.open_pit(place) }
    watched.pass_turn()
    seen.push(watched.heats[place])
  }

  play(edit game, [:sleep, :walk(:north), :walk(:north)])
  expect game.act(:dig) == :dug_up
  expect game.on_board
    == Pot { latest: Burial { place, buried_at: clock.at(0, 8) + 5, temperatures: seen } }
  expect game.shore.pots.is_empty() and game.shore.pits.is_empty()
}

test "she has four pots, one to a hole, and fills them again at the hut" {
  var game = Game.new(1)
  expect game.act(:bury) fails :hut_floor
  for _ in 0..4 { play(edit game, [:walk(:north), :bury]) }
  expect game.act(:bury) fails :occupied
  play(edit game, [:dig])
  expect game.act(:bury) fails :loaf_on_board
  play(edit game, [:keep])
  expect game.act(:bury) fails :no_dough
  play(edit game, List.filled(3, Action.walk(:south)))
  expect game.act(:walk(:south)) == :refilled and (game.full_pots, game.empty_pots) == (1, 0)
}

test "digging where there's no pot opens a pit, which she can fill or bury in" {
  var game = Game.new(1)
  play(edit game, [:walk(:north)])
  expect game.act(:dig) == :opened_pit and game.shore.surface(game.place) == :pit
  expect game.act(:dig) == :filled_pit and game.stamp() == "Mon 08:20"
  play(edit game, [:dig, :bury])
  expect game.shore.pits.is_empty() and game.stamp() == "Mon 08:35"
}

test "opening a pit cools its ground, even in the middle of a ring of pits" {
  var dug = Game.new(1)
  play(edit dug, List.filled(2, Action.walk(:east)) + List.filled(5, Action.walk(:north)))
  ring: List<Direction> = [:south, :east, :north, :north, :west, :west, :south, :south]
  for direction in ring { play(edit dug, [:walk(direction), :dig]) }
  play(edit dug, [:walk(:east), :walk(:north)])

  var whole = copy dug
  play(edit dug, [:dig, :sleep])
  play(edit whole, [:sleep])
  middle = dug.shore.pits[8]
  expect dug.shore.heats[middle] < whole.shore.heats[middle]
}

test "nothing that she does without the spade opens a pit, fills one or changes the heat" {
  var game = Game.new(1)
  play(edit game, [:walk(:north)])
  if each(false, true) { play(edit game, [:dig]) }

  var left_alone = copy game.shore
  play(edit game, [
    :mark,
    :mark,
    :probe,
    :write("rain?"),
    :wait,
    :walk(:north),
    :walk(:south),
    :sleep,
  ])
  while left_alone.now < game.now() { left_alone.pass_turn() }
  expect game.shore.pits == left_alone.pits and game.shore.heats == left_alone.heats
}

test "a pot can be dug up from under the flood, but not buried there" {
  var game = Game.new(1)
  game.go_to_the_water()
  play(edit game, [:bury, :sleep, :sleep])
  game.go_to_the_water()
  expect game.shore.surface(game.place) == :flood
  expect game.act(:dig) == :dug_up
  expect game.act(:keep) is :kept(cut) and cut.is_soggy
  expect game.act(:bury) fails :flooded
  expect game.act(:dig) fails :flooded
}

fn Game.minutes_taken(edit self, action: Action) -> Int {
  before = @now()
  _ = @act(action)
  5 * (@now() - before)
}

test "floodwater doubles the time to step into it, and to dig up a pot from it" {
  var game = Game.new(1)
  game.go_to_the_water()
  play(edit game, [:bury, :walk(:south)])
  expect game.minutes_taken(:walk(:north)) == 5
  expect game.minutes_taken(:dig) == 10

  play(edit game, [:keep, :bury, :sleep, :sleep])
  game.go_to_the_water()
  play(edit game, [:walk(:south)])
  expect game.minutes_taken(:walk(:north)) == 10
  expect game.minutes_taken(:dig) == 20
}

// The claims say that a pot stays put. This is the other half: she can always go and get it.
test "a pot that's buried anywhere can be fetched on any later day" (
  seed: u32,
  column: u8,
  row: u8,
  nights: u8,
) {
  set_time_limit(120s)
  var game = Game.new(seed)
  place = grid.at(column % grid.columns, row % (grid.rows - 1)) else panic("it's off the shore")
  if game.shore.land.is_lake(place) { return }
  across = grid.column_of(place) - grid.column_of(game.place)
  route = List.filled(across.abs(), Action.walk(if across < 0 { :west } else { :east }))
    + List.filled(grid.row_of(game.place) - grid.row_of(place), Action.walk(:north))

  play(edit game, route + [:bury] + List.filled(1 + nights % 5, Action.sleep) + route + [:dig])
  expect game.on_board is some(pot) and pot.latest.place == place
  expect game.on_board is some(pot) and pot.first_buried_at() + pot.turns_buried() == game.now()
}

test "lifting a pot and cutting it comes to the same as digging it up, even under water" {
  var dug = Game.new(1)
  dug.go_to_the_water()
  play(edit dug, [:bury, :mark, :wait])
  if each(false, true) {
    play(edit dug, [:sleep, :sleep])
    dug.go_to_the_water()
    expect dug.shore.surface(dug.place) == :flood
  }

  var tried = copy dug
  play(edit dug, [:dig])
  play(edit tried, [:lift])
  expect tried.stones.is_empty() and tried.shore.pits.is_empty() and tried.on_board is none
  play(edit tried, [:cut])
  expect tried.now() == dug.now() and tried.shore.heats == dug.shore.heats
  expect tried.on_board == dug.on_board and (tried.full_pots, tried.empty_pots) == (3, 1)
}

test "she's told why she can't lift or cut a pot" {
  var game = Game.new(1)
  expect game.act(:cut) fails :no_uncut_pot
  expect game.act(:lift) fails :no_pot_here
  play(edit game, [:walk(:north), :bury, :walk(:north), :bury, :lift, :walk(:south)])
  expect game.act(:lift) fails :has_uncut_pot
  play(edit game, [:dig])
  expect game.act(:cut) fails :loaf_on_board
}

test "after dark she can cut a pot, but not lift one" {
  var game = Game.new(1)
  play(edit game, [:walk(:north), :bury, :walk(:north), :bury, :lift, :walk(:south)])
  play(edit game, List.filled(13, Action.wait) + [:cut, :keep])
  expect game.stamp() == "Mon 21:00"
  expect game.act(:lift) fails :dark
}

test "the hut leaves an uncut pot alone, and fills it as soon as it's cut there" {
  var game = Game.new(1)
  play(edit game, [:walk(:north), :bury, :lift])
  lifted = copy game.uncut
  play(edit game, [each(Action.walk(:south), :sleep)])
  expect game.uncut == lifted and (game.full_pots, game.empty_pots) == (3, 0)
  play(edit game, [:cut])
  expect game.on_board == lifted and (game.full_pots, game.empty_pots) == (4, 0)
}

test "burying a pot again needs the usual ground, but no dough" {
  var game = Game.new(1)
  for _ in 0..4 { play(edit game, [:walk(:north), :bury]) }
  play(edit game, [:lift, :walk(:south)])
  expect game.act(:bury) fails :occupied
  play(edit game, [:walk(:east), :dig])
  expect game.minutes_taken(:bury) == 5 and (game.full_pots, game.shore.pots.size) == (0, 4)
  play(edit game, [:lift, :walk(:west)] + List.filled(3, Action.walk(:south)))
  expect game.act(:bury) fails :hut_floor
}

test "each lift starts the two hours anew" {
  var game = Game.new(1)
  play(edit game, [:walk(:north), :bury])
  two_hours = List.filled(12, Action.probe)
  for _ in 0..3 { play(edit game, [Action.lift] + two_hours + [:bury]) }
  play(edit game, [Action.lift] + two_hours + [:walk(:north)])
  expect game.act(:bury) fails :has_set
}

test "the feast waits for an uncut pot, and she can do nothing but cut it" {
  var game = Game.new(1)
  play(edit game, [:walk(:north), :bury, :lift] + List.filled(6, Action.sleep))
  expect game.stamp() == "Sat 18:00" and not game.is_over()
  expect game.act(each(Action.wait, :sleep, :dig, :mark, :bury)) fails :no_time
  play(edit game, [:cut, :keep])
  expect game.is_over()
}
