// The terms that the claims in game.stet use. None of this is built into the program.
//
// It's written from NOTES.md and the help page, with its own numbers. It mustn't borrow the game's
// constants or helpers, or one slip would change both a rule and its check.
part of game

spec fn is_same_pot(a: Pot, b: Pot) -> Bool { a.place == b.place and a.buried_at == b.buried_at }

// Counted from the midnight before Monday.
spec fn Game.minute(self) -> Int { 5 * @shore.now }

spec fn minute_of(day: Int, hour: Int) -> Int { (24 * day + hour) * 60 }

spec fn Game.today(self) -> Int { @minute() / (24 * 60) }

spec fn feast_minute() -> Int { minute_of(5, 18) }

spec fn Game.is_flooded(self, place: Place) -> Bool {
  @shore.land.at(place).height <= @shore.weather.at(@shore.now).lake
}

spec fn Game.is_on_a_pot(self) -> Bool {
  any pot in @shore.pots { pot.place == @place }
}

// Where the action leaves her. It's none for a step off the map.
spec fn Game.destination(self, action: Action) -> Place? {
  match action {
    :walk(direction) => grid.step(@place, direction)
    :sleep => @shore.land.hut
    else => @place
  }
}

spec fn Game.minutes_for(self, action: Action) -> Int {
  is_wading = @destination(action) is some(place) and @is_flooded(place)
  match action {
    :walk(_) => if is_wading { 10 } else { 5 }
    :probe => 10
    :bury => if @shore.pits.has(@place) { 5 } else { 15 }
    :dig if @is_on_a_pot() => if is_wading { 20 } else { 10 }
    :dig => if @shore.pits.has(@place) { 5 } else { 10 }
    :mark | :give(_) | :keep | :write(_) => 0
    :wait => 60 - @minute() % 60
    :sleep => min(minute_of(@today() + 1, 7), feast_minute()) - @minute()
  }
}
