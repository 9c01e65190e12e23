// The terms that the claims in game.stet use. None of this is built into the program.
//
// It's written from README.md, NOTES.md and the help, with its own numbers. It mustn't borrow
// game.stet's constants or helpers, or one slip would change both a rule and its check.
part of game

spec fn is_same_pot(a: Pot, b: Pot) -> Bool {
  a.earlier == b.earlier
    and a.latest.place == b.latest.place
    and a.latest.buried_at == b.latest.buried_at
}

// Whether this loaf is somewhere, with every burial that it has had.
spec fn Game.still_has(self, pot: Pot) -> Bool {
  (any later in @shore.pots {
    is_same_pot(pot, later) or later.earlier == pot.earlier + [pot.latest]
  })
    or (@uncut is some(carried) and is_same_pot(pot, carried))
    or (@on_board is some(cut) and is_same_pot(pot, cut))
}

spec fn Game.loaf_count(self) -> Int {
  @shore.pots.size + (if @uncut is none { 0 } else { 1 }) + (if @on_board is none { 0 } else { 1 })
}

// Counted from the midnight before Monday.
spec fn Game.minute(self) -> Int { 5 * @shore.now }

spec fn minute_of(day: Int, hour: Int) -> Int { (24 * day + hour) * 60 }

spec fn Game.today(self) -> Int { @minute() / (24 * 60) }

spec fn feast_minute() -> Int { minute_of(5, 18) }

spec fn Game.is_flooded(self, place: Place) -> Bool {
  @shore.land.at(place).height <= @shore.weather.at(@shore.now).lake
}

spec fn Game.is_on_a_pot(self) -> Bool {
  any pot in @shore.pots { pot.latest.place == @place }
}

// Where the action leaves her. It's none for a step off the map.
spec fn Game.destination(self, action: Action) -> Place? {
  match action {
    :walk(direction) => grid.step(@place, direction)
    :sleep => @shore.land.hut
    else => @place
  }
}

spec fn Game.minutes_for(self, action: Action) -> Int {
  is_wading = @destination(action) is some(place) and @is_flooded(place)
  match action {
    :walk(_) => if is_wading { 10 } else { 5 }
    :probe => 10
    :bury => if @shore.pits.has(@place) { 5 } else { 15 }
    :dig if @is_on_a_pot() => if is_wading { 20 } else { 10 }
    :dig => if @shore.pits.has(@place) { 5 } else { 10 }
    :lift => if is_wading { 20 } else { 10 }
    :cut | :mark | :give(_) | :keep | :write(_) => 0
    :wait => 60 - @minute() % 60
    :sleep => min(minute_of(@today() + 1, 7), feast_minute()) - @minute()
  }
}

spec fn Game.is_daytime(self) -> Bool {
  minute_of(@today(), 7) <= @minute() < minute_of(@today(), 21)
}

spec fn Game.is_keeping_the_feast_waiting(self) -> Bool {
  @minute() == feast_minute() and @uncut is not none and @on_board is none
}

// A loaf that's cut as the feast begins can still be given.
spec fn Game.has_ended(self) -> Bool {
  is_any_order_left = any order in @orders.all { order.stars is none and @shore.now <= order.due }
  @on_board is none
    and if @minute() == feast_minute() { @uncut is none } else { not is_any_order_left }
}

spec fn Game.has_a_pot_to_bury(self) -> Bool {
  pot = @uncut else return @full_pots > 0
  @minute() - 5 * (pot.latest.buried_at + pot.latest.temperatures.size) <= 120
}

spec fn Game.allows(self, action: Action) -> Bool {
  if @has_ended() or @minute() + @minutes_for(action) > feast_minute() { return false }
  if @is_keeping_the_feast_waiting() { return action is :cut }
  can_work = @on_board is none and @is_daytime()
  is_outdoors = @place != @shore.land.hut
  can_break_ground = is_outdoors and not @is_flooded(@place)
  match action {
    :walk(_) => can_work and @destination(action) is some(next) and @shore.land.at(next).height > 0
    :probe | :wait => can_work
    :bury => can_work and can_break_ground and not @is_on_a_pot() and @has_a_pot_to_bury()
    :dig if @is_on_a_pot() => can_work
    :dig if @shore.pits.has(@place) => @on_board is none
    :dig => can_work and can_break_ground
    :lift => can_work and @is_on_a_pot() and @uncut is none
    :cut => @on_board is none and @uncut is not none
    :mark => @on_board is none and (is_outdoors or @stones.has(@place))
    :give(index) => @on_board is some(pot)
      and Loaf.of(pot.temperatures()).is_edible()
      and @orders.all.get(index) is some(order)
      and order.stars is none
      and order.placed <= @shore.now <= order.due
    :keep => @on_board is not none
    :write(_) => true
    :sleep => @on_board is none
  }
}

// Where a pot should be, now that this action has taken it out.
spec fn Game.taken_out_by(self, action: Action) -> Pot? {
  if action is :lift { @uncut } else { @on_board }
}

spec fn straw_from(pot: Pot) -> Straw {
  baking = Loaf.of(pot.temperatures()).baking
  if baking < 120 { :wet } else if baking < 240 { :sticky } else { :clean }
}

// What belongs in the notebook, now that this action has been done.
spec fn Game.note_after(self, action: Action, had_uncut_pot: Bool) -> Note? {
  match action {
    :probe => Note.reading(@shore.heats[@place])
    :bury => if had_uncut_pot { Note.buried_again } else { Note.buried }
    :lift if @uncut is some(pot) => Note.lifted(pot.temperatures().size, straw_from(pot))
    :dig | :cut if @on_board is some(pot) =>
      Note.cut(pot.temperatures().size, Loaf.of(pot.temperatures()))
    :write(words) => Note.remark(words)
    else => none
  }
}
