import ./clock
import ./game { Game }
import ./grid

// Returns the degrees that the help says a pit can take from its neighbors, if it gives any.
fn promised_drop() -> Int? {
  var session = ui.Session.new((80, 24))
  page = session.render((edit provider) => with ui.View = edit provider { show() }).text()
  rest = try page.cut_text("cools its neighbors by up to ").1
  rest.cut_text("°").0.to_int()
}

test "the help warns of all that a pit takes from a slow oven" {
  var whole = Game.new(1).shore
  var dug = copy whole
  oven = grid.at(16, 10) else panic("Q11 is off the shore")
  dug.open_pit(oven - 1)
  for _ in 0..12 * clock.turns_per_hour {
    whole.pass_turn()
    dug.pass_turn()
  }

  expect (whole.heats[oven] / 1000, dug.heats[oven] / 1000) == (80, 62)
  expect promised_drop() is some(degrees) and degrees >= 80 - 62
}

test "on any shore and all week, a pit takes no more from a neighbor than the help says" (
  seed: u32,
) {
  set_time_limit(120s)
  most = promised_drop() else panic("the help gives no figure")
  var whole = Game.new(seed).shore
  var dug = copy whole

  // Every other place then has exactly one pit beside it.
  is_pit = List.filled_by(
    grid.size,
    place => grid.column_of(place) % 3 == 1 and grid.row_of(place) % 3 == 1,
  )
  for place in 0..grid.size {
    if is_pit[place] { dug.open_pit(place) }
  }

  var worst = 0
  while whole.now < clock.last_turn {
    whole.pass_turn()
    dug.pass_turn()
    for place in 0..grid.size {
      if not is_pit[place] { worst = max(worst, whole.heats[place] - dug.heats[place]) }
    }
  }

  // Nor is the warning much too strong.
  expect (most - 10) * 1000 < worst <= most * 1000
}
