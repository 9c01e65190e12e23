import ./clock
import ./game { Game }
import ./grid

// Returns the degrees that the help says a pit can take from its neighbors, if it gives any.
fn promised_drop() -> Int? {
  var session = ui.Session.new((80, 24))
  page = session.render((edit provider) => with ui.View = edit provider { show() }).text()
  rest = try page.cut_text("cools its neighbors by up to ").1
  rest.cut_text("°").0.to_int()
}

test "the help warns of all that a pit takes from a slow oven" {
  var whole = Game.new(1).shore
  var dug = copy whole
  oven = grid.at(16, 10) else panic("Q11 is off the shore")
  dug.open_pit(oven - 1)
  for _ in 0..12 * clock.turns_per_hour {
    whole.pass_turn()
    dug.pass_turn()
  }

  expect (whole.heats[oven] / 1000, dug.heats[oven] / 1000) == (80, 62)
  expect promised_drop() is some(degrees) and degrees >= 80 - 62
}
