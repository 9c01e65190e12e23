// A Session runs the view with no terminal.

const up = "\x1b[A"

type Player { app: App, session: ui.Session }

fn Player.new(size: (Int, Int) = (80, 24)) -> Player {
  Player { app: App.new(1), session: ui.Session.new(size) }
}

// Returns the text on the screen after these keys are typed.
fn Player.press(edit self, keys: Str) -> Text {
  @session.send_keys(keys, uses_alt: false)
  @session.render((edit provider) => with ui.View = edit provider { show(edit @app) }).text()
}

fn screen_after(keys: Str) -> Text {
  var player = Player.new()
  player.press(keys)
}

test "the screen shows the time, the weather, the lake and where she is" {
  screen = screen_after("")
  for part in ["Mon 08:00", "hard frost", "≈", "@", "17: your hut"] { expect screen.contains(part) }
}

test "the arrows and hjkl both walk" {
  expect screen_after(up) == screen_after("k") and screen_after(up).contains("Mon 08:05")
}

test "she's told why she can't go on" { expect screen_after("j").contains("lava field") }

test "a small window says so, and time stands still in it" {
  var player = Player.new((60, 20))
  expect player.press("kz").contains("80 columns") and player.app.game.now() == clock.first_turn
}
