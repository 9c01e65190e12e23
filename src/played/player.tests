// The tests in this folder play the game by its keys, and read its screen, as a Player.
import extra/term_ui as ui
import ../app { App }
import ../map
import ../view

pub const enter = "\r"
pub const escape = "\x1b"
pub const up_arrow = "\x1b[A"
pub const down_arrow = "\x1b[B"
pub const right_arrow = "\x1b[C"
pub const left_arrow = "\x1b[D"

// A Session runs the view with no terminal.
pub data Player { app: App, session: ui.Session }

// The player has already closed the opening page.
pub fn Player.new(size: (Int, Int) = (80, 24), seed: u32 = 1) -> Player {
  var player = Player { app: App.new(seed), session: ui.Session.new(size) }
  _ = player.press(" ")
  player
}

// Returns the text on the screen after these keys are typed.
pub fn Player.press(edit self, keys: Str) -> Text {
  @session.send_keys(keys, uses_alt: false)
  @session.render((edit provider) => with ui.View = edit provider { view.show(edit @app) }).text()
}

pub fn screen_after(keys: Str, seed: u32 = 1) -> Text {
  var player = Player.new(seed: seed)
  player.press(keys)
}

pub fn expect_parts(screen: Str, parts: [Str]) {
  for part in parts { expect screen.contains(part) }
}

pub fn line_under_the_map(screen: Str) -> Text { screen.lines()[1 + map.height].trim_end() }

// Returns the lines between the notebook's heading and its keys.
pub fn notes_on(screen: Str) -> List<Text> {
  expect screen.starts_with("NOTEBOOK")
  screen.lines()[1..23].filter(line => not line.is_blank()).map(line => "{line.trim_end()}")
}
