// What she learns of the ground by walking and probing, and the stones that she sets on it.
import ../grid
import ../heat
import ./player { Player, expect_parts, line_under_the_map, screen_after }
import ./routes { to_the_beach, to_the_oven }

fn Player.heat_here(self) -> Text { heat.text(@app.game.shore.heats[@app.game.place]) }

test "the line under the map names the ground that she's on" {
  (keys, words) = each(
    ("k", "P16: deep snow,"),
    ("kk", "P15: wet snow,"),
    ("lkkkkk", "Q12: green moss,"),
    (to_the_oven, "R12: bare earth, steaming,"),
    ("kd", "P16: a pit,"),
    ("zyzy" + "k".repeat(grid.rows), ": floodwater,"),
  )
  expect line_under_the_map(screen_after(keys)).contains(words)
}

test "the line under the map gives the latest reading here, with the time that it was taken" {
  var player = Player.new()
  _ = player.press("{to_the_oven}p")
  first = player.heat_here()
  expect line_under_the_map(player.press("dww")).ends_with(" {first} on Mon 08:45.")

  _ = player.press("p")
  second = player.heat_here()
  expect second != first
  expect line_under_the_map(player.press("k")).ends_with("above the lake.")
  expect line_under_the_map(player.press("zy{to_the_oven}")).ends_with(" {second} on Mon 10:10.")

  notebook = player.press("n")
  expect notebook.lines()[1].contains("Mon 08:45  R12  thermometer {first}, 10:10 {second}")
}

test "ground that bakes a good loaf isn't called too cool to bake in" {
  var player = Player.new()
  to_mild_ground = "{to_the_oven}kk"
  probed = player.press("{to_mild_ground}p")
  expect player.press("bzyzy{to_mild_ground}d").contains("R10: golden, sweet")
  expect probed.contains("settles at 69.") and not probed.contains("too cool")
}

test "floodwater cools the ground at the rate that players know" {
  line = line_under_the_map(screen_after("zy{to_the_beach}" + "w".repeat(8) + "p"))
  expect line.starts_with("O4: floodwater") and line.ends_with(" 30.9° on Tue 16:10.")
}

test "rain cools the ground at the rate that players know" {
  screen = screen_after("zylkkkkkkwwwwp")
  line = line_under_the_map(screen)
  expect screen.lines()[0].contains(" rain, ")
  expect line.starts_with("Q11: ") and line.ends_with(" 66.8° on Tue 11:10.")
}

test "the lake's edge and an open pit cool the ground at the rates that players know" {
  var player = Player.new()
  expect line_under_the_map(player.press("{to_the_beach}p")).ends_with(" 105.8° on Mon 09:20.")
  line = line_under_the_map(player.press("dwwwp"))
  expect line.starts_with("O4: a pit") and line.ends_with(" 68.5° on Mon 12:10.")
}

test "t hides the readings on the map, and shows them again" {
  probed_row = 16
  expect screen_after("kkpk").lines()[probed_row] != screen_after("kkpkt").lines()[probed_row]
  expect screen_after("kkpktt") == screen_after("kkpk")
}

test "t never shows heat that she hasn't probed" { expect screen_after("kt") == screen_after("k") }

test "the map shows a stone, but never the pot under it" {
  expect not screen_after("kkbk").contains("▲") and screen_after("kkbk").contains("1 unmarked")
  expect screen_after("kkbsk").count("▲") == 2 and screen_after("kkbsk").contains("P15 down 0h05")
  expect not screen_after("kkbssk").contains("▲")
}

test "digging up a pot takes its stone away" {
  var player = Player.new()
  expect player.press("kkbs").contains(", marked")
  _ = player.press("d")
  expect player.app.game.stones.is_empty()
}

test "she isn't told to mark a pot that's under a stone already" {
  screen = screen_after("ksb")
  expect not screen.contains("Mark it with s")
  expect_parts(screen, [
    "Mon 08:20",
    "You lower the pot, and set your stone back over it.",
    "▲ P16 down 0h00",
  ])
}

test "the forecast warns of the flood that hides a stone on the beach" {
  var player = Player.new()
  screen = player.press("k".repeat(grid.rows) + "szy")
  expect_parts(screen, ["▲", "Rain 5 h, lake +14 cm"])
  expect not player.press("zy").contains("▲") and player.app.game.stones.size == 1
}
