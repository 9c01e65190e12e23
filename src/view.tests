// The window, and the keys on the shore. Each other subject has a file in played/.
import ./played/player {
  Player, down_arrow, left_arrow, line_under_the_map, right_arrow, screen_after, up_arrow,
}
import ./played/routes { to_the_beach, to_the_oven }

test "the screen shows the time, the weather, the lake and where she is" {
  screen = screen_after("")
  for part in ["Mon 08:00", "hard frost", "≈", "@", "17: your hut"] { expect screen.contains(part) }
}

test "the weather and the water's level are those of the present hour" {
  var player = Player.new()
  beach = "k".repeat(grid.rows)
  screen = player.press(each("", "zyzy") + each("k", beach) + each("", "wwww"))
  game = player.app.game
  hour = game.shore.weather.at(game.now())
  expect screen.lines()[0].contains("{clock.stamp(game.now())}   {hour.sky.title}, {hour.air}°")

  height = game.shore.land.at(game.place).height
  expect line_under_the_map(screen).ends_with(
    if height > hour.lake {
      ", {(height - hour.lake) / 10} cm above the lake."
    } else {
      ", {(hour.lake - height) / 10} cm deep."
    }
  )
}

test "the arrows and hjkl both walk" {
  expect screen_after(up_arrow) == screen_after("k")
    and screen_after(up_arrow).contains("Mon 08:05")
}

test "each arrow and each of hjkl goes its own way" {
  (letter, arrow, place) = each(
    ("k", up_arrow, "P15:"),
    ("j", down_arrow, "P17:"),
    ("h", left_arrow, "O16:"),
    ("l", right_arrow, "Q16:"),
  )
  expect line_under_the_map(screen_after("k" + each(letter, arrow))).starts_with(place)
}

test "the game stands still while she reads, is asked something or does nothing" {
  var player = Player.new()
  _ = player.press("{to_the_oven}bskdp")
  before = copy player.app.game
  _ = player.press(
    each("", "t", "1x", "nkpbdszn", "?kpbdswz?", "zkpbdswn", "qkpbdswzn", "nwkpd\x1b")
  )
  player.session.advance(1h)
  _ = player.press("")
  after = player.app.game
  expect after.now() == before.now() and after.place == before.place
  expect after.stones == before.stones and after.notebook == before.notebook
}

test "she's told why she can't go on" { expect screen_after("j").contains("lava field") }

test "a small window says so, and time stands still in it" {
  var player = Player.new((60, 20))
  expect player.press("kz").contains("80 columns") and player.app.game.now() == clock.first_turn
}

fn Player.heat_here(self) -> Text { heat.text(@app.game.shore.heats[@app.game.place]) }

test "the line under the map gives the latest reading here, with the time that it was taken" {
  var player = Player.new()
  _ = player.press("{to_the_oven}p")
  first = player.heat_here()
  expect line_under_the_map(player.press("dww")).ends_with(" {first} on Mon 08:45.")

  _ = player.press("p")
  second = player.heat_here()
  expect second != first
  expect line_under_the_map(player.press("k")).ends_with("above the lake.")
  expect line_under_the_map(player.press("zy{to_the_oven}")).ends_with(" {second} on Mon 10:10.")

  notebook = player.press("n")
  expect notebook.lines()[1].contains("Mon 08:45  R12  thermometer {first}, 10:10 {second}")
}

test "floodwater cools the ground at the rate that players know" {
  line = line_under_the_map(screen_after("zy{to_the_beach}" + "w".repeat(8) + "p"))
  expect line.starts_with("O4: floodwater") and line.ends_with(" 30.9° on Tue 16:10.")
}

test "rain cools the ground at the rate that players know" {
  screen = screen_after("zylkkkkkkwwwwp")
  line = line_under_the_map(screen)
  expect screen.lines()[0].contains(" rain, ")
  expect line.starts_with("Q11: ") and line.ends_with(" 66.8° on Tue 11:10.")
}

test "the lake's edge and an open pit cool the ground at the rates that players know" {
  var player = Player.new()
  expect line_under_the_map(player.press("{to_the_beach}p")).ends_with(" 105.8° on Mon 09:20.")
  line = line_under_the_map(player.press("dwwwp"))
  expect line.starts_with("O4: a pit") and line.ends_with(" 68.5° on Mon 12:10.")
}

test "the line under the map names the ground that she's on" {
  (keys, words) = each(
    ("k", "P16: deep snow,"),
    ("kk", "P15: wet snow,"),
    ("lkkkkk", "Q12: green moss,"),
    (to_the_oven, "R12: bare earth, steaming,"),
    ("kd", "P16: a pit,"),
    ("zyzy" + "k".repeat(grid.rows), ": floodwater,"),
  )
  expect line_under_the_map(screen_after(keys)).contains(words)
}

test "t hides the readings on the map, and shows them again" {
  probed_row = 16
  expect screen_after("kkpk").lines()[probed_row] != screen_after("kkpkt").lines()[probed_row]
  expect screen_after("kkpktt") == screen_after("kkpk")
}

test "t never shows heat that she hasn't probed" { expect screen_after("kt") == screen_after("k") }

test "the map shows a stone, but never the pot under it" {
  expect not screen_after("kkbk").contains("▲") and screen_after("kkbk").contains("1 unmarked")
  expect screen_after("kkbsk").count("▲") == 2 and screen_after("kkbsk").contains("P15 down 0h05")
  expect not screen_after("kkbssk").contains("▲")
}

test "lifting a pot takes its stone away" {
  var player = Player.new()
  expect player.press("kkbs").contains(", marked")
  _ = player.press("d")
  expect player.app.game.stones.is_empty()
}

test "the forecast warns of the flood that hides a stone on the beach" {
  var player = Player.new()
  screen = player.press("k".repeat(grid.rows) + "szy")
  expect screen.contains("▲") and screen.contains("Rain 5 h, lake +14 cm")
  expect not player.press("zy").contains("▲") and player.app.game.stones.size == 1
}

// From the hut on Monday: she's at R12 at 20:50, so her next job ends in the dark.
const at_dusk: Text = to_the_oven + "w".repeat(12) + "ppppp"

test "a pot that's buried as night falls can be marked" {
  var player = Player.new()
  screen = player.press("{at_dusk}b")
  expect screen.contains("Mon 21:05") and screen.contains("Mark it with s.")
  expect player.press("sz").contains("▲ R12 down 9h55")
}

test "she isn't told to mark a pot that's under a stone already" {
  expect not screen_after("ksb").contains("Mark it with s")
}

// From the hut on Monday: she buries a pot at Q11 at 15:00, and has a pit open at P11 at 21:00.
const pit_at_nightfall: Text = "lkkkkkk" + "w".repeat(7) + "bsh" + "w".repeat(5) + "pppppd"

test "she's told that she can fill a pit that she opens as night falls, and she can" {
  var player = Player.new()
  opened = player.press(pit_at_nightfall)
  for part in ["Mon 21:00", "P11: a pit", "d fills it", "Night has fallen"] {
    expect opened.contains(part)
  }

  filled = player.press("d")
  expect filled.contains("Mon 21:05") and filled.contains("You fill the pit")
  refused = player.press("d")
  expect refused.contains("Mon 21:05") and refused.contains("too dark")
  expect player.app.game.shore.pits.is_empty()
}

test "filling a pit after dark saves the loaf beside it" {
  (keys, summary, baking) = each(("d", "golden, sweet", 290), ("", "gummy", 163))
  screen = screen_after("{pit_at_nightfall}{keys}zlkkkkkkd")
  expect screen.lines()[0].trim() == "THE LOAF FROM Q11: {summary}"
  expect screen.contains("Tue 07:45") and screen.contains("Baking: {baking} ")
}

test "at an open pit after dark, she still can't bury, probe, wait or walk" {
  screen = screen_after(pit_at_nightfall + each("b", "p", "w", "l"))
  expect screen.contains("Mon 21:00") and screen.contains("too dark")
}

test "ground that bakes a good loaf isn't called too cool to bake in" {
  var player = Player.new()
  to_mild_ground = "{to_the_oven}kk"
  probed = player.press("{to_mild_ground}p")
  expect player.press("bzyzy{to_mild_ground}d").contains("R10: golden, sweet")
  expect probed.contains("settles at 69.") and not probed.contains("too cool")
}

test "she's asked before she quits, or sleeps a day away" {
  var player = Player.new()
  expect player.press("z").contains("rest of the day?") and player.press("n").contains("Mon 08:00")
  expect player.press("w".repeat(10) + "z").contains("Tue 07:00")
  _ = player.press("qn")
  expect not player.session.has_quit()
  _ = player.press("qy")
  expect player.session.has_quit()
}

test "she's told when night falls, and when an order lapses as she digs" {
  expect screen_after("w".repeat(13)).contains("Night has fallen")
  expect screen_after("kbzyk" + "w".repeat(11) + "d").contains("Gróa has given up waiting")
}

test "even a small window asks before it quits" {
  var player = Player.new((60, 20))
  expect player.press("q").contains("Leave the shore?") and not player.session.has_quit()
}

// Some of these are several keys, so that a short list gets well into the week.
const moves: List<Text> = [
  "h",
  "j",
  "k",
  "l",
  "kkkkk",
  "hhhhh",
  "lllll",
  "p",
  "b",
  "bs",
  "d",
  "u",
  "bu",
  "c",
  "s",
  "t",
  "w",
  "wwwwwwww",
  "z",
  "zy",
  "1",
  "2",
  "3",
  "x",
  "n",
  "?",
  "\r",
  "\x1b",
  "{to_the_oven}b",
  "zy{to_the_oven}d",
]

test "whatever is typed, the screen fits and no pot goes missing" (choices: List<u8>) {
  set_time_limit(120s)
  var player = Player.new()
  for choice in choices.first_items(40) {
    screen = player.press(moves[choice % moves.size])
    game = player.app.game
    expect not screen.contains("…")
    uncut_pots = if game.uncut is none { 0 } else { 1 }
    expect game.full_pots + game.empty_pots + uncut_pots + game.shore.pots.size == 4
  }
}

test "the line of keys gives u and c, and still fits" {
  expect screen_after("").lines()[23].trim()
    == "p probe b bury d dig u lift c cut s stone w wait z sleep n notes ? help q quit"
}
