// The window, and the keys on the shore. Each other subject has a file in played/.
import ./played/player {
  Player, down_arrow, expect_parts, left_arrow, line_under_the_map, right_arrow, screen_after,
  up_arrow,
}
import ./played/routes { to_the_oven }

test "the screen shows the time, the weather, the lake and where she is" {
  expect_parts(screen_after(""), ["Mon 08:00", "hard frost", "≈", "@", "17: your hut"])
}

test "the weather and the water's level are those of the present hour" {
  var player = Player.new()
  beach = "k".repeat(grid.rows)
  screen = player.press(each("", "zyzy") + each("k", beach) + each("", "wwww"))
  game = player.app.game
  hour = game.shore.weather.at(game.now())
  expect screen.lines()[0].contains("{clock.stamp(game.now())}   {hour.sky.title}, {hour.air}°")

  height = game.shore.land.at(game.place).height
  expect line_under_the_map(screen).ends_with(
    if height > hour.lake {
      ", {(height - hour.lake) / 10} cm above the lake."
    } else {
      ", {(hour.lake - height) / 10} cm deep."
    }
  )
}

test "the line of keys gives u and c, and still fits" {
  expect screen_after("").lines()[23].trim()
    == "p probe b bury d dig u lift c cut s stone w wait z sleep n notes ? help q quit"
}

test "the arrows and hjkl both walk" {
  expect screen_after(up_arrow) == screen_after("k")
    and screen_after(up_arrow).contains("Mon 08:05")
}

test "each arrow and each of hjkl goes its own way" {
  (letter, arrow, place) = each(
    ("k", up_arrow, "P15:"),
    ("j", down_arrow, "P17:"),
    ("h", left_arrow, "O16:"),
    ("l", right_arrow, "Q16:"),
  )
  expect line_under_the_map(screen_after("k" + each(letter, arrow))).starts_with(place)
}

test "the game stands still while she reads, is asked something or does nothing" {
  var player = Player.new()
  _ = player.press("{to_the_oven}bskdp")
  before = copy player.app.game
  _ = player.press(
    each("", "t", "1x", "nkpbdszn", "?kpbdswz?", "zkpbdswn", "qkpbdswzn", "nwkpd\x1b")
  )
  player.session.advance(1h)
  _ = player.press("")
  after = player.app.game
  expect after.now() == before.now() and after.place == before.place
  expect after.stones == before.stones and after.notebook == before.notebook
}

test "she's told why she can't go on" { expect screen_after("j").contains("lava field") }

test "a larger window shows the same words" {
  keys = each("", "?", "?l")
  var roomy = Player.new((120, 40))
  (large, usual) = (roomy.press(keys), screen_after(keys))
  expect large.words().list() == usual.words().list()
}

test "a small window says so, and time stands still in it" {
  var player = Player.new((60, 20))
  expect player.press("kz").contains("80 columns") and player.app.game.now() == clock.first_turn
}

test "even a small window asks before it quits" {
  var player = Player.new((60, 20))
  expect player.press("q").contains("Leave the shore?") and not player.session.has_quit()
}

test "she's asked before she quits, or sleeps a day away" {
  var player = Player.new()
  expect player.press("z").contains("rest of the day?") and player.press("n").contains("Mon 08:00")
  expect player.press("w".repeat(10) + "z").contains("Tue 07:00")
  _ = player.press("qn")
  expect not player.session.has_quit()
  _ = player.press("qy")
  expect player.session.has_quit()
}

// Some of these are several keys, so that a short list gets well into the week.
const moves: List<Text> = [
  "h",
  "j",
  "k",
  "l",
  "kkkkk",
  "hhhhh",
  "lllll",
  "p",
  "b",
  "bs",
  "d",
  "u",
  "bu",
  "c",
  "s",
  "t",
  "w",
  "wwwwwwww",
  "z",
  "zy",
  "1",
  "2",
  "3",
  "x",
  "n",
  "?",
  "\r",
  "\x1b",
  "{to_the_oven}b",
  "zy{to_the_oven}d",
]

test "whatever is typed, the screen fits and no pot goes missing" (choices: List<u8>) {
  set_time_limit(120s)
  var player = Player.new()
  for choice in choices.first_items(40) {
    screen = player.press(moves[choice % moves.size])
    game = player.app.game
    expect not screen.contains("…")
    uncut_pots = if game.uncut is none { 0 } else { 1 }
    expect game.full_pots + game.empty_pots + uncut_pots + game.shore.pots.size == 4
  }
}
