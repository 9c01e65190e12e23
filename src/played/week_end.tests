// The end of the week: the last loaves, and the feast.
import ../clock
import ../grid
import ./player { Player, expect_parts, notes_on, screen_after }
import ./routes { bake_overnight, to_saturday, to_the_oven }

test "the week ends with the feast, which counts the stars and names the shore" {
  var player = Player.new()
  screen = player.press("{bake_overnight}2" + "zy".repeat(5))
  expect_parts(screen, ["3 of 30 stars", "★★★", "--seed 1.", "cut it thin"])
  expect player.press("n").contains("cut a loaf")
  _ = player.press("nq")
  expect player.session.has_quit()
}

test "a week that she sleeps through ends with no stars, and a notebook that she can't write in" {
  var player = Player.new()
  feast = player.press("{to_saturday}zy")
  expect_parts(feast, [
    "THE FEAST   0 of 30 stars",
    "There's dried fish at the feast, and nothing to put the butter on.",
  ])
  expect feast.lines()[2].trim_end().ends_with(" Freyr golden        ☆☆☆")

  notebook = player.press("n")
  expect notes_on(notebook) == ["Its pages are still blank."]
  expect notebook.lines()[23].trim() == "↑↓ scroll  n close"
  expect player.press("w") == notebook
  expect player.press("q") == feast and not player.session.has_quit()
}

test "the stars that she earns are shown at once, and beside their customer at the feast" {
  var player = Player.new()
  expect player.press("{bake_overnight}1").lines()[0].contains("★ 2")
  lines = player.press("zy".repeat(5)).lines()
  for index, order in player.app.game.orders.all {
    stars = if index == 0 { "★★☆" } else { "☆☆☆" }
    expect lines.any(line => line.contains(order.customer) and line.contains(stars))
  }
}

test "the feast reveals the real heat of ground that she never probed" {
  var player = Player.new()
  lines = player.press("{to_saturday}zy").lines()
  for place, ground in player.app.game.shore.heats {
    if 60_000 <= ground < 100_000 {
      (row, left) = (lines[2 + grid.row_of(place)].char_list(), 3 + 2 * grid.column_of(place))
      expect "{row[left]}{row[left + 1]}" == "{ground / 1000}"
    }
  }
}

test "a loaf that's cut just as the feast begins can still be given" {
  var player = Player.new()
  _ = player.press("{to_saturday}{to_the_oven}b" + "w".repeat(10) + "pppppd")
  expect player.app.game.now() == clock.last_turn
  expect player.press("1").contains("THE FEAST") and player.app.game.orders.stars() > 0
}

test "a pot that she's carrying as the feast begins is cut, and can be given" {
  var player = Player.new()
  screen = player.press("{to_saturday}{to_the_oven}b" + "w".repeat(10) + "uw")
  expect player.app.game.now() == clock.last_turn
  expect_parts(screen, [
    "R12: golden", "9h20", "Baking: 329 ", "The feast begins", "give it to Ingi",
  ])
  expect player.press("2").contains("THE FEAST   2 of 30 stars")
}

test "at the feast, the loaf on the board goes before the one that she's carrying" {
  var player = Player.new()
  first = player.press("{to_saturday}lkkkkkkbjlb" + "w".repeat(9) + "uhkpppd")
  expect_parts(first, ["Sat 18:00", "Q11: raw", "Baking: 99 "])
  expect_parts(player.press("x"), ["R12: golden", "8h55", "Baking: 308 ", "give it to Ingi"])
  expect player.press("2").contains("THE FEAST   2 of 30 stars")
}

test "both of the feast's loaves can be given, each by a key of its own" {
  var player = Player.new()
  first = player.press("{to_saturday}{to_the_oven}blb" + "w".repeat(8) + "pppuhwpppppd")
  expect first.contains("THE LOAF FROM R12")
  expect_parts(player.press("2"), ["THE LOAF FROM S12", "★★☆ Ingi"])
  expect player.press("1").contains("THE FEAST")
  expect player.app.game.orders.all.count(order => order.stars is not none) == 2
}

test "whatever takes her to 18:00 on Saturday, the board opens, and all of it fits" {
  keys = each("uzy", "uppppp", "pppppu", "uppppd", "uppppkk")
  screen = screen_after("{to_saturday}{to_the_oven}b" + "w".repeat(10) + keys)
  expect_parts(screen, ["THE LOAF FROM R12", "give it to Ingi", "x  eat it"])
  expect not screen.contains("…") and not screen.contains("d fills it")
}

test "if the last order is filled early the week ends at once, but at 18:00 her pot is still cut" {
  var player = Player.new()
  _ = player.press("{to_saturday}{to_the_oven}blblbu" + "w".repeat(9) + "hd1h")
  (delay, heading) = each(("", "THE FEAST"), ("ppp", "THE LOAF FROM T12"))
  expect player.press("{delay}d1").contains(heading)
  expect (player.app.game.uncut is not none) == (heading == "THE FEAST")
  expect player.app.game.orders.are_settled(player.app.game.now())
}
