// What the notebook's page shows, and writing and scrolling in it.
import ../heat
import ./player {
  Player, enter, escape, expect_parts, line_under_the_map, notes_on, screen_after, up_arrow,
}
import ./routes { to_saturday, to_the_oven }

test "a reading is told, and is still in the notebook with its time a day later" {
  var player = Player.new()
  screen = player.press("kkp")
  shown = heat.text(player.app.game.shore.heats[player.app.game.place])
  expect_parts(screen, ["settles at {shown}", "{shown} on Mon 08:20"])
  expect player.press("zyn").contains("Mon 08:20  P15  thermometer {shown}")
}

test "a pot is baked overnight, and the notebook says where and how it went" {
  screen = screen_after("kkbzykkdxn")
  expect screen.contains("Mon 08:25  P15  buried a pot")
  expect screen.contains("Tue 07:20  P15  cut a loaf after 22h55: raw")
}

test "she can write a line of her own, whose letters aren't taken for commands" {
  expect screen_after("knwquick, zap þorri\r").contains("Mon 08:05  P16  “quick, zap þorri”")
  expect screen_after("nwnever mind\x1b").contains("still blank")
  expect screen_after("nw  \r").contains("still blank")
  expect screen_after("nwhi\rnk").contains("Mon 08:05")
}

test "readings from one place go side by side, four to a line" {
  var player = Player.new()
  expect player.press("h".repeat(5) + "k".repeat(11) + "wwww").contains("Mon 13:00")
  expect line_under_the_map(player.press("pwpwpwpwpwp")).ends_with(" 107.1° on Mon 18:10.")
  expect notes_on(player.press("n")) == [
    "Mon 13:10  K6   thermometer 90.4°, 14:10 99.4°, 15:10 103.8°, 16:10 105.8°",
    "Mon 17:10  K6   thermometer 106.7°, 18:10 107.1°",
  ]
}

test "a reading from another place ends a run" {
  expect notes_on(screen_after("{to_the_oven}plphpn")) == [
    "Mon 08:45  R12  thermometer 104.6°",
    "Mon 09:00  S12  thermometer 117.9°",
    "Mon 09:15  R12  thermometer 104.6°",
  ]
}

test "a burial ends a run" {
  expect notes_on(screen_after("{to_the_oven}ppbppn")) == [
    "Mon 08:45  R12  thermometer 104.6°, 08:55 104.6°",
    "Mon 09:10  R12  buried a pot",
    "Mon 09:20  R12  thermometer 95.8°, 09:30 96.3°",
  ]
}

test "a step away and back, a stone, a pit and a wait don't end a run" {
  expect notes_on(screen_after("{to_the_oven}plhsdwpn"))
    == ["Mon 08:45  R12  thermometer 104.6°, 10:10 71.2°"]
}

test "a remark ends a run" {
  expect notes_on(screen_after("{to_the_oven}pnweggs\rnpn")) == [
    "Mon 08:45  R12  thermometer 104.6°",
    "Mon 08:45  R12  “eggs”",
    "Mon 08:55  R12  thermometer 104.6°",
  ]
}

test "readings share a line at the feast too" {
  var player = Player.new()
  expect player.press("{to_saturday}ppzy").contains("THE FEAST")
  expect notes_on(player.press("n")) == ["Sat 07:10  P17  thermometer -0.5°, 07:20 -0.4°"]
}

test "the next day's reading starts a new line, so that it can't pass for an hour later" {
  expect notes_on(screen_after("pzywwppn"))
    == ["Mon 08:10  P17  thermometer -3.7°", "Tue 09:10  P17  thermometer -1.6°, 09:20 -1.6°"]
}

test "a long notebook opens at its end, and scrolls back even after she has written in it" {
  var player = Player.new()
  screen = player.press("p".repeat(78) + "z" + "p".repeat(78) + "nwenough\r")
  expect screen.contains("enough") and not screen.contains("Mon 08:10")
  expect player.press(up_arrow.repeat(30)).contains("Mon 08:10")
}

test "the widest lines fit beside the scroll bar, and each arrow scrolls by one of them" {
  var player = Player.new()
  a_day_at_s12 = "{to_the_oven}l" + "p".repeat(48) + "zy"
  _ = player.press(a_day_at_s12.repeat(2) + each("", "zy".repeat(4)))

  // There are 24 lines, and the page has room for 22.
  opened = notes_on(player.press("n"))
  expect opened[0].starts_with("Mon 10:10") and opened[21].starts_with("Tue 15:10")
  expect notes_on(player.press(up_arrow))[0].starts_with("Mon 09:30")
  expect notes_on(player.press(up_arrow))[0]
    == "Mon 08:50  S12  thermometer 117.9°, 09:00 117.9°, 09:10 117.9°, 09:20 117.9°   ┃"
  expect notes_on(player.press("nn")) == opened
}

test "Esc and q each close the notebook, and she isn't asked whether to quit" {
  screen = screen_after("n" + each(escape, "q"))
  expect screen == screen_after("") and screen.contains("Mon 08:00")
}

test "Enter doesn't close the notebook" { expect screen_after("n{enter}").starts_with("NOTEBOOK") }
