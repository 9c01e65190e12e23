// What she can still do as night falls, and what she's told.
import ./player { Player, expect_parts, screen_after }
import ./routes { to_the_oven }

// From the hut on Monday: she's at R12 at 20:50, so her next job ends in the dark.
const at_dusk: Text = to_the_oven + "w".repeat(12) + "ppppp"

// From the hut on Monday: she buries a pot at Q11 at 15:00, and has a pit open at P11 at 21:00.
const pit_at_nightfall: Text = "lkkkkkk" + "w".repeat(7) + "bsh" + "w".repeat(5) + "pppppd"

test "she's told when night falls, and when an order lapses as she digs" {
  expect screen_after("w".repeat(13)).contains("Night has fallen")
  expect screen_after("kbzyk" + "w".repeat(11) + "d").contains("Gróa has given up waiting")
}

test "a pot that's buried as night falls can be marked" {
  var player = Player.new()
  screen = player.press("{at_dusk}b")
  expect_parts(screen, ["Mon 21:05", "Mark it with s."])
  expect player.press("sz").contains("▲ R12 down 9h55")
}

test "she's told that she can fill a pit that she opens as night falls, and she can" {
  var player = Player.new()
  opened = player.press(pit_at_nightfall)
  expect_parts(opened, ["Mon 21:00", "P11: a pit", "d fills it", "Night has fallen"])

  filled = player.press("d")
  expect_parts(filled, ["Mon 21:05", "You fill the pit"])
  refused = player.press("d")
  expect_parts(refused, ["Mon 21:05", "too dark"])
  expect player.app.game.shore.pits.is_empty()
}

test "filling a pit after dark saves the loaf beside it" {
  (keys, summary, baking) = each(("d", "golden, sweet", 290), ("", "gummy", 163))
  screen = screen_after("{pit_at_nightfall}{keys}zlkkkkkkd")
  expect screen.lines()[0].trim() == "THE LOAF FROM Q11: {summary}"
  expect_parts(screen, ["Tue 07:45", "Baking: {baking} "])
}

test "at an open pit after dark, she still can't bury, probe, wait or walk" {
  screen = screen_after(pit_at_nightfall + each("b", "p", "w", "l"))
  expect_parts(screen, ["Mon 21:00", "too dark"])
}
