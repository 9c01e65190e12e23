// Lifting a pot uncut, carrying it, and then burying it again or cutting it.
import ./player { Player, expect_parts, screen_after }
import ./routes { bury_at_95, to_the_beach, to_the_oven }

// From the hut on Monday: she has a pot out of C15 at 16:40, an hour too soon.
const lift_too_soon: Text = bury_at_95 + "w".repeat(7) + "pppu"

// From the hut on Monday: it's 14:00 on Tuesday, and the lake is over her pot at O4.
const pot_in_the_flood: Text = "zy{to_the_beach}b" + "w".repeat(6)

test "a pot that's lifted uncut tells her just the straw's word" {
  var player = Player.new()
  lifted = player.press(lift_too_soon)
  expect_parts(lifted, ["Mon 16:40", "sticky", "3 full, 0 empty", "uncut, out 0h00"])
  expect player.press("wpl").contains("uncut, out 0h35")

  notes = player.press("n")
  expect notes.lines()[4].trim() == "Mon 16:40  C15  lifted a pot after 7h00: sticky"
  expect not lifted.contains("gummy") and not notes.contains("gummy")
}

test "c and u are refused when there's no pot for them" {
  var player = Player.new()
  expect_parts(player.press("c"), ["Mon 08:00", "aren't carrying an uncut pot"])
  expect_parts(player.press("{to_the_oven}u"), ["Mon 08:35", "no pot here"])
  expect player.app.game.shore.pits.is_empty()
}

test "a sticky loaf that's buried again is finished, and keeps its first seven hours" {
  var player = Player.new()
  covered = player.press("{lift_too_soon}bs")
  expect_parts(covered, ["Mon 16:55", "3 full, 0 empty", "▲ C15 down 7h00"])
  expect not covered.contains("uncut")

  expect_parts(player.press("wwd"), [
    "C15: golden",
    "8h15 in the ground in 2 burials, between 83.1° and 95.2°.",
    "Baking: 264 ",
  ])
  expect_parts(player.press("xn"), [
    "Mon 16:55  C15  buried a pot again",
    "Mon 18:10  C15  cut a loaf after 8h15: golden",
  ])
}

test "a pot that has been out for exactly two hours can be buried" {
  var player = Player.new()
  expect player.press("{lift_too_soon}wwpppp").contains("uncut, out 2h00")
  covered = player.press("b")
  expect_parts(covered, ["Mon 18:55", "3 full, 0 empty", "1 unmarked"])
  expect not covered.contains("has set")
}

test "five minutes later it has set, and she can only cut it" {
  var player = Player.new()
  expect_parts(player.press("{lift_too_soon}wwppppl"), ["uncut, set", "Your uncut loaf has set."])
  expect_parts(player.press("b"), ["Mon 18:45", "3 full, 0 empty", "Cut it first"])
  expect_parts(player.press("c"), ["C15: gummy", "7h00 in the ground,", "Baking: 232 "])
  expect player.press("xn").contains("Mon 18:45  D15  cut a loaf after 7h00: gummy")
}

test "she's told just once that a loaf has set, whatever she's doing" {
  var player = Player.new()
  expect player.press("kbkbujwwpppp").contains("uncut, out 1h50")
  expect not player.press("p").contains("has set")
  expect player.press(each("l", "p", "w", "zy", "d")).contains("Your uncut loaf has set.")
  for keys in ["xk", "p", "zy"] {
    screen = player.press(keys)
    expect screen.contains("uncut, set") and not screen.contains("has set")
  }
}

test "a loaf that's rescued from the flood earns three stars" {
  var player = Player.new()
  expect_parts(player.press(pot_in_the_flood), ["Tue 14:00", "O4: floodwater"])
  expect player.press("un").contains("Tue 14:20  O4   lifted a pot after 5h55: sticky")
  expect_parts(player.press("njjjjjjjjlllb"), ["Tue 15:30", "R12: "])
  expect_parts(player.press("wwpppppd"), ["Tue 18:00", "R12: golden", "8h25", "Baking: 244 "])
  expect player.press("1").contains("★★★ Freyr")
}

test "the same loaf is spoiled if it's left in the flood" {
  screen = screen_after("{pot_in_the_flood}wwwppppd")
  expect_parts(screen, ["Tue 18:00", "O4: gummy, soggy", "Baking: 151 "])
}

test "a loaf can take its sweetness from one oven and its crust from another" {
  var player = Player.new()
  notes = player.press("lkkkkkk" + "w".repeat(7) + "bzylkkkkkkun")
  expect notes.contains("Q11  lifted a pot after 16h30: clean")
  expect player.press("nlljb").contains("Tue 08:15")
  screen = player.press("wwwwd")
  expect_parts(screen, [
    "S12: brown, crusty, sweet",
    "20h25 in the ground in 2 burials",
    "Baking: 479 ",
  ])
  expect screen.lines()[10].words().list()[1..] == ["Mon", "15:15", "Tue", "12:10"]
}

test "a night out of the ground does a loaf no harm, and it can fill a new order" {
  var player = Player.new()
  expect_parts(player.press("{to_the_oven}b" + "w".repeat(12) + "pppppub"), [
    "Mon 21:00", "too dark",
  ])
  expect_parts(player.press("z"), ["3 full, 0 empty", "uncut, set", "Björn orders"])
  screen = player.press("c")
  expect screen.lines()[0].trim() == "THE LOAF FROM R12: brown, crusty"
  expect_parts(screen, ["12h10 in the ground,", "Baking: 518 ", "Mon 21:00"])
  expect_parts(player.press("4"), ["★★★ Björn", "4 full, 0 empty"])
}

test "she can cut one pot while she carries another, and then use its hole" {
  var player = Player.new()
  refused = player.press("{to_the_oven}blb" + "w".repeat(8) + "uhu")
  expect_parts(refused, ["Mon 17:15", "uncut pot already"])
  expect_parts(player.press("d"), ["R12: golden, crusty", "8h35", "Baking: 355 "])
  expect_parts(player.press("xbs"), ["Mon 17:40", "2 full, 1 empty", "▲ R12 down 8h00"])
}
