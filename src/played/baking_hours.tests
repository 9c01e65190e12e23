// The help's hours and warnings, tried on real shores. src/help.tests tries them on a model.
import ./player { Player, expect_parts, screen_after }
import ./routes { bury_at_95 }

// From the hut on Monday on shore 8: she's over Monday's pot at K14, at 11:00 on Wednesday.
const used_hole_at_95 = "hkkkbzyzyhkkkwwww"

// The same on shore 17, at 18:00.
const used_hole_at_75: Text = "hhhkkkbzyzyhhhkkk" + "w".repeat(11)

// On the hour, she probes, empties the hole and buries fresh dough in it, which she later cuts.
fn keys_to_reuse_the_hole(hours: Int) -> Text { "pdxbl" + "w".repeat(hours) + "hppd" }

fn board_from_fresh_hole_at_95(hours: Int) -> Text {
  screen_after(bury_at_95 + "w".repeat(hours) + "pppd")
}

fn board_from_used_hole_at_95(hours: Int) -> Text {
  screen_after(used_hole_at_95 + keys_to_reuse_the_hole(hours), seed: 8)
}

// This bake is so slow that she sleeps in the middle of it.
fn board_from_used_hole_at_75(hours: Int) -> Text {
  screen_after("{used_hole_at_75}pdxbzhhhkkkl" + "w".repeat(hours - 13) + "hppd", seed: 17)
}

// Column 0 of the help's table is for 75°.
fn shortest_golden_hours(column: Int) -> Int {
  help_page = screen_after("?")
  row = help_page.lines().first_where(line => line.starts_with("golden")) else panic("no such row")
  row.words().list()[1 + column].cut('-').0.to_int() else panic("it isn't a range")
}

// Returns the page that has the table of hours, as one line.
fn advice_with_the_table() -> Text {
  screen = screen_after("?")
  expect screen.contains("Hours at")
  screen.words().list().join(" ")
}

test "the help's shortest time for a reading of 95° gives a golden loaf" {
  hours = shortest_golden_hours(column: 2)
  expect screen_after(bury_at_95).contains("95.0° on Mon 09:25")
  screen = board_from_fresh_hole_at_95(hours)
  expect screen.contains("{hours}h00 in the ground")
  expect screen.lines()[0].trim() == "THE LOAF FROM C15: golden"
}

test "at C15 a loaf is golden after eight hours, and gummy an hour sooner" {
  (hours, crumb, baking) = each((8, "golden", 267), (7, "gummy", 232))
  screen = board_from_fresh_hole_at_95(hours)
  expect_parts(screen, ["Mon 09:40", "{hours}h00 in the ground"])
  expect_parts(screen, ["C15: {crumb}", "Baking: {baking} "])
}

test "the help's shortest time at 95° gives a golden loaf in a hole that she has just emptied" {
  hours = shortest_golden_hours(column: 2)
  expect_parts(board_from_used_hole_at_95(hours), ["{hours}h00 in the ground", "K14: golden"])
}

test "the help's shortest time at 75° gives a golden loaf in a hole that she has just emptied" {
  hours = shortest_golden_hours(column: 0)
  expect_parts(board_from_used_hole_at_75(hours), ["{hours}h00 in the ground", "K14: golden"])
}

test "in a used hole at 95°, a loaf is golden after nine hours, and gummy an hour sooner" {
  expect screen_after("{used_hole_at_95}p", seed: 8).contains("95.0° on Wed 11:10")
  (hours, crumb, baking) = each((9, "golden", 268), (8, "gummy", 234))
  screen = board_from_used_hole_at_95(hours)
  expect_parts(screen, ["Wed 11:35", "{hours}h00 in the", "K14: {crumb}", "Baking: {baking} "])
}

test "in a fresh hole in the same ground, nine hours are golden too" {
  var player = Player.new(seed: 8)
  expect player.press("zyzyhkkkwwwwp").contains("95.0° on Wed 11:10")
  screen = player.press("lhbl" + "w".repeat(9) + "hppd")
  expect_parts(screen, ["9h00 in the ground", "K14: golden", "Baking: 285 "])
}

test "in a used hole at 75°, a loaf is golden after 21 hours, and gummy two hours sooner" {
  expect screen_after("{used_hole_at_75}p", seed: 17).contains("75.0° on Wed 18:10")
  (hours, summary, baking) = each((21, "golden, sweet", 265), (19, "gummy", 237))
  screen = board_from_used_hole_at_75(hours)
  expect_parts(screen, ["Wed 18:35", "{hours}h00 in the", "K14: {summary}", "Baking: {baking} "])
}

test "in a used hole at 105°, a crust takes nine hours, as the help says that it can" {
  to_w13 = "lllllllkkkk"
  used_hole = "{to_w13}bzyzy{to_w13}wwww"
  expect screen_after("{used_hole}p", seed: 39).contains("105.0° on Wed 11:10")
  (hours, summary) = each((8, "golden"), (9, "golden, crusty"))
  screen = screen_after(used_hole + keys_to_reuse_the_hole(hours), seed: 39)
  expect screen.contains("{hours}h00 in the ground")
  expect screen.lines()[0].trim() == "THE LOAF FROM W13: {summary}"
  expect screen_after("?l").contains("or 9 in a hole that you've just emptied")
}

test "rain during a bake leaves a loaf gummy, and the help warns of it" {
  var player = Player.new(seed: 28)
  expect player.press("hkkkkkk" + "w".repeat(8) + "pb").contains("75.0° on Mon 16:10")
  screen = player.press("zyhkkkkkkwwwwppd")
  expect_parts(screen, ["J11: gummy", "19h05 in the ground", "Baking: 216 "])
  expect_parts(advice_with_the_table(), ["are for steady ground", "Rain during a bake slows it."])
}

test "a reading that's taken just after rain leads to a brick, and the help warns of it" {
  var player = Player.new(seed: 4)
  to_w13 = "l".repeat(11) + "kkkk"
  expect player.press("zy{to_w13}" + "w".repeat(11) + "pb").contains("95.0° on Tue 19:10")
  screen = player.press("z{to_w13}h" + "w".repeat(12) + "lpd")
  expect_parts(screen, ["W13: brick", "25h00 in the ground", "Baking: 924 "])
  expect_parts(advice_with_the_table(), [
    "For about 12 hours after rain or digging the ground is still warming,",
    "so a loaf bakes faster than a reading taken then suggests.",
  ])
}
