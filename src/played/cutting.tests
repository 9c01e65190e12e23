// What the cutting board says of a loaf, and what becomes of its pot.
import ./player { Player, expect_parts, notes_on, screen_after }
import ./routes { to_the_oven }

// Returns the lines between the loaf's figures and her last choice, which are its tasting notes if
// there's no news and no offer. They're joined into one.
fn words_under_the_figures(screen: Str) -> Text {
  screen.lines()[14..23].join(" ").words().list().join(" ")
}

test "a burnt brick can only be left for the ravens" {
  screen = screen_after("lllkkkkkbzylllkkkkkd")
  expect screen.lines()[0].trim() == "THE LOAF FROM S12: brick, burnt"
  expect screen.contains("Baking: 1313 ")
  expect words_under_the_figures(screen)
    == "It has baked to a brick. The knife skids off. "
      + "The crust is charcoal, and the smoke has gone right through."
  expect screen.lines()[23].trim() == "x  leave it for the ravens"
}

test "a gummy loaf isn't called sweet, even if it was down long enough to sweeten" {
  var player = Player.new()
  screen = player.press("{to_the_oven}kkbzy{to_the_oven}kkd")
  expect screen.lines()[0].trim() == "THE LOAF FROM R10: gummy"
  expect_parts(screen, ["22h55 in the ground, between 62.8° and 69.8°.", "Baking: 177 "])
  expect words_under_the_figures(screen) == "The edge has set, but the middle is gray paste."
  expect notes_on(player.press("xn")).last() == "Tue 07:55  R10  cut a loaf after 22h55: gummy"
}

test "a raw loaf isn't called soggy, however cold it was" {
  screen = screen_after("kbzykd")
  expect screen.lines()[0].trim() == "THE LOAF FROM P16: raw"
  expect screen.contains("22h55 in the ground, between 13.3° and 16.0°.")
  expect words_under_the_figures(screen) == "It's still dough, and it follows the knife out."
  expect not screen.contains("soggy")
}

test "the pot of a loaf that she has cut is filled again at the hut" {
  expect_parts(screen_after("ksbdxj"), [
    "Mon 08:35",
    "You fill your empty pots with rye dough.",
    "4 full, 0 empty",
  ])
}
