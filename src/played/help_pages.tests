// What the help's pages show, and the keys that turn and close them.
import extra/term_ui as ui
import ../help
import ./player { Player, enter, escape, expect_parts, left_arrow, right_arrow, screen_after }

// The view keeps to 80 by 24 in any window, so only a page that's drawn alone has room to spare.
test "no line of the help is wrapped or cut off at 80 by 24" {
  (keys, page) = each(("?", help.Page.first), ("?l", help.Page.second))
  var roomy = ui.Session.new((200, 100))
  whole = roomy.render((edit provider) => with ui.View = edit provider { help.show(page) }).text()
  (advice, footer) = (whole.lines()[..99].join("\n"), whole.lines()[99])

  screen = screen_after(keys)
  expect screen.starts_with(advice.trim_end()) and screen.lines()[23] == footer
  expect not screen.contains("…")
}

test "the help's first page has the table of hours, and gives the hour that a pot is due" {
  expect_parts(screen_after("?"), [
    "brown    32-39     19-23",
    "A pot must be out of the ground by 18:00",
  ])
}

test "the keys are on the help's first page" {
  screen = screen_after("?")
  for key in "hjkl p b s d u c w z n t".words() {
    expect screen.contains("\n{key}  ") or screen.contains(" {key}  ")
  }
}

test "the help's second page explains moving a pot" {
  screen = screen_after("?" + each(right_arrow, "l"))
  expect_parts(screen, ["u Lift", "b Bury", "c Cut", "sticky", "two hours", "feast", "add up"])
}

test "the help's second page has the recipes that go by the pot's own heat" {
  expect_parts(screen_after("?l"), [
    "Sweet    14 hours", "Crusty   3 hours", "Soggy    3 hours", "the pot's own heat",
  ])
}

test "each page of the help ends by saying how to go out, and how to turn it" {
  (keys, turn) = each(("?", "→ moving a pot and more recipes"), ("?l", "← recipes and keys"))
  expect screen_after(keys).lines()[23].trim()
    == "Press Space to go out. ? brings the help back.   {turn}"
}

test "the help turns both ways, and Space or ? leaves either page at once" {
  expect screen_after("?{right_arrow}") == screen_after("?l")
  expect screen_after("?l" + each(left_arrow, "h", " ?")) == screen_after("?")
  expect screen_after(each("? ", "??", "?l ", "?luc?")) == screen_after("")
}

test "the help's pages don't wrap around" {
  var player = Player.new()
  expect player.press("?ll").starts_with("MOVING A POT")
  expect player.press("hh").starts_with("BREAD IN THE GROUND")
}

test "Enter, Esc and q each close either page of the help, and she isn't asked whether to quit" {
  screen = screen_after(each("?", "?l") + each(enter, escape, "q"))
  expect screen == screen_after("") and screen.contains("Mon 08:00")
}
