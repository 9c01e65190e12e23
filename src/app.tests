import ./heat { degree }
import ./loaf { Loaf }

test "the seed that it names is the one that makes the shore" {
  app = App.new(42)
  expect app.seed == 42 and app.game.shore.heats == Game.new(42).shore.heats
  expect app.game.shore.heats != App.new(43).game.shore.heats
}

test "she's asked about sleep until 18:00, and not after" {
  var app = App.new(1)
  for _ in 0..9 { app.act(:wait) }
  is_evening = each(false, true)
  if is_evening { app.act(:wait) }
  app.go_to_bed()
  expect (app.question is none) == is_evening
  expect (clock.day_name(app.game.now()) == "Tue") == is_evening
}

test "an order is news when it's placed or lapses, but never once it's filled" {
  wish = orders.Wish { crumb: :dark, touch: :sweet }
  order = Order { customer: "Saga", wish, placed: 200, due: 400 }
  expect news_of(order, 199, 200) == "Saga orders a dark sweet loaf."
  expect news_of(order, 200, 400) is none and news_of(order, 401, 402) is none
  expect news_of(order, 400, 401) == "Saga has given up waiting."
  expect news_of(Order { ..order, stars: 3 }, 400, 401) is none
}

// Returns what would come of the action, or none if it would be refused.
fn App.outcome_of(self, action: Action) -> Outcome? {
  var game = copy @game
  game.act(action) catch _ { none }
}

test "after any spadework, she's offered a key just when it would do what she's told" {
  var app = App.new(1)
  app.act(:walk(:north))
  if each(false, true) { app.act(:mark) }
  if each(false, true) { app.act(:dig) }

  // The job begins in the morning, or in one of the last twenty minutes of daylight.
  for _ in 0..each(0, 12) { app.act(:wait) }
  for _ in 0..each(4, 5) { app.act(:probe) }
  if each(false, true) { app.act(:walk(:north)) }
  app.act(each(Action.bury, :dig))

  (shore, place) = (app.game.shore, app.game.place)
  would_mark_a_pot = shore.has_pot(place) and app.outcome_of(:mark) is some(:set_stone)
  expect app.message.contains("Mark it with s") == would_mark_a_pot
  expect app.message.contains("d fills it") == (app.outcome_of(:dig) is some(:filled_pit))
  expect app.message.contains("Press z") == (app.outcome_of(:wait) is none)
}

test opinion {
  -6000   => "Nothing here."
  30_000  => "There's a channel not far off."
  60_000  => "Close, but too cool to bake in."
  69_999  => "Barely an oven. A loaf would take more than a day."
  70_000  => "A slow oven."
  84_999  => "A slow oven."
  85_000  => "A fine oven."
  99_999  => "A fine oven."
  100_001 => "Fierce enough to scorch."
}

test "what she's told of a reading is what that heat would do to a loaf" {
  thousandths = each(-1, 0, 1)
  for degrees in -8..140 {
    found: Heat = degrees * degree + thousandths

    // It's down for so long that even a thousandth of a degree tells.
    cut = Loaf.of(List.filled(200_000, found))
    words = opinion(found)
    expect (words.contains("oven") or words.contains("scorch")) == (cut.baking > 0)
    expect words.contains("scorch") == (cut.crust != :soft)
  }
}
