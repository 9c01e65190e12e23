import ./game { play }

fn frame_for(game: Game) -> tui.Frame {
  var session = ui.Session.new((24, 18))
  session.render((edit provider) => with ui.View = edit provider { show(game) })
}

fn lines_for(game: Game) -> List<Text> {
  text = frame_for(game).text()
  text.lines().map(line => "{line.trim_end()}")
}

// Returns the lines between a heading and the next blank one.
fn section(game: Game, heading: Str) -> List<Text> {
  lines = lines_for(game)
  top = lines.find_where(line => line.starts_with(heading)) else panic("there's no such heading")
  below = lines[top + 1..]
  copy below[..below.find_where(line => line.is_empty()) else below.size]
}

fn pass_an_hour_or_the_night(edit game: Game) {
  _ = game.act(if game.is_dark() { :sleep } else { :wait })
}

test "all week, the forecast gives the weather and the lake that then come" {
  var game = Game.new(each(1, 90))
  marks = Map.of_pairs([
    (Sky.frost, "·"),
    (Sky.overcast, "-"),
    (Sky.snow, "*"),
    (Sky.rain, "/"),
    (Sky.downpour, "#"),
  ])

  while not game.is_over() {
    lake_now = game.shore.weather.at(game.now()).lake
    var skies = "", rise = 0
    for ahead in 0..24 {
      turn = game.now() + 12 * ahead
      if turn > last_turn { break }
      hour = game.shore.weather.at(turn)
      skies.add(marks.get(hour.sky) else panic("that sky has no mark"))
      while lake_now + 10 * rise < hour.lake { rise += 1 }
    }

    wet = skies.count("/") + skies.count("#")
    rain = if wet == 0 { "No rain" } else { "Rain {wet} h" }
    expect section(game, "NEXT 24 HOURS") == [skies, "{rain}, lake +{rise} cm"]
    pass_an_hour_or_the_night(edit game)
  }
}

test "all week, it lists just the orders that can be filled, each with the day that it's due" {
  var game = Game.new(1)
  while not game.is_over() {
    waiting = game.orders.all.filter(order => order.placed <= game.now() <= order.due)
    listed = section(game, "ORDERS, due at 18:00").map(line => line.words().list().join(" "))
    expect listed == waiting.map(order => {
      "{order.customer} {order.wish.words()} {clock.stamp(order.due)[..3]}"
    })

    pass_an_hour_or_the_night(edit game)
  }
}

test "just the orders that are due today are in red" {
  var game = Game.new(1)
  _ = game.act(:sleep)
  rows = frame_for(game).runs()
  in_red = rows[1..6].map(row => row.any(run => run.style == paint.warning))
  expect in_red == [true, true, false, false, false]
}

test "it counts the pots that she carries, and times the marked ones from their burial" {
  var game = Game.new(1)
  play(edit game, [
    :walk(:north),
    :bury,
    :mark,
    :walk(:north),
    :bury,
    :walk(:north),
    :bury,
    :dig,
    :keep,
    :bury,
    :dig,
    :keep,
    :wait,
  ])
  expect section(game, "POTS 0 full, 2 empty") == ["▲ P16 down 1h40", "1 unmarked: see notes"]
}
