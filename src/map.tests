import ./game { Action, play }

// She stands at R12 on shore 1, where a channel comes near the surface.
fn at_the_oven() -> Game {
  var game = Game.new(1)
  play(edit game, List.filled(2, Action.walk(:east)) + List.filled(5, Action.walk(:north)))
  game
}

fn drawn(game: Game, layer: Layer) -> Frame {
  var frame = Frame.new((width, height))
  draw(edit frame, game, layer, beat: 0)
  frame
}

// Finds a place such as "R12" as she would, by the letters and numbers at the map's edges.
fn shown_at(game: Game, name: Str, layer: Layer = :readings) -> Text {
  text = drawn(game, layer).text()
  lines = text.lines()
  column = lines[0].find(name[0]) else panic("there's no such column")
  line = lines.first_where(each => each.starts_with(name[1..].pad_start(2)))
    else panic("there's no such row")

  chars = line.pad_end(width).char_list()
  "{chars[column]}{chars[column + 1]}".trim()
}

fn probe_degrees(edit game: Game) -> Text {
  :probed(found) = game.act(:probe) else panic("she didn't probe")
  "{found / 1000}"
}

test "the map shows a place's latest reading, however the ground has changed since" {
  var game = at_the_oven()
  first = probe_degrees(edit game)
  play(edit game, [:dig, :wait])
  coldest = probe_degrees(edit game)
  play(edit game, [:dig, :wait])
  latest = probe_degrees(edit game)
  play(edit game, [:walk(:west)])
  beside = probe_degrees(edit game)
  play(edit game, [:sleep])

  expect Set.of([first, coldest, latest, beside]).size == 4
  expect shown_at(game, "R12") == latest and shown_at(game, "Q12") == beside
  expect shown_at(game, "R12", :heat) != latest
}

test "a reading fades after six hours, and a new one is fresh again" {
  var game = at_the_oven()
  place = game.place
  for _ in 0..2 {
    play(edit game, [:probe])
    (taken, found) = (game.now(), game.shore.heats[place])
    play(edit game, [:walk(:south)])
    while game.now() < taken + 6 * 12 - 1 { play(edit game, [:walk(:east), :walk(:west)]) }
    play(edit game, [:walk(:east)])
    fresh = tile_at(game, place, :readings, 0)
    expect fresh == reading_tile(place, found, is_fresh: true)
    play(edit game, [:walk(:west)])
    faded = tile_at(game, place, :readings, 0)
    expect faded.glyph == fresh.glyph and faded.ground.red < fresh.ground.red
    play(edit game, [:sleep, :walk(:east), :walk(:east)] + List.filled(5, Action.walk(:north)))
  }
}

test "a reading on the map is in whole degrees, and fits two columns" {
  glyphs = [-6200, 7000, 99_999, 100_000].map(found => reading_tile(0, found, true).glyph)
  expect glyphs == ["-6", " 7", "99", "++"]
}

test "she and her stone are drawn at the place that the notebook names" {
  var game = at_the_oven()
  play(edit game, [:probe, :mark])
  expect game.notebook.entries[0].text().contains("R12") and shown_at(game, "R12") == "@"
  play(edit game, [:walk(:north)])
  expect shown_at(game, "R12") == "▲" and shown_at(game, "R11") == "@"
}

test "until she probes, the map gives no heat away" {
  game = at_the_oven()
  expect drawn(game, :readings).runs() == drawn(game, :scenery).runs()
  expect every place in 0..grid.size {
    not tile_at(game, place, :readings, 0).glyph.bytes.any(byte => byte.is_digit() or byte == '+')
  }
}

test "steam is drawn just where the ground is steaming" {
  game = Game.new(1)
  beat = each(0..4)
  expect any place in 0..grid.size { game.shore.is_steaming(place) }
  for place in 0..grid.size {
    glyph = tile_at(game, place, :scenery, beat).glyph
    expect (glyph.has('(') or glyph.has(')')) == game.shore.is_steaming(place)
  }
}

// How she tells the ground by its marks alone, as on a terminal with no color.
fn is_drawn_as(glyph: Str, surface: Surface) -> Bool {
  match surface {
    :lake => glyph.chars.all(char => char is '≈' | '~')
    :flood => glyph.contains("~") and (glyph.contains(" ") or glyph.contains("-"))
    :pit => glyph == `\/`
    :snow => glyph == "  "
    :slush => glyph.trim() == "."
    :moss => glyph.contains(`"`)
    :birch => glyph.trim() == "Y"
    :sand | :earth => glyph.chars.all(char => char is '.' | ':' | ',')
  }
}

test "snow, melted snow, moss, water and pits are each drawn where they are" {
  var game = at_the_oven(), seen = Set<Surface>()
  play(edit game, [:dig, :walk(:south)])
  while not game.is_over() {
    sky = game.shore.weather.at(game.now()).sky
    for place in 0..grid.size {
      if place == game.place or place == game.shore.land.hut { continue }
      (surface, glyph) = (game.shore.surface(place), tile_at(game, place, :scenery, 0).glyph)
      is_veiled = (game.shore.is_steaming(place) and surface != :pit)
        or (glyph == "/ " and sky.rainfall > 0)
        or (glyph == "* " and sky.snowfall > 0)
      if is_veiled { continue }
      expect is_drawn_as(glyph, surface)
      seen.add(surface)
    }

    play(edit game, [:sleep])
  }

  expect seen == Set.of(Surface.all)
}

test "every stone is drawn, and a pot without one isn't" {
  var game = at_the_oven()
  north = Action.walk(:north)
  play(edit game, [:mark, north, :bury, :mark, north, :bury, north, :mark, north])
  expect ["R12", "R11", "R9"].all(name => shown_at(game, name) == "▲")
  expect drawn(game, :readings).text().count("▲") == 3
}

test "a pit shows in place of a reading and beside a stone, until it's filled" {
  var game = at_the_oven()
  (west, east) = (Action.walk(:west), Action.walk(:east))
  layer = each(Layer.readings, :scenery)
  play(edit game, [:probe, :dig])
  expect shown_at(game, "R12", layer) == "@"
  play(edit game, [east])
  expect shown_at(game, "R12", layer) == `\/`
  play(edit game, [west, :mark, east])
  expect shown_at(game, "R12", layer) == "▲/"
  play(edit game, [west, :dig, east])
  expect shown_at(game, "R12", layer) == "▲"
  play(edit game, [west, :mark, east])
  expect shown_at(game, "R12") == "++"
}

test "floodwater hides a pit and its stone, and leaves the reading" {
  var game = Game.new(1)
  play(edit game, [Action.walk(:west)] + List.filled(13, Action.walk(:north)) + [:probe, :dig])
  if each(false, true) { play(edit game, [:mark]) }
  place = game.place
  play(edit game, [Action.sleep] + List.filled(9, Action.wait))
  expect game.shore.pits == [place] and game.shore.surface(place) == :flood
  expect shown_at(game, "O4") == "++"
  expect wisps.has(tile_at(game, place, :scenery, 0).glyph)
}

test "whatever she does, the map shows just the pits that aren't under water or her feet" (
  seed: u32,
  choices: List<u8>,
) {
  set_time_limit(120s)
  jobs: List<Action> = [:dig, :dig, :probe, :mark, :bury, :keep, :wait, :sleep]
  actions = jobs + grid.Direction.all.map(direction => Action.walk(direction))
  var game = Game.new(seed)
  for choice in choices.first_items(60) {
    // Each day's work is at the water's edge, where the lake can reach it.
    if game.place == game.shore.land.hut {
      play(edit game, List.filled(grid.rows, Action.walk(:north))) catch _ {}
    }

    _ = game.act(actions[choice % actions.size]) catch _ { continue }
    for layer in [Layer.readings, :scenery] {
      for place in 0..grid.size {
        glyph = tile_at(game, place, layer, beat: choice).glyph
        shows =
          game.shore.pits.has(place) and game.shore.above_water(place) > 0 and place != game.place
        expect (glyph == "▲/") == (shows and game.stones.has(place))
        expect (glyph == `\/`) == (shows and not game.stones.has(place))
      }
    }
  }
}
