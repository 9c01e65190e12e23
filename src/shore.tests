import ./weather { Sky }

fn shore_under(sky: Sky) -> Shore {
  var rng = random.new(7)
  Shore.of(Land.new(edit rng), Weather.steady(sky))
}

fn Shore.pass_hours(edit self, hours: Int) {
  for _ in 0..hours * clock.turns_per_hour { @pass_turn() }
}

// Returns the hottest place that a steady spring feeds, among those between these heights.
fn Shore.hottest(self, low: Int, high: Int) -> Place {
  places = List.filled_by(grid.size, place => place).filter(place => {
    low <= @land.at(place).height <= high and @land.at(place).spring.habit == :steady
  })

  places.max_by(place => @heats[place]) else panic("there's no such place")
}

test "in settled weather, steady ground keeps its heat" {
  var shore = shore_under(:frost)
  place = shore.hottest(600, 9000)
  before = shore.heats[place]
  shore.pass_hours(24)
  expect before > 95 * degree and (shore.heats[place] - before).abs() < degree
}

test "rain cools the hot ground, and washes away the snow" {
  var dry = shore_under(:overcast), wet = shore_under(:rain)
  dry.pass_hours(12)
  wet.pass_hours(12)
  place = dry.hottest(900, 9000)
  expect wet.heats[place] < dry.heats[place] - 5 * degree
  expect any spot in 0..grid.size { dry.surface(spot) == :snow }
  expect every spot in 0..grid.size { wet.surface(spot) != :snow }
}

test "the rising lake floods the beach, and puts out its heat" {
  var shore = shore_under(:rain)
  place = shore.hottest(200, 400)
  expect shore.heats[place] > 80 * degree
  shore.pass_hours(24)
  expect shore.surface(place) == :flood and shore.heats[place] < 40 * degree
}

test "a pit cools its own ground and its neighbors and nothing else, until it's filled" {
  var dug = shore_under(:frost), whole = shore_under(:frost)
  pit = dug.hottest(600, 9000)
  dug.open_pit(pit)
  dug.pass_hours(3)
  whole.pass_hours(3)
  for place in 0..grid.size {
    if grid.distance(pit, place) <= 1 {
      expect dug.heats[place] < whole.heats[place]
    } else {
      expect dug.heats[place] == whole.heats[place]
    }
  }

  dug.fill_pit(pit)
  dug.pass_hours(12)
  whole.pass_hours(12)
  expect whole.heats[pit] - dug.heats[pit] < degree
}

test "on the first morning, melted snow and steam mean real warmth" (seed: u32) {
  var rng = random.new(seed)
  shore = Shore.new(edit rng)
  for place in 0..grid.size {
    if shore.surface(place) is :earth | :sand { expect shore.heats[place] >= 24 * degree }
    if shore.is_steaming(place) and not shore.land.is_lake(place) {
      expect shore.heats[place] >= 79 * degree
    }
  }
}
