import ./springs { Habit }
import ./weather { Sky }

fn shore_under(sky: Sky) -> Shore {
  var rng = random.new(7)
  Shore.of(Land.new(edit rng), Weather.steady(sky))
}

fn Shore.pass_hours(edit self, hours: Int) {
  for _ in 0..hours * clock.turns_per_hour { @pass_turn() }
}

// Returns the hottest place that a steady spring feeds, among those between these heights.
fn Shore.hottest(self, low: Int, high: Int) -> Place {
  places = List.filled_by(grid.size, place => place).filter(place => {
    low <= @land.at(place).height <= high and @land.at(place).spring.habit == :steady
  })

  places.max_by(place => @heats[place]) else panic("there's no such place")
}

test "in settled weather, steady ground keeps its heat" {
  var shore = shore_under(:frost)
  place = shore.hottest(600, 9000)
  before = shore.heats[place]
  shore.pass_hours(24)
  expect before > 95 * degree and (shore.heats[place] - before).abs() < degree
}

// Returns the whole degrees at each hour of a dry week, over the best flow of a spring like this.
fn week_over(seed: Int, is_wanted: fn(Habit) -> Bool) -> List<Int> {
  var rng = random.new(seed)
  land = Land.new(edit rng)
  places = List.filled_by(grid.size, place => place).filter(place => {
    land.at(place).height > 600 and is_wanted(land.at(place).spring.habit)
  })

  place = places.max_by(each => land.at(each).flow) else panic("there's no such spring")
  var shore = Shore.of(land, Weather.steady(:frost)), degrees = List<Int>()
  while shore.now < last_turn {
    degrees.push(shore.heats[place] / degree)
    shore.pass_hours(1)
  }

  degrees
}

test "over a pulsing spring, the ground swings widely on every day of the week" {
  week = week_over(7, habit => habit is :pulsing(_, _))
  for day in week[..5 * 24].chunks(24) {
    expect day.max() is some(high) and day.min() is some(low) and high - low > 20
  }
}

test "over a fading spring, Monday's oven is cold by Saturday" {
  week = week_over(7, habit => habit is :fading(_))
  expect week[0] > 90 and week[week.size - 1] < 45
}

test "over a waking spring, Monday's cold ground is an oven by Saturday" {
  week = week_over(3, habit => habit is :waking(_))
  expect week[0] < 45 and week[week.size - 1] > 90
}

test "ground that no spring reaches follows the air, through the day and the night" {
  sky = each(Sky.frost, Sky.overcast)
  var shore = shore_under(sky)
  place = List
      .filled_by(grid.size, place => place)
      .last_where(place => { shore.land.at(place).flow == 0 })
    else panic("the springs reach everywhere")

  expect (shore.heats[place] - sky.air * degree).abs() < degree / 2
  shore.pass_hours(9)
  evening = shore.heats[place]
  shore.pass_hours(14)
  expect shore.heats[place] < sky.air * degree < evening
}

test "a downpour cools the ground more than rain does" {
  var wet = shore_under(:rain), drenched = shore_under(:downpour)
  wet.pass_hours(6)
  drenched.pass_hours(6)
  place = wet.hottest(900, 9000)
  expect drenched.heats[place] < wet.heats[place] - 5 * degree
}

test "rain cools the hot ground, and washes away the snow" {
  var dry = shore_under(:overcast), wet = shore_under(:rain)
  dry.pass_hours(12)
  wet.pass_hours(12)
  place = dry.hottest(900, 9000)
  expect wet.heats[place] < dry.heats[place] - 5 * degree
  expect any spot in 0..grid.size { dry.surface(spot) == :snow }
  expect every spot in 0..grid.size { wet.surface(spot) != :snow }
}

test "the rising lake floods the beach, and puts out its heat" {
  var shore = shore_under(:rain)
  place = shore.hottest(200, 400)
  expect shore.heats[place] > 80 * degree
  shore.pass_hours(24)
  expect shore.surface(place) == :flood and shore.heats[place] < 40 * degree
}

test "a pit cools its own ground and its neighbors and nothing else, until it's filled" {
  var dug = shore_under(:frost), whole = shore_under(:frost)
  pit = dug.hottest(600, 9000)
  dug.open_pit(pit)
  dug.pass_hours(3)
  whole.pass_hours(3)
  for place in 0..grid.size {
    if grid.distance(pit, place) <= 1 {
      expect dug.heats[place] < whole.heats[place]
    } else {
      expect dug.heats[place] == whole.heats[place]
    }
  }

  dug.fill_pit(pit)
  dug.pass_hours(12)
  whole.pass_hours(12)
  expect whole.heats[pit] - dug.heats[pit] < degree
}

test "an open pit cools the hottest oven beside it by about a tenth" {
  var dug = shore_under(:frost), whole = shore_under(:frost)
  oven = dug.hottest(600, 9000)
  dug.open_pit(oven - grid.columns)
  dug.pass_hours(12)
  whole.pass_hours(12)
  expect 85 < 100 * dug.heats[oven] / whole.heats[oven] < 95
}

test "a buried pot changes neither the ground's heat nor how it looks" {
  var baking = shore_under(:snow), bare = shore_under(:snow)
  for place in 0..grid.size by 7 { baking.bury(place) }
  baking.pass_hours(12)
  bare.pass_hours(12)
  expect baking.heats == bare.heats
  expect every place in 0..grid.size {
    baking.surface(place) == bare.surface(place)
      and baking.is_steaming(place) == bare.is_steaming(place)
  }
}

test "on the first morning, melted snow and steam mean real warmth" (seed: u32) {
  var rng = random.new(seed)
  shore = Shore.new(edit rng)
  for place in 0..grid.size {
    if shore.surface(place) is :earth | :sand { expect shore.heats[place] >= 24 * degree }
    if shore.is_steaming(place) and not shore.land.is_lake(place) {
      expect shore.heats[place] >= 79 * degree
    }
  }
}

test "fresh snow covers cold ground, but doesn't lie on hot ground" {
  skies = List.filled_by(last_turn / 12 + 1, hour => if hour < 20 { Sky.rain } else { Sky.snow })
  var rng = random.new(7)
  var shore = Shore.of(Land.new(edit rng), Weather.of_skies(skies))
  shore.pass_hours(12)
  expect every place in 0..grid.size { shore.surface(place) != :snow }

  shore.pass_hours(24)
  for place in 0..grid.size {
    patch = shore.land.at(place)
    if patch.height < 600 or patch.plant == :birch { continue }
    if shore.heats[place] < 0 { expect shore.surface(place) == :snow }
    if shore.heats[place] > patch.thaw + 5 * degree {
      expect shore.surface(place) == if patch.plant == :moss { :moss } else { :earth }
    }
  }
}

test "a waking spring melts the snow over its channel, and uncovers its moss" {
  var rng = random.new(3)
  var shore = Shore.of(Land.new(edit rng), Weather.steady(:frost))
  snowy = List.filled_by(grid.size, place => place).filter(place => {
    shore.surface(place) == :snow and shore.land.at(place).spring.habit is :waking(_)
  })

  shore.pass_hours(72)
  expect snowy.any(place => shore.surface(place) == :earth)
  expect snowy.any(place => shore.surface(place) == :moss)
}
