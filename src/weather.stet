// The week's weather, and the lake's answer to it. Both follow from the seed alone.
import random
import ./clock { Turn, last_turn, turns_per_hour }

// `air` is the day's mean in degrees. `rainfall` and `snowfall` are in millimeters an hour.
pub table Sky | title: Str   | air: Int | rainfall: Int | snowfall: Int {
  frost       | "hard frost" | -6       | 0             | 0
  overcast    | "overcast"   | -1       | 0             | 0
  snow        | "snow"       | -3       | 0             | 12
  rain        | "rain"       | 3        | 2             | 0
  downpour    | "downpour"   | 5        | 5             | 0
}

// Millimeters above where the lake stood as the week began. A shore rises less than 3 meters.
pub type Level = Int where -3000 <= it <= 3000

// These are the whole degrees that a Heat can hold.
pub type Degrees = Int where -9 <= it <= 140

pub data Hour { sky: Sky, air: Degrees, lake: Level }

const hours_in_week = last_turn / turns_per_hour + 1

// The first day is dry, so that she can read the snow before the rain spoils it.
const dry_hours = 26

// Above this many millimeters the lake spills out to sea, so it never reaches the inland pockets.
const outlet_height = 450

pub type Weather { hours: List<Hour> } where hours.size == hours_in_week

pub fn Weather.new(edit rng: random.Rng) -> Weather { Weather.of_skies(draw_skies(edit rng)) }

pub fn Weather.of_skies(skies: [Sky]) -> Weather {
  require skies.size == hours_in_week

  // Rain soaks the hills first, so the lake goes on rising for hours after it has stopped.
  var hours = List<Hour>(), in_hills = 0, lake = 0
  for hour, sky in skies {
    in_hills += sky.rainfall * 14
    runoff = in_hills / 8
    in_hills -= runoff
    lake += runoff - lake / 60 - max(lake - outlet_height, 0) / 5
    hours.push(Hour { sky, air: sky.air + daily_swing(hour % 24), lake })
  }

  Weather { hours }
}

pub fn Weather.steady(sky: Sky) -> Weather { Weather.of_skies(List.filled(hours_in_week, sky)) }

pub fn Weather.at(self, turn: Turn) -> Hour {
  claim result == @hours[24 * clock.day_of(turn) + clock.hour_of(turn)]

  @hours[turn / turns_per_hour]
}

table daily_swing(hour: Int) -> Int {
  0..=6   => -2
  11..=16 => 2
  else    => 0
}

// Cold spells alternate with thaws, so every week has some rain.
fn draw_skies(edit rng: random.Rng) -> List<Sky> {
  var skies = List.filled(dry_hours, Sky.frost)
  while skies.size < hours_in_week {
    skies.grow_by(rng.between(4, 14), :overcast)
    skies.grow_by(rng.between(3, 6), :rain)
    skies.grow_by(rng.between(0, 5), :downpour)
    skies.grow_by(rng.between(1, 3), :rain)
    skies.grow_by(rng.between(2, 6), :overcast)
    skies.grow_by(rng.between(4, 10), :snow)
    skies.grow_by(rng.between(4, 18), :frost)
  }

  skies.truncate(hours_in_week)
  skies
}

test "the first day is dry, and later the rain raises the lake" (seed: u32) {
  var rng = random.new(seed)
  hours = Weather.new(edit rng).hours
  expect hours[..26].all(hour => hour.sky.rainfall == 0 and hour.lake == 0)
  expect hours.any(hour => hour.lake >= 60) and hours.all(hour => 0 <= hour.lake < 650)
}

test "the lake crests after the rain has stopped, and then falls" {
  skies = List.filled_by(hours_in_week, hour => if hour < 6 { Sky.downpour } else { Sky.frost })
  weather = Weather.of_skies(skies)
  crest = weather.at(clock.at(0, 18)).lake
  expect crest > weather.at(clock.at(0, 6)).lake and crest > weather.at(clock.at(2, 0)).lake
}

test "the air follows the sky, and is colder by night than in the afternoon" {
  (sky, mean) = each((Sky.frost, -6), (Sky.snow, -3), (Sky.overcast, -1), (Sky.rain, 3))
  weather = Weather.steady(sky)
  airs = [0, 6, 7, 10, 11, 16, 17, 23].map(hour => weather.at(clock.at(2, hour)).air)
  expect airs.map(air => air - mean) == [-2, -2, 0, 0, 2, 2, 0, 0]
}
