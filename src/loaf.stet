// What a loaf becomes, given the temperature of each turn that it was buried. Nothing else counts.
import ./clock { turns_per_hour }
import ./heat { Heat, degree }

// Baking and scorching are counted in degree-hours: an hour at 90° is 30 of baking.
const degree_hour = degree * turns_per_hour
pub const bakes_above = 60 * degree
const scorches_above = 100 * degree

// Rye turns to malt while it bakes slowly.
const sweetens_below = 85 * degree
const turns_to_sweeten = 14 * turns_per_hour

// Steam condenses in a pot that has gone cold.
const soaks_below = 45 * degree
const turns_to_soak = 3 * turns_per_hour

// `from` is the degree-hours of baking that it takes.
pub table Crumb | from: Int | is_edible: Bool {
  raw           | 0         | false
  gummy         | 120       | false
  golden        | 240       | true
  brown         | 400       | true
  dark          | 600       | true
  brick         | 900       | false
}

pub type Crust = soft | crusty | burnt

// How a straw comes out of a loaf that hasn't been cut.
pub type Straw = wet | sticky | clean

pub data Loaf {
  baking: Int,  // in degree-hours
  crumb: Crumb,
  crust: Crust,
  is_sweet: Bool,
  is_soggy: Bool,
}

pub fn Loaf.of(temperatures: [Heat]) -> Loaf {
  // Every turn is counted, however long the pot was down.
  claim result.baking == temperatures.sum(each => max(each - 60_000, 0)) / 12_000

  // These are the recipes that the help page and the cutting board give her.
  claim match result.crumb {
    :raw => result.baking < 120
    :gummy => 120 <= result.baking < 240
    :golden => 240 <= result.baking < 400
    :brown => 400 <= result.baking < 600
    :dark => 600 <= result.baking < 900
    :brick => 900 <= result.baking
  }

  spec scorching = temperatures.sum(each => max(each - 100_000, 0)) / 12_000
  claim (result.crust == :soft) == (scorching < 15)
    and (result.crust == :burnt) == (scorching >= 200)
  claim result.is_sweet == (temperatures.count(each => 60_000 <= each < 85_000) >= 14 * 12)
  claim result.is_soggy == (temperatures.count(each => each < 45_000) >= 3 * 12)

  // No loaf is baked by ground that was never hot, or burnt by ground that never boiled.
  claim if temperatures.all(each => each <= 60_000) { result.crumb == :raw }
  claim if temperatures.all(each => each <= 100_000) { result.crust == :soft }

  // Nor is it soggy if it never went cold.
  claim if temperatures.all(each => each >= 45_000) { not result.is_soggy }

  baking = degree_hours_above(bakes_above, temperatures)
  Loaf {
    baking,
    crumb: crumb_after(baking),
    crust: crust_after(degree_hours_above(scorches_above, temperatures)),
    is_sweet: temperatures.count(each => bakes_above <= each < sweetens_below) >= turns_to_sweeten,
    is_soggy: temperatures.count(each => each < soaks_below) >= turns_to_soak,
  }
}

fn degree_hours_above(threshold: Heat, temperatures: [Heat]) -> Int {
  temperatures.sum(each => max(each - threshold, 0)) / degree_hour
}

fn crumb_after(baking: Int) -> Crumb {
  var reached = Crumb.raw
  for crumb in Crumb.all {
    if baking >= crumb.from { reached = crumb }
  }

  reached
}

table crust_after(scorching: Int) -> Crust {
  ..=14    => :soft
  15..=199 => :crusty
  else     => :burnt
}

pub fn Loaf.is_edible(self) -> Bool {
  claim result == (@crumb is :golden | :brown | :dark and @crust is :soft | :crusty)

  @crumb.is_edible and @crust != :burnt
}

pub fn Loaf.straw(self) -> Straw {
  match @crumb {
    :raw => :wet
    :gummy => :sticky
    :golden | :brown | :dark | :brick => :clean
  }
}

// Nobody tastes a loaf that can't be eaten, so its sweetness goes unmentioned.
pub fn Loaf.is_called_sweet(self) -> Bool { @is_sweet and @is_edible() }

// Raw dough is wet all through anyway, so its sogginess goes unmentioned.
pub fn Loaf.is_called_soggy(self) -> Bool { @is_soggy and @crumb != :raw }

// As in "brown, sweet".
pub fn Loaf.summary(self) -> Text {
  var words: List<Text> = [@crumb.name]
  if @crust != :soft { words.push(@crust.name) }
  if @is_called_sweet() { words.push("sweet") }
  if @is_called_soggy() { words.push("soggy") }
  words.join(", ")
}
