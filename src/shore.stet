// The shore as time passes: its heat, its snow, and the pits and pots that she has left in it.
import random
import ./clock { Turn, first_turn, last_turn }
import ./grid { Place }
import ./heat { Causes, Heat, Pull, degree }
import ./land { Land }
import ./pot { Burial, Pot }
import ./weather { Weather }

// The lake soaks and chills ground that's within this many millimeters of it.
const seep_height = 120

const deepest_snow = 120
const thin_snow = 20

type SnowDepth = Int where 0 <= it <= deepest_snow

pub type Surface = lake | flood | pit | snow | slush | moss | birch | sand | earth

pub type Shore {
  pub readonly land: Land,
  pub readonly weather: Weather,
  pub readonly now: Turn,
  pub readonly heats: List<Heat>,
  snow: List<SnowDepth>,
  pub readonly pits: List<Place> = [],
  pub readonly pots: List<Pot> = [],
  // The heat of every place at every turn so far. Only the claims read it, so it's never stored.
  pub readonly past: ProofOnly<List<List<Heat>>>,
} where heats.size == grid.size and snow.size == grid.size
  claim @now >= first_turn and @past.size == @now - first_turn + 1
  claim @past[@now - first_turn] == @heats

  // No pit counts twice.
  claim @pits.all_distinct(pit => pit)

  // Every pot has felt every turn of each of its burials, just as that ground did.
  claim every pot in @pots {
    has_felt_the_ground(pot, @past) and pot.latest.until() == @now
  }

  // Heat changes only as a turn passes, and then only through that turn's causes.
  claim every method {
    if @now == old @now {
      @heats == old @heats and @past == old @past
    } else {
      @now == old @now + 1 and @past == old @past + [@heats] and every place in 0..grid.size {
        @heats[place] == heat.after_turn(
          (old @heats)[place],
          causes(@land, @weather, old @pits, place, old @now),
        )
      }
    }
  }

  claim every method {
    identical(@land, old @land) and identical(@weather, old @weather)
  }

pub spec fn had_heat(past: [List<Heat>], turn: Int, place: Int, found: Int) -> Bool {
  0 <= turn - first_turn < past.size and past[turn - first_turn].get(place) == found
}

pub spec fn has_felt_the_ground(pot: Pot, past: [List<Heat>]) -> Bool {
  pot.counts_no_turn_twice()
    and pot.latest.until() < first_turn + past.size
    and is_true_record(pot.latest, past)
    and every burial in pot.earlier { is_true_record(burial, past) }
}

spec fn is_true_record(burial: Burial, past: [List<Heat>]) -> Bool {
  every index, felt in burial.temperatures {
    had_heat(past, burial.buried_at + 1 + index, burial.place, felt)
  }
}

// Whether the whole shore's heat changed by the one rule during `turn`, with just these pits open.
pub spec fn Shore.followed_the_rule(self, turn: Turn, pits: [Place]) -> Bool {
  before = @past.get(turn - first_turn) else return false
  after = @past.get(turn - first_turn + 1) else return false
  if not pits.all_distinct(pit => pit) { return false }
  before.size == grid.size and after.size == grid.size and every place in 0..grid.size {
    after[place] == heat.after_turn(before[place], causes(@land, @weather, pits, place, turn))
  }
}

pub spec fn with_pit(pits: [Place], place: Place) -> [Place] {
  if pits.has(place) { pits } else { pits + [place] }
}

pub fn Shore.new(edit rng: random.Rng) -> Shore {
  Shore.of(Land.new(edit rng), Weather.new(edit rng))
}

// Returns the shore as she finds it on Monday morning, long after its heat has settled.
pub fn Shore.of(take land: Land, take weather: Weather) -> Shore {
  var heats = List<Heat>(), snow = List<SnowDepth>()
  for place in 0..grid.size {
    usual = causes(land, weather, [], place, first_turn)
    var settled: Heat = 0
    for _ in 0..600 { settled = heat.after_turn(settled, usual) }
    heats.push(settled)
    snow.push(snow_that_can_lie(settled, land.at(place).thaw))
  }

  Shore { land, weather, now: first_turn, heats, snow, past: proof_only([heats]) }
}

pub fn Shore.pass_turn(edit self) {
  require @now < last_turn

  heats = List.filled_by(grid.size, place => @next_heat(place))
  @snow = List.filled_by(grid.size, place => @next_snow(place))
  @heats = heats
  @past = proof_only(@past + [@heats])
  for edit pot in @pots { pot.latest.temperatures.push(@heats[pot.latest.place]) }
  @now += 1
}

fn Shore.next_heat(self, place: Place) -> Heat {
  heat.after_turn(@heats[place], causes(@land, @weather, @pits, place, @now))
}

fn causes(land: Land, weather: Weather, pits: [Place], place: Place, turn: Turn) -> Causes {
  proved require pits.all_distinct(pit => pit)

  // The spring is this place's own, and both it and the air are as they are at this very turn.
  claim result.spring_water == land.at(place).spring.water
  claim result.spring == land.at(place).flow * land.at(place).spring.strength(turn) / 100
  claim result.air == weather.at(turn).air * 1000

  // Players plan by these rates, which NOTES.md gives. Each is 0 where it has no cause.
  claim result.rain == match weather.at(turn).sky {
    :rain => 44
    :downpour => 110
    :frost | :overcast | :snow => 0
  }

  spec above_water = land.at(place).height - weather.at(turn).lake
  claim if above_water <= 0 { result.lake == 1500 }
  claim if 0 < above_water < 120 { result.lake == 120 - above_water }
  claim if above_water >= 120 { result.lake == 0 }

  spec pits_beside = pits.count(pit => grid.distance(pit, place) == 1)
  claim result.digging == 45 * pits_beside + if pits.has(place) { 300 } else { 0 }

  (patch, hour) = (land.at(place), weather.at(turn))
  Causes {
    spring_water: patch.spring.water,
    spring: patch.flow * patch.spring.strength(turn) / 100,
    air: hour.air * degree,
    rain: hour.sky.rainfall * 22,
    lake: lake_pull(patch.height - hour.lake),
    digging: digging_pull(pits, place),
  }
}

// Under the same air, a wetter sky, a higher lake and more pits never leave the ground warmer, on
// that turn or, beyond rounding, on a later one.
pub proof fn water_and_pits_never_warm(
  land: Land,
  mild: Weather,
  harsh: Weather,
  pits: [Place],
  more_pits: [Place],
  place: Place,
  turn: Turn,
  spared: Heat,
  cooled: Heat,
) {
  require pits.all_distinct(pit => pit), more_pits.all_distinct(pit => pit)
  require every pit in pits { more_pits.has(pit) }
  require harsh.at(turn).air == mild.at(turn).air, harsh.at(turn).lake >= mild.at(turn).lake
  require harsh.at(turn).sky.rainfall >= mild.at(turn).sky.rainfall

  spec after_mild = heat.after_turn(spared, causes(land, mild, pits, place, turn))
  spec after_harsh = heat.after_turn(cooled, causes(land, harsh, more_pits, place, turn))
  claim if cooled == spared { after_harsh <= after_mild }
  claim if cooled <= spared + 4 { after_harsh <= after_mild + 4 }

  spec less = causes(land, mild, pits, place, turn)
  spec more = causes(land, harsh, more_pits, place, turn)
  near = pits.filter(pit => grid.distance(pit, place) == 1)
  pigeonhole(near, pit => pit, more_pits.filter(pit => grid.distance(pit, place) == 1))
  heat.cooling_never_warms(spared, less, more)
  if cooled <= spared + 4 { heat.cooling_never_rebounds(cooled, spared, less, more) }
}

fn lake_pull(above_water: Int) -> Pull {
  if above_water <= 0 { 1500 } else { max(seep_height - above_water, 0) }
}

// An open pit lets out its own heat quickly, and a little of its neighbors'.
fn digging_pull(pits: [Place], place: Place) -> Pull {
  proved require pits.all_distinct(pit => pit)

  proof grid.few_are_neighbors(pits, place)
  own = if pits.has(place) { 300 } else { 0 }
  own + 45 * pits.count(pit => grid.distance(pit, place) == 1)
}

fn Shore.next_snow(self, place: Place) -> SnowDepth {
  if @above_water(place) <= 0 or @pits.has(place) { return 0 }
  sky = @weather.at(@now).sky
  (depth, most) = (@snow[place], snow_that_can_lie(@heats[place], @land.at(place).thaw))
  melted = sky.rainfall.ceil_div(2) + if depth > most { 2 } else { 0 }
  fallen = if depth < most { sky.snowfall / clock.turns_per_hour } else { 0 }
  max(depth - melted + fallen, 0)
}

fn snow_that_can_lie(ground: Heat, thaw: Heat) -> SnowDepth {
  if ground >= thaw { 0 } else if ground >= thaw * 2 / 3 { thin_snow } else { deepest_snow }
}

pub fn Shore.open_pit(edit self, place: Place) { @pits.push_unique(place) }

pub fn Shore.fill_pit(edit self, place: Place) { @pits.retain(pit => pit != place) }

pub fn Shore.has_pot(self, place: Place) -> Bool { @pots.any(pot => pot.latest.place == place) }

pub fn Shore.bury(edit self, place: Place, take earlier: List<Burial> = []) {
  proved require has_felt_the_ground(
    Pot { earlier, latest: Burial { place, buried_at: @now } },
    @past,
  )

  @pots.push(Pot { earlier, latest: Burial { place, buried_at: @now } })
}

pub fn Shore.take_out_pot(edit self, place: Place) -> Pot {
  index = @pots.find_where(pot => pot.latest.place == place) else panic("there's no pot there")
  @pots.remove(index)
}

// In millimeters. It's 0 or less where the ground is under water.
pub fn Shore.above_water(self, place: Place) -> Int {
  @land.at(place).height - @weather.at(@now).lake
}

// Returns what she sees there, which never includes a pot.
pub fn Shore.surface(self, place: Place) -> Surface {
  patch = @land.at(place)
  if @land.is_lake(place) { return :lake }
  if @above_water(place) <= 0 { return :flood }
  if @pits.has(place) { return :pit }
  if patch.plant == :birch { return :birch }
  if @snow[place] > thin_snow { return :snow }
  if patch.plant == :moss { return :moss }
  if @snow[place] > 0 { :slush } else if patch.height < 300 { :sand } else { :earth }
}

pub fn Shore.is_steaming(self, place: Place) -> Bool {
  ground = @heats[place]
  if @above_water(place) <= 0 { return ground >= 14 * degree }
  ground >= @land.at(place).thaw + 55 * degree or (@pits.has(place) and ground >= 40 * degree)
}
