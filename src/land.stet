// What never changes about a shore: its slopes, its plants and the hot channels under it.
import math { tau }
import random
import ./grid { Place }
import ./heat { Heat, Pull, degree }
import ./springs { Spring }
import ./weather { Level }

pub type Plant = moss | birch

pub data Patch {
  // The lake's bed is at 0 or below.
  height: Level,
  // The spring whose channel is nearest, and how hard that pulls at its full flow.
  spring: Spring,
  flow: Pull,
  // How hot the ground has to be to melt the snow. Thick gravel can hide a good channel.
  thaw: Heat,
  plant: Plant?,
}

pub type Land { patches: List<Patch>, pub readonly hut: Place } where patches.size == grid.size

pub fn Land.at(self, place: Place) -> read Patch { @patches[place] }

pub fn Land.is_lake(self, place: Place) -> Bool { @patches[place].height <= 0 }

// A smooth curve between -1 and 1, made of two sine waves.
type Wave { length: F64, phases: (F64, F64) }

fn Wave.new(edit rng: random.Rng, length: F64) -> Wave {
  Wave {
    length: length * (0.8 + 0.4 * rng.float()),
    phases: (tau * rng.float(), tau * rng.float()),
  }
}

fn Wave.at(self, x: F64) -> F64 {
  angle = tau * x / @length
  0.65 * (angle + @phases.0).sin() + 0.35 * (2.3 * angle + @phases.1).sin()
}

// A channel winds north from its `head` to the lake. It comes near the surface on the beach, and
// at one `pocket` inland, which is the only really hot ground that's safe from the lake.
type Channel { spring: Spring, column: F64, bends: Wave, head: Int, pocket: Int }

fn Channel.new(edit rng: random.Rng, spring: Spring, column: F64) -> Channel {
  head = rng.between(13, 15)
  Channel {
    spring,
    column,
    bends: Wave.new(edit rng, 13.0),
    head,
    pocket: rng.between(11, head - 1),
  }
}

fn Channel.flow(self, place: Place) -> Pull {
  var strongest = 0.0
  for row in 0..=@head {
    across = F64(grid.column_of(place)) - (@column + 2.4 * @bends.at(F64(row)))
    along = F64(grid.row_of(place) - row)
    squared = across * across + along * along
    beach = 480.0 * bell(F64(max(row - 4, 0)), 3.0)
    full = 130.0 + beach + 430.0 * bell(F64(row - @pocket), 1.1)
    strongest = max(strongest, full * ((-squared / 0.62).exp() + 0.035 * (-squared / 4.0).exp()))
  }

  strongest.to_int(0, 2000) else panic("a channel's flow is out of range")
}

fn bell(x: F64, width: F64) -> F64 { (-(x * x) / (width * width)).exp() }

pub fn Land.new(edit rng: random.Rng) -> Land {
  var channels = List<Channel>()
  for index, spring in springs.draw(edit rng) {
    channels.push(Channel.new(edit rng, spring, 3.2 + 6.2 * F64(index)))
  }

  (coast, slope) = (Wave.new(edit rng, 19.0), Wave.new(edit rng, 15.0))
  (gravel_across, gravel_along) = (Wave.new(edit rng, 11.0), Wave.new(edit rng, 8.0))
  var patches = List<Patch>()
  for place in 0..grid.size {
    (x, y) = (F64(grid.column_of(place)), F64(grid.row_of(place)))

    // The ground rises all the way south, so every patch of land can be walked to.
    inland = y - (2.3 + 1.7 * coast.at(x))
    height = whole(inland * (85.0 + 25.0 * slope.at(x) + 5.0 * max(inland, 0.0)))
    gravel = max(gravel_across.at(x + y) + gravel_along.at(y - 0.4 * x) + 0.25, 0.0)
    thaw = whole(24.0 + 95.0 * min(gravel, 1.0) + 12.0 * rng.float()) * degree
    channel = channels.max_by(each => each.flow(place)) else panic("there are no springs")
    flow = channel.flow(place)
    plant = draw_plant(edit rng, height, flow)
    patches.push(Patch { height, spring: channel.spring, flow, thaw, plant })
  }

  Land { patches, hut: (grid.rows - 1) * grid.columns + rng.between(10, 15) }
}

// Moss likes a channel's warm banks but not its scalding middle. It's years old, so it can outlast
// a spring, or wait beside one that's dormant.
fn draw_plant(edit rng: random.Rng, height: Int, flow: Pull) -> Plant? {
  if height < 150 { return none }
  if 18 <= flow <= 130 and rng.chance(0.6) { return Plant.moss }
  if flow < 4 and height > 700 and rng.chance(0.12) { Plant.birch } else { none }
}

fn whole(x: F64) -> Int {
  x.round().to_int() else panic("a measure of the land isn't finite")
}
