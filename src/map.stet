// Draws the shore as she sees it, two columns to a place. It can be read without color too.
import extra/tui { Frame, Style }
import ./clock { Turn }
import ./game { Game }
import ./grid { Place }
import ./heat { Heat }
import ./paint { Rgb, rgb }
import ./shore { Surface }

// The row numbers are to the left of the map, and the column letters above it.
const margin = 3
pub const width = margin + 2 * grid.columns
pub const height = 1 + grid.rows

// What's shown of the heat: nothing, her own readings, or all of it once the week is over.
pub type Layer = scenery | readings | heat

type Tile { glyph: Text, ink: Rgb, ground: Rgb, is_bold: Bool = false }

// Each place picks one of the glyphs, so that wide stretches have some grain.
type Look { ink: Int, ground: Int, glyphs: [Str; 4] }

table look_of(surface: Surface) -> Look {
  :lake  => Look { ink: 0x5f8fb4, ground: 0x16385a, glyphs: ["≈≈", "≈~", "~≈", "~~"] }
  :flood => Look { ink: 0x9cc4dc, ground: 0x35648a, glyphs: ["~ ", " ~", "~-", "-~"] }
  :pit   => Look { ink: 0xc9955c, ground: 0x1a120c, glyphs: [`\/`, `\/`, `\/`, `\/`] }
  :snow  => Look { ink: 0xb9c6d2, ground: 0xe4ebf0, glyphs: ["  ", "  ", "  ", "  "] }
  :slush => Look { ink: 0x6f7780, ground: 0xadb3b6, glyphs: [". ", " .", ". ", " ."] }
  :moss  => Look { ink: 0xa9d66b, ground: 0x476b30, glyphs: [`""`, `",`, `,"`, `"'`] }
  :birch => Look { ink: 0x5a4636, ground: 0xe4ebf0, glyphs: ["Y ", " Y", "Y ", " Y"] }
  :sand  => Look { ink: 0x6b6b70, ground: 0x2e2d31, glyphs: ["::", ":.", ".:", "::"] }
  :earth => Look { ink: 0x8d7358, ground: 0x54402f, glyphs: [".:", ":.", "..", ",."] }
}

// A reading that's older than this is drawn faded.
const fresh_turns = 6 * clock.turns_per_hour

const wisps: [Str; 4] = [") ", "()", " (", ")("]

// `beat` counts real time, and only moves the steam, the waves and the weather.
pub fn draw(edit frame: Frame, game: Game, layer: Layer, beat: Int) {
  for column in 0..grid.columns {
    style = ruler_style(column == grid.column_of(game.place))
    frame.put(margin + 2 * column, 0, grid.column_name(column), style)
  }

  for row in 0..grid.rows {
    frame.put(0, 1 + row, "{row + 1}".pad_start(2), ruler_style(row == grid.row_of(game.place)))
  }

  for place in 0..grid.size {
    tile = tile_at(game, place, layer, beat)
    style = Style { color: tile.ink.color(), background: tile.ground.color(), bold: tile.is_bold }
    frame.put(margin + 2 * grid.column_of(place), 1 + grid.row_of(place), tile.glyph, style)
  }
}

fn ruler_style(is_hers: Bool) -> Style {
  if is_hers { paint.heading } else { paint.faint }
}

fn tile_at(game: Game, place: Place, layer: Layer, beat: Int) -> Tile {
  // Until the feast, only water or her own feet can hide an open pit.
  spec is_dry = not game.shore.land.is_lake(place) and game.shore.above_water(place) > 0
  claim if layer != :heat and game.shore.pits.has(place) and is_dry and place != game.place {
    result.glyph == if game.stones.has(place) { "▲/" } else { `\/` }
  }

  if layer == :heat and not game.shore.land.is_lake(place) {
    return heat_tile(place, game.shore.heats[place])
  }

  if place == game.place { return token("@ ", ink: 0xffffff, ground: 0xc2272d) }
  if place == game.shore.land.hut { return token(`/\`, ink: 0xffd98a, ground: 0x2f4a26) }

  surface = game.shore.surface(place)
  has_stone = game.stones.has(place) and game.shore.above_water(place) > 0

  // Nothing is drawn over an open pit, since one that she forgets can spoil the loaf beside it.
  if surface == :pit {
    return if has_stone {
      stone_tile("▲/")
    } else {
      dimmed(bare_tile(:pit, place, beat), game.now())
    }
  }

  if has_stone { return stone_tile("▲ ") }
  if layer == :readings and game.notebook.last_reading_at(place) is some((turn, found)) {
    return reading_tile(place, found, is_fresh: game.now() - turn <= fresh_turns)
  }

  dimmed(scenery(game, surface, place, beat), game.now())
}

fn stone_tile(glyph: Str) -> Tile { token(glyph, ink: 0xffffff, ground: 0x6b4fa0) }

fn token(glyph: Str, ink: Int, ground: Int) -> Tile {
  Tile { glyph, ink: rgb(ink), ground: rgb(ground), is_bold: true }
}

// Every other column is shaded, or two readings side by side would look like one number.
fn reading_tile(place: Place, found: Heat, is_fresh: Bool) -> Tile {
  degrees = found / heat.degree
  glyph = if degrees >= 100 { "++" } else { "{degrees}".pad_start(2) }
  (color, dark) = (paint.of_heat(degrees), rgb(0x15151a))
  (ink, ground) = if is_fresh { (dark, color) } else { (color, dark) }
  Tile { glyph, ink, ground: ground.toward(ink, 20 * (grid.column_of(place) % 2)) }
}

fn heat_tile(place: Place, ground: Heat) -> Tile {
  if ground >= 60 * heat.degree { return reading_tile(place, ground, is_fresh: true) }
  glow = rgb(0x1b1f2a).toward(rgb(0xa8642a), max(ground, 0) * 100 / (60 * heat.degree))
  Tile { glyph: "  ", ink: glow, ground: glow }
}

// The ground, with any steam, rain or snow that's in the air over it.
fn scenery(game: Game, surface: Surface, place: Place, beat: Int) -> Tile {
  ground = ground_color(surface, place)
  if game.shore.is_steaming(place) {
    glyph = wisps[(grain(place) + beat) % 4]
    return Tile { glyph, ink: rgb(0xffffff), ground: ground.toward(rgb(0xd8c8b8), 25) }
  }

  // What's falling drifts down the screen, a row to a beat.
  sky = game.shore.weather.at(game.now()).sky
  gust = grain((place - beat * grid.columns).floor_mod(grid.size)) % 100
  if gust < 2 * sky.rainfall + 2 * sky.rainfall.sign() {
    return Tile { glyph: "/ ", ink: rgb(0x74a8e0), ground }
  }

  if gust < sky.snowfall / 2 { return Tile { glyph: "* ", ink: rgb(0xffffff), ground } }

  bare_tile(surface, place, beat)
}

fn bare_tile(surface: Surface, place: Place, beat: Int) -> Tile {
  (look, ground) = (look_of(surface), ground_color(surface, place))
  ripple = if surface is :lake | :flood { beat / 2 } else { 0 }
  Tile { glyph: look.glyphs[(grain(place) + ripple) % 4], ink: rgb(look.ink), ground }
}

fn ground_color(surface: Surface, place: Place) -> Rgb {
  rgb(look_of(surface).ground).toward(rgb(0x60707c), 2 * (grain(place) % 5))
}

// A fixed number for each place that looks random.
fn grain(place: Place) -> Int { ((place + 7) * (place + 131) * 2_654_435_761 / 4096) % 1000 }

// Returns the tile as it looks in the light of this hour.
fn dimmed(take tile: Tile, now: Turn) -> Tile {
  (night, darkness) = (rgb(0x0b1230), darkness_at(clock.hour_of(now)))
  Tile {
    ..tile,
    ink: tile.ink.toward(night, darkness),
    ground: tile.ground.toward(night, darkness),
  }
}

// In percent.
table darkness_at(hour: Int) -> Int {
  9..=17  => 0
  8 or 18 => 8
  7 or 19 => 20
  20      => 35
  else    => 60
}
