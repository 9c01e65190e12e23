// The cutting board: a picture of the cut loaf, a chart of the heat that made it, and her choices.
import extra/term_ui as ui
import extra/tui { Frame, Style }
import ./clock
import ./game { Game }
import ./grid
import ./heat { Heat, degree }
import ./loaf { Crumb, Loaf }
import ./orders { Order, Stars }
import ./paint { rgb }
import ./pot { Pot }

const loaf_columns = 26
const chart_columns = 44
const chart_rows = 8
const degrees_per_row = 15

const bars: [Str; 9] = [" ", "▁", "▂", "▃", "▄", "▅", "▆", "▇", "█"]

// `rows` is how high it has risen.
type Look { color: Int, rows: Int, words: Str }

table look_of(crumb: Crumb) -> Look {
  :raw    => Look { color: 0xcfc6ae, rows: 4, words: "It's still dough, and it follows the knife out." }
  :gummy  => Look { color: 0xcdb584, rows: 5, words: "The edge has set, but the middle is gray paste." }
  :golden => Look { color: 0xd9a24e, rows: 8, words: "A golden, springy crumb that smells of grain." }
  :brown  => Look { color: 0x9c5f2c, rows: 8, words: "A moist brown crumb that asks for cold butter." }
  :dark   => Look { color: 0x62371d, rows: 8, words: "Dark as a peat bank, dense, and tasting of treacle." }
  :brick  => Look { color: 0x443a35, rows: 6, words: "It has baked to a brick. The knife skids off." }
}

// An order that the loaf could fill. `index` is its position among all of the week's orders.
pub data Offer { key: Char, index: Size, order: Order, stars: Stars }

pub fn offers_for(loaf: Loaf, game: Game) -> List<Offer> {
  var offers = List<Offer>()
  for position, index in game.orders.open(game.now()) {
    order = game.orders.all[index]
    if order.wish.stars_for(loaf) is some(stars) {
      offers.push(Offer { key: Char(u8(Int('1') + position)), index, order, stars })
    }
  }

  offers
}

pub fn show(pot: Pot, message: Str, offers: [Offer]) {
  loaf = pot.loaf()
  show_loaf(pot, loaf)
  ui.text(message, style: paint.warning)
  ui.spacer()
  for offer in offers {
    stars = orders.stars_text(offer.stars)
    ui.label(" {offer.key}  give it to {offer.order.label_with_day()}  {stars}")
  }

  ui.label(if loaf.is_edible() { " x  eat it yourself" } else { " x  leave it for the ravens" })
}

fn show_loaf(pot: Pot, loaf: Loaf) {
  ui.label("THE LOAF FROM {grid.name(pot.latest.place)}: {loaf.summary()}", style: paint.heading)
  ui.label("")
  ui.row(height: :fixed(chart_rows + 1), gap: 2, padding: (1, 0), () => {
    ui.canvas(width: :fixed(loaf_columns), (edit frame) => draw_loaf(edit frame, loaf))
    ui.canvas((edit frame) => draw_chart(edit frame, pot))
  })

  ui.label("")
  ui.text("{figures(pot)}\n{baking_scale(loaf)}", style: Style { color: :cyan })
  ui.text(tasting_notes(loaf))
}

// A pot takes time to dig up, so it has some temperatures.
fn figures(pot: Pot) -> Text {
  low = pot.temperatures().min() else panic("the pot has no temperatures")
  high = pot.temperatures().max() else panic("the pot has no temperatures")
  time = clock.span(pot.turns_buried())
  burials = if pot.earlier.is_empty() { "" } else { " in {pot.earlier.size + 1} burials" }
  "{time} in the ground{burials}, between {heat.text(low)} and {heat.text(high)}."
}

fn baking_scale(loaf: Loaf) -> Text {
  marks = [Crumb.golden, :brown, :dark, :brick].map(crumb => "{crumb.name} {crumb.from}")
  "Baking: {loaf.baking} degree-hours over 60° ({marks.join(", ")})."
}

fn tasting_notes(loaf: Loaf) -> Text {
  var notes: Text = look_of(loaf.crumb).words
  if loaf.crust == :burnt {
    notes.add(" The crust is charcoal, and the smoke has gone right through.")
  }

  if loaf.crust == :crusty and loaf.is_edible() { notes.add(" The crust crackles.") }
  if loaf.is_called_sweet() { notes.add(" Slow heat has made it sweet as malt.") }
  if loaf.is_called_soggy() { notes.add(" It went cold, and its foot is soggy.") }
  notes
}

fn draw_loaf(edit frame: Frame, loaf: Loaf) {
  look = look_of(loaf.crumb)
  crumb = rgb(look.color)
  (char, glyph) = match loaf.crust {
    :soft => (25, "▒")
    :crusty => (55, "█")
    :burnt => (92, "▓")
  }

  crust = Style { color: crumb.toward(rgb(0x241008), char).color(), background: crumb.color() }
  top = chart_rows - look.rows
  frame.put(4, top, "▄".repeat(loaf_columns - 8), Style { color: crust.color })
  for row in top + 1..chart_rows {
    inset = if row == top + 1 { 2 } else { 1 }
    frame.put(inset, row, glyph.repeat(loaf_columns - 2 * inset), crust)
    if row > top + 1 {
      for column in 3..loaf_columns - 3 { draw_crumb(edit frame, loaf, column, row) }
    }
  }

  frame.put(0, chart_rows, "▀".repeat(loaf_columns), Style { color: rgb(0xb08d57).color() })
}

fn draw_crumb(edit frame: Frame, loaf: Loaf, column: Int, row: Int) {
  crumb = rgb(look_of(loaf.crumb).color)
  is_paste = loaf.crumb == :raw or (loaf.crumb == :gummy and (column - loaf_columns / 2).abs() < 6)
  is_wet = is_paste or (loaf.is_soggy and row >= chart_rows - 2)
  ground = if is_wet { crumb.toward(rgb(0x8e9496), 45) } else { crumb }
  glyph = match (column * column * 7 + row * row * 13 + column * row) % 11 {
    0..=2 if is_wet => "~"
    _ if is_wet => " "
    0 if loaf.crumb == :brick => "/"
    0 => "o"
    1 | 4 => "·"
    else => " "
  }

  ink = ground.toward(rgb(0x000000), 40)
  frame.put(column, row, glyph, Style { color: ink.color(), background: ground.color() })
}

fn draw_chart(edit frame: Frame, pot: Pot) {
  left = 5
  for row in 0..chart_rows by 2 {
    frame.put(0, row, "{(chart_rows - row) * degrees_per_row}°".pad_start(left - 1), paint.faint)
  }

  temperatures = pot.temperatures()
  for column in 0..chart_columns {
    degrees = column_mean(temperatures, column) / degree
    eighths = degrees * 8 / degrees_per_row
    for level in 0..chart_rows {
      bar = bars[(eighths - 8 * level).clamp(0, 8)]
      frame.put(left + column, chart_rows - 1 - level, bar, Style {
        color: paint.of_heat(degrees).color(),
      })
    }
  }

  ended = clock.stamp(pot.latest.until())
  frame.put(left, chart_rows, clock.stamp(pot.first_buried_at()), paint.faint)
  frame.put(left + chart_columns - ended.size, chart_rows, ended, paint.faint)
}

// A short bake is stretched across the chart, and a long one is averaged.
fn column_mean(temperatures: [Heat], column: Int) -> Int {
  from = column * temperatures.size / chart_columns
  to = max((column + 1) * temperatures.size / chart_columns, from + 1)
  temperatures[from..to].sum() / (to - from)
}

expect column_mean([10, 20], 0) == 10 and column_mean([10, 20], chart_columns - 1) == 20
expect column_mean(List.filled_by(2 * chart_columns, turn => Heat(100 * turn)), 3) == 650
