// What she keeps in mind as she walks, beside the map.
import extra/term_ui as ui
import extra/tui { Run, Style }
import ./clock { last_turn, turns_per_hour }
import ./game { Game }
import ./grid
import ./orders
import ./paint
import ./weather { Hour, Sky }

const forecast_hours = 24

table mark_of(sky: Sky) -> Run {
  :frost    => Run { text: "·", style: paint.faint }
  :overcast => Run { text: "-", style: paint.faint }
  :snow     => Run { text: "*" }
  :rain     => Run { text: "/", style: Style { color: :cyan } }
  :downpour => Run { text: "#", style: Style { color: :cyan, bold: true } }
}

pub fn show(game: Game) {
  ui.column(width: :fill, () => {
    open_orders(game)
    ui.label("")
    forecast(game)
    ui.label("")
    pots(game)
  })
}

fn open_orders(game: Game) {
  ui.label("ORDERS, due at {orders.due_hour}:00", style: paint.heading)
  open = game.orders.open(game.now())
  if open.is_empty() { ui.label("Nobody is waiting.", style: paint.faint) }
  for index in open {
    order = game.orders.all[index]
    is_due_today = clock.day_of(order.due) == clock.day_of(game.now())
    ui.label(order.label_with_day(), style: if is_due_today { paint.warning } else { Style {} })
  }
}

// The forecast is always right. It has a mark for each hour, beginning with this one.
fn forecast(game: Game) {
  var hours = List<Hour>()
  for turn in game.now()..min(
    game.now() + forecast_hours * turns_per_hour,
    last_turn + 1,
  ) by turns_per_hour {
    hours.push(game.shore.weather.at(turn))
  }

  ui.label("NEXT {forecast_hours} HOURS", style: paint.heading)
  ui.styled_text(hours.map(hour => mark_of(hour.sky)), wraps: false)
  ui.label(outlook(hours))
}

fn outlook(hours: [Hour]) -> Text {
  wet = hours.count(hour => hour.sky.rainfall > 0)
  crest = hours.map(hour => hour.lake).max() else panic("the forecast is empty")
  rise = (crest - hours[0].lake).ceil_div(10)
  rain = if wet == 0 { "No rain" } else { "Rain {wet} h" }
  "{rain}, lake +{rise} cm"
}

// Only a pot that she has marked is listed. For the others she has to read her notebook.
fn pots(game: Game) {
  ui.styled_text([
    Run { text: "POTS ", style: paint.heading },
    Run { text: "{game.full_pots} full, {game.empty_pots} empty" },
  ])

  if game.uncut is some(pot) {
    out = clock.span(pot.turns_out(game.now()))
    ui.label(if pot.has_set(game.now()) { "uncut, set" } else { "uncut, out {out}" })
  }

  var unmarked = 0
  for pot in game.shore.pots {
    if game.stones.has(pot.latest.place) {
      ui.label("▲ {grid.name(pot.latest.place).pad_end(3)} down {clock.span(pot.turns_buried())}")
    } else {
      unmarked += 1
    }
  }

  if unmarked > 0 {
    ui.label("{unmarked} unmarked: see notes", style: paint.faint)
  }
}
