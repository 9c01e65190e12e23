// What she keeps in mind as she walks, beside the map.
import extra/term_ui as ui
import extra/tui { Run, Style }
import ./clock { last_turn, turns_per_hour }
import ./game { Game }
import ./grid
import ./paint
import ./weather { Hour, Sky }

const forecast_hours = 24

table mark_of(sky: Sky) -> Run {
  :frost    => Run { text: "·", style: paint.faint }
  :overcast => Run { text: "-", style: paint.faint }
  :snow     => Run { text: "*" }
  :rain     => Run { text: "/", style: Style { color: :cyan } }
  :downpour => Run { text: "#", style: Style { color: :cyan, bold: true } }
}

pub fn show(game: Game) {
  ui.column(width: :fill, () => {
    forecast(game)
    ui.label("")
    pots(game)
  })
}

// The forecast is always right. It has a mark for each hour, beginning with this one.
fn forecast(game: Game) {
  var hours = List<Hour>()
  for turn in game.now()..min(
    game.now() + forecast_hours * turns_per_hour,
    last_turn + 1,
  ) by turns_per_hour {
    hours.push(game.shore.weather.at(turn))
  }

  ui.label("NEXT {forecast_hours} HOURS", style: paint.heading)
  ui.styled_text(hours.map(hour => mark_of(hour.sky)), wraps: false)
  ui.label(outlook(hours))
}

fn outlook(hours: [Hour]) -> Text {
  wet = hours.count(hour => hour.sky.rainfall > 0)
  crest = hours.map(hour => hour.lake).max() else panic("the forecast is empty")
  rise = (crest - hours[0].lake).ceil_div(10)
  rain = if wet == 0 { "Dry" } else { "Rain {wet} h" }
  "{rain}, lake +{rise} cm"
}

// Only a pot that she has marked is listed. For the others she has to read her notebook.
fn pots(game: Game) {
  ui.styled_text([
    Run { text: "POTS ", style: paint.heading },
    Run { text: "{game.full_pots} full, {game.empty_pots} empty" },
  ])

  var unmarked = 0
  for pot in game.shore.pots {
    if game.stones.has(pot.place) {
      ui.label("▲ {grid.name(pot.place).pad_end(3)} down {clock.span(game.now() - pot.buried_at)}")
    } else {
      unmarked += 1
    }
  }

  if unmarked > 0 {
    ui.label("{unmarked} unmarked: see notes", style: paint.faint)
  }
}
