// What the screen shows, and what each key does.
import extra/term_ui as ui
import extra/tui { Key, Run, Style }
import ./app { App, Question }
import ./board
import ./clock
import ./feast
import ./game { Action, Game }
import ./grid
import ./heat
import ./help
import ./map
import ./paint
import ./pot { Pot }
import ./shore { Surface }
import ./sidebar

const columns = 80
const rows = 24
const beat = 450ms

const action_keys: List<(Key, Action)> = [
  (:up, :walk(:north)),
  (:down, :walk(:south)),
  (:left, :walk(:west)),
  (:right, :walk(:east)),
  (:char('k'), :walk(:north)),
  (:char('j'), :walk(:south)),
  (:char('h'), :walk(:west)),
  (:char('l'), :walk(:east)),
  (:char('p'), :probe),
  (:char('b'), :bury),
  (:char('d'), :dig),
  (:char('u'), :lift),
  (:char('c'), :cut),
  (:char('s'), :mark),
  (:char('w'), :wait),
]

const key_hints: List<(Text, Text)> = [
  ("p", "probe"),
  ("b", "bury"),
  ("d", "dig"),
  ("u", "lift"),
  ("c", "cut"),
  ("s", "stone"),
  ("w", "wait"),
  ("z", "sleep"),
  ("n", "notes"),
  ("?", "help"),
  ("q", "quit"),
]

// This runs again after every key or timer, so change the state only inside a handler.
pub fn show(edit app: App) {
  ui.with_size((width, height) => {
    if width < columns or height < rows {
      ui.text("The shore needs {columns} columns and {rows} rows. Enlarge the window, or press q.")
      if ui.is_pressed(:char('q')) { app.question = :quit }
    } else {
      padding = ((width - columns) / 2, (height - rows) / 2)
      ui.column(height: :fill, padding: padding, () => match app.page {
        :shore if app.game.is_over() => feast_page(edit app)
        :shore if app.game.on_board is some(pot) => board_page(edit app, pot)
        :shore => shore_page(edit app)
        :help(page) => help_page(edit app, page)
        :notebook | :writing => notebook_page(edit app)
      })
    }
  })

  if app.question is some(question) { ask(edit app, question) }
}

fn ask(edit app: App, question: Question) {
  title = match question {
    :quit => "Leave the shore? The week isn't saved."
    :sleep_early => "Go home for the rest of the day?"
  }

  ui.dialog("question", title, () => {
    if ui.is_pressed(:char('y'), help: "yes") {
      app.question = none
      match question {
        :quit => ui.quit()
        :sleep_early => app.act(:sleep)
      }
    }

    if ui.is_pressed(:char('n'), help: "no") or ui.is_pressed(:escape) { app.question = none }
    ui.key_help()
  })
}

fn help_page(edit app: App, page: help.Page) {
  help.show(page)
  if ui.is_pressed(:right) or ui.is_pressed(:char('l')) { app.page = :help(:second) }
  if ui.is_pressed(:left) or ui.is_pressed(:char('h')) { app.page = :help(:first) }
  if ui.is_pressed(:char(' ')) or ui.is_pressed(:enter) or is_closed_by('?') { app.page = :shore }
}

fn shore_page(edit app: App) {
  // The timer's only job is to make the view run again.
  _ = ui.every("beat", beat)
  beats = ui.elapsed().ms() / beat.ms()

  ui.label(" {headline(app.game)}", style: Style { bold: true })
  ui.row(height: :fixed(map.height), gap: 1, () => {
    ui.canvas(width: :fixed(map.width), height: :fixed(map.height), (edit frame) => {
      map.draw(edit frame, app.game, if app.shows_readings { :readings } else { :scenery }, beats)
    })

    sidebar.show(app.game)
  })

  ui.label(underfoot(app.game), style: Style { color: :cyan })
  ui.column(height: :fill, () => {
    ui.text(app.message, style: if app.is_refusal { paint.warning } else { Style {} })
  })

  // There's only room for one space between these, so each key is brighter than its word.
  hints = key_hints.flat_map(((key, word)) => [
    Run { text: key },
    Run { text: " {word} ", style: paint.faint },
  ])
  ui.styled_text(hints, wraps: false)

  for (key, action) in action_keys {
    if ui.is_pressed(key) { app.act(action) }
  }

  if ui.is_pressed(:char('n')) { app.page = :notebook }
  if ui.is_pressed(:char('t')) { app.shows_readings = not app.shows_readings }
  if ui.is_pressed(:char('z')) { app.go_to_bed() }
  if ui.is_pressed(:char('?')) { app.page = :help(:first) }
  if ui.is_pressed(:char('q')) { app.question = :quit }
}

fn board_page(edit app: App, pot: Pot) {
  offers = board.offers_for(pot.loaf(), app.game)
  board.show(pot, app.message, offers)
  for offer in offers {
    if ui.is_pressed(:char(offer.key)) { app.act(:give(offer.index)) }
  }

  if ui.is_pressed(:char('x')) { app.act(:keep) }
  if ui.is_pressed(:char('q')) { app.question = :quit }
}

fn feast_page(edit app: App) {
  feast.show(app.game, app.seed)
  ui.spacer()
  ui.label("n notebook  q quit", style: paint.faint)
  if ui.is_pressed(:char('n')) { app.page = :notebook }
  if ui.is_pressed(:char('q')) { ui.quit() }
}

fn notebook_page(edit app: App) {
  lines = app.game.notebook.lines()
  ui.label("NOTEBOOK   {clock.stamp(app.game.now())}", style: paint.heading)
  if lines.is_empty() { ui.label("Its pages are still blank.", style: paint.faint) }
  ui.scroll_list("lines", lines.size, follows_end: true, index => {
    line = lines[index]
    ui.text(line.text(), style: Style { bold: line.first.note is not :reading(_) })
  })

  if app.page == :writing {
    ui.focus("remark")
    hint = "Write a line about {grid.name(app.game.place)}. Enter keeps it, and Esc doesn't."
    if ui.text_input("remark", edit app.draft, placeholder: hint) { app.finish_writing() }
    if ui.is_pressed(:escape) { (app.page, app.draft) = (:notebook, "") }
  } else {
    can_write = not app.game.is_over()
    ui.label(
      if can_write { "↑↓ scroll  w write a line  n close" } else { "↑↓ scroll  n close" },
      style: paint.faint,
    )
    if can_write and ui.is_pressed(:char('w')) { app.page = :writing }
    if is_closed_by('n') { app.page = :shore }
  }
}

fn is_closed_by(key: Char) -> Bool {
  ui.is_pressed(:char(key)) or ui.is_pressed(:escape) or ui.is_pressed(:char('q'))
}

fn headline(game: Game) -> Text {
  hour = game.shore.weather.at(game.now())
  "{clock.stamp(game.now())}   {hour.sky.title}, {hour.air}°   ★ {game.orders.stars()}"
}

fn underfoot(game: Game) -> Text {
  // It gives her latest reading here, with the time that it was taken.
  claim if game.notebook.latest_reading(game.place) is some((turn, found)) {
    result.ends_with(" {heat.text(found)} on {clock.stamp(turn)}.")
  }

  (shore, place) = (game.shore, game.place)
  what = if place == shore.land.hut { "your hut" } else { surface_name(shore.surface(place)) }
  steam = if shore.is_steaming(place) { ", steaming" } else { "" }
  stone = if game.stones.has(place) { ", marked" } else { "" }
  above = shore.above_water(place)
  level = if above > 0 { "{above / 10} cm above the lake" } else { "{-above / 10} cm deep" }
  reading = if game.notebook.last_reading_at(place) is some((turn, found)) {
    " {heat.text(found)} on {clock.stamp(turn)}."
  } else {
    ""
  }

  "{grid.name(place)}: {what}{steam}{stone}, {level}.{reading}"
}

table surface_name(surface: Surface) -> Str {
  :lake  => "the lake"
  :flood => "floodwater"
  :pit   => "a pit"
  :snow  => "deep snow"
  :slush => "wet snow"
  :moss  => "green moss"
  :birch => "dwarf birch"
  :sand  => "black sand"
  :earth => "bare earth"
}
