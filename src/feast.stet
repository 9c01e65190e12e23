// The end of the week: how the orders went, beside the heat that was under the snow.
import extra/term_ui as ui
import extra/tui { Style }
import ./game { Game }
import ./map
import ./orders { most_stars }
import ./paint

pub fn show(game: Game, seed: u32) {
  (stars, possible) = (game.orders.stars(), most_stars * game.orders.all.size)
  ui.label(" THE FEAST   {stars} of {possible} stars", style: paint.heading)
  ui.row(height: :fixed(map.height), gap: 1, () => {
    ui.canvas(width: :fixed(map.width), (edit frame) => map.draw(edit frame, game, :heat, beat: 0))
    ui.column(width: :fill, () => {
      ui.label("")
      for order in game.orders.all {
        style = if order.stars is none { paint.faint } else { Style {} }
        ui.label("{order.label()} {orders.stars_text(order.stars else 0)}", style: style)
      }
    })
  })

  ui.label(
    "This is the heat under the shore now. To bake here again, use --seed {seed}.",
    style: Style { color: :cyan },
  )
  ui.text(verdict(stars), style: Style { bold: true })
}

table verdict(stars: Int) -> Str {
  0       => "There's dried fish at the feast, and nothing to put the butter on."
  1..=11  => "There's bread at the feast, if people cut it thin."
  12..=19 => "The plates come back empty, and someone asks if you'll bake next year."
  20..=26 => "Two neighbors quarrel over the last heel of your bread."
  else    => "They say you can hear the springs through your boots. The shore is yours."
}
