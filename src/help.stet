// Grandmother's advice, which opens the game and comes back with `?`.
import extra/term_ui as ui
import extra/tui { Run, Style }
import ./heat
import ./loaf { Crumb }
import ./paint

const margin_columns = 9

const oven_degrees: [Int; 4] = [75, 85, 95, 105]

// Digging cools the ground for hours, and most of all when she empties a hole and at once buries
// another pot in it. That costs a loaf up to about this many degree-hours.
const baking_lost_to_digging = 70

pub type Page = first | second

pub fn show(page: Page) {
  match page {
    :first => show_first_page()
    :second => show_second_page()
  }
}

const first_page_caption = "recipes and keys"

fn show_first_page() {
  ui.label("BREAD IN THE GROUND", style: paint.heading)
  ui.text("""
    Hot channels wind under this shore. Find them, and bury your pots of rye dough.
    A pot must be out of the ground by 18:00 on its due day. The feast is Saturday.
    """)
  topic("Signs", "Melted snow, moss and steam () hint at heat. Gravel can hide it.")
  topic("Springs", "Some pulse, and some die or wake. Probe again at another hour.")
  topic("Water", "Rain / # cools all the ground. The lake rises after it, over the beach.")
  topic("Time", "Minutes: a step 5, a probe 10, burying 15, lifting 10. Dark at 21:00.")
  topic("Spade", "Digging lets heat out. An open pit cools its neighbors by up to 25°.")
  ui.label("")
  table_of_hours()
  topic(
    "Beware",
    """
      Rain during a bake slows it.
      For about 12 hours after rain or digging the ground is still warming,
      so a loaf bakes faster than a reading taken then suggests.
      """,
  )
  ui.text(
    """
      arrows or hjkl  walk     b  bury a pot          w  wait for the next hour
      p  probe the ground      s  set or tip a stone  z  go home and sleep
      n  notebook              d  dig up a pot, or open or fill a pit
      u  lift a pot uncut      c  cut the pot that you're carrying
      t  show or hide readings on the map, where ++ is 100° or more
      """,
    style: Style { color: :cyan },
  )
  footer("→ {second_page_caption}")
}

const second_page_caption = "moving a pot and more recipes"

fn show_second_page() {
  ui.label("MOVING A POT", style: paint.heading)
  ui.label("You can try a loaf without cutting it, and finish it in better ground.")
  topic(
    "u Lift",
    """
      Unearths the pot under your feet uncut, by the same digging as d.
      A straw comes out wet if it's raw, sticky if gummy, or else clean.
      You can carry one uncut pot, and the hut leaves it alone.
      """,
  )
  topic(
    "b Bury",
    """
      Buries your uncut pot again, and never fresh dough while you have one.
      After more than two hours out its loaf has set, and can't be buried.
      Each lift starts the two hours anew. A set loaf keeps all week.
      """,
  )
  topic(
    "c Cut",
    """
      Cuts your uncut pot. It takes no time, anywhere, even after dark.
      An order waits only until 18:00, so cut its loaf by then.
      A pot that you're carrying as the feast begins is cut for you.
      """,
  )
  topic(
    "The loaf",
    """
      Baking, crust, sweetness and sogginess add up over all its burials.
      Time out of the ground counts for nothing, good or bad.
      Each digging lets heat out, so it may need longer than the table says.
      """,
  )
  ui.label("")
  ui.label("MORE RECIPES", style: paint.heading)
  topic("Sweet", "14 hours between 60° and 85°. Nothing bakes below 60°.")
  topic("Crusty", "3 hours at 105°, or less if it's hotter. 20 hours at 110° burn it.")
  topic(
    "Soggy",
    """
      3 hours below 45°. These three go by the pot's own heat.
      With the digging, a crust can take 8 hours from a reading of 105°,
      or 9 in a hole that you've just emptied.
      """,
  )
  footer("← {first_page_caption}")
}

fn footer(other_page: Str) {
  ui.spacer()
  ui.styled_text([
    Run { text: "Press Space to go out. ? brings the help back.   ", style: paint.faint },
    Run { text: other_page, style: Style { color: :cyan } },
  ])
}

// The title goes in the margin, beside the advice's first line.
fn topic(title: Str, advice: Str) {
  for index, line in advice.lines() {
    margin = (if index == 0 { title } else { "" }).pad_end(margin_columns)
    ui.styled_text([Run { text: margin, style: paint.heading }, Run { text: line }])
  }
}

fn table_of_hours() {
  recipe_row("Hours at", oven_degrees.map(degrees => "{degrees}°"), paint.heading)
  for (crumb, next) in [
    (Crumb.golden, Crumb.brown),
    (Crumb.brown, Crumb.dark),
    (Crumb.dark, Crumb.brick),
  ] {
    recipe_row(
      crumb.name,
      oven_degrees.map(degrees => hours_between(crumb, next, degrees)),
      Style {},
    )
  }

  // This is a footnote to the table, so it has no title.
  topic(
    "",
    """
      These hours are for steady ground, and for a pot buried once.
      They allow for the digging, in a fresh hole or one just emptied.
      """,
  )
}

fn recipe_row(title: Str, cells: [Text], style: Style) {
  ui.label(
    title.pad_end(margin_columns) + cells.map(cell => cell.pad_end(10)).join(""),
    style: style,
  )
}

// Returns the whole hours that give `crumb`, which is followed by `next`, in steady ground that
// read `degrees` before she dug. The longest has no allowance, since some ground recovers quickly.
fn hours_between(crumb: Crumb, next: Crumb, degrees: Int) -> Text {
  rate = degrees - loaf.bakes_above / heat.degree
  "{(crumb.from + baking_lost_to_digging).ceil_div(rate)}-{(next.from - 1) / rate}"
}

expect hours_between(:golden, :brown, 85) == "13-15" and hours_between(:dark, :brick, 95) == "20-25"
