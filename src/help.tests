import ./clock
import ./game { Action, Game, play }
import ./grid
import ./heat { Causes, Heat, Pull, degree }
import ./loaf { Loaf }

fn text_of(page: Page) -> Text {
  var session = ui.Session.new((80, 24))
  session.render((edit provider) => with ui.View = edit provider { show(page) }).text()
}

// Returns the degrees that the help says a pit can take from its neighbors, if it gives any.
fn promised_drop() -> Int? {
  rest = try text_of(:first).cut_text("cools its neighbors by up to ").1
  rest.cut_text("°").0.to_int()
}

test "the help warns of all that a pit takes from a slow oven" {
  var whole = Game.new(1).shore
  var dug = copy whole
  oven = grid.at(16, 10) else panic("Q11 is off the shore")
  dug.open_pit(oven - 1)
  for _ in 0..12 * clock.turns_per_hour {
    whole.pass_turn()
    dug.pass_turn()
  }

  expect (whole.heats[oven] / 1000, dug.heats[oven] / 1000) == (80, 62)
  expect promised_drop() is some(degrees) and degrees >= 80 - 62
}

test "on any shore and all week, a pit takes no more from a neighbor than the help says" (
  seed: u32,
) {
  set_time_limit(120s)
  most = promised_drop() else panic("the help gives no figure")
  var whole = Game.new(seed).shore
  var dug = copy whole

  // Every other place then has exactly one pit beside it.
  is_pit = List.filled_by(
    grid.size,
    place => grid.column_of(place) % 3 == 1 and grid.row_of(place) % 3 == 1,
  )
  for place in 0..grid.size {
    if is_pit[place] { dug.open_pit(place) }
  }

  var worst = 0
  while whole.now < clock.last_turn {
    whole.pass_turn()
    dug.pass_turn()
    for place in 0..grid.size {
      if not is_pit[place] { worst = max(worst, whole.heats[place] - dug.heats[place]) }
    }
  }

  // Nor is the warning much too strong.
  expect (most - 10) * 1000 < worst <= most * 1000
}

// One cell of the table of hours.
type Recipe { crumb: Crumb, degrees: Int, shortest: Int, longest: Int }

fn number_in(text: Str) -> Int {
  text.trim_suffix("°").to_int() else panic("it isn't a number")
}

fn cells_after(title: Str) -> List<Text> {
  text = text_of(:first)
  row = text.lines().first_where(line => line.starts_with(title)) else panic("there's no such row")
  row.trim_prefix(title).words().map(cell => "{cell}")
}

test "the table gives the hours for each reading, and says that they allow for the digging" {
  expect cells_after("Hours at") == ["75°", "85°", "95°", "105°"]
  expect cells_after("golden") == ["21-26", "13-15", "9-11", "7-8"]
  expect cells_after("brown") == ["32-39", "19-23", "14-17", "11-13"]
  expect cells_after("dark") == ["45-59", "27-35", "20-25", "15-19"]
  expect text_of(:first).contains("These hours are for steady ground, and for a pot buried once.")
  expect text_of(:first)
    .contains("They allow for the digging, in a fresh hole or one just emptied.")
}

fn recipe_on_the_page(crumb: Crumb, column: Int) -> Recipe {
  hours = cells_after(crumb.name)[column].split('-').map(text => number_in(text))
  degrees = number_in(cells_after("Hours at")[column])
  Recipe { crumb, degrees, shortest: hours[0], longest: hours[1] }
}

// `pause` is the turns from taking out the old pot until she starts to dig for the new one.
type Hole = fresh | emptied(pause: Int)

// She may bury again at once, or after another probe, or after an hour's walk for more dough.
const holes: List<Hole> = [:fresh, :emptied(0), :emptied(2), :emptied(12)]

fn heat_after(turns: Int, causes: Causes, start: Heat) -> Heat {
  var now = start
  for _ in 0..turns { now = heat.after_turn(now, causes) }
  now
}

// Returns what a pot feels in these hours, if she starts to dig at `reading`. Emptying the hole
// opens it for 10 minutes. It's open for 15 before the pot is covered, and again for the last 10.
fn felt_in(ground: Causes, reading: Heat, hole: Hole, hours: Int) -> List<Heat> {
  (open, turns) = (Causes { ..ground, digging: 300 }, hours * clock.turns_per_hour)
  var now = reading, felt = List<Heat>()
  if hole is :emptied(pause) { now = heat_after(pause, ground, heat_after(2, open, now)) }
  now = heat_after(3, open, now)
  for turn in 0..turns {
    now = heat.after_turn(now, if turn < turns - 2 { ground } else { open })
    felt.push(now)
  }

  felt
}

test "felt_in agrees with the game however she digs, while the air is steady from 11:00 to 17:00" {
  (hole, spadework) = each<(Hole, List<Action>)>(
    (:fresh, [:bury]),
    (:fresh, [:dig, :bury]),
    (:emptied(0), [:dig, :keep, :bury]),
    (:emptied(0), [:lift, :cut, :keep, :bury]),
    (:emptied(0), [:dig, :keep, :dig, :bury]),
    (:emptied(2), [:dig, :keep, :probe, :bury]),
  )
  var game = Game.new(1)
  for _ in 0..2 { _ = game.act(:walk(:east)) }
  for _ in 0..6 { _ = game.act(:walk(:north)) }
  if hole is :emptied(_) { _ = game.act(:bury) }
  for _ in 0..3 { _ = game.act(:wait) }
  patch = game.shore.land.at(game.place)
  ground = Causes { spring_water: patch.spring.water, spring: patch.flow, air: -4 * degree }
  expected = felt_in(ground, game.shore.heats[game.place], hole, hours: 5)

  play(edit game, spadework)
  for _ in 0..29 { _ = game.act(:probe) }  // With the digging, that's five hours.
  _ = game.act(:dig)
  expect game.on_board is some(pot) and pot.temperatures() == expected
}

// Adds the spring that holds this ground at `reading`, if any flow is strong enough. Since a flow
// is a whole number, the water is made a little cooler to suit it.
fn held_at(reading: Heat, ground: Causes) -> Causes? {
  loss = 10_000 * (reading - heat.after_turn(reading, ground))
  spring = try Pull.of(loss.ceil_div(ground.spring_water - reading))
  Causes { ..ground, spring, spring_water: reading + loss.ceil_div(spring) }
}

// These span the springs' water and the weather's air, from dry ground to a downpour by the lake.
fn steady_grounds(reading: Heat) -> List<Causes> {
  var grounds = List<Causes>()
  for water in 106..=135 {
    for air in -8..=7 by 3 {
      for (rain, lake) in [(0, 0), (44, 0), (110, 119)] {
        unheated = Causes { spring_water: water * degree, air: air * degree, rain, lake }
        if held_at(reading, unheated) is some(ground) { grounds.push(ground) }
      }
    }
  }

  grounds
}

test "on any steady ground, every whole hour in the table gives the crumb that its row names" {
  set_time_limit(120s)
  recipe = recipe_on_the_page(each(Crumb.golden, :brown, :dark), each(0..4))

  // The thermometer shows all three of these as the column's heading.
  reading: Heat = recipe.degrees * degree + each(-50, 0, 49)
  hole = each(holes)
  grounds = steady_grounds(reading)
  expect grounds.size > 400 and recipe.shortest <= recipe.longest
  for ground in grounds {
    expect heat.after_turn(reading, ground) == reading
    for hours in recipe.shortest..=recipe.longest {
      expect Loaf.of(felt_in(ground, reading, hole, hours)).crumb == recipe.crumb
    }
  }
}

test "from a reading of 105°, a crust can take the hours that the help says, and never more" {
  reading: Heat = 105 * degree + each(-50, 0, 49)
  hole = each(holes)
  (hours, advice) = match hole {
    :fresh => (8, "a crust can take 8 hours from a reading of 105°")
    :emptied(_) => (9, "or 9 in a hole that you've just emptied")
  }

  expect text_of(:second).contains(advice)
  grounds = steady_grounds(reading)
  expect grounds.any(ground => Loaf.of(felt_in(ground, reading, hole, hours - 1)).crust == :soft)
  expect grounds.all(ground => Loaf.of(felt_in(ground, reading, hole, hours)).crust == :crusty)
}

// Returns the hours for which the table's page says that cooled ground goes on warming.
fn promised_recovery() -> Int? {
  rest = try text_of(:first).cut_text("For about ").1
  rest.cut_text(" hours after rain or digging").0.to_int()
}

test "after rain or digging, an oven goes on warming for about as long as the help says" {
  hours = promised_recovery() else panic("the help gives no figure")
  wait = hours * clock.turns_per_hour
  settled: Heat = each(75, 85, 95, 105) * degree

  // These are a shower, a long downpour, digging up a pot, and a pit that's left open overnight.
  (rain, digging, turns) = each((44, 0, 48), (110, 0, 168), (0, 300, 2), (0, 300, 120))
  var is_any_slow = false
  for ground in steady_grounds(settled).filter(ground => ground.rain == 0) {
    cooled = heat_after(turns, Causes { ..ground, rain, digging }, settled)
    lost = settled - cooled
    expect 0 <= settled - heat_after(wait, ground, cooled) < lost / 5
    if settled - heat_after(wait / 2, ground, cooled) > lost / 3 { is_any_slow = true }
  }

  // Nor is the warning much too strong for the coolest ovens, which are the slowest to recover.
  if settled == 75 * degree { expect is_any_slow }
}
