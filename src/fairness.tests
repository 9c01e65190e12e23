// A baker who knows the future looks for a way to give each order its three stars, and then really
// plays it: first each order in a game of its own, and then all ten in one week.
import ./clock { Turn, first_turn, last_turn }
import ./game { Game }
import ./grid { Direction, Place }
import ./heat { Heat, degree }
import ./loaf { Loaf }
import ./orders { Order }

type Plan { place: Place, bury: Turn, dig: Turn }

// Returns the week's temperatures, from `first_turn` on, of each place that's ever an oven.
fn foresee(game: Game) -> List<(Place, List<Heat>)> {
  var shore = copy game.shore, all = List.filled(grid.size, List<Heat>())
  while shore.now < last_turn {
    for place, ground in shore.heats { all[place].push(ground) }
    shore.pass_turn()
  }

  var ovens = List<(Place, List<Heat>)>()
  for place, temperatures in all {
    if temperatures.any(ground => ground >= 75 * degree) and place != shore.land.hut {
      ovens.push((place, temperatures))
    }
  }

  ovens
}

// By any of these hours she can be anywhere on the shore.
const a_few_hours: List<Int> = [10, 13, 15, 17, 20]
const every_hour: List<Int> = List.filled_by(13, index => 8 + index)

// Returns these hours of each day, from the day of the order on.
fn working_hours(order: Order, hours_of_day: [Int]) -> List<Turn> {
  var turns = List<Turn>()
  for day in clock.day_of(order.placed)..=clock.day_of(order.due) {
    for hour in hours_of_day {
      if clock.at(day, min(hour, 18)) < order.due { turns.push(clock.at(day, hour)) }
    }
  }

  turns
}

// She goes along the shore first, since from the hut that keeps her out of the lake.
fn go(edit game: Game, place: Place, turn: Turn) {
  while clock.day_of(game.now()) < clock.day_of(turn) { _ = game.act(:sleep) }
  while game.place != place {
    across = grid.column_of(place) - grid.column_of(game.place)
    along: Direction = if place < game.place { :north } else { :south }
    direction: Direction = if across > 0 { :east } else if across < 0 { :west } else { along }
    _ = game.act(:walk(direction))
  }

  while game.now() < turn { _ = game.act(:wait) }
}

fn earns_three_stars(start: Game, index: Int, plan: Plan) -> Bool {
  var game = copy start
  {
    go(edit game, plan.place, plan.bury)
    _ = game.act(:bury)
    go(edit game, plan.place, plan.dig)
    _ = game.act(:dig)
    game.act(:give(index)) is :gave(_, 3)
  } catch _ {
    false
  }
}

// Returns the plans that would earn three stars if her digging didn't cool the ground.
fn likely_plans(order: Order, ovens: [(Place, List<Heat>)], hours_of_day: [Int]) -> List<Plan> {
  var plans = List<Plan>()
  hours = working_hours(order, hours_of_day)
  for (place, temperatures) in ovens {
    for position, bury in hours {
      for dig in hours[position + 1..] {
        foreseen = Loaf.of(temperatures[bury - first_turn..dig - first_turn])
        if order.wish.stars_for(foreseen) == 3 { plans.push(Plan { place, bury, dig }) }
      }
    }
  }

  plans
}

fn unfair_orders(seed: u32, hours_of_day: [Int] = a_few_hours) -> List<Text> {
  var game = Game.new(seed), unfair = List<Text>()
  ovens = foresee(game)
  for index, order in game.orders.all {
    plans = likely_plans(order, ovens, hours_of_day)
    if not plans.any(plan => earns_three_stars(game, index, plan)) {
      unfair.push("{order.wish.words()} {clock.stamp(order.due)}")
    }
  }

  unfair
}

test "every order can be given three stars" {
  set_time_limit(120s)
  expect unfair_orders(u32(each(0..16))) == []
}

test "even on the wettest shores that have been found" {
  set_time_limit(120s)
  expect unfair_orders(each(90, 116, 1616, 1979)) == []
}

test "on the tightest shores that have been found, she has to pick her hour" {
  set_time_limit(120s)
  expect unfair_orders(each(4606, 8812, 11_646), every_hour) == []
}

// Whether she has time to walk between these plans' jobs, and they don't need the same hole at
// once.
fn fit_together(a: Plan, b: Plan) -> Bool {
  steps = (grid.column_of(a.place) - grid.column_of(b.place)).abs()
    + (grid.row_of(a.place) - grid.row_of(b.place)).abs()
  gaps = [a.bury - b.bury, a.bury - b.dig, a.dig - b.bury, a.dig - b.dig]
  gaps.all(gap => gap.abs() >= steps + 3) and (steps > 0 or a.dig < b.bury or b.dig < a.bury)
}

// Plays one plan for each of the first orders, all in one game. Returns 0 if anything is refused.
fn stars_in_one_week(start: Game, plans: [Plan]) -> Int {
  var game = copy start, visits = List<(Turn, Int)>()
  for index, plan in plans { visits.extend([(plan.bury, index), (plan.dig, index)]) }
  {
    for (turn, index) in visits.sorted() {
      go(edit game, plans[index].place, turn)
      is_burial = turn == plans[index].bury
      _ = game.act(if is_burial { :bury } else { :dig })
      if not is_burial { _ = game.act(:give(index)) }
    }

    game.orders.stars()
  } catch _ {
    0
  }
}

// Adds a plan for each order that has none, so that all of them together earn every star.
fn plan_the_rest(game: Game, choices: [List<Plan>], edit plans: List<Plan>) -> Bool {
  next = choices.get(plans.size) else return true
  for plan in next {
    if not plans.all(earlier => fit_together(earlier, plan)) { continue }
    plans.push(plan)
    if stars_in_one_week(game, plans) == 3 * plans.size
        and plan_the_rest(game, choices, edit plans) {
      return true
    }

    _ = plans.pop()
  }

  false
}

test "all 30 stars can be earned in one week" {
  set_time_limit(120s)
  game = Game.new(u32(each(0..8)))
  ovens = foresee(game)
  choices = game.orders.all.map(order => {
    likely_plans(order, ovens, every_hour).sorted_by(plan => plan.dig)
  })

  var plans = List<Plan>()
  expect plan_the_rest(game, choices, edit plans) and stars_in_one_week(game, plans) == 30
}

test "every shore has a slow oven and a fierce one that neither fail nor flood" (seed: u32) {
  shore = Game.new(seed).shore
  crest = List.filled_by(last_turn + 1, turn => shore.weather.at(turn).lake).max()
    else panic("the week is empty")

  safe = List.filled_by(grid.size, place => place).filter(place => {
    patch = shore.land.at(place)
    patch.spring.habit == :steady and patch.height > crest and place != shore.land.hut
  })

  expect safe.any(place => 70 * degree <= shore.heats[place] < 85 * degree)
  expect safe.any(place => shore.heats[place] >= 105 * degree)
}
