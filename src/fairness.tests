// A baker who knows the future looks for a way to give each order its three stars, and then really
// plays it. Each order is played in a game of its own.
import ./clock { Turn, first_turn, last_turn }
import ./game { Game }
import ./grid { Direction, Place }
import ./heat { Heat, degree }
import ./loaf { Loaf }
import ./orders { Order }

type Plan { place: Place, bury: Turn, lift: Turn }

// Returns the week's temperatures, from `first_turn` on, of each place that's ever an oven.
fn foresee(game: Game) -> List<(Place, List<Heat>)> {
  var shore = copy game.shore, all = List.filled(grid.size, List<Heat>())
  while shore.now < last_turn {
    for place, ground in shore.heats { all[place].push(ground) }
    shore.pass_turn()
  }

  var ovens = List<(Place, List<Heat>)>()
  for place, temperatures in all {
    if temperatures.any(ground => ground >= 75 * degree) and place != shore.land.hut {
      ovens.push((place, temperatures))
    }
  }

  ovens
}

// By any of these hours she can be anywhere on the shore.
const a_few_hours: List<Int> = [10, 13, 15, 17, 20]
const every_hour: List<Int> = List.filled_by(13, index => 8 + index)

// Returns these hours of each day, from the day of the order on.
fn working_hours(order: Order, hours_of_day: [Int]) -> List<Turn> {
  var turns = List<Turn>()
  for day in clock.day_of(order.placed)..=clock.day_of(order.due) {
    for hour in hours_of_day {
      if clock.at(day, min(hour, 18)) < order.due { turns.push(clock.at(day, hour)) }
    }
  }

  turns
}

// She keeps to the top of the shore until she's in line with the place, to stay out of the lake.
fn go(edit game: Game, place: Place, turn: Turn) {
  while clock.day_of(game.now()) < clock.day_of(turn) { _ = game.act(:sleep) }
  while game.place != place {
    across = grid.column_of(place) - grid.column_of(game.place)
    direction: Direction = if across > 0 { :east } else if across < 0 { :west } else { :north }
    _ = game.act(:walk(direction))
  }

  while game.now() < turn { _ = game.act(:wait) }
}

fn earns_three_stars(start: Game, index: Int, plan: Plan) -> Bool {
  var game = copy start
  {
    go(edit game, plan.place, plan.bury)
    _ = game.act(:bury)
    go(edit game, plan.place, plan.lift)
    _ = game.act(:dig)
    game.act(:give(index)) is :gave(_, 3)
  } catch _ {
    false
  }
}

fn can_be_perfect(
  game: Game,
  index: Int,
  ovens: [(Place, List<Heat>)],
  hours_of_day: [Int],
) -> Bool {
  order = game.orders.all[index]
  hours = working_hours(order, hours_of_day)
  for (place, temperatures) in ovens {
    for position, bury in hours {
      for lift in hours[position + 1..] {
        foreseen = Loaf.of(temperatures[bury - first_turn..lift - first_turn])
        if order.wish.stars_for(foreseen) == 3
            and earns_three_stars(game, index, Plan { place, bury, lift }) {
          return true
        }
      }
    }
  }

  false
}

fn unfair_orders(seed: u32, hours_of_day: [Int] = a_few_hours) -> List<Text> {
  var game = Game.new(seed), unfair = List<Text>()
  ovens = foresee(game)
  for index, order in game.orders.all {
    if not can_be_perfect(game, index, ovens, hours_of_day) {
      unfair.push("{order.wish.words()} {clock.stamp(order.due)}")
    }
  }

  unfair
}

test "every order can be given three stars" {
  set_time_limit(120s)
  expect unfair_orders(u32(each(0..16))) == []
}

test "even on the wettest shores that have been found" {
  set_time_limit(120s)
  expect unfair_orders(each(90, 116, 1616, 1979)) == []
}

test "on the tightest shores that have been found, she has to pick her hour" {
  set_time_limit(120s)
  expect unfair_orders(each(4606, 8812, 11_646), every_hour) == []
}

test "every shore has a slow oven and a fierce one that neither fail nor flood" (seed: u32) {
  shore = Game.new(seed).shore
  crest = List.filled_by(last_turn + 1, turn => shore.weather.at(turn).lake).max()
    else panic("the week is empty")

  safe = List.filled_by(grid.size, place => place).filter(place => {
    patch = shore.land.at(place)
    patch.spring.habit == :steady and patch.height > crest and place != shore.land.hut
  })

  expect safe.any(place => 70 * degree <= shore.heats[place] < 85 * degree)
  expect safe.any(place => shore.heats[place] >= 105 * degree)
}
