// Plays the game beside a plain model, which follows each loaf and never looks inside a pot.
import random
import ./clock
import ./game { Action, Game }
import ./grid { Place }
import ./heat { Heat }
import ./pot { Pot }
import ./shore { Shore }

type Whereabouts = down(Place) | carried(since: Int) | on_board

type Dough { whereabouts: Whereabouts, felt: List<Heat> = [], burials: Int = 1 }

// `shore` gets her digging, but no pots.
type Model { shore: Shore, loaves: List<Dough> = [] }

// `game` is as the action has left it.
fn Model.follow(edit self, action: Action, game: Game) {
  began = @shore.now
  if action is :bury | :dig | :lift { @shore.open_pit(game.place) }
  while @shore.now < game.now() {
    @shore.pass_turn()
    for edit dough in @loaves {
      if dough.whereabouts is :down(place) { dough.felt.push(@shore.heats[place]) }
    }
  }

  if not game.shore.pits.has(game.place) { @shore.fill_pit(game.place) }
  if action is :bury and not @loaves.any(dough => dough.whereabouts is :carried(_)) {
    @loaves.push(Dough { whereabouts: :down(game.place) })
  }

  for edit dough in @loaves {
    match (action, dough.whereabouts) {
      (:bury, :carried(since)) => {
        expect 5 * (began - since) <= 120
        (dough.whereabouts, dough.burials) = (:down(game.place), dough.burials + 1)
      }
      (:lift, :down(place)) if place == game.place => dough.whereabouts = :carried(game.now())
      (:dig, :down(place)) if place == game.place => dough.whereabouts = :on_board
      (:cut, :carried(_)) => dough.whereabouts = :on_board
      else => {}
    }
  }

  if action is :keep { @loaves.retain(dough => dough.whereabouts != :on_board) }
}

fn dough_in(pot: Pot, whereabouts: Whereabouts) -> Dough {
  Dough { whereabouts, felt: pot.temperatures(), burials: pot.earlier.size + 1 }
}

fn loaves_in(game: Game) -> List<Dough> {
  var loaves = game.shore.pots.map(pot => dough_in(pot, :down(pot.latest.place)))
  if game.on_board is some(pot) { loaves.push(dough_in(pot, :on_board)) }
  if game.uncut is some(pot) {
    loaves.push(dough_in(pot, :carried(game.now() - pot.turns_out(game.now()))))
  }

  loaves
}

// She keeps to the three places north of the hut, so that she often comes on her own pots.
fn next_action(game: Game, edit rng: random.Rng) -> Action {
  is_far = grid.distance(game.place, game.shore.land.hut) == 3
  jobs: List<Action> = [:walk(if is_far { :south } else { :north }), :walk(:south), :bury, :lift]
  rarer: List<Action> = [:dig, :cut, :keep, :probe, if game.is_dark() { :sleep } else { :wait }]
  if rng.below(3) == 0 { rarer[rng.below(rarer.size)] } else { jobs[rng.below(jobs.size)] }
}

// Chance alone doesn't always move a pot twice.
const opening: List<Action> = [:walk(:north), :bury, :lift, :walk(:north), :bury, :lift, :bury]

fn play_beside_the_model(seed: u32) {
  var game = Game.new(seed), rng = random.new(seed), most_burials = 0
  var model = Model { shore: game.shore }, planned = opening.reversed()
  while not game.is_over() {
    action = planned.pop() else next_action(game, edit rng)
    _ = game.act(action) catch _ { continue }
    model.follow(action, game)
    loaves = loaves_in(game)
    expect loaves.size == model.loaves.size and model.loaves.all(dough => loaves.has(dough))
    for dough in loaves { most_burials = max(most_burials, dough.burials) }
  }

  expect game.now() == clock.last_turn and game.uncut is none and most_burials >= 3
}

test "in a week of shuffling pots, each loaf has just the heat of its own holes" (seed: u32) {
  set_time_limit(120s)
  play_beside_the_model(seed)
}

test "that goes for a week when chance moves few of them" { play_beside_the_model(1_130_396_979) }
