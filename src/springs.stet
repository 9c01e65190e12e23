// The springs that feed the hot channels, and how each one's flow changes through the week.
import random
import ./clock { Turn, turns_per_hour }
import ./heat { Heat, degree }

// In turns.
pub type Period = Int where 1 <= it <= clock.last_turn

pub type Habit =
  | steady
  | pulsing(period: Period, phase: Turn)
  | fading(from: Turn)
  | waking(from: Turn)

// The water is under pressure, so it can be above boiling.
pub data Spring { water: Heat, habit: Habit }

pub type Percent = Int where 0 <= it <= 100

const turns_to_change = 20 * turns_per_hour

// Every shore has two springs that can be trusted, one of them fierce, and two that can't.
pub fn draw(edit rng: random.Rng) -> List<Spring> {
  period = rng.between(9, 16) * turns_per_hour
  change = clock.at(1, rng.between(0, 23))
  var all: List<Spring> = [
    Spring { water: rng.between(106, 111) * degree, habit: :steady },
    Spring { water: rng.between(131, 135) * degree, habit: :steady },
    Spring { water: rng.between(114, 122) * degree, habit: :pulsing(period, rng.below(period)) },
    Spring {
      water: rng.between(110, 118) * degree,
      habit: if rng.chance(0.6) { :fading(change) } else { :waking(change) },
    },
  ]
  rng.shuffle(edit all)
  all
}

// Returns how much of its full flow the spring gives.
pub fn Spring.strength(self, turn: Turn) -> Percent {
  claim if @habit == :steady { result == 100 }

  // A pulsing spring runs in full for the first three fifths of each period.
  claim if @habit is :pulsing(period, phase) {
    result == if (turn + phase) % period < period * 3 / 5 { 100 } else { 15 }
  }

  // The others are unchanged until their time, and have changed for good 20 hours later.
  claim if @habit is :fading(from) and turn <= from { result == 100 }
  claim if @habit is :fading(from) and turn >= from + 240 { result == 4 }
  claim if @habit is :waking(from) and turn <= from { result == 4 }
  claim if @habit is :waking(from) and turn >= from + 240 { result == 100 }

  match @habit {
    :steady => 100
    :pulsing(period, phase) => if (turn + phase) % period < period * 3 / 5 { 100 } else { 15 }
    :fading(from) => 100 - progress(turn - from)
    :waking(from) => 4 + progress(turn - from)
  }
}

// A fading spring never recovers and a waking one never falters, and neither changes suddenly.
pub proof fn changes_gradually(spring: Spring, turn: Turn) {
  require turn < clock.last_turn

  spec change = spring.strength(turn + 1) - spring.strength(turn)
  claim if spring.habit is :fading(_) { -1 <= change <= 0 }
  claim if spring.habit is :waking(_) { 0 <= change <= 1 }
}

// Rises from 0 to 96 as a spring changes, since even a dormant one keeps a trickle.
fn progress(turns: Int) -> Int { turns.clamp(0, turns_to_change) * 96 / turns_to_change }

fn strengths(habit: Habit, hours: [Int]) -> List<Int> {
  hours.map(hour => Spring { water: 100 * degree, habit }.strength(hour * turns_per_hour))
}

expect strengths(:fading(120), [0, 10, 20, 30, 100]) == [100, 100, 52, 4, 4]
expect strengths(:waking(120), [0, 10, 20, 30, 100]) == [4, 4, 52, 100, 100]
expect strengths(:pulsing(120, 0), [0, 5, 6, 9, 10]) == [100, 100, 15, 15, 100]
