// The game's time, which is counted in turns of five minutes from midnight before Monday.

const minutes_per_turn = 5
pub const turns_per_hour = 12
pub const turns_per_day = 24 * turns_per_hour

const day_names: [Str; 6] = ["Mon", "Tue", "Wed", "Thu", "Fri", "Sat"]

// She comes to the shore on Monday at 08:00, and the week ends with the feast on Saturday at 18:00.
pub const first_turn = 8 * turns_per_hour
pub const last_turn = 5 * turns_per_day + 18 * turns_per_hour

pub type Turn = Int where 0 <= it <= last_turn

// Day 0 is Monday.
pub fn at(day: Int, hour: Int) -> Turn { day * turns_per_day + hour * turns_per_hour }

pub fn day_of(turn: Turn) -> Int { turn / turns_per_day }

pub fn hour_of(turn: Turn) -> Int { turn % turns_per_day / turns_per_hour }

pub fn day_name(turn: Turn) -> Str { day_names[day_of(turn)] }

// As in "14:05".
pub fn time_of_day(turn: Turn) -> Text {
  claim result.size == 5

  minute = turn % turns_per_hour * minutes_per_turn
  "{hour_of(turn).zero_pad(2)}:{minute.zero_pad(2)}"
}

// As in "Tue 14:05".
pub fn stamp(turn: Turn) -> Text { "{day_name(turn)} {time_of_day(turn)}" }

// As in "3h05".
pub fn span(turns: Int) -> Text {
  "{turns / turns_per_hour}h{(turns % turns_per_hour * minutes_per_turn).zero_pad(2)}"
}

expect stamp(first_turn) == "Mon 08:00"
expect stamp(at(1, 0) - 1) == "Mon 23:55"
expect stamp(last_turn) == "Sat 18:00"
expect span(37) == "3h05"

test "each turn's stamp is five minutes after the last" {
  var turn = 0
  for day in ["Mon", "Tue", "Wed", "Thu", "Fri", "Sat"] {
    for hour in 0..24 {
      for minute in 0..60 by 5 {
        if turn > last_turn { return }
        expect stamp(turn) == "{day} {hour.zero_pad(2)}:{minute.zero_pad(2)}"
        turn += 1
      }
    }
  }
}

test "no two turns have the same stamp" {
  var stamps = Set<Text>()
  for turn in 0..=last_turn { stamps.add(stamp(turn)) }
  expect stamps.size == last_turn + 1
}
