// Places on the shore. The lake is to the north, at row 0.

pub const columns = 26
pub const rows = 17
pub const size = columns * rows

// Places are numbered row by row, so a place is also an index into a list of `size` items.
pub type Place = Int where 0 <= it < size

pub table Direction | columns: Int | rows: Int {
  north             | 0            | -1
  south             | 0            | 1
  west              | -1           | 0
  east              | 1            | 0
}

pub fn at(column: Int, row: Int) -> Place? {
  if 0 <= column < columns and 0 <= row < rows { row * columns + column } else { none }
}

pub fn column_of(place: Place) -> Int { place % columns }

pub fn row_of(place: Place) -> Int { place / columns }

pub fn step(place: Place, direction: Direction) -> Place? {
  // A step goes to the next place that way, and never off an edge or around it.
  claim match direction {
    :north => if place < 26 { result is none } else { result == place - 26 }
    :south => if place >= 16 * 26 { result is none } else { result == place + 26 }
    :west => if place % 26 == 0 { result is none } else { result == place - 1 }
    :east => if place % 26 == 25 { result is none } else { result == place + 1 }
  }

  at(column_of(place) + direction.columns, row_of(place) + direction.rows)
}

// A diagonal neighbor is 1 away.
pub fn distance(a: Place, b: Place) -> Int {
  // This is what the claims about pits mean by "at or beside".
  claim (result == 0) == (a == b)
  claim (result <= 1) == (-1 <= a % 26 - b % 26 <= 1 and -1 <= a / 26 - b / 26 <= 1)

  max((column_of(a) - column_of(b)).abs(), (row_of(a) - row_of(b)).abs())
}

// Each neighbor has its own cell in the square of nine around `center`.
pub proof fn few_are_neighbors(places: [Place], center: Place) {
  require places.all_distinct(place => place)

  claim places.count(place => distance(place, center) == 1) <= 9

  near = places.filter(place => distance(place, center) == 1)
  pigeonhole_in_range(near, place => cell_around(center, place), 0, 9)
}

spec fn cell_around(center: Place, place: Place) -> Int {
  3 * (row_of(place) - row_of(center) + 1) + column_of(place) - column_of(center) + 1
}

pub fn column_name(column: Int) -> Text { "{Char(u8(Int('A') + column))}" }

// As in "K7".
pub fn name(place: Place) -> Text { "{column_name(column_of(place))}{row_of(place) + 1}" }

expect name(0) == "A1" and name(size - 1) == "Z17"
expect step(0, :north) is none and step(columns - 1, :east) is none and step(0, :south) == columns
expect distance(0, columns + 1) == 1 and distance(columns - 1, columns) == columns - 1
