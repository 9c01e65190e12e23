// Her notebook. An entry can be added, but never changed or torn out.
import ./clock { Turn }
import ./grid { Place }
import ./heat { Heat }
import ./loaf { Loaf, Straw }

const readings_per_line = 4

pub type Note =
  | reading(Heat)
  | buried
  | buried_again
  | lifted(turns_buried: Int, Straw)
  | cut(turns_buried: Int, Loaf)
  | remark(Text)

pub data Entry { turn: Turn, place: Place, note: Note }

// A line of the page. If `first` is a reading, `later` has those that are written beside it.
pub type Line { pub readonly first: Entry, later: List<(Turn, Heat)> = [] }
  // Only readings share a line, four at most, and all were taken on the day that it names.
  claim @later.is_empty() or @first.note is :reading(_)
  claim @later.size <= 3
  claim every (turn, _) in @later { clock.day_of(turn) == clock.day_of(@first.turn) }

pub type Notebook { pub readonly entries: List<Entry> = [] }

pub fn Notebook.new() -> Notebook { Notebook {} }

pub fn Notebook.add(edit self, take entry: Entry) { @entries.push(entry) }

// Returns when the last reading at this place was taken, and what it was.
pub fn Notebook.last_reading_at(self, place: Place) -> (Turn, Heat)? {
  claim result == @latest_reading(place)

  for entry in reverse @entries {
    if entry.place == place and entry.note is :reading(found) { return (entry.turn, found) }
  }

  none
}

// The claims' own term for that, which is kept apart from the code that it checks.
pub spec fn Notebook.latest_reading(self, place: Place) -> (Turn, Heat)? {
  entry = try @entries.last_where(each => each.place == place and each.note is :reading(_))
  if entry.note is :reading(found) { (entry.turn, found) } else { none }
}

pub fn Notebook.lines(self) -> List<Line> {
  // Reading the lines back gives just what was noted, so none has a reading from another place.
  claim result.flat_map(line => line.entries()) == @entries

  // A run is broken only by a full line or a new day.
  claim every i in 1..result.size { belong_apart(result[i - 1], result[i].first) }

  var lines = List<Line>()
  for at, entry in @entries {
    invariant lines.flat_map(line => line.entries()) == @entries[..at]
    invariant every i in 1..lines.size { belong_apart(lines[i - 1], lines[i].first) }

    if entry.note is :reading(found) and lines.last() is some(line) and line.can_take(entry) {
      lines[lines.size - 1].later.push((entry.turn, found))
    } else {
      lines.push(Line { first: entry })
    }
  }

  lines
}

// What she takes a line to say: all of its readings are from the one place that it names.
spec fn Line.entries(self) -> List<Entry> {
  [@first]
    + @later.map(((turn, found)) => Entry { turn, place: @first.place, note: :reading(found) })
}

spec fn belong_apart(line: Line, next: Entry) -> Bool {
  line.first.note is not :reading(_)
    or next.note is not :reading(_)
    or line.first.place != next.place
    or line.entries().size == 4
    or clock.day_of(line.first.turn) != clock.day_of(next.turn)
}

// A line names its place and its day just once, so they have to be true of every reading on it.
fn Line.can_take(self, reading: Entry) -> Bool {
  @first.note is :reading(_)
    and 1 + @later.size < readings_per_line
    and reading.place == @first.place
    and clock.day_of(reading.turn) == clock.day_of(@first.turn)
}

pub fn Line.text(self) -> Text {
  // Each reading is written with its own time.
  claim result.starts_with(@first.text())
  claim every (turn, found) in @later {
    result.contains(", {clock.time_of_day(turn)} {heat.text(found)}")
  }

  // A line of readings fits the screen, since it has no more columns than bytes.
  claim if @first.note is :reading(_) { result.size <= 80 }

  var text = @first.text()
  for at, (turn, found) in @later {
    invariant if @first.note is :reading(_) { text.size <= 35 + 15 * at }

    text.add(", {clock.time_of_day(turn)} {heat.text(found)}")
  }

  text
}

// The entry in full, as it's written at the start of a line.
pub fn Entry.text(self) -> Text {
  claim if @note is :reading(_) { result.size <= 35 }

  what = match @note {
    :reading(found) => "thermometer {heat.text(found)}"
    :buried => "buried a pot"
    :buried_again => "buried a pot again"
    :lifted(turns, straw) => "lifted a pot after {clock.span(turns)}: {straw.name}"
    :cut(turns, loaf) => "cut a loaf after {clock.span(turns)}: {loaf.summary()}"
    :remark(words) => "“{words}”"
  }

  "{clock.stamp(@turn)}  {grid.name(@place).pad_end(3)}  {what}"
}

test "a place's readings keep their own times, and leave out other places" {
  var book = Notebook.new()
  book.add(Entry { turn: 100, place: 5, note: :reading(90_000) })
  book.add(Entry { turn: 102, place: 6, note: :reading(10_000) })
  book.add(Entry { turn: 102, place: 5, note: :remark("smells of eggs") })
  expect book.last_reading_at(5) == (100, 90_000) and book.last_reading_at(7) is none
  book.add(Entry { turn: 400, place: 5, note: :reading(61_250) })
  expect book.last_reading_at(5) == (400, 61_250)
  expect book.entries[3].text() == "Tue 09:20  F1   thermometer 61.3°"
}
