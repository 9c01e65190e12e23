fn page_of(entries: [Entry]) -> List<Text> {
  var book = Notebook.new()
  for entry in entries { book.add(entry) }
  book.lines().map(line => line.text())
}

// A plain model, which writes each entry in full and then looks only at what's on the page.
fn modeled_page(entries: [Entry]) -> List<Text> {
  var page = List<Text>()
  for entry in entries {
    in_full = entry.text()
    if page.last() is some(above)
        and above.words().list() is [day_above, _, place_above, "thermometer", ..]
        and in_full.words().list() is [day, time, place, "thermometer", degrees]
        and day == day_above
        and place == place_above
        and above.count("°") < 4 {
      page[page.size - 1].add(", {time} {degrees}")
    } else {
      page.push(in_full)
    }
  }

  page
}

const other_notes: List<Note> = [
  :buried,
  :buried_again,
  :lifted(1, :wet),
  :cut(1, Loaf.of([90_000])),
  :remark("thermometer 90.0°"),
]

test "two runs of any length agree with the model, whatever comes between them" {
  between = each(other_notes.map(note => some(note)) + [none])
  (place, day) = (each(5, 6), each(0, 1))
  for before in 0..=9 {
    for after in 0..=9 {
      var entries =
        List.filled_by(before, i => Entry { turn: 100 + 2 * i, place: 5, note: :reading(-900 * i) })
      if between is some(note) { entries.push(Entry { turn: 120, place: 5, note }) }
      for i in 0..after {
        entries.push(Entry { turn: clock.at(day, 11 + i), place, note: :reading(15_000 * i) })
      }

      expect page_of(entries) == modeled_page(entries)
    }
  }
}

test "any entries at all agree with the model" (entries: List<Entry>) {
  expect page_of(entries) == modeled_page(entries)
}
