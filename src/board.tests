fn board_for(temperatures: [Heat]) -> Text {
  pot = Pot { place: 30, buried_at: clock.at(0, 12), temperatures: copy temperatures }
  var session = ui.Session.new((80, 24))
  session.render((edit provider) => with ui.View = edit provider { show(pot) }).text()
}

test "the board tells of a night that the lake came in" {
  board = board_for(List.filled(180, Heat(95_000)) + List.filled(60, Heat(22_500)))
  for part in ["E2: brown, soggy", "20h00", "between 22.5° and 95.0°", "Baking: 525", "Tue 08:00"] {
    expect board.contains(part)
  }

  expect board.lines()[10].words().list()[1..] == ["Mon", "12:00", "Tue", "08:00"]

  // The row for 75° to 90° is full for the first three quarters of the bake.
  expect board.lines()[4].trim_end().ends_with("90° " + "█".repeat(33))
}

test "every kind of loaf can be drawn" {
  heat: Heat = each(-9000, 50_000, 80_000, 103_000, 140_000)
  board = board_for(List.filled(each(2, 100, 200, 1500), heat))
  expect board.contains("THE LOAF") and not board.contains("…")
}
