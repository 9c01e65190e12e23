import ./played/player { expect_parts }
import ./pot { Burial }

fn board_for(temperatures: [Heat]) -> Text {
  board_of(Pot { latest: Burial { place: 30, buried_at: clock.at(0, 12), temperatures } })
}

fn board_of(pot: Pot) -> Text {
  var session = ui.Session.new((80, 24))
  session.render((edit provider) => with ui.View = edit provider { show(pot, "", []) }).text()
}

test "the board tells of a night that the lake came in" {
  board = board_for(List.filled(180, Heat(95_000)) + List.filled(60, Heat(22_500)))
  expect_parts(board, [
    "E2: brown, soggy",
    "20h00",
    "between 22.5° and 95.0°",
    "Baking: 525",
    "Tue 08:00",
  ])
  expect board.lines()[10].words().list()[1..] == ["Mon", "12:00", "Tue", "08:00"]

  // The row for 75° to 90° is full for the first three quarters of the bake.
  expect board.lines()[4].trim_end().ends_with("90° " + "█".repeat(33))
}

test "a long bake is judged from its first turn to its last" {
  board = board_for(
    List.filled(36, Heat(30_000))
      + List.filled(18, Heat(110_000))
      + List.filled(1200, Heat(65_000))
      + List.filled(12, Heat(85_000))
  )
  expect_parts(board, [
    "dark, crusty, sweet, soggy",
    "105h30",
    "between 30.0° and 110.0°",
    "Baking: 600",
  ])
}

test "a loaf from three holes has them all, end to end, and nothing from between them" {
  burials = [(10, 0, 105_000), (20, 1, 22_500), (30, 3, 105_000)].map(((place, day, felt)) => {
    Burial { place, buried_at: clock.at(day, 12), temperatures: List.filled(44, Heat(felt)) }
  })

  board = board_of(Pot { earlier: burials[..2], latest: burials[2] })
  expect board.lines()[0].trim() == "THE LOAF FROM E2: golden, crusty, soggy"
  expect board.contains("11h00 in the ground in 3 burials, between 22.5° and 105.0°.")
  expect board.contains("Baking: 330 ")
  expect board.lines()[10].words().list()[1..] == ["Mon", "12:00", "Thu", "15:40"]
  expect board.lines()[4]
    .trim_end()
    .ends_with("90° {"█".repeat(14)}▁{" ".repeat(14)}▁{"█".repeat(14)}")
}

test "a single burial isn't counted" {
  expect board_for([90_000, 80_000]).contains("0h10 in the ground, between 80.0° and 90.0°.")
}

test "the tasting notes tell only of what the loaf has" {
  (is_sweet, is_soggy, is_crusty) = (each(false, true), each(false, true), each(false, true))
  crust: loaf.Crust = if is_crusty { :crusty } else { :soft }
  notes = tasting_notes(Loaf { baking: 500, crumb: :brown, crust, is_sweet, is_soggy })
  expect notes.contains("brown") and not notes.contains("charcoal")
  expect notes.contains("sweet") == is_sweet and notes.contains("soggy") == is_soggy
  expect notes.contains("crackles") == is_crusty
}

test "every kind of loaf can be drawn" {
  heat: Heat = each(-9000, 50_000, 80_000, 103_000, 140_000)
  board = board_for(List.filled(each(2, 100, 200, 1500), heat))
  expect board.contains("THE LOAF") and not board.contains("…")
}
