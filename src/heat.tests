const over_a_channel = Causes { spring_water: 112_000, spring: 360, air: 0 }

// Returns the whole degrees that the ground comes to rest at.
fn settled(causes: Causes) -> Int {
  var heat: Heat = 0
  for _ in 0..3000 { heat = after_turn(heat, causes) }
  (heat + 500).floor_div(degree)
}

expect settled(over_a_channel) == 96
expect settled(Causes { ..over_a_channel, rain: 100 }) == 78
expect settled(Causes { ..over_a_channel, lake: 1500 }) == 23
expect settled(Causes { ..over_a_channel, digging: 60 }) == 84
expect settled(Causes { ..over_a_channel, spring: 0, air: -6000 }) == -6

expect text(93_449) == "93.4°" and text(93_450) == "93.5°" and text(99_960) == "100.0°"
expect text(-49) == "0.0°" and text(-50) == "-0.1°" and text(-6200) == "-6.2°"

test "a temperature is shown to within a twentieth of a degree" (heat: Heat) {
  shown = text(heat).trim_suffix("°").replace(".", "").to_int() else panic("it isn't a number")
  expect (shown * 100 - heat).abs() <= 50
}
