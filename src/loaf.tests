// Each spell is a number of turns at some whole degrees.
fn baked(spells: [(Int, Int)]) -> Text {
  temperatures = spells.flat_map(((turns, degrees)) => List.filled(turns, Heat(degrees * degree)))
  Loaf.of(temperatures).summary()
}

const hour = 12

test "at 90°, each crumb begins on an exact turn" {
  crumbs = ["raw", "gummy", "golden", "brown", "dark", "brick"]
  for index, turns in [4 * hour, 8 * hour, 13 * hour + 4, 20 * hour, 30 * hour] {
    expect baked([(turns - 1, 90)]) == crumbs[index] and baked([(turns, 90)]) == crumbs[index + 1]
  }
}

test "a pot that's dug straight up, or left in cold ground, is raw" {
  expect baked([]) == "raw" and baked([(100 * hour, 20)]) == "raw"
}

test "fourteen hours under 85° make it sweet" {
  expect baked([(14 * hour, 80)]) == "golden, sweet"
  expect baked([(14 * hour - 1, 80)]) == "golden" and baked([(14 * hour, 85)]) == "golden"
}

test "ground above boiling gives a crust, and then burns it" {
  expect baked([(8 * hour, 95), (17, 110)]) == "golden"
  expect baked([(8 * hour, 95), (18, 110)]) == "golden, crusty"
  expect baked([(10 * hour - 1, 120)]) == "brown, crusty"
  expect baked([(10 * hour, 120)]) == "dark, burnt"
}

test "three cold hours make it soggy, even if the ground is hot again by morning" {
  expect baked([(8 * hour, 90), (3 * hour, 44), (8 * hour, 90)]) == "brown, soggy"
  expect baked([(8 * hour, 90), (3 * hour - 1, 44), (8 * hour, 90)]) == "brown"
}

test "the same mean temperature can make different bread" {
  expect baked([(20 * hour, 65)]) == "raw"
  expect baked([(10 * hour, 100), (10 * hour, 30)]) == "brown, soggy"
}

test "the straw tells only whether the crumb is raw, gummy or neither" {
  (crumb, crust) = (each(Crumb.all), each(Crust.all))
  tried = Loaf { baking: crumb.from, crumb, crust, is_sweet: false, is_soggy: each(false, true) }
  expect tried.straw().name == ["wet", "sticky", "clean", "clean", "clean", "clean"][Int(crumb)]
}
