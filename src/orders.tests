const brown = Loaf { baking: 500, crumb: :brown, crust: :soft, is_sweet: false, is_soggy: false }

fn orders_of(seed: Int) -> Orders {
  var rng = random.new(seed)
  Orders.new(edit rng)
}

test "a star is lost for each fault, down to one" {
  expect Wish { crumb: :brown }.stars_for(brown) == 3
  expect Wish { crumb: :brown }.stars_for(Loaf { ..brown, crust: :crusty }) == 3
  expect Wish { crumb: :golden }.stars_for(brown) == 2
  expect Wish { crumb: :brown }.stars_for(Loaf { ..brown, is_soggy: true }) == 2
  expect Wish { crumb: :brown, touch: :sweet }.stars_for(brown) == 2
  expect Wish { crumb: :brown, touch: :sweet }.stars_for(Loaf { ..brown, is_sweet: true }) == 3
  expect Wish { crumb: :dark, touch: :crusty }.stars_for(Loaf { ..brown, is_soggy: true }) == 1
}

test "each shade that it's off is a fault, whether it's too pale or too dark" {
  expect Wish { crumb: :dark }.stars_for(brown) == 2
  expect Wish { crumb: :dark }.stars_for(Loaf { ..brown, crumb: :golden }) == 1
  expect Wish { crumb: :golden }.stars_for(Loaf { ..brown, crumb: :dark }) == 1
}

test "faults of different kinds add up" {
  crusty = Wish { crumb: :brown, touch: :crusty }
  expect crusty.stars_for(brown) == 2 and crusty.stars_for(Loaf { ..brown, is_soggy: true }) == 1
  expect crusty.stars_for(Loaf { ..brown, crumb: :dark }) == 1
  expect Wish { crumb: :dark }.stars_for(Loaf { ..brown, is_soggy: true }) == 1
}

test "the score is the stars of all the orders together" {
  var orders = orders_of(1)
  for index in 0..3 { _ = orders.fill(index, brown, clock.at(1, 9)) }
  expect orders.stars() == 2 + 3 + 2
}

// The screens give only the day.
test "every order is due at 18:00, on a later day than it's placed" (seed: u32) {
  for order in orders_of(seed).all {
    expect clock.stamp(order.due).ends_with(" 18:00")
    expect clock.day_of(order.due) > clock.day_of(order.placed)
  }
}

expect Wish { crumb: :dark }.words() == "dark"
expect Wish { crumb: :golden, touch: :crusty }.words() == "golden crusty"

test "nobody takes a loaf that can't be eaten" {
  loaf = each(
    Loaf { ..brown, crust: :burnt },
    Loaf { ..brown, crumb: :raw },
    Loaf { ..brown, crumb: :gummy },
    Loaf { ..brown, crumb: :brick },
  )
  var orders = orders_of(1)
  expect orders.fill(1, loaf, clock.at(1, 9)) fails :inedible
  expect orders == orders_of(1)
}

test "an order can be filled once, from when it's placed until the minute that it's due" {
  var orders = orders_of(1)
  due = clock.at(1, 18)
  expect orders.fill(1, brown, due + 1) fails :not_open
  expect orders.fill(3, brown, clock.at(1, 7) - 1) fails :not_open
  expect orders.fill(each(-1, 10), brown, due) fails :not_open
  expect orders.fill(1, brown, due) == 3
  expect orders.fill(1, brown, due) fails :not_open
  expect orders.stars() == 3 and orders.open(due) == [0, 2, 3, 4]
}

test "ten different people order, and no more than five wait at once" (seed: u32) {
  orders = orders_of(seed)
  expect Set.of(orders.all.map(order => order.customer)).size == 10
  expect every turn in 0..=clock.last_turn { orders.open(turn).size <= 5 }
}
