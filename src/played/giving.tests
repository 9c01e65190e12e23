// Choosing who gets a loaf, and filling an order in time.
import ./player { Player, expect_parts, screen_after }
import ./routes { bake_overnight, to_the_hut, to_the_oven }

// From the hut on Monday: she buries a pot at R12 on Tuesday, and waits there until 17:00.
const an_hour_before_due: Text = "zy{to_the_oven}bs" + "w".repeat(10)

test "a loaf that's dug up is cut, and stays on the board until she decides" {
  expect screen_after("kkbdkz").contains("THE LOAF FROM P15: raw")
  expect screen_after("kkbdkzx").contains("Mon 08:35") and screen_after("kkbdx").contains("ravens")
}

test "a raw loaf isn't offered to anyone" {
  expect not screen_after("kkbd").contains("give it") and screen_after("kkbd1").contains("THE LOAF")
}

test "the README's first loaf runs as shown" {
  var player = Player.new()
  expect_parts(player.press(""), ["Mon 08:00", "your hut"])
  expect player.press("llkkkkk").contains("R12: bare earth, steaming")
  expect player.press("p").contains("The thermometer settles at 104.6°.")
  expect player.press("wwwwwwwwww").contains("Mon 18:00")
  expect player.press("bs").contains("▲ R12 down 0h00")
  expect player.press("z").contains("Tue 07:00")
  expect_parts(player.press("llkkkkkd"), [
    "THE LOAF FROM R12: brown, crusty",
    "13h30 in the ground",
    "Baking: 576 ",
    "2  give it to Gróa  brown ",
  ])
  thanks = "★★★ Gróa eats a slice with closed eyes, and says it's just like Grandmother's."
  expect player.press("2").contains(thanks)
}

test "that loaf earns one star from someone who wanted it dark and sweet" {
  var player = Player.new()
  screen = player.press("{to_the_oven}p" + "w".repeat(10) + "bsz{to_the_oven}d")
  expect screen.lines()[0].trim() == "THE LOAF FROM R12: brown, crusty"
  expect_parts(screen, ["13h30 in the ground", "Baking: 576 "])
  expect screen.lines()[22].trim() == "5  give it to Dagný dark sweet    Thu  ★☆☆"
  expect player.press("5").contains("★☆☆ Dagný takes it politely, and reaches for a lot of butter.")
}

test "a loaf that's baked overnight fills an order" {
  var player = Player.new()
  expect player.press("{to_the_oven}wwwwwwwwwwwbsz").contains("You wake in the hut. ")
  screen = player.press("{to_the_oven}d")
  expect_parts(screen, ["R12: brown", "★★★"])
  expect player.press("2").contains("Grandmother") and player.app.game.orders.stars() == 3
  expect player.app.game.orders.open(player.app.game.now()) == [0, 2, 3, 4]
}

test "a number gives the loaf to the customer beside it, for the stars that are shown" {
  set_time_limit(120s)

  // As orders are filled or lapse, the numbers stop matching their places in the week's list.
  (earlier, offers) = each(
    ("", 5),
    ("zy", 5),
    ("zyzyzyzy", 2),
    ("{bake_overnight}3{to_the_hut}", 4),
    ("{bake_overnight}4{to_the_hut}", 4),
  )
  var player = Player.new()
  screen = player.press(earlier + bake_overnight)
  expect screen.count("give it to") == offers and screen.contains("x  eat it yourself")

  number = each(0..=6)
  before = copy player.app.game
  _ = player.press("{number}")
  after = player.app.game
  if not (1 <= number <= offers) {
    expect after.orders == before.orders and after.on_board == before.on_board
    return
  }

  offer = screen.lines().first_where(line => line.starts_with(" {number}  give it to"))
    else panic("{number} isn't offered")

  for index, order in after.orders.all {
    if offer.contains(order.customer) {
      expect order.stars == offer.count("★") and offer.contains(order.wish.words())
      expect player.app.message.contains("{offer.words().last() else ""} {order.customer} ")
    } else {
      expect order == before.orders.all[index]
    }
  }

  expect after.orders.stars() == before.orders.stars() + offer.count("★")
}

test "after two nights, the board, the offers and the notebook all judge the whole bake" {
  var player = Player.new()
  to_a_slow_oven = "lkkk"
  screen = player.press("{to_a_slow_oven}bzyzy{to_a_slow_oven}d")
  expect screen.contains(": dark, sweet")
  offer =
    screen.lines().first_where(line => line.starts_with(" 1  give")) else panic("there's no offer")
  expect offer.contains(" dark ") and offer.contains("★★★")
  expect player.press("1").contains("★★★") and player.press("n").contains(": dark, sweet")
}

test "a loaf that she eats herself fills no order" {
  var player = Player.new()
  expect player.press("{bake_overnight}x").contains("You eat it warm")
  expect player.app.game.orders.stars() == 0
}

test "each morning brings news of the orders" {
  expect screen_after("zy").count("orders a") == 2
  expect screen_after("zyzy").replace("\n", " ").count("given up") == 2
}

test "a loaf that's cut at 18:00 is in time" {
  var player = Player.new()
  screen = player.press("{an_hour_before_due}pppppd")
  expect_parts(screen, ["Tue 18:00", "1  give it to Freyr"])
  expect player.press("1").contains("★★★ Freyr")
}

test "a customer doesn't wait for a pot that she starts to dig up at 18:00" {
  screen = screen_after("{an_hour_before_due}wd")
  expect_parts(screen, ["Tue 18:10", "Freyr has given up waiting"])
  expect not screen.contains("give it to Freyr")
}
