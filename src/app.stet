// The state of the interface: the game, and what she's being told.
import ./clock { Turn }
import ./game { Action, Game, Outcome }
import ./heat { Heat }
import ./help
import ./orders { Order, Stars }

const evening_hour = 18

pub type Page = help(help.Page) | shore | notebook | writing

// Neither of these can be undone, so she's asked first.
pub type Question = quit | sleep_early

pub type App {
  pub readonly seed: u32,
  pub readonly game: Game,
  pub readonly message: Text = "The shore steams in the frost. Somewhere under it is an oven.",
  pub readonly is_refusal: Bool = false,
  pub page: Page = :help(:first),
  pub question: Question? = none,
  pub draft: Text = "",
  pub shows_readings: Bool = true,
}
  // A pot that she's carrying as the feast begins is cut without a key.
  claim not @game.must_cut()

pub fn App.new(seed: u32) -> App { App { seed, game: Game.new(seed) } }

pub fn App.act(edit self, action: Action) {
  before = @game.now()
  outcome = @game.act(action) catch refusal {
    (@message, @is_refusal) = (refusal.message, true)
    return
  }

  sentences = [tell(outcome, @game)] + news_since(before, @game)
  (@message, @is_refusal) = (sentences.join(" ").trim(), false)
  if @game.must_cut() {
    _ = @game.act(:cut) catch _ { panic("she can always cut it then") }
  }
}

fn news_since(before: Turn, game: Game) -> List<Text> {
  var news = game.orders.all.filter_map(order => news_of(order, before, game.now()))
  if game.uncut is some(pot) and pot.has_set(game.now()) and not pot.has_set(before) {
    news.push("Your uncut loaf has set.")
  }

  if game.must_cut() {
    news.push("The feast begins, so you cut the loaf that you were carrying.")
  }

  if game.is_dark() and game.on_board is none { news.push("Night has fallen. Press z to go home.") }
  news
}

fn news_of(order: Order, before: Turn, now: Turn) -> Text? {
  match (order.is_open(before), order.is_open(now)) {
    (false, true) => "{order.customer} orders a {order.wish.words()} loaf."
    (true, false) if order.stars is none => "{order.customer} has given up waiting."
    else => none
  }
}

pub fn App.go_to_bed(edit self) {
  if clock.hour_of(@game.now()) < evening_hour { @question = :sleep_early } else { @act(:sleep) }
}

pub fn App.finish_writing(edit self) {
  words = replace(edit @draft, "")
  if not words.is_blank() { @act(:write(words.trim())) }
  @page = :notebook
}

// `game` is as the action has left it.
fn tell(outcome: Outcome, game: Game) -> Text {
  match outcome {
    :walked => ""
    :probed(found) => "The thermometer settles at {heat.text(found)}. {opinion(found)}"
    :refilled => "You fill your empty pots with rye dough."
    :buried if game.stones.has(game.place) => "You lower the pot, and set your stone back over it."
    :buried => "You lower the pot, and shovel the ground back over it. Mark it with s."
    :dug_up | :cut => ""
    :lifted(straw) => "You lift the pot, and try the loaf with a straw. It comes out {straw.name}."
    :gave(order, stars) => "{orders.stars_text(stars)} {order.customer} {thanks(stars)}"
    :kept(loaf) if loaf.is_edible() => "You eat it warm, standing in the steam."
    :kept(_) => "The ravens will have it, if they're hungry enough."
    :opened_pit if game.must_cut() => "There's no pot here."
    :opened_pit => "There's no pot here. The open pit will cool the ground around it; d fills it."
    :filled_pit => "You fill the pit, and tread it down."
    :set_stone => "You stand a stone on end."
    :took_stone => "You tip the stone over."
    :wrote => ""
    :waited => "You stamp your feet and watch the steam."
    :slept => "You wake in the hut."
  }
}

// A loaf bakes above 60°, and scorches above 100°.
table opinion(found: Heat) -> Str {
  ..=14_999        => "Nothing here."
  15_000..=39_999  => "There's a channel not far off."
  40_000..=60_000  => "Close, but too cool to bake in."
  60_001..=69_999  => "Barely an oven. A loaf would take more than a day."
  70_000..=84_999  => "A slow oven."
  85_000..=100_000 => "A fine oven."
  else             => "Fierce enough to scorch."
}

table thanks(stars: Stars) -> Str {
  3    => "eats a slice with closed eyes, and says it's just like Grandmother's."
  2    => "says it's good bread, if not quite what was asked for."
  else => "takes it politely, and reaches for a lot of butter."
}
