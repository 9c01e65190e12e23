// The state of the interface: the game, and what she's being told.
import ./game { Action, Game, Outcome }
import ./heat { Heat, degree }

pub type Page = shore | notebook | writing

pub type App {
  pub readonly game: Game,
  pub readonly message: Text = "The shore steams in the frost. Somewhere under it is an oven.",
  pub readonly is_refusal: Bool = false,
  pub page: Page = :shore,
  pub draft: Text = "",
  pub shows_readings: Bool = true,
}

pub fn App.new(seed: u32) -> App { App { game: Game.new(seed) } }

pub fn App.act(edit self, action: Action) {
  outcome = @game.act(action) catch refusal {
    (@message, @is_refusal) = (refusal.message, true)
    return
  }

  (@message, @is_refusal) = (tell(outcome), false)
}

pub fn App.finish_writing(edit self) {
  words = replace(edit @draft, "")
  if not words.is_blank() { @act(:write(words.trim())) }
  @page = :notebook
}

fn tell(outcome: Outcome) -> Text {
  match outcome {
    :walked => ""
    :probed(found) => "The thermometer settles at {heat.text(found)}. {opinion(found)}"
    :refilled => "You fill your empty pots with rye dough."
    :buried => "You lower the pot, and shovel the ground back over it. Mark it with s."
    :lifted => ""
    :kept(loaf) if loaf.is_edible() => "You eat it warm, standing in the steam."
    :kept(_) => "The ravens will have it, if they're hungry enough."
    :opened_pit => "There's no pot here. The open pit will cool the ground around it; d fills it."
    :filled_pit => "You fill the pit, and tread it down."
    :set_stone => "You stand a stone on end."
    :took_stone => "You tip the stone over."
    :wrote => ""
    :waited => "You stamp your feet and watch the steam."
    :slept => "You wake in the hut."
  }
}

fn opinion(found: Heat) -> Str {
  match found.floor_div(degree) {
    ..=14 => "Nothing here."
    15..=39 => "There's a channel not far off."
    40..=69 => "Close, but too cool to bake in."
    70..=84 => "A slow oven."
    85..=99 => "A fine oven."
    else => "Fierce enough to scorch."
  }
}
