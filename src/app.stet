// The state of the interface: the game, and what she's being told.
import ./game { Action, Game, Outcome }

pub type App {
  pub readonly game: Game,
  pub readonly message: Text = "The shore steams in the frost. Somewhere under it is an oven.",
  pub readonly is_refusal: Bool = false,
}

pub fn App.new(seed: u32) -> App { App { game: Game.new(seed) } }

pub fn App.act(edit self, action: Action) {
  outcome = @game.act(action) catch refusal {
    (@message, @is_refusal) = (refusal.message, true)
    return
  }

  (@message, @is_refusal) = (tell(outcome), false)
}

fn tell(outcome: Outcome) -> Text {
  match outcome {
    :walked => ""
    :waited => "You stamp your feet and watch the steam."
    :slept => "You wake in the hut."
  }
}
