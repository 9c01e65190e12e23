// The baker on her shore, and all that she can do. This module knows nothing about the screen.
import random
import ./clock { Turn, last_turn, turns_per_hour }
import ./grid { Direction, Place }
import ./heat { Heat }
import ./notebook { Entry, Note, Notebook }
import ./shore { Shore }

const dawn_hour = 7
const dusk_hour = 21

const turns_to_probe = 2

pub type Action = walk(Direction) | probe | write(Text) | wait | sleep

// What came of an action, for the screen to tell.
pub type Outcome = walked | probed(Heat) | wrote | waited | slept

pub table Refusal | message: Str {
  week_is_over    | "The week is over."
  no_time         | "There's no time for that before the feast."
  dark            | "It's too dark to work. Press z to go home and sleep."
  lava            | "The lava field is too rough to cross."
  deep_water      | "The lake is too deep to wade."
}

pub type Game {
  pub readonly shore: Shore,
  pub readonly place: Place,
  pub readonly notebook: Notebook = Notebook.new(),
}

pub fn Game.new(seed: u32) -> Game {
  var rng = random.new(seed)
  shore = Shore.new(edit rng)
  Game { place: shore.land.hut, shore }
}

pub fn Game.now(self) -> Turn { @shore.now }

pub fn Game.is_dark(self) -> Bool { not (dawn_hour <= clock.hour_of(@now()) < dusk_hour) }

pub fn Game.is_over(self) -> Bool { @now() == last_turn }

// Fails with a Refusal, and changes nothing, if she can't do that now.
pub fn Game.act(edit self, action: Action) -> Outcome {
  if @is_over() { fail Refusal.week_is_over }
  if @is_dark() and action is not :sleep | :write(_) { fail Refusal.dark }
  match action {
    :walk(direction) => @walk(direction)
    :probe => @probe()
    :write(words) => @write(words)
    :wait => @wait()
    :sleep => @sleep()
  }
}

fn Game.walk(edit self, direction: Direction) -> Outcome {
  next = grid.step(@place, direction) else fail Refusal.lava
  if @shore.land.is_lake(next) { fail Refusal.deep_water }
  turns = if @shore.above_water(next) <= 0 { 2 } else { 1 }
  @need_time(turns)
  @pass(turns)
  @place = next
  :walked
}

// The reading is taken once the thermometer has settled, and that's the time that she notes.
fn Game.probe(edit self) -> Outcome {
  @need_time(turns_to_probe)
  @pass(turns_to_probe)
  found = @shore.heats[@place]
  @note(:reading(found))
  :probed(found)
}

fn Game.write(edit self, words: Str) -> Outcome {
  @note(:remark(words))
  :wrote
}

// She waits for the next full hour.
fn Game.wait(edit self) -> Outcome {
  @pass(turns_per_hour - @now() % turns_per_hour)
  :waited
}

// She goes home from wherever she is. On Saturday she sleeps until the feast.
fn Game.sleep(edit self) -> Outcome {
  morning = (clock.day_of(@now()) + 1) * clock.turns_per_day + dawn_hour * turns_per_hour
  @pass(min(morning, last_turn) - @now())
  @place = @shore.land.hut
  :slept
}

fn Game.note(edit self, take note: Note) {
  @notebook.add(Entry { turn: @now(), place: @place, note })
}

fn Game.need_time(self, turns: Int) {
  if turns > last_turn - @now() { fail Refusal.no_time }
}

fn Game.pass(edit self, turns: Int) {
  for _ in 0..turns { @shore.pass_turn() }
}
