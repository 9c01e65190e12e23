// The baker on her shore, and all that she can do. This module knows nothing about the screen.
part game_rules

import random
import ./clock { Turn, last_turn, turns_per_hour }
import ./grid { Direction, Place }
import ./heat { Heat }
import ./loaf { Loaf, Straw }
import ./notebook { Entry, Note, Notebook }
import ./orders { Order, Orders, Stars }
import ./pot { Burial, Pot }
import ./shore { Shore }

const dawn_hour = 7
const dusk_hour = 21

const turns_to_probe = 2
const turns_to_dig = 2
const turns_to_fill = 1

pub const pot_count = 4

// She can take a pot out of the ground in two ways. `dig` digs it up and cuts its loaf at once, and
// `lift` leaves it uncut in her hands.
pub type Action =
  | walk(Direction)
  | probe
  | bury
  | dig
  | lift
  | cut
  | mark
  | give(order: Int)
  | keep
  | write(Text)
  | wait
  | sleep

// What came of an action, for the screen to tell.
pub type Outcome =
  | walked
  | refilled
  | probed(Heat)
  | buried
  | dug_up
  | lifted(Straw)
  | cut
  | opened_pit
  | filled_pit
  | gave(Order, Stars)
  | kept(Loaf)
  | set_stone
  | took_stone
  | wrote
  | waited
  | slept

pub table Refusal | message: Str {
  week_is_over    | "The week is over."
  no_time         | "There's no time for that before the feast."
  dark            | "It's too dark to work. Press z to go home and sleep."
  lava            | "The lava field is too rough to cross."
  deep_water      | "The lake is too deep to wade."
  hut_floor       | "That's the floor of your hut."
  flooded         | "The hole would fill with water."
  no_dough        | "You have no dough. Empty pots are filled again at the hut."
  occupied        | "Your spade rings on a lid. There's a pot here already."
  no_pot_here     | "There's no pot here to lift."
  has_uncut_pot   | "You're carrying an uncut pot already. Bury it or cut it first."
  no_uncut_pot    | "You aren't carrying an uncut pot."
  has_set         | "That loaf has set, and can't be buried again. Cut it first, with c."
  loaf_on_board   | "Decide what to do with the loaf first."
  no_loaf         | "You have no loaf."
  not_open        | "Nobody is waiting for that order."
  inedible        | "Nobody would thank you for that loaf."
}

pub type Game {
  pub readonly shore: Shore,
  pub readonly orders: Orders,
  pub readonly place: Place,
  pub readonly notebook: Notebook = Notebook.new(),
  pub readonly stones: List<Place> = [],
  // The pot that she has just cut, until she has decided what to do with its loaf.
  pub readonly on_board: Pot? = none,
  // The pots that she carries.
  pub readonly full_pots: Size = pot_count,
  pub readonly empty_pots: Size = 0,
  pub readonly uncut: Pot? = none,
}
  // No pot is ever lost.
  claim @full_pots + @empty_pots + @shore.pots.size + (if @uncut is none { 0 } else { 1 }) == 4

  // No pot is hidden under another, or under the hut.
  claim @shore.pots.all_distinct(pot => pot.latest.place)
  claim every pot in @shore.pots { pot.latest.place != @shore.land.hut }

  // Nor does the hut hide a pit.
  claim not @shore.pits.has(@shore.land.hut)

  // Every reading in the notebook is the heat that its place had at the time that it gives.
  claim every entry in @notebook.entries {
    if entry.note is :reading(found) { shore.had_heat(@shore.past, entry.turn, entry.place, found) }
  }

  // A loaf that's out of the ground has felt every turn of each of its burials.
  claim if @on_board is some(pot) { shore.has_felt_the_ground(pot, @shore.past) }
  claim if @uncut is some(pot) { shore.has_felt_the_ground(pot, @shore.past) }

  // No method rewrites the notebook, the past, the land or the weather. `act` has the other rules.
  claim every method {
    (old @notebook.entries).is_prefix_of(@notebook.entries)
      and (old @shore.past).is_prefix_of(@shore.past)
      and identical(@shore.land, old @shore.land)
      and identical(@shore.weather, old @shore.weather)
  }

pub fn Game.new(seed: u32) -> Game {
  // She finds the shore untouched, so every pit and pot in it is her own.
  claim result.minute() == minute_of(0, 8) and result.full_pots == 4
  claim result.shore.pits.is_empty() and result.notebook.entries.is_empty()

  var rng = random.new(seed)
  shore = Shore.new(edit rng)
  Game { place: shore.land.hut, shore, orders: Orders.new(edit rng) }
}

pub fn Game.now(self) -> Turn { @shore.now }

pub fn Game.is_dark(self) -> Bool { not (dawn_hour <= clock.hour_of(@now()) < dusk_hour) }

pub fn Game.is_over(self) -> Bool {
  claim result == @has_ended()

  @on_board is none and not @must_cut() and (@now() == last_turn or @orders.are_settled(@now()))
}

// The feast waits for the pot that she carries, and cutting it is then all that she can do.
pub fn Game.must_cut(self) -> Bool {
  claim result == @is_keeping_the_feast_waiting()

  @now() == last_turn and @on_board is none and @uncut is not none
}

// Fails with a Refusal, and changes nothing, if she can't do that now.
pub fn Game.act(edit self, action: Action) -> Outcome {
  claim never panics
  claim succeeds == (old self).allows(action)
  claim if fails { identical(self, old self) }

  // Each action takes just its own time, and only a step or sleep moves her.
  claim if succeeds {
    @minute() == (old self).minute() + (old self).minutes_for(action)
  }

  claim if succeeds { @place == (old self).destination(action) }

  // A pit opens or closes only under her spade. Digging opens one in whole ground that has no pot,
  // and any other spadework leaves the ground whole.
  spec uses_spade = succeeds and action is :dig | :lift | :bury
  claim every place: Place {
    @shore.pits.has(place)
      == if uses_spade and place == old @place {
        action is :dig and not (old @shore.pits).has(place) and not (old self).is_on_a_pot()
      } else {
        (old @shore.pits).has(place)
      }
  }

  // Nor does she touch the heat in passing. Every turn that goes by follows the one rule, with the
  // pits that were open already and the hole that she's working in.
  spec pits = if uses_spade { shore.with_pit(old @shore.pits, old @place) } else { old @shore.pits }
  claim every turn in old @shore.now..@shore.now { @shore.followed_the_rule(turn, pits) }

  // A probe tells her the heat under her feet.
  claim if succeeds and action is :probe { result == :probed(@shore.heats[@place]) }

  // The notebook gets one true entry for each probe, burial, straw, loaf or remark, and no others.
  claim @notebook.entries
    == if succeeds and @note_after(action, had_uncut_pot: old @uncut is not none) is some(note) {
      old @notebook.entries + [Entry { turn: @shore.now, place: @place, note }]
    } else {
      old @notebook.entries
    }

  // A pot stays where it was buried, unless she digs there. Then it's on the board, or uncut.
  claim every pot in old @shore.pots {
    (any kept in @shore.pots { is_same_pot(pot, kept) })
      or (action is :dig | :lift
        and pot.latest.place == @place
        and @taken_out_by(action) is some(taken)
        and is_same_pot(pot, taken))
  }

  // Only burying adds a pot. It's under her feet, and its new record starts once it's covered.
  // It's the uncut pot if she had one, with all of its burials, and otherwise fresh dough.
  claim if succeeds and action is :bury {
    @shore.pots.last() is some(pot)
      and pot.latest == Burial { place: @place, buried_at: @shore.now }
      and if old @uncut is some(moved) {
        pot.earlier == moved.earlier + [moved.latest]
      } else {
        pot.earlier.is_empty()
      }
  }

  claim every pot in @shore.pots {
    (any earlier in old @shore.pots { is_same_pot(pot, earlier) })
      or (action is :bury and pot.latest.place == @place)
  }

  // Digging over a pot always takes it out, and its record runs until it's out.
  spec takes_out = succeeds and action is :dig | :lift and (old self).is_on_a_pot()
  claim if takes_out {
    @taken_out_by(action) is some(pot)
      and pot.latest.place == @place
      and pot.latest.until() == @shore.now
      and not @is_on_a_pot()
  }

  // She's told what the straw shows, and nothing happens to the pot while she carries it.
  claim if succeeds and action is :lift {
    @uncut is some(pot) and result == :lifted(straw_from(pot))
  } else if succeeds and action is :cut | :bury {
    @uncut is none
  } else {
    @uncut == old @uncut
  }

  // A loaf that's cut stays on the board until it's used, just once.
  spec cuts = (takes_out and action is :dig) or (succeeds and action is :cut)
  claim if cuts {
    @on_board is not none and if action is :cut { @on_board == old @uncut }
  } else if succeeds and action is :give(_) | :keep {
    @on_board is none
  } else {
    @on_board == old @on_board
  }

  // A pot that's cut stays empty until she's at home.
  claim if succeeds and action is :walk(_) | :sleep | :cut and @place == @shore.land.hut {
    @empty_pots == 0
  } else {
    @empty_pots == old @empty_pots + if cuts { 1 } else { 0 }
  }

  // A stone stands until she tips it over, or takes out the pot under it.
  claim every place: Place {
    @stones.has(place)
      == if succeeds and action is :mark and place == @place {
        not (old @stones).has(place)
      } else {
        (old @stones).has(place) and not (takes_out and place == @place)
      }
  }

  // Whenever she buries a pot she can go on to mark it, unless the week is over.
  claim if succeeds and action is :bury { @allows(:mark) or @has_ended() }

  // Likewise, she can always fill a pit that she has just opened, unless the feast has begun.
  claim if succeeds and result == :opened_pit {
    @allows(:dig) or @has_ended() or @is_keeping_the_feast_waiting()
  }

  // A loaf that she gives fills the order that she named.
  claim if succeeds and action is :give(index) {
    @orders.all.get(index) is some(order)
      and order.stars is some(stars)
      and result == :gave(order, stars)
  }

  // An order changes only when it's open and she gives it the loaf from the board.
  claim @orders.all.size == (old @orders.all).size
  claim every index, before in old @orders.all {
    @orders.all[index] == before
      or (action == :give(index)
        and before.stars is none
        and before.placed <= @shore.now <= before.due
        and @on_board is none
        and old @on_board is some(pot)
        and Loaf.of(pot.temperatures()).is_edible()
        and @orders.all[index]
          == Order { ..before, stars: before.wish.stars_for(Loaf.of(pot.temperatures())) })
  }

  if @is_over() { fail Refusal.week_is_over }
  if @on_board is not none and action is not :give(_) | :keep | :write(_) {
    fail Refusal.loaf_on_board
  }

  if @must_cut() and action is not :cut { fail Refusal.no_time }
  if @is_dark() and @needs_daylight(action) { fail Refusal.dark }

  match action {
    :walk(direction) => @walk(direction)
    :probe => @probe()
    :bury => @bury()
    :dig => @dig()
    :lift => @lift()
    :cut => @cut()
    :mark => @mark()
    :give(index) => @give(index)
    :keep => @keep()
    :write(words) => @write(words)
    :wait => @wait()
    :sleep => @sleep()
  }
}

// This is here only for its claims. They follow from `act`'s, whose own proof has no room for more.
pub fn no_action_loses_a_loaf(edit game: Game, action: Action) {
  claim every pot in old game.shore.pots { game.still_has(pot) }
  claim if old game.uncut is some(pot) { game.still_has(pot) }

  // Nor is one doubled. A loaf comes only from fresh dough, and goes only when it's used.
  claim game.loaf_count() - (old game).loaf_count() == match action {
    :bury => old game.full_pots - game.full_pots
    :give(_) | :keep if succeeds => -1
    else => 0
  }

  _ = game.act(action)
}

fn Game.needs_daylight(self, action: Action) -> Bool {
  match action {
    :walk(_) | :probe | :bury | :lift | :wait => true
    :dig => @shore.has_pot(@place) or not @shore.pits.has(@place)
    :cut | :mark | :sleep | :give(_) | :keep | :write(_) => false
  }
}

fn Game.walk(edit self, direction: Direction) -> Outcome {
  proved require @on_board is none

  next = grid.step(@place, direction) else fail Refusal.lava
  if @shore.land.is_lake(next) { fail Refusal.deep_water }
  turns = @slowed_by_water(next, 1)
  @need_time(turns)
  @pass(turns)
  @place = next
  if next != @shore.land.hut or @empty_pots == 0 { return :walked }
  @refill_pots()
  :refilled
}

// The reading is taken once the thermometer has settled, and that's the time that she notes.
fn Game.probe(edit self) -> Outcome {
  proved require @on_board is none

  @need_time(turns_to_probe)
  @pass(turns_to_probe)
  found = @shore.heats[@place]
  @note(:reading(found))
  :probed(found)
}

// An uncut pot always goes before fresh dough. A pit that's already open saves her the digging.
fn Game.bury(edit self) -> Outcome {
  proved require @on_board is none

  if @uncut is some(pot) and pot.has_set(@now()) { fail Refusal.has_set }
  @need_diggable_ground()
  if @shore.has_pot(@place) { fail Refusal.occupied }
  if @uncut is none and @full_pots == 0 { fail Refusal.no_dough }
  turns = turns_to_fill + if @shore.pits.has(@place) { 0 } else { turns_to_dig }
  @need_time(turns)

  @shore.open_pit(@place)
  @pass(turns)
  @shore.fill_pit(@place)
  if @uncut.take() is some(pot) {
    @shore.bury(@place, earlier: pot.earlier + [pot.latest])
    @note(:buried_again)
  } else {
    @shore.bury(@place)
    @full_pots -= 1
    @note(:buried)
  }

  :buried
}

// The spade digs up a pot if there's one here. Otherwise it opens a pit, or fills one.
fn Game.dig(edit self) -> Outcome {
  proved require @on_board is none

  if @shore.has_pot(@place) {
    @dig_down_to_pot()
    pot = @shore.take_out_pot(@place)
    @empty_pots += 1
    @put_on_board(pot)
    return :dug_up
  }

  if @shore.pits.has(@place) {
    @pass(turns_to_fill)
    @shore.fill_pit(@place)
    return :filled_pit
  }

  @need_diggable_ground()
  @need_time(turns_to_dig)
  @shore.open_pit(@place)
  @pass(turns_to_dig)
  :opened_pit
}

fn Game.lift(edit self) -> Outcome {
  proved require @on_board is none

  if @uncut is not none { fail Refusal.has_uncut_pot }
  if not @shore.has_pot(@place) { fail Refusal.no_pot_here }
  @dig_down_to_pot()
  pot = @shore.take_out_pot(@place)
  @uncut = pot
  straw = pot.loaf().straw()
  @note(:lifted(pot.turns_buried(), straw))
  :lifted(straw)
}

// The spadework that `dig` and `lift` share. It works under water too, so that a flood can spoil a
// loaf but never take its pot.
fn Game.dig_down_to_pot(edit self) {
  proved require @on_board is none, @shore.has_pot(@place)

  turns = @slowed_by_water(@place, turns_to_dig)
  @need_time(turns)

  @shore.open_pit(@place)
  @pass(turns)
  @shore.fill_pit(@place)
  @remove_stone()
}

fn Game.cut(edit self) -> Outcome {
  pot = @uncut.take() else fail Refusal.no_uncut_pot
  @empty_pots += 1
  if @place == @shore.land.hut { @refill_pots() }
  @put_on_board(pot)
  :cut
}

fn Game.put_on_board(edit self, take pot: Pot) {
  proved require shore.has_felt_the_ground(pot, @shore.past)

  @note(:cut(pot.turns_buried(), pot.loaf()))
  @on_board = pot
}

fn Game.give(edit self, index: Int) -> Outcome {
  pot = @on_board else fail Refusal.no_loaf
  stars = @orders.fill(index, pot.loaf(), @now()) catch rejection {
    fail match rejection {
      :not_open => Refusal.not_open
      :inedible => Refusal.inedible
    }
  }

  @on_board = none
  :gave(@orders.all[index], stars)
}

fn Game.keep(edit self) -> Outcome {
  pot = @on_board.take() else fail Refusal.no_loaf
  :kept(pot.loaf())
}

// She sets a stone here, or takes away the one that's here. Neither takes any time.
fn Game.mark(edit self) -> Outcome {
  if @stones.has(@place) {
    @remove_stone()
    return :took_stone
  }

  if @place == @shore.land.hut { fail Refusal.hut_floor }
  @stones.push(@place)
  :set_stone
}

fn Game.remove_stone(edit self) { @stones.retain(stone => stone != @place) }

fn Game.write(edit self, words: Str) -> Outcome {
  @note(:remark(words))
  :wrote
}

// She waits for the next full hour.
fn Game.wait(edit self) -> Outcome {
  proved require @on_board is none

  @pass(turns_per_hour - @now() % turns_per_hour)
  :waited
}

// She goes home from wherever she is. On Saturday she sleeps until the feast.
fn Game.sleep(edit self) -> Outcome {
  proved require @on_board is none

  morning = (clock.day_of(@now()) + 1) * clock.turns_per_day + dawn_hour * turns_per_hour
  @pass(min(morning, last_turn) - @now())
  @place = @shore.land.hut
  @refill_pots()
  :slept
}

fn Game.refill_pots(edit self) { (@full_pots, @empty_pots) = (@full_pots + @empty_pots, 0) }

fn Game.slowed_by_water(self, place: Place, turns: Int) -> Int {
  if @shore.above_water(place) <= 0 { 2 * turns } else { turns }
}

fn Game.need_diggable_ground(self) {
  if @place == @shore.land.hut { fail Refusal.hut_floor }
  if @shore.above_water(@place) <= 0 { fail Refusal.flooded }
}

fn Game.note(edit self, take note: Note) {
  proved require if note is :reading(found) { found == @shore.heats[@place] }

  @notebook.add(Entry { turn: @now(), place: @place, note })
}

fn Game.need_time(self, turns: Int) {
  if turns > last_turn - @now() { fail Refusal.no_time }
}

fn Game.pass(edit self, turns: Int) {
  proved require @on_board is none

  claim (old @shore.past).is_prefix_of(@shore.past)
  claim @shore.now == old @shore.now + max(turns, 0) and @shore.pits == old @shore.pits
  claim identical(@shore.land, old @shore.land) and identical(@shore.weather, old @shore.weather)
  claim every turn in old @shore.now..@shore.now { @shore.followed_the_rule(turn, @shore.pits) }

  for _ in 0..turns { @shore.pass_turn() }
}
