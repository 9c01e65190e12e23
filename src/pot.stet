// A pot of dough, with the record of each hole that it has been in.
import ./clock { Turn, turns_per_hour }
import ./grid { Place }
import ./heat { Heat }
import ./loaf { Loaf }

const most_turns_out = 2 * turns_per_hour

// `temperatures` has one for each turn since the pot was covered, until it's taken out.
pub data Burial { place: Place, buried_at: Turn, temperatures: List<Heat> = [] }

// `earlier` has the oldest first.
pub data Pot { earlier: List<Burial> = [], latest: Burial }

// That's the turn when the pot was taken out, or the present one if it's still down.
pub fn Burial.until(self) -> Int { @buried_at + @temperatures.size }

pub fn Pot.first_buried_at(self) -> Turn { @earlier.first()?.buried_at else @latest.buried_at }

// Returns the heat of every turn that it has spent in the ground, end to end.
pub fn Pot.temperatures(self) -> List<Heat> {
  claim result == end_to_end(@earlier) + @latest.temperatures

  @earlier.flat_map(burial => burial.temperatures) + @latest.temperatures
}

spec fn end_to_end(burials: [Burial]) -> [Heat] {
  last = burials.last() else return []
  end_to_end(burials[..burials.size - 1]) + last.temperatures
}

// Each burial ends before the next begins, so together they're no longer than the week so far.
pub spec fn Pot.counts_no_turn_twice(self) -> Bool {
  (every index in 1..@earlier.size { @earlier[index - 1].until() <= @earlier[index].buried_at })
    and (if @earlier.last() is some(previous) { previous.until() <= @latest.buried_at })
    and end_to_end(@earlier).size <= @latest.buried_at
}

// Returns the loaf that she'd find if she cut it now. The claims spell this out, so as to check it.
pub fn Pot.loaf(self) -> Loaf { Loaf.of(@temperatures()) }

pub fn Pot.turns_buried(self) -> Int { @temperatures().size }

pub fn Pot.turns_out(self, now: Turn) -> Int { now - @latest.until() }

// A loaf that has set can't be buried again.
pub fn Pot.has_set(self, now: Turn) -> Bool { @turns_out(now) > most_turns_out }

// However long a pot was out, it starts in its next hole with just the record that it had.
pub proof fn time_out_counts_for_nothing(lifted: Pot, buried: Pot) {
  require buried.earlier == lifted.earlier + [lifted.latest], buried.latest.temperatures.is_empty()

  claim buried.temperatures() == lifted.temperatures()
  claim buried.first_buried_at() == lifted.first_buried_at()
}
