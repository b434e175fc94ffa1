// A campaign's job board, and the rules for changing it. Nothing here reads a clock or a disk.
import ./campaign { Terms }
import ./condition { Assays, Case }
import ./hole { Hole, Plan }
import ./refusal { Refusal }
import ./rig { Rig }

pub const max_holes = 1_000
pub const max_rigs = 100

pub data Board {
  terms: Terms,
  holes: Map<Text, Hole> = Map(),
  rigs: Map<Text, Rig> = Map(),
  assays: Assays = Map(),
}

// Whether a hole is wanted. It's worked out from the results each time, and never stored, so it
// can't fall behind them.
pub type Status = certain | undecided | canceled

pub fn status_of(hole: Hole, assays: Assays) -> Status {
  match condition.verdict(hole.plan.drill_if, assays) {
    :met => :certain
    :unknown => :undecided
    :failed => :canceled
  }
}

// Naming only earlier holes keeps two holes from waiting for each other.
fn Board.check_condition(self, cases: [Case], number: Int) {
  for name in condition.named_holes(cases) {
    source = @holes.get(name) else fail Refusal.bad_condition
    if source.number >= number { fail Refusal.bad_condition }
  }
}

pub fn Board.add_hole(edit self, name: Str, plan: Plan) {
  if @holes.has(name) { fail Refusal.name_taken }
  if @holes.size >= max_holes { fail Refusal.too_many_holes }

  number = @holes.size  // Holes are never removed.
  @check_condition(plan.drill_if, number)
  @holes[name] = Hole(number, plan)
}

pub fn Board.add_rig(edit self, name: Str, rig: Rig) {
  if @rigs.has(name) { fail Refusal.name_taken }
  if @rigs.size >= max_rigs { fail Refusal.too_many_rigs }

  @rigs[name] = rig
}
