// A campaign's job board, and the rules for changing it. Nothing here reads a clock or a disk.
part board/planning
part board/stranding
part board/allowance
part board/drilling
part board/results
part board/laboratory

import json { Json }
import ./campaign { Terms }
import ./condition { Assay, Assays, Case, DeadEnds, comes_true, has_hit }
import ./forecast { forecast }
import ./hole { Hole, Plan, RushOrder, time_to_result }
import ./job { Job }
import ./refusal { Refusal }
import ./rig { Rig }
import ./units { Depth, Grade, Meters, Money, cents_for, cost_of }

pub data Board {
  terms: Terms,
  holes: Map<Text, Hole> = Map(),
  rigs: Map<Text, Rig> = Map(),
  assays: Assays = Map(),
}

// Whether a hole is wanted. It's worked out from the results each time, and never stored, so it
// can't fall behind them.
pub type Status = certain | undecided | canceled

pub fn status_of(hole: Hole, assays: Assays) -> Status {
  claim (result is :canceled)
    == (hole.is_withdrawn
      or every lucky: [Text] { not comes_true(hole.plan.drill_if, assays, lucky) })
  claim (result is :certain)
    == (not hole.is_withdrawn and condition.verdict(hole.plan.drill_if, assays) is :met)
  claim if result is :certain {
    every lucky: [Text] { comes_true(hole.plan.drill_if, assays, lucky) }
  }

  if hole.is_withdrawn { return :canceled }
  match condition.verdict(hole.plan.drill_if, assays) {
    :met => :certain
    :unknown => :undecided
    :failed => :canceled
  }
}

spec fn Board.differs_only_in(self, earlier: Board, hole: Str) -> Bool {
  identical(self, Board { ..earlier, holes: @holes }) and every other: Text {
    other == hole or @holes.get(other) == earlier.holes.get(other)
  }
}

// No hole, rig or result is removed, and each hole keeps its work.
pub spec fn Board.keeps_work_of(self, earlier: Board) -> Bool {
  if any name: Text { earlier.rigs.has(name) and not @rigs.has(name) } { return false }
  if any name: Text { earlier.assays.has(name) and not @assays.has(name) } { return false }
  every name: Text {
    if earlier.holes.get(name) is some(was) {
      @holes.get(name) is some(hole) and hole.keeps_work_of(was)
    }
  }
}
