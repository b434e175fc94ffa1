// How many meters are committed to undecided holes, and how many more may be.
part of board

// The spec's "meters committed to undecided holes": all of each one that a rig is on, and what has
// been drilled of the others.
pub spec fn committed_to_undecided(holes: Map<Text, Hole>, assays: Assays) -> Int {
  holes.values().sum(hole => undecided_centimeters(hole, assays))
}

pub spec fn undecided_centimeters(hole: Hole, assays: Assays) -> Int {
  if hole.is_withdrawn or condition.verdict(hole.plan.drill_if, assays) is not :unknown { return 0 }
  if hole.job is none { hole.depth.units } else { hole.plan.meters.units }
}

pub fn Board.meters_at_risk(self) -> Meters {
  claim result.units == committed_to_undecided(@holes, @assays)

  var total: Meters = 0
  for _, hole in @holes {
    if status_of(hole, @assays) is :undecided { total += hole.committed_meters() }
  }

  total
}

// What's left of the allowance. It's negative if the allowance is exceeded, as it can be once the
// manager has lowered it.
pub fn Board.spare_meters(self) -> Meters { @terms.allowance_meters - @meters_at_risk() }
