// One hole: what the geologist planned, and how far the drilling has come.
import json { Json }
import server/store
import ./condition { Condition }
import ./units { Depth, Grade, Length, Money, Percent, Position, Price }

pub data Plan is Json {
  meters: Length,
  position: Position,
  cutoff: Grade,          // The hole is a hit if its grade is at least this.
  odds_percent: Percent,  // The geologist's odds of a hit.
  drill_if: Condition = [],
}

// One rig's stay on a hole, from its claim until it leaves. It keeps the prices of the day of the
// claim, so that a new contract doesn't change what earlier work cost.
pub data Job {
  rig: Text,
  claimed_at: Moment,
  price_per_meter: Price,
  move_cost: Money,
  meters: Depth = 0,  // What this rig has drilled here.
}

pub type Hole {
  pub readonly number: Int,  // Its place in the order of planning.
  pub readonly plan: Plan,
  pub readonly job: Job? = none,
}

pub Hole is store.Row

pub fn Hole.new(number: Int, plan: Plan) -> Hole { Hole { number, plan } }

// A rig that holds a hole is expected to drill all of it.
pub fn Hole.committed_meters(self) -> Depth {
  if @job is none { 0 } else { @plan.meters }
}

pub fn Hole.start(edit self, job: Job) {
  proved require @job is none

  @job = job
}
