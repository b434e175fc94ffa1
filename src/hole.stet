// One hole: what the geologist planned, and how far the drilling has come.
import json { Json }
import server/store
import ./condition { Condition }
import ./units { Grade, Length, Percent, Position }

pub data Plan is Json {
  meters: Length,
  position: Position,
  cutoff: Grade,          // The hole is a hit if its grade is at least this.
  odds_percent: Percent,  // The geologist's odds of a hit.
  drill_if: Condition = [],
}

// `number` is the hole's place in the order of planning.
pub type Hole { pub readonly number: Int, pub readonly plan: Plan }
pub Hole is store.Row

pub fn Hole.new(number: Int, plan: Plan) -> Hole { Hole { number, plan } }
