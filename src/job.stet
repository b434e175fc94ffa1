// One rig's stay on a hole, and what it costs.
import ./units { Depth, Money, Percentage, Price, cents_for, cost_of }

// A job lasts from its claim until the rig leaves. It keeps the prices of the day of the claim, so
// that a new contract doesn't change what earlier work cost.
pub data Job {
  rig: Text,
  claimed_at: Moment,
  price_per_meter: Price,
  move_cost: Money,
  gamble_chance: Percentage? = none,  // If the hole was undecided, its chance of being confirmed.
  meters: Depth = 0,                  // What this rig has drilled here.
  is_chance_exact: Bool? = none,      // A gamble that was stored by an early release has none.
}

pub spec fn drilling_cents(job: Job) -> Int { cents_for(job.meters, job.price_per_meter) }

// A job costs its move and its meters. Standby is no part of it.
pub spec fn job_cents(job: Job) -> Int { job.move_cost.units + drilling_cents(job) }

pub fn Job.drilling_cost(self) -> Money {
  claim result.units == drilling_cents(self)

  cost_of(@meters, @price_per_meter)
}

pub fn Job.cost(self) -> Money {
  claim result.units == job_cents(self)

  @move_cost + @drilling_cost()
}
