// What each gamble and each rush cost. A gamble is a job that was claimed while its hole was
// undecided.
import json { Json }
import ./board { Board, Status, committed_to_undecided, rush_cents, status_of }
import ./condition { Assays }
import ./hole { Hole }
import ./job { Job, drilling_cents, job_cents }
import ./units { Meters, Money, Percentage }

pub type Outcome = open | won | lost

table outcome_of(status: Status) -> Outcome {
  :undecided => :open
  :certain   => :won
  :canceled  => :lost
}

pub data Gamble {
  hole: Text,
  rig: Text,
  claimed_at: Moment,
  chance_percent: Percentage,  // As it stood when the hole was claimed.
  is_chance_exact: Bool?,
  outcome: Outcome,
  is_stranded: Bool,
  is_replanned: Bool,  // Whether the hole's condition has changed since the claim.
  is_drilling: Bool,   // If so, there may be meters still to report.
  meters: Meters,
  move_cost: Money,
  drilling_cost: Money,
  cost: Money,
}

// `lost` bought nothing, `won` bought wanted holes early, and `open` could still go either way.
pub data Totals { open: Money, won: Money, lost: Money }

pub data Rush { hole: Text, ordered_at: Moment, fee: Money }

pub data Ledger is Json {
  allowance_meters: Meters,
  meters_at_risk: Meters,
  totals: Totals,
  gambles: List<Gamble>,
  rushes: List<Rush>,
  rush_fees: Money,  // These are no part of `totals`.
}

spec fn gambled_cents(job: Job) -> Int {
  if job.gamble_chance is none { 0 } else { job_cents(job) }
}

spec fn gambled_on(hole: Hole) -> Int {
  hole.past_jobs.sum(job => gambled_cents(job))
    + if hole.job is some(job) { gambled_cents(job) } else { 0 }
}

// What's been spent on gambles, in the holes that have this status.
spec fn spent(holes: [Hole], assays: Assays, status: Status) -> Int {
  holes.sum(hole => if status_of(hole, assays) == status { gambled_on(hole) } else { 0 })
}

// Whether a line is for the hole's job at this place, counting from its oldest.
spec fn Gamble.describes(self, hole: Hole, at: Int) -> Bool {
  job = hole.jobs().get(at) else return false
  @rig == job.rig
    and @claimed_at == job.claimed_at
    and @chance_percent == job.gamble_chance
    and @is_chance_exact == job.is_chance_exact
    and @is_replanned == (at < hole.replanned_jobs)
    and @meters == job.meters
    and @move_cost == job.move_cost
    and @drilling_cost.units == drilling_cents(job)
    and @cost.units == gambled_cents(job)
}

spec fn Gamble.is_a_job_of(self, hole: Hole) -> Bool {
  any at in 0..hole.jobs().size { @describes(hole, at) }
}

spec fn listed(gambles: [Gamble], outcome: Outcome) -> Int {
  gambles.sum(gamble => if gamble.outcome == outcome { gamble.cost.units } else { 0 })
}

// Whether each of a hole's gambles has a line.
spec fn has_lines_for(gambles: [Gamble], name: Str, hole: Hole) -> Bool {
  every at, job in hole.jobs() {
    job.gamble_chance is none
      or any gamble in gambles { gamble.hole == name and gamble.describes(hole, at) }
  }
}

fn gambles_on(name: Str, hole: Hole, outcome: Outcome, is_stranded: Bool) -> List<Gamble> {
  claim every gamble in result {
    gamble.hole == name
      and gamble.outcome == outcome
      and gamble.is_stranded == is_stranded
      and gamble.is_a_job_of(hole)
  }

  claim has_lines_for(result, name, hole)
  claim every other: Outcome {
    listed(result, other) == if other == outcome { gambled_on(hole) } else { 0 }
  }

  var gambles = List<Gamble>()
  jobs = hole.jobs()
  for at, job in jobs {
    invariant listed(gambles, outcome) == jobs[..at].sum(done => gambled_cents(done))

    chance_percent = job.gamble_chance else continue
    gambles.push(Gamble {
      hole: name,
      rig: job.rig,
      claimed_at: job.claimed_at,
      chance_percent,
      is_chance_exact: job.is_chance_exact,
      outcome,
      is_stranded,
      is_replanned: at < hole.replanned_jobs,
      is_drilling: at == hole.past_jobs.size,
      meters: job.meters,
      move_cost: job.move_cost,
      drilling_cost: job.drilling_cost(),
      cost: job.cost(),
    })
  }

  gambles
}

spec fn Rush.describes(self, name: Str, hole: Hole) -> Bool {
  @hole == name
    and hole.rush is some(order)
    and @ordered_at == order.ordered_at
    and @fee == order.fee
}

// Oldest first.
fn rushes_on(board: Board) -> List<Rush> {
  claim every rush in result {
    board.holes.get(rush.hole) is some(hole) and rush.describes(rush.hole, hole)
  }

  claim every name, hole in board.holes {
    hole.rush is none or any rush in result { rush.describes(name, hole) }
  }

  var rushes = List<Rush>()
  for name, hole in board.holes {
    order = hole.rush else continue
    rushes.push(Rush { hole: name, ordered_at: order.ordered_at, fee: order.fee })
  }

  rushes.sorted_by(rush => board.holes[rush.hole].rush?.number else panic("it was rushed"))
}

pub fn ledger(board: Board) -> Ledger {
  claim result.totals.open.units == spent(board.holes.values(), board.assays, :undecided)
  claim result.totals.won.units == spent(board.holes.values(), board.assays, :certain)
  claim result.totals.lost.units == spent(board.holes.values(), board.assays, :canceled)

  // The lines add up to the totals, so no cost is listed twice.
  claim listed(result.gambles, :open) == result.totals.open.units
  claim listed(result.gambles, :won) == result.totals.won.units
  claim listed(result.gambles, :lost) == result.totals.lost.units

  // Each line is a gamble that was made, and each gamble has a line.
  claim every gamble in result.gambles {
    board.holes.get(gamble.hole) is some(hole)
      and gamble.outcome == outcome_of(status_of(hole, board.assays))
      and gamble.is_a_job_of(hole)
  }

  claim every name, hole in board.holes { has_lines_for(result.gambles, name, hole) }

  // The manager is shown each gamble that's stranded.
  claim every gamble in result.gambles {
    board.holes.get(gamble.hole) is some(hole) and gamble.is_stranded == board.is_stranded(hole)
  }

  claim result.rushes == rushes_on(board) and result.rush_fees.units == rush_cents(board.holes)
  claim result.allowance_meters == board.terms.allowance_meters
  claim result.meters_at_risk.units == committed_to_undecided(board.holes, board.assays)

  stranding = board.trace_stranding()
  var gambles = List<Gamble>()
  for name, hole in board.holes {
    // Each line so far is a gamble that was made.
    invariant every gamble in gambles {
      board.holes.get(gamble.hole) is some(done)
        and gamble.outcome == outcome_of(status_of(done, board.assays))
        and gamble.is_a_job_of(done)
    }

    // Each hole that's done has its lines.
    invariant every key, done in board.holes { _rest.has(key) or has_lines_for(gambles, key, done) }

    // What's listed and what's still to come make up all that was spent.
    invariant every status: Status {
      left = board.holes.values()[board.holes.size - _rest.size()..]
      listed(gambles, outcome_of(status)) + spent(left, board.assays, status)
        == spent(board.holes.values(), board.assays, status)
    }

    outcome = outcome_of(status_of(hole, board.assays))
    gambles += gambles_on(name, hole, outcome, stranding.is_stranded(hole))
  }

  gambles.sort_by(gamble => gamble.claimed_at)
  Ledger {
    allowance_meters: board.terms.allowance_meters,
    meters_at_risk: board.meters_at_risk(),
    totals: Totals {
      open: total(gambles, :open),
      won: total(gambles, :won),
      lost: total(gambles, :lost),
    },
    gambles,
    rushes: rushes_on(board),
    rush_fees: board.rush_fees(),
  }
}

fn total(gambles: [Gamble], outcome: Outcome) -> Money {
  claim result.units == listed(gambles, outcome)

  gambles.filter(gamble => gamble.outcome == outcome).sum(gamble => gamble.cost)
}
