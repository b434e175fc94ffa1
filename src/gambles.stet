// What each gamble cost. A gamble is a job that was claimed while its hole was undecided.
import json { Json }
import ./board { Board, Status, status_of }
import ./units { Meters, Money, Percentage }

pub type Outcome = open | won | lost

table outcome_of(status: Status) -> Outcome {
  :undecided => :open
  :certain   => :won
  :canceled  => :lost
}

pub data Gamble {
  hole: Text,
  rig: Text,
  claimed_at: Moment,
  chance_percent: Percentage,  // As it stood when the hole was claimed.
  outcome: Outcome,
  is_drilling: Bool,  // If so, there may be meters still to report.
  meters: Meters,
  move_cost: Money,
  drilling_cost: Money,
  cost: Money,
}

// `lost` bought nothing, `won` bought wanted holes early, and `open` could still go either way.
pub data Totals { open: Money, won: Money, lost: Money }

pub data Ledger is Json {
  allowance_meters: Meters,
  meters_at_risk: Meters,
  totals: Totals,
  gambles: List<Gamble>,
}

pub fn ledger(board: Board) -> Ledger {
  var gambles = List<Gamble>()
  for name, hole in board.holes {
    outcome = outcome_of(status_of(hole, board.assays))
    for at, job in hole.jobs() {
      chance_percent = job.gamble_chance else continue
      drilling_cost =
        job.price_per_meter.mul(job.meters, :half_even) else panic("prices and depths are limited")
      gambles.push(Gamble {
        hole: name,
        rig: job.rig,
        claimed_at: job.claimed_at,
        chance_percent,
        outcome,
        is_drilling: at == hole.past_jobs.size,
        meters: job.meters,
        move_cost: job.move_cost,
        drilling_cost,
        cost: job.move_cost + drilling_cost,
      })
    }
  }

  gambles.sort_by(gamble => gamble.claimed_at)
  Ledger {
    allowance_meters: board.terms.allowance_meters,
    meters_at_risk: board.meters_at_risk(),
    totals: Totals {
      open: total(gambles, :open),
      won: total(gambles, :won),
      lost: total(gambles, :lost),
    },
    gambles,
  }
}

fn total(gambles: [Gamble], outcome: Outcome) -> Money {
  gambles.filter(gamble => gamble.outcome == outcome).sum(gamble => gamble.cost)
}
