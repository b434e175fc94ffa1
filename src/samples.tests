// Boards for the tests of the modules that need no server.
import ./board { Board }
import ./campaign { Terms }
import ./condition { Case, Condition }
import ./hole { Plan }
import ./rig { Rig }
import ./units { Coordinate, Length, Percent, Position }

pub fn on_day(day: Int) -> Moment { Moment.epoch() + 24h * day }

pub const either: Condition = [Case { hits: ["A"] }, Case { hits: ["B"] }]

// A hole on a line that runs east, whose cutoff is 1.
pub fn plan(
  meters: Length,
  east: Coordinate,
  drill_if: Condition = [],
  odds: Percent = 50,
) -> Plan {
  Plan { meters, position: Position { east, north: 0 }, cutoff: 1, odds_percent: odds, drill_if }
}

// Has rigs R1 and R2, and no holes. Results take 20 days.
pub fn empty_board() -> Board {
  rig = Rig {
    position: Position { east: 0, north: 0 },
    meters_per_day: 20,
    price_per_meter: 100,
    standby_per_day: 1_000,
    move_fee: 500,
    move_per_km: 100,
  }

  terms = Terms { title: "North Ridge", allowance_meters: 1_000, lab_days: 20 }
  Board { terms, rigs: Map.of_pairs([("R1", rig), ("R2", rig)]) }
}

// Has R1 drill the whole of a hole, so that it's finished on `day`.
pub fn drill(edit board: Board, name: Str, day: Int) {
  board.grant_claim("R1", name, on_day(day))
  board.report("R1", name, board.holes[name].plan.meters, none, on_day(day))
}

// The brief's example. A's result is due on day 20 and B's on day 25, and the rigs are where those
// two were drilled. C is 200 m deep and 1 km away, and is wanted if either hits.
pub fn three_holes(odds_of_a: Percent, odds_of_b: Percent) -> Board {
  var board = empty_board()
  board.add_hole("A", plan(100, 0, odds: odds_of_a))
  board.add_hole("B", plan(100, 0, odds: odds_of_b))
  board.add_hole("C", plan(200, 1_000, either))
  drill(edit board, "A", 0)
  drill(edit board, "B", 5)
  board
}

// Steps out one hole at a time: B if A hits, and C if B hits. R1 finished A on day 0.
pub fn step_out(meters_of_b: Length = 300) -> Board {
  var board = empty_board()
  board.terms.lab_days = 21
  for rig in ["R1", "R2"] { board.rigs[rig].standby_per_day = 2_000 }
  board.add_hole("A", plan(100, 0, odds: 10))
  board.add_hole("B", plan(meters_of_b, 100, [Case { hits: ["A"] }], 90))
  board.add_hole("C", plan(300, 200, [Case { hits: ["B"] }]))
  drill(edit board, "A", 0)
  board
}
