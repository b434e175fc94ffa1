import ./condition { Case }
import ./hole { Plan }
import ./samples { on_day, three_holes }

// R1 moves to C for 600, and drills 50.25 m of it at 100 a meter.
fn board_with_gamble() -> Board {
  var board = three_holes(50, 50)
  board.grant_claim("R1", "C", on_day(6))
  board.report("R1", "C", 50.25, none, on_day(9))
  board
}

test "certain holes aren't gambles" { expect ledger(three_holes(50, 50)).gambles.is_empty() }

test "a lost gamble costs its move and every meter, including those reported afterward" {
  var board = board_with_gamble()
  expect ledger(board).totals == Totals { open: 5_625, won: 0, lost: 0 }

  for name in ["A", "B"] { board.record_result(name, 0, false, on_day(10)) }
  expect ledger(board).gambles[0].is_drilling
  board.report("R1", "C", 60, :released, on_day(10))
  expect ledger(board).totals == Totals { open: 0, won: 0, lost: 6_600 }
  expect ledger(board).gambles == [
    Gamble {
      hole: "C",
      rig: "R1",
      claimed_at: on_day(6),
      chance_percent: 75,
      is_chance_exact: true,
      outcome: :lost,
      is_stranded: false,
      is_replanned: false,
      is_drilling: false,
      meters: 60,
      move_cost: 600,
      drilling_cost: 6_000,
      cost: 6_600,
    },
  ]
}

test "new prices and new odds don't rewrite a gamble" {
  var board = board_with_gamble()
  before = ledger(board)
  board.rigs["R1"].price_per_meter = 900
  board.replan("A", Plan { ..board.holes["A"].plan, odds_percent: 99 })
  expect ledger(board) == before
}

test "a rig that takes over pays for its own meters, and isn't gambling once the hole is certain" {
  var board = board_with_gamble()
  board.report("R1", "C", 60, :released, on_day(10))
  board.grant_claim("R2", "C", on_day(11))
  board.report("R2", "C", 100, :released, on_day(13))
  board.record_result("A", 1, false, on_day(20))
  board.grant_claim("R1", "C", on_day(20))
  board.report("R1", "C", 200, none, on_day(25))
  expect ledger(board).gambles.map(gamble => gamble.meters) == [60, 40]
  expect ledger(board).totals == Totals { open: 0, won: 11_200, lost: 0 }
}

test "a gamble stays replanned, even once its first condition is back" {
  var board = board_with_gamble()
  first = board.holes["C"].plan
  for name in ["A", "B"] { board.lose_result(name) }
  for plan in [Plan { ..first, drill_if: [Case { misses: ["A"] }] }, first] {
    board.replan("C", plan)
    expect ledger(board).gambles[0].is_replanned
  }
}

// A stored row that lacks a field is read with its default, as this hole and this job are built.
test "a gamble that was stored earlier doesn't say whether its chance is exact" {
  var board = three_holes(50, 50)
  board.holes["C"].start(Job {
    rig: "R1",
    claimed_at: on_day(6),
    price_per_meter: 100,
    move_cost: 600,
    gamble_chance: 75,
  })

  report = json.encode(ledger(board))
  expect report.contains(`"is_replanned":false`) and not report.contains("is_chance_exact")
}
