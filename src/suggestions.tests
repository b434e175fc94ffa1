import ./campaign { RushTerms }
import ./condition { Case }
import ./refusal { Refusal }
import ./samples { drill, empty_board, on_day, plan, step_out }

fn summary(board: Board) -> List<Text> {
  suggest(board, "R1", on_day(0)).map(suggestion => "{suggestion.hole} {suggestion.saving}")
}

const rush_terms = RushTerms { days: 5, price_per_meter: 1, budget: 100 }

// Each result is due in 20 days, and has a hole that's sure to be confirmed by it. So a rush of any
// one saves 15 days of standby. Their names are in the opposite order to their planning.
fn board_awaiting(results: Int) -> Board {
  var board = empty_board()
  board.terms.allowance_meters = 0
  board.terms.rush = rush_terms
  for n in reverse 0..results {
    board.add_hole("H{n}", plan(100, 0, odds: 100))
    drill(edit board, "H{n}", 0)
  }

  for n in 0..results {
    board.add_hole("X{n}", plan(100, 0, [Case { hits: ["H{n}"] }]))
  }

  board
}

test "each order is weighed alone, and ties are in order of planning" {
  expect summary(board_awaiting(3)) == ["H2 14900.00", "H1 14900.00", "H0 14900.00"]
}

test "an order that only saves its fee isn't suggested" {
  var board = board_awaiting(1)
  board.terms.rush = RushTerms { days: 5, price_per_meter: 150, budget: 15_000 }
  expect summary(board).is_empty()
  board.rigs["R1"].standby_per_day = 1_000.01
  expect summary(board) == ["H0 0.15"]
}

test "past 50 awaited results, the first 50 orders that could matter are weighed" {
  var board = board_awaiting(53)
  board.withdraw("X52")
  board.set_due("H51", on_day(4), on_day(0))
  board.replan("X51", plan(100, 0, [Case { hits: ["H51", "H0"] }]))
  board.replan("X0", plan(100, 0, [Case { hits: ["H0", "H1"] }]))
  expect summary(board) == List.filled_by(50, at => "H{50 - at} 14900.00")
}

// H52 and H51 are planned first, and are only awaited in cases that need H0's lost result too.
test "orders whose results could confirm nothing don't count toward the 50" {
  var board = board_awaiting(53)
  board.lose_result("H0")
  for n in [51, 52] {
    board.replan("X{n}", plan(100, 0, [Case { hits: ["H{n}", "H0"] }]))
  }

  expect summary(board) == List.filled_by(50, at => "H{50 - at} 14900.00")
}

test "nor do those that couldn't free an allowance that's exceeded" {
  var board = board_awaiting(53)
  board.terms.allowance_meters = 100
  board.add_hole("G", plan(100, 0, [Case { hits: ["H0"] }]))
  drill(edit board, "G", 0)
  expect summary(board).size == 50
  board.terms.allowance_meters = 99.99
  expect summary(board) == ["H0 14900.00"]
}

// C rests on B alone, until A's result is due in time to stop B's rig.
test "an order is weighed even if no choice rests on its result yet" {
  var board = step_out(600)
  board.terms.rush = rush_terms
  board.grant_claim("R2", "B", on_day(0))
  board.set_due("A", on_day(31), on_day(0))
  expect summary(board).map(line => line.cut(' ').0) == ["A"]
  expect suggest(board, "R2", on_day(0)) fails Refusal.rig_busy

  // Now B would be sure to be stopped, which leaves nothing to recommend.
  board.replan("A", plan(100, 0, odds: 0))
  expect summary(board).is_empty()
}
