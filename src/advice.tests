import ./condition { Case }
import ./samples { empty_board, on_day, plan, step_out, three_holes }

// R2's choices, each as its action, its hole and its expected cost.
fn summary(board: Board, day: Int) -> List<Text> {
  advise(board, "R2", on_day(day))
    .map(choice => "{choice.action.name} {choice.hole} {choice.expected_cost}")
}

// On day 10, C is confirmed in 10 days with a chance of 0.5, and in 15 with 0.25. Otherwise it's
// canceled in 15, when all of it has been drilled. So a wait lasts 12.5 days, and C fills 10.
test "with good odds and nothing else to do, a rig gambles" {
  expect advise(three_holes(50, 50), "R2", on_day(10)) == [
    Choice(:gamble, "C", 75, Costs { moving: 600, standby: 2_500, wasted_drilling: 5_000 }),
    Choice(:wait, "C", 75, Costs { moving: 450, standby: 12_500 }),
  ]
}

test "with poor odds it waits" {
  expect summary(three_holes(10, 10), 10) == ["wait C 14614.00", "gamble C 21300.00"]
}

test "a gamble only risks what's drilled before the result" {
  var board = three_holes(50, 10)
  board.record_result("A", 0, false, on_day(20))
  expect summary(board, 24) == ["wait C 1060.00", "gamble C 2400.00"]
}

test "a certain hole nearby comes first" {
  var board = three_holes(50, 50)
  board.add_hole("D", plan(100, 5_000))
  expect summary(board, 10) == ["drill D 1000.00", "gamble C 5825.00", "wait C 13200.00"]
}

test "a long move to a certain hole loses to a good gamble, or to a short wait" {
  var board = three_holes(50, 50)
  board.add_hole("D", plan(100, 100_000))
  expect summary(board, 10)[0] == "gamble C 8200.00"
  board.record_result("A", 0, false, on_day(20))
  expect summary(board, 24) == ["wait C 6550.00", "gamble C 6800.00", "drill D 10500.00"]
}

test "a gamble that doesn't fit the allowance isn't offered" {
  var board = three_holes(90, 90)
  board.terms.allowance_meters = 199.99
  expect summary(board, 10) == ["wait C 11094.00"]
}

test "a result turns a gamble into a certain hole, or takes it off the board" {
  var board = three_holes(50, 50)
  board.record_result("A", 0, false, on_day(20))
  board.record_result("B", 1, false, on_day(25))
  expect summary(board, 25) == ["drill C 600.00"]
  board.record_result("B", 0, true, on_day(25))
  expect summary(board, 25).is_empty()
}

test "nobody waits for a hole that isn't being drilled, or gambles on a stranded one" {
  var board = empty_board()
  board.add_hole("A", plan(100, 1_000))
  board.add_hole("C", plan(100, 0, [Case { hits: ["A"] }]))
  expect summary(board, 0) == ["drill A 600.00", "gamble C 5300.00"]
  board.withdraw("A")
  expect summary(board, 0).is_empty()
}

test "a gamble two steps out is wasted unless both steps hit" {
  expect advise(step_out(), "R1", on_day(0)) == [
    Choice(:gamble, "B", 10, Costs { moving: 510, standby: 12_000, wasted_drilling: 27_000 }),
    Choice(:gamble, "C", 9, Costs { moving: 520, standby: 12_000, wasted_drilling: 27_300 }),
    Choice(:wait, "B", 10, Costs { moving: 51, standby: 42_000 }),
  ]
}

test "the first step's result leaves the second step's odds, or strands the hole" {
  var board = step_out()
  board.record_result("A", 1, false, on_day(0))
  expect advise(board, "R1", on_day(0)).map(it => "{it.action.name} {it.hole} {it.chance_percent}")
    == ["drill B 100.00", "gamble C 90.00"]

  board.record_result("A", 0, true, on_day(0))
  expect status_of(board.holes["B"], board.assays) is :canceled
  expect status_of(board.holes["C"], board.assays) is :undecided
  expect board.is_stranded(board.holes["C"]) and summary(board, 0).is_empty()
}

test "of choices that cost the same, the safer comes first" {
  var board = three_holes(100, 100)
  board.add_hole("D", plan(100, 1_000))
  board.rigs["R2"].standby_per_day = 0
  expect summary(board, 10) == ["drill D 600.00", "wait C 600.00", "gamble C 600.00"]
}

test "the dearest, slowest rig can be advised, centuries late" {
  var board = three_holes(50, 50)
  board.terms.allowance_meters = 10_000
  board.replan("C", plan(10_000, 10_000_000, board.holes["C"].plan.drill_if))
  board.rigs["R2"] = Rig {
    position: Position { east: -10_000_000, north: -10_000_000 },
    meters_per_day: 0.01,
    price_per_meter: 100_000_000,
    standby_per_day: 100_000_000,
    move_fee: 100_000_000,
    move_per_km: 100_000_000,
  }

  expect summary(board, 365_000).size == 2
}
