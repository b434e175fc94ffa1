// Worked examples of advice. advice_drawn.tests checks it against a model, on random campaigns.
import ./condition { Case }
import ./samples { drill, empty_board, on_day, plan, step_out, three_holes }

// R2's choices, each as its action, its hole and its expected cost.
fn summary(board: Board, day: Int) -> List<Text> {
  advise(board, "R2", on_day(day))
    .map(choice => "{choice.action.name} {choice.hole} {choice.expected_cost}")
}

fn exact_choice(action: Action, hole: Str, chance_percent: Percentage, costs: Costs) -> Choice {
  Choice(action, hole, chance_percent, costs, is_chance_exact: true)
}

// On day 10, C is confirmed in 10 days with a chance of 0.5, and in 15 with 0.25. Otherwise it's
// canceled in 15, when all of it has been drilled. So a wait lasts 12.5 days, and C fills 10.
test "with good odds and nothing else to do, a rig gambles" {
  expect advise(three_holes(50, 50), "R2", on_day(10)) == [
    exact_choice(:gamble, "C", 75, Costs { moving: 600, standby: 2_500, wasted_drilling: 5_000 }),
    exact_choice(:wait, "C", 75, Costs { moving: 450, standby: 12_500 }),
  ]
}

test "with poor odds it waits" {
  expect summary(three_holes(10, 10), 10) == ["wait C 14614.00", "gamble C 21300.00"]
}

test "a gamble only risks what's drilled before the result" {
  var board = three_holes(50, 10)
  board.record_result("A", 0, false, on_day(20))
  expect summary(board, 24) == ["wait C 1060.00", "gamble C 2400.00"]
}

test "a certain hole nearby comes first" {
  var board = three_holes(50, 50)
  board.add_hole("D", plan(100, 5_000))
  expect summary(board, 10) == ["drill D 1000.00", "gamble C 5825.00", "wait C 13200.00"]
}

test "a long move to a certain hole loses to a good gamble, or to a short wait" {
  var board = three_holes(50, 50)
  board.add_hole("D", plan(100, 100_000))
  expect summary(board, 10)[0] == "gamble C 8200.00"
  board.record_result("A", 0, false, on_day(20))
  expect summary(board, 24) == ["wait C 6550.00", "gamble C 6800.00", "drill D 10500.00"]
}

test "a gamble that doesn't fit the allowance isn't offered" {
  var board = three_holes(90, 90)
  board.terms.allowance_meters = 199.99
  expect summary(board, 10) == ["wait C 11094.00"]
}

test "a result turns a gamble into a certain hole, or takes it off the board" {
  var board = three_holes(50, 50)
  board.record_result("A", 0, false, on_day(20))
  board.record_result("B", 1, false, on_day(25))
  expect summary(board, 25) == ["drill C 600.00"]
  board.record_result("B", 0, true, on_day(25))
  expect summary(board, 25).is_empty()
}

test "nobody waits for a hole that isn't being drilled, or gambles on a stranded one" {
  var board = empty_board()
  board.add_hole("A", plan(100, 1_000))
  board.add_hole("C", plan(100, 0, [Case { hits: ["A"] }]))
  expect summary(board, 0) == ["drill A 600.00", "gamble C 5300.00"]
  board.withdraw("A")
  expect summary(board, 0).is_empty()
}

test "no chance counts on a hole that has been left for the last time" {
  var board = empty_board()
  board.add_hole("A", plan(100, 0))
  board.add_hole("C", plan(100, 0, [Case { hits: ["A"] }]))
  for _ in 0..20 {
    board.grant_claim("R1", "A", on_day(0))
    expect not board.trace_stranding().is_stranded(board.holes["C"])
    board.report("R1", "A", 10, :released, on_day(0))
  }

  expect summary(board, 0) == []
  expect board.trace_stranding().is_stranded(board.holes["C"])
  expect board.grant_claim("R2", "C", on_day(0)) fails Refusal.hole_stranded
}

test "a gamble two steps out is wasted unless both steps hit" {
  expect advise(step_out(), "R1", on_day(0)) == [
    exact_choice(:gamble, "B", 10, Costs { moving: 510, standby: 12_000, wasted_drilling: 27_000 }),
    exact_choice(:gamble, "C", 9, Costs { moving: 520, standby: 12_000, wasted_drilling: 27_300 }),
    exact_choice(:wait, "B", 10, Costs { moving: 51, standby: 42_000 }),
  ]
}

test "the first step's result leaves the second step's odds, or strands the hole" {
  var board = step_out()
  board.record_result("A", 1, false, on_day(0))
  expect advise(board, "R1", on_day(0)).map(it => "{it.action.name} {it.hole} {it.chance_percent}")
    == ["drill B 100.00", "gamble C 90.00"]

  board.record_result("A", 0, true, on_day(0))
  expect status_of(board.holes["B"], board.assays) is :canceled
  expect status_of(board.holes["C"], board.assays) is :undecided
  expect board.trace_stranding().is_stranded(board.holes["C"]) and summary(board, 0).is_empty()
}

// E's result is due in 11 days. The rig doesn't stand by for B's, or for A's behind it.
test "a wait only lasts for the results that the hole itself names" {
  var board = step_out()
  board.add_hole("E", plan(100, 0))
  drill(edit board, "E", -10)
  board.add_hole("F", plan(300, 200, [Case { hits: ["E"] }, Case { hits: ["B"] }]))
  waits = advise(board, "R1", on_day(0)).filter(choice => choice.action is :wait)
  expect waits == [
    exact_choice(:wait, "F", 54.5, Costs { moving: 260, standby: 22_000 }),
    exact_choice(:wait, "B", 10, Costs { moving: 51, standby: 42_000 }),
  ]
}

// A's result is due in 21 days and P's in 121, and nobody is drilling X. Nine times in ten A
// misses, and P's result no longer matters.
test "a wait ends once every case that names a result under way is ruled out" {
  var board = step_out()
  for name in ["B", "C"] { board.withdraw(name) }
  board.add_hole("P", plan(2_000, 0))
  board.add_hole("X", plan(100, 0))
  board.add_hole("W", plan(100, 0, [Case { hits: ["A", "P"] }, Case { hits: ["X"] }]))
  board.grant_claim("R2", "P", on_day(0))
  waits = advise(board, "R1", on_day(0)).filter(choice => choice.action is :wait)
  expect waits == [exact_choice(:wait, "W", 52.5, Costs { standby: 62_000 })]
}

// Nine times in ten, A's result stops B's rig on day 21. Otherwise B's is due on day 51.
test "a hole that would be stopped lowers a chance, and is only waited for until then" {
  var board = step_out(600)
  board.grant_claim("R2", "B", on_day(0))
  expect advise(board, "R1", on_day(0)) == [
    exact_choice(:gamble, "C", 9, Costs { moving: 520, standby: 18_000, wasted_drilling: 27_300 }),
    exact_choice(:wait, "C", 9, Costs { moving: 46.80, standby: 48_000 }),
  ]

  // Now it would finish on day 20.
  board.report("R2", "B", 200, none, on_day(0))
  expect advise(board, "R1", on_day(0)) == [
    exact_choice(:gamble, "C", 90, Costs { moving: 520, standby: 52_000, wasted_drilling: 3_000 }),
    exact_choice(:wait, "C", 90, Costs { moving: 468, standby: 82_000 }),
  ]
}

// E's result is due in a day, but it has no chance of the hit that F needs. So after B's 15 days of
// drilling, the rig still has 6 to stand by for A's result.
test "a short wait for a hole that has no chance doesn't make a gamble look cheaper" {
  var board = step_out()
  board.add_hole("E", plan(100, 0, odds: 0))
  board.add_hole("F", plan(100, 0, [Case { hits: ["E"] }]))
  drill(edit board, "E", -20)
  expect summary(board, 0).has("wait F 42000.00")
  expect summary(board, 0).has("gamble B 39510.00")

  // If F rests on A as well, the wait for B is still its next, since it's likelier.
  board.replan("F", plan(100, 0, [Case { hits: ["A", "E"] }]))
  expect summary(board, 0).has("wait F 42000.00")
  expect summary(board, 0).has("gamble B 39510.00")
}

// A's result is due in 10 days, and B's in 20. Y is likelier than X only if B could hit.
test "a wait that shares a result is the next only if it's likelier" {
  var board = empty_board()
  board.terms.allowance_meters = 0
  for (name, day) in [("A", -10), ("B", 0)] {
    board.add_hole(name, plan(100, 0))
    drill(edit board, name, day)
  }

  board.add_hole("X", plan(100, 0, [Case { hits: ["A"] }]))
  board.add_hole("Y", plan(100, 0, [Case { hits: ["A"] }, Case { hits: ["B"] }]))
  board.replan("B", plan(100, 0, odds: 0))
  expect summary(board, 0) == ["wait X 10000.00", "wait Y 15000.00"]
  board.replan("B", plan(100, 0, odds: 1))
  expect summary(board, 0) == ["wait X 12500.00", "wait Y 15000.00"]
}

// The end of a line of 12 rests on A, though there's no room to weigh it. So Y, which is no
// likelier than H1, is passed over as its next. Z rests on P alone.
test "two waits count as sharing a result even if it's beyond the 10 that are weighed" {
  var board = empty_board()
  board.terms.allowance_meters = 0
  for (name, day) in [("A", -10), ("E", -5), ("P", 0)] {
    board.add_hole(name, plan(100, 0))
    drill(edit board, name, day)
  }

  board.add_hole("H1", plan(100, 0, [Case { hits: ["A"] }]))
  for n in 2..=12 {
    board.add_hole("H{n}", plan(100, 0, [Case { hits: ["H{n - 1}"] }]))
  }

  board.add_hole("Y", plan(100, 0, [Case { hits: ["E"] }, Case { hits: ["H12"] }]))
  board.add_hole("Z", plan(100, 0, [Case { hits: ["P"] }]))
  expect summary(board, 0) == ["wait H1 15000.00", "wait Y 17500.00", "wait Z 20000.00"]
}

test "of choices that cost the same, the safer comes first" {
  var board = three_holes(100, 100)
  board.add_hole("D", plan(100, 1_000))
  board.rigs["R2"].standby_per_day = 0
  expect summary(board, 10) == ["drill D 600.00", "wait C 600.00", "gamble C 600.00"]
  expect recommend(advise(board, "R2", on_day(10)))?.action == :drill
}

test "the dearest, slowest rig can be advised, centuries late" {
  var board = three_holes(50, 50)
  board.terms.allowance_meters = 10_000
  board.replan("C", plan(10_000, 10_000_000, board.holes["C"].plan.drill_if))
  board.rigs["R2"] = Rig {
    position: Position { east: -10_000_000, north: -10_000_000 },
    meters_per_day: 0.01,
    price_per_meter: 100_000_000,
    standby_per_day: 100_000_000,
    move_fee: 100_000_000,
    move_per_km: 100_000_000,
  }

  expect summary(board, 365_000).size == 2
}
