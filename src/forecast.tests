import ./condition { Case, Condition }
import ./samples { drill, either, empty_board, on_day, plan, step_out, three_holes }
import ./units { Name, Percent }

fn endings_of_c(board: Board, day: Int) -> List<Ending> {
  forecast(board.trace_stranding(), board.holes["C"], on_day(day)).endings
}

test "the first hit settles it, and two misses take until the second result" {
  expect endings_of_c(three_holes(50, 25), 10) == [
    Ending { chance: 0.5, verdict: :met, days: 10 },
    Ending { chance: 0.125, verdict: :met, days: 15 },
    Ending { chance: 0.375, verdict: :failed, days: 15 },
  ]
}

test "a late result keeps its odds, and is expected to take as long again" {
  var board = three_holes(50, 25)
  board.record_result("A", 0, false, on_day(20))
  for (day, days) in [(25, 1.0), (32, 7.0)] {
    expect endings_of_c(board, day) == [
      Ending { chance: 0.25, verdict: :met, days },
      Ending { chance: 0.75, verdict: :failed, days },
    ]
  }
}

test "a result has a date once its hole is being drilled" {
  var board = empty_board()
  board.add_hole("A", plan(100, 0))
  board.add_hole("C", plan(100, 0, [Case { hits: ["A"] }]))
  expect endings_of_c(board, 0).all(ending => not ending.is_dated)

  board.grant_claim("R1", "A", on_day(0))
  board.report("R1", "A", 40, none, on_day(2))
  expect endings_of_c(board, 2).all(ending => ending.is_dated and ending.days == 23)
}

test "a hole that will never be drilled neither confirms nor cancels" {
  var board = empty_board()
  for name in ["A", "B"] { board.add_hole(name, plan(100, 0)) }
  board.add_hole("C", plan(100, 0, either))
  drill(edit board, "A", 0)
  board.withdraw("B")
  expect endings_of_c(board, 0).map(ending => ending.verdict) == [:met, :unknown]
}

fn chance_of(board: Board, name: Str) -> Percentage {
  forecast(board.trace_stranding(), board.holes[name], on_day(0)).chance_percent()
}

fn chance_if(cases: Condition) -> Percentage {
  var board = step_out()
  board.add_hole("D", plan(100, 0, cases))
  chance_of(board, "D")
}

test "an undecided hole only hits or misses where it's confirmed, and a result counts once" {
  expect chance_if([Case { hits: ["C"] }]) == 4.5
  expect chance_if([Case { hits: ["A", "B"] }]) == 9
  expect chance_if([Case { misses: ["B"] }]) == 1
  expect chance_if([Case { misses: ["A"] }, Case { hits: ["B"] }]) == 99
}

test "an undecided hole is sure to give a result if its rig finishes in time, or has finished" {
  var board = step_out()
  board.grant_claim("R2", "B", on_day(0))
  expect chance_of(board, "C") == 90
  board.report("R2", "B", 50, :released, on_day(0))
  expect chance_of(board, "C") == 9
  board.grant_claim("R2", "B", on_day(0))
  board.report("R2", "B", 300, none, on_day(0))
  expect chance_of(board, "C") == 90
}

// A's result is due in 21 days, and B's rig drills 20 m a day.
test "a hole with a rig gives no result where it's canceled by the time that it would finish" {
  var board = step_out(600)
  board.grant_claim("R2", "B", on_day(0))
  expect chance_of(board, "C") == 9
  board.report("R2", "B", 180, none, on_day(0))
  expect chance_of(board, "C") == 9
  board.report("R2", "B", 180.01, none, on_day(0))
  expect chance_of(board, "C") == 90
}

// B's result is due 21 days after its 6.7 m, which is when a rig as slow would be 13 m down C.
test "a result that's due just as a rig would finish stops it, whatever the decimals" {
  var board = step_out(6.7)
  board.replan("B", plan(6.7, 100, odds: 90))
  board.replan("C", plan(each(13, 12.99), 200, [Case { hits: ["B"] }]))
  board.add_hole("D", plan(100, 0, [Case { hits: ["C"] }]))
  for (rig, hole) in [("R1", "B"), ("R2", "C")] {
    board.rigs[rig].meters_per_day = 0.3
    board.grant_claim(rig, hole, on_day(0))
  }

  expect chance_of(board, "D") == if board.holes["C"].plan.meters == 13 { 45 } else { 50 }
}

// D needs B and `others` more results, which are sure to hit. A's would stop B.
fn chance_among(others: Int) -> (Percentage, Bool) {
  var board = step_out(600), hits: List<Name> = ["B"]
  for n in 0..others {
    board.add_hole("H{n}", plan(100, 0, odds: 100))
    hits.push("H{n}")
  }

  board.add_hole("D", plan(100, 0, [Case { hits }]))
  board.grant_claim("R2", "B", on_day(0))
  outlook = forecast(board.trace_stranding(), board.holes["D"], on_day(0))
  (outlook.chance_percent(), outlook.is_exact)
}

test "a result that could stop a rig counts toward the 10, and isn't ignored beyond them" {
  expect chance_among(8) == (9, true) and chance_among(9) == (0, false)
}

test "a line of holes is exact for ten steps, and never overstated after that" {
  var board = empty_board()
  board.add_hole("H1", plan(100, 0, odds: 90))
  for n in 2..=40 {
    board.add_hole("H{n}", plan(100, 0, [Case { hits: ["H{n - 1}"] }], 90))
  }

  expect chance_of(board, "H11") == 34.87
  for n in 2..=40 {
    expect F64(chance_of(board, "H{n}")) <= 100 * F64(0.9).pow(F64(n - 1)) + 0.005
  }
}

type Need = nothing | hit | miss
data Neighbor { odds: Percent, has_hit: Bool? }

// The plain version adds up the chances of all 16 ways that four results can fall.
test "the chance agrees with trying every outcome" (
  neighbors: [Neighbor; 4],
  rows: [[Need; 4]; 3],
) {
  var board = empty_board(), cases = List<Case>()
  for i, neighbor in neighbors {
    board.add_hole("H{i}", plan(100, 0, odds: neighbor.odds))
    drill(edit board, "H{i}", 4 - i)
    if neighbor.has_hit is some(is_hit) {
      board.record_result("H{i}", if is_hit { 1 } else { 0 }, false, on_day(5))
    }
  }

  used = rows.filter(row => row.any(need => need is not :nothing))
  if used.is_empty() { return }
  for row in used {
    var hits = List<Name>(), misses = List<Name>()
    for i, need in row {
      if need is :hit { hits.push("H{i}") } else if need is :miss { misses.push("H{i}") }
    }

    cases.push(Case { hits, misses })
  }

  var expected = 0.0
  for outcome in 0..16 {
    var chance = 1.0, is_true = List.filled(used.size, true)
    for i, neighbor in neighbors {
      is_hit = ((outcome >> i) & 1) == 1
      odds =
        neighbor.has_hit.map(known => if known { 1.0 } else { 0.0 }) else F64(neighbor.odds) / 100
      chance *= if is_hit { odds } else { 1 - odds }
      for at, row in used {
        if row[i] == (if is_hit { Need.miss } else { Need.hit }) { is_true[at] = false }
      }
    }

    if is_true.has(true) { expected += chance }
  }

  board.add_hole("C", plan(100, 0, cases))
  percent = forecast(board.trace_stranding(), board.holes["C"], on_day(5)).chance_percent()
  expect (F64(percent) - 100 * expected).abs() <= 0.00501  // It's rounded to two places.
}
