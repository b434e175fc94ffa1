import ./condition { Case }
import ./samples { drill, empty_board, on_day, plan, step_out, three_holes }
import ./units { Meters, Name, Percent }

// R2's choices, each as its action, its hole and its expected cost.
fn summary(board: Board, day: Int) -> List<Text> {
  advise(board, "R2", on_day(day))
    .map(choice => "{choice.action.name} {choice.hole} {choice.expected_cost}")
}

// On day 10, C is confirmed in 10 days with a chance of 0.5, and in 15 with 0.25. Otherwise it's
// canceled in 15, when all of it has been drilled. So a wait lasts 12.5 days, and C fills 10.
test "with good odds and nothing else to do, a rig gambles" {
  expect advise(three_holes(50, 50), "R2", on_day(10)) == [
    Choice(:gamble, "C", 75, Costs { moving: 600, standby: 2_500, wasted_drilling: 5_000 }),
    Choice(:wait, "C", 75, Costs { moving: 450, standby: 12_500 }),
  ]
}

test "with poor odds it waits" {
  expect summary(three_holes(10, 10), 10) == ["wait C 14614.00", "gamble C 21300.00"]
}

test "a gamble only risks what's drilled before the result" {
  var board = three_holes(50, 10)
  board.record_result("A", 0, false, on_day(20))
  expect summary(board, 24) == ["wait C 1060.00", "gamble C 2400.00"]
}

test "a certain hole nearby comes first" {
  var board = three_holes(50, 50)
  board.add_hole("D", plan(100, 5_000))
  expect summary(board, 10) == ["drill D 1000.00", "gamble C 5825.00", "wait C 13200.00"]
}

test "a long move to a certain hole loses to a good gamble, or to a short wait" {
  var board = three_holes(50, 50)
  board.add_hole("D", plan(100, 100_000))
  expect summary(board, 10)[0] == "gamble C 8200.00"
  board.record_result("A", 0, false, on_day(20))
  expect summary(board, 24) == ["wait C 6550.00", "gamble C 6800.00", "drill D 10500.00"]
}

test "a gamble that doesn't fit the allowance isn't offered" {
  var board = three_holes(90, 90)
  board.terms.allowance_meters = 199.99
  expect summary(board, 10) == ["wait C 11094.00"]
}

test "a result turns a gamble into a certain hole, or takes it off the board" {
  var board = three_holes(50, 50)
  board.record_result("A", 0, false, on_day(20))
  board.record_result("B", 1, false, on_day(25))
  expect summary(board, 25) == ["drill C 600.00"]
  board.record_result("B", 0, true, on_day(25))
  expect summary(board, 25).is_empty()
}

test "nobody waits for a hole that isn't being drilled, or gambles on a stranded one" {
  var board = empty_board()
  board.add_hole("A", plan(100, 1_000))
  board.add_hole("C", plan(100, 0, [Case { hits: ["A"] }]))
  expect summary(board, 0) == ["drill A 600.00", "gamble C 5300.00"]
  board.withdraw("A")
  expect summary(board, 0).is_empty()
}

test "no chance counts on a hole that has been left for the last time" {
  var board = empty_board()
  board.add_hole("A", plan(100, 0))
  board.add_hole("C", plan(100, 0, [Case { hits: ["A"] }]))
  for _ in 0..20 {
    board.grant_claim("R1", "A", on_day(0))
    expect not board.is_stranded(board.holes["C"])
    board.report("R1", "A", 10, :released, on_day(0))
  }

  expect summary(board, 0) == []
  expect board.is_stranded(board.holes["C"])
  board.grant_claim("R2", "C", on_day(0))
  expect board.holes["C"].job?.gamble_chance == 0
}

test "a gamble two steps out is wasted unless both steps hit" {
  expect advise(step_out(), "R1", on_day(0)) == [
    Choice(:gamble, "B", 10, Costs { moving: 510, standby: 12_000, wasted_drilling: 27_000 }),
    Choice(:gamble, "C", 9, Costs { moving: 520, standby: 12_000, wasted_drilling: 27_300 }),
    Choice(:wait, "B", 10, Costs { moving: 51, standby: 42_000 }),
  ]
}

test "the first step's result leaves the second step's odds, or strands the hole" {
  var board = step_out()
  board.record_result("A", 1, false, on_day(0))
  expect advise(board, "R1", on_day(0)).map(it => "{it.action.name} {it.hole} {it.chance_percent}")
    == ["drill B 100.00", "gamble C 90.00"]

  board.record_result("A", 0, true, on_day(0))
  expect status_of(board.holes["B"], board.assays) is :canceled
  expect status_of(board.holes["C"], board.assays) is :undecided
  expect board.is_stranded(board.holes["C"]) and summary(board, 0).is_empty()
}

// E's result is due in 11 days. The rig doesn't stand by for B's, or for A's behind it.
test "a wait only lasts for the results that the hole itself names" {
  var board = step_out()
  board.add_hole("E", plan(100, 0))
  drill(edit board, "E", -10)
  board.add_hole("F", plan(300, 200, [Case { hits: ["E"] }, Case { hits: ["B"] }]))
  waits = advise(board, "R1", on_day(0)).filter(choice => choice.action is :wait)
  expect waits == [
    Choice(:wait, "F", 54.5, Costs { moving: 260, standby: 22_000 }),
    Choice(:wait, "B", 10, Costs { moving: 51, standby: 42_000 }),
  ]
}

test "of choices that cost the same, the safer comes first" {
  var board = three_holes(100, 100)
  board.add_hole("D", plan(100, 1_000))
  board.rigs["R2"].standby_per_day = 0
  expect summary(board, 10) == ["drill D 600.00", "wait C 600.00", "gamble C 600.00"]
}

test "the dearest, slowest rig can be advised, centuries late" {
  var board = three_holes(50, 50)
  board.terms.allowance_meters = 10_000
  board.replan("C", plan(10_000, 10_000_000, board.holes["C"].plan.drill_if))
  board.rigs["R2"] = Rig {
    position: Position { east: -10_000_000, north: -10_000_000 },
    meters_per_day: 0.01,
    price_per_meter: 100_000_000,
    standby_per_day: 100_000_000,
    move_fee: 100_000_000,
    move_per_km: 100_000_000,
  }

  expect summary(board, 365_000).size == 2
}

// The rest of this file checks chances and gambles against a plain model. It plays out the whole
// campaign for every way that the ground could be, and calls none of the forecast's code.

type Stage = planned | released | drilling | finished | hit | miss
data Need { hole: Int, is_hit: Bool }

// Each is 1,000 m deep, of which 200 m are drilled if it's released or has a rig.
data ModelHole { odds: Percent, cases: List<List<Need>>, stage: Stage, is_withdrawn: Bool = false }

fn ModelHole.is_confirmed(self, results: [Bool?]) -> Bool {
  @cases.is_empty() or @cases.any(case => case.all(need => results[need.hole] == need.is_hit))
}

fn ModelHole.is_canceled(self, results: [Bool?]) -> Bool {
  @is_withdrawn
    or (not @cases.is_empty()
      and @cases.all(case => case.any(need => results[need.hole] == (not need.is_hit))))
}

// Hole n is finished on day n, and advice is asked for on day 10.
fn ModelHole.days_to_result(self, number: Int) -> Int? {
  match @stage {
    :hit | :miss => 0
    :finished => number + 10
    :drilling => 60
    :planned | :released => none
  }
}

fn results_today(holes: [ModelHole]) -> List<Bool?> {
  holes.map(hole => if hole.stage is :hit | :miss { some(hole.stage is :hit) } else { none })
}

// Every hole's result in the end, if `ground` has a bit for each one that would hit.
fn play_out(holes: [ModelHole], ground: Int) -> List<Bool?> {
  today = results_today(holes)
  var results = copy today
  for number, hole in holes {
    is_drilled = match hole.stage {
      :hit | :miss => continue
      :finished => true
      :drilling => not hole.is_canceled(today)
      :planned | :released => not hole.is_withdrawn and hole.is_confirmed(results)
    }

    if is_drilled { results[number] = ((ground >> number) & 1) == 1 }
  }

  results
}

// What a rig drills of a hole that's never confirmed. Only a result with a date can stop it.
fn meters_wasted(holes: [ModelHole], number: Int, results: [Bool?]) -> Int {
  left = if holes[number].stage is :released { 800 } else { 1_000 }
  for day in 10..20 {
    so_far = List.filled_by(holes.size, at => {
      if holes[at].days_to_result(at) is some(days) and days <= day { results[at] } else { none }
    })

    if holes[number].is_canceled(so_far) { return 20 * day }
  }

  left
}

data Expected { percent: F64 = 0, wasted_drilling: F64 = 0 }

fn expected_gambles(holes: [ModelHole]) -> List<Expected> {
  var expected = List.filled(holes.size, Expected {})
  for ground in 0..(1 << holes.size) {
    var chance = 1.0
    for number, hole in holes {
      chance *= F64(if ((ground >> number) & 1) == 1 { hole.odds } else { 100 - hole.odds }) / 100
    }

    results = play_out(holes, ground)
    for number, hole in holes {
      if hole.is_confirmed(results) {
        expected[number].percent += 100 * chance
      } else {
        expected[number].wasted_drilling += chance
          * F64(100 * meters_wasted(holes, number, results))
      }
    }
  }

  expected
}

fn to_case(needs: [Need]) -> Case {
  var hits = List<Name>(), misses = List<Name>()
  for need in needs {
    if need.is_hit { hits.push("{need.hole}") } else { misses.push("{need.hole}") }
  }

  Case { hits, misses }
}

// The holes are named by their numbers. Results come last, so that canceled holes have rigs too.
fn to_board(holes: [ModelHole]) -> Board {
  var board = empty_board()
  board.terms.allowance_meters = 100_000
  for number, hole in holes {
    name = "{number}"
    board.add_hole(name, plan(1_000, 0, hole.cases.map(to_case), hole.odds))
    if hole.stage is :finished | :hit | :miss { drill(edit board, name, number) }
    if hole.stage is :released | :drilling {
      board.add_rig(name, board.rigs["R1"])
      board.grant_claim(name, name, on_day(0))
      board.report(
        name,
        name,
        200,
        if hole.stage is :released { :released } else { none },
        on_day(0),
      )
    }
  }

  for number, hole in holes {
    if hole.is_withdrawn { board.withdraw("{number}") }
    if hole.stage is :hit | :miss {
      board.record_result("{number}", if hole.stage is :hit { 1 } else { 0 }, false, on_day(10))
    }
  }

  board
}

const rounding = 0.00501

// A case asks something of at most two earlier holes, each picked by counting back.
data Link { back: u8, is_hit: Bool }
data Sketch { odds: Percent, cases: [(Link, Link?)?; 3], stage: Stage?, is_withdrawn: (Bool, Bool) }

fn Link.need(self, number: Int) -> Need {
  Need { hole: number - 1 - Int(@back) % number, is_hit: @is_hit }
}

// Most holes are only planned, and few are withdrawn, so that there are long lines of them.
fn Sketch.to_hole(self, number: Int) -> ModelHole {
  var cases = List<List<Need>>()
  for links in @cases {
    some((first, second)) = links else continue
    if number == 0 { continue }
    var needs: List<Need> = [first.need(number)]
    if second is some(link) and link.need(number).hole != needs[0].hole {
      needs.push(link.need(number))
    }

    cases.push(needs)
  }

  stage = @stage else :planned
  is_unfinished = stage is :planned | :released | :drilling
  ModelHole {
    odds: @odds,
    cases,
    stage,
    is_withdrawn: is_unfinished and @is_withdrawn == (true, true),
  }
}

test "advice and claims agree with playing out the whole campaign" (sketches: [Sketch; 7]) {
  holes = List.filled_by(7, number => sketches[number].to_hole(number))
  (board, expected) = (to_board(holes), expected_gambles(holes))
  for choice in advise(board, "R2", on_day(10)) {
    Expected { percent, wasted_drilling } = expected[board.holes[choice.hole].number]
    expect (F64(choice.chance_percent) - percent).abs() <= rounding
    if choice.action is not :gamble { continue }
    expect (F64(choice.costs.wasted_drilling) - wasted_drilling).abs() <= rounding

    var claimed = copy board
    claimed.grant_claim("R2", choice.hole, on_day(10))
    expect claimed.holes[choice.hole].job?.gamble_chance == choice.chance_percent
  }
}

// Each hole is drilled if the one before it has its likelier result, or perhaps in one other case.
// So hole n rests on n missing results.
test "a chance is exact up to 10 missing results, and never overstated" (
  steps: [(Percent, Link?); 13],
) {
  holes = List.filled_by(13, number => {
    (odds, other) = steps[number]
    var cases = List<List<Need>>()
    if number > 0 {
      cases.push([Need { hole: number - 1, is_hit: steps[number - 1].0 >= 50 }])
      if other is some(link) { cases.push([link.need(number)]) }
    }

    ModelHole { odds, cases, stage: :planned }
  })

  (board, expected) = (to_board(holes), expected_gambles(holes))
  choices = advise(board, "R2", on_day(10))
  expect choices.size == 13
  for choice in choices {
    number = board.holes[choice.hole].number
    expect F64(choice.chance_percent) <= expected[number].percent + rounding
    expect number > 10 or F64(choice.chance_percent) >= expected[number].percent - rounding
  }
}
