import ./campaign { RushTerms }
import ./condition { Case }
import ./hole { Plan }
import ./samples { drill, empty_board, on_day, plan, step_out, three_holes }
import ./suggestions { Suggestion, suggest }
import ./units { Grade, Meters, Name, Percent, Price }

// R2's choices, each as its action, its hole and its expected cost.
fn summary(board: Board, day: Int) -> List<Text> {
  advise(board, "R2", on_day(day))
    .map(choice => "{choice.action.name} {choice.hole} {choice.expected_cost}")
}

fn exact_choice(action: Action, hole: Str, chance_percent: Percentage, costs: Costs) -> Choice {
  Choice(action, hole, chance_percent, costs, is_chance_exact: true)
}

// On day 10, C is confirmed in 10 days with a chance of 0.5, and in 15 with 0.25. Otherwise it's
// canceled in 15, when all of it has been drilled. So a wait lasts 12.5 days, and C fills 10.
test "with good odds and nothing else to do, a rig gambles" {
  expect advise(three_holes(50, 50), "R2", on_day(10)) == [
    exact_choice(:gamble, "C", 75, Costs { moving: 600, standby: 2_500, wasted_drilling: 5_000 }),
    exact_choice(:wait, "C", 75, Costs { moving: 450, standby: 12_500 }),
  ]
}

test "with poor odds it waits" {
  expect summary(three_holes(10, 10), 10) == ["wait C 14614.00", "gamble C 21300.00"]
}

test "a gamble only risks what's drilled before the result" {
  var board = three_holes(50, 10)
  board.record_result("A", 0, false, on_day(20))
  expect summary(board, 24) == ["wait C 1060.00", "gamble C 2400.00"]
}

test "a certain hole nearby comes first" {
  var board = three_holes(50, 50)
  board.add_hole("D", plan(100, 5_000))
  expect summary(board, 10) == ["drill D 1000.00", "gamble C 5825.00", "wait C 13200.00"]
}

test "a long move to a certain hole loses to a good gamble, or to a short wait" {
  var board = three_holes(50, 50)
  board.add_hole("D", plan(100, 100_000))
  expect summary(board, 10)[0] == "gamble C 8200.00"
  board.record_result("A", 0, false, on_day(20))
  expect summary(board, 24) == ["wait C 6550.00", "gamble C 6800.00", "drill D 10500.00"]
}

test "a gamble that doesn't fit the allowance isn't offered" {
  var board = three_holes(90, 90)
  board.terms.allowance_meters = 199.99
  expect summary(board, 10) == ["wait C 11094.00"]
}

test "a result turns a gamble into a certain hole, or takes it off the board" {
  var board = three_holes(50, 50)
  board.record_result("A", 0, false, on_day(20))
  board.record_result("B", 1, false, on_day(25))
  expect summary(board, 25) == ["drill C 600.00"]
  board.record_result("B", 0, true, on_day(25))
  expect summary(board, 25).is_empty()
}

test "nobody waits for a hole that isn't being drilled, or gambles on a stranded one" {
  var board = empty_board()
  board.add_hole("A", plan(100, 1_000))
  board.add_hole("C", plan(100, 0, [Case { hits: ["A"] }]))
  expect summary(board, 0) == ["drill A 600.00", "gamble C 5300.00"]
  board.withdraw("A")
  expect summary(board, 0).is_empty()
}

test "no chance counts on a hole that has been left for the last time" {
  var board = empty_board()
  board.add_hole("A", plan(100, 0))
  board.add_hole("C", plan(100, 0, [Case { hits: ["A"] }]))
  for _ in 0..20 {
    board.grant_claim("R1", "A", on_day(0))
    expect not board.is_stranded(board.holes["C"])
    board.report("R1", "A", 10, :released, on_day(0))
  }

  expect summary(board, 0) == []
  expect board.is_stranded(board.holes["C"])
  expect board.grant_claim("R2", "C", on_day(0)) fails Refusal.hole_stranded
}

test "a gamble two steps out is wasted unless both steps hit" {
  expect advise(step_out(), "R1", on_day(0)) == [
    exact_choice(:gamble, "B", 10, Costs { moving: 510, standby: 12_000, wasted_drilling: 27_000 }),
    exact_choice(:gamble, "C", 9, Costs { moving: 520, standby: 12_000, wasted_drilling: 27_300 }),
    exact_choice(:wait, "B", 10, Costs { moving: 51, standby: 42_000 }),
  ]
}

test "the first step's result leaves the second step's odds, or strands the hole" {
  var board = step_out()
  board.record_result("A", 1, false, on_day(0))
  expect advise(board, "R1", on_day(0)).map(it => "{it.action.name} {it.hole} {it.chance_percent}")
    == ["drill B 100.00", "gamble C 90.00"]

  board.record_result("A", 0, true, on_day(0))
  expect status_of(board.holes["B"], board.assays) is :canceled
  expect status_of(board.holes["C"], board.assays) is :undecided
  expect board.is_stranded(board.holes["C"]) and summary(board, 0).is_empty()
}

// E's result is due in 11 days. The rig doesn't stand by for B's, or for A's behind it.
test "a wait only lasts for the results that the hole itself names" {
  var board = step_out()
  board.add_hole("E", plan(100, 0))
  drill(edit board, "E", -10)
  board.add_hole("F", plan(300, 200, [Case { hits: ["E"] }, Case { hits: ["B"] }]))
  waits = advise(board, "R1", on_day(0)).filter(choice => choice.action is :wait)
  expect waits == [
    exact_choice(:wait, "F", 54.5, Costs { moving: 260, standby: 22_000 }),
    exact_choice(:wait, "B", 10, Costs { moving: 51, standby: 42_000 }),
  ]
}

// A's result is due in 21 days and P's in 121, and nobody is drilling X. Nine times in ten A
// misses, and P's result no longer matters.
test "a wait ends once every case that names a result under way is ruled out" {
  var board = step_out()
  for name in ["B", "C"] { board.withdraw(name) }
  board.add_hole("P", plan(2_000, 0))
  board.add_hole("X", plan(100, 0))
  board.add_hole("W", plan(100, 0, [Case { hits: ["A", "P"] }, Case { hits: ["X"] }]))
  board.grant_claim("R2", "P", on_day(0))
  waits = advise(board, "R1", on_day(0)).filter(choice => choice.action is :wait)
  expect waits == [exact_choice(:wait, "W", 52.5, Costs { standby: 62_000 })]
}

// Nine times in ten, A's result stops B's rig on day 21. Otherwise B's is due on day 51.
test "a hole that would be stopped lowers a chance, and is only waited for until then" {
  var board = step_out(600)
  board.grant_claim("R2", "B", on_day(0))
  expect advise(board, "R1", on_day(0)) == [
    exact_choice(:gamble, "C", 9, Costs { moving: 520, standby: 18_000, wasted_drilling: 27_300 }),
    exact_choice(:wait, "C", 9, Costs { moving: 46.80, standby: 48_000 }),
  ]

  // Now it would finish on day 20.
  board.report("R2", "B", 200, none, on_day(0))
  expect advise(board, "R1", on_day(0)) == [
    exact_choice(:gamble, "C", 90, Costs { moving: 520, standby: 52_000, wasted_drilling: 3_000 }),
    exact_choice(:wait, "C", 90, Costs { moving: 468, standby: 82_000 }),
  ]
}

// E's result is due in a day, but it has no chance of the hit that F needs. So after B's 15 days of
// drilling, the rig still has 6 to stand by for A's result.
test "a short wait for a hole that has no chance doesn't make a gamble look cheaper" {
  var board = step_out()
  board.add_hole("E", plan(100, 0, odds: 0))
  board.add_hole("F", plan(100, 0, [Case { hits: ["E"] }]))
  drill(edit board, "E", -20)
  expect summary(board, 0).has("wait F 42000.00")
  expect summary(board, 0).has("gamble B 39510.00")

  // If F rests on A as well, the wait for B is still its next, since it's likelier.
  board.replan("F", plan(100, 0, [Case { hits: ["A", "E"] }]))
  expect summary(board, 0).has("wait F 42000.00")
  expect summary(board, 0).has("gamble B 39510.00")
}

// A's result is due in 10 days, and B's in 20. Y is likelier than X only if B could hit.
test "a wait that shares a result is the next only if it's likelier" {
  var board = empty_board()
  board.terms.allowance_meters = 0
  for (name, day) in [("A", -10), ("B", 0)] {
    board.add_hole(name, plan(100, 0))
    drill(edit board, name, day)
  }

  board.add_hole("X", plan(100, 0, [Case { hits: ["A"] }]))
  board.add_hole("Y", plan(100, 0, [Case { hits: ["A"] }, Case { hits: ["B"] }]))
  board.replan("B", plan(100, 0, odds: 0))
  expect summary(board, 0) == ["wait X 10000.00", "wait Y 15000.00"]
  board.replan("B", plan(100, 0, odds: 1))
  expect summary(board, 0) == ["wait X 12500.00", "wait Y 15000.00"]
}

// The end of a line of 12 rests on A, though there's no room to weigh it. Z rests on P alone.
test "a wait's next shares none of its results, even beyond the 10 that are weighed" {
  var board = empty_board()
  board.terms.allowance_meters = 0
  for (name, day) in [("A", -10), ("E", -5), ("P", 0)] {
    board.add_hole(name, plan(100, 0))
    drill(edit board, name, day)
  }

  board.add_hole("H1", plan(100, 0, [Case { hits: ["A"] }]))
  for n in 2..=12 {
    board.add_hole("H{n}", plan(100, 0, [Case { hits: ["H{n - 1}"] }]))
  }

  board.add_hole("Y", plan(100, 0, [Case { hits: ["E"] }, Case { hits: ["H12"] }]))
  board.add_hole("Z", plan(100, 0, [Case { hits: ["P"] }]))
  expect summary(board, 0) == ["wait H1 15000.00", "wait Y 17500.00", "wait Z 20000.00"]
}

test "of choices that cost the same, the safer comes first" {
  var board = three_holes(100, 100)
  board.add_hole("D", plan(100, 1_000))
  board.rigs["R2"].standby_per_day = 0
  expect summary(board, 10) == ["drill D 600.00", "wait C 600.00", "gamble C 600.00"]
  expect recommend(advise(board, "R2", on_day(10)))?.action == :drill
}

test "the dearest, slowest rig can be advised, centuries late" {
  var board = three_holes(50, 50)
  board.terms.allowance_meters = 10_000
  board.replan("C", plan(10_000, 10_000_000, board.holes["C"].plan.drill_if))
  board.rigs["R2"] = Rig {
    position: Position { east: -10_000_000, north: -10_000_000 },
    meters_per_day: 0.01,
    price_per_meter: 100_000_000,
    standby_per_day: 100_000_000,
    move_fee: 100_000_000,
    move_per_km: 100_000_000,
  }

  expect summary(board, 365_000).size == 2
}

// The rest of this file checks advice against a plain model. It plays out the whole campaign for
// every way that the ground could be, and calls none of the code of the forecast or the advice.

type Stage = planned | released | drilling | finished | lost | hit | miss
data Need { hole: Int, is_hit: Bool }

// Each is 1,000 m deep, of which 200 m are drilled if it's released or has a rig.
data ModelHole {
  odds: Percent,
  cases: List<List<Need>>,
  stage: Stage,
  is_withdrawn: Bool = false,
  km: Km = 0,
  days_ago: Days = 1,   // When it was finished, if it was. Advice is asked for on day 10.
  speed: Speed = 20,    // Of the rig that's on it, if there is one.
  takes: Days? = none,  // From its finishing to its result's date, if one was set.
}

type Km = Int where 0 <= it <= 3  // East of the camp.
type Days = Int where 1 <= it <= 40
type RushDays = Int where 1 <= it <= 10
type Speed = Int where 1 <= it <= 200

table Room     | meters: Int {
  for_any      | 1_000
  for_released | 800
  used_up      | 0
  exceeded     | -1
}

// The campaign's terms, and the rig that's asking.
data Setting {
  lab_days: Days = 20,
  room: Room = :for_any,  // What's left of the allowance.
  km: Km = 0,
  speed: Speed = 20,
  per_meter: u8 = 100,
  standby: u16 = 1_000,
  fee: u16 = 500,
  per_km: u8 = 100,
}

fn Setting.move(self, from: Km, to: Km) -> F64 {
  if from == to { 0 } else { F64(Int(@fee) + Int(@per_km) * (to - from).abs()) }
}

// The move to the nearest of these holes, or nothing if there are none.
fn Setting.nearest(self, from: Km, holes: [Km]) -> F64 {
  holes.min_by(to => (to - from).abs()).map(to => @move(from, to)) else 0
}

fn ModelHole.meters_left(self) -> Int {
  if @stage is :released { 800 } else { 1_000 }
}

fn ModelHole.is_confirmed(self, results: [Bool?]) -> Bool {
  @cases.is_empty() or @cases.any(case => case.all(need => results[need.hole] == need.is_hit))
}

fn ModelHole.is_canceled(self, results: [Bool?]) -> Bool {
  @is_withdrawn
    or (not @cases.is_empty()
      and @cases.all(case => case.any(need => results[need.hole] == (not need.is_hit))))
}

// Returns none unless the hole is at the laboratory, or is being drilled and hasn't been canceled.
fn ModelHole.days_to_result(self, today: [Bool?], lab_days: Days) -> F64? {
  takes = @takes else lab_days
  match @stage {
    :finished if @days_ago < takes => F64(takes - @days_ago)
    :finished => F64(max(@days_ago - takes, 1))
    :drilling if not @is_canceled(today) => F64(800 + lab_days * @speed) / F64(@speed)
    else => none
  }
}

fn results_today(holes: [ModelHole]) -> List<Bool?> {
  holes.map(hole => if hole.stage is :hit | :miss { some(hole.stage is :hit) } else { none })
}

// Whether a result has taken a rig off this hole within `days`, before it could finish.
fn is_stopped(
  holes: [ModelHole],
  hole: ModelHole,
  results: [Bool?],
  days: F64,
  setting: Setting,
) -> Bool {
  hole.stage is :drilling
    and hole.is_canceled(known_after(holes, results, min(days, 800 / F64(hole.speed)), setting))
}

// Every hole's result in the end, if `ground` has a bit for each one that would hit.
fn play_out(holes: [ModelHole], ground: Int, setting: Setting) -> List<Bool?> {
  var results = results_today(holes)
  for number, hole in holes {
    is_drilled = match hole.stage {
      :hit | :miss => continue
      :finished => true
      :lost => false
      :drilling => not is_stopped(holes, hole, results, F64.infinity(), setting)
      :planned | :released => not hole.is_withdrawn and hole.is_confirmed(results)
    }

    if is_drilled { results[number] = ((ground >> number) & 1) == 1 }
  }

  results
}

// The days on which results are due, soonest first.
fn due_days(holes: [ModelHole], setting: Setting) -> List<F64> {
  today = results_today(holes)
  holes.filter_map(hole => hole.days_to_result(today, setting.lab_days)).sorted_by(days => days)
}

// Whether a rig that has stood by for `days` still has a result to stand by for.
fn is_worth_waiting(
  holes: [ModelHole],
  hole: ModelHole,
  results: [Bool?],
  days: F64,
  setting: Setting,
) -> Bool {
  today = results_today(holes)
  known = known_after(holes, results, days, setting)
  hole.cases.any(case => {
    case.all(need => known[need.hole] != (not need.is_hit)) and case.any(need => {
      source = holes[need.hole]
      source.days_to_result(today, setting.lab_days) is some(due)
        and due > days
        and not is_stopped(holes, source, results, days, setting)
    })
  })
}

// What's known once the results that are due within `days` are in.
fn known_after(holes: [ModelHole], results: [Bool?], days: F64, setting: Setting) -> List<Bool?> {
  today = results_today(holes)
  List.filled_by(holes.size, at => {
    is_in = holes[at].days_to_result(today, setting.lab_days) is some(due) and due <= days
    if is_in { results[at] } else { today[at] }
  })
}

// Averages over the ways that the ground could be, for one undecided hole.
data Expected {
  confirmed: F64 = 0,
  confirmed_by_waiting: F64 = 0,
  days_waited: F64 = 0,
  meters_drilled: F64 = 0,
  meters_wasted: F64 = 0,
}

fn expected_of(holes: [ModelHole], hole: ModelHole, setting: Setting) -> Expected {
  due = due_days(holes, setting)
  var expected = Expected {}
  for ground in 0..(1 << holes.size) {
    var chance = 1.0
    for number, other in holes {
      chance *= F64(if ((ground >> number) & 1) == 1 { other.odds } else { 100 - other.odds }) / 100
    }

    // Only a result that's under way can end a wait, or stop a rig.
    results = play_out(holes, ground, setting)
    var waited = 0.0, drilled = F64(hole.meters_left())
    for days in due {
      if is_worth_waiting(holes, hole, results, waited, setting) { waited = days }
      known = known_after(holes, results, days, setting)
      if hole.is_confirmed(known) {
        expected.confirmed_by_waiting += chance
        break
      }

      if hole.is_canceled(known) {
        drilled = min(drilled, days * F64(setting.speed))
        break
      }
    }

    expected.days_waited += chance * waited
    expected.meters_drilled += chance * drilled
    if hole.is_confirmed(results) {
      expected.confirmed += chance
    } else {
      expected.meters_wasted += chance * drilled
    }
  }

  expected
}

fn to_case(needs: [Need]) -> Case {
  var hits = List<Name>(), misses = List<Name>()
  for need in needs {
    if need.is_hit { hits.push("{need.hole}") } else { misses.push("{need.hole}") }
  }

  Case { hits, misses }
}

// What the crew of R2 mustn't learn. A grade is `margin` above its cutoff, or that far below it.
data Secrets {
  cutoff: u8 = 0,
  margin: u8 = 0,
  price_per_meter: Price = 100,
  standby_per_day: Price = 1_000,
  move_fee: Price = 500,
  move_per_km: Price = 100,
}

fn Secrets.cutoff_of(self, number: Int) -> Grade { Grade(256 + number * Int(@cutoff)) }

fn Secrets.grade_of(self, number: Int, is_hit: Bool) -> Grade {
  if is_hit { @cutoff_of(number) + Grade(@margin) } else { @cutoff_of(number) - Grade(@margin) - 1 }
}

// The holes are named by their numbers. Results come last, so that canceled holes have rigs too.
fn to_board(holes: [ModelHole], setting: Setting, secrets: Secrets = Secrets {}) -> Board {
  var board = empty_board()
  board.terms.allowance_meters = 100_000
  board.terms.lab_days = setting.lab_days
  Secrets { price_per_meter, standby_per_day, move_fee, move_per_km, .. } = secrets
  board.rigs["R1"] = Rig {
    ..board.rigs["R1"],
    price_per_meter,
    standby_per_day,
    move_fee,
    move_per_km,
  }

  board.rigs["R2"] = Rig {
    position: Position { east: Meters(1_000 * setting.km), north: 0 },
    meters_per_day: Meters(setting.speed),
    price_per_meter: Money(setting.per_meter),
    standby_per_day: Money(setting.standby),
    move_fee: Money(setting.fee),
    move_per_km: Money(setting.per_km),
  }

  for number, hole in holes {
    name = "{number}"
    planned = plan(1_000, Meters(1_000 * hole.km), hole.cases.map(to_case), hole.odds)
    board.add_hole(name, Plan { ..planned, cutoff: secrets.cutoff_of(number) })
    if hole.stage is :finished | :lost | :hit | :miss {
      drill(edit board, name, 10 - hole.days_ago)
      if hole.takes is some(days) {
        board.set_due(name, on_day(10 - hole.days_ago + days), on_day(10))
      }
    }

    if hole.stage is :released | :drilling {
      board.add_rig(name, Rig { ..board.rigs["R1"], meters_per_day: Meters(hole.speed) })
      board.grant_claim(name, name, on_day(0))
      board.report(
        name,
        name,
        200,
        if hole.stage is :released { :released } else { none },
        on_day(0),
      )
    }
  }

  for number, hole in holes {
    if hole.is_withdrawn { board.withdraw("{number}") }
    if hole.stage is :lost { board.lose_result("{number}") }
    if hole.stage is :hit | :miss {
      board.record_result(
        "{number}",
        secrets.grade_of(number, hole.stage is :hit),
        false,
        on_day(10),
      )
    }
  }

  allowance = board.meters_at_risk() + Meters(setting.room.meters)
  board.terms.allowance_meters = if allowance < 0 { 0 } else { allowance }
  board
}

const rounding = 0.00501

// A case asks something of at most two earlier holes, each picked by counting back.
data Link { back: u8, is_hit: Bool }

data Sketch {
  odds: Percent,
  cases: [(Link, Link?)?; 3],
  stage: Stage?,
  is_withdrawn: (Bool, Bool),
  km: Km,
  days_ago: Days,
  speed: Speed,
  takes: Days?,
}

fn Link.need(self, number: Int) -> Need {
  Need { hole: number - 1 - Int(@back) % number, is_hit: @is_hit }
}

// Most holes are only planned, and few are withdrawn, so that there are long lines of them.
fn Sketch.to_hole(self, number: Int) -> ModelHole {
  var cases = List<List<Need>>()
  for links in @cases {
    some((first, second)) = links else continue
    if number == 0 { continue }
    var needs: List<Need> = [first.need(number)]
    if second is some(link) and link.need(number).hole != needs[0].hole {
      needs.push(link.need(number))
    }

    cases.push(needs)
  }

  stage = @stage else :planned
  is_unfinished = stage is :planned | :released | :drilling
  ModelHole {
    odds: @odds,
    cases,
    stage,
    is_withdrawn: is_unfinished and @is_withdrawn == (true, true),
    km: @km,
    days_ago: @days_ago,
    speed: @speed,
    takes: @takes,
  }
}

// Whether each case of an undecided hole is false, or needs a result that will never come.
fn is_stranded(holes: [ModelHole], hole: ModelHole) -> Bool {
  today = results_today(holes)
  not hole.is_confirmed(today) and hole.cases.all(case => case.any(need => {
    source = holes[need.hole]
    match source.stage {
      :hit | :miss => today[need.hole] != need.is_hit
      :finished => false
      :lost => true
      :drilling => source.is_canceled(today)
      :planned | :released => source.is_canceled(today) or is_stranded(holes, source)
    }
  }))
}

// What an idle rig could do about a hole, with `spare` meters of the allowance left.
fn actions_for(
  holes: [ModelHole],
  hole: ModelHole,
  setting: Setting,
  spare: Meters,
) -> List<Action> {
  today = results_today(holes)
  if hole.stage is not (:planned | :released) or hole.is_canceled(today) { return [] }
  if hole.is_confirmed(today) {
    return if spare >= 0 { [:drill] } else { [] }
  }

  var actions = List<Action>()
  if is_stranded(holes, hole) { return actions }
  if is_worth_waiting(holes, hole, today, 0, setting) { actions.push(:wait) }
  if Meters(hole.meters_left()) <= spare { actions.push(:gamble) }
  actions
}

fn is_near<D: Decimal>(found: D, exact: F64) -> Bool { (F64(found) - exact).abs() <= rounding }

fn ModelHole.open_cases(self, today: [Bool?]) -> List<List<Need>> {
  if @is_confirmed(today) { return [] }
  @cases.filter(case => case.all(need => today[need.hole] != (not need.is_hit)))
}

// The missing results that a hole's open cases name, apart from those that will never come.
fn awaited_by(holes: [ModelHole], hole: ModelHole) -> List<Int> {
  today = results_today(holes)
  hole.open_cases(today).flat_map(case => case.map(need => need.hole)).filter(number => {
    source = holes[number]
    match source.stage {
      :hit | :miss | :lost => false
      :finished => true
      :drilling => not source.is_canceled(today)
      :planned | :released => not source.is_canceled(today) and not is_stranded(holes, source)
    }
  })
}

// Those results, those that they need confirming by or could be stopped by, and so on back.
fn rested_on(holes: [ModelHole], results: [Int], setting: Setting) -> List<Int> {
  today = results_today(holes)
  results.flat_map(number => {
    source = holes[number]
    var behind = awaited_by(holes, source)
    if source.stage is :finished { behind = [] }
    if source.stage is :drilling {
      behind.retain(other => {
        holes[other].days_to_result(today, setting.lab_days) is some(due)
          and due <= 800 / F64(source.speed)
      })

      if source.open_cases(today).any(case => not case.any(need => behind.has(need.hole))) {
        behind = []
      }
    }

    rested_on(holes, behind, setting) + [number]
  })
}

// A wait's figures where the rig has a certain hole to go on to.
data PlainWait { number: Int, cents: Int, chance: Percentage, rests_on: List<Int> }

// In order of their standby, with ties in order of planning.
fn plain_waits(holes: [ModelHole], setting: Setting) -> List<PlainWait> {
  var board = to_board(holes, Setting { ..setting, room: :for_any })
  board.add_hole("certain", plan(100, 0))
  waits = advise(board, "R2", on_day(10)).filter(choice => choice.action is :wait).map(choice => {
    number = board.holes[choice.hole].number
    rests_on = rested_on(holes, awaited_by(holes, holes[number]), setting)
    PlainWait { number, cents: choice.costs.standby.units, chance: choice.chance_percent, rests_on }
  })

  waits.sorted_by(wait => (wait.cents, wait.number))
}

// The standby of the first of these waits, where the rig has no certain hole.
fn cents_with_next(waits: [PlainWait]) -> Int {
  first = waits[0]
  for at in 1..waits.size {
    shares_a_result = waits[at].rests_on.any(it => first.rests_on.has(it))
    if waits[at].chance == 0 or (shares_a_result and waits[at].chance <= first.chance) { continue }
    exact = (10_000 - first.chance.units) * (cents_with_next(waits[at..]) - first.cents)
    (cents, rest) = (exact / 10_000, exact % 10_000)
    return first.cents + cents + Int(rest > 5_000 or (rest == 5_000 and cents % 2 == 1))
  }

  first.cents
}

fn expect_right_advice(holes: [ModelHole], setting: Setting) {
  board = to_board(holes, setting)
  plain = plain_waits(holes, setting)
  choices = advise(board, "R2", on_day(10))
  expect choices.map(choice => (choice.expected_cost, Int(choice.action))).is_sorted()

  var certain = List<Km>()
  for number, hole in holes {
    actions = actions_for(holes, hole, setting, board.spare_meters())
    offered = choices.filter(choice => choice.hole == "{number}").map(choice => choice.action)
    expect offered.sorted_by(action => Int(action)) == actions
    if actions == [:drill] { certain.push(hole.km) }
  }

  // There's some way that the ground could be in which the recommended hole is wanted.
  if recommend(choices) is some(best) {
    expect expected_of(holes, holes[board.holes[best.hole].number], setting).confirmed > 0
  }

  for choice in choices {
    Costs { moving, standby, wasted_drilling } = choice.costs
    expect choice.expected_cost == moving + standby + wasted_drilling

    hole = holes[board.holes[choice.hole].number]
    expected = expected_of(holes, hole, setting)
    expect is_near(choice.chance_percent, 100 * expected.confirmed) and choice.is_chance_exact

    there = setting.move(setting.km, hole.km)
    match choice.action {
      :drill => expect is_near(moving, there) and standby == 0 and wasted_drilling == 0
      :wait => {
        goes = expected.confirmed_by_waiting
        expect is_near(moving, goes * there + (1 - goes) * setting.nearest(setting.km, certain))
        at = plain.find_where(wait => "{wait.number}" == choice.hole) else panic("it has a wait")
        expect is_near(Money.units(plain[at].cents), expected.days_waited * F64(setting.standby))
        expect standby.units
          == if certain.is_empty() { cents_with_next(plain[at..]) } else { plain[at].cents }
        expect wasted_drilling == 0
      }
      :gamble => {
        expect is_near(moving, there + (1 - expected.confirmed) * setting.nearest(hole.km, certain))
        expect is_near(wasted_drilling, expected.meters_wasted * F64(setting.per_meter))

        // The waits are in order, and this loop checks each one's standby too.
        waits = choices.filter(other => other.action is :wait and other.chance_percent > 0)
        cheapest_wait = waits.first()?.costs.standby else 0
        filled = expected.meters_drilled / F64(setting.speed) * F64(setting.standby)
        unfilled = if certain.is_empty() { max(F64(cheapest_wait) - filled, 0) } else { 0 }
        expect is_near(standby, unfilled)

        var claimed = copy board
        claimed.grant_claim("R2", choice.hole, on_day(10))
        expect claimed.holes[choice.hole].job?.gamble_chance == choice.chance_percent
      }
    }
  }
}

test "advice and claims agree with playing out the whole campaign" (
  sketches: [Sketch; 7],
  setting: Setting,
) {
  expect_right_advice(List.filled_by(7, number => sketches[number].to_hole(number)), setting)
}

// Three results are at the laboratory, and each other hole has a condition. So there's no certain
// hole, and there are waits that rest on different results.
fn holes_awaiting(sketches: [(Sketch, Link)]) -> List<ModelHole> {
  List.filled_by(sketches.size, number => {
    (sketch, link) = sketches[number]
    if number < 3 {
      return Sketch { ..sketch, cases: [none; 3], stage: :finished }.to_hole(number)
    }

    stage: Stage = if sketch.stage == :drilling { :drilling } else { :planned }
    Sketch { ..sketch, cases: [some((link, none)), sketch.cases[0], none], stage }.to_hole(number)
  })
}

test "waits that can fail agree with the model" (sketches: [(Sketch, Link); 8], setting: Setting) {
  expect_right_advice(holes_awaiting(sketches), setting)
}

// Whether a rush of this result is worth weighing.
fn could_help(holes: [ModelHole], number: Int, setting: Setting) -> Bool {
  today = results_today(holes)
  undecided = holes.filter(hole => not hole.is_canceled(today) and not hole.is_confirmed(today))
  brings_work = undecided.any(hole => {
    coming = awaited_by(holes, hole)
    hole.stage is :planned | :released | :drilling and hole.open_cases(today).any(case => {
      case.any(need => need.hole == number)
        and case.all(need => today[need.hole] is not none or coming.has(need.hole))
    })
  })

  committing = undecided.filter(hole => hole.stage is not :planned)
  is_exceeded = setting.room is :exceeded and not committing.is_empty()
  brings_work and (not is_exceeded or committing.any(hole => awaited_by(holes, hole).has(number)))
}

// This tries every result that's at the laboratory, by giving it the date that a rush would.
// Each hole is 1,000 m deep, so a fee is 1,000 times the price.
fn expect_right_suggestions(holes: [ModelHole], setting: Setting, days: RushDays, cents: u8) {
  var board = to_board(holes, setting), expected = List<Suggestion>()
  fee = Money.units(1_000 * Int(cents))
  board.terms.rush = RushTerms { days, price_per_meter: Money.units(cents), budget: fee }
  for number, hole in holes {
    best = recommend(advise(board, "R2", on_day(10))) else break
    due = hole.days_to_result(results_today(holes), setting.lab_days) else continue
    if hole.stage is not :finished or due <= F64(days) { continue }
    if not could_help(holes, number, setting) { continue }

    var after = copy board
    after.set_due("{number}", on_day(10 + days), on_day(10))
    then = recommend(advise(after, "R2", on_day(10))) else continue
    saving = best.expected_cost - then.expected_cost - fee
    place = expected.count(earlier => earlier.saving >= saving)
    if saving > 0 {
      expected.insert(place, Suggestion { hole: "{number}", fee, then, saving })
    }
  }

  expect suggest(board, "R2", on_day(10)) == expected
}

test "the suggestions are just the orders that would pay" (
  sketches: [(Sketch, Link); 8],
  setting: Setting,
  days: RushDays,
  cents: u8,
) {
  expect_right_suggestions(holes_awaiting(sketches), setting, days, cents)
}

// One result is lost, and one gamble is finished. Rushes are free, so that any fall in the estimate
// would pass for a saving.
test "no rush is suggested whose result couldn't help" (
  sketches: [(Sketch, Link); 8],
  setting: Setting,
  days: RushDays,
) {
  var holes = holes_awaiting(sketches)
  holes[2].stage = :lost
  holes[3] = ModelHole { ..holes[3], stage: :finished, is_withdrawn: false }
  for room in [Room.used_up, :exceeded] {
    expect_right_suggestions(holes, Setting { ..setting, room }, days, cents: 0)
  }
}

test "advice doesn't depend on grades, cutoffs or other rigs' prices" (
  sketches: [Sketch; 7],
  setting: Setting,
  secrets: Secrets,
) {
  holes = List.filled_by(7, number => sketches[number].to_hole(number))
  expect advise(to_board(holes, setting, secrets), "R2", on_day(10))
    == advise(to_board(holes, setting), "R2", on_day(10))
}

// Each hole is drilled if the one before it has its likelier result, or perhaps in one other case.
// So hole n rests on n missing results.
test "a chance is exact up to 10 missing results, and never overstated" (
  steps: [(Percent, Link?); 13],
) {
  holes = List.filled_by(13, number => {
    (odds, other) = steps[number]
    var cases = List<List<Need>>()
    if number > 0 {
      cases.push([Need { hole: number - 1, is_hit: steps[number - 1].0 >= 50 }])
      if other is some(link) { cases.push([link.need(number)]) }
    }

    ModelHole { odds, cases, stage: :planned }
  })

  board = to_board(holes, Setting {})
  choices = advise(board, "R2", on_day(10))
  expect choices.size == 13
  for choice in choices {
    number = board.holes[choice.hole].number
    percent = 100 * expected_of(holes[..number], holes[number], Setting {}).confirmed
    expect F64(choice.chance_percent) <= percent + rounding
    expect number > 10 or F64(choice.chance_percent) >= percent - rounding
    expect choice.is_chance_exact == (number <= 10)
  }
}

// Most of these holes have rigs, slow enough to be stopped by each other's results. A lower limit
// leaves out some of those results, in every place that they could have.
test "no chance is overstated when there's no room for a result that could stop a rig" (
  sketches: [Sketch; 7],
  lab_days: Days,
) {
  holes = List.filled_by(7, number => {
    sketch = sketches[number]
    stage: Stage = if number == 0 { :finished } else { sketch.stage else :drilling }
    speed = max(sketch.speed >> number, 1)
    Sketch { ..sketch, stage, speed }.to_hole(number)
  })

  setting = Setting { lab_days }
  board = to_board(holes, setting)
  for _, hole in board.holes {
    if status_of(hole, board.assays) is not :undecided { continue }
    percent = 100 * expected_of(holes[..hole.number], holes[hole.number], setting).confirmed
    awaited = Set.of(awaited_by(holes, holes[hole.number]))
    rests_on = Set.of(rested_on(holes, awaited.keys(), setting))
    for limit in 0..=hole.number {
      outlook = Survey(board, board.dead_ends(), on_day(10)).forecast(hole, limit)
      found = outlook.chance_percent()
      expect F64(found) <= percent + rounding
      expect limit < hole.number or is_near(found, percent)

      // A chance that's called exact is exact. There's always room for what the hole itself awaits.
      expect not outlook.is_exact or is_near(found, percent)
      expect outlook.is_exact == (rests_on.size <= max(limit, awaited.size))
    }
  }
}
