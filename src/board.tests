// Runs random campaigns on the board and on a plain model, which is written from SPEC.md and
// NOTES.md and calls none of the board's code.
import ./advice
import ./gambles
import ./samples { empty_board, on_day, plan }
import ./units { Money, Name }

type HoleNumber = Int where 0 <= it <= 3
type RigNumber = Int where 1 <= it <= 2
type Quarters = Int where 0 <= it <= 5  // Of a hole, each of which is 100 m deep.
type Need = nothing | hit | miss

type Step =
  | claim_hole(RigNumber, HoleNumber)
  | report(RigNumber, Quarters, Leaving?)
  | drill_through(RigNumber, HoleNumber)
  | record(HoleNumber, Bool, Bool)
  | allow(Quarters)
  | withdraw(HoleNumber)

data ModelHole {
  cases: List<List<Need>>,  // Each has what it needs of every earlier hole.
  depth: Int = 0,
  rig: Int? = none,
  claims: Int = 0,
  is_gamble: Bool = false,
  gambled_meters: Int = 0,
  is_finished: Bool = false,
  is_withdrawn: Bool = false,
  has_hit: Bool? = none,
}

data Model { holes: List<ModelHole>, allowance: Int = 100 }

fn fits(case: [Need], results: [Bool?]) -> Bool {
  for at, need in case {
    if need is not :nothing and results[at] != (need is :hit) { return false }
  }

  true
}

fn Model.status(self, number: Int) -> Status {
  hole = @holes[number]
  known = @holes.map(other => other.has_hit)
  if hole.is_withdrawn { return :canceled }
  if hole.cases.is_empty() or hole.cases.any(case => fits(case, known)) { return :certain }
  for luck in 0..16 {
    results = List.filled_by(4, at => some(known[at] else (((luck >> at) & 1) == 1)))
    if hole.cases.any(case => fits(case, results)) { return :undecided }
  }

  :canceled
}

fn Model.at_risk(self) -> Int {
  var total = 0
  for number, hole in @holes {
    if @status(number) is :undecided {
      total += if hole.rig is none { hole.depth } else { 100 }
    }
  }

  total
}

fn Model.held_by(self, rig: Int) -> Int? { @holes.find_where(hole => hole.rig == rig) }

// Grants the claim on a copy, and keeps that if it's within the allowance.
fn Model.claim_hole(edit self, rig: Int, number: Int) -> Bool {
  hole = @holes[number]
  if @held_by(rig) is not none or hole.rig is not none or hole.is_finished { return false }
  if @status(number) is :canceled or hole.claims == 20 { return false }

  var after = copy self
  is_gamble = @status(number) is :undecided
  after.holes[number] = ModelHole { ..hole, rig, is_gamble, claims: hole.claims + 1 }
  if after.at_risk() > @allowance { return false }
  self = after
  true
}

fn Model.report(edit self, rig: Int, number: Int, depth: Int, leaving: Leaving?) -> Bool {
  is_canceled = @status(number) is :canceled
  edit hole = @holes[number]
  if hole.rig != rig or not hole.depth <= depth <= 100 { return false }
  if depth == 0 and leaving == :finished { return false }

  if hole.is_gamble { hole.gambled_meters += depth - hole.depth }
  hole.depth = depth
  hole.is_finished = depth == 100 or leaving == :finished
  if hole.is_finished or is_canceled or leaving is not none { hole.rig = none }
  true
}

fn Model.record(edit self, number: Int, is_hit: Bool, is_correction: Bool) -> Bool {
  edit hole = @holes[number]
  if not hole.is_finished or (hole.has_hit == (not is_hit) and not is_correction) { return false }
  hole.has_hit = is_hit
  true
}

fn is_accepted(change: fn() fails Refusal) -> Bool {
  change() catch _ { return false }
  true
}

fn take_step(edit board: Board, edit model: Model, step: Step) {
  now = on_day(0)
  match step {
    :claim_hole(rig, hole) => {
      accepted = is_accepted(() => board.grant_claim("R{rig}", "H{hole}", now))
      expect accepted == model.claim_hole(rig, hole)
    }
    :report(rig, quarters, leaving) => {
      (hole, depth) = (model.held_by(rig) else 0, 25 * quarters)
      accepted = is_accepted(() => board.report("R{rig}", "H{hole}", Meters(depth), leaving, now))
      expect accepted == model.report(rig, hole, depth, leaving)
    }
    :drill_through(rig, hole) => {
      take_step(edit board, edit model, :claim_hole(rig, hole))
      take_step(edit board, edit model, :report(rig, 4, none))
    }
    :record(hole, is_hit, is_correction) => {
      grade: Grade = if is_hit { 1 } else { 0.9999 }
      accepted = is_accepted(() => board.record_result("H{hole}", grade, is_correction, now))
      expect accepted == model.record(hole, is_hit, is_correction)
    }
    :allow(quarters) => {
      model.allowance = 50 * quarters
      board.terms.allowance_meters = Meters(model.allowance)
    }
    // Withdrawing a finished hole has its own test, in main.tests.
    :withdraw(hole) => if not model.holes[hole].is_finished {
      board.withdraw("H{hole}")
      model.holes[hole].is_withdrawn = true
    }
  }
}

fn expect_agreement(board: Board, model: Model) {
  expect board.meters_at_risk() == Meters(model.at_risk())
  ledger = gambles.ledger(board)
  var lost_meters = 0
  for number, expected in model.holes {
    hole = board.holes["H{number}"]
    expect status_of(hole, board.assays) == model.status(number)
    expect hole.depth == Meters(expected.depth)
    expect hole.job?.rig == expected.rig.map(rig => "R{rig}")
    if model.status(number) is :canceled { lost_meters += expected.gambled_meters }
  }

  lost = ledger.gambles.filter(gamble => gamble.outcome is :lost)
  expect ledger.totals.lost - lost.sum(gamble => gamble.move_cost) == Money(100 * lost_meters)

  // An idle rig is offered just the holes that it could claim, apart from stranded ones.
  if model.held_by(1) is not none { return }
  choices = advice.advise(board, "R1", on_day(0))
  for number in 0..4 {
    var trial = copy model
    is_offered = choices.any(choice => choice.hole == "H{number}" and choice.action is not :wait)
    is_stranded = board.is_stranded(board.holes["H{number}"])
    expect is_offered == (trial.claim_hole(1, number) and not is_stranded)
  }
}

fn to_case(needs: [Need]) -> Case {
  var hits = List<Name>(), misses = List<Name>()
  for at, need in needs {
    if need is :hit { hits.push("H{at}") } else if need is :miss { misses.push("H{at}") }
  }

  Case { hits, misses }
}

test "the board agrees with a plain model" (needs: [[[Need; 3]; 2]; 4], steps: List<Step>) {
  var board = empty_board(), model = Model { holes: [] }
  board.terms.allowance_meters = 100
  for number, rows in needs {
    cases = rows.map(row => copy row[..number]).filter(row => row.any(need => need is not :nothing))
    board.add_hole("H{number}", plan(100, Meters(1_000 * number), cases.map(to_case)))
    model.holes.push(ModelHole { cases })
  }

  for step in steps {
    take_step(edit board, edit model, step)
    expect_agreement(board, model)
  }
}

test "a campaign's holes, rigs and claims on one hole are limited" {
  var board = empty_board()
  for i in 0..1_000 { board.add_hole("H{i}", plan(100, 0)) }
  expect board.add_hole("X", plan(100, 0)) fails Refusal.too_many_holes

  hired = board.rigs["R1"]
  for i in 3..=100 { board.add_rig("R{i}", hired) }
  expect board.add_rig("X", hired) fails Refusal.too_many_rigs

  for _ in 0..20 {
    board.grant_claim("R1", "H0", on_day(0))
    board.report("R1", "H0", 0, :released, on_day(0))
  }

  expect board.grant_claim("R1", "H0", on_day(0)) fails Refusal.too_many_claims
}
