// Runs random campaigns on the board and on a plain model, which is written from SPEC.md and
// NOTES.md and calls none of the board's code.
import ./advice
import ./campaign { RushTerms }
import ./gambles
import ./job_views { JobView, priced_jobs }
import ./samples { empty_board, on_day, plan, three_holes }
import ./units { Money, Name, Percent, Position }

type HoleNumber = Int where 0 <= it <= 3
type RigNumber = Int where 1 <= it <= 2
type Quarters = Int where 0 <= it <= 5  // Of 100 m, which is how deep each hole is at first.
type Ahead = Int where -3 <= it <= 366  // Days from today.
type Need = nothing | hit | miss
type Lab = just_under_1 | exactly_1 | exactly_2

// Holes and rigs stand at the corners of a rectangle of 3 km by 4 km.
type Corner = Int where 0 <= it <= 3

fn position_of(corner: Corner) -> Position {
  Position { east: Meters(3_000 * (corner % 2)), north: Meters(4_000 * (corner / 2)) }
}

fn km_between(a: Corner, b: Corner) -> Int { [0, 3, 4, 5][a ^ b] }

type Revision =
  | resize(Bool)
  | relocate(Corner)
  | cutoff(Bool)
  | odds(Percent)
  | condition([[Need; 3]; 2])

type Step =
  | claim_hole(RigNumber, HoleNumber)
  | report(RigNumber, Quarters, Leaving?)
  | drill_through(RigNumber, HoleNumber)
  | use_up_claims(RigNumber, HoleNumber)
  | record(HoleNumber, Lab, Bool)
  | lose_result(HoleNumber)
  | set_due(HoleNumber, Ahead)
  | rush(HoleNumber)
  | new_rush_terms(ModelRush?)
  | allow(Quarters)
  | withdraw(HoleNumber)
  | replan(HoleNumber, Revision)
  | new_contract(RigNumber, ModelRig)

data ModelPlan {
  cases: List<List<Need>>,  // Each has what it needs of hole 0, hole 1 and so on.
  corner: Corner,
  meters: Int = 100,
  cutoff: Int = 1,
  odds: Percent = 50,
}

data ModelHole {
  plan: ModelPlan,
  depth: Int = 0,
  rig: Int? = none,
  claims: Int = 0,
  is_finished: Bool = false,
  finished_on: Int = 0,
  due_on: Int = 0,
  is_withdrawn: Bool = false,
  lab: Lab? = none,
  is_lost: Bool = false,
}

data ModelRig { corner: Corner = 0, per_meter: u8 = 100, fee: u16 = 500, per_km: u8 = 100 }

type RushDays = Int where 1 <= it <= 21
data ModelRush { days: RushDays, per_meter: Quarters, budget_in_hundreds: Quarters }

// What the laboratory would invoice for one rush.
data LabBill { hole: Int, day: Int, fee: Int }

// What a rig's contractor would invoice for one claim.
data Bill {
  hole: Int,
  rig: Int,
  day: Int,
  is_gamble: Bool,
  move: Int,
  per_meter: Int,
  from_depth: Int,
  meters: Int = 0,
  is_replanned: Bool = false,
}

data Model {
  holes: List<ModelHole> = [],
  rigs: [ModelRig; 2] = [ModelRig {}; 2],
  bills: List<Bill> = [],
  allowance: Int = 100,
  rush_terms: ModelRush? = none,
  lab_bills: List<LabBill> = [],
}

fn ModelHole.has_hit(self) -> Bool? {
  @lab.map(lab => lab is :exactly_2 or (lab is :exactly_1 and @plan.cutoff == 1))
}

fn fits(case: [Need], results: [Bool?]) -> Bool {
  for at, need in case {
    if need is not :nothing and results[at] != (need is :hit) { return false }
  }

  true
}

// Tries every result for each missing one, apart from those of the holes in `undrilled`.
fn Model.can_confirm(self, number: Int, undrilled: [Int]) -> Bool {
  for luck in 0..16 {
    results = List.filled_by(4, at => {
      if undrilled.has(at) {
        none
      } else {
        some(@holes[at].has_hit() else (((luck >> at) & 1) == 1))
      }
    })

    if @holes[number].plan.cases.any(case => fits(case, results)) { return true }
  }

  false
}

fn Model.status(self, number: Int) -> Status {
  cases = @holes[number].plan.cases
  known = @holes.map(other => other.has_hit())
  if @holes[number].is_withdrawn { return :canceled }
  if cases.is_empty() or cases.any(case => fits(case, known)) { return :certain }
  if @can_confirm(number, []) { :undecided } else { :canceled }
}

fn Model.is_stranded(self, number: Int) -> Bool {
  var undrilled = List<Int>()
  for at, hole in @holes[..number] {
    is_abandoned =
      @status(at) is :canceled or (hole.rig is none and (hole.claims == 20 or @is_stranded(at)))
    if hole.is_lost or (is_abandoned and not hole.is_finished) { undrilled.push(at) }
  }

  @status(number) is :undecided and not @can_confirm(number, undrilled)
}

fn Model.at_risk(self) -> Int {
  var total = 0
  for number, hole in @holes {
    if @status(number) is :undecided {
      total += if hole.rig is none { hole.depth } else { hole.plan.meters }
    }
  }

  total
}

// Each claim has a day of its own.
fn Model.today(self) -> Int { @bills.size }

fn Model.held_by(self, rig: Int) -> Int? { @holes.find_where(hole => hole.rig == rig) }

// Grants the claim on a copy, and keeps that if it's within the allowance.
fn Model.claim_hole(edit self, rig: Int, number: Int) -> Bool {
  hole = @holes[number]
  if @held_by(rig) is not none or hole.rig is not none or hole.is_finished { return false }
  if @status(number) is :canceled or hole.claims == 20 or @is_stranded(number) { return false }

  var after = copy self
  after.holes[number] = ModelHole { ..hole, rig, claims: hole.claims + 1 }
  if after.at_risk() > @allowance { return false }

  ModelRig { corner, per_meter, fee, per_km } = @rigs[rig - 1]
  km = km_between(corner, hole.plan.corner)
  move = if km == 0 { 0 } else { Int(fee) + km * Int(per_km) }
  is_gamble = @status(number) is :undecided
  after.bills.push(Bill {
    hole: number,
    rig,
    day: @today(),
    is_gamble,
    move,
    per_meter,
    from_depth: hole.depth,
  })

  after.rigs[rig - 1].corner = hole.plan.corner
  self = after
  true
}

fn Model.report(edit self, rig: Int, number: Int, depth: Int, leaving: Leaving?) -> Bool {
  today = @today()
  edit hole = @holes[number]
  if hole.rig != rig or not hole.depth <= depth <= hole.plan.meters { return false }
  if depth == 0 and leaving == :finished { return false }

  latest = @bills.find_last_where(bill => bill.rig == rig) else panic("the rig claimed its hole")
  @bills[latest].meters += depth - hole.depth
  hole.depth = depth
  hole.is_finished = depth == hole.plan.meters or leaving == :finished
  if hole.is_finished { (hole.finished_on, hole.due_on) = (today, today + 20) }
  if hole.is_finished or leaving is not none { hole.rig = none }
  true
}

fn Model.record(edit self, number: Int, lab: Lab, is_correction: Bool) -> Bool {
  edit hole = @holes[number]
  if not hole.is_finished { return false }
  if hole.lab is some(earlier) and earlier != lab and not is_correction { return false }
  hole.lab = lab
  hole.is_lost = false
  true
}

fn Model.lose_result(edit self, number: Int) -> Bool {
  edit hole = @holes[number]
  if not hole.is_finished or hole.lab is not none { return false }
  hole.is_lost = true
  true
}

// Why a hole's result can't be given a date, or rushed.
fn ModelHole.lab_refusal(self) -> Refusal? {
  if not @is_finished { return :not_finished }
  if @lab is not none { return :has_result }
  if @is_lost { :result_lost } else { none }
}

fn Model.set_due(edit self, number: Int, ahead: Ahead) -> Refusal? {
  day = @today() + ahead
  edit hole = @holes[number]
  if hole.lab_refusal() is some(refusal) { return refusal }
  if day < hole.finished_on or ahead > 365 { return :bad_date }
  hole.due_on = day
  none
}

fn Model.rush(edit self, number: Int) -> Refusal? {
  today = @today()
  edit hole = @holes[number]
  if hole.lab_refusal() is some(refusal) { return refusal }
  if @lab_bills.any(bill => bill.hole == number) { return :already_rushed }
  terms = @rush_terms else return :no_rush
  if max((hole.due_on - today).abs(), 1) <= terms.days { return :no_sooner }

  bills = @lab_bills + [LabBill { hole: number, day: today, fee: hole.depth * terms.per_meter }]
  if bills.sum(bill => bill.fee) > 100 * terms.budget_in_hundreds { return :over_budget }
  hole.due_on = today + terms.days
  @lab_bills = bills
  none
}

fn Model.effects_since(self, earlier: Model) -> Effects {
  changed = [0, 1, 2, 3].filter(number => @status(number) != earlier.status(number))
  canceled = changed.filter(number => @status(number) is :canceled)
  stranded = [0, 1, 2, 3].filter(number => @is_stranded(number) and not earlier.is_stranded(number))
  Effects {
    confirmed: names_of(changed.filter(number => @status(number) is :certain)),
    canceled: names_of(canceled),
    reopened: names_of(changed.filter(number => @status(number) is :undecided)),
    rigs_to_stop: canceled.filter_map(number => @holes[number].rig).map(rig => "R{rig}"),
    stranded: names_of(stranded),
    rigs_on_stranded: stranded.filter_map(number => @holes[number].rig).map(rig => "R{rig}"),
  }
}

fn names_of(holes: [Int]) -> List<Text> { holes.map(number => "H{number}") }

fn Model.withdraw(edit self, number: Int) -> Bool {
  hole = @holes[number]
  if hole.is_finished and not hole.is_withdrawn and not @is_stranded(number) { return false }
  @holes[number].is_withdrawn = true
  true
}

fn Model.replan(edit self, number: Int, new: ModelPlan) -> Bool {
  hole = @holes[number]
  if new.cases.any(case => case[number..].any(need => need is not :nothing)) { return false }
  if hole.lab is not none and new.cutoff != hole.plan.cutoff { return false }
  if hole.claims > 0 {
    if new.meters != hole.plan.meters or new.corner != hole.plan.corner { return false }
    if new.cases != hole.plan.cases and not @is_stranded(number) { return false }
  }

  for edit bill in @bills {
    if bill.hole == number and new.cases != hole.plan.cases { bill.is_replanned = true }
  }

  @holes[number].plan = new
  true
}

// Keeps what each row needs of the first `holes`, and drops a row that then needs nothing.
fn cases_of(rows: [[Need; 3]], holes: Int) -> List<List<Need>> {
  rows
    .map(row => List.filled_by(3, at => if at < holes { row[at] } else { Need.nothing }))
    .filter(row => row.any(need => need is not :nothing))
}

fn ModelPlan.revised(self, revision: Revision) -> ModelPlan {
  match revision {
    :resize(is_short) => ModelPlan { ..self, meters: if is_short { 50 } else { 125 } }
    :relocate(corner) => ModelPlan { ..self, corner }
    :cutoff(is_low) => ModelPlan { ..self, cutoff: if is_low { 1 } else { 2 } }
    :odds(odds) => ModelPlan { ..self, odds }
    :condition(rows) => ModelPlan { ..self, cases: cases_of(rows, 3) }
  }
}

fn to_case(needs: [Need]) -> Case {
  var hits = List<Name>(), misses = List<Name>()
  for at, need in needs {
    if need is :hit { hits.push("H{at}") } else if need is :miss { misses.push("H{at}") }
  }

  Case { hits, misses }
}

fn ModelPlan.to_plan(self) -> Plan {
  Plan {
    meters: Meters(@meters),
    position: position_of(@corner),
    cutoff: Grade(@cutoff),
    odds_percent: @odds,
    drill_if: @cases.map(to_case),
  }
}

table grade_of(lab: Lab) -> Grade {
  :just_under_1 => 0.9999
  :exactly_1    => 1
  :exactly_2    => 2
}

fn asks_for_correction(refusal: Refusal) -> Bool { "{refusal.message}".contains("is_correction") }

// Only a grade can be sent as a correction, so no other change may be told to be one.
fn refusal_of(change: fn() fails Refusal) -> Refusal? {
  change() catch refusal {
    expect not asks_for_correction(refusal)
    return refusal
  }

  none
}

fn is_accepted(change: fn() fails Refusal) -> Bool { refusal_of(change) is none }

// A grade is told to be a correction just when it would then be accepted.
fn is_recorded(
  edit board: Board,
  name: Str,
  grade: Grade,
  is_correction: Bool,
  now: Moment,
) -> Bool {
  board.record_result(name, grade, is_correction, now) catch refusal {
    var trial = copy board
    expect asks_for_correction(refusal)
      == is_accepted(() => trial.record_result(name, grade, true, now))
    return false
  }

  true
}

fn take_step(edit board: Board, edit model: Model, step: Step) {
  now = on_day(model.today())
  match step {
    :claim_hole(rig, hole) => {
      accepted = is_accepted(() => board.grant_claim("R{rig}", "H{hole}", now))
      expect accepted == model.claim_hole(rig, hole)
    }
    :report(rig, quarters, leaving) => {
      (hole, depth) = (model.held_by(rig) else 0, 25 * quarters)
      accepted = is_accepted(() => board.report("R{rig}", "H{hole}", Meters(depth), leaving, now))
      expect accepted == model.report(rig, hole, depth, leaving)
    }
    :drill_through(rig, hole) => {
      take_step(edit board, edit model, :claim_hole(rig, hole))
      take_step(edit board, edit model, :report(rig, model.holes[hole].plan.meters / 25, none))
    }
    :use_up_claims(rig, hole) => for _ in 0..20 {
      take_step(edit board, edit model, :claim_hole(rig, hole))
      take_step(edit board, edit model, :report(rig, model.holes[hole].depth / 25, :released))
    }
    :record(hole, lab, is_correction) => {
      (earlier, earlier_model) = (copy board, copy model)
      accepted = is_recorded(edit board, "H{hole}", grade_of(lab), is_correction, now)
      expect accepted == model.record(hole, lab, is_correction)
      expect board.effects_since(earlier) == model.effects_since(earlier_model)
    }
    :lose_result(hole) => {
      var before = gambles.ledger(board)
      expect is_accepted(() => board.lose_result("H{hole}")) == model.lose_result(hole)

      // All that it may change in the report is which gambles are stranded.
      for edit gamble in before.gambles {
        gamble.is_stranded = model.is_stranded(board.holes[gamble.hole].number)
      }

      expect gambles.ledger(board) == before
    }
    :set_due(hole, ahead) => {
      before = gambles.ledger(board)
      refusal = refusal_of(() => board.set_due("H{hole}", now + 24h * ahead, now))
      expect refusal == model.set_due(hole, ahead)
      expect gambles.ledger(board) == before
    }
    :rush(hole) => {
      before = gambles.ledger(board).gambles
      expect refusal_of(() => board.rush("H{hole}", now)) == model.rush(hole)
      expect gambles.ledger(board).gambles == before
    }
    :new_rush_terms(new) => {
      model.rush_terms = new
      board.terms.rush = new.map(terms => RushTerms {
        days: terms.days,
        price_per_meter: Money(terms.per_meter),
        budget: Money(100 * terms.budget_in_hundreds),
      })
    }
    :allow(quarters) => {
      model.allowance = 50 * quarters
      board.terms.allowance_meters = Meters(model.allowance)
    }
    :withdraw(hole) => expect is_accepted(() => board.withdraw("H{hole}")) == model.withdraw(hole)
    :replan(hole, revision) => {
      new = model.holes[hole].plan.revised(revision)
      expect is_accepted(() => board.replan("H{hole}", new.to_plan())) == model.replan(hole, new)
    }
    :new_contract(rig, new) => {
      model.rigs[rig - 1] = new
      board.rigs["R{rig}"] = Rig {
        ..board.rigs["R{rig}"],
        position: position_of(new.corner),
        price_per_meter: Money(new.per_meter),
        move_fee: Money(new.fee),
        move_per_km: Money(new.per_km),
      }
    }
  }
}

fn Bill.cost(self) -> Money { Money(@move + @meters * @per_meter) }

fn Bill.to_job(self) -> JobView {
  JobView {
    rig: "R{@rig}",
    claimed_at: on_day(@day),
    from_depth: Meters(@from_depth),
    to_depth: Meters(@from_depth + @meters),
    move_cost: Money(@move),
    drilling_cost: Money(@meters * @per_meter),
    cost: @cost(),
  }
}

// The manager's report has the bills for gambles, in the order of their claims, and those for
// rushes.
fn expect_same_report(board: Board, model: Model) {
  ledger = gambles.ledger(board)
  bills = model.bills.filter(bill => bill.is_gamble)
  expect ledger.gambles.map(it => (it.hole, it.rig, it.meters, it.move_cost, it.cost))
    == bills.map(it => ("H{it.hole}", "R{it.rig}", Meters(it.meters), Money(it.move), it.cost()))

  expect ledger.gambles.map(it => it.is_stranded) == bills.map(it => model.is_stranded(it.hole))
  expect ledger.gambles.map(it => it.is_replanned) == bills.map(it => it.is_replanned)

  drilling = ledger.gambles.filter(gamble => gamble.is_drilling).map(gamble => gamble.rig)
  for rig in 1..=2 {
    is_gambling = model.held_by(rig) is not none
      and model.bills.last_where(bill => bill.rig == rig)?.is_gamble == true
    expect drilling.count(name => name == "R{rig}") == if is_gambling { 1 } else { 0 }
  }

  statuses = List.filled_by(4, number => model.status(number))
  totals = [Status.undecided, :certain, :canceled].map(status => {
    bills.filter(bill => statuses[bill.hole] == status).sum(bill => bill.cost())
  })

  expect [ledger.totals.open, ledger.totals.won, ledger.totals.lost] == totals

  expect ledger.rushes.map(it => (it.hole, it.ordered_at, it.fee))
    == model.lab_bills.map(it => ("H{it.hole}", on_day(it.day), Money(it.fee)))
  expect ledger.rush_fees == Money(model.lab_bills.sum(bill => bill.fee))
}

fn expect_agreement(board: Board, model: Model) {
  expect board.meters_at_risk() == Meters(model.at_risk())
  for number, expected in model.holes {
    hole = board.holes["H{number}"]
    expect status_of(hole, board.assays) == model.status(number)
    expect board.trace_stranding().is_stranded(hole) == model.is_stranded(number)
    expect hole.plan == expected.plan.to_plan() and hole.depth == Meters(expected.depth)
    expect hole.job?.rig == expected.rig.map(rig => "R{rig}")
    expect (hole.finished_at is not none) == expected.is_finished
    expect hole.is_result_lost == expected.is_lost
    expect priced_jobs(hole)
      == model.bills.filter(bill => bill.hole == number).map(bill => bill.to_job())
    expect hole.rush?.fee
      == model.lab_bills.first_where(bill => bill.hole == number).map(bill => Money(bill.fee))
    if expected.lab_refusal() is none {
      expect board.pending_result("H{number}").due_at == on_day(expected.due_on)
    }
  }

  expect_same_report(board, model)

  // An idle rig is offered just the holes that it could claim.
  if model.held_by(1) is not none { return }
  choices = advice.advise(board, "R1", on_day(model.today()))
  for number in 0..4 {
    var trial = copy model
    is_offered = choices.any(choice => choice.hole == "H{number}" and choice.action is not :wait)
    expect is_offered == trial.claim_hole(1, number)
  }
}

fn run_campaign(needs: [[[Need; 3]; 2]], steps: [Step]) {
  var board = empty_board(), model = Model {}
  board.terms.allowance_meters = 100
  for number, rows in needs {
    first = ModelPlan { cases: cases_of(rows, number), corner: number }
    board.add_hole("H{number}", first.to_plan())
    model.holes.push(ModelHole { plan: first })
  }

  for step in steps {
    take_step(edit board, edit model, step)
    expect_agreement(board, model)
  }
}

test "the board agrees with a plain model" (needs: [[[Need; 3]; 2]; 4], steps: List<Step>) {
  run_campaign(needs, steps)
}

// Few random campaigns get as far as a second rush, so these start with cores at the laboratory.
test "rush orders agree with the plain model" (terms: ModelRush, rounds: List<(HoleNumber, Step)>) {
  var steps: List<Step> = [:new_rush_terms(terms)]
  for hole in 0..3 {
    steps += [Step.claim_hole(1, hole), Step.report(1, hole + 2, :finished)]
  }

  for (hole, step) in rounds { steps += [Step.rush(hole), step] }
  run_campaign([[[Need.nothing; 3]; 2]; 4], steps)
}

// Few random campaigns have a result that strands a gamble. In these, H0 is at the laboratory, and
// both rigs try to claim a hole before its result comes.
test "results that strand gambles agree with the plain model" (
  needs: [[[Need; 3]; 2]; 4],
  claimed: (HoleNumber, HoleNumber),
  rounds: List<(Step, Lab)>,
) {
  var steps: List<Step> = [
    :allow(5),
    :drill_through(1, 0),
    :claim_hole(1, claimed.0),
    :claim_hole(2, claimed.1),
  ]

  for (step, lab) in rounds { steps += [step, Step.record(0, lab, true)] }
  run_campaign(needs, steps)
}

// H0's result is lost once H1 has been claimed. With so few conditions to choose from, H1 is often
// stranded again, or given back one that it had.
test "replanned gambles agree with the plain model" (rounds: List<(Need, RigNumber, Step)>) {
  none_needed = [Need.nothing; 3]
  if_h0_hits = [[Need.hit, :nothing, :nothing], none_needed]
  var steps: List<Step> = [:drill_through(1, 0), :claim_hole(1, 1), :lose_result(0)]
  for (need, rig, step) in rounds {
    steps.push(:replan(1, :condition([[need, :nothing, :nothing], none_needed])))
    steps += [Step.report(rig, 1, :released), Step.claim_hole(rig, 1), step]
  }

  run_campaign([if_h0_hits; 4], steps)
}

// At 0.9 ms past the hour, a change's time is still the hour.
test "a date within the server's millisecond is neither over 365 days nor later than a rush" {
  var board = three_holes(50, 50)
  board.terms.rush = RushTerms { days: 5, price_per_meter: 0, budget: 0 }
  board.set_due("A", on_day(375) + 900us, on_day(10))
  board.set_due("A", on_day(15) + 900us, on_day(10))
  expect board.rush("A", on_day(10)) fails Refusal.no_sooner
  board.set_due("A", on_day(15) + 1ms, on_day(10))
  board.rush("A", on_day(10))
}

test "a fee is for the drilled depth, and half a cent goes to the even one" {
  var board = empty_board()
  (depth, fee) = each((Meters(10.5), Money(0.10)), (Meters(11.5), Money(0.12)))
  board.terms.rush = RushTerms { days: 5, price_per_meter: 0.01, budget: fee }
  board.add_hole("A", plan(100, 0))
  board.grant_claim("R1", "A", on_day(0))
  board.report("R1", "A", depth, :finished, on_day(0))
  board.rush("A", on_day(0))
  expect board.rush_fees() == fee
}

type Work = released | drilling | finished
type Line = List<(u8, Work?)> where it.size <= 60  // A rank for each hole's name, and its work.

test "stranding passes down any line, as far as a hole that has a rig or a core" (line: Line) {
  var board = empty_board(), names: List<Name> = ["first"]
  board.terms.allowance_meters = 10_000
  board.add_hole("first", plan(100, 0))
  for at, (rank, work) in line {
    name: Name = "{rank}-{at}"
    board.add_hole(name, plan(100, 0, [Case { hits: [names[at]] }]))
    names.push(name)
    if work is none { continue }
    board.add_rig(name, board.rigs["R1"])
    board.grant_claim(name, name, on_day(0))
    if work == :released { board.report(name, name, 10, :released, on_day(0)) }
    if work == :finished { board.report(name, name, 100, none, on_day(0)) }
  }

  // The store gives holes in the order of their names, and not of their planning.
  board.holes = Map.of(names.sorted(), name => (name, board.holes[name]))
  board.withdraw("first")

  var is_cut_off = true
  for at, (_, work) in line {
    name = names[at + 1]
    expect board.trace_stranding().is_stranded(board.holes[name]) == is_cut_off
    if work is some(:drilling | :finished) {
      is_cut_off = false
    } else {
      var trial = copy board
      expect is_accepted(() => trial.grant_claim("R1", name, on_day(0))) == (not is_cut_off)
    }
  }
}

test "a result can be due from its hole's finishing until 365 days from now" {
  var board = three_holes(50, 50)
  now = on_day(30)
  expect board.set_due("B", each(on_day(5) - 1us, on_day(395) + 1ms), now) fails Refusal.bad_date
  for due_at in [on_day(5), on_day(395)] {
    board.set_due("B", due_at, now)
    expect board.pending_result("B").due_at == due_at
  }
}

test "a campaign's holes, rigs and claims on one hole are limited" {
  var board = empty_board()
  for i in 0..1_000 { board.add_hole("H{i}", plan(100, 0)) }
  expect board.add_hole("X", plan(100, 0)) fails Refusal.too_many_holes

  hired = board.rigs["R1"]
  for i in 3..=100 { board.add_rig("R{i}", hired) }
  expect board.add_rig("X", hired) fails Refusal.too_many_rigs

  for _ in 0..20 {
    board.grant_claim("R1", "H0", on_day(0))
    board.report("R1", "H0", 0, :released, on_day(0))
  }

  expect board.grant_claim("R1", "H0", on_day(0)) fails Refusal.too_many_claims
}
