// What an idle rig should do next. Each choice is priced by the money that it's expected to spend
// on anything other than wanted meters, looking one hole ahead. NOTES.md gives the sums.
import bitset { BitSet }
import json { Json }
import ./board { Board, Stranding, claim_refusal, status_of }
import ./forecast { Ending, Forecast, Survey }
import ./hole { Hole }
import ./refusal { Refusal }
import ./rig { Rig }
import ./units { Money, Percentage, Position }

// Of two choices that cost the same, the one that's earlier here risks less, and comes first.
pub type Action = drill | wait | gamble

pub data Costs { moving: Money = 0, standby: Money = 0, wasted_drilling: Money = 0 }

pub data Choice is Json {
  action: Action,
  hole: Text,
  chance_percent: Percentage,  // That the hole turns out to be wanted.
  is_chance_exact: Bool,
  expected_cost: Money,
  costs: Costs,
}

fn Choice.new(
  action: Action,
  hole: Str,
  chance_percent: Percentage,
  costs: Costs,
  is_chance_exact: Bool,
) -> Choice {
  expected_cost = costs.moving + costs.standby + costs.wasted_drilling
  Choice { action, hole, chance_percent, is_chance_exact, expected_cost, costs }
}

fn to_money(amount: F64) -> Money {
  Money.from_float(amount, :half_even) else panic("prices, distances and depths are limited")
}

// The rig that's asking, and where the certain holes are that it could fall back on.
data Situation { rig: Rig, certain: List<Position> }

// With no certain hole, there's no move to pay for.
fn Situation.fallback_move(self, from: Position) -> Money {
  @certain.map(to => @rig.move_cost(from, to)).min() else 0
}

// The rig stands by for the results that are under way. Then it moves to the hole if that's
// confirmed, and otherwise to a certain one.
fn Situation.cost_of_waiting(self, hole: Hole, outlook: Forecast) -> Costs {
  confirmed =
    outlook.expected(ending => if ending.verdict is :met and ending.is_dated { 1 } else { 0 })
  to_hole = F64(@rig.move_cost(@rig.position, hole.plan.position))
  to_fallback = F64(@fallback_move(@rig.position))
  Costs {
    moving: to_money(confirmed * to_hole + (1 - confirmed) * to_fallback),
    standby: to_money(outlook.expected(ending => ending.days) * F64(@rig.standby_per_day)),
  }
}

// A rig drills all that's left of a hole, unless a result cancels it first.
fn Situation.meters_drilled(self, hole: Hole, ending: Ending) -> F64 {
  left = F64(hole.plan.meters - hole.depth)
  is_stopped = ending.verdict is :failed and ending.is_dated
  if is_stopped { min(left, ending.days * F64(@rig.meters_per_day)) } else { left }
}

// `standby_ahead` is what standing by will cost if the rig finds no work. A gamble only saves that
// for as long as it keeps the rig busy.
fn Situation.cost_of_gambling(self, hole: Hole, outlook: Forecast, standby_ahead: Money) -> Costs {
  lost = outlook.expected(ending => if ending.verdict is :met { 0 } else { 1 })
  wasted_meters = outlook.expected(ending => {
    if ending.verdict is :met { 0 } else { @meters_drilled(hole, ending) }
  })

  busy_days = outlook.expected(ending => @meters_drilled(hole, ending)) / F64(@rig.meters_per_day)
  to_hole = @rig.move_cost(@rig.position, hole.plan.position)
  Costs {
    moving: to_hole + to_money(lost * F64(@fallback_move(hole.plan.position))),
    standby: to_money(max(F64(standby_ahead) - busy_days * F64(@rig.standby_per_day), 0)),
    wasted_drilling: to_money(wasted_meters * F64(@rig.price_per_meter)),
  }
}

// Nobody is sent to a canceled or stranded hole or told to wait for one, and what's offered can be
// claimed.
spec fn is_sound(choice: Choice, board: Board) -> Bool {
  hole = board.holes.get(choice.hole) else return false
  status = status_of(hole, board.assays)
  status is not :canceled
    and not board.is_stranded(hole)
    and (choice.action is :drill) == (status is :certain)
    and (choice.action is :wait or board.is_available(hole))
}

spec fn offers(choices: [Choice], hole: Str) -> Bool {
  any choice in choices { choice.hole == hole and choice.action is not :wait }
}

fn certain_choices(board: Board, rig: Rig) -> List<Choice> {
  claim every choice in result { is_sound(choice, board) }
  claim every name, hole in board.holes {
    if status_of(hole, board.assays) is :certain and board.is_available(hole) {
      offers(result, name)
    }
  }

  spare = board.spare_meters()
  var choices = List<Choice>()
  for name, hole in board.holes {
    status = status_of(hole, board.assays)
    if status is not :certain
        or claim_refusal(hole, status, is_stranded: false, spare: spare) is not none {
      continue
    }

    costs = Costs { moving: rig.move_cost(rig.position, hole.plan.position) }
    choices.push(Choice(:drill, name, 100, costs, is_chance_exact: true))
  }

  choices
}

// An undecided hole that needs a rig, and isn't stranded.
data Prospect { name: Text, outlook: Forecast, fits_allowance: Bool }

fn Prospect.choice(self, action: Action, costs: Costs) -> Choice {
  Choice(action, @name, @outlook.chance_percent(), costs, @outlook.is_exact)
}

fn prospects_on(stranding: Stranding, survey: Survey) -> List<Prospect> {
  claim every prospect in result {
    stranding.board.holes.get(prospect.name) is some(hole)
      and status_of(hole, stranding.board.assays) is :undecided
      and not stranding.board.is_stranded(hole)
      and prospect.fits_allowance == stranding.board.is_available(hole)
  }

  claim every name, hole in stranding.board.holes {
    if status_of(hole, stranding.board.assays) is :undecided
        and stranding.board.is_available(hole) {
      any prospect in result { prospect.name == name }
    }
  }

  board = stranding.board
  spare = board.spare_meters()
  var prospects = List<Prospect>()
  for name, hole in board.holes {
    if status_of(hole, board.assays) is not :undecided { continue }
    refusal = claim_refusal(hole, :undecided, stranding.is_stranded(hole), spare)
    if refusal is not (none | some(:over_allowance)) { continue }
    prospects.push(Prospect {
      name,
      outlook: survey.forecast(hole),
      fits_allowance: refusal is none,
    })
  }

  prospects
}

data Wait { hole: Text, number: Int, chance_percent: Percentage, costs: Costs }

// With no certain hole, a rig whose wait fails goes on standing, for the next wait that has a
// chance. One that rests on any of the same results may have failed with it, and so is passed over,
// unless it's likelier: then it can't always have.
fn allow_for_failure(edit waits: List<Wait>, rests_on: [BitSet]) {
  waits.sort_by(wait => (wait.costs.standby, wait.number))
  for at in reverse 0..waits.size {
    Wait { number, chance_percent, .. } = waits[at]
    next = waits[at + 1..].first_where(later => {
      later.chance_percent > chance_percent
        or (later.chance_percent > 0 and not rests_on[later.number].has_any(rests_on[number]))
    }) else continue

    gap = next.costs.standby - waits[at].costs.standby
    waits[at].costs.standby += gap.mul_div_decimal(100 - chance_percent, 100, :half_even)
      else panic("it's at most the gap")
  }
}

// What it costs to wait for each hole that's worth it. Waiting for holes that nobody is drilling
// could last forever.
fn Situation.costs_of_waits(
  self,
  board: Board,
  survey: Survey,
  prospects: [Prospect],
) -> Map<Text, Costs> {
  var waits = List<Wait>()
  for prospect in prospects {
    if not prospect.outlook.is_under_way { continue }
    hole = board.holes[prospect.name]
    waits.push(Wait {
      hole: prospect.name,
      number: hole.number,
      chance_percent: prospect.outlook.chance_percent(),
      costs: @cost_of_waiting(hole, prospect.outlook),
    })
  }

  if @certain.is_empty() { allow_for_failure(edit waits, survey.results_rested_on()) }

  Map.of(waits, wait => (wait.hole, wait.costs))
}

// Returns the rig's choices, cheapest first.
pub fn advise(board: Board, rig_name: Str, now: Moment) -> List<Choice> {
  claim succeeds == board.is_idle(rig_name)
  claim if succeeds {
    every choice in result { is_sound(choice, board) }
  }

  claim if succeeds {
    every choice in result { result[0].expected_cost <= choice.expected_cost }
  }

  // No rig stands idle for want of an offer: each hole that it could claim is there.
  claim if succeeds {
    every name, hole in board.holes {
      if board.is_available(hole) { offers(result, name) }
    }
  }

  rig = board.rigs.get(rig_name) else fail Refusal.no_such_rig
  if board.hole_of(rig_name) is not none { fail Refusal.rig_busy }

  var choices = certain_choices(board, rig)
  certain = choices.map(choice => board.holes[choice.hole].plan.position)
  situation = Situation { rig, certain }
  stranding = board.trace_stranding()
  survey = Survey(stranding, now)
  prospects = prospects_on(stranding, survey)

  waits = situation.costs_of_waits(board, survey, prospects)
  for prospect in prospects {
    costs = waits.get(prospect.name) else continue
    choices.push(prospect.choice(:wait, costs))
  }

  // With a certain hole to go on to, the rig needn't stand by after a gamble.
  best_wait = if certain.is_empty() { recommend(choices) } else { none }
  standby_ahead = best_wait?.costs.standby else 0
  for at, prospect in prospects {
    invariant every done in prospects[..at] {
      if done.fits_allowance { offers(choices, done.name) }
    }

    if not prospect.fits_allowance { continue }
    costs = situation.cost_of_gambling(board.holes[prospect.name], prospect.outlook, standby_ahead)
    choices.push(prospect.choice(:gamble, costs))
  }

  spec unsorted = choices
  choices.sort_by(choice => choice.expected_cost)  // Ties keep the order of `Action`.
  prove every name: Text {
    if offers(unsorted, name) { offers(choices, name) }
  }

  choices
}

// The choice to act on. Of two that cost the same, it's the earlier.
pub fn recommend(choices: [Choice]) -> Choice? {
  // No rig is sent to a hole that has no chance of being wanted, or kept standing for one.
  claim if result is some(best) { choices.has(best) and best.chance_percent > 0 }

  // No choice that has a chance is passed over for a dearer one, or for doing nothing.
  claim every choice in choices {
    if choice.chance_percent > 0 {
      result is some(best) and best.expected_cost <= choice.expected_cost
    }
  }

  choices.filter(choice => choice.chance_percent > 0).min_by(choice => choice.expected_cost)
}
