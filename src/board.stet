// A campaign's job board, and the rules for changing it. Nothing here reads a clock or a disk.
part board/planning, board/stranding, board/allowance, board/drilling

import json { Json }
import ./campaign { RushTerms, Terms }
import ./condition { Assay, Assays, Case, DeadEnds, comes_true, has_hit }
import ./forecast { forecast }
import ./hole { Hole, Job, Plan, RushOrder, time_to_result }
import ./refusal { Refusal }
import ./rig { Rig }
import ./units { Depth, Grade, Meters, Money }

const longest_wait = 24h * 365  // How far ahead a result's date may be.

pub data Board {
  terms: Terms,
  holes: Map<Text, Hole> = Map(),
  rigs: Map<Text, Rig> = Map(),
  assays: Assays = Map(),
}

// Whether a hole is wanted. It's worked out from the results each time, and never stored, so it
// can't fall behind them.
pub type Status = certain | undecided | canceled

pub fn status_of(hole: Hole, assays: Assays) -> Status {
  claim (result is :canceled)
    == (hole.is_withdrawn
      or every lucky: [Text] { not comes_true(hole.plan.drill_if, assays, lucky) })
  claim (result is :certain)
    == (not hole.is_withdrawn and condition.verdict(hole.plan.drill_if, assays) is :met)
  claim if result is :certain {
    every lucky: [Text] { comes_true(hole.plan.drill_if, assays, lucky) }
  }

  if hole.is_withdrawn { return :canceled }
  match condition.verdict(hole.plan.drill_if, assays) {
    :met => :certain
    :unknown => :undecided
    :failed => :canceled
  }
}

spec fn Board.differs_only_in(self, earlier: Board, hole: Str) -> Bool {
  identical(self, Board { ..earlier, holes: @holes }) and every other: Text {
    other == hole or @holes.get(other) == earlier.holes.get(other)
  }
}

// No hole, rig or result is removed, and each hole keeps its work.
pub spec fn Board.keeps_work_of(self, earlier: Board) -> Bool {
  if any name: Text { earlier.rigs.has(name) and not @rigs.has(name) } { return false }
  if any name: Text { earlier.assays.has(name) and not @assays.has(name) } { return false }
  every name: Text {
    if earlier.holes.get(name) is some(was) {
      @holes.get(name) is some(hole) and hole.keeps_work_of(was)
    }
  }
}

pub fn Board.record_result(edit self, name: Str, grade: Grade, is_correction: Bool, now: Moment) {
  claim succeeds
    == (@holes.get(name)?.finished_at is not none
      and (is_correction
        or (old @assays).get(name) is none
        or (old @assays).get(name)?.grade == grade))
  claim if succeeds { @assays.get(name)?.grade == grade }
  claim if succeeds and not (old @assays).has(name) { not @holes[name].is_result_lost }
  claim @keeps_work_of(old self)

  // A new result is judged by its hole's cutoff.
  claim @assays.get(name) == (old @assays).get(name)
    or @assays.get(name)?.cutoff == @holes.get(name)?.plan.cutoff
  claim every other: Text {
    other == name or @assays.get(other) == (old @assays).get(other)
  }

  // Only a correction replaces a result, so by `condition.stays_settled`, only a correction can
  // undo what earlier results confirmed or canceled.
  claim if not is_correction and (old @assays).has(name) { identical(@assays, old @assays) }

  hole = @holes.get(name) else fail Refusal.no_such_hole
  if hole.finished_at is none { fail Refusal.not_finished }
  if @assays.get(name) is some(earlier) {
    if earlier.grade == grade { return }
    if not is_correction { fail Refusal.other_grade }
  }

  @assays[name] = Assay { grade, cutoff: hole.plan.cutoff, arrived_at: now }
  @holes[name].set_result_lost(false)
}

// A lost result is neither a hit nor a miss, so it can strand other holes but never settles them.
pub fn Board.lose_result(edit self, name: Str) {
  claim succeeds == (@holes.get(name)?.finished_at is not none and not @assays.has(name))
  claim if succeeds { @holes[name].is_result_lost }
  claim if fails { identical(self, old self) }
  claim @differs_only_in(old self, name) and @keeps_work_of(old self)

  // A gamble's outcome is its hole's status, so no gamble is won or lost by this.
  claim every other, was in old @holes {
    status_of(@holes[other], @assays) == status_of(was, old @assays)
  }

  claim committed_to_undecided(@holes, @assays) == committed_to_undecided(old @holes, old @assays)

  edit hole = @holes.get(name) else fail Refusal.no_such_hole
  if hole.finished_at is none { fail Refusal.not_finished }
  if @assays.has(name) { fail Refusal.has_result }

  hole.set_result_lost(true)
}

// Whether a hole is finished, and its result is neither recorded nor lost.
pub spec fn Board.is_at_lab(self, name: Str) -> Bool {
  hole = @holes.get(name) else return false
  hole.finished_at is not none and not hole.is_result_lost and not @assays.has(name)
}

// When a result that's at the laboratory is due. For any other hole, it fails with the reason.
pub fn Board.due_at(self, name: Str) -> Moment {
  claim succeeds == @is_at_lab(name)
  claim if succeeds and @holes[name].finished_at is some(finished) {
    result == (@holes[name].due_at else (finished + 24h * @terms.lab_days))
  }

  hole = @holes.get(name) else fail Refusal.no_such_hole
  due_at = hole.result_due(@terms.lab_days) else fail Refusal.not_finished
  if @assays.has(name) { fail Refusal.has_result }
  if hole.is_result_lost { fail Refusal.result_lost }
  due_at
}

// No hole's status changed, nor the committed meters, nor any job, which is what a gamble is.
spec fn Board.has_same_work_as(self, earlier: Board) -> Bool {
  committed_to_undecided(@holes, @assays) == committed_to_undecided(earlier.holes, earlier.assays)
    and every name, was in earlier.holes {
      @holes.get(name) is some(hole)
        and status_of(hole, @assays) == status_of(was, earlier.assays)
        and hole.job == was.job
        and hole.past_jobs == was.past_jobs
    }
}

// A change's time is in whole milliseconds, so a client's finer one could seem to be ahead of it.
fn to_the_ms(time: Moment) -> Moment { time.round_down(1ms) }

pub fn Board.set_due(edit self, name: Str, due_at: Moment, now: Moment) {
  claim succeeds
    == ((old self).is_at_lab(name)
      and (old @holes)[name].finished_at is some(finished)
      and finished <= due_at
      and to_the_ms(due_at) <= now + 24h * 365)
  claim if succeeds { @due_at(name) == due_at }
  claim if fails { identical(self, old self) }
  claim @differs_only_in(old self, name) and @keeps_work_of(old self)
  claim @has_same_work_as(old self)

  _ = @due_at(name)
  edit hole = @holes[name]
  finished = hole.finished_at else panic("only a finished hole's result has a date")
  if due_at < finished or to_the_ms(due_at) > now + longest_wait { fail Refusal.bad_date }

  hole.set_due(due_at)
}

pub spec fn rush_cents(holes: Map<Text, Hole>) -> Int {
  holes.values().sum(hole => hole.rush?.fee.units else 0)
}

pub fn Board.rush_fees(self) -> Money {
  claim result.units == rush_cents(@holes)

  var total: Money = 0
  for _, hole in @holes {
    if hole.rush is some(order) { total += order.fee }
  }

  total
}

// The drilled depth at the price, to the nearest cent. Half a cent goes to the even one.
spec fn fee_cents(hole: Hole, terms: RushTerms) -> Int {
  exact = terms.price_per_meter.units * hole.depth.units
  (cents, rest) = (exact / 100, exact % 100)
  if rest > 50 or (rest == 50 and cents % 2 == 1) { cents + 1 } else { cents }
}

pub spec fn Board.may_rush(self, name: Str, now: Moment) -> Bool {
  hole = @holes.get(name) else return false
  terms = @terms.rush else return false
  due_at = hole.result_due(@terms.lab_days) else return false
  @is_at_lab(name)
    and hole.rush is none
    and time_to_result(to_the_ms(due_at), now) > 24h * terms.days
    and rush_cents(@holes) + fee_cents(hole, terms) <= terms.budget.units
}

pub data Quote { fee: Money, due_at: Moment }

// What rushing a result now would cost and bring. It fails if the order would be refused.
pub fn Board.quote_rush(self, name: Str, now: Moment) -> Quote {
  claim succeeds == @may_rush(name, now)
  claim if succeeds {
    @terms.rush is some(terms)
      and result.fee.units == fee_cents(@holes[name], terms)
      and result.due_at == now + 24h * terms.days
  }

  due_at = @due_at(name)
  hole = @holes[name]
  if hole.rush is not none { fail Refusal.already_rushed }
  terms = @terms.rush else fail Refusal.no_rush
  if time_to_result(to_the_ms(due_at), now) <= 24h * terms.days { fail Refusal.no_sooner }

  fee = terms.price_per_meter.mul(hole.depth, :half_even)
    else panic("prices and depths are limited")
  if @rush_fees() + fee > terms.budget { fail Refusal.over_budget }
  Quote { fee, due_at: now + 24h * terms.days }
}

pub fn Board.rush(edit self, name: Str, now: Moment) {
  claim succeeds == (old self).may_rush(name, now)
  claim if succeeds {
    quote = (old self).quote_rush(name, now)
    @holes[name].rush is some(order)
      and order.fee == quote.fee
      and order.ordered_at == now
      and @due_at(name) == quote.due_at
  }

  // The budget is never overspent, and no result is paid for twice.
  claim if succeeds {
    @terms.rush is some(terms)
      and rush_cents(@holes) <= terms.budget.units
      and (old @holes)[name].rush is none
  }

  // Nobody pays to put off a result that isn't late.
  claim if succeeds and (old self).due_at(name) >= now + 1ms {
    @due_at(name) < (old self).due_at(name)
  }

  claim if fails { identical(self, old self) }
  claim @differs_only_in(old self, name) and @keeps_work_of(old self)
  claim @has_same_work_as(old self)

  Quote { fee, due_at } = @quote_rush(name, now)
  number = @holes.count((_, hole) => hole.rush is not none)
  @holes[name].order_rush(RushOrder { number, ordered_at: now, fee }, due_at)
}

// The holes whose status a result changed, by their new status, and the rigs on the canceled ones.
// Then the holes that it stranded, and the rigs on those, which may carry on.
pub data Effects is Json {
  confirmed: List<Text> = [],
  canceled: List<Text> = [],
  reopened: List<Text> = [],
  rigs_to_stop: List<Text> = [],
  stranded: List<Text> = [],
  rigs_on_stranded: List<Text> = [],
}

spec fn Board.is_newly_stranded(self, name: Str, earlier: Board) -> Bool {
  hole = @holes.get(name) else return false
  was = earlier.holes.get(name) else return false
  @is_stranded(hole) and not earlier.is_stranded(was)
}

pub fn Board.effects_since(self, earlier: Board) -> Effects {
  // No hole is stranded, and no rig left on one, without being named.
  claim every name: Text {
    result.stranded.has(name) == @is_newly_stranded(name, earlier)
  }

  claim every rig: Text {
    result.rigs_on_stranded.has(rig) == any name in result.stranded { @holes[name].job?.rig == rig }
  }

  (dead_ends, earlier_ends) = (@dead_ends(), earlier.dead_ends())
  var effects = Effects {}
  for name, hole in @holes {
    if @is_stranded_by(hole, dead_ends)
        and not earlier.is_stranded_by(earlier.holes[name], earlier_ends) {
      effects.stranded.push(name)
      if hole.job is some(job) { effects.rigs_on_stranded.push(job.rig) }
    }

    status = status_of(hole, @assays)
    if status == status_of(hole, earlier.assays) { continue }
    match status {
      :certain => effects.confirmed.push(name)
      :undecided => effects.reopened.push(name)
      :canceled => {
        effects.canceled.push(name)
        if hole.job is some(job) { effects.rigs_to_stop.push(job.rig) }
      }
    }
  }

  effects
}
