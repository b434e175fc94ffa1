// Results that are still at the laboratory: when they're due, and rushing them.
part of board

const longest_wait = 24h * 365  // How far ahead a result's date may be.

// Whether a hole is finished, and its result is neither recorded nor lost.
pub spec fn Board.is_at_lab(self, name: Str) -> Bool {
  hole = @holes.get(name) else return false
  hole.finished_at is not none and not hole.is_result_lost and not @assays.has(name)
}

pub data PendingResult { finished_at: Moment, due_at: Moment }

// The dates of a result that's at the laboratory. For any other hole, it fails with the reason.
pub fn Board.pending_result(self, name: Str) -> PendingResult {
  claim succeeds == @is_at_lab(name)
  claim if succeeds {
    @holes[name].finished_at == result.finished_at
      and result.due_at
        == (@holes[name].due_override else (result.finished_at + 24h * @terms.lab_days))
  }

  hole = @holes.get(name) else fail Refusal.no_such_hole
  (some(finished_at), some(due_at)) =
    (hole.finished_at, hole.result_due(@terms.lab_days)) else fail Refusal.not_finished
  if @assays.has(name) { fail Refusal.has_result }
  if hole.is_result_lost { fail Refusal.result_lost }
  PendingResult { finished_at, due_at }
}

// No hole's status changed, nor the committed meters, nor any job, which is what a gamble is.
spec fn Board.has_same_work_as(self, earlier: Board) -> Bool {
  committed_to_undecided(@holes, @assays) == committed_to_undecided(earlier.holes, earlier.assays)
    and every name, was in earlier.holes {
      @holes.get(name) is some(hole)
        and status_of(hole, @assays) == status_of(was, earlier.assays)
        and hole.job == was.job
        and hole.past_jobs == was.past_jobs
    }
}

// A change's time is in whole milliseconds, so a client's finer one could seem to be ahead of it.
fn to_the_ms(time: Moment) -> Moment { time.round_down(1ms) }

pub fn Board.set_due(edit self, name: Str, due_at: Moment, now: Moment) {
  claim succeeds
    == ((old self).is_at_lab(name)
      and (old @holes)[name].finished_at is some(finished)
      and finished <= due_at
      and to_the_ms(due_at) <= now + 24h * 365)
  claim if succeeds { @pending_result(name).due_at == due_at }
  claim if fails { identical(self, old self) }
  claim @differs_only_in(old self, name) and @keeps_work_of(old self)
  claim @has_same_work_as(old self)

  earliest = @pending_result(name).finished_at
  if due_at < earliest or to_the_ms(due_at) > now + longest_wait { fail Refusal.bad_date }

  @holes[name].set_due(due_at)
}

pub spec fn rush_cents(holes: Map<Text, Hole>) -> Int {
  holes.values().sum(hole => hole.rush?.fee.units else 0)
}

pub fn Board.rush_fees(self) -> Money {
  claim result.units == rush_cents(@holes)

  var total: Money = 0
  for _, hole in @holes {
    if hole.rush is some(order) { total += order.fee }
  }

  total
}

pub spec fn Board.may_rush(self, name: Str, now: Moment) -> Bool {
  hole = @holes.get(name) else return false
  terms = @terms.rush else return false
  due_at = hole.result_due(@terms.lab_days) else return false
  @is_at_lab(name)
    and hole.rush is none
    and time_to_result(to_the_ms(due_at), now) > 24h * terms.days
    and rush_cents(@holes) + cents_for(hole.depth, terms.price_per_meter) <= terms.budget.units
}

pub data Quote { fee: Money, due_at: Moment }

// What rushing a result now would cost and bring. It fails if the order would be refused.
pub fn Board.quote_rush(self, name: Str, now: Moment) -> Quote {
  claim succeeds == @may_rush(name, now)
  claim if succeeds {
    @terms.rush is some(terms)
      and result.fee.units == cents_for(@holes[name].depth, terms.price_per_meter)
      and result.due_at == now + 24h * terms.days
  }

  due_at = @pending_result(name).due_at
  hole = @holes[name]
  if hole.rush is not none { fail Refusal.already_rushed }
  terms = @terms.rush else fail Refusal.no_rush
  if time_to_result(to_the_ms(due_at), now) <= 24h * terms.days { fail Refusal.no_sooner }

  fee = cost_of(hole.depth, terms.price_per_meter)
  if @rush_fees() + fee > terms.budget { fail Refusal.over_budget }
  Quote { fee, due_at: now + 24h * terms.days }
}

pub fn Board.rush(edit self, name: Str, now: Moment) {
  claim succeeds == (old self).may_rush(name, now)
  claim if succeeds {
    quote = (old self).quote_rush(name, now)
    @holes[name].rush is some(order)
      and order.fee == quote.fee
      and order.ordered_at == now
      and @pending_result(name).due_at == quote.due_at
  }

  // The budget is never overspent, and no result is paid for twice.
  claim if succeeds {
    @terms.rush is some(terms)
      and rush_cents(@holes) <= terms.budget.units
      and (old @holes)[name].rush is none
  }

  // Nobody pays to put off a result that isn't late.
  claim if succeeds and (old self).pending_result(name).due_at >= now + 1ms {
    @pending_result(name).due_at < (old self).pending_result(name).due_at
  }

  claim if fails { identical(self, old self) }
  claim @differs_only_in(old self, name) and @keeps_work_of(old self)
  claim @has_same_work_as(old self)

  Quote { fee, due_at } = @quote_rush(name, now)
  number = @holes.count((_, hole) => hole.rush is not none)
  @holes[name].order_rush(RushOrder { number, ordered_at: now, fee }, due_at)
}
