// Planning holes, changing their plans, and withdrawing them.
part of board

pub const max_holes = 1_000

// Naming only earlier holes keeps two holes from waiting for each other.
spec fn Board.names_earlier_holes(self, cases: [Case], number: Int) -> Bool {
  every name in condition.named_holes(cases) {
    @holes.get(name) is some(source) and source.number < number
  }
}

fn Board.check_condition(self, cases: [Case], number: Int) {
  claim succeeds == @names_earlier_holes(cases, number)

  for name in condition.named_holes(cases) {
    source = @holes.get(name) else fail Refusal.bad_condition
    if source.number >= number { fail Refusal.bad_condition }
  }
}

pub fn Board.add_hole(edit self, name: Str, plan: Plan) {
  claim if succeeds {
    not (old @holes).has(name) and @holes.get(name)?.plan == plan
  }

  claim if succeeds { @names_earlier_holes(plan.drill_if, @holes[name].number) }

  claim @differs_only_in(old self, name) and @keeps_work_of(old self)
  claim committed_to_undecided(@holes, @assays) == committed_to_undecided(old @holes, @assays)

  if @holes.has(name) { fail Refusal.name_taken }
  if @holes.size >= max_holes { fail Refusal.too_many_holes }

  number = @holes.size  // Holes are never removed.
  @check_condition(plan.drill_if, number)
  @holes[name] = Hole(number, plan)
}

// Once a hole has been claimed, the allowance and the manager's report rest on its plan. So a lost
// gamble can't be rewritten as a won one, and a granted one can't grow.
spec fn Board.may_replan(self, name: Str, plan: Plan) -> Bool {
  hole = @holes.get(name) else return false
  if not @names_earlier_holes(plan.drill_if, hole.number) { return false }
  if hole.job is none and hole.past_jobs.size == 0 { return true }
  if plan.meters != hole.plan.meters or plan.position != hole.plan.position { return false }
  if plan.cutoff != hole.plan.cutoff and @assays.has(name) { return false }
  plan.drill_if == hole.plan.drill_if or @is_stranded(hole)
}

pub fn Board.replan(edit self, name: Str, plan: Plan) {
  claim succeeds == (old self).may_replan(name, plan)
  claim if succeeds { @holes.get(name)?.plan == plan }
  claim if fails { identical(self, old self) }
  claim @differs_only_in(old self, name) and @keeps_work_of(old self)

  // No plan gets around the allowance, by adding to what's committed without a claim.
  claim committed_to_undecided(@holes, @assays) <= committed_to_undecided(old @holes, @assays)

  // No plan changes the outcome of a gamble that's been won or lost.
  claim if (old @holes).get(name) is some(was) and was.was_claimed() {
    status_of(was, @assays) is :undecided
      or status_of(@holes[name], @assays) == status_of(was, @assays)
  }

  hole = @holes.get(name) else fail Refusal.no_such_hole
  @check_condition(plan.drill_if, hole.number)
  if hole.was_claimed() {
    is_allowed = plan.meters == hole.plan.meters
      and plan.position == hole.plan.position
      and (plan.cutoff == hole.plan.cutoff or not @assays.has(name))
      and (plan.drill_if == hole.plan.drill_if or @trace_stranding().is_stranded(hole))
    if not is_allowed { fail Refusal.plan_fixed }
  }

  @holes[name].replan(plan)

  // Only this hole's share of the allowance can have changed.
  prove undecided_centimeters(@holes[name], @assays)
    <= undecided_centimeters((old @holes)[name], @assays)
}

// Cancels a hole for good. A finished one has no work left to cancel, unless it's stranded and
// would otherwise hold its share of the allowance forever.
pub fn Board.withdraw(edit self, name: Str) {
  claim succeeds
    == ((old @holes).get(name) is some(was)
      and (was.finished_at is none or was.is_withdrawn or (old self).is_stranded(was)))
  claim if succeeds { @holes[name].is_withdrawn }
  claim @differs_only_in(old self, name) and @keeps_work_of(old self)
  claim committed_to_undecided(@holes, @assays) <= committed_to_undecided(old @holes, @assays)

  hole = @holes.get(name) else fail Refusal.no_such_hole
  if hole.is_withdrawn { return }
  if hole.finished_at is not none and not @trace_stranding().is_stranded(hole) {
    fail Refusal.hole_finished
  }

  @holes[name].withdraw()
}
