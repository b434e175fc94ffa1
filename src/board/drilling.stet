// Rigs, their claims on holes, and their reports.
part of board

pub const max_rigs = 100
const max_claims_per_hole = 20

pub fn Board.add_rig(edit self, name: Str, rig: Rig) {
  if @rigs.has(name) { fail Refusal.name_taken }
  if @rigs.size >= max_rigs { fail Refusal.too_many_rigs }

  @rigs[name] = rig
}

// The name of the hole that a rig is on.
pub fn Board.hole_of(self, rig: Str) -> Text? {
  claim (result is none) == every _, hole in @holes { hole.job?.rig != rig }
  claim if result is some(held) { @holes.get(held)?.job?.rig == rig }

  for name, hole in @holes {
    if hole.job?.rig == rig { return name }
  }

  none
}

fn is_out_of_claims(hole: Hole) -> Bool { hole.past_jobs.size >= max_claims_per_hole }

// Why no rig may claim this hole now, or none if an idle one may.
pub fn claim_refusal(hole: Hole, status: Status, is_stranded: Bool, spare: Meters) -> Refusal? {
  if status is :canceled { return :hole_canceled }
  if hole.job is not none { return :hole_taken }
  if hole.finished_at is not none { return :hole_finished }
  if is_out_of_claims(hole) { return :too_many_claims }
  if is_stranded { return :hole_stranded }

  added: Meters = if status is :undecided { hole.plan.meters - hole.committed_meters() } else { 0 }
  if added > spare { :over_allowance } else { none }
}

// Whether an idle rig may take the hole. All that's left of an undecided one has to fit.
pub spec fn Board.is_available(self, hole: Hole) -> Bool {
  status = status_of(hole, @assays)
  added = if status is :undecided { hole.plan.meters.units - hole.depth.units } else { 0 }
  status is not :canceled
    and hole.job is none
    and hole.finished_at is none
    and hole.past_jobs.size < 20
    and not @is_stranded(hole)
    and committed_to_undecided(@holes, @assays) + added <= @terms.allowance_meters.units
}

pub spec fn Board.is_idle(self, rig: Str) -> Bool {
  @rigs.has(rig) and every _, hole in @holes { hole.job?.rig != rig }
}

pub fn Board.grant_claim(edit self, rig_name: Str, hole_name: Str, now: Moment) {
  // Among other things, no rig gets a second hole, or one that can never be confirmed.
  claim succeeds
    == ((old self).is_idle(rig_name)
      and (old @holes).get(hole_name) is some(was)
      and (old self).is_available(was))

  // After any claim, the undecided holes are within the allowance.
  claim if succeeds {
    committed_to_undecided(@holes, @assays) <= @terms.allowance_meters.units
  }

  claim @terms == old @terms and identical(@assays, old @assays) and @keeps_work_of(old self)

  // The hole could still be wanted, and had no rig.
  claim if succeeds {
    (old @holes).get(hole_name) is some(was)
      and was.job is none
      and not was.is_withdrawn
      and @holes.get(hole_name)?.plan == was.plan
      and any lucky: [Text] { comes_true(was.plan.drill_if, @assays, lucky) }
  }

  claim if succeeds { @holes.get(hole_name)?.job?.rig == rig_name }

  // The job has the rig's prices and its move, and is a gamble exactly if the hole is undecided.
  claim if succeeds {
    (old @rigs).get(rig_name) is some(hired)
      and @holes.get(hole_name) is some(claimed)
      and claimed.job is some(job)
      and job.claimed_at == now
      and job.meters == 0
      and job.price_per_meter == hired.price_per_meter
      and job.move_cost == hired.move_cost(hired.position, claimed.plan.position)
      and (job.gamble_chance is not none) == (status_of(claimed, @assays) is :undecided)
      and @rigs.get(rig_name) == Rig { ..hired, position: claimed.plan.position }
  }

  // No chance is recorded without saying whether it's exact.
  claim if succeeds and @holes[hole_name].job is some(job) {
    (job.is_chance_exact is none) == (job.gamble_chance is none)
  }

  claim every other: Text {
    other == rig_name or @rigs.get(other) == (old @rigs).get(other)
  }

  claim every other: Text {
    other == hole_name or @holes.get(other) == (old @holes).get(other)
  }

  var rig = @rigs.get(rig_name) else fail Refusal.no_such_rig
  var hole = copy @holes.get(hole_name) else fail Refusal.no_such_hole
  if @hole_of(rig_name) is not none { fail Refusal.rig_busy }

  status = status_of(hole, @assays)
  stranding = @trace_stranding()
  is_stranded = stranding.is_stranded(hole)
  if claim_refusal(hole, status, is_stranded, @spare_meters()) is some(refusal) { fail refusal }

  outlook = if status is :undecided { some(forecast(stranding, hole, now)) } else { none }
  hole.start(Job {
    rig: rig_name,
    claimed_at: now,
    price_per_meter: rig.price_per_meter,
    move_cost: rig.move_cost(rig.position, hole.plan.position),
    gamble_chance: outlook.map(it => it.chance_percent()),
    is_chance_exact: outlook?.is_exact,
  })

  rig.position = hole.plan.position
  @holes[hole_name] = hole
  @rigs[rig_name] = rig
}

// Why a rig leaves short of the planned depth. A finished hole's core goes to the laboratory, and a
// released hole goes back on the board.
pub type Leaving = finished | released

// A rig stays on a canceled hole as on any other, so that the meters it drilled before it heard are
// counted.
pub fn Board.report(edit self, rig: Str, name: Str, depth: Depth, leaving: Leaving?, now: Moment) {
  claim succeeds
    == ((old @holes).get(name) is some(was)
      and was.job?.rig == rig
      and was.depth <= depth <= was.plan.meters
      and (depth > 0 or leaving != :finished))
  claim if succeeds { @holes[name].depth == depth }

  // Only the crew knows that it has no more meters to report, so nothing else frees its rig.
  claim if succeeds {
    has_left = leaving is not none or depth == @holes[name].plan.meters
    @holes[name].job?.rig == if has_left { none } else { some(rig) }
  }

  // No job is added, so the new meters all go to the rig that reported them.
  claim if succeeds { @holes[name].jobs().size == (old @holes)[name].jobs().size }
  claim @differs_only_in(old self, name) and @keeps_work_of(old self)
  claim committed_to_undecided(@holes, @assays) <= committed_to_undecided(old @holes, @assays)

  edit hole = @holes.get(name) else fail Refusal.no_such_hole
  if hole.job?.rig != rig { fail Refusal.not_on_hole }
  if leaving == :finished and depth == 0 { fail Refusal.no_core }

  hole.deepen_to(depth)
  if depth == hole.plan.meters or leaving == :finished {
    hole.finish(now)
  } else if leaving == :released {
    hole.release()
  }
}
