// Proves what a crew can learn from the view of a hole or a rig. Nothing calls this code. Advice
// isn't covered here.
import error
import ./access { Viewer }
import ./board { Board, status_of }
import ./condition { Assays, has_hit }
import ./hole { Hole }
import ./job { Job }
import ./job_views { total_cost, view_jobs }
import ./views { BoardView }

// Any crew may know who drilled what, and when. Only the rig's own may know its prices.
spec fn show_same_job(crew: Viewer, first: Job, second: Job) -> Bool {
  first.rig == second.rig
    and first.claimed_at == second.claimed_at
    and first.meters == second.meters
    and if first.rig == crew.own_seat().rig {
      first.price_per_meter == second.price_per_meter and first.move_cost == second.move_cost
    }
}

spec fn show_same_jobs(crew: Viewer, first: Hole, second: Hole) -> Bool {
  first.jobs().size == second.jobs().size
    and every at, job in first.jobs() { show_same_job(crew, job, second.jobs()[at]) }
}

proof fn jobs_show_only_own_costs(crew: Viewer, a: Hole, b: Hole) {
  require crew.own_seat().role is :crew and show_same_jobs(crew, a, b)

  claim view_jobs(crew, a) == view_jobs(crew, b)
  claim total_cost(crew, a) == total_cost(crew, b)

  prove every at in 0..a.jobs().size { view_jobs(crew, a)[at] == view_jobs(crew, b)[at] }
}

// Two boards have the same public facts about a hole. Its cutoff, odds, condition, grade and rush
// may differ, and so may the prices of other rigs' jobs.
spec fn show_same_hole(crew: Viewer, a: Board, b: Board, name: Str) -> Bool {
  first = a.holes.get(name) else return not b.holes.has(name)
  second = b.holes.get(name) else return false
  status_of(first, a.assays) == status_of(second, b.assays)
    and a.is_stranded(first) == b.is_stranded(second)
    and first.plan.meters == second.plan.meters
    and first.plan.position == second.plan.position
    and first.depth == second.depth
    and first.job?.rig == second.job?.rig
    and first.finished_at == second.finished_at
    and show_same_jobs(crew, first, second)
}

// A refusal could give a secret away too, so it's compared like any other reply.
type Answer<T> = replied(T) | refused(error.Error)

fn answer_of<T>(reply: fn() -> T fails error.Error) -> Answer<T> {
  :replied(reply() catch refusal { return :refused(refusal) })
}

pub fn a_hole_shows_only_public_facts(
  crew: Viewer,
  a: Board,
  b: Board,
  name: Str,
) -> ProofOnly<Bool> fails nothing {
  proved require crew.own_seat().role is :crew and show_same_hole(crew, a, b, name)
  claim result

  proof if a.holes.has(name) { jobs_show_only_own_costs(crew, a.holes[name], b.holes[name]) }
  first = answer_of(() => BoardView(crew, a).hole(name))
  second = answer_of(() => BoardView(crew, b).hole(name))
  proof_only(identical(first, second))
}

// A crew can only view its own rig, and that tells it nothing of the others.
pub fn a_rig_shows_only_itself(crew: Viewer, a: Board, b: Board, name: Str) -> ProofOnly<Bool>
    fails nothing {
  proved require crew.own_seat().role is :crew and a.rigs.get(name) == b.rigs.get(name)
  proved require every hole: Text { show_same_hole(crew, a, b, hole) }
  proved require a.hole_of(name) == b.hole_of(name)
  claim result

  if not crew.may(:see_rig(name)) { return proof_only(true) }
  proof if a.hole_of(name) is some(held) {
    jobs_show_only_own_costs(crew, a.holes[held], b.holes[held])
  }

  first = answer_of(() => BoardView(crew, a).rig(name))
  second = answer_of(() => BoardView(crew, b).rig(name))
  proof_only(identical(first, second))
}

// A status tells whether holes hit or missed, and nothing more of their grades or cutoffs.
pub proof fn a_status_hides_grades(hole: Hole, a: Assays, b: Assays) {
  require every name: Text { has_hit(a, name) == has_hit(b, name) }

  claim status_of(hole, a) == status_of(hole, b)

  condition.ignores_grades(hole.plan.drill_if, a, b)
}

// Nor does it tell more that a hole is stranded.
pub fn stranding_hides_grades(a: Board, b: Board, name: Str) -> ProofOnly<Bool> {
  proved require identical(a.holes, b.holes) and a.is_in_order() and a.holes.has(name)
  proved require every hole: Text { has_hit(a.assays, hole) == has_hit(b.assays, hole) }
  claim result

  (ends_of_a, ends_of_b) = (a.find_dead_ends(), b.find_dead_ends())
  proof a.strands_alike(b, name, ends_of_a, ends_of_b)
  proof_only(a.is_stranded(a.holes[name]) == b.is_stranded(b.holes[name]))
}
