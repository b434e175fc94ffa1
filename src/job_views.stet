// Who drilled each stretch of a hole, and what it cost.
import ./access { Viewer }
import ./board { Board }
import ./gambles { Gamble, ledger }
import ./hole { Hole }
import ./job { Job, drilling_cents, job_cents }
import ./units { Meters, Money }

// The costs are none for someone who may not see the rig's prices.
pub data JobView {
  rig: Text,
  claimed_at: Moment,
  from_depth: Meters,
  to_depth: Meters,
  move_cost: Money?,
  drilling_cost: Money?,
  cost: Money?,
}

spec fn JobView.describes(self, job: Job, earlier: [Job]) -> Bool {
  @rig == job.rig
    and @claimed_at == job.claimed_at
    and @from_depth.units == earlier.sum(done => done.meters.units)
    and @to_depth.units - @from_depth.units == job.meters.units
}

spec fn JobView.has_costs_of(self, job: Job) -> Bool {
  @move_cost == job.move_cost
    and @drilling_cost?.units == drilling_cents(job)
    and @cost?.units == job_cents(job)
}

// Whether the stretches run from 0 to this depth, with no gap and no overlap.
pub spec fn runs_down_to(jobs: [JobView], depth: Meters) -> Bool {
  (jobs.last()?.to_depth else 0) == depth and every at, job in jobs {
    job.from_depth <= job.to_depth
      and job.from_depth == if at == 0 { 0 } else { jobs[at - 1].to_depth }
  }
}

// Oldest first. Each rig carries on from where the last one left.
pub fn priced_jobs(hole: Hole) -> List<JobView> {
  claim runs_down_to(result, hole.depth)
  claim result.size == hole.jobs().size
  claim every at, job in hole.jobs() {
    result[at].describes(job, hole.jobs()[..at]) and result[at].has_costs_of(job)
  }

  var views = List<JobView>(), depth: Meters = 0
  jobs = hole.jobs()
  for at, job in jobs {
    // A hole's depth is the sum of its jobs' meters, so the last stretch ends there.
    invariant depth.units == jobs[..at].sum(done => done.meters.units)
    invariant views.size == at and runs_down_to(views, depth)

    views.push(JobView {
      rig: job.rig,
      claimed_at: job.claimed_at,
      from_depth: depth,
      to_depth: depth + job.meters,
      move_cost: job.move_cost,
      drilling_cost: job.drilling_cost(),
      cost: job.cost(),
    })

    depth += job.meters
  }

  views
}

// A job's costs give away its rig's prices, so they're only for those who may see that rig.
pub fn view_jobs(viewer: Viewer, hole: Hole) -> List<JobView> {
  claim runs_down_to(result, hole.depth)
  claim result.size == hole.jobs().size
  claim every at, job in hole.jobs() {
    view = result[at]
    view.describes(job, hole.jobs()[..at])
      and if viewer.may(:see_rig(job.rig)) {
        view.has_costs_of(job)
      } else {
        view.move_cost is none and view.drilling_cost is none and view.cost is none
      }
  }

  priced_jobs(hole).map(job => {
    if viewer.may(:see_rig(job.rig)) {
      job
    } else {
      JobView { ..job, move_cost: none, drilling_cost: none, cost: none }
    }
  })
}

// What's been spent on the hole. It counts only what the viewer may see, since a crew could
// otherwise subtract its own jobs and be left with another rig's bill, or the rush fee.
pub fn total_cost(viewer: Viewer, hole: Hole) -> Money {
  claim if viewer.own_seat().role is not :crew {
    result.units == hole.jobs().sum(job => job_cents(job)) + (hole.rush?.fee.units else 0)
  }

  claim if viewer.own_seat().role is :crew {
    result.units
      == hole.jobs().sum(job => if job.rig == viewer.own_seat().rig { job_cents(job) } else { 0 })
  }

  total = view_jobs(viewer, hole).sum(job => job.cost else 0)
  if viewer.may(:see_rushes) and hole.rush is some(order) { total + order.fee } else { total }
}

spec fn JobView.agrees_with(self, gamble: Gamble) -> Bool {
  @rig == gamble.rig
    and @claimed_at == gamble.claimed_at
    and @to_depth.units - @from_depth.units == gamble.meters.units
    and @move_cost == gamble.move_cost
    and @drilling_cost == gamble.drilling_cost
    and @cost == gamble.cost
}

// Each of a hole's gambles in the manager's report is one of its jobs, with the same costs. Nothing
// calls this.
pub fn agrees_with_the_report(viewer: Viewer, board: Board, name: Str) -> ProofOnly<Bool> {
  proved require board.holes.has(name)
  claim result

  (report, jobs) = (ledger(board), view_jobs(viewer, board.holes[name]))
  proof_only(
    every gamble in report.gambles {
      if gamble.hole == name and viewer.may(:see_rig(gamble.rig)) {
        any job in jobs { job.agrees_with(gamble) }
      }
    }
  )
}
