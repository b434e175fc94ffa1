// Who drilled each stretch of a hole, and what it cost.
import ./access { Viewer }
import ./hole { Hole }
import ./units { Meters, Money }

// The costs are none for someone who may not see the rig's prices.
pub data JobView {
  rig: Text,
  claimed_at: Moment,
  from_depth: Meters,
  to_depth: Meters,
  move_cost: Money?,
  drilling_cost: Money?,
  cost: Money?,
}

// Oldest first. Each rig carries on from where the last one left.
pub fn priced_jobs(hole: Hole) -> List<JobView> {
  var views = List<JobView>(), depth: Meters = 0
  for job in hole.jobs() {
    drilling_cost = job.drilling_cost()
    views.push(JobView {
      rig: job.rig,
      claimed_at: job.claimed_at,
      from_depth: depth,
      to_depth: depth + job.meters,
      move_cost: job.move_cost,
      drilling_cost,
      cost: job.move_cost + drilling_cost,
    })

    depth += job.meters
  }

  views
}

// A job's costs give away its rig's prices, so they're only for those who may see that rig.
pub fn view_jobs(viewer: Viewer, hole: Hole) -> List<JobView> {
  priced_jobs(hole).map(job => {
    if viewer.may(:see_rig(job.rig)) {
      job
    } else {
      JobView { ..job, move_cost: none, drilling_cost: none, cost: none }
    }
  })
}

// What's been spent on the hole. It counts only what the viewer may see, since a crew could
// otherwise subtract its own jobs and be left with another rig's bill, or the rush fee.
pub fn total_cost(viewer: Viewer, hole: Hole) -> Money {
  total = view_jobs(viewer, hole).sum(job => job.cost else 0)
  if viewer.may(:see_rushes) and hole.rush is some(order) { total + order.fee } else { total }
}
