// One hole: what the geologist planned, and how far the drilling has come.
import json { Json }
import server/store
import ./campaign { LabDays }
import ./condition { Condition }
import ./job { Job }
import ./refusal { Refusal }
import ./units { Depth, Grade, Length, Money, Percent, Position }

pub data Plan is Json {
  meters: Length,
  position: Position,
  cutoff: Grade,          // The hole is a hit if its grade is at least this.
  odds_percent: Percent,  // The geologist's odds of a hit.
  drill_if: Condition = [],
}

// An order to rush a hole's result. It keeps the fee of that day.
pub data RushOrder {
  number: Int,  // Its place among the campaign's orders, since two can have the same time.
  ordered_at: Moment,
  fee: Money,
}

pub type Hole {
  pub readonly number: Int,  // Its place in the order of planning.
  pub readonly plan: Plan,
  pub readonly is_withdrawn: Bool = false,
  pub readonly depth: Depth = 0,
  pub readonly job: Job? = none,
  pub readonly past_jobs: List<Job> = [],
  pub readonly finished_at: Moment? = none,  // When its core left for the laboratory.
  pub readonly is_result_lost: Bool = false,
  pub readonly due_override: Moment? = none,  // The result's date, if it was set or rushed.
  pub readonly rush: RushOrder? = none,
  pub readonly replanned_jobs: Int = 0,  // How many jobs it had when its condition last changed.
}
  // Every drilled meter belongs to exactly one job.
  claim @depth.units == @past_jobs.sum(job => job.meters.units) + (@job?.meters.units else 0)
  claim @depth <= @plan.meters
  claim 0 <= @replanned_jobs <= @past_jobs.size + if @job is none { 0 } else { 1 }
  claim every method { @keeps_work_of(old self) }

// No meter, job or rush order is taken back, and a job only gains meters. From its first claim on,
// a hole keeps its planned meters and its position. Another condition marks the jobs so far.
pub spec fn Hole.keeps_work_of(self, earlier: Hole) -> Bool {
  if @depth < earlier.depth or not earlier.past_jobs.is_prefix_of(@past_jobs) { return false }
  if earlier.rush is not none and @rush != earlier.rush { return false }
  if earlier.job is some(was) {
    successor = @past_jobs.get(earlier.past_jobs.size) else @job
    job = successor else return false
    if job.meters < was.meters or job != Job { ..was, meters: job.meters } { return false }
  }

  is_replanned = @plan.drill_if != earlier.plan.drill_if
  marked = if is_replanned { earlier.jobs().size } else { earlier.replanned_jobs }
  if @replanned_jobs != marked { return false }

  not earlier.was_claimed()
    or (@plan.meters == earlier.plan.meters and @plan.position == earlier.plan.position)
}

pub Hole is store.Row { due_override as "due_at" }

pub fn Hole.new(number: Int, plan: Plan) -> Hole { Hole { number, plan } }

pub fn Hole.was_claimed(self) -> Bool { @job is not none or not @past_jobs.is_empty() }

// Every job, oldest first.
pub fn Hole.jobs(self) -> List<Job> {
  if @job is some(current) { @past_jobs + [current] } else { @past_jobs }
}

pub fn Hole.replan(edit self, plan: Plan) {
  proved require not @was_claimed()
    or (plan.meters == @plan.meters and plan.position == @plan.position)

  if plan.drill_if != @plan.drill_if { @replanned_jobs = @jobs().size }
  @plan = plan
}

pub fn Hole.withdraw(edit self) { @is_withdrawn = true }

// A rig that holds a hole is expected to drill all of it. Once it leaves, only what it drilled
// still counts.
pub fn Hole.committed_meters(self) -> Depth {
  if @job is none { @depth } else { @plan.meters }
}

pub fn Hole.start(edit self, job: Job) {
  proved require @job is none and job.meters == 0

  @job = job
}

// Crews report the hole's whole depth, and not a shift's meters, so a report that's sent twice is
// counted once.
pub fn Hole.deepen_to(edit self, depth: Depth) {
  claim fails == (old @job is none or depth < old @depth or depth > @plan.meters)
  claim if succeeds { @depth == depth }

  edit job = @job else fail Refusal.not_on_hole
  if depth < @depth { fail Refusal.too_shallow }
  if depth > @plan.meters { fail Refusal.too_deep }

  job.meters += depth - @depth
  @depth = depth
}

pub fn Hole.release(edit self) {
  if @job.take() is some(job) { @past_jobs.push(job) }
}

pub fn Hole.finish(edit self, now: Moment) {
  @release()
  @finished_at = now
}

pub fn Hole.set_result_lost(edit self, is_lost: Bool) { @is_result_lost = is_lost }

pub fn Hole.set_due(edit self, due_at: Moment) { @due_override = due_at }

pub fn Hole.order_rush(edit self, order: RushOrder, due_at: Moment) {
  proved require @rush is none

  @rush = order
  @due_override = due_at
}

// When the result is due, or none until the hole is finished. Without an override, that follows the
// terms as they are now.
pub fn Hole.result_due(self, lab_days: LabDays) -> Moment? {
  finished = try @finished_at
  @due_override else (finished + 24h * lab_days)
}

// How long a result is still expected to take. If an overdue one were always expected today,
// waiting for it would look free forever. So it's expected to take as long again as it's late, and
// at least a day.
pub fn time_to_result(due_at: Moment, now: Moment) -> Duration {
  if due_at > now { due_at - now } else { max(now - due_at, 24h) }
}
