// One change to the stored data, and the test for each of `State.rules`, in the same order. Some
// look like copies of code in board/ or access.stet. They check that code, so keep them apart.
part of state

data Change { before: read State, after: read State, user: Text }

// Who may change what. Each of these holds if the change leaves that thing alone.

fn Change.may_set_terms(self) -> Bool {
  @after.campaigns.all_changes(@before.campaigns, (id, was, _) => was is none or @is_by_manager(id))
}

// No manager can change their own seat, so a campaign always has one.
fn Change.may_seat(self) -> Bool {
  @after.seats.all_changes(@before.seats, ((id, member), _, now) => {
    is_leaving = now is none and not @is_by_manager(id)
    if member == @user { is_leaving or not @before.campaigns.has(id) } else { @is_by_manager(id) }
  })
}

// A crew's claim moves its rig.
fn Change.may_hire(self) -> Bool {
  @after.rigs.all_changes(@before.rigs, ((id, _), was, now) => {
    reader = private_rows.read_as(id)
    @is_by_manager(id)
      or (was?.read(reader) is some(old_rig)
        and now?.read(reader) is some(new_rig)
        and new_rig == Rig { ..old_rig, position: new_rig.position })
  })
}

fn Change.may_plan(self) -> Bool {
  @only_geologists((was, now) => was?.plan != now?.plan or was?.is_withdrawn != now?.is_withdrawn)
}

fn Change.may_record(self) -> Bool {
  @after.assays.all_changes(@before.assays, ((id, _), _, _) => @is_by_geologist_or_manager(id))
}

fn Change.may_lose(self) -> Bool {
  @only_geologists((was, now) => (was?.is_result_lost == true) != (now?.is_result_lost == true))
}

fn Change.may_set_due(self) -> Bool {
  @only_geologists((was, now) => was?.due_override != now?.due_override)
}

fn Change.may_rush(self) -> Bool { @only_geologists((was, now) => was?.rush != now?.rush) }

fn Change.may_drill(self) -> Bool {
  @all_holes(((id, _), was, now) => {
    was?.job == now?.job
      or @is_by_manager(id)
      or [was?.job, now?.job].all(job => job is none or job?.rig == @users_seat(id)?.rig)
  })
}

// What nobody may change.

inline fn Change.keeps_work(self) -> Bool {
  @all_old_holes((_, was, now) => {
    now.depth >= was.depth and now.past_jobs.first_items(was.past_jobs.size) == was.past_jobs
  })
}

inline fn Change.keeps_jobs(self) -> Bool {
  @all_old_holes((_, was, now) => {
    old_job = was.job else return true
    job = now.past_jobs.get(was.past_jobs.size) else now.job else return false
    job.meters >= old_job.meters and job == Job { ..old_job, meters: job.meters }
  })
}

inline fn Change.keeps_sizes(self) -> Bool {
  @all_old_holes((_, was, now) => {
    has_no_jobs(was)
      or (now.plan.meters == was.plan.meters and now.plan.position == was.plan.position)
  })
}

inline fn Change.keeps_marks(self) -> Bool {
  @all_old_holes((_, was, now) => {
    is_replanned = now.plan.drill_if != was.plan.drill_if
    now.replanned_jobs == if is_replanned { was.jobs().size } else { was.replanned_jobs }
  })
}

inline fn Change.keeps_rushes(self) -> Bool {
  @all_old_holes((_, was, now) => was.rush is none or now.rush == was.rush)
}

// A stranded hole may be given another condition.
fn Change.keeps_plans(self) -> Bool {
  @all_old_holes((key, was, now) => {
    if has_no_jobs(was) { return true }
    if now.plan.cutoff != was.plan.cutoff and @before.assays.has(key) { return false }
    now.plan.drill_if == was.plan.drill_if
      or @before.board(private_rows.read_as(key.0)).trace_stranding().is_stranded(was)
  })
}

fn Change.keeps_endings(self) -> Bool {
  @all_old_holes((_, was, now) => {
    (now.is_withdrawn or not was.is_withdrawn)
      and (was.finished_at is none or now.finished_at == was.finished_at)
  })
}

fn Change.keeps_results(self) -> Bool {
  @after.assays.all_changes(@before.assays, (_, _, now) => now is not none)
}

// What has to fit the rest of the board.

fn Change.claims_fit(self) -> Bool {
  @all_holes(((id, _), was, now) => {
    hole = now else return true
    if hole.job is none or hole.job?.rig == was?.job?.rig { return true }
    board = @after.board(private_rows.read_as(id))
    status_of(hole, board.assays) is not :canceled
      and not board.trace_stranding().is_stranded(hole)
      and board.meters_at_risk() <= board.terms.allowance_meters
  })
}

fn Change.results_fit(self) -> Bool {
  @after.assays.all_changes(@before.assays, (key, _, now) => {
    reader = private_rows.read_as(key.0)
    assay = now?.read(reader) else return true
    hole = opened(@after.holes.get(key) else return false, reader)
    hole.finished_at is not none and not hole.is_result_lost and assay.cutoff == hole.plan.cutoff
  })
}

fn Change.losses_fit(self) -> Bool {
  @all_holes((key, _, now) => {
    hole = now else return true
    not hole.is_result_lost or (hole.finished_at is not none and not @after.assays.has(key))
  })
}

fn Change.rushes_fit(self) -> Bool {
  @all_holes(((id, _), was, now) => {
    if was?.rush == now?.rush { return true }
    board = @after.board(private_rows.read_as(id))
    board.terms.rush is some(terms) and board.rush_fees() <= terms.budget
  })
}

// Limits.

fn Change.campaigns_fit(self) -> Bool {
  @after.campaigns.size() == @before.campaigns.size()
    or @after.campaigns.count_by(it => it.founder, @user) <= 100
}

fn Change.people_fit(self) -> Bool {
  @after.seats.all_changes(@before.seats, ((id, _), _, _) => @after.seats.count_under(id) <= 1_000)
}

// What those tests share.

// The seat from before the change is the one that counts.
fn Change.users_seat(self, campaign: Str) -> Seat? {
  stored = try @before.seats.get((campaign, @user))
  stored.read(private_rows.read_as(campaign))
}

fn Change.is_by_manager(self, campaign: Str) -> Bool { @users_seat(campaign)?.role == :manager }

fn Change.is_by_geologist_or_manager(self, campaign: Str) -> Bool {
  @users_seat(campaign)?.role is some(:geologist | :manager)
}

// Tries `rule` on each hole that was added, edited or removed, as it was and as it is now.
inline fn Change.all_holes(self, rule: fn((Text, Text), read Hole?, read Hole?) -> Bool) -> Bool {
  @after.holes.all_changes(@before.holes, (key, was, now) => {
    reader = private_rows.read_as(key.0)
    rule(key, was?.read(reader), now?.read(reader))
  })
}

// The same for just the holes that were already there. One that was removed breaks the rule.
inline fn Change.all_old_holes(self, rule: fn((Text, Text), Hole, Hole) -> Bool) -> Bool {
  @all_holes((key, was, now) => {
    old_hole = was else return true
    now is some(hole) and rule(key, old_hole, hole)
  })
}

// Whether each hole that `is_changed` picks out was changed by a geologist or a manager.
fn Change.only_geologists(self, is_changed: fn(read Hole?, read Hole?) -> Bool) -> Bool {
  @all_holes(((id, _), was, now) => not is_changed(was, now) or @is_by_geologist_or_manager(id))
}

fn has_no_jobs(hole: Hole) -> Bool { hole.job is none and hole.past_jobs.is_empty() }
