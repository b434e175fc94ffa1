// The stored data, and the rules that every change to it has to pass.
import server/private_rows { Private, Reader }
import server/saved_state { Tx }
import server/store
import ./board { Board, status_of }
import ./condition { Assay }
import ./hole { Hole, Job }
import ./rig { Rig }
import ./campaign { Campaign, Role, Seat }

// Every row is owned by its campaign, and can only be read through access.stet. A key begins with
// the campaign's id.
pub type State {
  pub campaigns: CampaignTable = store.Table(),
  pub seats: SeatTable = store.Table(),
  holes: HoleTable = store.Table(),
  rigs: store.Table<(Text, Text), Private<Rig>> = store.Table(),
  assays: store.Table<(Text, Text), Private<Assay>> = store.Table(),
}

pub State is store.Tables

pub type CampaignTable = store.Table<Text, Private<Campaign>, store.InMemory, CampaignIndexes>
pub data CampaignIndexes { founder: store.Index<Text> }

pub CampaignIndexes is store.Indexes<Text, Private<Campaign>> {
  fn add_keys(edit self, _id: Text, stored: Private<Campaign>) {
    @founder.add(stored.read_for_index(@founder).founder)
  }
}

pub type SeatTable = store.Table<(Text, Text), Private<Seat>, store.InMemory, SeatIndexes>
pub data SeatIndexes { member: store.Index<Text> }

pub SeatIndexes is store.Indexes<(Text, Text), Private<Seat>> {
  fn add_keys(edit self, key: (Text, Text), _stored: Private<Seat>) { @member.add(key.1) }
}

type HoleTable = store.Table<(Text, Text), Private<Hole>, store.InMemory, HoleIndexes>
data HoleIndexes { rig: store.Index<(Text, Text)> }

// The key is unique, so no change can put a rig on two holes.
HoleIndexes is store.Indexes<(Text, Text), Private<Hole>> {
  fn add_keys(edit self, key: (Text, Text), stored: Private<Hole>) {
    if stored.read_for_index(@rig).job is some(job) { @rig.add_unique((key.0, job.rig)) }
  }
}

pub const database = saved_state.Database<State>.new()

pub fn opened<T: Copy>(stored: Private<T>, reader: Reader) -> T {
  stored.read(reader) else panic("a row is owned by the campaign in its key")
}

pub fn State.campaign(self, reader: Reader) -> Campaign {
  opened(@campaigns.get(reader.owner) else panic("campaigns are never removed"), reader)
}

// Whether the board has just the campaign's stored holes, rigs and results.
pub spec fn State.holds(self, board: Board, reader: Reader) -> Bool {
  (every name: Text {
    board.holes.get(name) == @holes.row((reader.owner, name))?.read(reader)
  })
    and (every name: Text {
      board.rigs.get(name) == @rigs.row((reader.owner, name))?.read(reader)
    })
    and every name: Text {
      board.assays.get(name) == @assays.row((reader.owner, name))?.read(reader)
    }
}

pub fn State.board(self, reader: Reader) -> Board {
  claim @holds(result, reader)
  claim result.terms == @campaigns.row(reader.owner)?.read(reader)?.terms

  var board = Board { terms: @campaign(reader).terms }
  for row in @holes.all().under(reader.owner) {
    invariant every name: Text {
      _rest.rows_left().has((reader.owner, name))
        or board.holes.get(name) == @holes.row((reader.owner, name))?.read(reader)
    }

    board.holes[row.key().1] = opened(row.value(), reader)
  }

  for row in @rigs.all().under(reader.owner) {
    invariant every name: Text {
      _rest.rows_left().has((reader.owner, name))
        or board.rigs.get(name) == @rigs.row((reader.owner, name))?.read(reader)
    }

    board.rigs[row.key().1] = opened(row.value(), reader)
  }

  for row in @assays.all().under(reader.owner) {
    invariant every name: Text {
      _rest.rows_left().has((reader.owner, name))
        or board.assays.get(name) == @assays.row((reader.owner, name))?.read(reader)
    }

    board.assays[row.key().1] = opened(row.value(), reader)
  }

  board
}

// Writes just the rows that differ. Nothing is ever taken off a board.
pub fn State.save_board(edit self, reader: Reader, before: Board, after: Board) {
  proved require @holds(before, reader), after.keeps_work_of(before)
  claim @holds(after, reader)

  // No other campaign's row changes.
  claim every key: (Text, Text) {
    key.0 == reader.owner
      or (@holes.row(key) == (old @holes).row(key)
        and @rigs.row(key) == (old @rigs).row(key)
        and @assays.row(key) == (old @assays).row(key))
  }

  claim every key: (Text, Text) {
    @holes.row(key) == (old @holes).row(key)
      or (key.0 == reader.owner
        and @holes.row(key)?.read(reader) is some(hole)
        and if (old @holes).row(key)?.read(reader) is some(was) { hole.keeps_work_of(was) })
  }

  id = reader.owner
  for name, hole in after.holes {
    invariant every other: Text {
      @holes.row((id, other))?.read(reader)
        == if _rest.has(other) { before.holes.get(other) } else { after.holes.get(other) }
    }

    // A row that has changed is one of the board's holes.
    invariant every key: (Text, Text) {
      @holes.row(key) == (old @holes).row(key)
        or (key.0 == id and after.holes.has(key.1) and not _rest.has(key.1))
    }

    if before.holes.get(name) != hole { @holes.put((id, name), Private(id, hole)) }
  }

  for name, rig in after.rigs {
    invariant every other: Text {
      @rigs.row((id, other))?.read(reader)
        == if _rest.has(other) { before.rigs.get(other) } else { after.rigs.get(other) }
    }

    if before.rigs.get(name) != rig { @rigs.put((id, name), Private(id, rig)) }
  }

  for name, assay in after.assays {
    invariant every other: Text {
      @assays.row((id, other))?.read(reader)
        == if _rest.has(other) { before.assays.get(other) } else { after.assays.get(other) }
    }

    if before.assays.get(name) != assay { @assays.put((id, name), Private(id, assay)) }
  }
}

fn State.role(self, reader: Reader, member: Str) -> Role? {
  stored = try @seats.get((reader.owner, member))
  stored.read(reader)?.role
}

pub State is saved_state.Stored {
  keeps_members = true

  // Routes refuse bad requests themselves. A rule that has no message is for the day that one of
  // them has a bug.
  fn rules(before: State, after: State, edit tx: Tx) {
    // A new table won't compile until it's listed here.
    State { campaigns, seats, holes, rigs, assays } = after
    user = tx.user_id

    terms_by_manager = campaigns.all_changes(before.campaigns, (id, was, _) => {
      was is none or before.role(private_rows.read_as(id), user) == :manager
    })

    tx.guard_rule("only a manager changes a campaign's terms", terms_by_manager)

    // No manager can change their own seat, so a campaign always has one.
    seats_by_manager = seats.all_changes(before.seats, ((id, member), _, now) => {
      is_manager = before.role(private_rows.read_as(id), user) == :manager
      is_leaving = now is none and not is_manager
      if member == user { is_leaving or not before.campaigns.has(id) } else { is_manager }
    })

    tx.guard_rule("only a manager gives or takes another's seat", seats_by_manager)

    plans_by_planner = holes.all_changes(before.holes, ((id, _), was, now) => {
      reader = private_rows.read_as(id)
      was?.read(reader).map(hole => (hole.plan, hole.is_withdrawn))
          == now?.read(reader).map(hole => (hole.plan, hole.is_withdrawn))
        or before.role(reader, user) is some(:manager | :geologist)
    })

    tx.guard_rule("only a geologist or a manager plans or withdraws a hole", plans_by_planner)

    sizes_are_kept = holes.all_changes(before.holes, ((id, _), was, now) => {
      reader = private_rows.read_as(id)
      old_hole = was?.read(reader) else return true
      if old_hole.job is none and old_hole.past_jobs.is_empty() { return true }
      plan = now?.read(reader)?.plan else return false
      plan.meters == old_hole.plan.meters and plan.position == old_hole.plan.position
    })

    kept_sizes = tx.keeps_rule("a claimed hole keeps its meters and position", sizes_are_kept)
    proved require kept_sizes

    plans_are_kept = holes.all_changes(before.holes, ((id, name), was, now) => {
      reader = private_rows.read_as(id)
      old_hole = was?.read(reader) else return true
      if old_hole.job is none and old_hole.past_jobs.is_empty() { return true }
      plan = now?.read(reader)?.plan else return false
      (plan.drill_if == old_hole.plan.drill_if
          or before.board(reader).trace_stranding().is_stranded(old_hole))
        and (plan.cutoff == old_hole.plan.cutoff or not before.assays.has((id, name)))
    })

    tx.guard_rule("a claimed hole keeps its condition, and a result's cutoff", plans_are_kept)

    replans_are_marked = holes.all_changes(before.holes, ((id, _), was, now) => {
      reader = private_rows.read_as(id)
      old_hole = was?.read(reader) else return true
      hole = now?.read(reader) else return false
      if hole.plan.drill_if == old_hole.plan.drill_if {
        hole.replanned_jobs == old_hole.replanned_jobs
      } else {
        hole.replanned_jobs == old_hole.jobs().size
      }
    })

    kept_marks =
      tx.keeps_rule("another condition marks a hole's jobs, for good", replans_are_marked)
    proved require kept_marks

    results_by_geologist = assays.all_changes(before.assays, ((id, _), _, now) => {
      now is not none and before.role(private_rows.read_as(id), user) is some(:manager | :geologist)
    })

    tx.guard_rule(
      "only a geologist or a manager records a result, and none is removed",
      results_by_geologist,
    )

    results_fit_holes = assays.all_changes(before.assays, (key, _, now) => {
      reader = private_rows.read_as(key.0)
      assay = now?.read(reader) else return true
      hole = opened(holes.get(key) else return false, reader)
      hole.finished_at is not none and not hole.is_result_lost and assay.cutoff == hole.plan.cutoff
    })

    tx.guard_rule(
      "a result is for a finished hole, isn't lost, and has its cutoff",
      results_fit_holes,
    )

    losses_by_geologist = holes.all_changes(before.holes, ((id, _), was, now) => {
      reader = private_rows.read_as(id)
      (was?.read(reader)?.is_result_lost == true) == (now?.read(reader)?.is_result_lost == true)
        or before.role(reader, user) is some(:manager | :geologist)
    })

    tx.guard_rule("only a geologist or a manager marks a result as lost", losses_by_geologist)

    losses_fit_holes = holes.all_changes(before.holes, (key, _, now) => {
      hole = now?.read(private_rows.read_as(key.0)) else return true
      not hole.is_result_lost or (hole.finished_at is not none and not assays.has(key))
    })

    tx.guard_rule("a lost result's hole is finished, and has no grade", losses_fit_holes)

    dates_by_geologist = holes.all_changes(before.holes, ((id, _), was, now) => {
      reader = private_rows.read_as(id)
      was?.read(reader)?.due_at == now?.read(reader)?.due_at
        or before.role(reader, user) is some(:manager | :geologist)
    })

    tx.guard_rule("only a geologist or a manager sets a result's date", dates_by_geologist)

    rushes_allowed = holes.all_changes(before.holes, ((id, _), was, now) => {
      reader = private_rows.read_as(id)
      if was?.read(reader)?.rush == now?.read(reader)?.rush { return true }
      board = after.board(reader)
      before.role(reader, user) is some(:manager | :geologist)
        and board.terms.rush is some(terms)
        and board.rush_fees() <= terms.budget
    })

    tx.guard_rule("only a geologist or a manager orders a rush, within the budget", rushes_allowed)

    rushes_are_kept = holes.all_changes(before.holes, ((id, _), was, now) => {
      reader = private_rows.read_as(id)
      order = was?.read(reader)?.rush else return true
      now?.read(reader)?.rush == order
    })

    kept_rushes = tx.keeps_rule("a rush order is never changed or removed", rushes_are_kept)
    proved require kept_rushes

    endings_are_kept = holes.all_changes(before.holes, ((id, _), was, now) => {
      reader = private_rows.read_as(id)
      old_hole = was?.read(reader) else return true
      hole = now?.read(reader) else return false
      (hole.is_withdrawn or not old_hole.is_withdrawn)
        and (old_hole.finished_at is none or hole.finished_at == old_hole.finished_at)
    })

    tx.guard_rule("a hole stays withdrawn, and stays finished", endings_are_kept)

    work_is_kept = holes.all_changes(before.holes, ((id, _), was, now) => {
      reader = private_rows.read_as(id)
      old_hole = was?.read(reader) else return true
      hole = now?.read(reader) else return false
      hole.depth >= old_hole.depth
        and hole.past_jobs.first_items(old_hole.past_jobs.size) == old_hole.past_jobs
    })

    kept_work = tx.keeps_rule("no hole, drilled meter or past job is removed", work_is_kept)
    proved require kept_work

    jobs_are_kept = holes.all_changes(before.holes, ((id, _), was, now) => {
      reader = private_rows.read_as(id)
      old_hole = was?.read(reader) else return true
      old_job = old_hole.job else return true
      hole = now?.read(reader) else return false
      job = hole.past_jobs.get(old_hole.past_jobs.size) else hole.job else return false
      job.meters >= old_job.meters and job == Job { ..old_job, meters: job.meters }
    })

    kept_jobs = tx.keeps_rule("a job keeps its rig, prices, chance and meters", jobs_are_kept)
    proved require kept_jobs

    work_by_crew = holes.all_changes(before.holes, ((id, _), was, now) => {
      reader = private_rows.read_as(id)
      (old_job, job) = (was?.read(reader)?.job, now?.read(reader)?.job)
      seat = before.seats.get((id, user)).map(stored => opened(stored, reader))
      old_job == job
        or seat?.role == :manager
        or [old_job, job].all(it => it is none or it?.rig == seat?.rig)
    })

    tx.guard_rule("only a rig's crew or a manager claims or reports for it", work_by_crew)

    claims_allowed = holes.all_changes(before.holes, ((id, _), was, now) => {
      reader = private_rows.read_as(id)
      hole = now?.read(reader) else return true
      if hole.job is none or hole.job?.rig == was?.read(reader)?.job?.rig { return true }
      board = after.board(reader)
      status_of(hole, board.assays) is not :canceled
        and not board.trace_stranding().is_stranded(hole)
        and board.meters_at_risk() <= board.terms.allowance_meters
    })

    tx.guard_rule(
      "no claim is for a canceled or stranded hole, or over the allowance",
      claims_allowed,
    )

    // A crew's claim moves its rig.
    prices_by_manager = rigs.all_changes(before.rigs, ((id, _), was, now) => {
      reader = private_rows.read_as(id)
      before.role(reader, user) == :manager
        or (was?.read(reader) is some(old_rig)
          and now?.read(reader) is some(new_rig)
          and new_rig == Rig { ..old_rig, position: new_rig.position })
    })

    tx.guard_rule("only a manager hires a rig or changes its prices", prices_by_manager)

    tx.guard_rule(
      "a member starts at most 100 campaigns",
      campaigns.size() == before.campaigns.size()
        or campaigns.count_by(it => it.founder, user) <= 100,
      message: "You have started too many campaigns.",
    )

    tx.guard_rule(
      "a campaign has at most 1,000 people",
      seats.all_changes(before.seats, ((id, _), _, _) => seats.count_under(id) <= 1_000),
      message: "The campaign has too many people.",
    )
  }
}
