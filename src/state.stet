// The stored data, and the rules that every change to it has to pass.
part state/change

import server/private_rows { Private, Reader }
import server/saved_state { Tx }
import server/store
import ./board { Board, status_of }
import ./condition { Assay }
import ./hole { Hole }
import ./job { Job }
import ./rig { Rig }
import ./campaign { Campaign, Seat }

// Every row is owned by its campaign, and can only be read through access.stet. A key begins with
// the campaign's id.
pub type State {
  pub campaigns: CampaignTable = store.Table(),
  pub seats: SeatTable = store.Table(),
  holes: HoleTable = store.Table(),
  rigs: store.Table<(Text, Text), Private<Rig>> = store.Table(),
  assays: store.Table<(Text, Text), Private<Assay>> = store.Table(),
}

pub State is store.Tables

pub type CampaignTable = store.Table<Text, Private<Campaign>, store.InMemory, CampaignIndexes>
pub data CampaignIndexes { founder: store.Index<Text> }

pub CampaignIndexes is store.Indexes<Text, Private<Campaign>> {
  fn add_keys(edit self, _id: Text, stored: Private<Campaign>) {
    @founder.add(stored.read_for_index(@founder).founder)
  }
}

pub type SeatTable = store.Table<(Text, Text), Private<Seat>, store.InMemory, SeatIndexes>
pub data SeatIndexes { member: store.Index<Text> }

pub SeatIndexes is store.Indexes<(Text, Text), Private<Seat>> {
  fn add_keys(edit self, key: (Text, Text), _stored: Private<Seat>) { @member.add(key.1) }
}

type HoleTable = store.Table<(Text, Text), Private<Hole>, store.InMemory, HoleIndexes>
data HoleIndexes { rig: store.Index<(Text, Text)> }

// The key is unique, so no change can put a rig on two holes.
HoleIndexes is store.Indexes<(Text, Text), Private<Hole>> {
  fn add_keys(edit self, key: (Text, Text), stored: Private<Hole>) {
    if stored.read_for_index(@rig).job is some(job) { @rig.add_unique((key.0, job.rig)) }
  }
}

pub const database = saved_state.Database<State>.new()

pub fn opened<T: Copy>(stored: Private<T>, reader: Reader) -> T {
  stored.read(reader) else panic("a row is owned by the campaign in its key")
}

pub fn State.campaign(self, reader: Reader) -> Campaign {
  opened(@campaigns.get(reader.owner) else panic("campaigns are never removed"), reader)
}

// Whether the board has just the campaign's stored holes, rigs and results.
pub spec fn State.holds(self, board: Board, reader: Reader) -> Bool {
  (every name: Text {
    board.holes.get(name) == @holes.row((reader.owner, name))?.read(reader)
  })
    and (every name: Text {
      board.rigs.get(name) == @rigs.row((reader.owner, name))?.read(reader)
    })
    and every name: Text {
      board.assays.get(name) == @assays.row((reader.owner, name))?.read(reader)
    }
}

pub fn State.board(self, reader: Reader) -> Board {
  claim @holds(result, reader)
  claim result.terms == @campaigns.row(reader.owner)?.read(reader)?.terms

  var board = Board { terms: @campaign(reader).terms }
  for row in @holes.all().under(reader.owner) {
    invariant every name: Text {
      _rest.rows_left().has((reader.owner, name))
        or board.holes.get(name) == @holes.row((reader.owner, name))?.read(reader)
    }

    board.holes[row.key().1] = opened(row.value(), reader)
  }

  for row in @rigs.all().under(reader.owner) {
    invariant every name: Text {
      _rest.rows_left().has((reader.owner, name))
        or board.rigs.get(name) == @rigs.row((reader.owner, name))?.read(reader)
    }

    board.rigs[row.key().1] = opened(row.value(), reader)
  }

  for row in @assays.all().under(reader.owner) {
    invariant every name: Text {
      _rest.rows_left().has((reader.owner, name))
        or board.assays.get(name) == @assays.row((reader.owner, name))?.read(reader)
    }

    board.assays[row.key().1] = opened(row.value(), reader)
  }

  board
}

// Writes just the rows that differ. Nothing is ever taken off a board.
pub fn State.save_board(edit self, reader: Reader, before: Board, after: Board) {
  proved require @holds(before, reader), after.keeps_work_of(before)
  claim @holds(after, reader)

  // No other campaign's row changes.
  claim every key: (Text, Text) {
    key.0 == reader.owner
      or (@holes.row(key) == (old @holes).row(key)
        and @rigs.row(key) == (old @rigs).row(key)
        and @assays.row(key) == (old @assays).row(key))
  }

  claim every key: (Text, Text) {
    @holes.row(key) == (old @holes).row(key)
      or (key.0 == reader.owner
        and @holes.row(key)?.read(reader) is some(hole)
        and if (old @holes).row(key)?.read(reader) is some(was) { hole.keeps_work_of(was) })
  }

  id = reader.owner
  for name, hole in after.holes {
    invariant every other: Text {
      @holes.row((id, other))?.read(reader)
        == if _rest.has(other) { before.holes.get(other) } else { after.holes.get(other) }
    }

    // A row that has changed is one of the board's holes.
    invariant every key: (Text, Text) {
      @holes.row(key) == (old @holes).row(key)
        or (key.0 == id and after.holes.has(key.1) and not _rest.has(key.1))
    }

    if before.holes.get(name) != hole { @holes.put((id, name), Private(id, hole)) }
  }

  for name, rig in after.rigs {
    invariant every other: Text {
      @rigs.row((id, other))?.read(reader)
        == if _rest.has(other) { before.rigs.get(other) } else { after.rigs.get(other) }
    }

    if before.rigs.get(name) != rig { @rigs.put((id, name), Private(id, rig)) }
  }

  for name, assay in after.assays {
    invariant every other: Text {
      @assays.row((id, other))?.read(reader)
        == if _rest.has(other) { before.assays.get(other) } else { after.assays.get(other) }
    }

    if before.assays.get(name) != assay { @assays.put((id, name), Private(id, assay)) }
  }
}

pub State is saved_state.Stored {
  keeps_members = true

  // Routes refuse bad requests themselves. A rule that has no message is for the day that one of
  // them has a bug. Each is checked on every change, and a `keeps_rule` is also proved of every
  // route.
  fn rules(before: State, after: State, edit tx: Tx) {
    // A new table won't compile until it's listed here, as a reminder to give it rules.
    State { campaigns: _, seats: _, holes: _, rigs: _, assays: _ } = after
    change = Change { before, after, user: tx.user_id }

    // Who may change what.
    tx.guard_rule("only a manager changes a campaign's terms", change.may_set_terms())
    tx.guard_rule("only a manager gives or takes another's seat", change.may_seat())
    tx.guard_rule("only a manager hires a rig or changes its prices", change.may_hire())
    tx.guard_rule("only a geologist or a manager plans or withdraws a hole", change.may_plan())
    tx.guard_rule("only a geologist or a manager records a result", change.may_record())
    tx.guard_rule("only a geologist or a manager marks a result as lost", change.may_lose())
    tx.guard_rule("only a geologist or a manager sets a result's date", change.may_set_due())
    tx.guard_rule("only a geologist or a manager orders a rush", change.may_rush())
    tx.guard_rule("only a rig's crew or a manager claims or reports for it", change.may_drill())

    // What nobody may change.
    work = tx.keeps_rule("no hole, drilled meter or past job is removed", change.keeps_work())
    proved require work
    jobs = tx.keeps_rule("a job keeps its rig, prices, chance and meters", change.keeps_jobs())
    proved require jobs
    sizes = tx.keeps_rule("a claimed hole keeps its meters and position", change.keeps_sizes())
    proved require sizes
    marks = tx.keeps_rule("another condition marks a hole's jobs, for good", change.keeps_marks())
    proved require marks
    rushes = tx.keeps_rule("a rush order is never changed or removed", change.keeps_rushes())
    proved require rushes
    tx.guard_rule("a claimed hole keeps its condition, and a result's cutoff", change.keeps_plans())
    tx.guard_rule("a hole stays withdrawn, and stays finished", change.keeps_endings())
    tx.guard_rule("no result is removed", change.keeps_results())

    // What has to fit the rest of the board.
    tx.guard_rule(
      "no claim is for a canceled or stranded hole, or over the allowance",
      change.claims_fit(),
    )
    tx.guard_rule(
      "a result is for a finished hole, isn't lost, and has its cutoff",
      change.results_fit(),
    )
    tx.guard_rule("a lost result's hole is finished, and has no grade", change.losses_fit())
    tx.guard_rule("a new rush order is within the budget", change.rushes_fit())

    // Limits, which routes leave to the store.
    tx.guard_rule(
      "a member starts at most 100 campaigns",
      change.campaigns_fit(),
      message: "You have started too many campaigns.",
    )

    tx.guard_rule(
      "a campaign has at most 1,000 people",
      change.people_fit(),
      message: "The campaign has too many people.",
    )
  }
}
