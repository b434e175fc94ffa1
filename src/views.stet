// What a hole or a rig looks like to the person who is asking.
import format
import json { Json }
import ./access { Viewer }
import ./board { Board, Status, Stranding, status_of }
import ./condition { Condition }
import ./hole { Plan }
import ./job_views { JobView, runs_down_to, total_cost, view_jobs }
import ./refusal { Refusal }
import ./rig { Rig }
import ./units { Grade, Meters, Money, Percent, Position }

pub data HoleView is Json {
  name: Text,
  status: Status,
  is_stranded: Bool,
  meters: Meters,
  position: Position,
  depth: Meters,
  jobs: List<JobView>,
  total_cost: Money,
  rig: Text?,
  finished_at: Moment?,
  geology: Geology?,  // This is left out for crews, who work for a contractor.
}

pub data Geology {
  cutoff: Grade,
  odds_percent: Percent,
  drill_if: Condition,
  awaiting: List<Text>,
  is_stranded: Bool,
  is_withdrawn: Bool,
  is_result_lost: Bool,
  due_at: Moment?,  // While the result is at the laboratory.
  rush_fee: Money?,
  result: ResultView?,
}

pub data ResultView { grade: Grade, is_hit: Bool, arrived_at: Moment }

pub data RigView is Json { name: Text, rig: format.Flat<Rig>, hole: HoleView? }

// A board as one person may see it. Making one walks the whole board, so use one for a whole list.
pub type BoardView { viewer: read Viewer, stranding: Stranding }

pub fn BoardView.new(viewer: Viewer, board: Board) -> BoardView {
  claim identical(result.viewer, viewer) and identical(result.stranding.board, board)

  BoardView { viewer, stranding: board.trace_stranding() }
}

pub fn BoardView.hole(self, name: Str) -> HoleView {
  claim if succeeds and result.geology is not none { @viewer.may(:see_geology) }

  // Whoever is shown a hole is shown whether it's stranded.
  claim if succeeds {
    result.is_stranded == @stranding.board.is_stranded(@stranding.board.holes[name])
  }

  claim if succeeds { runs_down_to(result.jobs, result.depth) }
  claim if succeeds {
    result.jobs == view_jobs(@viewer, @stranding.board.holes[name])
      and result.total_cost == total_cost(@viewer, @stranding.board.holes[name])
  }

  board = @stranding.board
  hole = board.holes.get(name) else fail Refusal.no_such_hole.to_error()
  Plan { meters, position, cutoff, odds_percent, drill_if } = hole.plan
  is_stranded = @stranding.is_stranded(hole)
  geology = Geology {
    cutoff,
    odds_percent,
    drill_if,
    awaiting: condition.awaited_holes(drill_if, board.assays),
    is_stranded,
    is_withdrawn: hole.is_withdrawn,
    is_result_lost: hole.is_result_lost,
    due_at: some(board.pending_result(name).due_at) catch _ { none },
    rush_fee: hole.rush?.fee,
    result: board.assays.get(name).map(assay => {
      ResultView { grade: assay.grade, is_hit: assay.is_hit(), arrived_at: assay.arrived_at }
    }),
  }

  HoleView {
    name,
    status: status_of(hole, board.assays),
    is_stranded,
    meters,
    position,
    depth: hole.depth,
    jobs: view_jobs(@viewer, hole),
    total_cost: total_cost(@viewer, hole),
    rig: hole.job?.rig,
    finished_at: hole.finished_at,
    geology: if @viewer.may(:see_geology) { geology } else { none },
  }
}

pub fn BoardView.rig(self, name: Str) -> RigView {
  proved require @viewer.may(:see_rig(name))

  board = @stranding.board
  rig = board.rigs.get(name) else fail Refusal.no_such_rig.to_error()
  hole = if board.hole_of(name) is some(held) { some(@hole(held)) } else { none }
  RigView { name, rig: format.Flat(rig), hole }
}
