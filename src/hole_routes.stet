// Planning holes, recording their results, and showing the board.
import format
import json { Json }
import server/http { Created, Reply, Request, Response, SignedIn }
import server/verbs { Verbs }
import ./access { Viewer }
import ./board { Effects, Status, Stranding, status_of }
import ./condition { Condition }
import ./hole { Plan }
import ./jobs { JobView, runs_down_to, total_cost, view_jobs }
import ./refusal { Refusal }
import ./state { database }
import ./units { Grade, Meters, Money, Name, Percent, Position }

pub fn add_routes(edit router: http.Router<Text>) {
  router.write("POST /campaigns/:campaign/holes", add)
  router.read("GET /campaigns/:campaign/holes", list)
  router.read("GET /campaigns/:campaign/holes/:hole", show)
  router.write("PATCH /campaigns/:campaign/holes/:hole", replan)
  router.write("POST /campaigns/:campaign/holes/:hole/withdraw", withdraw)
  router.write("PUT /campaigns/:campaign/holes/:hole/result", record_result)
  router.write("POST /campaigns/:campaign/holes/:hole/result/lost", lose_result)
  router.write("PUT /campaigns/:campaign/holes/:hole/result/due", set_due)
  router.write("POST /campaigns/:campaign/holes/:hole/result/rush", rush)
}

pub data HoleView is Json {
  name: Text,
  status: Status,
  is_stranded: Bool,
  meters: Meters,
  position: Position,
  depth: Meters,
  jobs: List<JobView>,
  total_cost: Money,
  rig: Text?,
  finished_at: Moment?,
  geology: Geology?,  // This is left out for crews, who work for a contractor.
}

pub data Geology {
  cutoff: Grade,
  odds_percent: Percent,
  drill_if: Condition,
  awaiting: List<Text>,
  is_stranded: Bool,
  is_withdrawn: Bool,
  is_result_lost: Bool,
  due_at: Moment?,  // While the result is at the laboratory.
  rush_fee: Money?,
  result: ResultView?,
}

pub data ResultView { grade: Grade, is_hit: Bool, arrived_at: Moment }

pub fn view_hole(viewer: Viewer, stranding: Stranding, name: Str) -> HoleView {
  claim if succeeds and result.geology is not none { viewer.may(:see_geology) }

  // Whoever is shown a hole is shown whether it's stranded.
  claim if succeeds {
    result.is_stranded == stranding.board.is_stranded(stranding.board.holes[name])
  }

  claim if succeeds { runs_down_to(result.jobs, result.depth) }
  claim if succeeds {
    result.jobs == view_jobs(viewer, stranding.board.holes[name])
      and result.total_cost == total_cost(viewer, stranding.board.holes[name])
  }

  board = stranding.board
  hole = board.holes.get(name) else fail Refusal.no_such_hole.to_error()
  Plan { meters, position, cutoff, odds_percent, drill_if } = hole.plan
  is_stranded = stranding.is_stranded(hole)
  geology = Geology {
    cutoff,
    odds_percent,
    drill_if,
    awaiting: condition.awaited_holes(drill_if, board.assays),
    is_stranded,
    is_withdrawn: hole.is_withdrawn,
    is_result_lost: hole.is_result_lost,
    due_at: some(board.due_at(name)) catch _ { none },
    rush_fee: hole.rush?.fee,
    result: board.assays.get(name).map(assay => {
      ResultView { grade: assay.grade, is_hit: assay.is_hit(), arrived_at: assay.arrived_at }
    }),
  }

  HoleView {
    name,
    status: status_of(hole, board.assays),
    is_stranded,
    meters,
    position,
    depth: hole.depth,
    jobs: view_jobs(viewer, hole),
    total_cost: total_cost(viewer, hole),
    rig: hole.job?.rig,
    finished_at: hole.finished_at,
    geology: if viewer.may(:see_geology) { geology } else { none },
  }
}

data NewHole is Json { name: Name, plan: format.Flat<Plan> }

fn add(caller: SignedIn<Text>, request: Request, campaign: Str, new: NewHole) -> Response {
  database.write(request, caller, (state, _) => {
    viewer = access.admit(state, caller, campaign, :plan)
    board = viewer.change_board(edit state, board => board.add_hole(new.name, new.plan.value))
    Created(view_hole(viewer, board.trace_stranding(), new.name)).respond()
  })
}

data Filter is http.Query { status: Status? = none }
data HoleList is Json { holes: List<HoleView>, allowance_meters: Meters, meters_at_risk: Meters }

fn list(caller: SignedIn<Text>, request: Request, campaign: Str, filter: Filter) -> HoleList {
  database.read(request, state => {
    viewer = access.admit(state, caller, campaign, :see_board)
    board = viewer.board(state)
    stranding = board.trace_stranding()
    var holes = board.holes.map((name, _) => view_hole(viewer, stranding, name))
    if filter.status is some(wanted) { holes.retain(hole => hole.status == wanted) }
    HoleList {
      holes,
      allowance_meters: board.terms.allowance_meters,
      meters_at_risk: board.meters_at_risk(),
    }
  })
}

fn show(caller: SignedIn<Text>, request: Request, campaign: Str, hole: Str) -> HoleView {
  database.read(request, state => {
    viewer = access.admit(state, caller, campaign, :see_board)
    board = viewer.board(state)
    view_hole(viewer, board.trace_stranding(), hole)
  })
}

fn replan(
  caller: SignedIn<Text>,
  request: Request,
  campaign: Str,
  hole: Str,
  patch: http.Patch<Plan>,
) -> Response {
  database.write(request, caller, (state, _) => {
    viewer = access.admit(state, caller, campaign, :plan)
    current = viewer.board(state)
    plan = patch.applied_to(current.holes.get(hole)?.plan else fail Refusal.no_such_hole.to_error())
    board = viewer.change_board(edit state, board => board.replan(hole, plan))
    http.json_of(200, view_hole(viewer, board.trace_stranding(), hole))
  })
}

fn withdraw(caller: SignedIn<Text>, request: Request, campaign: Str, hole: Str) -> Response {
  database.write(request, caller, (state, _) => {
    viewer = access.admit(state, caller, campaign, :plan)
    board = viewer.change_board(edit state, board => board.withdraw(hole))
    http.json_of(200, view_hole(viewer, board.trace_stranding(), hole))
  })
}

data NewResult is Json { grade: Grade, is_correction: Bool = false }
data Recorded is Json { hole: HoleView, effects: Effects }

fn record_result(
  caller: SignedIn<Text>,
  request: Request,
  campaign: Str,
  hole: Str,
  new: NewResult,
) -> Response {
  database.write(request, caller, (state, tx) => {
    viewer = access.admit(state, caller, campaign, :record_result)
    earlier = viewer.board(state)
    board = viewer.change_board(edit state, board => {
      board.record_result(hole, new.grade, new.is_correction, tx.now)
    })

    http.json_of(200, Recorded {
      hole: view_hole(viewer, board.trace_stranding(), hole),
      effects: board.effects_since(earlier),
    })
  })
}

fn lose_result(caller: SignedIn<Text>, request: Request, campaign: Str, hole: Str) -> Response {
  database.write(request, caller, (state, _) => {
    viewer = access.admit(state, caller, campaign, :record_result)
    board = viewer.change_board(edit state, board => board.lose_result(hole))
    http.json_of(200, view_hole(viewer, board.trace_stranding(), hole))
  })
}

data NewDate is Json { due_at: Moment }

fn set_due(
  caller: SignedIn<Text>,
  request: Request,
  campaign: Str,
  hole: Str,
  new: NewDate,
) -> Response {
  database.write(request, caller, (state, tx) => {
    viewer = access.admit(state, caller, campaign, :schedule_result)
    board = viewer.change_board(edit state, board => board.set_due(hole, new.due_at, tx.now))
    http.json_of(200, view_hole(viewer, board.trace_stranding(), hole))
  })
}

fn rush(caller: SignedIn<Text>, request: Request, campaign: Str, hole: Str) -> Response {
  database.write(request, caller, (state, tx) => {
    viewer = access.admit(state, caller, campaign, :schedule_result)
    board = viewer.change_board(edit state, board => board.rush(hole, tx.now))
    http.json_of(200, view_hole(viewer, board.trace_stranding(), hole))
  })
}
