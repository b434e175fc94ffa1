// Planning holes, recording their results, and showing the board.
import error
import format
import json { Json }
import server/http { Request, Response, SignedIn }
import server/verbs { Verbs }
import ./access { Action }
import ./board { Board, Effects, Status }
import ./hole { Plan }
import ./refusal { Refusal }
import ./state { database }
import ./units { Grade, Meters, Name }
import ./views { BoardView, HoleView }

pub fn add_routes(edit router: http.Router<Text>) {
  router.write("POST /campaigns/:campaign/holes", add)
  router.read("GET /campaigns/:campaign/holes", list)
  router.read("GET /campaigns/:campaign/holes/:hole", show)
  router.write("PATCH /campaigns/:campaign/holes/:hole", replan)
  router.write("POST /campaigns/:campaign/holes/:hole/withdraw", withdraw)
  router.write("PUT /campaigns/:campaign/holes/:hole/result", record_result)
  router.write("POST /campaigns/:campaign/holes/:hole/result/lost", lose_result)
  router.write("PUT /campaigns/:campaign/holes/:hole/result/due", set_due)
  router.write("POST /campaigns/:campaign/holes/:hole/result/rush", rush)
}

// Makes a change to the board for a caller who may do `action`, and replies with the hole as it
// then is. `change` is given the time.
pub inline fn change_hole(
  caller: SignedIn<Text>,
  request: Request,
  campaign: Str,
  action: Action,
  hole: Str,
  status: http.Success,
  change: pure fn(edit Board, Moment) fails Refusal | error.Error,
) -> Response {
  database.write(request, caller, (state, tx) => {
    viewer = access.admit(state, caller, campaign, action)
    board = viewer.change_board(edit state, board => change(edit board, tx.now))
    http.json_of(status, BoardView(viewer, board).hole(hole))
  })
}

data NewHole is Json { name: Name, plan: format.Flat<Plan> }

fn add(caller: SignedIn<Text>, request: Request, campaign: Str, new: NewHole) -> Response {
  change_hole(caller, request, campaign, :plan, new.name, 201, (board, _) => {
    board.add_hole(new.name, new.plan.value)
  })
}

data Filter is http.Query { status: Status? = none }
data HoleList is Json { holes: List<HoleView>, allowance_meters: Meters, meters_at_risk: Meters }

fn list(caller: SignedIn<Text>, request: Request, campaign: Str, filter: Filter) -> HoleList {
  database.read(request, state => {
    viewer = access.admit(state, caller, campaign, :see_board)
    board = viewer.board(state)
    view = BoardView(viewer, board)
    var holes = board.holes.map((name, _) => view.hole(name))
    if filter.status is some(wanted) { holes.retain(hole => hole.status == wanted) }
    HoleList {
      holes,
      allowance_meters: board.terms.allowance_meters,
      meters_at_risk: board.meters_at_risk(),
    }
  })
}

fn show(caller: SignedIn<Text>, request: Request, campaign: Str, hole: Str) -> HoleView {
  database.read(request, state => {
    viewer = access.admit(state, caller, campaign, :see_board)
    BoardView(viewer, viewer.board(state)).hole(hole)
  })
}

fn replan(
  caller: SignedIn<Text>,
  request: Request,
  campaign: Str,
  hole: Str,
  patch: http.Patch<Plan>,
) -> Response {
  change_hole(caller, request, campaign, :plan, hole, 200, (board, _) => {
    plan = patch.applied_to(board.holes.get(hole)?.plan else fail Refusal.no_such_hole)
    board.replan(hole, plan)
  })
}

fn withdraw(caller: SignedIn<Text>, request: Request, campaign: Str, hole: Str) -> Response {
  change_hole(caller, request, campaign, :plan, hole, 200, (board, _) => board.withdraw(hole))
}

data NewResult is Json { grade: Grade, is_correction: Bool = false }
data Recorded is Json { hole: HoleView, effects: Effects }

fn record_result(
  caller: SignedIn<Text>,
  request: Request,
  campaign: Str,
  hole: Str,
  new: NewResult,
) -> Response {
  database.write(request, caller, (state, tx) => {
    viewer = access.admit(state, caller, campaign, :record_result)
    earlier = viewer.board(state)
    board = viewer.change_board(edit state, board => {
      board.record_result(hole, new.grade, new.is_correction, tx.now)
    })

    http.json_of(200, Recorded {
      hole: BoardView(viewer, board).hole(hole),
      effects: board.effects_since(earlier),
    })
  })
}

fn lose_result(caller: SignedIn<Text>, request: Request, campaign: Str, hole: Str) -> Response {
  change_hole(caller, request, campaign, :record_result, hole, 200, (board, _) => {
    board.lose_result(hole)
  })
}

data NewDate is Json { due_at: Moment }

fn set_due(
  caller: SignedIn<Text>,
  request: Request,
  campaign: Str,
  hole: Str,
  new: NewDate,
) -> Response {
  change_hole(caller, request, campaign, :schedule_result, hole, 200, (board, now) => {
    board.set_due(hole, new.due_at, now)
  })
}

fn rush(caller: SignedIn<Text>, request: Request, campaign: Str, hole: Str) -> Response {
  change_hole(caller, request, campaign, :schedule_result, hole, 200, (board, now) => {
    board.rush(hole, now)
  })
}
