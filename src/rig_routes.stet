// Hiring rigs, and putting them to work.
import format
import json { Json }
import server/http { Created, Reply, Request, Response, SignedIn }
import server/verbs { Verbs }
import ./access
import ./advice { Choice }
import ./board { Leaving }
import ./hole_routes { change_hole }
import ./refusal { Refusal }
import ./rig { Rig }
import ./state { database }
import ./suggestions { Suggestion }
import ./units { Depth, Meters, Name }
import ./views { BoardView, RigView }

pub fn add_routes(edit router: http.Router<Text>) {
  // allow(mass-assignment): the manager sets all of a rig's fields.
  router.write("POST /campaigns/:campaign/rigs", add)
  router.read("GET /campaigns/:campaign/rigs", list)
  router.read("GET /campaigns/:campaign/rigs/:rig", show)
  router.write("PATCH /campaigns/:campaign/rigs/:rig", change)
  router.write("POST /campaigns/:campaign/rigs/:rig/claims", claim_hole)
  router.write("POST /campaigns/:campaign/rigs/:rig/reports", report)

  // Advice on a full board can pass the CPU limit, and a busy server would otherwise cut it off.
  router.with(http.Options { slow: :finish }, group => {
    group.read("GET /campaigns/:campaign/rigs/:rig/advice", advise)
    group.read("GET /campaigns/:campaign/rigs/:rig/rushes", suggest_rushes)
  })
}

data NewRig is Json { name: Name, rig: format.Flat<Rig> }

fn add(caller: SignedIn<Text>, request: Request, campaign: Str, new: NewRig) -> Response {
  database.write(request, caller, (state, _) => {
    viewer = access.admit(state, caller, campaign, :manage)
    board = viewer.change_board(edit state, board => board.add_rig(new.name, new.rig.value))
    Created(BoardView(viewer, board).rig(new.name)).respond()
  })
}

data RigList is Json { rigs: List<RigView> }

fn list(caller: SignedIn<Text>, request: Request, campaign: Str) -> RigList {
  database.read(request, state => {
    viewer = access.admit(state, caller, campaign, :see_board)
    board = viewer.board(state)
    names = board.rigs.keys().filter(name => viewer.may(:see_rig(name)))
    view = BoardView(viewer, board)
    RigList { rigs: names.map(name => view.rig(name)) }
  })
}

fn show(caller: SignedIn<Text>, request: Request, campaign: Str, rig: Str) -> RigView {
  database.read(request, state => {
    viewer = access.admit(state, caller, campaign, :see_rig(rig))
    BoardView(viewer, viewer.board(state)).rig(rig)
  })
}

fn change(
  caller: SignedIn<Text>,
  request: Request,
  campaign: Str,
  rig: Str,
  patch: http.Patch<Rig>,
) -> Response {
  database.write(request, caller, (state, _) => {
    viewer = access.admit(state, caller, campaign, :manage)
    board = viewer.change_board(edit state, board => {
      // allow(mass-assignment): the manager sets all of a rig's fields.
      changed = patch.applied_to(board.rigs.get(rig) else fail Refusal.no_such_rig)
      board.rigs[rig] = changed
    })

    http.json_of(200, BoardView(viewer, board).rig(rig))
  })
}

// A spare amount below 0 explains why nothing is offered.
data Advice { recommended: Choice?, choices: List<Choice>, spare_meters: Meters }
Advice is Json { writes_null = true }

fn advise(caller: SignedIn<Text>, request: Request, campaign: Str, rig: Str) -> Advice {
  now = Clock.now()
  database.read(request, state => {
    board = access.admit(state, caller, campaign, :see_rig(rig)).board(state)
    choices = advice.advise(board, rig, now) catch refusal { fail refusal.to_error() }
    Advice { recommended: advice.recommend(choices), choices, spare_meters: board.spare_meters() }
  })
}

data RushList is Json { rushes: List<Suggestion> }

fn suggest_rushes(caller: SignedIn<Text>, request: Request, campaign: Str, rig: Str) -> RushList {
  now = Clock.now()
  database.read(request, state => {
    board = access.admit(state, caller, campaign, :see_rushes).board(state)
    rushes = suggestions.suggest(board, rig, now) catch refusal { fail refusal.to_error() }
    RushList { rushes }
  })
}

data Claim is Json { hole: Name }

fn claim_hole(
  caller: SignedIn<Text>,
  request: Request,
  campaign: Str,
  rig: Str,
  wanted: Claim,
) -> Response {
  change_hole(caller, request, campaign, :work_rig(rig), wanted.hole, 201, (board, now) => {
    board.grant_claim(rig, wanted.hole, now)
  })
}

data Report is Json { hole: Name, depth: Depth, leaving: Leaving? = none }

fn report(
  caller: SignedIn<Text>,
  request: Request,
  campaign: Str,
  rig: Str,
  sent: Report,
) -> Response {
  change_hole(caller, request, campaign, :work_rig(rig), sent.hole, 200, (board, now) => {
    board.report(rig, sent.hole, sent.depth, sent.leaving, now)
  })
}
