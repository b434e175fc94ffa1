// Hiring rigs, and putting them to work.
import format
import json { Json }
import server/http { Created, Reply, Request, Response, SignedIn }
import server/verbs { Verbs }
import ./access
import ./board { Board }
import ./refusal { Refusal }
import ./rig { Rig }
import ./state { database }
import ./units { Name }

pub fn add_routes(edit router: http.Router<Text>) {
  router.write("POST /campaigns/:campaign/rigs", add)
  router.read("GET /campaigns/:campaign/rigs", list)
  router.read("GET /campaigns/:campaign/rigs/:rig", show)
  router.write("PATCH /campaigns/:campaign/rigs/:rig", change)
}

data RigView is Json { name: Text, rig: format.Flat<Rig> }

fn find_rig(board: Board, name: Str) -> Rig {
  board.rigs.get(name) else fail Refusal.no_such_rig.to_error()
}

fn view_rig(board: Board, name: Str) -> RigView {
  RigView { name, rig: format.Flat(find_rig(board, name)) }
}

data NewRig is Json { name: Name, rig: format.Flat<Rig> }

fn add(caller: SignedIn<Text>, request: Request, campaign: Str, new: NewRig) -> Response {
  database.write(request, caller, (state, _) => {
    viewer = access.admit(state, caller, campaign, :manage)
    board = viewer.change_board(edit state, board => board.add_rig(new.name, new.rig.value))
    Created(view_rig(board, new.name)).respond()
  })
}

data RigList is Json { rigs: List<RigView> }

fn list(caller: SignedIn<Text>, request: Request, campaign: Str) -> RigList {
  database.read(request, state => {
    viewer = access.admit(state, caller, campaign, :see_board)
    board = viewer.board(state)
    names = board.rigs.keys().filter(name => viewer.may(:see_rig(name)))
    RigList { rigs: names.map(name => view_rig(board, name)) }
  })
}

fn show(caller: SignedIn<Text>, request: Request, campaign: Str, rig: Str) -> RigView {
  database.read(request, state => {
    view_rig(access.admit(state, caller, campaign, :see_rig(rig)).board(state), rig)
  })
}

fn change(
  caller: SignedIn<Text>,
  request: Request,
  campaign: Str,
  rig: Str,
  patch: http.Patch<Rig>,
) -> Response {
  database.write(request, caller, (state, _) => {
    viewer = access.admit(state, caller, campaign, :manage)
    changed = patch.applied_to(find_rig(viewer.board(state), rig))
    board = viewer.change_board(edit state, board => { board.rigs[rig] = changed })
    http.json_of(200, view_rig(board, rig))
  })
}
