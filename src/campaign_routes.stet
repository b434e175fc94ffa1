// Starting a campaign, and its manager's work: the terms, the people and the cost of gambles.
import error
import json { Json }
import server/http { Created, Reply, Request, Response, SignedIn }
import server/private_rows { Private }
import server/verbs { Verbs }
import ./access { Viewer }
import ./campaign { Campaign, Seat, Terms }
import ./gambles { Ledger }
import ./refusal { Refusal }
import ./state { State, database }

pub fn add_routes(edit router: http.Router<Text>) {
  router.write("POST /campaigns", create)
  router.read("GET /campaigns", list)
  router.read("GET /campaigns/:campaign", show)
  router.write("PATCH /campaigns/:campaign", change_terms)
  router.read("GET /campaigns/:campaign/gambles", list_gambles)
  router.read("GET /campaigns/:campaign/people", list_people)

  // allow(mass-assignment): the manager chooses all of a seat.
  router.write("PUT /campaigns/:campaign/people/:name", seat_person)
  router.write("DELETE /campaigns/:campaign/people/:name", remove_person)
}

data CampaignView is Json { id: Text, terms: Terms, you: Seat }

fn view_campaign(viewer: Viewer, state: State, id: Str) -> CampaignView {
  claim if result.terms.rush is not none { viewer.own_seat().role is not :crew }

  var terms = viewer.campaign(state).terms
  if not viewer.may(:see_rushes) { terms.rush = none }
  CampaignView { id, terms, you: viewer.own_seat() }
}

fn create(caller: SignedIn<Text>, request: Request, terms: Terms) -> Response {
  database.write(request, caller, (state, tx) => {
    id = tx.new_id()
    seat = Seat { role: :manager }
    state.campaigns.insert(id, Private(id, Campaign { founder: tx.user_id, terms }))
    state.seats.insert((id, tx.user_id), Private(id, seat))
    Created(CampaignView { id, terms, you: seat }).respond()
  })
}

data Paging is http.Query { from: Text = "" }
data CampaignList is Json { campaigns: List<CampaignView>, next: Text? }

fn list(caller: SignedIn<Text>, request: Request, paging: Paging) -> CampaignList {
  database.read(request, state => {
    seats = state.seats.all_with_key(it => it.member, caller.id)
    page = seats.page(paging.from, 100, ((id, _), _) => id)
    campaigns = page.items.map(id => {
      view_campaign(access.admit(state, caller, id, :see_board), state, id)
    })

    CampaignList { campaigns, next: page.next }
  })
}

fn show(caller: SignedIn<Text>, request: Request, campaign: Str) -> CampaignView {
  database.read(request, state => {
    view_campaign(access.admit(state, caller, campaign, :see_board), state, campaign)
  })
}

fn change_terms(
  caller: SignedIn<Text>,
  request: Request,
  campaign: Str,
  patch: http.Patch<Terms>,
) -> Response {
  database.write(request, caller, (state, _) => {
    viewer = access.admit(state, caller, campaign, :manage)
    current = viewer.campaign(state)
    terms = patch.applied_to(current.terms)
    state.campaigns.put(campaign, Private(campaign, Campaign { ..current, terms }))
    http.json_of(200, CampaignView { id: campaign, terms, you: viewer.own_seat() })
  })
}

fn list_gambles(caller: SignedIn<Text>, request: Request, campaign: Str) -> Ledger {
  database.read(request, state => {
    gambles.ledger(access.admit(state, caller, campaign, :manage).board(state))
  })
}

data Person is Json { name: Text, seat: Seat }
data People is Json { people: List<Person> }

fn list_people(caller: SignedIn<Text>, request: Request, campaign: Str) -> People {
  seats = database.read(request, state => {
    access.admit(state, caller, campaign, :manage).people(state)
  })

  accounts = database.members()
  people = seats.map(((id, seat)) => {
    member = accounts.get(id) else panic("accounts are never removed")
    Person { name: member.name, seat }
  })

  People { people }
}

fn seat_person(
  caller: SignedIn<Text>,
  request: Request,
  campaign: Str,
  name: Str,
  seat: Seat,
) -> Response {
  database.write(request, caller, (state, tx) => {
    viewer = access.admit(state, caller, campaign, :manage)
    if seat.rig is some(rig) and not viewer.board(state).rigs.has(rig) {
      fail Refusal.no_such_rig.to_error()
    }

    // No name is verified here, so one that looks like an email address is a name like any other.
    member = tx.members.any_by_name(name) else fail error.not_found()
    if member.id == tx.user_id { fail own_seat() }

    state.seats.put((campaign, member.id), Private(campaign, seat))
    tx.withhold_stored_responses(member.id)  // Their new role may not see what their old one did.
    http.json_of(200, Person { name: member.name, seat })
  })
}

// A manager removes others, and anyone else may leave.
fn remove_person(caller: SignedIn<Text>, request: Request, campaign: Str, name: Str) -> Response {
  database.write(request, caller, (state, tx) => {
    found = tx.members.any_by_name(name)
    is_leaving = found?.id == tx.user_id
    viewer = access.admit(state, caller, campaign, if is_leaving { :see_board } else { :manage })
    if is_leaving and viewer.may(:manage) { fail own_seat() }

    member = error.found(found)
    if not state.seats.has((campaign, member.id)) { fail error.not_found() }

    state.seats.remove((campaign, member.id))
    tx.withhold_stored_responses(member.id)
    http.empty(204)
  })
}

fn own_seat() -> error.Error {
  error.conflict("Another manager has to change a manager's seat.", "own_seat")
}
