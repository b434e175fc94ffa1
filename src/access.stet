// Who may do what. Handlers look inside rows only through these functions, and don't test the
// caller themselves.
import error
import server/http { SignedIn }
import server/private_rows { Reader }
import ./campaign { Campaign, Role, Seat }
import ./state { State }

pub type Action = see_board | manage

table may(role: Role, action: Action) -> Bool {
  :manager | _          => true
  _        | :see_board => true
  _        | _          => false
}

// Someone who is part of a campaign. The fields are private, so that handlers can't read a row
// themselves.
pub check Viewer { reader: Reader, seat: Seat }

// An outsider gets 404, as if the campaign didn't exist.
pub fn admit(state: State, caller: SignedIn<Text>, campaign: Str, action: Action) -> Viewer {
  claim if succeeds {
    result.reader.owner == campaign and state.seats.has((campaign, caller.id))
  }

  claim if succeeds { may(result.seat.role, action) }

  stored = error.found(state.seats.get((campaign, caller.id)))
  reader = private_rows.read_as(campaign)
  seat = stored.read(reader) else panic("a seat is owned by its campaign")
  if not may(seat.role, action) {
    fail error.forbidden("Your role can't do that.", "wrong_role")
  }

  Viewer { reader, seat }
}

pub fn Viewer.may(self, action: Action) -> Bool { may(@seat.role, action) }

pub fn Viewer.own_seat(self) -> Seat { @seat }

pub fn Viewer.campaign(self, state: State) -> Campaign {
  stored = state.campaigns.get(@reader.owner) else panic("a seat's campaign exists")
  stored.read(@reader) else panic("a campaign owns its own row")
}

// Returns each member's id, with their seat.
pub fn Viewer.people(self, state: State) -> List<(Text, Seat)> {
  var people = List<(Text, Seat)>()
  for row in state.seats.all().under(@reader.owner) {
    stored = row.value()
    people.push((row.key().1, stored.read(@reader) else panic("a seat is owned by its campaign")))
  }

  people
}
