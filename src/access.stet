// Who may do what. Handlers look inside rows only through these functions, and don't test the
// caller themselves.
import error
import server/http { SignedIn }
import server/private_rows { Reader }
import ./board { Board }
import ./refusal { Refusal }
import ./campaign { Campaign, Seat }
import ./state { State, opened }

pub type Action =
  | see_board
  | see_geology
  | see_rushes
  | plan
  | record_result
  | schedule_result
  | see_rig(Text)
  | work_rig(Text)
  | manage

// A manager may do anything. Crews work for rival contractors, so each has only its own rig.
fn may(seat: Seat, action: Action) -> Bool {
  // A crew only sees the board, and sees and works its own rig.
  claim if seat.role is :crew and result {
    action is :see_board or (action is :see_rig(rig) | :work_rig(rig) and seat.rig == rig)
  }

  // A geologist neither manages nor drills.
  claim if seat.role is :geologist { result == (action is not (:manage | :work_rig(_))) }

  seat.role is :manager or match action {
    :see_board => true
    :see_geology | :see_rushes | :plan | :record_result | :schedule_result =>
      seat.role is :geologist
    :see_rig(rig) => seat.role is :geologist or seat.rig == rig
    :work_rig(rig) => seat.rig == rig
    :manage => false
  }
}

// Someone who is part of a campaign. The fields are private, so that handlers can't read a row
// themselves.
pub check Viewer { reader: Reader, seat: Seat }

// An outsider gets 404, as if the campaign didn't exist.
pub fn admit(state: State, caller: SignedIn<Text>, campaign: Str, action: Action) -> Viewer {
  claim if succeeds {
    result.reader.owner == campaign and state.seats.has((campaign, caller.id))
  }

  claim if succeeds { may(result.seat, action) }
  claim if succeeds {
    state.seats.row((campaign, caller.id))?.read(result.reader) == result.seat
  }

  stored = error.found(state.seats.get((campaign, caller.id)))
  reader = private_rows.read_as(campaign)
  seat = opened(stored, reader)
  if not may(seat, action) {
    fail error.forbidden("Your role can't do that.", "wrong_role")
  }

  Viewer { reader, seat }
}

pub fn Viewer.may(self, action: Action) -> Bool { may(@seat, action) }

pub fn Viewer.own_seat(self) -> Seat { @seat }

pub fn Viewer.campaign(self, state: State) -> Campaign { state.campaign(@reader) }

// Returns each member's id, with their seat.
pub fn Viewer.people(self, state: State) -> List<(Text, Seat)> {
  state.seats.all()
    .under(@reader.owner)
    .to_list()
    .map((((_, id), stored)) => (id, opened(stored, @reader)))
}

pub fn Viewer.board(self, state: State) -> Board { state.board(@reader) }

// Makes one change to the board, saves it, and returns the board as it then is.
pub inline fn Viewer.change_board(
  self,
  edit state: State,
  change: fn(edit Board) fails Refusal | error.Error,
) -> Board {
  before = state.board(@reader)
  var after = copy before
  change(edit after) catch Refusal(refusal) { fail refusal.to_error() }
  state.save_board(@reader, before, after)
  after
}
