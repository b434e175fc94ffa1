// Why the board turns a request down. A case's name is the `error` that the client gets, except
// that `other_grade` is a `has_result` with a message of its own.
import error

pub table Refusal | status: u16 | message: Literal {
  no_such_hole    | 404         | "There is no such hole."
  name_taken      | 409         | "There is already one with that name."
  no_such_rig     | 404         | "There is no such rig."
  too_many_rigs   | 409         | "A campaign can have at most 100 rigs."
  too_many_holes  | 409         | "A campaign can have at most 1,000 holes."
  bad_condition   | 400         | "A condition can only name holes that were planned earlier."
  rig_busy        | 409         | "The rig has to report that it has left its hole first."
  hole_taken      | 409         | "A rig is on that hole."
  hole_canceled   | 409         | "That hole has been canceled."
  hole_stranded   | 409         | "That hole can't be confirmed, as a result that it needs isn't coming."
  over_allowance  | 409         | "The meters committed to undecided holes would be over the allowance."
  hole_finished   | 409         | "That hole is finished."
  too_many_claims | 409         | "A hole can be claimed at most 20 times."
  not_on_hole     | 409         | "The rig isn't on that hole."
  too_shallow     | 409         | "A greater depth has already been reported."
  too_deep        | 409         | "That's deeper than the hole was planned."
  no_core         | 409         | "A hole can't be finished before anything is drilled."
  not_finished    | 409         | "A hole has to be finished before it can have a result."
  has_result      | 409         | "That hole's result has already been recorded."
  other_grade     | 409         | "That hole has a different result. Send is_correction to replace it."
  result_lost     | 409         | "That hole's result is marked as lost."
  bad_date        | 400         | "A result is due from its hole's finishing to 365 days from now."
  already_rushed  | 409         | "That hole's result has already been rushed."
  no_rush         | 409         | "The campaign's terms have no rush."
  no_sooner       | 409         | "That hole's result is already expected as soon as a rush would be."
  over_budget     | 409         | "The rush fees would be over the budget."
  plan_fixed      | 409         | "That part of the plan can't change now that the hole has been claimed."
}

pub fn Refusal.to_error(self) -> error.Error {
  code = if self is :other_grade { Refusal.has_result } else { self }
  error.new(@status, "{@message}", code: "{code}")
}
