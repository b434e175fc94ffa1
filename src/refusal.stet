// Why the board turns a request down. `code` is the `error` that the client gets.
import error

pub table Refusal | status: u16 | code: Literal     | message: Literal {
  no_such_hole    | 404         | "no_such_hole"    | "There is no such hole."
  name_taken      | 409         | "name_taken"      | "There is already one with that name."
  no_such_rig     | 404         | "no_such_rig"     | "There is no such rig."
  too_many_rigs   | 409         | "too_many_rigs"   | "A campaign can have at most 100 rigs."
  too_many_holes  | 409         | "too_many_holes"  | "A campaign can have at most 1,000 holes."
  bad_condition   | 400         | "bad_condition"   | "A condition can only name holes that were planned earlier."
  rig_busy        | 409         | "rig_busy"        | "The rig has to report that it has left its hole first."
  hole_taken      | 409         | "hole_taken"      | "A rig is on that hole."
  hole_canceled   | 409         | "hole_canceled"   | "That hole has been canceled."
  hole_stranded   | 409         | "hole_stranded"   | "That hole can't be confirmed, as a result that it needs isn't coming."
  over_allowance  | 409         | "over_allowance"  | "The meters committed to undecided holes would be over the allowance."
  hole_finished   | 409         | "hole_finished"   | "That hole is finished."
  too_many_claims | 409         | "too_many_claims" | "A hole can be claimed at most 20 times."
  not_on_hole     | 409         | "not_on_hole"     | "The rig isn't on that hole."
  too_shallow     | 409         | "too_shallow"     | "A greater depth has already been reported."
  too_deep        | 409         | "too_deep"        | "That's deeper than the hole was planned."
  no_core         | 409         | "no_core"         | "A hole can't be finished before anything is drilled."
  not_finished    | 409         | "not_finished"    | "A hole has to be finished before it can have a result."
  has_result      | 409         | "has_result"      | "That hole's result has already been recorded."
  other_grade     | 409         | "has_result"      | "That hole has a different result. Send is_correction to replace it."
  result_lost     | 409         | "result_lost"     | "That hole's result is marked as lost."
  bad_date        | 400         | "bad_date"        | "A result is due from its hole's finishing to 365 days from now."
  already_rushed  | 409         | "already_rushed"  | "That hole's result has already been rushed."
  no_rush         | 409         | "no_rush"         | "The campaign's terms have no rush."
  no_sooner       | 409         | "no_sooner"       | "That hole's result is already expected as soon as a rush would be."
  over_budget     | 409         | "over_budget"     | "The rush fees would be over the budget."
  plan_fixed      | 409         | "plan_fixed"      | "That part of the plan can't change now that the hole has been claimed."
}

pub fn Refusal.to_error(self) -> error.Error { error.new(@status, "{@message}", code: "{@code}") }

// Clients match on the codes, so a slip in that column would break them.
expect Refusal.all.filter(refusal => "{refusal.code}" != refusal.name) == [:other_grade]
