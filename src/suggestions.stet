// Which rush orders would pay, for an idle rig. Each is placed on a copy of the board, and the rig
// is advised again.
import json { Json }
import ./advice { Choice, advise, recommend }
import ./board { Board, committed_to_undecided, status_of, undecided_centimeters }
import ./condition { DeadEnds }
import ./hole { Hole }
import ./units { Money }

// Each order that's weighed takes as long as advice does.
const max_weighed = 50

pub data Suggestion is Json { hole: Text, fee: Money, then: Choice, saving: Money }

// Whether a result could help to confirm this hole, and leave a rig some of it to drill.
spec fn could_confirm(name: Str, hole: Hole, board: Board, dead_ends: DeadEnds) -> Bool {
  hole.finished_at is none
    and status_of(hole, board.assays) is :undecided
    and any case in hole.plan.drill_if { case.names(name) and board.could_meet(case, dead_ends) }
}

spec fn could_bring_work(name: Str, board: Board) -> Bool {
  any _, hole in board.holes { could_confirm(name, hole, board, board.find_dead_ends()) }
}

// Whether a result could help to settle a hole that holds some of the allowance.
spec fn could_free_meters(name: Str, board: Board) -> Bool {
  any _, hole in board.holes {
    undecided_centimeters(hole, board.assays) > 0
      and condition.awaited_holes(hole.plan.drill_if, board.assays).has(name)
  }
}

// While the allowance is exceeded, no claim is granted until some of it is freed.
spec fn could_help(name: Str, board: Board) -> Bool {
  could_bring_work(name, board)
    and (committed_to_undecided(board.holes, board.assays) <= board.terms.allowance_meters.units
      or could_free_meters(name, board))
}

// The results that an undecided, unfinished hole names in a case that could still be met.
fn results_for_work(board: Board) -> Set<Text> {
  claim every name: Text { result.has(name) == could_bring_work(name, board) }

  dead_ends = board.find_dead_ends()
  var names = Set<Text>()
  for _, hole in board.holes {
    invariant every key, done in board.holes {
      every name: Text {
        if not _rest.has(key) and could_confirm(name, done, board, dead_ends) { names.has(name) }
      }
    }

    if hole.finished_at is none and status_of(hole, board.assays) is :undecided {
      cases = hole.plan.drill_if.filter(case => case.is_reachable(board.assays, dead_ends))
      named = condition.named_holes(cases)
      prove every name: Text {
        named.has(name) == could_confirm(name, hole, board, dead_ends)
      }

      names.extend(named)
    }
  }

  names
}

// The results that a hole which commits meters awaits.
fn results_for_allowance(board: Board) -> Set<Text> {
  claim every name: Text { result.has(name) == could_free_meters(name, board) }

  var names = Set<Text>()
  for _, hole in board.holes {
    if hole.committed_meters() > 0 and status_of(hole, board.assays) is :undecided {
      names.extend(condition.awaited_holes(hole.plan.drill_if, board.assays))
    }
  }

  names
}

fn would_grant(board: Board, name: Str, now: Moment) -> Bool {
  _ = board.quote_rush(name, now) catch _ { return false }
  true
}

// In order of planning.
fn orders_to_weigh(board: Board, now: Moment) -> List<Text> {
  claim every name in result { board.may_rush(name, now) }
  claim every name in result { could_help(name, board) }

  var useful = results_for_work(board)
  if board.spare_meters() < 0 { useful = useful.intersection(results_for_allowance(board)) }

  var names = useful.keys().filter(name => would_grant(board, name, now))
  names.sort_by(name => board.holes[name].number)
  names.truncate(max_weighed)
  names
}

fn rushed(take board: Board, name: Str, now: Moment) -> Board {
  board.rush(name, now)
  board
}

// The order would be granted, would cost its fee, and would make `then` the recommendation. It
// saves what it says, which is more than nothing.
spec fn Suggestion.is_true(self, board: Board, rig: Str, now: Moment) -> Bool {
  if not board.may_rush(@hole, now) { return false }
  after = rushed(board, @hole, now) catch _ { return false }
  choices = advise(board, rig, now) catch _ { return false }
  later_choices = advise(after, rig, now) catch _ { return false }
  best = recommend(choices) else return false
  after.holes.get(@hole)?.rush?.fee == @fee
    and recommend(later_choices) == @then
    and @saving.units == best.expected_cost.units - @then.expected_cost.units - @fee.units
    and @saving > 0
}

// Returns the orders that save more than their fees, with the largest saving first.
pub fn suggest(board: Board, rig: Str, now: Moment) -> List<Suggestion> {
  claim succeeds == board.is_idle(rig)
  claim if succeeds {
    every suggestion in result { suggestion.is_true(board, rig, now) }
  }

  // Nobody is told to pay for a result that's of no use to an idle rig.
  claim if succeeds {
    every suggestion in result { could_help(suggestion.hole, board) }
  }

  claim if succeeds {
    every at in 1..result.size { result[at - 1].saving >= result[at].saving }
  }

  best = recommend(advise(board, rig, now)) else return []
  var suggestions = List<Suggestion>()
  for hole in orders_to_weigh(board, now) {
    fee = board.quote_rush(hole, now).fee
    then = recommend(advise(rushed(copy board, hole, now), rig, now)) else continue
    saving = best.expected_cost - then.expected_cost - fee
    if saving > 0 { suggestions.push(Suggestion { hole, fee, then, saving }) }
  }

  suggestions.sorted_by(suggestion => -suggestion.saving)
}
