// Which holes can't be confirmed without a result that isn't coming.
part of board

// A board, with the dead ends that decide which of its holes are stranded.
pub type Stranding { pub readonly board: read Board, pub readonly dead_ends: DeadEnds }
  claim identical(@dead_ends, @board.find_dead_ends())

// This walks the whole board, so keep the result to ask about several holes.
pub fn Board.trace_stranding(self) -> Stranding {
  claim identical(result.board, self)

  Stranding { board: self, dead_ends: @find_dead_ends() }
}

pub fn Stranding.is_stranded(self, hole: Hole) -> Bool {
  claim result == @board.is_stranded(hole)

  @board.has_no_case_left(hole, @dead_ends)
}

// A stranded hole is undecided, and can't be confirmed without a result that isn't coming. That
// result is still unknown and not a miss, so it's for a geologist to say what happens next.
pub spec fn Board.is_stranded(self, hole: Hole) -> Bool { @is_cut_off(hole, @find_dead_ends()) }

// Whether a hole has this result, or has none and could still be given one.
spec fn Board.could_give(self, name: Str, is_hit: Bool, dead_ends: DeadEnds) -> Bool {
  not dead_ends.has(name)
    and if @assays.get(name) is some(assay) { (assay.grade >= assay.cutoff) == is_hit }
}

pub spec fn Board.could_meet(self, case: Case, dead_ends: DeadEnds) -> Bool {
  (every name in case.hits { @could_give(name, true, dead_ends) })
    and every name in case.misses { @could_give(name, false, dead_ends) }
}

spec fn Board.is_cut_off(self, hole: Hole, dead_ends: DeadEnds) -> Bool {
  status_of(hole, @assays) is :undecided
    and not any case in hole.plan.drill_if { @could_meet(case, dead_ends) }
}

spec fn Board.gives_no_result(self, hole: Hole, dead_ends: DeadEnds) -> Bool {
  if hole.finished_at is not none { return hole.is_result_lost }
  status_of(hole, @assays) is :canceled
    or hole.past_jobs.size >= 20
    or (hole.job is none and @is_cut_off(hole, dead_ends))
}

// Whether a hole is among the dead ends exactly if it should be. Each is judged from earlier ones,
// so only one set is right about them all.
spec fn Board.is_judged_right(self, name: Str, dead_ends: DeadEnds) -> Bool {
  hole = @holes.get(name) else return true
  if not @names_earlier_holes(hole.plan.drill_if, hole.number) { return true }
  dead_ends.has(name) == (not @assays.has(name) and @gives_no_result(hole, dead_ends))
}

fn Board.has_no_case_left(self, hole: Hole, dead_ends: DeadEnds) -> Bool {
  claim result == @is_cut_off(hole, dead_ends)

  status_of(hole, @assays) is :undecided
    and not hole.plan.drill_if.any(case => case.is_reachable(@assays, dead_ends))
}

// The holes whose missing results aren't coming.
pub fn Board.find_dead_ends(self) -> DeadEnds {
  claim every name: Text { @is_judged_right(name, result) }

  // In the order of planning, each hole comes after all those that could strand it.
  names = @holes.keys().sorted_by(name => @holes[name].number)
  var dead_ends = DeadEnds()
  for at, name in names {
    invariant every other: Text {
      if dead_ends.has(other) { names[..at].has(other) }
    }

    invariant every done in names[..at] { @is_judged_right(done, dead_ends) }

    hole = @holes[name]
    if @assays.has(name) { continue }
    is_dead_end = if hole.finished_at is not none {
      hole.is_result_lost
    } else {
      status_of(hole, @assays) is :canceled
        or is_out_of_claims(hole)
        or (hole.job is none and @has_no_case_left(hole, dead_ends))
    }

    if not is_dead_end { continue }

    spec before = dead_ends
    dead_ends.add(name)
    prove every done in names[..at] { @holes[done].number <= hole.number }
    prove every done in names[..at + 1] {
      other = @holes[done]
      if @names_earlier_holes(other.plan.drill_if, other.number) {
        @is_cut_off(other, dead_ends) == @is_cut_off(other, before)
      }
    } by {
      @ignores_later_holes(@holes[done], name, before, dead_ends)
    }
  }

  dead_ends
}

// Only an earlier hole can strand another.
proof fn Board.ignores_later_holes(self, hole: Hole, later: Str, a: DeadEnds, b: DeadEnds) {
  require @holes.get(later) is some(it) and it.number >= hole.number
  require every name: Text { name == later or a.has(name) == b.has(name) }

  claim if @names_earlier_holes(hole.plan.drill_if, hole.number) {
    @is_cut_off(hole, a) == @is_cut_off(hole, b)
  }
}

// Planning keeps this true, since a hole's number is its place in that order.
pub spec fn Board.is_in_order(self) -> Bool {
  every _, hole in @holes {
    hole.number >= 0 and @names_earlier_holes(hole.plan.drill_if, hole.number)
  }
}

// Stranding depends on which holes hit or missed, and not on by how much.
pub proof fn Board.strands_alike(
  self,
  other: Board,
  name: Str,
  ends: DeadEnds,
  other_ends: DeadEnds,
) {
  require identical(@holes, other.holes) and @is_in_order() and @holes.has(name)
  require every hole: Text { has_hit(@assays, hole) == has_hit(other.assays, hole) }
  require every hole: Text {
    @is_judged_right(hole, ends) and other.is_judged_right(hole, other_ends)
  }

  claim @is_cut_off(@holes[name], ends) == other.is_cut_off(@holes[name], other_ends)
  claim ends.has(name) == other_ends.has(name)
  decreases @holes[name].number

  hole = @holes[name]
  condition.ignores_grades(hole.plan.drill_if, @assays, other.assays)
  prove every source in condition.named_holes(hole.plan.drill_if) {
    ends.has(source) == other_ends.has(source)
  } by {
    @strands_alike(other, source, ends, other_ends)
  }

  prove every case in hole.plan.drill_if {
    @could_meet(case, ends) == other.could_meet(case, other_ends)
  }
}
