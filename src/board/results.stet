// Recording a result or its loss, and what a result does to other holes.
part of board

pub fn Board.record_result(edit self, name: Str, grade: Grade, is_correction: Bool, now: Moment) {
  claim succeeds
    == (@holes.get(name)?.finished_at is not none
      and (is_correction
        or (old @assays).get(name) is none
        or (old @assays).get(name)?.grade == grade))
  claim if succeeds { @assays.get(name)?.grade == grade }
  claim if succeeds and not (old @assays).has(name) { not @holes[name].is_result_lost }
  claim @keeps_work_of(old self)

  // A new result is judged by its hole's cutoff.
  claim @assays.get(name) == (old @assays).get(name)
    or @assays.get(name)?.cutoff == @holes.get(name)?.plan.cutoff
  claim every other: Text {
    other == name or @assays.get(other) == (old @assays).get(other)
  }

  // Only a correction replaces a result, so by `condition.stays_settled`, only a correction can
  // undo what earlier results confirmed or canceled.
  claim if not is_correction and (old @assays).has(name) { identical(@assays, old @assays) }

  hole = @holes.get(name) else fail Refusal.no_such_hole
  if hole.finished_at is none { fail Refusal.not_finished }
  if @assays.get(name) is some(earlier) {
    if earlier.grade == grade { return }
    if not is_correction { fail Refusal.other_grade }
  }

  @assays[name] = Assay { grade, cutoff: hole.plan.cutoff, arrived_at: now }
  @holes[name].set_result_lost(false)
}

// A lost result is neither a hit nor a miss, so it can strand other holes but never settles them.
pub fn Board.lose_result(edit self, name: Str) {
  claim succeeds == (@holes.get(name)?.finished_at is not none and not @assays.has(name))
  claim if succeeds { @holes[name].is_result_lost }
  claim if fails { identical(self, old self) }
  claim @differs_only_in(old self, name) and @keeps_work_of(old self)

  // A gamble's outcome is its hole's status, so no gamble is won or lost by this.
  claim every other, was in old @holes {
    status_of(@holes[other], @assays) == status_of(was, old @assays)
  }

  claim committed_to_undecided(@holes, @assays) == committed_to_undecided(old @holes, old @assays)

  edit hole = @holes.get(name) else fail Refusal.no_such_hole
  if hole.finished_at is none { fail Refusal.not_finished }
  if @assays.has(name) { fail Refusal.has_result }

  hole.set_result_lost(true)
}

// The holes whose status a result changed, by their new status, and the rigs on the canceled ones.
// Then the holes that it stranded, and the rigs on those, which may carry on.
pub data Effects is Json {
  confirmed: List<Text> = [],
  canceled: List<Text> = [],
  reopened: List<Text> = [],
  rigs_to_stop: List<Text> = [],
  stranded: List<Text> = [],
  rigs_on_stranded: List<Text> = [],
}

spec fn Board.is_newly_stranded(self, name: Str, earlier: Board) -> Bool {
  hole = @holes.get(name) else return false
  was = earlier.holes.get(name) else return false
  @is_stranded(hole) and not earlier.is_stranded(was)
}

pub fn Board.effects_since(self, earlier: Board) -> Effects {
  // No hole is stranded, and no rig left on one, without being named.
  claim every name: Text {
    result.stranded.has(name) == @is_newly_stranded(name, earlier)
  }

  claim every rig: Text {
    result.rigs_on_stranded.has(rig) == any name in result.stranded { @holes[name].job?.rig == rig }
  }

  (stranding, earlier_stranding) = (@trace_stranding(), earlier.trace_stranding())
  var effects = Effects {}
  for name, hole in @holes {
    if stranding.is_stranded(hole) and not earlier_stranding.is_stranded(earlier.holes[name]) {
      effects.stranded.push(name)
      if hole.job is some(job) { effects.rigs_on_stranded.push(job.rig) }
    }

    status = status_of(hole, @assays)
    if status == status_of(hole, earlier.assays) { continue }
    match status {
      :certain => effects.confirmed.push(name)
      :undecided => effects.reopened.push(name)
      :canceled => {
        effects.canceled.push(name)
        if hole.job is some(job) { effects.rigs_to_stop.push(job.rig) }
      }
    }
  }

  effects
}
