// These tests break each rule in `State.rules` on purpose. The routes never do, so nothing else
// would notice if a rule were weakened or removed.
import ./campaign { RushTerms, Terms }
import ./condition { Case }
import ./hole { Plan, RushOrder }
import ./units { Money, Position }

const terms = Terms { title: "North Ridge", allowance_meters: 100, lab_days: 21 }

const plan = Plan {
  meters: 100,
  position: Position { east: 0, north: 0 },
  cutoff: 1,
  odds_percent: 50,
}

const hired = Rig {
  position: plan.position,
  meters_per_day: 20,
  price_per_meter: 100,
  standby_per_day: 2_000,
  move_fee: 500,
  move_per_km: 100,
}

fn State.set_rig(edit self, name: Str, new: Rig) { @rigs.put(("c", name), Private("c", new)) }

fn State.set_hole(edit self, name: Str, hole: Hole) { @holes.put(("c", name), Private("c", hole)) }

fn State.seat(edit self, member: Str, seat: Seat) { @seats.put(("c", member), Private("c", seat)) }

fn State.set_terms(edit self, new_terms: Terms) {
  @campaigns.put("c", Private("c", Campaign { founder: "manager", terms: new_terms }))
}

// One campaign, whose people are named for their roles.
fn sample() -> State {
  var state = State {}
  state.set_terms(terms)
  state.seat("manager", Seat { role: :manager })
  state.seat("geologist", Seat { role: :geologist })
  state.seat("crew", Seat { role: :crew, rig: "R1" })
  state.set_hole("A", Hole(0, plan))
  state.set_rig("R1", hired)
  state
}

fn is_allowed(before: State, user: Str, make_edit: fn(edit State)) -> Bool {
  var after = copy before, tx = saved_state.fake_tx(user, Moment.epoch())
  make_edit(edit after)
  saved_state.run_rules(before, after, edit tx)
  tx.broken_rule is none
}

fn who_may(before: State, make_edit: fn(edit State)) -> List<Text> {
  users: List<Text> = ["manager", "geologist", "crew", "outsider"]
  users.filter(user => is_allowed(before, user, make_edit))
}

test "only a manager changes a campaign's terms" {
  raised = Terms { ..terms, allowance_meters: 900 }
  expect who_may(sample(), state => state.set_terms(raised)) == ["manager"]
}

test "only a manager gives or takes another's seat" {
  expect who_may(sample(), state => state.seat("crew", Seat { role: :manager })) == ["manager"]
  expect who_may(sample(), state => state.seat("outsider", Seat { role: :manager })) == ["manager"]
  expect who_may(sample(), state => state.seats.remove(("c", "crew"))) == ["manager", "crew"]
  expect who_may(sample(), state => state.seats.remove(("c", "manager"))).is_empty()
}

test "a campaign has at most 1,000 people" {
  seat = Seat { role: :geologist }
  expect is_allowed(sample(), "manager", state => for i in 3..1_000 { state.seat("{i}", seat) })
  expect not is_allowed(sample(), "manager", state => for i in 3..1_001 { state.seat("{i}", seat) })
}

test "only a geologist or a manager plans a hole, and nobody removes one" {
  expect who_may(sample(), state => state.set_hole("B", Hole(1, plan))) == ["manager", "geologist"]
  expect who_may(sample(), state => state.holes.remove(("c", "A"))).is_empty()
}

test "only a manager hires a rig or changes its prices" {
  dearer = Rig { ..hired, price_per_meter: 900 }
  expect who_may(sample(), state => state.set_rig("R2", hired)) == ["manager"]
  expect who_may(sample(), state => state.set_rig("R1", dearer)) == ["manager"]
}

fn claimed(take hole: Hole) -> Hole {
  hole.start(Job { rig: "R1", claimed_at: Moment.epoch(), price_per_meter: 100, move_cost: 0 })
  hole
}

// B is drilled if A hits.
const gamble = Hole(1, Plan { ..plan, drill_if: [Case { hits: ["A"] }] })

test "no claim is over the allowance" {
  var state = sample()
  state.set_hole("B", gamble)
  expect is_allowed(state, "crew", after => after.set_hole("B", claimed(gamble)))
  state.set_terms(Terms { ..terms, allowance_meters: 99.99 })
  expect who_may(state, after => after.set_hole("B", claimed(gamble))).is_empty()
}

test "no rig is on two holes" {
  var state = sample()
  state.set_hole("A", claimed(Hole(0, plan)))
  expect state.holes.has_conflict(("c", "B"), Private("c", claimed(gamble)))
}

test "no drilled meter or past job is removed" {
  var state = sample(), drilled = claimed(Hole(0, plan)), abandoned = claimed(Hole(0, plan))
  drilled.deepen_to(40)
  abandoned.release()
  state.set_hole("A", each(drilled, abandoned))
  expect who_may(state, after => after.set_hole("A", Hole(0, plan))).is_empty()
}

fn finished(take hole: Hole) -> Hole {
  hole.finish(Moment.epoch())
  hole
}

fn State.miss_a(edit self) {
  @assays.put(("c", "A"), Private("c", Assay { grade: 0, cutoff: 1, arrived_at: Moment.epoch() }))
}

test "only a geologist or a manager records a result, and none is removed" {
  var state = sample()
  state.set_hole("A", finished(claimed(Hole(0, plan))))
  expect who_may(state, after => after.miss_a()) == ["manager", "geologist"]
  state.miss_a()
  expect who_may(state, after => after.assays.remove(("c", "A"))).is_empty()
}

fn lost(take hole: Hole) -> Hole {
  hole.set_result_lost(true)
  hole
}

test "only a geologist or a manager marks a result as lost, for a finished hole with no grade" {
  var state = sample()
  expect who_may(state, after => after.set_hole("A", lost(Hole(0, plan)))).is_empty()

  drilled = finished(claimed(Hole(0, plan)))
  state.set_hole("A", drilled)
  expect who_may(state, after => after.set_hole("A", lost(drilled))) == ["manager", "geologist"]
  state.miss_a()
  expect who_may(state, after => after.set_hole("A", lost(drilled))).is_empty()
}

test "a grade that turns up has to clear the mark" {
  var state = sample()
  drilled = finished(claimed(Hole(0, plan)))
  state.set_hole("A", lost(drilled))
  expect who_may(state, after => after.miss_a()).is_empty()
  expect is_allowed(state, "geologist", after => {
    after.miss_a()
    after.set_hole("A", drilled)
  })
}

test "only a geologist or a manager sets a result's date" {
  var state = sample(), hole = finished(claimed(Hole(0, plan)))
  state.set_hole("A", hole)
  hole.set_due(Moment.epoch())
  expect who_may(state, after => after.set_hole("A", hole)) == ["manager", "geologist"]
}

// Its date is the same with any fee, so that only the rules about orders are tried.
fn at_lab(number: Int, fee: Money?) -> Hole {
  var hole = finished(claimed(Hole(number, plan)))
  hole.set_due(Moment.epoch())
  if fee is some(paid) {
    hole.order_rush(RushOrder { number, ordered_at: Moment.epoch(), fee: paid }, Moment.epoch())
  }

  hole
}

test "only a geologist or a manager orders a rush, within the budget, and it never changes" {
  var state = sample()
  state.set_hole("A", at_lab(0, none))
  state.set_hole("B", at_lab(1, 40))
  expect who_may(state, after => after.set_hole("A", at_lab(0, 0))).is_empty()

  state.set_terms(Terms { ..terms, rush: RushTerms { days: 5, price_per_meter: 1, budget: 100 } })
  expect who_may(state, after => after.set_hole("A", at_lab(0, 60))) == ["manager", "geologist"]
  expect who_may(state, after => after.set_hole("A", at_lab(0, 60.01))).is_empty()
  for changed in [at_lab(1, none), at_lab(1, 39)] {
    expect who_may(state, after => after.set_hole("B", changed)).is_empty()
  }
}

test "no claim is for a canceled hole" {
  var state = sample()
  state.set_hole("B", gamble)
  state.miss_a()
  expect who_may(state, after => after.set_hole("B", claimed(gamble))).is_empty()
}

test "no claim is for a stranded hole, though a rig that's on one may report" {
  var state = sample(), withdrawn = Hole(0, plan), deeper = claimed(gamble)
  withdrawn.withdraw()
  state.set_hole("A", withdrawn)
  state.set_hole("B", gamble)
  expect who_may(state, after => after.set_hole("B", claimed(gamble))).is_empty()

  state.set_hole("B", claimed(gamble))
  deeper.deepen_to(10)
  expect who_may(state, after => after.set_hole("B", deeper)) == ["manager", "crew"]
}

test "only a geologist or a manager withdraws a hole" {
  var withdrawn = Hole(0, plan)
  withdrawn.withdraw()
  expect who_may(sample(), state => state.set_hole("A", withdrawn)) == ["manager", "geologist"]
}

test "only a rig's crew or a manager claims or reports for it" {
  var state = sample(), hole = claimed(Hole(0, plan))
  expect who_may(state, after => after.set_hole("A", hole)) == ["manager", "crew"]

  state.set_hole("A", hole)
  state.seat("crew", Seat { role: :crew, rig: "R2" })
  hole.deepen_to(10)
  expect who_may(state, after => after.set_hole("A", hole)) == ["manager"]
}

// The claimed hole B with this plan. It's built afresh, since `Hole.replan` would refuse other
// meters or another position.
fn replanned(new_plan: Plan) -> Hole {
  var hole = claimed(Hole(1, Plan { ..new_plan, drill_if: gamble.plan.drill_if }))
  hole.replan(new_plan)
  hole
}

fn who_may_replan(state: State, new_plan: Plan) -> List<Text> {
  who_may(state, after => after.set_hole("B", replanned(new_plan)))
}

test "a claimed hole keeps its meters, position and condition" {
  var state = sample()
  state.set_hole("B", claimed(gamble))
  changed = each(
    Plan { ..gamble.plan, meters: 99 },
    Plan { ..gamble.plan, meters: 101 },
    Plan { ..gamble.plan, position: Position { east: 0, north: 1 } },
    Plan { ..gamble.plan, drill_if: [] },
  )

  expect who_may_replan(state, changed).is_empty()
  expect who_may_replan(state, Plan { ..gamble.plan, odds_percent: 9, cutoff: 2 })
    == ["manager", "geologist"]

  // It's the same once its rig has left.
  var left = claimed(gamble), rewritten = replanned(changed)
  left.release()
  rewritten.release()
  state.set_hole("B", left)
  expect who_may(state, after => after.set_hole("B", rewritten)).is_empty()
}

test "a stranded hole may have another condition, and no more meters" {
  var state = sample(), withdrawn = Hole(0, plan)
  withdrawn.withdraw()
  state.set_hole("A", withdrawn)
  state.set_hole("B", claimed(gamble))
  expect who_may_replan(state, plan) == ["manager", "geologist"]
  expect who_may_replan(state, Plan { ..plan, meters: 101 }).is_empty()
}

test "another condition has to mark the hole's jobs, and the mark stays" {
  var state = sample(), withdrawn = Hole(0, plan)
  withdrawn.withdraw()
  state.set_hole("A", withdrawn)
  state.set_hole("B", each(claimed(gamble), replanned(plan)))
  expect who_may(state, after => after.set_hole("B", claimed(Hole(1, plan)))).is_empty()
}

test "a result is for a finished hole, and has the cutoff that the hole then keeps" {
  var state = sample()
  expect who_may(state, after => after.miss_a()).is_empty()

  stricter = finished(claimed(Hole(0, Plan { ..plan, cutoff: 2 })))
  state.set_hole("A", stricter)
  expect who_may(state, after => after.miss_a()).is_empty()

  state.set_hole("A", finished(claimed(Hole(0, plan))))
  expect who_may(state, after => after.set_hole("A", stricter)) == ["manager", "geologist"]
  state.miss_a()
  expect who_may(state, after => after.set_hole("A", stricter)).is_empty()
}

test "a hole stays withdrawn, and stays finished" {
  var state = sample(), withdrawn = Hole(0, plan)
  withdrawn.withdraw()
  state.set_hole("A", each(withdrawn, finished(Hole(0, plan))))
  expect who_may(state, after => after.set_hole("A", Hole(0, plan))).is_empty()
}

test "a job keeps its rig, its prices and its chance, even as it ends" {
  var state = sample(), hole = Hole(0, plan)
  state.set_hole("A", claimed(hole))
  job = claimed(hole).job else panic("it was just claimed")
  hole.start(
    each(
      Job { ..job, rig: "R2" },
      Job { ..job, price_per_meter: 1 },
      Job { ..job, move_cost: 1 },
      Job { ..job, gamble_chance: 50 },
      Job { ..job, is_chance_exact: true },
    )
  )

  if each(false, true) { hole.release() }
  expect who_may(state, after => after.set_hole("A", hole)).is_empty()
  expect who_may(state, after => after.set_hole("A", Hole(0, plan))).is_empty()
}
