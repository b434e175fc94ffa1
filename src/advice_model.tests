// A plain model of advice. It plays out the whole campaign for every way that the ground could be,
// and calls none of the code of the forecast or the advice. Keep it that way.
import ./advice { Action }
import ./units { Meters, Percent, Percentage }

pub type Stage = planned | released | drilling | finished | lost | hit | miss
pub data Need { hole: Int, is_hit: Bool }

// Each is 1,000 m deep, of which 200 m are drilled if it's released or has a rig.
pub data ModelHole {
  odds: Percent,
  cases: List<List<Need>>,
  stage: Stage,
  is_withdrawn: Bool = false,
  km: Km = 0,
  days_ago: Days = 1,   // When it was finished, if it was. Advice is asked for on day 10.
  speed: Speed = 20,    // Of the rig that's on it, if there is one.
  takes: Days? = none,  // From its finishing to its result's date, if one was set.
}

pub type Km = Int where 0 <= it <= 3  // East of the camp.
pub type Days = Int where 1 <= it <= 40
pub type Speed = Int where 1 <= it <= 200

pub table Room | meters: Int {
  for_any      | 1_000
  for_released | 800
  used_up      | 0
  exceeded     | -1
}

// The campaign's terms, and the rig that's asking.
pub data Setting {
  lab_days: Days = 20,
  room: Room = :for_any,  // What's left of the allowance.
  km: Km = 0,
  speed: Speed = 20,
  per_meter: u8 = 100,
  standby: u16 = 1_000,
  fee: u16 = 500,
  per_km: u8 = 100,
}

pub fn Setting.move(self, from: Km, to: Km) -> F64 {
  if from == to { 0 } else { F64(Int(@fee) + Int(@per_km) * (to - from).abs()) }
}

// The move to the nearest of these holes, or nothing if there are none.
pub fn Setting.nearest(self, from: Km, holes: [Km]) -> F64 {
  holes.min_by(to => (to - from).abs()).map(to => @move(from, to)) else 0
}

fn ModelHole.meters_left(self) -> Int {
  if @stage is :released { 800 } else { 1_000 }
}

fn ModelHole.is_confirmed(self, results: [Bool?]) -> Bool {
  @cases.is_empty() or @cases.any(case => case.all(need => results[need.hole] == need.is_hit))
}

fn ModelHole.is_canceled(self, results: [Bool?]) -> Bool {
  @is_withdrawn
    or (not @cases.is_empty()
      and @cases.all(case => case.any(need => results[need.hole] == (not need.is_hit))))
}

// Returns none unless the hole is at the laboratory, or is being drilled and hasn't been canceled.
pub fn ModelHole.days_to_result(self, today: [Bool?], lab_days: Days) -> F64? {
  takes = @takes else lab_days
  match @stage {
    :finished if @days_ago < takes => F64(takes - @days_ago)
    :finished => F64(max(@days_ago - takes, 1))
    :drilling if not @is_canceled(today) => F64(800 + lab_days * @speed) / F64(@speed)
    else => none
  }
}

pub fn results_today(holes: [ModelHole]) -> List<Bool?> {
  holes.map(hole => if hole.stage is :hit | :miss { some(hole.stage is :hit) } else { none })
}

// Whether a result has taken a rig off this hole within `days`, before it could finish.
fn is_stopped(
  holes: [ModelHole],
  hole: ModelHole,
  results: [Bool?],
  days: F64,
  setting: Setting,
) -> Bool {
  hole.stage is :drilling
    and hole.is_canceled(known_after(holes, results, min(days, 800 / F64(hole.speed)), setting))
}

// Every hole's result in the end, if `ground` has a bit for each one that would hit.
fn play_out(holes: [ModelHole], ground: Int, setting: Setting) -> List<Bool?> {
  var results = results_today(holes)
  for number, hole in holes {
    is_drilled = match hole.stage {
      :hit | :miss => continue
      :finished => true
      :lost => false
      :drilling => not is_stopped(holes, hole, results, F64.infinity(), setting)
      :planned | :released => not hole.is_withdrawn and hole.is_confirmed(results)
    }

    if is_drilled { results[number] = ((ground >> number) & 1) == 1 }
  }

  results
}

// The days on which results are due, soonest first.
fn due_days(holes: [ModelHole], setting: Setting) -> List<F64> {
  today = results_today(holes)
  holes.filter_map(hole => hole.days_to_result(today, setting.lab_days)).sorted_by(days => days)
}

// Whether a rig that has stood by for `days` still has a result to stand by for.
fn is_worth_waiting(
  holes: [ModelHole],
  hole: ModelHole,
  results: [Bool?],
  days: F64,
  setting: Setting,
) -> Bool {
  today = results_today(holes)
  known = known_after(holes, results, days, setting)
  hole.cases.any(case => {
    case.all(need => known[need.hole] != (not need.is_hit)) and case.any(need => {
      source = holes[need.hole]
      source.days_to_result(today, setting.lab_days) is some(due)
        and due > days
        and not is_stopped(holes, source, results, days, setting)
    })
  })
}

// What's known once the results that are due within `days` are in.
fn known_after(holes: [ModelHole], results: [Bool?], days: F64, setting: Setting) -> List<Bool?> {
  today = results_today(holes)
  List.filled_by(holes.size, at => {
    is_in = holes[at].days_to_result(today, setting.lab_days) is some(due) and due <= days
    if is_in { results[at] } else { today[at] }
  })
}

// Averages over the ways that the ground could be, for one undecided hole.
pub data Expected {
  confirmed: F64 = 0,
  confirmed_by_waiting: F64 = 0,
  days_waited: F64 = 0,
  meters_drilled: F64 = 0,
  meters_wasted: F64 = 0,
}

pub fn expected_of(holes: [ModelHole], hole: ModelHole, setting: Setting) -> Expected {
  due = due_days(holes, setting)
  var expected = Expected {}
  for ground in 0..(1 << holes.size) {
    var chance = 1.0
    for number, other in holes {
      chance *= F64(if ((ground >> number) & 1) == 1 { other.odds } else { 100 - other.odds }) / 100
    }

    // Only a result that's under way can end a wait, or stop a rig.
    results = play_out(holes, ground, setting)
    var waited = 0.0, drilled = F64(hole.meters_left())
    for days in due {
      if is_worth_waiting(holes, hole, results, waited, setting) { waited = days }
      known = known_after(holes, results, days, setting)
      if hole.is_confirmed(known) {
        expected.confirmed_by_waiting += chance
        break
      }

      if hole.is_canceled(known) {
        drilled = min(drilled, days * F64(setting.speed))
        break
      }
    }

    expected.days_waited += chance * waited
    expected.meters_drilled += chance * drilled
    if hole.is_confirmed(results) {
      expected.confirmed += chance
    } else {
      expected.meters_wasted += chance * drilled
    }
  }

  expected
}

// Whether each case of an undecided hole is false, or needs a result that will never come.
fn is_stranded(holes: [ModelHole], hole: ModelHole) -> Bool {
  today = results_today(holes)
  not hole.is_confirmed(today) and hole.cases.all(case => case.any(need => {
    source = holes[need.hole]
    match source.stage {
      :hit | :miss => today[need.hole] != need.is_hit
      :finished => false
      :lost => true
      :drilling => source.is_canceled(today)
      :planned | :released => source.is_canceled(today) or is_stranded(holes, source)
    }
  }))
}

// What an idle rig could do about a hole, with `spare` meters of the allowance left.
pub fn actions_for(
  holes: [ModelHole],
  hole: ModelHole,
  setting: Setting,
  spare: Meters,
) -> List<Action> {
  today = results_today(holes)
  if hole.stage is not (:planned | :released) or hole.is_canceled(today) { return [] }
  if hole.is_confirmed(today) {
    return if spare >= 0 { [:drill] } else { [] }
  }

  var actions = List<Action>()
  if is_stranded(holes, hole) { return actions }
  if is_worth_waiting(holes, hole, today, 0, setting) { actions.push(:wait) }
  if Meters(hole.meters_left()) <= spare { actions.push(:gamble) }
  actions
}

fn ModelHole.open_cases(self, today: [Bool?]) -> List<List<Need>> {
  if @is_confirmed(today) { return [] }
  @cases.filter(case => case.all(need => today[need.hole] != (not need.is_hit)))
}

// The missing results that a hole's open cases name, apart from those that will never come.
pub fn awaited_by(holes: [ModelHole], hole: ModelHole) -> List<Int> {
  today = results_today(holes)
  hole.open_cases(today).flat_map(case => case.map(need => need.hole)).filter(number => {
    source = holes[number]
    match source.stage {
      :hit | :miss | :lost => false
      :finished => true
      :drilling => not source.is_canceled(today)
      :planned | :released => not source.is_canceled(today) and not is_stranded(holes, source)
    }
  })
}

// Those results, those that they need confirming by or could be stopped by, and so on back.
pub fn rested_on(holes: [ModelHole], results: [Int], setting: Setting) -> List<Int> {
  today = results_today(holes)
  results.flat_map(number => {
    source = holes[number]
    var behind = awaited_by(holes, source)
    if source.stage is :finished { behind = [] }
    if source.stage is :drilling {
      behind.retain(other => {
        holes[other].days_to_result(today, setting.lab_days) is some(due)
          and due <= 800 / F64(source.speed)
      })

      if source.open_cases(today).any(case => not case.any(need => behind.has(need.hole))) {
        behind = []
      }
    }

    rested_on(holes, behind, setting) + [number]
  })
}

// A wait's figures where the rig has a certain hole to go on to.
pub data PlainWait { number: Int, cents: Int, chance: Percentage, rests_on: List<Int> }

// The standby of the first of these waits, where the rig has no certain hole.
pub fn cents_with_next(waits: [PlainWait]) -> Int {
  first = waits[0]
  for at in 1..waits.size {
    shares_a_result = waits[at].rests_on.any(it => first.rests_on.has(it))
    if waits[at].chance == 0 or (shares_a_result and waits[at].chance <= first.chance) { continue }
    exact = (10_000 - first.chance.units) * (cents_with_next(waits[at..]) - first.cents)
    (cents, rest) = (exact / 10_000, exact % 10_000)
    return first.cents + cents + Int(rest > 5_000 or (rest == 5_000 and cents % 2 == 1))
  }

  first.cents
}

// Whether a rush of this result is worth weighing.
pub fn could_help(holes: [ModelHole], number: Int, setting: Setting) -> Bool {
  today = results_today(holes)
  undecided = holes.filter(hole => not hole.is_canceled(today) and not hole.is_confirmed(today))
  brings_work = undecided.any(hole => {
    coming = awaited_by(holes, hole)
    hole.stage is :planned | :released | :drilling and hole.open_cases(today).any(case => {
      case.any(need => need.hole == number)
        and case.all(need => today[need.hole] is not none or coming.has(need.hole))
    })
  })

  committing = undecided.filter(hole => hole.stage is not :planned)
  is_exceeded = setting.room is :exceeded and not committing.is_empty()
  brings_work and (not is_exceeded or committing.any(hole => awaited_by(holes, hole).has(number)))
}
