// Draws random campaigns, and compares advice, chances and suggested rushes with the plain model.
import ./advice { Costs, advise, recommend }
import ./advice_model {
  Days, Km, ModelHole, Need, PlainWait, Room, Setting, Speed, Stage, actions_for, awaited_by,
  cents_with_next, could_help, expected_of, rested_on, results_today,
}
import ./board { Board, status_of }
import ./campaign { RushTerms }
import ./condition { Case }
import ./forecast { Survey }
import ./hole { Plan }
import ./rig { Rig }
import ./samples { drill, empty_board, on_day, plan }
import ./suggestions { Suggestion, suggest }
import ./units { Grade, Meters, Money, Name, Percent, Position, Price }

fn to_case(needs: [Need]) -> Case {
  var hits = List<Name>(), misses = List<Name>()
  for need in needs {
    if need.is_hit { hits.push("{need.hole}") } else { misses.push("{need.hole}") }
  }

  Case { hits, misses }
}

// What the crew of R2 mustn't learn. A grade is `margin` above its cutoff, or that far below it.
data Secrets {
  cutoff: u8 = 0,
  margin: u8 = 0,
  price_per_meter: Price = 100,
  standby_per_day: Price = 1_000,
  move_fee: Price = 500,
  move_per_km: Price = 100,
}

fn Secrets.cutoff_of(self, number: Int) -> Grade { Grade(256 + number * Int(@cutoff)) }

fn Secrets.grade_of(self, number: Int, is_hit: Bool) -> Grade {
  if is_hit { @cutoff_of(number) + Grade(@margin) } else { @cutoff_of(number) - Grade(@margin) - 1 }
}

// The holes are named by their numbers. Results come last, so that canceled holes have rigs too.
fn to_board(holes: [ModelHole], setting: Setting, secrets: Secrets = Secrets {}) -> Board {
  var board = empty_board()
  board.terms.allowance_meters = 100_000
  board.terms.lab_days = setting.lab_days
  Secrets { price_per_meter, standby_per_day, move_fee, move_per_km, .. } = secrets
  board.rigs["R1"] = Rig {
    ..board.rigs["R1"],
    price_per_meter,
    standby_per_day,
    move_fee,
    move_per_km,
  }

  board.rigs["R2"] = Rig {
    position: Position { east: Meters(1_000 * setting.km), north: 0 },
    meters_per_day: Meters(setting.speed),
    price_per_meter: Money(setting.per_meter),
    standby_per_day: Money(setting.standby),
    move_fee: Money(setting.fee),
    move_per_km: Money(setting.per_km),
  }

  for number, hole in holes {
    name = "{number}"
    planned = plan(1_000, Meters(1_000 * hole.km), hole.cases.map(to_case), hole.odds)
    board.add_hole(name, Plan { ..planned, cutoff: secrets.cutoff_of(number) })
    if hole.stage is :finished | :lost | :hit | :miss {
      drill(edit board, name, 10 - hole.days_ago)
      if hole.takes is some(days) {
        board.set_due(name, on_day(10 - hole.days_ago + days), on_day(10))
      }
    }

    if hole.stage is :released | :drilling {
      board.add_rig(name, Rig { ..board.rigs["R1"], meters_per_day: Meters(hole.speed) })
      board.grant_claim(name, name, on_day(0))
      board.report(
        name,
        name,
        200,
        if hole.stage is :released { :released } else { none },
        on_day(0),
      )
    }
  }

  for number, hole in holes {
    if hole.is_withdrawn { board.withdraw("{number}") }
    if hole.stage is :lost { board.lose_result("{number}") }
    if hole.stage is :hit | :miss {
      board.record_result(
        "{number}",
        secrets.grade_of(number, hole.stage is :hit),
        false,
        on_day(10),
      )
    }
  }

  allowance = board.meters_at_risk() + Meters(setting.room.meters)
  board.terms.allowance_meters = if allowance < 0 { 0 } else { allowance }
  board
}

const rounding = 0.00501

// A case asks something of at most two earlier holes, each picked by counting back.
data Link { back: u8, is_hit: Bool }

data Sketch {
  odds: Percent,
  cases: [(Link, Link?)?; 3],
  stage: Stage?,
  is_withdrawn: (Bool, Bool),
  km: Km,
  days_ago: Days,
  speed: Speed,
  takes: Days?,
}

fn Link.need(self, number: Int) -> Need {
  Need { hole: number - 1 - Int(@back) % number, is_hit: @is_hit }
}

// Most holes are only planned, and few are withdrawn, so that there are long lines of them.
fn Sketch.to_hole(self, number: Int) -> ModelHole {
  var cases = List<List<Need>>()
  for links in @cases {
    some((first, second)) = links else continue
    if number == 0 { continue }
    var needs: List<Need> = [first.need(number)]
    if second is some(link) and link.need(number).hole != needs[0].hole {
      needs.push(link.need(number))
    }

    cases.push(needs)
  }

  stage = @stage else :planned
  is_unfinished = stage is :planned | :released | :drilling
  ModelHole {
    odds: @odds,
    cases,
    stage,
    is_withdrawn: is_unfinished and @is_withdrawn == (true, true),
    km: @km,
    days_ago: @days_ago,
    speed: @speed,
    takes: @takes,
  }
}

fn is_near<D: Decimal>(found: D, exact: F64) -> Bool { (F64(found) - exact).abs() <= rounding }

// In order of their standby, with ties in order of planning.
fn plain_waits(holes: [ModelHole], setting: Setting) -> List<PlainWait> {
  var board = to_board(holes, Setting { ..setting, room: :for_any })
  board.add_hole("certain", plan(100, 0))
  waits = advise(board, "R2", on_day(10)).filter(choice => choice.action is :wait).map(choice => {
    number = board.holes[choice.hole].number
    rests_on = rested_on(holes, awaited_by(holes, holes[number]), setting)
    PlainWait { number, cents: choice.costs.standby.units, chance: choice.chance_percent, rests_on }
  })

  waits.sorted_by(wait => (wait.cents, wait.number))
}

fn expect_right_advice(holes: [ModelHole], setting: Setting) {
  board = to_board(holes, setting)
  plain = plain_waits(holes, setting)
  choices = advise(board, "R2", on_day(10))
  expect choices.map(choice => (choice.expected_cost, Int(choice.action))).is_sorted()

  var certain = List<Km>()
  for number, hole in holes {
    actions = actions_for(holes, hole, setting, board.spare_meters())
    offered = choices.filter(choice => choice.hole == "{number}").map(choice => choice.action)
    expect offered.sorted_by(action => Int(action)) == actions
    if actions == [:drill] { certain.push(hole.km) }
  }

  // There's some way that the ground could be in which the recommended hole is wanted.
  if recommend(choices) is some(best) {
    expect expected_of(holes, holes[board.holes[best.hole].number], setting).confirmed > 0
  }

  for choice in choices {
    Costs { moving, standby, wasted_drilling } = choice.costs
    expect choice.expected_cost == moving + standby + wasted_drilling

    hole = holes[board.holes[choice.hole].number]
    expected = expected_of(holes, hole, setting)
    expect is_near(choice.chance_percent, 100 * expected.confirmed) and choice.is_chance_exact

    there = setting.move(setting.km, hole.km)
    match choice.action {
      :drill => expect is_near(moving, there) and standby == 0 and wasted_drilling == 0
      :wait => {
        goes = expected.confirmed_by_waiting
        expect is_near(moving, goes * there + (1 - goes) * setting.nearest(setting.km, certain))
        at = plain.find_where(wait => "{wait.number}" == choice.hole) else panic("it has a wait")
        expect is_near(Money.units(plain[at].cents), expected.days_waited * F64(setting.standby))
        expect standby.units
          == if certain.is_empty() { cents_with_next(plain[at..]) } else { plain[at].cents }
        expect wasted_drilling == 0
      }
      :gamble => {
        expect is_near(moving, there + (1 - expected.confirmed) * setting.nearest(hole.km, certain))
        expect is_near(wasted_drilling, expected.meters_wasted * F64(setting.per_meter))

        // The waits are in order, and this loop checks each one's standby too.
        waits = choices.filter(other => other.action is :wait and other.chance_percent > 0)
        cheapest_wait = waits.first()?.costs.standby else 0
        filled = expected.meters_drilled / F64(setting.speed) * F64(setting.standby)
        unfilled = if certain.is_empty() { max(F64(cheapest_wait) - filled, 0) } else { 0 }
        expect is_near(standby, unfilled)

        var claimed = copy board
        claimed.grant_claim("R2", choice.hole, on_day(10))
        expect claimed.holes[choice.hole].job?.gamble_chance == choice.chance_percent
      }
    }
  }
}

test "advice and claims agree with playing out the whole campaign" (
  sketches: [Sketch; 7],
  setting: Setting,
) {
  expect_right_advice(List.filled_by(7, number => sketches[number].to_hole(number)), setting)
}

// Three results are at the laboratory, and each other hole has a condition. So there's no certain
// hole, and there are waits that rest on different results.
fn holes_awaiting(sketches: [(Sketch, Link)]) -> List<ModelHole> {
  List.filled_by(sketches.size, number => {
    (sketch, link) = sketches[number]
    if number < 3 {
      return Sketch { ..sketch, cases: [none; 3], stage: :finished }.to_hole(number)
    }

    stage: Stage = if sketch.stage == :drilling { :drilling } else { :planned }
    Sketch { ..sketch, cases: [some((link, none)), sketch.cases[0], none], stage }.to_hole(number)
  })
}

test "waits that can fail agree with the model" (sketches: [(Sketch, Link); 8], setting: Setting) {
  expect_right_advice(holes_awaiting(sketches), setting)
}

type RushDays = Int where 1 <= it <= 10

// This tries every result that's at the laboratory, by giving it the date that a rush would.
// Each hole is 1,000 m deep, so a fee is 1,000 times the price.
fn expect_right_suggestions(holes: [ModelHole], setting: Setting, days: RushDays, cents: u8) {
  var board = to_board(holes, setting), expected = List<Suggestion>()
  fee = Money.units(1_000 * Int(cents))
  board.terms.rush = RushTerms { days, price_per_meter: Money.units(cents), budget: fee }
  for number, hole in holes {
    best = recommend(advise(board, "R2", on_day(10))) else break
    due = hole.days_to_result(results_today(holes), setting.lab_days) else continue
    if hole.stage is not :finished or due <= F64(days) { continue }
    if not could_help(holes, number, setting) { continue }

    var after = copy board
    after.set_due("{number}", on_day(10 + days), on_day(10))
    then = recommend(advise(after, "R2", on_day(10))) else continue
    saving = best.expected_cost - then.expected_cost - fee
    place = expected.count(earlier => earlier.saving >= saving)
    if saving > 0 {
      expected.insert(place, Suggestion { hole: "{number}", fee, then, saving })
    }
  }

  expect suggest(board, "R2", on_day(10)) == expected
}

test "the suggestions are just the orders that would pay" (
  sketches: [(Sketch, Link); 8],
  setting: Setting,
  days: RushDays,
  cents: u8,
) {
  expect_right_suggestions(holes_awaiting(sketches), setting, days, cents)
}

// One result is lost, and one gamble is finished. Rushes are free, so that any fall in the estimate
// would pass for a saving.
test "no rush is suggested whose result couldn't help" (
  sketches: [(Sketch, Link); 8],
  setting: Setting,
  days: RushDays,
) {
  var holes = holes_awaiting(sketches)
  holes[2].stage = :lost
  holes[3] = ModelHole { ..holes[3], stage: :finished, is_withdrawn: false }
  for room in [Room.used_up, :exceeded] {
    expect_right_suggestions(holes, Setting { ..setting, room }, days, cents: 0)
  }
}

test "advice doesn't depend on grades, cutoffs or other rigs' prices" (
  sketches: [Sketch; 7],
  setting: Setting,
  secrets: Secrets,
) {
  holes = List.filled_by(7, number => sketches[number].to_hole(number))
  expect advise(to_board(holes, setting, secrets), "R2", on_day(10))
    == advise(to_board(holes, setting), "R2", on_day(10))
}

// Each hole is drilled if the one before it has its likelier result, or perhaps in one other case.
// So hole n rests on n missing results.
test "a chance is exact up to 10 missing results, and never overstated" (
  steps: [(Percent, Link?); 13],
) {
  holes = List.filled_by(13, number => {
    (odds, other) = steps[number]
    var cases = List<List<Need>>()
    if number > 0 {
      cases.push([Need { hole: number - 1, is_hit: steps[number - 1].0 >= 50 }])
      if other is some(link) { cases.push([link.need(number)]) }
    }

    ModelHole { odds, cases, stage: :planned }
  })

  board = to_board(holes, Setting {})
  choices = advise(board, "R2", on_day(10))
  expect choices.size == 13
  for choice in choices {
    number = board.holes[choice.hole].number
    percent = 100 * expected_of(holes[..number], holes[number], Setting {}).confirmed
    expect F64(choice.chance_percent) <= percent + rounding
    expect number > 10 or F64(choice.chance_percent) >= percent - rounding
    expect choice.is_chance_exact == (number <= 10)
  }
}

// Most of these holes have rigs, slow enough to be stopped by each other's results. A lower limit
// leaves out some of those results, in every place that they could have.
test "no chance is overstated when there's no room for a result that could stop a rig" (
  sketches: [Sketch; 7],
  lab_days: Days,
) {
  holes = List.filled_by(7, number => {
    sketch = sketches[number]
    stage: Stage = if number == 0 { :finished } else { sketch.stage else :drilling }
    speed = max(sketch.speed >> number, 1)
    Sketch { ..sketch, stage, speed }.to_hole(number)
  })

  setting = Setting { lab_days }
  board = to_board(holes, setting)
  for _, hole in board.holes {
    if status_of(hole, board.assays) is not :undecided { continue }
    percent = 100 * expected_of(holes[..hole.number], holes[hole.number], setting).confirmed
    awaited = Set.of(awaited_by(holes, holes[hole.number]))
    rests_on = Set.of(rested_on(holes, awaited.keys(), setting))
    for limit in 0..=hole.number {
      outlook = Survey(board.trace_stranding(), on_day(10)).forecast(hole, limit)
      found = outlook.chance_percent()
      expect F64(found) <= percent + rounding
      expect limit < hole.number or is_near(found, percent)

      // A chance that's called exact is exact. There's always room for what the hole itself awaits.
      expect not outlook.is_exact or is_near(found, percent)
      expect outlook.is_exact == (rests_on.size <= max(limit, awaited.size))
    }
  }
}
