// These tests run the real server on a simulated network, disk and clock.
import tasks
import time
import server/access_test { Customer }
import server/request_search
import server/scenarios { Reply, day, kill, move_clock, start }
import server/two_worlds
import ./scenes/team {
  Team, fields, hit, if_hits, items, join, miss, new_rig, new_team, rush_terms, team_at_the_lab,
  team_awaiting_results, team_stepping_out, team_that_finished,
}

pub fn with_server(scene: fn()) { scenarios.run(main, scene) }

test "advice goes by each result's own date" with scenarios {
  with_server(() => {
    team = team_at_the_lab()
    expect team.choices() == ["gamble C 75.00 20100.00", "wait C 75.00 42450.00"]
    expect team.make_due("A", 3).text_at("name") == "A"
    expect team.choices() == ["gamble C 75.00 8100.00", "wait C 75.00 24450.00"]
    expect team.make_due("B", 40).status() == 200
    expect team.choices() == ["gamble C 75.00 21100.00", "wait C 75.00 43450.00"]

    for days in [-1, 366] {
      refused = team.make_due("B", days)
      expect refused.status() == 400 and refused.text_at("error") == "bad_date"
      expect team.make_due("C", days).text_at("error") == "not_finished"
    }

    expect team.make_due("Z", 3).text_at("error") == "no_such_hole"
    expect not team.geologist.get("{team.at}/holes/C").contains("due_at")
    expect not team.crew.get("{team.at}/holes").contains("due_at")
  })
}

test "lateness goes by a result's date, and lab_days only moves one that wasn't set"
    with scenarios {
  with_server(() => {
    team = team_at_the_lab()
    expect team.make_due("A", 10).status() == 200
    move_clock(day * 12)
    expect team.choices().has("wait C 75.00 11450.00")
    expect team.rush("A").text_at("error") == "no_sooner"
    move_clock(day * 6)
    expect team.rush("A").status() == 200

    (a, b) = (team.due_at("A"), team.due_at("B"))
    expect team.manager.patch(team.at, `{"lab_days":30}`).status() == 200
    expect team.due_at("A") == a and team.due_at("B") == b + day * 9
    expect team.status("C") == "undecided"
  })
}

test "a rush brings a result forward for a fee, which may just fit the budget" with scenarios {
  with_server(() => {
    team = team_at_the_lab()
    expect team.suggestions() == [
      "A 4000.00 8000.00, then gamble C 75.00 8100.00",
      "B 8000.00 4000.00, then gamble C 75.00 8100.00",
    ]

    then = team.manager.get("{team.at}/rigs/R1/rushes").json_at("rushes.0.then")
    expect team.rush("A").json_at("geology.rush_fee") == "4000.00"
    expect team.advice().json_at("recommended") == then
    expect team.suggestions().is_empty()
    expect team.rush("B").json_at("geology.rush_fee") == "8000.00"
    expect team.choices() == ["gamble C 75.00 3100.00", "wait C 75.00 10450.00"]
    expect team.change_rush(`{"price_per_meter":60}`).status() == 200

    kill()
    start([])
    ledger = team.manager.get("{team.at}/gambles")
    expect ledger.int_at("rushes.size") == 2
    expect ledger.text_at("rushes.0.hole") == "A" and ledger.json_at("rushes.0.fee") == "4000.00"
    expect ledger.text_at("rushes.1.hole") == "B" and ledger.json_at("rushes.1.fee") == "8000.00"
    expect time.parse(ledger.text_at("rushes.0.ordered_at")) == team.due_at("A") - day * 5
    expect ledger.json_at("rush_fees") == "12000.00"
    expect ledger.json_at("totals") == `{"open":0.00,"won":0.00,"lost":0.00}`

    expect team.make_due("A", 9).json_at("geology.rush_fee") == "4000.00"
    expect not team.crew.get("{team.at}/holes").contains("rush")
  })
}

test "a wait for a long shot costs nearly as much as the next one" with scenarios {
  with_server(() => {
    team = team_that_finished([])
    team.finish("A", odds: 10)
    team.finish("B", 200, odds: 90)
    team.allow("0")
    team.plan("X", drill_if: if_hits("A"))
    team.plan("Y", drill_if: if_hits("B"))
    expect team.make_due("A", 20).status() == 200
    expect team.choices() == ["wait X 10.00 41800.00", "wait Y 90.00 42000.00"]
    expect team.suggestions() == ["B 8000.00 20800.00, then wait Y 90.00 13000.00"]
    expect team.rush("A").status() == 200
    expect team.choices() == ["wait X 10.00 38800.00", "wait Y 90.00 42000.00"]
  })
}

test "no rush is suggested that leaves the rig standing for the same result" with scenarios {
  with_server(() => {
    team = team_that_finished([])
    team.finish("A", odds: 10)
    team.finish("B", 400, odds: 90)
    team.plan("X", drill_if: `[{"hits":["A","B"]}]`)
    team.plan("Y", drill_if: if_hits("B"))
    for allowance in ["1000", "0"] {
      team.allow(allowance)
      expect team.suggestions() == []
    }

    expect team.rush("A").status() == 200
    expect team.choices() == ["wait X 9.00 39408.00", "wait Y 90.00 42000.00"]
  })
}

test "no rush is suggested for a result that can confirm nothing" with scenarios {
  with_server(() => {
    team = team_that_finished(["A", "L", "B"])
    team.allow("0")
    team.plan("W", drill_if: `[{"hits":["A","L"]},{"hits":["B"]}]`)
    expect team.lose_result("L").status() == 200
    expect team.make_due("A", 60).status() == 200
    expect team.suggestions() == ["B 4000.00 12000.00, then wait W 50.00 65000.00"]
  })
}

test "over the allowance, no rush is suggested that couldn't free any of it" with scenarios {
  with_server(() => {
    team = team_that_finished(["A"])
    team.allow("100")
    team.finish("B", drill_if: if_hits("A"))
    team.allow("50")
    expect team.make_due("A", 60).status() == 200
    team.plan("D", drill_if: if_hits("B"))
    expect team.suggestions() == []

    team.plan("E", drill_if: if_hits("A"))
    expect team.suggestions() == ["A 4000.00 51000.00, then wait E 50.00 26000.00"]
  })
}

test "waits that fail pass on to the next, until there's a certain hole" with scenarios {
  with_server(() => {
    team = team_at_the_lab()
    expect team.withdraw("C").status() == 200
    team.finish("P")
    for (hole, source) in [("X", "A"), ("Y", "B"), ("Y2", "B"), ("Z", "P")] {
      team.plan(hole, drill_if: if_hits(source))
    }

    for (hole, days) in [("A", 10), ("B", 20), ("P", 40)] {
      expect team.make_due(hole, days).status() == 200
    }

    expect team.choices() == [
      "gamble X 50.00 35000.00",
      "gamble Y 50.00 35000.00",
      "gamble Y2 50.00 35000.00",
      "gamble Z 50.00 35000.00",
      "wait X 50.00 40000.00",
      "wait Y 50.00 60000.00",
      "wait Y2 50.00 60000.00",
      "wait Z 50.00 80000.00",
    ]

    team.plan("certain")
    expect team.choices().filter(choice => choice.starts_with("wait")) == [
      "wait X 50.00 20000.00",
      "wait Y 50.00 40000.00",
      "wait Y2 50.00 40000.00",
      "wait Z 50.00 80000.00",
    ]

    expect team.suggestions().is_empty()
  })
}

test "a date or a rush decides whether a rig could be stopped, and changes no gamble"
    with scenarios {
  with_server(() => {
    team = team_at_the_lab()
    expect team.withdraw("C").status() == 200
    team.plan("D", 600, drill_if: if_hits("A"), odds: 90)
    team.plan("E", 300, drill_if: if_hits("D"))
    expect team.claim_hole("R2", "D").status() == 201
    expect_choices_for_e(team, ["gamble E 45.00 58500.00", "wait E 45.00 72000.00"])
    expect team.make_due("A", 31).status() == 200
    expect_choices_for_e(team, ["gamble E 90.00 75000.00", "wait E 90.00 102000.00"])
    expect team.rush("A").status() == 200
    expect_choices_for_e(team, ["gamble E 45.00 42500.00", "wait E 45.00 56000.00"])
  })
}

// R2's gamble on D stays as it was.
fn expect_choices_for_e(team: Team, choices: [Text]) {
  expect team.choices() == choices
  expect team.manager.get("{team.at}/gambles").json_at("gambles.0.chance_percent") == "50.00"
  expect team.at_risk() == "600.00"
  expect team.geologist.get("{team.at}/rigs/R2/rushes").text_at("error") == "rig_busy"
}

test "crews have no part in rushes, and orders outlast the terms" with scenarios {
  with_server(() => {
    team = team_at_the_lab()
    crew = Team { ..team, geologist: team.crew }
    expect crew.make_due("A", 3).status() == 403 and crew.rush("A").status() == 403
    expect team.crew.get("{team.at}/rigs/R1/rushes").status() == 403
    expect team.geologist.get("{team.at}/rigs/R9/rushes").text_at("error") == "no_such_rig"

    due_at = team.rush("A").text_at("geology.due_at")
    expect team.change_rush(`{"budget":0,"price_per_meter":0}`).status() == 200
    expect team.rush("B").text_at("error") == "over_budget"
    expect team.change_rush("null").status() == 200
    expect team.rush("A").text_at("error") == "already_rushed"
    expect team.rush("B").text_at("error") == "no_rush" and team.suggestions().is_empty()
    hole = team.geologist.get("{team.at}/holes/A")
    expect hole.text_at("geology.due_at") == due_at
      and hole.json_at("geology.rush_fee") == "4000.00"
  })
}

test "a rush is refused for the first reason that applies" with scenarios {
  with_server(() => {
    team = team_at_the_lab()
    expect team.change_rush(`{"budget":11999.99}`).status() == 200
    expect team.rush("A").status() == 200
    expect team.rush("A").text_at("error") == "already_rushed"
    expect team.rush("B").text_at("error") == "over_budget"
    expect team.make_due("B", 5).status() == 200
    expect team.rush("B").text_at("error") == "no_sooner"
    expect team.rush("C").text_at("error") == "not_finished"

    expect not team.lose_result("A").contains("due_at")
    for refused in [team.rush("A"), team.make_due("A", 3), team.make_due("A", 366)] {
      expect refused.status() == 409 and refused.text_at("error") == "result_lost"
    }

    recorded = team.record("A", hit)
    expect not recorded.contains("due_at")
      and recorded.json_at("hole.geology.rush_fee") == "4000.00"
    for refused in [team.rush("A"), team.make_due("A", 3), team.make_due("A", 366)] {
      expect refused.status() == 409 and refused.text_at("error") == "has_result"
    }

    expect team.manager.get("{team.at}/gambles").json_at("rush_fees") == "4000.00"
  })
}

test "when two orders race for one result, or for the last of the budget, one wins" with scenarios {
  with_server(() => {
    team = team_at_the_lab()
    expect team.change_rush(`{"budget":8000}`).status() == 200
    holes = ["A", each("A", "B")]
    statuses = simulate(only: [], () => tasks.map_index(2, i => team.rush(holes[i]).status()))
    expect statuses.sorted() == [200, 409]
    expect team.geologist.get("{team.at}/holes").body.count("rush_fee") == 1
  })
}

test "an idle rig is advised, and a canceled hole is no longer offered" with scenarios {
  with_server(() => {
    team = team_awaiting_results()
    path = "{team.at}/rigs/R2/advice"
    advice = team.other_crew.get(path)
    expect advice.text_at("recommended.action") == "gamble"
    expect advice.json_at("recommended.chance_percent") == "75.00"
    expect team.crew.get(path).status() == 403

    expect team.claim_hole("R2", "C").status() == 201
    expect team.other_crew.get(path).text_at("error") == "rig_busy"
    expect team.report("R2", "C", 10, "released").status() == 200

    for hole in ["A", "B"] { expect team.record(hole, miss).status() == 200 }
    expect team.other_crew.get(path).body
      == `{"recommended":null,"choices":[],"spare_meters":300.00}`
  })
}

test "a hole two steps out has the same chance in advice and in the manager's report"
    with scenarios {
  with_server(() => {
    team = team_stepping_out(meters_of_b: 300)
    team.allow("300")
    advice = team.advice()
    expect advice.text_at("choices.1.hole") == "C"
    expect advice.json_at("choices.1.chance_percent") == "9.00"
    expect team.claim_hole("R1", "C").status() == 201
    expect team.manager.get("{team.at}/gambles").json_at("gambles.0.chance_percent") == "9.00"
  })
}

// R1's choice for a hole that it can't wait for, as its chance and whether that's exact.
fn Team.chance_of(self, hole: Str) -> Text {
  choice = items(@advice(), "choices").first_where(it => it.text_at("hole") == hole)
    else panic("it isn't offered")
  fields(choice, ["chance_percent", "is_chance_exact"])
}

test "a chance that's only a floor says so, in advice and for good in the report" with scenarios {
  with_server(() => {
    team = team_that_finished([])
    for n in 1..=12 {
      drill_if: Text = if n == 1 { "[]" } else { if_hits("H{n - 1}") }
      team.plan("H{n}", drill_if: drill_if, odds: 90)
    }

    expect ["H1", "H11", "H12"].map(hole => team.chance_of(hole))
      == ["100.00 true", "34.87 true", "0.00 false"]
    expect team.claim_hole("R2", "H12").status() == 201
    expect team.report("R2", "H12", 0, "released").status() == 200
    team.drill("R1", "H1")
    expect team.record("H1", hit).status() == 200
    expect team.chance_of("H12") == "34.87 true"
    expect team.claim_hole("R1", "H12").status() == 201

    kill()
    start([])
    expect team.gambles(["rig", "chance_percent", "is_chance_exact"])
      == ["R2 0.00 false", "R1 34.87 true"]
  })
}

test "the manager's report allows for a result that would stop another rig" with scenarios {
  with_server(() => {
    team = team_stepping_out()
    expect team.claim_hole("R2", "B").status() == 201
    expect team.claim_hole("R1", "C").status() == 201
    gambles = team.manager.get("{team.at}/gambles")
    expect gambles.text_at("gambles.1.hole") == "C"
    expect gambles.json_at("gambles.1.chance_percent") == "9.00"
  })
}

test "once a line of step-outs has missed, no rig is sent further along it" with scenarios {
  with_server(() => {
    team = team_stepping_out(meters_of_b: 300)
    team.allow("300")
    team.plan("D", 300, 300, if_hits("C"))
    expect team.record("A", miss).status() == 200

    // B is canceled, and C and D are stranded.
    expect team.choices().is_empty() and team.advice().json_at("recommended") == "null"

    // F is listed, but Z has no chance of a hit. So it's no use standing by for E's result.
    team.finish("E")
    team.finish("Z", odds: 0)
    team.plan("F", drill_if: `[{"hits":["Z","E"]}]`)
    expect team.advice().json_at("choices.0.chance_percent") == "0.00"
    expect team.advice().json_at("recommended") == "null"

    // G is dearer than F, but has a chance.
    team.plan("G", 400, 1_000, if_hits("E"))
    expect team.advice().text_at("choices.0.hole") == "F"
    expect team.advice().text_at("recommended.hole") == "G"
  })
}

test "a crew is shown a hole's odds, where another's chance rests on that one alone"
    with scenarios {
  with_server(() => {
    team = team_awaiting_results()
    expect team.record("B", miss).status() == 200
    expect team.replan("A", `{"odds_percent":37}`).status() == 200
    expect team.advice().json_at("choices.0.chance_percent") == "37.00"
  })
}

// Gives A and B their cutoff, A a grade that hits it, R2 its prices, and B a rush at that price.
fn Team.set_secrets(self, cutoff: Str, grade: Str, price: Str) -> Reply {
  for hole in ["A", "B"] {
    expect @replan(hole, `{"cutoff":N}`.replace("N", cutoff)).status() == 200
  }

  expect @record("A", `{"grade":N}`.replace("N", grade)).status() == 200
  rush = `{"days":5,"price_per_meter":N,"budget":N00}`
  expect @change_rush(rush.replace("N", price)).status() == 200
  expect @rush("B").status() == 200
  prices = `{"price_per_meter":N,"standby_per_day":N,"move_fee":N,"move_per_km":N}`
  @manager.patch("{@at}/rigs/R2", prices.replace("N", price))
}

test "nothing that a crew is sent depends on a grade, a cutoff, a fee or another rig's prices"
    with scenarios {
  set_time_limit(5m)

  two_worlds.run(with_server, worlds => {
    team = team_awaiting_results()
    _ = worlds.secretly_either(
      owner: team.manager,
      outsiders: [team.crew],
      () => team.set_secrets("0.5", "0.5", "3"),
      () => team.set_secrets("7.25", "900", "90000"),
    )

    // R2 gambles on D. That leaves R1 to drill C, or to wait for E or gamble on it.
    team.plan("D", 100, 3_000, `[{"hits":["A","B"]}]`)
    team.plan("E", 100, 4_000, `[{"hits":["A","D"]}]`)
    expect team.claim_hole("R2", "D").status() == 201
    expect team.report("R2", "D", 30).status() == 200
    expect team.advice().int_at("choices.size") == 3

    expect team.claim_hole("R1", "E").status() == 201
    expect team.crew.get("{team.at}/rigs/R1").text_at("hole.name") == "E"
    expect team.report("R1", "E", 10, "released").status() == 200

    // The rigs share a hole, so R1's own replies have a job of R2's.
    expect team.report("R2", "D", 40, "released").status() == 200
    expect team.claim_hole("R1", "D").int_at("jobs.size") == 2
    expect team.report("R1", "D", 50, "released").status() == 200
    expect team.claim_hole("R2", "D").status() == 201
    expect team.crew.post("{team.at}/holes/B/result/rush", "").status() == 403
    worlds.also_get(["{team.at}/holes?status=certain", "{team.at}/holes?status=undecided"])
  })
}

fn set_up_customer(name: Str) -> Customer {
  team = new_team(name)
  Team { at, manager, geologist, crew, other_crew } = team

  // A leak is recognized by the customer's name.
  team.plan("{name}-hole", 50)
  far_rig = new_rig.replace("NAME", "{name}-rig").replace(`"east":0`, `"east":1000000`)
  expect manager.post("{at}/rigs", far_rig).status() == 201
  expect manager.get("{at}/holes/{name}-hole").status() == 200
  expect manager.get("{at}/rigs/{name}-rig/advice").status() == 200

  team.plan("{name}-held", 50)
  team.plan("{name}-later", 50)
  drill_if = `{"drill_if":[{"hits":["NAME-hole"],"misses":["NAME-held"]}]}`.replace("NAME", name)
  expect team.replan("{name}-later", drill_if).status() == 200

  team.plan_three_holes()
  new_plan = `{"meters":150,"position":{"east":5,"north":5},"cutoff":2,"odds_percent":30,`
    + `"drill_if":[{"hits":["A","B"]},{"hits":["B"],"misses":["A"]}]}`
  expect team.replan("C", new_plan).status() == 200
  team.plan("D", 50)
  expect team.replan("D", `{"drill_if":[{"hits":["A"],"misses":["B"]}]}`).status() == 200
  team.drill("R1", "A")
  expect team.record("A", miss).status() == 200
  team.drill("R1", "B")
  expect team.claim_hole("R1", "C").status() == 201
  expect team.report("R1", "C", 50, "released").status() == 200
  expect team.claim_hole("R2", "C").status() == 201
  expect team.lose_result("B").status() == 200
  for hole in ["E", "F"] { team.finish(hole) }
  expect team.make_due("E", 30).status() == 200
  team.plan("{name}-far", 1_000, 1_000_000, if_hits("F"))

  // Both customers have an R1, so a view of it shows a leak by the name of the hole that it's on.
  expect team.claim_hole("R1", "{name}-held").status() == 201
  expect team.report("R1", "{name}-held", 10).status() == 200
  expect manager.get("{at}/rigs/R1").contains("{name}-held")
  spare = join(manager, at, "{name}-spare", `{"role":"manager"}`)
  expect team.change_rush(rush_terms).status() == 200
  expect manager.get("{at}/rigs/{name}-rig/rushes").contains("{name}-far")
  expect team.rush("E").status() == 200

  // A claim or a report only works once, so other tests try those as the wrong people.
  route = "/campaigns/:campaign"
  rig_work = "{route}/rigs/:rig/claims {route}/rigs/:rig/reports"
  Customer {
    people: [manager, geologist, crew, other_crew],
    refused: [
      (geologist, "PATCH {route}"),
      (geologist, "{route}/people/*"),
      (geologist, "{route}/gambles"),
      (geologist, "POST PATCH {route}/rigs/* except {rig_work}"),
      (crew, "POST PUT PATCH DELETE {route}/* except {rig_work}"),
      (crew, "{route}/people/*"),
      (crew, "{route}/gambles"),
      (crew, "{route}/rigs/:rig/rushes"),
    ],
    leavers: [(spare, manager.new_request("DELETE", "{at}/people/{name}-spare", ""))],
  }
}

test "each route keeps campaigns apart" with scenarios {
  set_time_limit(5m)

  access_test.run(with_server, set_up_customer, [
    // A manager may seat any account by its name, since a crew works for several companies.
    :shared_input("PUT /campaigns/:campaign/people/:name", "name"),

    // Two campaigns may choose the same name for something new.
    :shared_input("POST /campaigns/:campaign/holes", "name"),
    :shared_input("POST /campaigns/:campaign/rigs", "name"),
  ])
}

test "no sequence of requests breaks a rule" (seed: request_search.Seed) with scenarios {
  set_time_limit(120s)

  request_search.run(with_server, seed, set_up_customer)
}
