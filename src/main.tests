// These tests run the real server on a simulated network, disk and clock.
import tasks
import time
import server/access_test { Customer }
import server/request_search
import server/scenarios { Reply, day, kill, move_clock, start }
import server/two_worlds
import ./scenes/team {
  Team, effects_in, fields, hit, if_hits, items, join, miss, new_rig, new_team, part_of, rush_terms,
  team_at_the_lab, team_awaiting_results, team_stepping_out, team_that_finished,
  team_with_two_contracts,
}

pub fn with_server(scene: fn()) { scenarios.run(main, scene) }

test "a hole that depends on a canceled one is stranded until a geologist decides" with scenarios {
  with_server(() => {
    team = team_awaiting_results()
    team.plan("D", drill_if: if_hits("C"))
    team.plan("E", drill_if: `[{"misses":["C"]}]`)
    team.drill("R1", "D")
    team.drill("R1", "E")
    expect team.withdraw("C").text_at("status") == "canceled"
    expect team.claim_hole("R2", "C").text_at("error") == "hole_canceled"

    for name in ["D", "E"] {
      hole = team.geologist.get("{team.at}/holes/{name}")
      expect hole.text_at("status") == "undecided" and hole.json_at("geology.is_stranded") == "true"
    }

    expect team.at_risk() == "200.00"
    expect team.replan("D", `{"drill_if":[]}`).text_at("status") == "certain"
    expect team.withdraw("E").text_at("status") == "canceled"
    expect team.at_risk() == "0.00"
  })
}

test "stranding passes down a line and stops claims, until its cause goes" with scenarios {
  with_server(() => {
    team = team_stepping_out()
    team.plan("D", 300, 300, if_hits("C"))
    expect team.record("A", miss).json_at("effects.canceled") == `["B"]`
    expect team.claim_hole("R1", each("C", "D")).status() == 409
    expect team.stranded() == ["C", "D"] and team.choices().is_empty()

    // The allowance is only looked at afterward.
    for allowance in ["0", "1000"] {
      team.allow(allowance)
      for hole in ["C", "D"] {
        expect team.claim_hole("R1", hole).text_at("error") == "hole_stranded"
      }
    }

    expect team.replan("C", `{"drill_if":[]}`).status() == 200
    expect team.stranded().is_empty()
    expect team.choices() == ["drill C 100.00 520.00", "gamble D 50.00 15785.00"]
  })
}

test "a rig may carry on in a stranded hole, which strands others once it leaves" with scenarios {
  with_server(() => {
    team = team_stepping_out()
    team.plan("D", 300, 300, if_hits("C"))
    expect team.claim_hole("R2", "C").status() == 201
    expect team.record("A", miss).status() == 200
    expect team.stranded() == ["C"]
    expect team.report("R2", "C", 5).text_at("rig") == "R2"
    expect team.claim_hole("R1", "C").text_at("error") == "hole_taken"
    expect team.advice().json_at("choices.0.chance_percent") == "50.00"

    expect team.report("R2", "C", 10, "released").status() == 200
    expect team.stranded() == ["C", "D"]
  })
}

// B is drilled if A hits, C (800 m) if B hits, and D if C hits.
fn Team.plan_a_line(self) {
  for (hole, meters, source) in [("B", 100, "A"), ("C", 800, "B"), ("D", 100, "C")] {
    @plan(hole, meters, drill_if: if_hits(source))
  }
}

test "everyone is told when a result strands a hole that has a rig on it" with scenarios {
  with_server(() => {
    team = team_that_finished(["A"])
    team.plan_a_line()
    expect team.claim_hole("R1", "C").status() == 201
    expect team.report("R1", "C", 100).status() == 200
    expect effects_in(team.record("A", miss))
      == [`canceled ["B"]`, `stranded ["C"]`, `rigs_on_stranded ["R1"]`]

    told = team.report("R1", "C", 120)
    expect told.text_at("status") == "undecided" and told.json_at("is_stranded") == "true"
    rig = team.crew.get("{team.at}/rigs/R1")
    expect rig.text_at("hole.status") == "undecided" and rig.json_at("hole.is_stranded") == "true"

    ledger = team.manager.get("{team.at}/gambles")
    expect ledger.text_at("gambles.0.outcome") == "open"
    expect ledger.json_at("gambles.0.chance_percent") == "25.00"
    expect ledger.json_at("gambles.0.is_stranded") == "true"

    expect effects_in(team.record("A", miss)).is_empty()
    expect team.report("R1", "C", 120, "released").status() == 200
    expect team.stranded() == ["C", "D"]
  })
}

test "a result's reply lists only the stranded holes that weren't so before" with scenarios {
  with_server(() => {
    team = team_that_finished(["A"])
    team.plan_a_line()
    expect team.lose_result("A").status() == 200
    expect team.stranded() == ["B", "C", "D"]
    expect effects_in(team.record("A", miss)) == [`canceled ["B"]`]

    expect effects_in(team.record("A", `{"grade":1,"is_correction":true}`)) == [`confirmed ["B"]`]
    expect team.stranded().is_empty()
    expect effects_in(team.record("A", `{"grade":0.2,"is_correction":true}`))
      == [`canceled ["B"]`, `stranded ["C","D"]`]
  })
}

test "a finished gamble that awaits a lost result can be withdrawn" with scenarios {
  with_server(() => {
    team = team_stepping_out()
    expect team.claim_hole("R2", "B").status() == 201
    expect team.report("R2", "B", 600).json_at("depth") == "600.00"
    expect team.crew.post("{team.at}/holes/A/result/lost", "").status() == 403
    expect team.geologist.get("{team.at}/holes/A").json_at("geology.is_result_lost") == "false"

    for person in [team.geologist, team.manager] {
      marked = person.post("{team.at}/holes/A/result/lost", "")
      expect marked.status() == 200 and marked.json_at("geology.is_result_lost") == "true"
    }

    gambles = "{team.at}/gambles"
    expect team.stranded() == ["B"] and team.at_risk() == "600.00"
    expect team.manager.get(gambles).text_at("gambles.0.outcome") == "open"
    expect team.advice().json_at("choices.0.chance_percent") == "90.00"

    expect team.withdraw("B").status() == 200
    expect team.manager.get(gambles).json_at("totals.lost") == "60510.00"
    expect team.at_risk() == "0.00"
    expect team.lose_result("C").text_at("error") == "not_finished"
    expect team.lose_result("Z").text_at("error") == "no_such_hole"
  })
}

test "the manager sees that a gamble was won on another condition than it was made on"
    with scenarios {
  with_server(() => {
    team = team_that_finished(["P"])
    team.finish("A", odds: 10)
    team.plan("B", 100, 1_000, if_hits("A"))
    expect team.claim_hole("R1", "B").status() == 201
    expect team.report("R1", "B", 60, "released").status() == 200
    expect team.lose_result("A").status() == 200
    expect team.replan("B", `{"odds_percent":70,"drill_if":[{"hits":["A"]}]}`).status() == 200
    expect team.gambles(["is_stranded", "is_replanned"]) == ["true false"]

    expect team.replan("B", `{"drill_if":[{"hits":["P"]}]}`).status() == 200
    team.drill("R2", "B")
    expect team.record("A", miss).status() == 200
    expect team.record("P", hit).status() == 200

    kill()
    start([])
    expect team.gambles(["rig", "outcome", "chance_percent", "cost", "is_replanned"])
      == ["R1 won 10.00 6600.00 true", "R2 won 50.00 4600.00 false"]
    expect team.manager.get("{team.at}/gambles").json_at("totals.won") == "11200.00"
  })
}

test "a lost result strands a line until its grade turns up" with scenarios {
  with_server(() => {
    team = team_stepping_out()
    expect team.lose_result("A").status() == 200
    expect team.stranded() == ["B", "C"] and team.choices().is_empty()
    kill()
    start([])
    expect team.stranded() == ["B", "C"] and team.choices().is_empty()

    expect team.record("A", hit).json_at("hole.geology.is_result_lost") == "false"
    expect team.status("B") == "certain"
    expect team.choices() == ["drill B 100.00 510.00", "gamble C 90.00 3571.00"]
    expect team.lose_result("A").text_at("error") == "has_result"
  })
}

test "advice goes by each result's own date" with scenarios {
  with_server(() => {
    team = team_at_the_lab()
    expect team.choices() == ["gamble C 75.00 20100.00", "wait C 75.00 42450.00"]
    expect team.make_due("A", 3).text_at("name") == "A"
    expect team.choices() == ["gamble C 75.00 8100.00", "wait C 75.00 24450.00"]
    expect team.make_due("B", 40).status() == 200
    expect team.choices() == ["gamble C 75.00 21100.00", "wait C 75.00 43450.00"]

    for days in [-1, 366] {
      refused = team.make_due("B", days)
      expect refused.status() == 400 and refused.text_at("error") == "bad_date"
      expect team.make_due("C", days).text_at("error") == "not_finished"
    }

    expect team.make_due("Z", 3).text_at("error") == "no_such_hole"
    expect not team.geologist.get("{team.at}/holes/C").contains("due_at")
    expect not team.crew.get("{team.at}/holes").contains("due_at")
  })
}

test "lateness goes by a result's date, and lab_days only moves one that wasn't set"
    with scenarios {
  with_server(() => {
    team = team_at_the_lab()
    expect team.make_due("A", 10).status() == 200
    move_clock(day * 12)
    expect team.choices().has("wait C 75.00 11450.00")
    expect team.rush("A").text_at("error") == "no_sooner"
    move_clock(day * 6)
    expect team.rush("A").status() == 200

    (a, b) = (team.due_at("A"), team.due_at("B"))
    expect team.manager.patch(team.at, `{"lab_days":30}`).status() == 200
    expect team.due_at("A") == a and team.due_at("B") == b + day * 9
    expect team.status("C") == "undecided"
  })
}

test "a rush brings a result forward for a fee, which may just fit the budget" with scenarios {
  with_server(() => {
    team = team_at_the_lab()
    expect team.suggestions() == [
      "A 4000.00 8000.00, then gamble C 75.00 8100.00",
      "B 8000.00 4000.00, then gamble C 75.00 8100.00",
    ]

    then = team.manager.get("{team.at}/rigs/R1/rushes").json_at("rushes.0.then")
    expect team.rush("A").json_at("geology.rush_fee") == "4000.00"
    expect team.advice().json_at("recommended") == then
    expect team.suggestions().is_empty()
    expect team.rush("B").json_at("geology.rush_fee") == "8000.00"
    expect team.choices() == ["gamble C 75.00 3100.00", "wait C 75.00 10450.00"]
    expect team.change_rush(`{"price_per_meter":60}`).status() == 200

    kill()
    start([])
    ledger = team.manager.get("{team.at}/gambles")
    expect ledger.int_at("rushes.size") == 2
    expect ledger.text_at("rushes.0.hole") == "A" and ledger.json_at("rushes.0.fee") == "4000.00"
    expect ledger.text_at("rushes.1.hole") == "B" and ledger.json_at("rushes.1.fee") == "8000.00"
    expect time.parse(ledger.text_at("rushes.0.ordered_at")) == team.due_at("A") - day * 5
    expect ledger.json_at("rush_fees") == "12000.00"
    expect ledger.json_at("totals") == `{"open":0.00,"won":0.00,"lost":0.00}`

    expect team.make_due("A", 9).json_at("geology.rush_fee") == "4000.00"
    expect not team.crew.get("{team.at}/holes").contains("rush")
  })
}

test "a wait for a long shot costs nearly as much as the next one" with scenarios {
  with_server(() => {
    team = team_that_finished([])
    team.finish("A", odds: 10)
    team.finish("B", 200, odds: 90)
    team.allow("0")
    team.plan("X", drill_if: if_hits("A"))
    team.plan("Y", drill_if: if_hits("B"))
    expect team.make_due("A", 20).status() == 200
    expect team.choices() == ["wait X 10.00 41800.00", "wait Y 90.00 42000.00"]
    expect team.suggestions() == ["B 8000.00 20800.00, then wait Y 90.00 13000.00"]
    expect team.rush("A").status() == 200
    expect team.choices() == ["wait X 10.00 38800.00", "wait Y 90.00 42000.00"]
  })
}

test "no rush is suggested that leaves the rig standing for the same result" with scenarios {
  with_server(() => {
    team = team_that_finished([])
    team.finish("A", odds: 10)
    team.finish("B", 400, odds: 90)
    team.plan("X", drill_if: `[{"hits":["A","B"]}]`)
    team.plan("Y", drill_if: if_hits("B"))
    for allowance in ["1000", "0"] {
      team.allow(allowance)
      expect team.suggestions() == []
    }

    expect team.rush("A").status() == 200
    expect team.choices() == ["wait X 9.00 39408.00", "wait Y 90.00 42000.00"]
  })
}

test "no rush is suggested for a result that can confirm nothing" with scenarios {
  with_server(() => {
    team = team_that_finished(["A", "L", "B"])
    team.allow("0")
    team.plan("W", drill_if: `[{"hits":["A","L"]},{"hits":["B"]}]`)
    expect team.lose_result("L").status() == 200
    expect team.make_due("A", 60).status() == 200
    expect team.suggestions() == ["B 4000.00 12000.00, then wait W 50.00 65000.00"]
  })
}

test "over the allowance, no rush is suggested that couldn't free any of it" with scenarios {
  with_server(() => {
    team = team_that_finished(["A"])
    team.allow("100")
    team.finish("B", drill_if: if_hits("A"))
    team.allow("50")
    expect team.make_due("A", 60).status() == 200
    team.plan("D", drill_if: if_hits("B"))
    expect team.suggestions() == []

    team.plan("E", drill_if: if_hits("A"))
    expect team.suggestions() == ["A 4000.00 51000.00, then wait E 50.00 26000.00"]
  })
}

test "waits that fail pass on to the next, until there's a certain hole" with scenarios {
  with_server(() => {
    team = team_at_the_lab()
    expect team.withdraw("C").status() == 200
    team.finish("P")
    for (hole, source) in [("X", "A"), ("Y", "B"), ("Y2", "B"), ("Z", "P")] {
      team.plan(hole, drill_if: if_hits(source))
    }

    for (hole, days) in [("A", 10), ("B", 20), ("P", 40)] {
      expect team.make_due(hole, days).status() == 200
    }

    expect team.choices() == [
      "gamble X 50.00 35000.00",
      "gamble Y 50.00 35000.00",
      "gamble Y2 50.00 35000.00",
      "gamble Z 50.00 35000.00",
      "wait X 50.00 40000.00",
      "wait Y 50.00 60000.00",
      "wait Y2 50.00 60000.00",
      "wait Z 50.00 80000.00",
    ]

    team.plan("certain")
    expect team.choices().filter(choice => choice.starts_with("wait")) == [
      "wait X 50.00 20000.00",
      "wait Y 50.00 40000.00",
      "wait Y2 50.00 40000.00",
      "wait Z 50.00 80000.00",
    ]

    expect team.suggestions().is_empty()
  })
}

test "a date or a rush decides whether a rig could be stopped, and changes no gamble"
    with scenarios {
  with_server(() => {
    team = team_at_the_lab()
    expect team.withdraw("C").status() == 200
    team.plan("D", 600, drill_if: if_hits("A"), odds: 90)
    team.plan("E", 300, drill_if: if_hits("D"))
    expect team.claim_hole("R2", "D").status() == 201
    expect_choices_for_e(team, ["gamble E 45.00 58500.00", "wait E 45.00 72000.00"])
    expect team.make_due("A", 31).status() == 200
    expect_choices_for_e(team, ["gamble E 90.00 75000.00", "wait E 90.00 102000.00"])
    expect team.rush("A").status() == 200
    expect_choices_for_e(team, ["gamble E 45.00 42500.00", "wait E 45.00 56000.00"])
  })
}

// R2's gamble on D stays as it was.
fn expect_choices_for_e(team: Team, choices: [Text]) {
  expect team.choices() == choices
  expect team.manager.get("{team.at}/gambles").json_at("gambles.0.chance_percent") == "50.00"
  expect team.at_risk() == "600.00"
  expect team.geologist.get("{team.at}/rigs/R2/rushes").text_at("error") == "rig_busy"
}

test "crews have no part in rushes, and orders outlast the terms" with scenarios {
  with_server(() => {
    team = team_at_the_lab()
    crew = Team { ..team, geologist: team.crew }
    expect crew.make_due("A", 3).status() == 403 and crew.rush("A").status() == 403
    expect team.crew.get("{team.at}/rigs/R1/rushes").status() == 403
    expect team.geologist.get("{team.at}/rigs/R9/rushes").text_at("error") == "no_such_rig"

    due_at = team.rush("A").text_at("geology.due_at")
    expect team.change_rush(`{"budget":0,"price_per_meter":0}`).status() == 200
    expect team.rush("B").text_at("error") == "over_budget"
    expect team.change_rush("null").status() == 200
    expect team.rush("A").text_at("error") == "already_rushed"
    expect team.rush("B").text_at("error") == "no_rush" and team.suggestions().is_empty()
    hole = team.geologist.get("{team.at}/holes/A")
    expect hole.text_at("geology.due_at") == due_at
      and hole.json_at("geology.rush_fee") == "4000.00"
  })
}

test "a rush is refused for the first reason that applies" with scenarios {
  with_server(() => {
    team = team_at_the_lab()
    expect team.change_rush(`{"budget":11999.99}`).status() == 200
    expect team.rush("A").status() == 200
    expect team.rush("A").text_at("error") == "already_rushed"
    expect team.rush("B").text_at("error") == "over_budget"
    expect team.make_due("B", 5).status() == 200
    expect team.rush("B").text_at("error") == "no_sooner"
    expect team.rush("C").text_at("error") == "not_finished"

    expect not team.lose_result("A").contains("due_at")
    for refused in [team.rush("A"), team.make_due("A", 3), team.make_due("A", 366)] {
      expect refused.status() == 409 and refused.text_at("error") == "result_lost"
    }

    recorded = team.record("A", hit)
    expect not recorded.contains("due_at")
      and recorded.json_at("hole.geology.rush_fee") == "4000.00"
    for refused in [team.rush("A"), team.make_due("A", 3), team.make_due("A", 366)] {
      expect refused.status() == 409 and refused.text_at("error") == "has_result"
    }

    expect team.manager.get("{team.at}/gambles").json_at("rush_fees") == "4000.00"
  })
}

test "when two orders race for one result, or for the last of the budget, one wins" with scenarios {
  with_server(() => {
    team = team_at_the_lab()
    expect team.change_rush(`{"budget":8000}`).status() == 200
    holes = ["A", each("A", "B")]
    statuses = simulate(only: [], () => tasks.map_index(2, i => team.rush(holes[i]).status()))
    expect statuses.sorted() == [200, 409]
    expect team.geologist.get("{team.at}/holes").body.count("rush_fee") == 1
  })
}

test "an idle rig is advised, and a canceled hole is no longer offered" with scenarios {
  with_server(() => {
    team = team_awaiting_results()
    path = "{team.at}/rigs/R2/advice"
    advice = team.other_crew.get(path)
    expect advice.text_at("recommended.action") == "gamble"
    expect advice.json_at("recommended.chance_percent") == "75.00"
    expect team.crew.get(path).status() == 403

    expect team.claim_hole("R2", "C").status() == 201
    expect team.other_crew.get(path).text_at("error") == "rig_busy"
    expect team.report("R2", "C", 10, "released").status() == 200

    for hole in ["A", "B"] { expect team.record(hole, miss).status() == 200 }
    expect team.other_crew.get(path).body
      == `{"recommended":null,"choices":[],"spare_meters":300.00}`
  })
}

test "a hole two steps out has the same chance in advice and in the manager's report"
    with scenarios {
  with_server(() => {
    team = team_stepping_out(meters_of_b: 300)
    team.allow("300")
    advice = team.advice()
    expect advice.text_at("choices.1.hole") == "C"
    expect advice.json_at("choices.1.chance_percent") == "9.00"
    expect team.claim_hole("R1", "C").status() == 201
    expect team.manager.get("{team.at}/gambles").json_at("gambles.0.chance_percent") == "9.00"
  })
}

// R1's choice for a hole that it can't wait for, as its chance and whether that's exact.
fn Team.chance_of(self, hole: Str) -> Text {
  choice = items(@advice(), "choices").first_where(it => it.text_at("hole") == hole)
    else panic("it isn't offered")
  fields(choice, ["chance_percent", "is_chance_exact"])
}

test "a chance that's only a floor says so, in advice and for good in the report" with scenarios {
  with_server(() => {
    team = team_that_finished([])
    for n in 1..=12 {
      drill_if: Text = if n == 1 { "[]" } else { if_hits("H{n - 1}") }
      team.plan("H{n}", drill_if: drill_if, odds: 90)
    }

    expect ["H1", "H11", "H12"].map(hole => team.chance_of(hole))
      == ["100.00 true", "34.87 true", "0.00 false"]
    expect team.claim_hole("R2", "H12").status() == 201
    expect team.report("R2", "H12", 0, "released").status() == 200
    team.drill("R1", "H1")
    expect team.record("H1", hit).status() == 200
    expect team.chance_of("H12") == "34.87 true"
    expect team.claim_hole("R1", "H12").status() == 201

    kill()
    start([])
    expect team.gambles(["rig", "chance_percent", "is_chance_exact"])
      == ["R2 0.00 false", "R1 34.87 true"]
  })
}

test "the manager's report allows for a result that would stop another rig" with scenarios {
  with_server(() => {
    team = team_stepping_out()
    expect team.claim_hole("R2", "B").status() == 201
    expect team.claim_hole("R1", "C").status() == 201
    gambles = team.manager.get("{team.at}/gambles")
    expect gambles.text_at("gambles.1.hole") == "C"
    expect gambles.json_at("gambles.1.chance_percent") == "9.00"
  })
}

test "once a line of step-outs has missed, no rig is sent further along it" with scenarios {
  with_server(() => {
    team = team_stepping_out(meters_of_b: 300)
    team.allow("300")
    team.plan("D", 300, 300, if_hits("C"))
    expect team.record("A", miss).status() == 200

    // B is canceled, and C and D are stranded.
    expect team.choices().is_empty() and team.advice().json_at("recommended") == "null"

    // F is listed, but Z has no chance of a hit. So it's no use standing by for E's result.
    team.finish("E")
    team.finish("Z", odds: 0)
    team.plan("F", drill_if: `[{"hits":["Z","E"]}]`)
    expect team.advice().json_at("choices.0.chance_percent") == "0.00"
    expect team.advice().json_at("recommended") == "null"

    // G is dearer than F, but has a chance.
    team.plan("G", 400, 1_000, if_hits("E"))
    expect team.advice().text_at("choices.0.hole") == "F"
    expect team.advice().text_at("recommended.hole") == "G"
  })
}

test "a crew is shown a hole's odds, where another's chance rests on that one alone"
    with scenarios {
  with_server(() => {
    team = team_awaiting_results()
    expect team.record("B", miss).status() == 200
    expect team.replan("A", `{"odds_percent":37}`).status() == 200
    expect team.advice().json_at("choices.0.chance_percent") == "37.00"
  })
}

// Each of a hole's jobs, as its rig, its stretch and any costs.
fn jobs_in(hole: Reply) -> List<Text> {
  names: List<Str> = ["rig", "from_depth", "to_depth", "move_cost", "drilling_cost", "cost"]
  items(hole, "jobs").map(job => fields(job, names.filter(name => job.body.contains("\"{name}\""))))
}

test "a claim adds a job, which grows with each report" with scenarios {
  with_server(() => {
    team = team_with_two_contracts().run_by_manager()
    unclaimed = team.manager.get("{team.at}/holes/A")
    expect unclaimed.json_at("jobs") == "[]" and unclaimed.json_at("total_cost") == "0.00"
    expect jobs_in(team.claim_hole("R1", "A")) == ["R1 0.00 0.00 600.00 0.00 600.00"]

    so_far: List<Text> = ["R1 0.00 40.00 600.00 4000.00 4600.00"]
    for _ in 0..2 {
      reported = team.report("R1", "A", 40)
      expect jobs_in(reported) == so_far and reported.json_at("total_cost") == "4600.00"
    }

    rig = team.manager.get("{team.at}/rigs/R1")
    expect jobs_in(part_of(rig, "hole")) == so_far and rig.json_at("hole.total_cost") == "4600.00"
    expect jobs_in(part_of(team.manager.get("{team.at}/rigs"), "rigs.0.hole")) == so_far

    finished = team.report("R1", "A", 100)
    expect jobs_in(finished) == ["R1 0.00 100.00 600.00 10000.00 10600.00"]
    expect finished.json_at("total_cost") == "10600.00"
    expect team.manager.get("{team.at}/gambles").json_at("gambles") == "[]"
  })
}

// R1 drills A to 40 m, and R2 to 72.5 m. R1 then finishes it, at a higher price.
fn Team.share_a_hole(self) {
  expect @claim_hole("R1", "A").status() == 201
  expect @report("R1", "A", 40, "released").status() == 200
  expect @claim_hole("R2", "A").status() == 201
  expect @as_rig("R2", "reports", `{"hole":"A","depth":72.5,"leaving":"released"}`).status() == 200
  expect @manager.patch("{@at}/rigs/R1", `{"price_per_meter":120}`).status() == 200
  @drill("R1", "A")
}

test "a hole that changed rigs shows each stretch at the prices of its claim" with scenarios {
  with_server(() => {
    team = team_with_two_contracts()
    team.run_by_manager().share_a_hole()
    kill()
    start([])
    hole = team.geologist.get("{team.at}/holes/A")
    expect hole.json_at("total_cost") == "13083.22"
    expect jobs_in(hole) == [
      "R1 0.00 40.00 600.00 4000.00 4600.00",
      "R2 40.00 72.50 850.00 4333.22 5183.22",
      "R1 72.50 100.00 0.00 3300.00 3300.00",
    ]
  })
}

test "a job that drilled nothing still costs its move" with scenarios {
  with_server(() => {
    team = team_with_two_contracts().run_by_manager()
    expect team.claim_hole("R2", "A").status() == 201
    expect team.report("R2", "A", 0, "released").status() == 200
    expect team.claim_hole("R1", "A").status() == 201
    expect team.report("R1", "A", 80, "finished").status() == 200
    list = team.manager.get("{team.at}/holes")
    expect jobs_in(part_of(list, "holes.0"))
      == ["R2 0.00 0.00 850.00 0.00 850.00", "R1 0.00 80.00 600.00 8000.00 8600.00"]
    expect list.json_at("holes.0.total_cost") == "9450.00"
  })
}

test "a canceled or withdrawn hole keeps its job, which agrees with the report" with scenarios {
  with_server(() => {
    team = team_with_two_contracts().run_by_manager()
    team.drill("R1", "A")
    expect team.claim_hole("R1", "B").status() == 201
    expect team.report("R1", "B", 60).status() == 200
    expect team.record("A", miss).status() == 200

    for hole in [team.report("R1", "B", 75, "released"), team.withdraw("B")] {
      expect hole.text_at("status") == "canceled"
      expect jobs_in(hole) == ["R1 0.00 75.00 700.00 7500.00 8200.00"]
      expect hole.json_at("total_cost") == "8200.00"
      ledger = team.manager.get("{team.at}/gambles")
      expect ledger.text_at("gambles.0.outcome") == "lost"
      for field in ["rig", "claimed_at", "move_cost", "drilling_cost", "cost"] {
        expect hole.json_at("jobs.0.{field}") == ledger.json_at("gambles.0.{field}")
      }
    }
  })
}

test "a crew sees what its own job has cost" with scenarios {
  with_server(() => {
    team = team_with_two_contracts()
    expect team.claim_hole("R1", "A").status() == 201
    hole = team.report("R1", "A", 40)
    expect jobs_in(hole) == ["R1 0.00 40.00 600.00 4000.00 4600.00"]
    expect hole.json_at("total_cost") == "4600.00" and not hole.contains("geology")
  })
}

test "a crew sees what another rig drilled, but not what it charged" with scenarios {
  with_server(() => {
    team = team_with_two_contracts()
    team.share_a_hole()
    hole = team.crew.get("{team.at}/holes/A")
    expect hole.json_at("total_cost") == "7900.00"
    expect jobs_in(hole) == [
      "R1 0.00 40.00 600.00 4000.00 4600.00",
      "R2 40.00 72.50",
      "R1 72.50 100.00 0.00 3300.00 3300.00",
    ]

    list = team.other_crew.get("{team.at}/holes")
    expect jobs_in(part_of(list, "holes.0"))
      == ["R1 0.00 40.00", "R2 40.00 72.50 850.00 4333.22 5183.22", "R1 72.50 100.00"]
    expect list.json_at("holes.0.total_cost") == "5183.22"
  })
}

test "a rush's fee is in the total for good, but a crew can't tell that there was one"
    with scenarios {
  with_server(() => {
    everyone = team_with_two_contracts()
    (team, crew) = (everyone.run_by_manager(), everyone.crew)
    team.drill("R1", "A")
    before = crew.get("{team.at}/holes/A")
    expect before.json_at("total_cost") == "10600.00"

    rushed = team.rush("A")
    expect jobs_in(rushed) == ["R1 0.00 100.00 600.00 10000.00 10600.00"]
    expect rushed.json_at("total_cost") == "14600.00"
    expect crew.get("{team.at}/holes/A").body == before.body

    expect team.change_rush(`{"price_per_meter":60}`).status() == 200
    expect team.lose_result("A").json_at("total_cost") == "14600.00"
    expect everyone.geologist.get("{team.at}/holes/A").json_at("total_cost") == "14600.00"
  })
}

// Gives A and B their cutoff, A a grade that hits it, R2 its prices, and B a rush at that price.
fn Team.set_secrets(self, cutoff: Str, grade: Str, price: Str) -> Reply {
  for hole in ["A", "B"] {
    expect @replan(hole, `{"cutoff":N}`.replace("N", cutoff)).status() == 200
  }

  expect @record("A", `{"grade":N}`.replace("N", grade)).status() == 200
  rush = `{"days":5,"price_per_meter":N,"budget":N00}`
  expect @change_rush(rush.replace("N", price)).status() == 200
  expect @rush("B").status() == 200
  prices = `{"price_per_meter":N,"standby_per_day":N,"move_fee":N,"move_per_km":N}`
  @manager.patch("{@at}/rigs/R2", prices.replace("N", price))
}

test "nothing that a crew is sent depends on a grade, a cutoff, a fee or another rig's prices"
    with scenarios {
  set_time_limit(5m)

  two_worlds.run(with_server, worlds => {
    team = team_awaiting_results()
    _ = worlds.secretly_either(
      owner: team.manager,
      outsiders: [team.crew],
      () => team.set_secrets("0.5", "0.5", "3"),
      () => team.set_secrets("7.25", "900", "90000"),
    )

    // R2 gambles on D. That leaves R1 to drill C, or to wait for E or gamble on it.
    team.plan("D", 100, 3_000, `[{"hits":["A","B"]}]`)
    team.plan("E", 100, 4_000, `[{"hits":["A","D"]}]`)
    expect team.claim_hole("R2", "D").status() == 201
    expect team.report("R2", "D", 30).status() == 200
    expect team.advice().int_at("choices.size") == 3

    expect team.claim_hole("R1", "E").status() == 201
    expect team.crew.get("{team.at}/rigs/R1").text_at("hole.name") == "E"
    expect team.report("R1", "E", 10, "released").status() == 200

    // The rigs share a hole, so R1's own replies have a job of R2's.
    expect team.report("R2", "D", 40, "released").status() == 200
    expect team.claim_hole("R1", "D").int_at("jobs.size") == 2
    expect team.report("R1", "D", 50, "released").status() == 200
    expect team.claim_hole("R2", "D").status() == 201
    expect team.crew.post("{team.at}/holes/B/result/rush", "").status() == 403
    worlds.also_get(["{team.at}/holes?status=certain", "{team.at}/holes?status=undecided"])
  })
}

fn set_up_customer(name: Str) -> Customer {
  team = new_team(name)
  Team { at, manager, geologist, crew, other_crew } = team

  // A leak is recognized by the customer's name.
  team.plan("{name}-hole", 50)
  far_rig = new_rig.replace("NAME", "{name}-rig").replace(`"east":0`, `"east":1000000`)
  expect manager.post("{at}/rigs", far_rig).status() == 201
  expect manager.get("{at}/holes/{name}-hole").status() == 200
  expect manager.get("{at}/rigs/{name}-rig/advice").status() == 200

  team.plan("{name}-held", 50)
  team.plan("{name}-later", 50)
  drill_if = `{"drill_if":[{"hits":["NAME-hole"],"misses":["NAME-held"]}]}`.replace("NAME", name)
  expect team.replan("{name}-later", drill_if).status() == 200

  team.plan_three_holes()
  new_plan = `{"meters":150,"position":{"east":5,"north":5},"cutoff":2,"odds_percent":30,`
    + `"drill_if":[{"hits":["A","B"]},{"hits":["B"],"misses":["A"]}]}`
  expect team.replan("C", new_plan).status() == 200
  team.plan("D", 50)
  expect team.replan("D", `{"drill_if":[{"hits":["A"],"misses":["B"]}]}`).status() == 200
  team.drill("R1", "A")
  expect team.record("A", miss).status() == 200
  team.drill("R1", "B")
  expect team.claim_hole("R1", "C").status() == 201
  expect team.report("R1", "C", 50, "released").status() == 200
  expect team.claim_hole("R2", "C").status() == 201
  expect team.lose_result("B").status() == 200
  for hole in ["E", "F"] { team.finish(hole) }
  expect team.make_due("E", 30).status() == 200
  team.plan("{name}-far", 1_000, 1_000_000, if_hits("F"))

  // Both customers have an R1, so a view of it shows a leak by the name of the hole that it's on.
  expect team.claim_hole("R1", "{name}-held").status() == 201
  expect team.report("R1", "{name}-held", 10).status() == 200
  expect manager.get("{at}/rigs/R1").contains("{name}-held")
  spare = join(manager, at, "{name}-spare", `{"role":"manager"}`)
  expect team.change_rush(rush_terms).status() == 200
  expect manager.get("{at}/rigs/{name}-rig/rushes").contains("{name}-far")
  expect team.rush("E").status() == 200

  // A claim or a report only works once, so other tests try those as the wrong people.
  route = "/campaigns/:campaign"
  rig_work = "{route}/rigs/:rig/claims {route}/rigs/:rig/reports"
  Customer {
    people: [manager, geologist, crew, other_crew],
    refused: [
      (geologist, "PATCH {route}"),
      (geologist, "{route}/people/*"),
      (geologist, "{route}/gambles"),
      (geologist, "POST PATCH {route}/rigs/* except {rig_work}"),
      (crew, "POST PUT PATCH DELETE {route}/* except {rig_work}"),
      (crew, "{route}/people/*"),
      (crew, "{route}/gambles"),
      (crew, "{route}/rigs/:rig/rushes"),
    ],
    leavers: [(spare, manager.new_request("DELETE", "{at}/people/{name}-spare", ""))],
  }
}

test "each route keeps campaigns apart" with scenarios {
  set_time_limit(5m)

  access_test.run(with_server, set_up_customer, [
    // A manager may seat any account by its name, since a crew works for several companies.
    :shared_input("PUT /campaigns/:campaign/people/:name", "name"),

    // Two campaigns may choose the same name for something new.
    :shared_input("POST /campaigns/:campaign/holes", "name"),
    :shared_input("POST /campaigns/:campaign/rigs", "name"),
  ])
}

test "no sequence of requests breaks a rule" (seed: request_search.Seed) with scenarios {
  set_time_limit(120s)

  request_search.run(with_server, seed, set_up_customer)
}
