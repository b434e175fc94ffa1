// Holes that await a result that isn't coming.
import server/scenarios { kill, start }
import ../main { with_server }
import ./team {
  Team, effects_in, hit, if_hits, items, miss, team_awaiting_results, team_stepping_out,
  team_that_finished,
}

with scenarios

test "a hole that depends on a canceled one is stranded until a geologist decides" {
  with_server(() => {
    team = team_awaiting_results()
    team.plan("D", drill_if: if_hits("C"))
    team.plan("E", drill_if: `[{"misses":["C"]}]`)
    team.drill("R1", "D")
    team.drill("R1", "E")
    expect team.withdraw("C").text_at("status") == "canceled"
    expect team.claim_hole("R2", "C").text_at("error") == "hole_canceled"

    for name in ["D", "E"] {
      hole = team.geologist.get("{team.at}/holes/{name}")
      expect hole.text_at("status") == "undecided" and hole.json_at("geology.is_stranded") == "true"
    }

    expect team.at_risk() == "200.00"
    expect team.replan("D", `{"drill_if":[]}`).text_at("status") == "certain"
    expect team.withdraw("E").text_at("status") == "canceled"
    expect team.at_risk() == "0.00"
  })
}

test "stranding passes down a line and stops claims, until its cause goes" {
  with_server(() => {
    team = team_stepping_out()
    team.plan("D", 300, 300, if_hits("C"))
    expect team.record("A", miss).json_at("effects.canceled") == `["B"]`
    expect team.claim_hole("R1", each("C", "D")).status() == 409
    expect team.stranded() == ["C", "D"] and team.choices().is_empty()

    // The allowance is only looked at afterward.
    for allowance in ["0", "1000"] {
      team.allow(allowance)
      for hole in ["C", "D"] {
        expect team.claim_hole("R1", hole).text_at("error") == "hole_stranded"
      }
    }

    expect team.replan("C", `{"drill_if":[]}`).status() == 200
    expect team.stranded().is_empty()
    expect team.choices() == ["drill C 100.00 520.00", "gamble D 50.00 15785.00"]
  })
}

test "a rig may carry on in a stranded hole, which strands others once it leaves" {
  with_server(() => {
    team = team_stepping_out()
    team.plan("D", 300, 300, if_hits("C"))
    expect team.claim_hole("R2", "C").status() == 201
    expect team.record("A", miss).status() == 200
    expect team.stranded() == ["C"]
    expect team.report("R2", "C", 5).text_at("rig") == "R2"
    expect team.claim_hole("R1", "C").text_at("error") == "hole_taken"
    expect team.advice().json_at("choices.0.chance_percent") == "50.00"

    expect team.report("R2", "C", 10, "released").status() == 200
    expect team.stranded() == ["C", "D"]
  })
}

// B is drilled if A hits, C (800 m) if B hits, and D if C hits.
fn Team.plan_a_line(self) {
  for (hole, meters, source) in [("B", 100, "A"), ("C", 800, "B"), ("D", 100, "C")] {
    @plan(hole, meters, drill_if: if_hits(source))
  }
}

test "everyone is told when a result strands a hole that has a rig on it" {
  with_server(() => {
    team = team_that_finished(["A"])
    team.plan_a_line()
    expect team.claim_hole("R1", "C").status() == 201
    expect team.report("R1", "C", 100).status() == 200
    expect effects_in(team.record("A", miss))
      == [`canceled ["B"]`, `stranded ["C"]`, `rigs_on_stranded ["R1"]`]

    told = team.report("R1", "C", 120)
    expect told.text_at("status") == "undecided" and told.json_at("is_stranded") == "true"
    rig = team.crew.get("{team.at}/rigs/R1")
    expect rig.text_at("hole.status") == "undecided" and rig.json_at("hole.is_stranded") == "true"

    ledger = team.manager.get("{team.at}/gambles")
    expect ledger.text_at("gambles.0.outcome") == "open"
    expect ledger.json_at("gambles.0.chance_percent") == "25.00"
    expect ledger.json_at("gambles.0.is_stranded") == "true"

    expect effects_in(team.record("A", miss)).is_empty()
    expect team.report("R1", "C", 120, "released").status() == 200
    expect team.stranded() == ["C", "D"]
  })
}

test "a result's reply lists only the stranded holes that weren't so before" {
  with_server(() => {
    team = team_that_finished(["A"])
    team.plan_a_line()
    expect team.lose_result("A").status() == 200
    expect team.stranded() == ["B", "C", "D"]
    expect effects_in(team.record("A", miss)) == [`canceled ["B"]`]

    expect effects_in(team.record("A", `{"grade":1,"is_correction":true}`)) == [`confirmed ["B"]`]
    expect team.stranded().is_empty()
    expect effects_in(team.record("A", `{"grade":0.2,"is_correction":true}`))
      == [`canceled ["B"]`, `stranded ["C","D"]`]
  })
}

test "a lost result strands a line until its grade turns up" {
  with_server(() => {
    team = team_stepping_out()
    expect team.lose_result("A").status() == 200
    expect team.stranded() == ["B", "C"] and team.choices().is_empty()
    kill()
    start([])
    expect team.stranded() == ["B", "C"] and team.choices().is_empty()

    expect team.record("A", hit).json_at("hole.geology.is_result_lost") == "false"
    expect team.status("B") == "certain"
    expect team.choices() == ["drill B 100.00 510.00", "gamble C 90.00 3571.00"]
    expect team.lose_result("A").text_at("error") == "has_result"
  })
}

test "a finished gamble that awaits a lost result can be withdrawn" {
  with_server(() => {
    team = team_stepping_out()
    expect team.claim_hole("R2", "B").status() == 201
    expect team.report("R2", "B", 600).json_at("depth") == "600.00"
    expect team.crew.post("{team.at}/holes/A/result/lost", "").status() == 403
    expect team.geologist.get("{team.at}/holes/A").json_at("geology.is_result_lost") == "false"

    for person in [team.geologist, team.manager] {
      marked = person.post("{team.at}/holes/A/result/lost", "")
      expect marked.status() == 200 and marked.json_at("geology.is_result_lost") == "true"
    }

    gambles = "{team.at}/gambles"
    expect team.stranded() == ["B"] and team.at_risk() == "600.00"
    expect team.manager.get(gambles).text_at("gambles.0.outcome") == "open"
    expect team.advice().json_at("choices.0.chance_percent") == "90.00"

    expect team.withdraw("B").status() == 200
    expect team.manager.get(gambles).json_at("totals.lost") == "60510.00"
    expect team.at_risk() == "0.00"
    expect team.lose_result("C").text_at("error") == "not_finished"
    expect team.lose_result("Z").text_at("error") == "no_such_hole"
  })
}

test "the manager sees that a gamble was won on another condition than it was made on" {
  with_server(() => {
    team = team_that_finished(["P"])
    team.finish("A", odds: 10)
    team.plan("B", 100, 1_000, if_hits("A"))
    expect team.claim_hole("R1", "B").status() == 201
    expect team.report("R1", "B", 60, "released").status() == 200
    expect team.lose_result("A").status() == 200
    expect team.replan("B", `{"odds_percent":70,"drill_if":[{"hits":["A"]}]}`).status() == 200
    expect team.gambles(["is_stranded", "is_replanned"]) == ["true false"]

    expect team.replan("B", `{"drill_if":[{"hits":["P"]}]}`).status() == 200
    team.drill("R2", "B")
    expect team.record("A", miss).status() == 200
    expect team.record("P", hit).status() == 200

    kill()
    start([])
    expect team.gambles(["rig", "outcome", "chance_percent", "cost", "is_replanned"])
      == ["R1 won 10.00 6600.00 true", "R2 won 50.00 4600.00 false"]
    expect team.manager.get("{team.at}/gambles").json_at("totals.won") == "11200.00"
  })
}

test "losing a result or withdrawing a hole strands others without naming them" {
  with_server(() => {
    team = team_that_finished(["A"])
    team.plan("P")
    for (rig, hole, source) in [("R1", "B", "A"), ("R2", "Q", "P")] {
      team.plan(hole, drill_if: if_hits(source))
      expect team.claim_hole(rig, hole).status() == 201
    }

    for (hole, reply) in [("A", team.lose_result("A")), ("P", team.withdraw("P"))] {
      expect reply.body == team.geologist.get("{team.at}/holes/{hole}").body
      expect reply.text_at("name") == hole and not reply.contains("effects")
    }

    rigs = items(team.manager.get("{team.at}/rigs"), "rigs")
    expect rigs.map(rig => "{rig.text_at("hole.name")} {rig.json_at("hole.is_stranded")}")
      == ["B true", "Q true"]
    expect team.gambles(["hole", "outcome", "is_stranded"]) == ["B open true", "Q open true"]
  })
}

test "putting a condition's cases in another order counts as changing it" {
  with_server(() => {
    team = team_that_finished(["A", "P"])
    team.plan("B", drill_if: `[{"hits":["A"]},{"hits":["P"]}]`)
    expect team.claim_hole("R1", "B").status() == 201
    reordered = `{"drill_if":[{"hits":["P"]},{"hits":["A"]}]}`
    expect team.replan("B", reordered).text_at("error") == "plan_fixed"

    for hole in ["A", "P"] { expect team.lose_result(hole).status() == 200 }
    expect team.replan("B", reordered).status() == 200
    expect team.gambles(["outcome", "is_stranded", "is_replanned"]) == ["open true true"]
  })
}
