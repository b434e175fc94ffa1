// Planning holes, claiming them within the allowance, and reporting meters.
import tasks
import server/scenarios { Reply, kill, start }
import ../main { with_server }
import ./team { Team, hit, if_hits, new_team, team_awaiting_results }

with scenarios

test "a hole with a condition is undecided, and crews don't see its geology" {
  with_server(() => {
    team = new_team("ann")
    team.plan_three_holes()
    kill()
    start([])

    hole = team.geologist.get("{team.at}/holes/C")
    expect hole.text_at("status") == "undecided" and hole.json_at("geology.awaiting") == `["A","B"]`
    expect team.crew.get("{team.at}/holes?status=certain").int_at("holes.size") == 2
    expect not team.crew.get("{team.at}/holes").contains("cutoff")
    expect team.crew.get("{team.at}/holes/D").text_at("error") == "no_such_hole"
  })
}

test "a plan that makes no sense is refused" {
  with_server(() => {
    team = new_team("ann")
    team.plan_three_holes()
    expect team.try_plan("A", 50, 0).text_at("error") == "name_taken"
    expect team.try_plan("D", 0, 0).status() == 400
    expect team.try_plan("D/1", 50, 0).status() == 400
    expect team.try_plan("D", 50, 0, if_hits("D")).text_at("error") == "bad_condition"
    expect team.try_plan("D", 50, 0, `[{"misses":["Z"]}]`).text_at("error") == "bad_condition"

    // If a misspelled field were skipped, the hole would be drilled whatever the results say.
    expect team.try_plan("D", 50, 0, `[],"drill_iff":[{"hits":["A"]}]`).status() == 400
    expect Team { ..team, geologist: team.crew }.try_plan("D", 50, 0).status() == 403
  })
}

test "a plan can change until it's claimed, and after that a gamble can't grow" {
  with_server(() => {
    team = team_awaiting_results()
    expect team.replan("C", `{"meters":250}`).json_at("meters") == "250.00"
    team.plan("D", 50, drill_if: if_hits("C"))
    expect team.replan("C", `{"drill_if":[{"hits":["D"]}]}`).text_at("error") == "bad_condition"

    expect team.claim_hole("R1", "C").status() == 201
    expect team.replan("C", `{"meters":900}`).text_at("error") == "plan_fixed"
    expect team.replan("C", `{"drill_if":[]}`).text_at("error") == "plan_fixed"
    expect team.replan("A", `{"odds_percent":80,"cutoff":0.9}`).status() == 200
    expect team.record("A", hit).status() == 200
    expect team.replan("A", `{"cutoff":5}`).text_at("error") == "plan_fixed"
    expect team.withdraw("A").text_at("error") == "hole_finished"
  })
}

test "a hole has one rig, and a rig has one hole" {
  with_server(() => {
    team = new_team("ann")
    team.plan_three_holes()
    expect team.claim_hole("R1", "B").text_at("rig") == "R1"
    expect team.claim_hole("R2", "B").text_at("error") == "hole_taken"
    expect team.claim_hole("R1", "A").text_at("error") == "rig_busy"
    expect team.crew.post("{team.at}/rigs/R2/claims", `{"hole":"A"}`).status() == 403
    expect team.geologist.post("{team.at}/rigs/R2/claims", `{"hole":"A"}`).status() == 403

    rig = team.crew.get("{team.at}/rigs/R1")
    expect rig.text_at("hole.name") == "B" and rig.json_at("position.east") == "1000.00"
    expect team.at_risk() == "0.00"
  })
}

test "a gamble may use all of the allowance, and no claim is granted over it" {
  with_server(() => {
    team = new_team("ann")
    team.plan_three_holes()
    team.allow("199.99")
    expect team.claim_hole("R1", "C").text_at("error") == "over_allowance"
    team.allow("200")
    expect team.claim_hole("R1", "C").status() == 201
    expect team.at_risk() == "200.00"

    // While the allowance is exceeded, even a certain hole is refused.
    team.allow("150")
    expect team.claim_hole("R2", "A").text_at("error") == "over_allowance"
    team.allow("200")
    expect team.claim_hole("R2", "A").status() == 201
  })
}

test "when two rigs race for one hole, or for the last of the allowance, one wins" {
  with_server(() => {
    team = new_team("ann")
    team.plan_three_holes()
    team.plan("D", 200, drill_if: `[{"misses":["A"]}]`)
    claims = [("R1", "C"), ("R2", each("C", "D"))]
    statuses = simulate(only: [], () => {
      tasks.map_index(2, i => team.claim_hole(claims[i].0, claims[i].1).status())
    })

    expect statuses.sorted() == [201, 409] and team.at_risk() == "200.00"
  })
}

test "a crew reports its depth, and is free once the hole is finished" {
  with_server(() => {
    team = new_team("ann")
    team.plan_three_holes()
    expect team.claim_hole("R1", "A").status() == 201
    expect team.report("R1", "A", 0, "finished").text_at("error") == "no_core"
    for _ in 0..2 {
      expect team.report("R1", "A", 40).json_at("depth") == "40.00"
    }

    expect team.report("R1", "A", 39).text_at("error") == "too_shallow"
    expect team.report("R1", "A", 101).text_at("error") == "too_deep"
    expect team.report("R2", "A", 50).text_at("error") == "not_on_hole"
    for person in [team.geologist, team.other_crew] {
      expect person.post("{team.at}/rigs/R1/reports", `{"hole":"A","depth":50}`).status() == 403
    }

    expect team.report("R1", "A", 100).contains("finished_at")
    expect team.claim_hole("R2", "A").text_at("error") == "hole_finished"

    // Bad ground can end a hole early.
    expect team.claim_hole("R1", "B").status() == 201
    expect team.report("R1", "B", 70, "finished").contains("finished_at")
  })
}

test "a gamble's drilled meters still count once its rig has left" {
  with_server(() => {
    team = new_team("ann")
    team.plan_three_holes()
    team.allow("200")
    expect team.claim_hole("R1", "C").status() == 201
    expect team.report("R1", "C", 60, "released").status() == 200
    expect team.at_risk() == "60.00"

    // The next rig adds only the 140 m that are left.
    expect team.claim_hole("R2", "C").json_at("depth") == "60.00"
    expect team.report("R2", "C", 200).status() == 200
    expect team.at_risk() == "200.00"
  })
}

// Two rigs each claim a gamble and report on it, but the allowance only covers one.
fn gamble_and_report(team: Team) -> List<Reply> {
  tasks.map_index(2, i => {
    (rig, hole) = [("R1", "C"), ("R2", "D")][i]
    _ = team.claim_hole(rig, hole)
    team.report(rig, hole, 30)
  })
}

test "whatever fails, acknowledged meters are kept and a retry counts nothing twice" {
  with_server(() => {
    team = new_team("ann")
    team.plan_three_holes()
    team.plan("D", 200, drill_if: `[{"misses":["A"]}]`)
    for i, reply in simulate(() => gamble_and_report(team)) {
      if reply.end is :status(200) {
        crew = if i == 0 { team.crew } else { team.other_crew }
        expect crew.get("{team.at}/holes/{reply.text_at("name")}").body == reply.body
      }
    }

    expect gamble_and_report(team).map(reply => reply.status()).sorted() == [200, 409]
    depths = ["C", "D"].map(hole => team.manager.get("{team.at}/holes/{hole}").json_at("depth"))
    expect depths.sorted() == ["0.00", "30.00"] and team.at_risk() == "200.00"
  })
}
