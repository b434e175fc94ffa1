// Recording results, and the holes that they confirm or cancel.
import tasks
import server/scenarios { day, kill, start, wait }
import ../main { with_server }
import ./team {
  effects_in, fields, hit, if_hits, miss, team_awaiting_results, team_stepping_out,
  team_that_finished,
}

with scenarios

test "either hit confirms the third hole, and frees the allowance" {
  with_server(() => {
    team = team_awaiting_results()
    expect team.claim_hole("R1", "C").status() == 201
    expect team.record("A", miss).json_at("effects.canceled") == "[]"

    wait(day * 28)  // B's result is a week late, which isn't a miss.
    expect team.status("C") == "undecided" and team.at_risk() == "200.00"
    expect team.record("B", hit).json_at("effects.confirmed") == `["C"]`
    expect team.status("C") == "certain" and team.at_risk() == "0.00"
    expect not team.crew.get("{team.at}/holes").contains("grade")
  })
}

test "two misses cancel the third hole, and its rig reports that it's leaving" {
  with_server(() => {
    team = team_awaiting_results()
    expect team.claim_hole("R1", "C").status() == 201
    expect team.record("A", miss).status() == 200
    effects = team.record("B", miss).json_at("effects")
    expect effects
      == `{"confirmed":[],"canceled":["C"],"reopened":[],"rigs_to_stop":["R1"],`
        + `"stranded":[],"rigs_on_stranded":[]}`
    expect team.crew.get("{team.at}/rigs/R1").text_at("hole.status") == "canceled"

    expect team.report("R1", "C", 35, "released").json_at("depth") == "35.00"
    expect team.report("R1", "C", 50).text_at("error") == "not_on_hole"
    expect team.claim_hole("R1", "C").text_at("error") == "hole_canceled"

    // The manager sees that it cost a move of 2 km and 35 m of drilling.
    kill()
    start([])
    ledger = team.manager.get("{team.at}/gambles")
    expect ledger.text_at("gambles.0.outcome") == "lost"
    expect ledger.json_at("totals") == `{"open":0.00,"won":0.00,"lost":4200.00}`
    expect team.crew.get("{team.at}/gambles").status() == 403
  })
}

test "a crew that hears of a cancellation can still report its last meters" {
  with_server(() => {
    team = team_stepping_out()
    expect team.claim_hole("R2", "B").status() == 201
    expect team.report("R2", "B", 40).status() == 200
    expect team.record("A", miss).status() == 200

    told = team.report("R2", "B", 40)
    expect told.text_at("status") == "canceled"
    expect team.report("R2", "B", 55, "released").status() == 200
    expect told.text_at("rig") == "R2"
    expect team.other_crew.get("{team.at}/rigs/R2/advice").status() == 200
    expect team.manager.get("{team.at}/gambles").json_at("totals.lost") == "6010.00"
  })
}

test "a result needs a finished hole, and only changes by a correction" {
  with_server(() => {
    team = team_awaiting_results()
    expect team.record("C", hit).text_at("error") == "not_finished"
    expect team.crew.put("{team.at}/holes/A/result", hit).status() == 403

    expect team.record("A", hit).json_at("effects.confirmed") == `["C"]`
    expect team.record("A", hit).json_at("effects.confirmed") == "[]"
    expect team.record("A", miss).text_at("error") == "has_result"
    corrected = team.record("A", `{"grade":0.1,"is_correction":true}`)
    expect corrected.json_at("effects.reopened") == `["C"]`
  })
}

test "only another grade is told to send is_correction, once a result has arrived" {
  with_server(() => {
    team = team_that_finished(["A"])
    expect team.record("A", hit).status() == 200
    for refused in [team.make_due("A", 3), team.rush("A"), team.lose_result("A")] {
      expect refused.status() == 409 and refused.text_at("error") == "has_result"
      expect refused.text_at("message") == "That hole's result has already been recorded."
    }

    other = team.record("A", miss)
    expect other.status() == 409 and other.text_at("error") == "has_result"
    expect other.text_at("message")
      == "That hole has a different result. Send is_correction to replace it."
  })
}

test "a claim that races a canceling result is either refused or told to stop" {
  with_server(() => {
    team = team_awaiting_results()
    expect team.record("A", miss).status() == 200
    replies = simulate(only: [], () => tasks.map_index(2, i => {
      if i == 0 { team.claim_hole("R1", "C") } else { team.record("B", miss) }
    }))

    if replies[1].json_at("effects.rigs_to_stop") == `["R1"]` {
      expect replies[0].status() == 201
    } else {
      expect replies[0].text_at("error") == "hole_canceled"
    }
  })
}

test "a grade that races the mark of its loss is always kept" {
  with_server(() => {
    team = team_stepping_out()
    replies = simulate(only: [], () => tasks.map_index(2, i => {
      if i == 0 { team.record("A", hit) } else { team.lose_result("A") }
    }))

    expect replies[0].status() == 200
    expect replies[1].status() == 200 or replies[1].text_at("error") == "has_result"
    expect team.geologist.get("{team.at}/holes/A").json_at("geology.is_result_lost") == "false"
    expect team.status("B") == "certain"
  })
}

test "a lower cutoff on an awaited hole can win a gamble, which isn't marked as replanned" {
  with_server(() => {
    team = team_that_finished(["A"])
    team.finish("B", drill_if: if_hits("A"))
    expect team.replan("A", `{"cutoff":0.5}`).status() == 200
    expect effects_in(team.record("A", `{"grade":0.7}`)) == [`confirmed ["B"]`]
    expect team.gambles(["outcome", "cost", "is_replanned"]) == ["won 10000.00 false"]
  })
}

test "canceled holes are listed in order of name, and their rigs in the same order" {
  with_server(() => {
    team = team_that_finished(["A"])
    for hole in ["Z", "H2", "H10"] { team.plan(hole, drill_if: if_hits("A")) }
    expect team.claim_hole("R1", "Z").status() == 201
    expect team.claim_hole("R2", "H10").status() == 201
    expect effects_in(team.record("A", miss))
      == [`canceled ["H10","H2","Z"]`, `rigs_to_stop ["R2","R1"]`]
  })
}

test "a correction can exceed the allowance with no gamble, which stops claims until it's freed" {
  with_server(() => {
    team = team_that_finished(["A", "P"])
    team.plan("B", 1_200, drill_if: `[{"hits":["A"]},{"hits":["P"]}]`)
    team.plan("C")
    expect team.record("A", hit).status() == 200
    expect team.claim_hole("R1", "B").status() == 201
    expect effects_in(team.record("A", `{"grade":0.2,"is_correction":true}`)) == [`reopened ["B"]`]

    ledger = team.manager.get("{team.at}/gambles")
    expect fields(ledger, ["meters_at_risk", "gambles"]) == "1200.00 []"
    expect team.claim_hole("R2", "C").text_at("error") == "over_allowance"
    advice = team.other_crew.get("{team.at}/rigs/R2/advice")
    expect fields(advice, ["choices", "spare_meters"]) == "[] -200.00"

    expect team.record("P", hit).status() == 200
    expect team.claim_hole("R2", "C").status() == 201
  })
}
