// What an idle rig is advised to do, and the chances that its claims record.
import server/scenarios { kill, start }
import ../main { with_server }
import ./team {
  Team, fields, hit, if_hits, items, miss, team_at_the_lab, team_awaiting_results,
  team_stepping_out, team_that_finished,
}

with scenarios

test "an idle rig is advised, and a canceled hole is no longer offered" {
  with_server(() => {
    team = team_awaiting_results()
    path = "{team.at}/rigs/R2/advice"
    advice = team.other_crew.get(path)
    expect advice.text_at("recommended.action") == "gamble"
    expect advice.json_at("recommended.chance_percent") == "75.00"
    expect team.crew.get(path).status() == 403

    expect team.claim_hole("R2", "C").status() == 201
    expect team.other_crew.get(path).text_at("error") == "rig_busy"
    expect team.report("R2", "C", 10, "released").status() == 200

    for hole in ["A", "B"] { expect team.record(hole, miss).status() == 200 }
    expect team.other_crew.get(path).body
      == `{"recommended":null,"choices":[],"spare_meters":300.00}`
  })
}

test "a hole two steps out has the same chance in advice and in the manager's report" {
  with_server(() => {
    team = team_stepping_out(meters_of_b: 300)
    team.allow("300")
    advice = team.advice()
    expect advice.text_at("choices.1.hole") == "C"
    expect advice.json_at("choices.1.chance_percent") == "9.00"
    expect team.claim_hole("R1", "C").status() == 201
    expect team.manager.get("{team.at}/gambles").json_at("gambles.0.chance_percent") == "9.00"
  })
}

// R1's choice for a hole that it can't wait for, as its chance and whether that's exact.
fn Team.chance_of(self, hole: Str) -> Text {
  choice = items(@advice(), "choices").first_where(it => it.text_at("hole") == hole)
    else panic("it isn't offered")
  fields(choice, ["chance_percent", "is_chance_exact"])
}

test "a chance that's only a floor says so, in advice and for good in the report" {
  with_server(() => {
    team = team_that_finished([])
    for n in 1..=12 {
      drill_if: Text = if n == 1 { "[]" } else { if_hits("H{n - 1}") }
      team.plan("H{n}", drill_if: drill_if, odds: 90)
    }

    expect ["H1", "H11", "H12"].map(hole => team.chance_of(hole))
      == ["100.00 true", "34.87 true", "0.00 false"]
    expect team.claim_hole("R2", "H12").status() == 201
    expect team.report("R2", "H12", 0, "released").status() == 200
    team.drill("R1", "H1")
    expect team.record("H1", hit).status() == 200
    expect team.chance_of("H12") == "34.87 true"
    expect team.claim_hole("R1", "H12").status() == 201

    kill()
    start([])
    expect team.gambles(["rig", "chance_percent", "is_chance_exact"])
      == ["R2 0.00 false", "R1 34.87 true"]
  })
}

test "the manager's report allows for a result that would stop another rig" {
  with_server(() => {
    team = team_stepping_out()
    expect team.claim_hole("R2", "B").status() == 201
    expect team.claim_hole("R1", "C").status() == 201
    gambles = team.manager.get("{team.at}/gambles")
    expect gambles.text_at("gambles.1.hole") == "C"
    expect gambles.json_at("gambles.1.chance_percent") == "9.00"
  })
}

test "once a line of step-outs has missed, no rig is sent further along it" {
  with_server(() => {
    team = team_stepping_out(meters_of_b: 300)
    team.allow("300")
    team.plan("D", 300, 300, if_hits("C"))
    expect team.record("A", miss).status() == 200

    // B is canceled, and C and D are stranded.
    expect team.choices().is_empty() and team.advice().json_at("recommended") == "null"

    // F is listed, but Z has no chance of a hit. So it's no use standing by for E's result.
    team.finish("E")
    team.finish("Z", odds: 0)
    team.plan("F", drill_if: `[{"hits":["Z","E"]}]`)
    expect team.advice().json_at("choices.0.chance_percent") == "0.00"
    expect team.advice().json_at("recommended") == "null"

    // G is dearer than F, but has a chance.
    team.plan("G", 400, 1_000, if_hits("E"))
    expect team.advice().text_at("choices.0.hole") == "F"
    expect team.advice().text_at("recommended.hole") == "G"
  })
}

test "a crew is shown a hole's odds, where another's chance rests on that one alone" {
  with_server(() => {
    team = team_awaiting_results()
    expect team.record("B", miss).status() == 200
    expect team.replan("A", `{"odds_percent":37}`).status() == 200
    expect team.advice().json_at("choices.0.chance_percent") == "37.00"
  })
}

test "a wait for a long shot costs nearly as much as the next one" {
  with_server(() => {
    team = team_that_finished([])
    team.finish("A", odds: 10)
    team.finish("B", 200, odds: 90)
    team.allow("0")
    team.plan("X", drill_if: if_hits("A"))
    team.plan("Y", drill_if: if_hits("B"))
    expect team.make_due("A", 20).status() == 200
    expect team.choices() == ["wait X 10.00 41800.00", "wait Y 90.00 42000.00"]
    expect team.suggestions() == ["B 8000.00 20800.00, then wait Y 90.00 13000.00"]
    expect team.rush("A").status() == 200
    expect team.choices() == ["wait X 10.00 38800.00", "wait Y 90.00 42000.00"]
  })
}

test "waits that fail pass on to the next, until there's a certain hole" {
  with_server(() => {
    team = team_at_the_lab()
    expect team.withdraw("C").status() == 200
    team.finish("P")
    for (hole, source) in [("X", "A"), ("Y", "B"), ("Y2", "B"), ("Z", "P")] {
      team.plan(hole, drill_if: if_hits(source))
    }

    for (hole, days) in [("A", 10), ("B", 20), ("P", 40)] {
      expect team.make_due(hole, days).status() == 200
    }

    expect team.choices() == [
      "gamble X 50.00 35000.00",
      "gamble Y 50.00 35000.00",
      "gamble Y2 50.00 35000.00",
      "gamble Z 50.00 35000.00",
      "wait X 50.00 40000.00",
      "wait Y 50.00 60000.00",
      "wait Y2 50.00 60000.00",
      "wait Z 50.00 80000.00",
    ]

    team.plan("certain")
    expect team.choices().filter(choice => choice.starts_with("wait")) == [
      "wait X 50.00 20000.00",
      "wait Y 50.00 40000.00",
      "wait Y2 50.00 40000.00",
      "wait Z 50.00 80000.00",
    ]

    expect team.suggestions().is_empty()
  })
}
