// Results' dates, rush orders, and the rushes that are suggested.
import tasks
import time
import server/scenarios { day, kill, move_clock, start }
import ../main { with_server }
import ./team { Team, hit, if_hits, team_at_the_lab, team_that_finished }

with scenarios

test "advice goes by each result's own date" {
  with_server(() => {
    team = team_at_the_lab()
    expect team.choices() == ["gamble C 75.00 20100.00", "wait C 75.00 42450.00"]
    expect team.make_due("A", 3).text_at("name") == "A"
    expect team.choices() == ["gamble C 75.00 8100.00", "wait C 75.00 24450.00"]
    expect team.make_due("B", 40).status() == 200
    expect team.choices() == ["gamble C 75.00 21100.00", "wait C 75.00 43450.00"]

    for days in [-1, 366] {
      refused = team.make_due("B", days)
      expect refused.status() == 400 and refused.text_at("error") == "bad_date"
      expect team.make_due("C", days).text_at("error") == "not_finished"
    }

    expect team.make_due("Z", 3).text_at("error") == "no_such_hole"
    expect not team.geologist.get("{team.at}/holes/C").contains("due_at")
    expect not team.crew.get("{team.at}/holes").contains("due_at")
  })
}

test "lateness goes by a result's date, and lab_days only moves one that wasn't set" {
  with_server(() => {
    team = team_at_the_lab()
    expect team.make_due("A", 10).status() == 200
    move_clock(day * 12)
    expect team.choices().has("wait C 75.00 11450.00")
    expect team.rush("A").text_at("error") == "no_sooner"
    move_clock(day * 6)
    expect team.rush("A").status() == 200

    (a, b) = (team.due_at("A"), team.due_at("B"))
    expect team.manager.patch(team.at, `{"lab_days":30}`).status() == 200
    expect team.due_at("A") == a and team.due_at("B") == b + day * 9
    expect team.status("C") == "undecided"
  })
}

test "a rush brings a result forward for a fee, which may just fit the budget" {
  with_server(() => {
    team = team_at_the_lab()
    expect team.suggestions() == [
      "A 4000.00 8000.00, then gamble C 75.00 8100.00",
      "B 8000.00 4000.00, then gamble C 75.00 8100.00",
    ]

    then = team.manager.get("{team.at}/rigs/R1/rushes").json_at("rushes.0.then")
    expect team.rush("A").json_at("geology.rush_fee") == "4000.00"
    expect team.advice().json_at("recommended") == then
    expect team.suggestions().is_empty()
    expect team.rush("B").json_at("geology.rush_fee") == "8000.00"
    expect team.choices() == ["gamble C 75.00 3100.00", "wait C 75.00 10450.00"]
    expect team.change_rush(`{"price_per_meter":60}`).status() == 200

    kill()
    start([])
    ledger = team.manager.get("{team.at}/gambles")
    expect ledger.int_at("rushes.size") == 2
    expect ledger.text_at("rushes.0.hole") == "A" and ledger.json_at("rushes.0.fee") == "4000.00"
    expect ledger.text_at("rushes.1.hole") == "B" and ledger.json_at("rushes.1.fee") == "8000.00"
    expect time.parse(ledger.text_at("rushes.0.ordered_at")) == team.due_at("A") - day * 5
    expect ledger.json_at("rush_fees") == "12000.00"
    expect ledger.json_at("totals") == `{"open":0.00,"won":0.00,"lost":0.00}`

    expect team.make_due("A", 9).json_at("geology.rush_fee") == "4000.00"
    expect not team.crew.get("{team.at}/holes").contains("rush")
  })
}

test "a rush is refused for the first reason that applies" {
  with_server(() => {
    team = team_at_the_lab()
    expect team.change_rush(`{"budget":11999.99}`).status() == 200
    expect team.rush("A").status() == 200
    expect team.rush("A").text_at("error") == "already_rushed"
    expect team.rush("B").text_at("error") == "over_budget"
    expect team.make_due("B", 5).status() == 200
    expect team.rush("B").text_at("error") == "no_sooner"
    expect team.rush("C").text_at("error") == "not_finished"

    expect not team.lose_result("A").contains("due_at")
    for refused in [team.rush("A"), team.make_due("A", 3), team.make_due("A", 366)] {
      expect refused.status() == 409 and refused.text_at("error") == "result_lost"
    }

    recorded = team.record("A", hit)
    expect not recorded.contains("due_at")
      and recorded.json_at("hole.geology.rush_fee") == "4000.00"
    for refused in [team.rush("A"), team.make_due("A", 3), team.make_due("A", 366)] {
      expect refused.status() == 409 and refused.text_at("error") == "has_result"
    }

    expect team.manager.get("{team.at}/gambles").json_at("rush_fees") == "4000.00"
  })
}

test "when two orders race for one result, or for the last of the budget, one wins" {
  with_server(() => {
    team = team_at_the_lab()
    expect team.change_rush(`{"budget":8000}`).status() == 200
    holes = ["A", each("A", "B")]
    statuses = simulate(only: [], () => tasks.map_index(2, i => team.rush(holes[i]).status()))
    expect statuses.sorted() == [200, 409]
    expect team.geologist.get("{team.at}/holes").body.count("rush_fee") == 1
  })
}

test "crews have no part in rushes, and orders outlast the terms" {
  with_server(() => {
    team = team_at_the_lab()
    crew = Team { ..team, geologist: team.crew }
    expect crew.make_due("A", 3).status() == 403 and crew.rush("A").status() == 403
    expect team.crew.get("{team.at}/rigs/R1/rushes").status() == 403
    expect team.geologist.get("{team.at}/rigs/R9/rushes").text_at("error") == "no_such_rig"

    due_at = team.rush("A").text_at("geology.due_at")
    expect team.change_rush(`{"budget":0,"price_per_meter":0}`).status() == 200
    expect team.rush("B").text_at("error") == "over_budget"
    expect team.change_rush("null").status() == 200
    expect team.rush("A").text_at("error") == "already_rushed"
    expect team.rush("B").text_at("error") == "no_rush" and team.suggestions().is_empty()
    hole = team.geologist.get("{team.at}/holes/A")
    expect hole.text_at("geology.due_at") == due_at
      and hole.json_at("geology.rush_fee") == "4000.00"
  })
}

// R2's gamble on D stays as it was.
fn expect_choices_for_e(team: Team, choices: [Text]) {
  expect team.choices() == choices
  expect team.manager.get("{team.at}/gambles").json_at("gambles.0.chance_percent") == "50.00"
  expect team.at_risk() == "600.00"
  expect team.geologist.get("{team.at}/rigs/R2/rushes").text_at("error") == "rig_busy"
}

test "a date or a rush decides whether a rig could be stopped, and changes no gamble" {
  with_server(() => {
    team = team_at_the_lab()
    expect team.withdraw("C").status() == 200
    team.plan("D", 600, drill_if: if_hits("A"), odds: 90)
    team.plan("E", 300, drill_if: if_hits("D"))
    expect team.claim_hole("R2", "D").status() == 201
    expect_choices_for_e(team, ["gamble E 45.00 58500.00", "wait E 45.00 72000.00"])
    expect team.make_due("A", 31).status() == 200
    expect_choices_for_e(team, ["gamble E 90.00 75000.00", "wait E 90.00 102000.00"])
    expect team.rush("A").status() == 200
    expect_choices_for_e(team, ["gamble E 45.00 42500.00", "wait E 45.00 56000.00"])
  })
}

test "no rush is suggested that leaves the rig standing for the same result" {
  with_server(() => {
    team = team_that_finished([])
    team.finish("A", odds: 10)
    team.finish("B", 400, odds: 90)
    team.plan("X", drill_if: `[{"hits":["A","B"]}]`)
    team.plan("Y", drill_if: if_hits("B"))
    for allowance in ["1000", "0"] {
      team.allow(allowance)
      expect team.suggestions() == []
    }

    expect team.rush("A").status() == 200
    expect team.choices() == ["wait X 9.00 39408.00", "wait Y 90.00 42000.00"]
  })
}

test "no rush is suggested for a result that can confirm nothing" {
  with_server(() => {
    team = team_that_finished(["A", "L", "B"])
    team.allow("0")
    team.plan("W", drill_if: `[{"hits":["A","L"]},{"hits":["B"]}]`)
    expect team.lose_result("L").status() == 200
    expect team.make_due("A", 60).status() == 200
    expect team.suggestions() == ["B 4000.00 12000.00, then wait W 50.00 65000.00"]
  })
}

test "over the allowance, no rush is suggested that couldn't free any of it" {
  with_server(() => {
    team = team_that_finished(["A"])
    team.allow("100")
    team.finish("B", drill_if: if_hits("A"))
    team.allow("50")
    expect team.make_due("A", 60).status() == 200
    team.plan("D", drill_if: if_hits("B"))
    expect team.suggestions() == []

    team.plan("E", drill_if: if_hits("A"))
    expect team.suggestions() == ["A 4000.00 51000.00, then wait E 50.00 26000.00"]
  })
}
