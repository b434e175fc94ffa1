// Who drilled each hole, and what it cost.
import server/scenarios { Reply, kill, start }
import ../main { with_server }
import ./team { Team, fields, items, miss, part_of, team_that_finished, team_with_two_contracts }

with scenarios

// Each of a hole's jobs, as its rig, its stretch and any costs.
fn jobs_in(hole: Reply) -> List<Text> {
  names: List<Str> = ["rig", "from_depth", "to_depth", "move_cost", "drilling_cost", "cost"]
  items(hole, "jobs").map(job => fields(job, names.filter(name => job.body.contains("\"{name}\""))))
}

// R1 drills A to 40 m, and R2 to 72.5 m. R1 then finishes it, at a higher price.
fn Team.share_a_hole(self) {
  expect @claim_hole("R1", "A").status() == 201
  expect @report("R1", "A", 40, "released").status() == 200
  expect @claim_hole("R2", "A").status() == 201
  expect @as_rig("R2", "reports", `{"hole":"A","depth":72.5,"leaving":"released"}`).status() == 200
  expect @manager.patch("{@at}/rigs/R1", `{"price_per_meter":120}`).status() == 200
  @drill("R1", "A")
}

test "a claim adds a job, which grows with each report" {
  with_server(() => {
    team = team_with_two_contracts().run_by_manager()
    unclaimed = team.manager.get("{team.at}/holes/A")
    expect unclaimed.json_at("jobs") == "[]" and unclaimed.json_at("total_cost") == "0.00"
    expect jobs_in(team.claim_hole("R1", "A")) == ["R1 0.00 0.00 600.00 0.00 600.00"]

    so_far: List<Text> = ["R1 0.00 40.00 600.00 4000.00 4600.00"]
    for _ in 0..2 {
      reported = team.report("R1", "A", 40)
      expect jobs_in(reported) == so_far and reported.json_at("total_cost") == "4600.00"
    }

    rig = team.manager.get("{team.at}/rigs/R1")
    expect jobs_in(part_of(rig, "hole")) == so_far and rig.json_at("hole.total_cost") == "4600.00"
    expect jobs_in(part_of(team.manager.get("{team.at}/rigs"), "rigs.0.hole")) == so_far

    finished = team.report("R1", "A", 100)
    expect jobs_in(finished) == ["R1 0.00 100.00 600.00 10000.00 10600.00"]
    expect finished.json_at("total_cost") == "10600.00"
    expect team.manager.get("{team.at}/gambles").json_at("gambles") == "[]"
  })
}

test "a hole that changed rigs shows each stretch at the prices of its claim" {
  with_server(() => {
    team = team_with_two_contracts()
    team.run_by_manager().share_a_hole()
    kill()
    start([])
    hole = team.geologist.get("{team.at}/holes/A")
    expect hole.json_at("total_cost") == "13083.22"
    expect jobs_in(hole) == [
      "R1 0.00 40.00 600.00 4000.00 4600.00",
      "R2 40.00 72.50 850.00 4333.22 5183.22",
      "R1 72.50 100.00 0.00 3300.00 3300.00",
    ]
  })
}

test "a job that drilled nothing still costs its move" {
  with_server(() => {
    team = team_with_two_contracts().run_by_manager()
    expect team.claim_hole("R2", "A").status() == 201
    expect team.report("R2", "A", 0, "released").status() == 200
    expect team.claim_hole("R1", "A").status() == 201
    expect team.report("R1", "A", 80, "finished").status() == 200
    list = team.manager.get("{team.at}/holes")
    expect jobs_in(part_of(list, "holes.0"))
      == ["R2 0.00 0.00 850.00 0.00 850.00", "R1 0.00 80.00 600.00 8000.00 8600.00"]
    expect list.json_at("holes.0.total_cost") == "9450.00"
  })
}

test "a canceled or withdrawn hole keeps its job, which agrees with the report" {
  with_server(() => {
    team = team_with_two_contracts().run_by_manager()
    team.drill("R1", "A")
    expect team.claim_hole("R1", "B").status() == 201
    expect team.report("R1", "B", 60).status() == 200
    expect team.record("A", miss).status() == 200

    for hole in [team.report("R1", "B", 75, "released"), team.withdraw("B")] {
      expect hole.text_at("status") == "canceled"
      expect jobs_in(hole) == ["R1 0.00 75.00 700.00 7500.00 8200.00"]
      expect hole.json_at("total_cost") == "8200.00"
      ledger = team.manager.get("{team.at}/gambles")
      expect ledger.text_at("gambles.0.outcome") == "lost"
      for field in ["rig", "claimed_at", "move_cost", "drilling_cost", "cost"] {
        expect hole.json_at("jobs.0.{field}") == ledger.json_at("gambles.0.{field}")
      }
    }
  })
}

test "a crew sees what its own job has cost" {
  with_server(() => {
    team = team_with_two_contracts()
    expect team.claim_hole("R1", "A").status() == 201
    hole = team.report("R1", "A", 40)
    expect jobs_in(hole) == ["R1 0.00 40.00 600.00 4000.00 4600.00"]
    expect hole.json_at("total_cost") == "4600.00" and not hole.contains("geology")
  })
}

test "a crew sees what another rig drilled, but not what it charged" {
  with_server(() => {
    team = team_with_two_contracts()
    team.share_a_hole()
    hole = team.crew.get("{team.at}/holes/A")
    expect hole.json_at("total_cost") == "7900.00"
    expect jobs_in(hole) == [
      "R1 0.00 40.00 600.00 4000.00 4600.00",
      "R2 40.00 72.50",
      "R1 72.50 100.00 0.00 3300.00 3300.00",
    ]

    list = team.other_crew.get("{team.at}/holes")
    expect jobs_in(part_of(list, "holes.0"))
      == ["R1 0.00 40.00", "R2 40.00 72.50 850.00 4333.22 5183.22", "R1 72.50 100.00"]
    expect list.json_at("holes.0.total_cost") == "5183.22"
  })
}

test "a rush's fee is in the total for good, but a crew can't tell that there was one" {
  with_server(() => {
    everyone = team_with_two_contracts()
    (team, crew) = (everyone.run_by_manager(), everyone.crew)
    team.drill("R1", "A")
    before = crew.get("{team.at}/holes/A")
    expect before.json_at("total_cost") == "10600.00"

    rushed = team.rush("A")
    expect jobs_in(rushed) == ["R1 0.00 100.00 600.00 10000.00 10600.00"]
    expect rushed.json_at("total_cost") == "14600.00"
    expect crew.get("{team.at}/holes/A").body == before.body

    expect team.change_rush(`{"price_per_meter":60}`).status() == 200
    expect team.lose_result("A").json_at("total_cost") == "14600.00"
    expect everyone.geologist.get("{team.at}/holes/A").json_at("total_cost") == "14600.00"
  })
}

test "someone who changes crews sees the costs of their new rig, and no longer of the old one" {
  with_server(() => {
    team = team_that_finished([])
    far_off = `{"position":{"east":3000,"north":4000}}`
    expect team.manager.patch("{team.at}/rigs/R2", far_off).status() == 200
    team.plan("A")
    expect team.claim_hole("R1", "A").status() == 201
    expect team.report("R1", "A", 40, "released").status() == 200
    team.drill("R2", "A")

    before = team.other_crew.get("{team.at}/holes/A")
    expect jobs_in(before) == ["R1 0.00 40.00", "R2 40.00 100.00 1000.00 6000.00 7000.00"]
    expect before.json_at("total_cost") == "7000.00"

    seat = `{"role":"crew","rig":"R1"}`
    expect team.manager.put("{team.at}/people/ann-other", seat).status() == 200
    after = team.other_crew.get("{team.at}/holes/A")
    expect jobs_in(after) == ["R1 0.00 40.00 0.00 4000.00 4000.00", "R2 40.00 100.00"]
    expect after.json_at("total_cost") == "4000.00"
  })
}
