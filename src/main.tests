// These tests run the real server on a simulated network, disk and clock, and try every route for
// leaks and broken rules. Each feature's own scenes are in scenes/.
import server/access_test { Customer }
import server/request_search
import server/scenarios { Reply }
import server/two_worlds
import ./scenes/team {
  Team, if_hits, join, miss, new_rig, new_team, rush_terms, team_awaiting_results,
}

pub fn with_server(scene: fn()) { scenarios.run(main, scene) }

// Gives A and B their cutoff, A a grade that hits it, R2 its prices, and B a rush at that price.
fn Team.set_secrets(self, cutoff: Str, grade: Str, price: Str) -> Reply {
  for hole in ["A", "B"] {
    expect @replan(hole, `{"cutoff":N}`.replace("N", cutoff)).status() == 200
  }

  expect @record("A", `{"grade":N}`.replace("N", grade)).status() == 200
  rush = `{"days":5,"price_per_meter":N,"budget":N00}`
  expect @change_rush(rush.replace("N", price)).status() == 200
  expect @rush("B").status() == 200
  prices = `{"price_per_meter":N,"standby_per_day":N,"move_fee":N,"move_per_km":N}`
  @manager.patch("{@at}/rigs/R2", prices.replace("N", price))
}

test "nothing that a crew is sent depends on a grade, a cutoff, a fee or another rig's prices"
    with scenarios {
  set_time_limit(5m)

  two_worlds.run(with_server, worlds => {
    team = team_awaiting_results()
    _ = worlds.secretly_either(
      owner: team.manager,
      outsiders: [team.crew],
      () => team.set_secrets("0.5", "0.5", "3"),
      () => team.set_secrets("7.25", "900", "90000"),
    )

    // R2 gambles on D. That leaves R1 to drill C, or to wait for E or gamble on it.
    team.plan("D", 100, 3_000, `[{"hits":["A","B"]}]`)
    team.plan("E", 100, 4_000, `[{"hits":["A","D"]}]`)
    expect team.claim_hole("R2", "D").status() == 201
    expect team.report("R2", "D", 30).status() == 200
    expect team.advice().int_at("choices.size") == 3

    expect team.claim_hole("R1", "E").status() == 201
    expect team.crew.get("{team.at}/rigs/R1").text_at("hole.name") == "E"
    expect team.report("R1", "E", 10, "released").status() == 200

    // The rigs share a hole, so R1's own replies have a job of R2's.
    expect team.report("R2", "D", 40, "released").status() == 200
    expect team.claim_hole("R1", "D").int_at("jobs.size") == 2
    expect team.report("R1", "D", 50, "released").status() == 200
    expect team.claim_hole("R2", "D").status() == 201
    expect team.crew.post("{team.at}/holes/B/result/rush", "").status() == 403
    worlds.also_get(["{team.at}/holes?status=certain", "{team.at}/holes?status=undecided"])
  })
}

fn set_up_customer(name: Str) -> Customer {
  team = new_team(name)
  Team { at, manager, geologist, crew, other_crew } = team

  // A leak is recognized by the customer's name.
  team.plan("{name}-hole", 50)
  far_rig = new_rig.replace("NAME", "{name}-rig").replace(`"east":0`, `"east":1000000`)
  expect manager.post("{at}/rigs", far_rig).status() == 201
  expect manager.get("{at}/holes/{name}-hole").status() == 200
  expect manager.get("{at}/rigs/{name}-rig/advice").status() == 200

  team.plan("{name}-held", 50)
  team.plan("{name}-later", 50)
  drill_if = `{"drill_if":[{"hits":["NAME-hole"],"misses":["NAME-held"]}]}`.replace("NAME", name)
  expect team.replan("{name}-later", drill_if).status() == 200

  team.plan_three_holes()
  new_plan = `{"meters":150,"position":{"east":5,"north":5},"cutoff":2,"odds_percent":30,`
    + `"drill_if":[{"hits":["A","B"]},{"hits":["B"],"misses":["A"]}]}`
  expect team.replan("C", new_plan).status() == 200
  team.plan("D", 50)
  expect team.replan("D", `{"drill_if":[{"hits":["A"],"misses":["B"]}]}`).status() == 200
  team.drill("R1", "A")
  expect team.record("A", miss).status() == 200
  team.drill("R1", "B")
  expect team.claim_hole("R1", "C").status() == 201
  expect team.report("R1", "C", 50, "released").status() == 200
  expect team.claim_hole("R2", "C").status() == 201
  expect team.lose_result("B").status() == 200
  for hole in ["E", "F"] { team.finish(hole) }
  expect team.make_due("E", 30).status() == 200
  team.plan("{name}-far", 1_000, 1_000_000, if_hits("F"))

  // Both customers have an R1, so a view of it shows a leak by the name of the hole that it's on.
  expect team.claim_hole("R1", "{name}-held").status() == 201
  expect team.report("R1", "{name}-held", 10).status() == 200
  expect manager.get("{at}/rigs/R1").contains("{name}-held")
  spare = join(manager, at, "{name}-spare", `{"role":"manager"}`)
  expect team.change_rush(rush_terms).status() == 200
  expect manager.get("{at}/rigs/{name}-rig/rushes").contains("{name}-far")
  expect team.rush("E").status() == 200

  // A claim or a report only works once, so other tests try those as the wrong people.
  route = "/campaigns/:campaign"
  rig_work = "{route}/rigs/:rig/claims {route}/rigs/:rig/reports"
  Customer {
    people: [manager, geologist, crew, other_crew],
    refused: [
      (geologist, "PATCH {route}"),
      (geologist, "{route}/people/*"),
      (geologist, "{route}/gambles"),
      (geologist, "POST PATCH {route}/rigs/* except {rig_work}"),
      (crew, "POST PUT PATCH DELETE {route}/* except {rig_work}"),
      (crew, "{route}/people/*"),
      (crew, "{route}/gambles"),
      (crew, "{route}/rigs/:rig/rushes"),
    ],
    leavers: [(spare, manager.new_request("DELETE", "{at}/people/{name}-spare", ""))],
  }
}

test "each route keeps campaigns apart" with scenarios {
  set_time_limit(5m)

  access_test.run(with_server, set_up_customer, [
    // A manager may seat any account by its name, since a crew works for several companies.
    :shared_input("PUT /campaigns/:campaign/people/:name", "name"),

    // Two campaigns may choose the same name for something new.
    :shared_input("POST /campaigns/:campaign/holes", "name"),
    :shared_input("POST /campaigns/:campaign/rigs", "name"),
  ])
}

test "no sequence of requests breaks a rule" (seed: request_search.Seed) with scenarios {
  set_time_limit(120s)

  request_search.run(with_server, seed, set_up_customer)
}
