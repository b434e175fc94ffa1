// A campaign and its people, for the tests that run the real server.
import json
import time
import server/scenarios { Reply, TestClient, anonymous, as_user, day }

pub fn sign_up(name: Str) -> TestClient {
  as_user(name).with_login(anonymous().post("/join", "name={name}&password={name}+password", :form))
}

pub const terms = `{"title":"North Ridge","allowance_meters":300,"lab_days":21}`

pub const new_rig = `{"name":"NAME","position":{"east":0,"north":0},"meters_per_day":20,`
  + `"price_per_meter":100,"standby_per_day":2000,"move_fee":500,"move_per_km":100}`

// A campaign with two rigs, one person in each role, and a second crew. `at` is its path.
pub data Team {
  at: Text,
  manager: TestClient,
  geologist: TestClient,
  crew: TestClient,
  other_crew: TestClient,
}

pub fn join(manager: TestClient, at: Str, name: Str, seat: Str) -> TestClient {
  client = sign_up(name)
  expect manager.put("{at}/people/{name}", seat).status() == 200
  client
}

pub fn new_team(name: Str) -> Team {
  manager = sign_up(name)
  at = "/campaigns/" + manager.post("/campaigns", terms.replace("North", name)).text_at("id")
  for rig in ["R1", "R2"] {
    expect manager.post("{at}/rigs", new_rig.replace("NAME", rig)).status() == 201
  }

  Team {
    at,
    manager,
    geologist: join(manager, at, "{name}-geologist", `{"role":"geologist"}`),
    crew: join(manager, at, "{name}-crew", `{"role":"crew","rig":"R1"}`),
    other_crew: join(manager, at, "{name}-other", `{"role":"crew","rig":"R2"}`),
  }
}

pub fn if_hits(hole: Str) -> Text { `[{"hits":["NAME"]}]`.replace("NAME", hole) }

pub const if_a_or_b_hits = `[{"hits":["A"]},{"hits":["B"]}]`

// Asks for a hole on a line that runs east from where the rigs start. Its cutoff is 1.
pub fn Team.try_plan(
  self,
  name: Str,
  meters: Int = 100,
  east: Int = 0,
  drill_if: Str = "[]",
  odds: Int = 50,
) -> Reply {
  position = `"position":{"north":0,"east":` + "{east}\}"
  rest = "\"cutoff\":1,\"odds_percent\":{odds},\"drill_if\":{drill_if}"
  @geologist.post("{@at}/holes", "\{\"name\":\"{name}\",\"meters\":{meters},{position},{rest}\}")
}

pub fn Team.plan(
  self,
  name: Str,
  meters: Int = 100,
  east: Int = 0,
  drill_if: Str = "[]",
  odds: Int = 50,
) {
  expect @try_plan(name, meters, east, drill_if, odds).status() == 201
}

// The brief's example: C is drilled only if A or B finds enough metal.
pub fn Team.plan_three_holes(self) {
  @plan("A")
  @plan("B", 100, 1_000)
  @plan("C", 200, 2_000, if_a_or_b_hits)
}

// Sends a request for a rig, as its crew.
pub fn Team.as_rig(self, rig: Str, route: Str, body: Str) -> Reply {
  crew = if rig == "R1" { @crew } else { @other_crew }
  crew.post("{@at}/rigs/{rig}/{route}", body)
}

pub fn Team.claim_hole(self, rig: Str, hole: Str) -> Reply {
  @as_rig(rig, "claims", json.object().put("hole", hole).finish())
}

pub fn Team.report(self, rig: Str, hole: Str, depth: Int, leaving: Str? = none) -> Reply {
  @as_rig(
    rig,
    "reports",
    json.object().put("hole", hole).put("depth", depth).put("leaving", leaving).finish(),
  )
}

pub fn Team.drill(self, rig: Str, hole: Str, depth: Int = 100) {
  expect @claim_hole(rig, hole).status() == 201
  expect @report(rig, hole, depth).status() == 200
}

// Plans a hole where the rigs start, and has R1 drill all of it.
pub fn Team.finish(self, hole: Str, meters: Int = 100, drill_if: Str = "[]", odds: Int = 50) {
  @plan(hole, meters, 0, drill_if, odds)
  @drill("R1", hole, meters)
}

pub const hit = `{"grade":1}`
pub const miss = `{"grade":0.2}`

pub fn Team.record(self, hole: Str, body: Str) -> Reply {
  @geologist.put("{@at}/holes/{hole}/result", body)
}

pub fn Team.lose_result(self, hole: Str) -> Reply {
  @geologist.post("{@at}/holes/{hole}/result/lost", "")
}

pub fn Team.replan(self, hole: Str, body: Str) -> Reply {
  @geologist.patch("{@at}/holes/{hole}", body)
}

pub fn Team.withdraw(self, hole: Str) -> Reply {
  @geologist.post("{@at}/holes/{hole}/withdraw", "")
}

pub fn Team.allow(self, meters: Str) {
  expect @manager.patch(@at, `{"allowance_meters":M}`.replace("M", meters)).status() == 200
}

pub const rush_terms = `{"days":5,"price_per_meter":40.00,"budget":12000.00}`

pub fn Team.change_rush(self, rush: Str) -> Reply { @manager.patch(@at, "\{\"rush\":{rush}\}") }

// Makes a hole's result due this many days from now.
pub fn Team.make_due(self, hole: Str, days: Int) -> Reply {
  body = json.object().put("due_at", Clock.now() + day * days).finish()
  @geologist.put("{@at}/holes/{hole}/result/due", body)
}

pub fn Team.rush(self, hole: Str) -> Reply { @geologist.post("{@at}/holes/{hole}/result/rush", "") }

// The same team, whose manager makes every request.
pub fn Team.run_by_manager(self) -> Team {
  Team { ..self, geologist: @manager, crew: @manager, other_crew: @manager }
}

// Reading what the server says.

// The object at this path, as if it were a reply of its own.
pub fn part_of(reply: Reply, path: Str) -> Reply { Reply { ..reply, body: reply.json_at(path) } }

// Each item of one of a reply's lists.
pub fn items(reply: Reply, list: Str) -> List<Reply> {
  List.filled_by(reply.int_at("{list}.size"), at => part_of(reply, "{list}.{at}"))
}

const word_fields: List<Str> = ["action", "hole", "rig", "outcome"]

// These of a reply's fields, on one line. Only words lose their quotes, so a figure can't have any.
pub fn fields(reply: Reply, names: [Str]) -> Text {
  names
    .map(name => if word_fields.has(name) { reply.text_at(name) } else { reply.json_at(name) })
    .join(" ")
}

pub fn Team.status(self, hole: Str) -> Text { @crew.get("{@at}/holes/{hole}").text_at("status") }

pub fn Team.at_risk(self) -> Text { @manager.get("{@at}/holes").json_at("meters_at_risk") }

pub fn Team.due_at(self, hole: Str) -> Moment {
  time.parse(@geologist.get("{@at}/holes/{hole}").text_at("geology.due_at"))
    else panic("not a time")
}

// Each list in a result's effects that isn't empty.
pub fn effects_in(reply: Reply) -> List<Text> {
  ["confirmed", "canceled", "reopened", "rigs_to_stop", "stranded", "rigs_on_stranded"]
    .filter(list => reply.json_at("effects.{list}") != "[]")
    .map(list => "{list} {reply.json_at("effects.{list}")}")
}

fn holes_marked(list: Reply, mark: Str) -> List<Text> {
  items(list, "holes")
    .filter(hole => hole.json_at(mark) == "true")
    .map(hole => hole.text_at("name"))
}

// The holes that a crew sees marked as stranded. The geologist has to see the same ones, among
// those that are undecided.
pub fn Team.stranded(self) -> List<Text> {
  names = holes_marked(@crew.get("{@at}/holes"), "is_stranded")
  expect holes_marked(@geologist.get("{@at}/holes?status=undecided"), "geology.is_stranded")
    == names
  names
}

pub fn Team.advice(self) -> Reply { @crew.get("{@at}/rigs/R1/advice") }

const choice_fields: List<Str> = ["action", "hole", "chance_percent", "expected_cost"]

// R1's choices.
pub fn Team.choices(self) -> List<Text> {
  items(@advice(), "choices").map(choice => fields(choice, choice_fields))
}

// The rushes that are suggested for R1, each as its hole, its fee, its saving and its `then`.
pub fn Team.suggestions(self) -> List<Text> {
  items(@geologist.get("{@at}/rigs/R1/rushes"), "rushes").map(rush => {
    "{fields(rush, ["hole", "fee", "saving"])}, then {fields(part_of(rush, "then"), choice_fields)}"
  })
}

// Each gamble in the manager's report, as these of its fields.
pub fn Team.gambles(self, names: [Str]) -> List<Text> {
  items(@manager.get("{@at}/gambles"), "gambles").map(gamble => fields(gamble, names))
}

// The scenes that several tests start from.

// The brief's example, with A and B at the laboratory. R1 is at A, and R2 is at B.
pub fn team_awaiting_results() -> Team {
  team = new_team("ann")
  team.plan_three_holes()
  team.drill("R1", "A")
  team.drill("R2", "B")
  team
}

// The allowance is 1,000 m, results can be rushed, and R1 has just finished each of these holes.
// The scenes below all build on this one.
pub fn team_that_finished(holes: [Str]) -> Team {
  team = new_team("ann")
  team.allow("1000")
  expect team.change_rush(rush_terms).status() == 200
  for hole in holes { team.finish(hole) }
  team
}

// R1 has just finished A (10%). B (90%) is drilled if A hits, and C (50%) if B hits.
pub fn team_stepping_out(meters_of_b: Int = 600) -> Team {
  team = team_that_finished([])
  team.finish("A", odds: 10)
  team.plan("B", meters_of_b, 100, if_hits("A"), odds: 90)
  team.plan("C", 300, 200, if_hits("B"))
  team
}

// R1 has just finished A (100 m) and B (200 m). C, 1 km away, is drilled if either hits.
pub fn team_at_the_lab() -> Team {
  team = team_that_finished(["A"])
  team.finish("B", 200)
  team.plan("C", 300, 1_000, if_a_or_b_hits, odds: 40)
  team
}

// R2 has prices of its own. A is certain and 1 km away, and B is 2 km further and needs A to hit.
pub fn team_with_two_contracts() -> Team {
  team = team_that_finished([])
  prices = `{"price_per_meter":133.33,"move_fee":800,"move_per_km":50}`
  expect team.manager.patch("{team.at}/rigs/R2", prices).status() == 200
  team.plan("A", 100, 1_000)
  team.plan("B", 200, 3_000, if_hits("A"))
  team
}
