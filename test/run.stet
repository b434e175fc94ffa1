// Runs the built server, with real sockets and files, on the largest board that a campaign can
// have: 100 rigs, and 1,000 holes with the longest names and the conditions that are slowest to
// weigh. A second campaign has one line of 1,000 holes, and strands it. A third has as many rush
// orders to weigh as there can be, and a fourth has holes with as many jobs as they can have.
import exec
import json { Json }
import settings
import unix
import web

data Login is Json { name: Text, password: Text }
data Joined is Json { token: Text }
data Case is Json { hits: List<Text>, misses: List<Text> }

// Starts the server, and waits until it says that it's ready.
pub fn start() -> exec.Child {
  program = settings.program("PROGRAM") else panic("PROGRAM isn't set")
  options = exec.Start { output: :pipe, error: :inherit, overrides: exec.any_environment() }
  :started(server) = exec.start(program, options) else panic("the server didn't start")
  if Exec.stream(server, :output)?.next() is none { panic("the server didn't start") }
  server
}

// Fails unless the reply is a 2xx.
fn call(api: web.Client, method: Str, path: Url, body: Str) -> json.Doc {
  reply = api.request(path, web.Request { method, body: :bytes("application/json", body.bytes) })
  json.parse(reply.body)
}

// The store sorts holes by name, which is here the opposite of the order of planning.
fn hole_name(number: Int) -> Text { (999 - number).zero_pad(32) }

// Each case asks for one exact outcome of the first few holes.
fn exact_outcomes(cases: Int, holes: Int) -> List<Case> {
  List.filled_by(cases, case => {
    outcome = case * 61
    var hits = List<Text>(), misses = List<Text>()
    for hole in 0..holes {
      if ((outcome >> hole) & 1) == 1 {
        hits.push(hole_name(hole))
      } else {
        misses.push(hole_name(hole))
      }
    }

    Case { hits, misses }
  })
}

// Holes 1 to 9 are undecided, but will be drilled whatever hole 0 finds. The rest can't be canceled
// before hole 9's result. So each of those has 1,024 outcomes to weigh.
fn slowest_condition(number: Int) -> List<Case> {
  if number == 0 { return [] }
  if number >= 10 {
    return exact_outcomes(15, 10) + [Case { hits: [], misses: [hole_name(9)] }]
  }

  exact_outcomes(14, number) + exact_outcomes(2, 1)
}

// Each case needs the 10 holes before this one, so every case has to be tried to find it stranded.
fn line_condition(number: Int) -> List<Case> {
  if number == 0 { return [] }
  hits = List.filled_by(min(number, 10), back => hole_name(number - 1 - back))
  List.filled(16, Case { hits, misses: [] })
}

// Holes 10 to 69 are certain, and each one from there up to `slow_from` awaits one of them.
fn rush_condition(number: Int, slow_from: Int) -> List<Case> {
  if number < 10 or number >= slow_from { return slowest_condition(number) }
  if number < 70 { [] } else { [Case { hits: [hole_name(10 + number % 60)], misses: [] }] }
}

// Returns the campaign's id.
fn fill_board(api: web.Client, condition: fn(Int) -> List<Case>) -> Text {
  terms = `{"title":"North Ridge","allowance_meters":10000000,"lab_days":21}`
  campaign = call(api, "POST", "/campaigns", terms)
  id = campaign.at("id").text()
  rig = `{"name":"NAME","position":{"east":0,"north":0},"meters_per_day":20,`
    + `"price_per_meter":100,"standby_per_day":2000,"move_fee":500,"move_per_km":100}`
  for i in 0..100 {
    _ = call(api, "POST", "/campaigns/{id}/rigs", rig.replace("NAME", "R{i}"))
  }

  for i in 0..1_000 {
    hole = json.object()
      .put("name", hole_name(i))
      .put("meters", 10_000)
      .object("position", json.object().put("east", 100 * i).put("north", 0))
      .put("cutoff", 1)
      .put("odds_percent", 50)
      .put("drill_if", condition(i))
    _ = call(api, "POST", "/campaigns/{id}/holes", hole.finish())
  }

  id
}

// Advice, a list, a claim and a result each have to take under two seconds.
fn promptly<T, E>(what: Literal, ask: fn() -> T fails E) -> T { within_time(2s, what, ask) }

fn within_time<T, E>(limit: Duration, what: Literal, ask: fn() -> T fails E) -> T {
  asked = Clock.monotonic()
  answer = ask()
  took = Clock.monotonic() - asked
  if took >= limit { panic("{what} took {took}, and has to take under {limit}") }

  answer
}

fn claim_hole(api: web.Client, id: Str, rig: Int, hole: Int) {
  body = json.object().put("hole", hole_name(hole)).finish()
  _ = promptly("a claim", () => call(api, "POST", "/campaigns/{id}/rigs/R{rig}/claims", body))
}

fn report(api: web.Client, id: Str, rig: Int, hole: Int, depth: Int) {
  body = json.object().put("hole", hole_name(hole)).put("depth", depth).finish()
  _ = call(api, "POST", "/campaigns/{id}/rigs/R{rig}/reports", body)
}

fn check_stranded_line(api: web.Client) {
  id = fill_board(api, line_condition)
  claim_hole(api, id, 0, 0)
  report(api, id, 0, 0, 10_000)
  _ = call(api, "POST", "/campaigns/{id}/holes/{hole_name(0)}/result/lost", "")
  check("stranded holes", count_stranded(api, id), 999)
  check("choices", count_choices(api, id), 0)

  body = json.object().put("hole", hole_name(999)).finish()
  request = web.Request { method: "POST", body: :bytes("application/json", body.bytes) }
  refused = promptly("a claim", () => api.send("/campaigns/{id}/rigs/R0/claims", request))
  if not (refused is :response(reply) and reply.body.contains("hole_stranded")) {
    panic("the last hole's claim wasn't refused")
  }

  _ = call(api, "PUT", "/campaigns/{id}/holes/{hole_name(0)}/result", `{"grade":2}`)
  check("stranded holes", count_stranded(api, id), 0)
  check("choices", count_choices(api, id), 999)
  claim_hole(api, id, 0, 999)

  // A miss cancels the 10 holes that name the first, and strands all the rest.
  result: Url = "/campaigns/{id}/holes/{hole_name(0)}/result"
  recorded =
    promptly("a result", () => call(api, "PUT", result, `{"grade":0,"is_correction":true}`))
  check("newly stranded holes", recorded.at("effects").at("stranded").items().count(), 989)
  check("rigs on them", recorded.at("effects").at("rigs_on_stranded").items().count(), 1)
  check("gambles", count(api, "/campaigns/{id}/gambles", "gambles"), 1)
}

// Each order that's weighed takes as long as advice. `stet test` runs this on a development build,
// which is some nine times slower, so slow/rushes.stet has the board with the slowest conditions.
pub fn check_rushes(api: web.Client, slow_from: Int) {
  id = fill_board(api, number => rush_condition(number, slow_from))
  terms = `{"rush":{"days":5,"price_per_meter":0.01,"budget":6000}}`
  _ = call(api, "PATCH", "/campaigns/{id}", terms)
  for hole in 0..70 {
    rig = if hole < 10 { hole + 1 } else { 0 }
    claim_hole(api, id, rig, hole)
    report(api, id, rig, hole, if hole < 10 { 9_999 - 1_000 * hole } else { 10_000 })
  }

  check("choices", count_choices(api, id), 2 * 930)
  path: Url = "/campaigns/{id}/rigs/R0/rushes"
  suggested = json.parse(within_time(10s, "suggesting rushes", () => api.get(path)).body)
  check("suggestions", suggested.at("rushes").items().count(), 50)

  // No hole that commits meters awaits any of those results.
  _ = call(api, "PATCH", "/campaigns/{id}", `{"allowance_meters":0}`)
  check("suggestions", count(api, path, "rushes"), 0)
  _ = call(api, "PATCH", "/campaigns/{id}", `{"allowance_meters":10000000}`)

  due = json.object().put("due_at", Clock.now() + 24h * 365).finish()
  for hole in 10..70 {
    result: Url = "/campaigns/{id}/holes/{hole_name(hole)}/result"
    _ = promptly("a date", () => call(api, "PUT", "{result}/due", due))
    _ = promptly("a rush", () => call(api, "POST", "{result}/rush", ""))
  }

  check("rushes", count(api, "/campaigns/{id}/gambles", "rushes"), 60)
  check("suggestions", count(api, path, "rushes"), 0)
}

// The first `holes` each change rigs as often as they can. Every claim and report loads the whole
// board, so doing that to all of them is left to slow/jobs.stet.
pub fn check_jobs(api: web.Client, holes: Int) {
  id = fill_board(api, _ => [])
  for hole in 0..holes {
    for rig in 0..20 {
      claim_hole(api, id, rig, hole)
      body = json.object()
        .put("hole", hole_name(hole))
        .put("depth", 500 * (rig + 1))
        .put("leaving", "released")
      _ = call(api, "POST", "/campaigns/{id}/rigs/R{rig}/reports", body.finish())
    }
  }

  reply = json.parse(promptly("a list", () => api.get("/campaigns/{id}/holes")).body)
  jobs = reply.at("holes").items().map(hole => hole.at("jobs").items().count())
  check("jobs", jobs.sum(), 20 * holes)
}

fn check(what: Literal, found: Int, wanted: Int) {
  if found != wanted { panic("expected {wanted} {what}, and found {found}") }
}

pub fn sign_up() -> web.Client {
  url = settings.url("URL") else panic("URL isn't set")
  var api = web.Client { site: web.site(url) }
  login = Login { name: "ann", password: "a long password" }
  token = api.post_json<Joined>("/join", json.encode(login)).token
  api.auth = web.bearer_from_secret(copy token, url)
  api
}

fn main() {
  var server = start()
  api = sign_up()

  // The rig can drill hole 0, or gamble on any other.
  id = fill_board(api, slowest_condition)
  check("choices", count_choices(api, id), 1_000)

  // Each of these results is due before the later holes' rigs would finish.
  for hole in 0..10 {
    claim_hole(api, id, hole, hole)
    report(api, id, hole, hole, 10_000 - 1_000 * hole)
  }

  check("choices", count_choices(api, id), 2 * 990)
  for hole in 1..10 { report(api, id, hole, hole, 10_000) }
  for rig in 1..100 { claim_hole(api, id, rig, 10 + rig) }

  // It's all really on the disk.
  _ = exec.stop(server, :kill, 0s)
  server = start()
  check("holes", count(api, "/campaigns/{id}/holes", "holes"), 1_000)
  check("rigs", count(api, "/campaigns/{id}/rigs", "rigs"), 100)
  check("gambles", count(api, "/campaigns/{id}/gambles", "gambles"), 9 + 99)

  // The idle rig can wait for each hole that's left, or gamble on it.
  check("choices", count_choices(api, id), 2 * 891)

  // No case asks for ten hits.
  for hole in 0..10 {
    _ = call(api, "PUT", "/campaigns/{id}/holes/{hole_name(hole)}/result", `{"grade":2}`)
  }

  check("canceled holes", count(api, "/campaigns/{id}/holes?status=canceled", "holes"), 990)
  check("choices", count_choices(api, id), 0)
  check_stranded_line(api)
  check_rushes(api, slow_from: 1_000)
  check_jobs(api, holes: 20)

  // On Windows, :term is a kill.
  stopped = exec.stop(server, :term, 10s)
  if stopped is not :exited(0) and Process.system() is not :windows {
    panic("the server didn't stop cleanly")
  }
}

fn count(api: web.Client, path: Url, list: Str) -> Int {
  reply = json.parse(promptly("a list", () => api.get(path)).body)
  reply.at(list).items().count()
}

fn count_choices(api: web.Client, id: Str) -> Int {
  count(api, "/campaigns/{id}/rigs/R0/advice", "choices")
}

fn count_stranded(api: web.Client, id: Str) -> Int {
  reply = json.parse(promptly("a list", () => api.get("/campaigns/{id}/holes")).body)
  reply.at("holes").items().filter(hole => hole.at("geology").at("is_stranded").bool()).size
}
