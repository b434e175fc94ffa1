// Campaigns, their terms, their people and their rigs.
import json
import tasks
import server/scenarios { anonymous, as_user, kill, start }
import ../main { with_server }
import ./team {
  Team, hit, items, join, new_rig, new_team, rush_terms, sign_up, team_awaiting_results, terms,
}

with scenarios

test "a member can start 100 campaigns, and a restart doesn't reset the count" {
  with_server(() => {
    ann = sign_up("ann")
    expect anonymous().post("/campaigns", terms).status() == 401
    expect ann.post("/campaigns", terms.replace("300", "-1")).status() == 400
    for _ in 0..100 { expect ann.post("/campaigns", terms).status() == 201 }

    kill()
    start([])
    expect ann.post("/campaigns", terms).status() == 409
    expect sign_up("bo").post("/campaigns", terms).status() == 201
  })
}

test "only a manager changes the terms and the people" {
  with_server(() => {
    Team { at, manager, geologist, crew, .. } = new_team("ann")
    expect manager.patch(at, `{"allowance_meters":120.5}`).status() == 200
    expect crew.get(at).json_at("terms.allowance_meters") == "120.50"
    expect crew.get("/campaigns").text_at("campaigns.0.you.rig") == "R1"
    expect manager.get("{at}/people").int_at("people.size") == 4

    expect geologist.patch(at, `{"allowance_meters":900}`).status() == 403
    expect crew.put("{at}/people/ann-crew", `{"role":"manager"}`).status() == 403
    expect crew.delete("{at}/people/ann").status() == 403
    expect sign_up("bo").get(at).status() == 404

    expect manager.put("{at}/people/bo", `{"role":"crew"}`).status() == 400
    expect manager.put("{at}/people/nobody", `{"role":"geologist"}`).status() == 404
    expect crew.delete("{at}/people/ann-crew").status() == 204
    expect crew.get(at).status() == 404
  })
}

test "the manager sets, changes and removes the terms of a rush, which no crew sees" {
  with_server(() => {
    team = new_team("ann")
    Team { at, manager, geologist, crew, .. } = team
    expect not manager.get(at).contains("rush")
    expect manager.get("{at}/gambles").json_at("rush_fees") == "0.00"
    expect team.change_rush(`{"days":5}`).status() == 400
    expect team.change_rush(rush_terms).json_at("terms.rush") == rush_terms
    for wrong in [`{"days":0}`, `{"days":366}`, `{"price_per_meter":-1}`, `{"budget":-1}`] {
      expect team.change_rush(wrong).status() == 400
    }

    expect geologist.patch(at, `{"rush":null}`).status() == 403
    expect geologist.get("/campaigns").json_at("campaigns.0.terms.rush") == rush_terms
    expect not crew.get(at).contains("rush") and not crew.get("/campaigns").contains("rush")

    expect team.change_rush(`{"days":365}`).status() == 200
    team.allow("0")
    expect geologist.get(at).json_at("terms.rush") == rush_terms.replace("5", "365")
    expect team.change_rush("null").status() == 200
    expect not manager.get(at).contains("rush")

    started = manager.post("/campaigns", terms.replace("21", `21,"rush":` + rush_terms))
    expect started.json_at("terms.rush") == rush_terms
  })
}

test "whatever name an account has, it can be given a seat, and can lose one" {
  with_server(() => {
    name = each("kim@drill.example", "Kim@R1", "Kim O'Brien", "Zoë #2?")
    login = json.object().put("name", name).put("password", "a long password").finish()
    kim = as_user("kim").with_login(anonymous().post("/join", login))
    ann = sign_up("ann")
    seat = "people/{name.percent_encode()}"

    at = "/campaigns/" + ann.post("/campaigns", terms).text_at("id")
    expect ann.put("{at}/{seat}", `{"role":"geologist"}`).status() == 200
    expect kim.get(at).text_at("you.role") == "geologist"
    expect kim.delete("{at}/{seat}").status() == 204
    expect kim.get(at).status() == 404
  })
}

test "a founder who signed up with an email address can be demoted and removed" {
  with_server(() => {
    kim = sign_up("kim@drill.example")
    at = "/campaigns/" + kim.post("/campaigns", terms).text_at("id")
    ann = join(kim, at, "ann", `{"role":"manager"}`)
    seat = "{at}/people/kim@drill.example"
    expect ann.put(seat, `{"role":"geologist"}`).status() == 200
    expect kim.get("{at}/gambles").status() == 403
    expect ann.delete(seat).status() == 204
    expect kim.get(at).status() == 404
  })
}

test "a campaign keeps a manager, even if two remove each other at once" {
  with_server(() => {
    Team { at, manager, .. } = new_team("ann")
    expect manager.delete("{at}/people/ann").text_at("error") == "own_seat"
    expect manager.put("{at}/people/ann", `{"role":"geologist"}`).text_at("error") == "own_seat"

    removals = [(manager, "bo"), (join(manager, at, "bo", `{"role":"manager"}`), "ann")]
    statuses = simulate(only: [], () => tasks.map_index(2, i => {
      removals[i].0.delete("{at}/people/{removals[i].1}").status()
    }))

    expect statuses.sorted() == [204, 404]
  })
}

test "the manager sets a rig's prices, and another rig's crew can't see them" {
  with_server(() => {
    Team { at, manager, geologist, crew, other_crew } = new_team("ann")
    expect manager.patch("{at}/rigs/R1", `{"standby_per_day":2500}`).status() == 200
    expect crew.get("{at}/rigs/R1").json_at("standby_per_day") == "2500.00"
    expect crew.patch("{at}/rigs/R1", `{"standby_per_day":9000}`).status() == 403
    expect other_crew.get("{at}/rigs/R1").status() == 403
    expect other_crew.get("{at}/rigs").int_at("rigs.size") == 1
    expect geologist.get("{at}/rigs").int_at("rigs.size") == 2

    expect manager.post("{at}/rigs", new_rig.replace("NAME", "R1")).text_at("error") == "name_taken"
    seat = `{"role":"crew","rig":"R9"}`
    expect manager.put("{at}/people/ann-crew", seat).text_at("error") == "no_such_rig"
  })
}

test "a geologist who is made crew can't get a grade by repeating a request" {
  with_server(() => {
    team = team_awaiting_results()
    repeating = team.geologist.with_header("idempotency-key", "first-result")
    for _ in 0..2 {
      expect repeating.put("{team.at}/holes/A/result", hit).contains("grade")
    }

    seat = `{"role":"crew","rig":"R1"}`
    expect team.manager.put("{team.at}/people/ann-geologist", seat).status() == 200
    expect not repeating.put("{team.at}/holes/A/result", hit).contains("grade")
  })
}

test "a person's campaigns are listed 100 at a time" {
  with_server(() => {
    bo = sign_up("bo")
    theirs = bo.post("/campaigns", terms).text_at("id")
    ann = join(bo, "/campaigns/{theirs}", "ann", `{"role":"geologist"}`)
    own = List.filled_by(100, _ => ann.post("/campaigns", terms).text_at("id"))

    first = ann.get("/campaigns")
    second = ann.get("/campaigns?from={first.text_at("next").percent_encode()}")
    expect first.int_at("campaigns.size") == 100
    expect second.int_at("campaigns.size") == 1 and not second.contains(`"next"`)
    listed = (items(first, "campaigns") + items(second, "campaigns")).map(it => it.text_at("id"))
    expect listed.sorted() == (own + [theirs]).sorted()
  })
}

test "logging out ends a token for good, and logging in again keeps the seat" {
  with_server(() => {
    Team { at, manager, .. } = new_team("ann")
    expect manager.post("/logout", "").status() == 204
    expect manager.get(at).status() == 401
    expect anonymous().post("/login", "name=ann&password=not+her+password", :form).status() == 401

    login = anonymous().post("/login", "name=ann&password=ann+password", :form)
    expect as_user("ann").with_login(login).get(at).text_at("you.role") == "manager"
    expect manager.get(at).status() == 401
  })
}
