// These tests run the real server on a simulated network, disk and clock.
import server/scenarios { TestClient, anonymous, as_user, kill, start }

fn with_server(scene: fn()) { scenarios.run(main, scene) }

fn sign_up(name: Str) -> TestClient {
  as_user(name).with_login(anonymous().post("/join", "name={name}&password={name}+password", :form))
}

const terms = `{"title":"North Ridge","allowance_meters":300,"lab_days":21}`

test "a member can start 100 campaigns, and a restart doesn't reset the count" with scenarios {
  with_server(() => {
    ann = sign_up("ann")
    expect anonymous().post("/campaigns", terms).status() == 401
    expect ann.post("/campaigns", terms.replace("300", "-1")).status() == 400
    for _ in 0..100 { expect ann.post("/campaigns", terms).status() == 201 }

    kill()
    start([])
    expect ann.post("/campaigns", terms).status() == 409
    expect sign_up("bo").post("/campaigns", terms).status() == 201
  })
}
