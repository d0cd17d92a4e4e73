// These tests run the real server on a simulated network, disk and clock.
import server/access_test { Customer }
import server/request_search
import server/scenarios { TestClient, anonymous, as_user, kill, start }

with scenarios

fn with_server(scene: fn()) { scenarios.run(main, scene) }

fn sign_up(name: Str) -> TestClient {
  as_user(name).with_login(anonymous().post("/join", "name={name}&password={name}+password", :form))
}

// ## Teams

test "an engineer can create 100 teams, however often the server restarts" {
  with_server(() => {
    ann = sign_up("ann")
    expect ann.post("/teams", `{"name":" "}`).status() == 400
    for _ in 0..100 { expect ann.post("/teams", `{"name":"cpu"}`).status() == 201 }

    kill()
    start([])
    expect ann.post("/teams", `{"name":"cpu"}`).text_at("error") == "too_many_teams"
  })
}

// ## Every route

fn set_up_customer(name: Str) -> Customer { Customer { people: [sign_up(name)] } }

test "each route keeps teams apart" {
  set_time_limit(5m)
  access_test.run(with_server, set_up_customer)
}

test "no sequence of requests breaks a rule or gets a 500" (seed: request_search.Seed) {
  request_search.run(with_server, seed, set_up_customer)
}
