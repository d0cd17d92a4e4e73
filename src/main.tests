// These tests run the real server on a simulated network, disk and clock.
import json
import tasks
import server/access_test { Customer }
import server/request_search
import server/scenarios { TestClient, anonymous, as_user, kill, start, wait }

with scenarios

fn with_server(scene: fn()) { scenarios.run(main, scene) }

fn sign_up(name: Str) -> TestClient {
  as_user(name).with_login(anonymous().post("/join", "name={name}&password={name}+password", :form))
}

fn named(name: Str) -> Text { json.object().put("name", name).finish() }

// `path` is where the team's routes are.
data Bench { engineer: TestClient, path: Text }

fn set_up_bench(name: Str) -> Bench {
  engineer = sign_up(name)
  path = "/teams/{engineer.post("/teams", named("{name} team")).text_at("id")}"
  Bench { engineer, path }
}

// Returns the new engineer, and the path that removes them.
fn Bench.add_engineer(self, name: Str) -> (TestClient, Text) {
  client = sign_up(name)
  id = @engineer.post("{@path}/engineers", named(name)).text_at("id")
  (client, "{@path}/engineers/{id}")
}

// Returns the new rig, and the path that revokes its key.
fn Bench.add_rig(self, name: Str) -> (TestClient, Text) {
  reply = @engineer.post("{@path}/rigs", named(name))
  (as_user(name).with_login(reply, token_at: "key"), "{@path}/rigs/{reply.text_at("id")}")
}

// ## Teams

test "an engineer sees a team only while they're in it" {
  with_server(() => {
    bench = set_up_bench("ann")
    (bo, seat) = bench.add_engineer("bo")
    expect bo.get("/teams").text_at("teams.0.name") == "ann team"
    expect bo.get("{bench.path}/engineers").int_at("engineers.size") == 2
    expect bo.post("{bench.path}/engineers", named("ann")).status() == 409
    expect bo.post("{bench.path}/engineers", named("nobody")).status() == 400

    expect bench.engineer.delete(seat).status() == 204
    expect bo.get("/teams").int_at("teams.size") == 0
    expect bo.get("{bench.path}/engineers").status() == 404
  })
}

test "when a team's last two engineers leave at once, one has to stay" {
  with_server(() => {
    bench = set_up_bench("ann")
    ann_id = bench.engineer.get("{bench.path}/engineers").text_at("engineers.0.id")
    leavers = [(bench.engineer, "{bench.path}/engineers/{ann_id}"), bench.add_engineer("bo")]
    statuses = simulate(only: [], () => {
      tasks.map(leavers, ((client, seat)) => client.delete(seat).status())
    })

    expect statuses.sorted() == [204, 409]
  })
}

test "an engineer can create 100 teams, however often the server restarts" {
  with_server(() => {
    ann = sign_up("ann")
    expect ann.post("/teams", `{"name":" "}`).status() == 400
    for _ in 0..100 { expect ann.post("/teams", `{"name":"cpu"}`).status() == 201 }

    kill()
    start([])
    expect ann.post("/teams", `{"name":"cpu"}`).text_at("error") == "too_many_teams"
  })
}

// ## Rigs

test "a rig's key is shown once, isn't an engineer's, and can be revoked" {
  with_server(() => {
    bench = set_up_bench("ann")
    (rig, key) = bench.add_rig("bench 3")
    listed = bench.engineer.get("{bench.path}/rigs")
    expect listed.text_at("rigs.0.name") == "bench 3" and not listed.contains("rig_")
    expect rig.post("{bench.path}/rigs", named("another")).status() == 401

    expect bench.engineer.delete(key).status() == 204
    expect bench.engineer.get("{bench.path}/rigs").int_at("rigs.size") == 0
  })
}

test "an old session needs the password to create a key" {
  with_server(() => {
    bench = set_up_bench("ann")
    wait(11m)
    expect bench.engineer.post("{bench.path}/rigs", named("a")).status() == 403
    with_password = `{"name":"a","password":"ann password"}`
    expect bench.engineer.post("{bench.path}/rigs", with_password).status() == 201
  })
}

// ## Every route

fn set_up_customer(name: Str) -> Customer {
  bench = set_up_bench(name)
  (spare, seat) = bench.add_engineer("{name}_spare")
  Customer {
    people: [bench.engineer],
    leavers: [(spare, bench.engineer.new_request("DELETE", seat, ""))],
  }
}

test "each route keeps teams apart" {
  set_time_limit(5m)

  // Any team may add any engineer, by the name that they log in with.
  access_test.run(with_server, set_up_customer, [
    :shared_input("POST /teams/:team/engineers", "name"),
  ])
}

test "no sequence of requests breaks a rule or gets a 500" (seed: request_search.Seed) {
  request_search.run(with_server, seed, set_up_customer)
}
