// Engineers' accounts, their teams and their rigs' keys.
import tasks
import server/scenarios { anonymous, as_user, kill, start, wait }
import ../main { with_server }
import ./examples { abc, new_trace, state_unless }
import ./steps { Bench, named, set_up_bench, sign_up }

with scenarios

// ## Accounts

test "logging in needs the password, and logging out ends just that session" {
  with_server(() => {
    first = sign_up("ann")
    expect anonymous().post("/login", `{"name":"ann","password":"wrong password"}`).status() == 401
    login = anonymous().post("/login", `{"name":"ann","password":"ann password"}`)
    second = as_user("ann again").with_login(login)
    expect second.get("/teams").status() == 200

    expect second.post("/logout", "").status() == 204
    expect second.get("/teams").status() == 401 and first.get("/teams").status() == 200
  })
}

// ## Teams

test "an engineer sees a team only while they're in it" {
  with_server(() => {
    bench = set_up_bench("ann")
    (bo, seat) = bench.add_engineer("bo")
    expect bo.get("/teams").text_at("teams.0.name") == "ann team"
    expect bo.get("{bench.path}/engineers").int_at("engineers.size") == 2
    expect bo.post("{bench.path}/engineers", named("ann")).status() == 409
    expect bo.post("{bench.path}/engineers", named("nobody")).status() == 400

    expect bench.engineer.delete(seat).status() == 204
    expect bo.get("/teams").int_at("teams.size") == 0
    expect bo.get("{bench.path}/engineers").status() == 404
  })
}

test "when a team's last two engineers leave at once, one has to stay" {
  with_server(() => {
    bench = set_up_bench("ann")
    ann_id = bench.engineer.get("{bench.path}/engineers").text_at("engineers.0.id")
    leavers = [(bench.engineer, "{bench.path}/engineers/{ann_id}"), bench.add_engineer("bo")]
    statuses = simulate(only: [], () => {
      tasks.map(leavers, ((client, seat)) => client.delete(seat).status())
    })

    expect statuses.sorted() == [204, 409]
  })
}

test "an engineer can create 100 teams, however often the server restarts" {
  with_server(() => {
    ann = sign_up("ann")
    expect ann.post("/teams", `{"name":" "}`).status() == 400
    for _ in 0..100 { expect ann.post("/teams", `{"name":"cpu"}`).status() == 201 }

    kill()
    start([])
    expect ann.post("/teams", `{"name":"cpu"}`).text_at("error") == "too_many_teams"
  })
}

// ## Rigs

test "a rig's key is shown once, isn't an engineer's, and can be revoked" {
  with_server(() => {
    bench = set_up_bench("ann")
    (rig, key) = bench.add_rig("bench 3")
    listed = bench.engineer.get("{bench.path}/rigs")
    expect listed.text_at("rigs.0.name") == "bench 3" and not listed.contains("rig_")
    expect rig.post("{bench.path}/rigs", named("another")).status() == 401

    expect bench.engineer.delete(key).status() == 204
    expect bench.engineer.get("{bench.path}/rigs").int_at("rigs.size") == 0
  })
}

test "a rig's key outlasts the engineer who created it" {
  with_server(() => {
    bench = set_up_bench("ann")
    (bob, seat) = bench.add_engineer("bob")
    (rig, _) = Bench { engineer: bob, path: bench.path }.add_rig("rig")
    expect bench.engineer.delete(seat).status() == 204

    expect rig.post("/traces", new_trace("t", abc, state_unless(""))).status() == 201
    expect bob.get("{bench.path}/traces").status() == 404
  })
}

test "an old session needs the password to create a key" {
  with_server(() => {
    bench = set_up_bench("ann")
    wait(11m)
    expect bench.engineer.post("{bench.path}/rigs", named("a")).status() == 403
    with_password = `{"name":"a","password":"ann password"}`
    expect bench.engineer.post("{bench.path}/rigs", with_password).status() == 201
  })
}

test "a team has up to 1,000 rigs, even if two ask for the last place at once" {
  set_time_limit(2m)
  with_server(() => {
    (bench, stranger) = (set_up_bench("ann"), set_up_bench("bo"))
    (bo, rigs) = (stranger.engineer, "{bench.path}/rigs")
    (first, first_key) = bench.add_rig("first")
    for _ in 1..999 {
      expect bench.engineer.post(rigs, named("rig")).status() == 201
    }

    statuses = tasks.map_index(2, _ => bench.engineer.post(rigs, named("last")).status())
    expect statuses.sorted() == [201, 409]
    expect bench.engineer.post(rigs, named("late")).text_at("error") == "too_many_keys"
    expect bench.engineer.get(rigs).int_at("rigs.size") == 1_000
    expect first.post("/traces", new_trace("t")).status() == 201

    // A stranger can't tell that the team is full, and has room of their own.
    expect bo.post(rigs, named("spy")).status() == 404
    expect bo.post("{stranger.path}/rigs", named("rig")).status() == 201

    expect bench.engineer.delete(first_key).status() == 204
    expect bench.engineer.post(rigs, named("late")).status() == 201
  })
}
