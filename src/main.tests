// These tests try every route of the real server, on a simulated network, disk and clock. Each
// feature's own scenes are in scenes/.
import server/access_test { Customer }
import server/request_search
import server/scenarios { anonymous }
import server/two_worlds
import ./scenes/examples { example, groups, new_trace, unless_field }
import ./scenes/steps { finish, open_trace, outcome, put_chunk, report_forms, set_up_bench, upload }

with scenarios

pub fn with_server(scene: fn()) { scenarios.run(main, scene) }

fn set_up_customer(name: Str) -> Customer {
  bench = set_up_bench(name)
  (spare, seat) = bench.add_engineer("{name}_spare")
  ((rig, _), (spare_rig, key)) = (bench.add_rig("{name} rig"), bench.add_rig("{name} spare rig"))
  _ = upload(rig, [])  // The tests can repeat this finish on any new trace.

  // A leak of a report is recognized by the name of its group.
  unless = `[{"signal":"halt","is":"high","settle":1},{"signal":"gnt0","is":"low"}]`
  own_groups =
    groups.replace("state", "{name} state").replace(`"mutex"`, `"mutex"` + unless_field(unless))
  own_trace = new_trace(name, group_list: own_groups, unless: unless)
  path = "/traces/{rig.post("/traces", own_trace).text_at("id")}"
  expect put_chunk(rig, path, 0, example).status() == 200 and finish(rig, path, 1).status() == 202
  _ = outcome(rig, path)
  for form in report_forms {
    expect bench.engineer.get("{bench.path}{path}/{form}").contains(name)
  }

  // A rig sees only its own traces, so the spare is among the people too. Otherwise no id would
  // work for it before it's revoked, and the test would have nothing to try afterward.
  expect spare_rig.get(open_trace(spare_rig)).status() == 200
  Customer {
    people: [bench.engineer, rig, spare_rig],
    leavers: [
      (spare, bench.engineer.new_request("DELETE", seat, "")),
      (spare_rig, bench.engineer.new_request("DELETE", key, "")),
    ],
  }
}

test "each route keeps teams apart" {
  set_time_limit(5m)

  // Any team may add any engineer, by the name that they log in with.
  access_test.run(with_server, set_up_customer, [
    :shared_input("POST /teams/:team/engineers", "name"),
  ])
}

test "no sequence of requests breaks a rule or gets a 500" (seed: request_search.Seed) {
  request_search.run(with_server, seed, set_up_customer)
}

test "nobody outside a team can tell that it has a trace" {
  set_time_limit(5m)
  two_worlds.run(with_server, worlds => {
    (bench, stranger) = (set_up_bench("ann"), set_up_bench("bo"))
    ((rig, _), (strange_rig, _)) = (bench.add_rig("rig"), stranger.add_rig("strange rig"))
    (_, seat) = bench.add_engineer("cy")
    outsiders = [stranger.engineer, strange_rig, anonymous()]
    _ = worlds.secretly(owner: bench.engineer, outsiders, () => outcome(rig, upload(rig, [
      example,
    ])))

    // The generated writes can't find an engineer to remove.
    for outsider in outsiders { _ = outsider.delete(seat) }
  })
}
