// The summary by group, and a trace's count of unchecked groups.
import server/scenarios { TestClient, wait }
import ./examples { example, in_reset, reset_signals, state_unless }
import ./steps { Bench, check_state, finish, open_trace, outcome, put_chunk, upload, with_bench }

with scenarios

test "a summary has a null where nothing broke, and every condition's settle" {
  with_bench((bench, rig) => {
    path = check_state(rig, `[{"signal":"rst_n","is":"low"}]`, "0000 1100")
    expect bench.engineer.get("{bench.path}{path}/groups").body
      == `{"groups":[{"group":"state","rule":"one_hot","verdict":"clean","violations":0,"first_broken_cycle":null,"broken_cycles":0,"good_cycles":1,"excused_cycles":1,"unless":[{"signal":"rst_n","is":"low","settle":0}]}],"next":null}`
  })
}

test "a group is unchecked until one of its cycles is past the reset" {
  with_bench((bench, rig) => {
    for (lines, row, unchecked) in [
      ("0000 0000 1100", "state,one_hot,unchecked,0,,0,0,3,rst_n:low+1", 1),
      ("0000 0000 1100 1100", "state,one_hot,clean,0,,0,1,3,rst_n:low+1", 0),
    ] {
      path = check_state(rig, in_reset(1), lines)
      done = rig.get(path)
      expect done.int_at("violations") == 0 and done.int_at("unchecked_groups") == unchecked
      expect bench.summary_rows(path) == [row]
    }

    empty = upload(rig, [])
    expect outcome(rig, empty).int_at("unchecked_groups") == 2
    expect bench.summary_rows(empty)
      == ["state,one_hot,unchecked,0,,0,0,0,", "grant,mutex,unchecked,0,,0,0,0,"]
  })
}

// The trace as each route shows it, if it's the team's newest and was sent `chunk` alone.
fn Bench.every_view(self, rig: TestClient, path: Str, chunk: Str) -> List<Text> {
  [
    rig.get(path).body,
    put_chunk(rig, path, 0, chunk).body,
    finish(rig, path, 1).body,
    @engineer.get(@path + path).body,
    @engineer.get("{@path}/traces").json_at("traces.0"),
  ]
}

test "unchecked_groups is wherever a done trace is shown, and no other status has it" {
  with_bench((bench, rig) => {
    path = open_trace(rig, reset_signals, state_unless(in_reset(1)))
    uploading = [put_chunk(rig, path, 0, "0000"), bench.engineer.get("{bench.path}/traces")]
    checking = finish(rig, path, 1)
    expect checking.text_at("status") == "checking"
    _ = outcome(rig, path)
    for view in bench.every_view(rig, path, "0000") { expect view.contains(`"unchecked_groups":1`) }

    failed = rig.get(check_state(rig, in_reset(1), "0000 00x0"))
    for reply in uploading[..] + [checking, failed] {
      expect reply.contains("status") and not reply.contains("unchecked_groups")
    }
  })
}

test "a summary is paged as violations are, and a cursor from elsewhere gets the first page" {
  with_bench((bench, rig) => {
    (one, other) = (upload(rig, [example]), upload(rig, [example]))
    wait(1s)
    list = each("groups", "violations")
    url = "{bench.path}{one}/{list}"
    first = bench.engineer.get("{url}?limit=1")
    second = bench.engineer.get("{url}?from={first.text_at("next")}")
    expect first.int_at("{list}.size") == 1 and first.text_at("{list}.0.group") == "state"
    expect second.text_at("{list}.0.group") == "grant" and second.json_at("next") == "null"

    foreign = bench.engineer.get("{bench.path}{other}/{list}?limit=1").text_at("next")
    for cursor in [foreign, "1"] {
      expect bench.engineer.get("{url}?limit=1&from={cursor}").body == first.body
    }

    for limit in [0, 1_001] {
      expect bench.engineer.get("{url}?limit={limit}").status() == 400
    }
  })
}
