// The conditions that excuse a group from its rule.
import json
import server/scenarios { becomes_true, kill, start }
import ./examples { in_reset, new_trace, reset_signals, state_unless }
import ./steps {
  Bench, check_lines, check_state, finish, open_trace, outcome, put_chunk, with_bench,
}

with scenarios

const two_resets = "0000 0000 1000 1000 1100 1110 0110 1110 1011 1001"

fn Bench.expect_two_resets_report(self, path: Str) {
  expect @violation_rows(path) == [
    "state,one_hot,3,3,3,none_high,a b c",
    "state,one_hot,5,5,5,both_high,a b",
    "state,one_hot,8,8,8,both_high,b c",
  ]

  expect @summary_rows(path) == ["state,one_hot,broken,3,3,3,2,5,rst_n:low+1"]
  expect @engineer.get(@path + path).int_at("unchecked_groups") == 0
}

test "cycles in reset, and those that settle after it, are in no run" {
  with_bench((bench, rig) => {
    bench.expect_two_resets_report(check_state(rig, in_reset(1), two_resets))
    for no_conditions in ["", "[]"] {
      expect bench.violation_rows(check_state(rig, no_conditions, two_resets))
        == ["state,one_hot,0,3,0,none_high,a b c", "state,one_hot,5,8,5,both_high,a b"]
    }
  })
}

test "settling goes on across chunks and a restart" {
  with_bench((bench, rig) => {
    path = open_trace(rig, reset_signals, state_unless(in_reset(1)))
    text = two_resets.replace(" ", "\n")
    for at in 0..text.size {
      if at == 7 * 5 {
        expect becomes_true(1s, () => rig.get(path).int_at("cycles") == 7)
        kill()
        start([])
      }

      expect put_chunk(rig, path, at, text[at..at + 1]).status() == 200
    }

    expect finish(rig, path, text.size).status() == 202
    expect outcome(rig, path).int_at("violations") == 3
    bench.expect_two_resets_report(path)
  })
}

test "a second reset starts the settling again, and an excused cycle ends a run" {
  with_bench((bench, rig) => {
    expect bench.violation_rows(check_state(rig, in_reset(2), "0000 1000 0000 1000 1000 1000"))
      == ["state,one_hot,5,5,5,none_high,a b c"]
    expect bench.violation_rows(check_state(rig, in_reset(1), "1000 0110 1000 1000"))
      == ["state,one_hot,0,0,0,none_high,a b c", "state,one_hot,3,3,3,none_high,a b c"]
  })
}

test "a trace's conditions apply to every group, besides the group's own" {
  with_bench((bench, rig) => {
    path = open_trace(
      rig,
      `["rst_n","sleep","a","b"]`,
      `
        [{"name":"state","rule":"one_hot","signals":["a","b"],
          "unless":[{"signal":"sleep","is":"high","settle":1}]},
         {"name":"grant","rule":"mutex","signals":["a","b"]}]
        `,
      unless: `[{"signal":"rst_n","is":"low"}]`,
    )

    _ = check_lines(rig, path, "0011 1111 1011 1011 1010")
    expect bench.violation_rows(path)
      == ["grant,mutex,1,3,1,both_high,a b", "state,one_hot,3,3,3,both_high,a b"]

    expect bench.engineer.get("{bench.path}{path}/groups.csv").body
      == [
        "\u{feff}group,rule,verdict,violations,first_broken_cycle,broken_cycles,good_cycles,excused_cycles,unless",
        "state,one_hot,broken,1,3,1,1,3,rst_n:low+0 sleep:high+1",
        "grant,mutex,broken,1,1,3,1,1,rst_n:low+0",
        "",
      ].join("\r\n")
  })
}

test "a bad line is bad in reset too" {
  with_bench((_, rig) => {
    expect rig.get(check_state(rig, in_reset(1), "0000 00x0")).text_at("problem") == "bad_line"
  })
}

test "a mistake in a condition is refused, with where it is, and opens no trace" {
  with_bench((bench, rig) => {
    names = ["rst_n", "a", "b", "c", "d", "e", "f", "g", "h"]
    nine = names.map(name => json.object().put("signal", name).put("is", "low").finish())
    signal_list = json.encode(names)
    twice = `[{"signal":"rst_n","is":"low"},{"signal":"rst_n","is":"high"}]`
    for (list, code, field) in [
      (`[{"signal":"reset","is":"low"}]`, "unknown_signal", "unless[0].signal"),
      (twice, "repeated_name", "unless[1].signal"),
      (`[{"signal":"rst_n","is":"rising"}]`, "bad_request", "unless[0].is"),
      (`[{"signal":"rst_n"}]`, "bad_request", "unless[0].is"),
      (`[{"is":"low"}]`, "bad_request", "unless[0].signal"),
      (`[{"signal":"rst_n","is":"low","setle":1}]`, "unknown_name", "unless[0].setle"),
      (in_reset(-1)[..], "bad_request", "unless[0].settle"),
      (in_reset(1_000_001)[..], "bad_request", "unless[0].settle"),
      ("[{nine.join(",")}]"[..], "bad_request", "unless"),
    ] {
      of_trace = rig.post("/traces", new_trace("t", signal_list, state_unless(""), list))
      of_group = rig.post("/traces", new_trace("t", signal_list, state_unless(list)))
      for reply in [of_trace, of_group] {
        expect reply.status() == 400 and reply.text_at("error") == code
      }

      expect of_trace.text_at("field") == field
      expect of_group.text_at("field") == "groups[0].{field}"
    }

    expect bench.engineer.get("{bench.path}/traces").int_at("traces.size") == 0

    // These are just within the limits.
    for list in ["[{nine[..8].join(",")}]", in_reset(1_000_000)] {
      expect rig.post("/traces", new_trace("t", signal_list, state_unless(list), list)).status()
        == 201
    }
  })
}
