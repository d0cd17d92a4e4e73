// A trace's report, as JSON and as spreadsheets.
import json
import server/scenarios { kill, start, wait }
import ../group_view { GroupView }
import ../model { Sample }
import ./examples { example }
import ./steps {
  check_lines, finish, open_sample, open_trace, outcome, put_chunk, report_forms, set_up_bench,
  sheet_row, upload, with_bench,
}

with scenarios

test "the report is the same wherever the trace is cut" {
  with_bench((bench, rig) => {
    for cut in 0..=example.size {
      bench.expect_example_report(rig, upload(rig, [example[..cut], example[cut..]]))
    }

    bytes = List.filled_by(example.size, at => example[at..at + 1])
    bench.expect_example_report(rig, upload(rig, bytes))
  })
}

test "a report of many slices is paged with no violation lost or repeated" {
  with_bench((bench, rig) => {
    // One long run of `grant` spans every slice, while `state` breaks on every other cycle.
    path = upload(rig, ["10011\n00011\n".repeat(4_500)])
    expect outcome(rig, path).int_at("violations") == 4_501
    long: List<Text> = ["grant,mutex,0,8999,0,both_high,gnt0 gnt1"]
    odd_cycles = List.filled_by(4_500, at => 2 * at + 1)
    short = odd_cycles.map(at => "state,one_hot,{at},{at},{at},none_high,idle run halt")
    expect bench.pages(path, "", limit: 1_000).flat_map(page => copy page) == long + short
  })
}

test "there's no report while a trace is unfinished, or once it has failed" {
  with_bench((bench, rig) => {
    path = open_trace(rig)
    expect put_chunk(rig, path, 0, example).status() == 200
    wait(1m)
    reports = report_forms.map(form => "{bench.path}{path}/{form}")
    for report in reports {
      expect bench.engineer.get(report).text_at("error") == "not_done"
    }

    expect put_chunk(rig, path, 1, "x\n").status() == 200
    wait(1m)
    for report in reports {
      expect bench.engineer.get(report).text_at("error") == "trace_failed"
    }
  })
}

test "the spreadsheet has a header, and a row for each violation" {
  with_bench((bench, rig) => {
    (broken, clean) = (upload(rig, [example]), upload(rig, ["10000\n"]))
    wait(1s)
    expect bench.violation_rows(clean).is_empty()
    expect bench.violation_rows(broken) == [
      "state,one_hot,0,2,2,both_high,run halt",
      "grant,mutex,1,3,1,both_high,gnt0 gnt1",
      "state,one_hot,5,5,5,none_high,idle run halt",
    ]
  })
}

test "a spreadsheet of several batches has every violation once" {
  with_bench((bench, rig) => {
    path = upload(rig, ["00000\n10000\n".repeat(5_001)])
    _ = outcome(rig, path)
    first_cycles = bench.download(path)[1..].map(row => row[2])
    expect first_cycles == List.filled_by(5_001, i => "{2 * i}")
  })
}

test "a name can't run as a formula in the spreadsheet, or add a cell" {
  with_bench((bench, rig) => {
    group_list = `[{"name":"=1,\"x\"","rule":"one_hot","signals":["@a"]}]`
    path = open_trace(rig, `["@a"]`, group_list)
    expect put_chunk(rig, path, 0, "0").status() == 200 and finish(rig, path, 1).status() == 202
    wait(1s)
    expect bench.download(path)[1] == [`'=1,"x"`, "one_hot", "0", "0", "0", "none_high", "'@a"]
  })
}

test "a formula after a comma in a name is guarded in the spreadsheet, and not in the JSON" {
  with_bench((bench, rig) => {
    path = open_trace(rig, `["a,=b","c"]`, `[{"name":"g","rule":"mutex","signals":["a,=b","c"]}]`)
    _ = check_lines(rig, path, "11")
    page = bench.engineer.get("{bench.path}{path}/violations")
    expect page.json_at("violations.0.witness.signals") == `["a,=b","c"]`
    expect bench.download(path)[1] == ["g", "mutex", "0", "0", "0", "both_high", "a,'=b c"]
  })
}

test "the summary's spreadsheet guards a group's name, and a condition's signal" {
  with_bench((bench, rig) => {
    (name, signal) = each((`=1,"x"`, "@a"), ("007", "-a"))
    signal_list = json.encode([signal])
    group_list = "[\{\"name\":{json.quote(name)},\"rule\":\"mutex\",\"signals\":{signal_list}}]"
    condition = json.object().put("signal", signal).put("is", "high").finish()
    path = open_trace(rig, signal_list, group_list, "[{condition}]")
    _ = check_lines(rig, path, "0")
    expect bench.download(path, "groups")[1]
      == ["'{name}", "mutex", "clean", "0", "", "0", "1", "0", "'{signal}:high+0"]
  })
}

test "witnesses follow their group's order, and violations that begin together the groups'" {
  with_bench((bench, rig) => {
    // The first group's name is last in the alphabet, and its first run is the last to end.
    path = open_trace(
      rig,
      `["a","b","c","d"]`,
      `
        [{"name":"z","rule":"one_hot","signals":["d","b","c"]},
         {"name":"y","rule":"mutex","signals":["c","a","b"]}]
        `,
    )

    expect put_chunk(rig, path, 0, "1111\n0011\n0100\n1000\n").status() == 200
    expect finish(rig, path, 1).status() == 202 and outcome(rig, path).int_at("violations") == 3
    expect bench.violation_rows(path) == [
      "z,one_hot,0,1,0,both_high,d b",
      "y,mutex,0,0,0,both_high,c a",
      "z,one_hot,3,3,3,none_high,d b c",
    ]
  })
}

fn summary_row(of: GroupView) -> Text {
  first = of.first_broken_cycle.map(cycle => "{cycle}") else ""
  "{of.group},{of.rule},{of.verdict},{of.violations},{first},"
    + "{of.broken_cycles},{of.good_cycles},{of.excused_cycles},"
    + of.unless.map(each => "{each.signal}:{each.level}+{each.settle}").join(" ")
}

data DrawnChunk { size: u8, is_followed_by_restart: Bool }
type DrawnChunks = List<DrawnChunk> where it.size <= 4

test "the JSON and the spreadsheet match the model, wherever the server restarts" (
  sample: Sample,
  chunks: DrawnChunks,
) {
  with_bench((bench, rig) => {
    path = open_sample(rig, sample)
    text = sample.text()
    var rest = text[..]
    for number, drawn in chunks {
      chunk = rest.first_bytes(drawn.size)
      rest = rest[chunk.size..]
      expect put_chunk(rig, path, number, chunk).status() == 200
      if drawn.is_followed_by_restart {
        kill()
        start([])
      }
    }

    expect put_chunk(rig, path, chunks.size, rest).status() == 200
    expect finish(rig, path, chunks.size + 1).status() == 202
    expect outcome(rig, path).int_at("cycles") == sample.cycles.size

    expected = sample.report()
    page = bench.engineer.get("{bench.path}{path}/violations?limit=1000")
    expect page.json_at("violations") == json.encode(expected)
    summary = bench.engineer.get("{bench.path}{path}/groups")
    expect summary.json_at("groups") == json.encode(sample.summary())
    expect bench.summary_rows(path) == sample.summary().map(summary_row)
    expect bench.violation_rows(path) == expected.map(sheet_row)
  })
}

test "a rig and another team's engineer are refused every form of the report alike" {
  with_bench((bench, rig) => {
    stranger = set_up_bench("bo")
    path = upload(rig, [example])
    _ = outcome(rig, path)
    for (client, team, status) in [
      (rig, bench.path, 401),
      (stranger.engineer, bench.path, 404),
      (stranger.engineer, stranger.path, 404),
    ] {
      replies = report_forms.map(form => client.get("{team}{path}/{form}"))
      expect replies.all(reply => reply.status() == status and reply.body == replies[0].body)
    }
  })
}
