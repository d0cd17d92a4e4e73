// The checks in the background, and what ends them.
import sim { FaultKind }
import tasks
import server/scenarios {
  becomes_true, count_files_containing, count_writes_containing, day, set_disk_fault, wait,
}
import ../main { with_server }
import ./examples { abc, example, state_unless }
import ./steps {
  check_lines, finish, open_trace, outcome, put_chunk, set_up_bench, upload, with_bench,
}

with scenarios

test "chunks are checked as they arrive, and are then erased" {
  with_bench((_, rig) => {
    path = open_trace(rig)
    chunk = "10000\n11000\n01011\n001"
    expect put_chunk(rig, path, 0, chunk).status() == 200
    expect becomes_true(1s, () => rig.get(path).int_at("violations") == 2)
    expect rig.get(path).text_at("status") == "uploading"
    expect count_writes_containing(chunk) > 0
    wait(day)
    expect count_files_containing(chunk) == 0

    expect put_chunk(rig, path, 0, chunk).status() == 200
    expect put_chunk(rig, path, 1, "00").status() == 200 and finish(rig, path, 2).status() == 202
    done = outcome(rig, path)
    expect done.text_at("status") == "done"
    expect done.int_at("cycles") == 4 and done.int_at("violations") == 2
  })
}

test "a bad line fails the trace, which then takes no more" {
  with_bench((_, rig) => {
    path = open_trace(rig)
    expect put_chunk(rig, path, 0, "10000\n1x000\n10000\n").status() == 200
    failed = outcome(rig, path)
    expect failed.text_at("problem") == "bad_line" and failed.int_at("cycles") == 1
    expect put_chunk(rig, path, 1, "10000\n").text_at("error") == "trace_failed"
    expect finish(rig, path, 1).text_at("error") == "trace_failed"
  })
}

test "a trace that stops inside a line fails, and an empty one is done" {
  with_bench((_, rig) => {
    expect outcome(rig, upload(rig, ["10000\n100"])).text_at("problem") == "bad_line"
    for empty in [upload(rig, []), upload(rig, ["", ""])] {
      done = outcome(rig, empty)
      expect done.text_at("status") == "done" and done.int_at("cycles") == 0
    }
  })
}

test "a byte-order mark makes a bad line, but the last line may end with just a CR" {
  with_bench((bench, rig) => {
    marked = check_lines(rig, open_trace(rig, abc, state_unless("")), "\u{feff}100\n")
    expect marked.text_at("status") == "failed" and marked.text_at("problem") == "bad_line"
    expect marked.int_at("cycles") == 0

    path = open_trace(rig, abc, state_unless(""))
    done = check_lines(rig, path, "100\r\n000\r")
    expect done.text_at("status") == "done" and done.int_at("cycles") == 2
    expect bench.violation_rows(path) == ["state,one_hot,1,1,1,none_high,a b c"]
  })
}

test "whatever fails, a rig that retries gets the same report" {
  set_time_limit(5m)
  with_bench((bench, rig) => {
    path = open_trace(rig)
    send = [example[..8], example[8..]]

    // The longer a scene is, the fewer faults it gets. With a full disk among them, it ends by
    // repeating its writes and reads without room, so that kind is tried apart from the rest.
    (only, except): (List<FaultKind>, List<FaultKind>) =
      each((FaultKind.all, [:disk_full]), ([:disk_full], []))
    acknowledged = simulate(only, except, () => {
      replies = [put_chunk(rig, path, 0, send[0]), put_chunk(rig, path, 1, send[1])]
      _ = finish(rig, path, 2)
      wait(1s)
      replies.count(reply => reply.end is :status(200))
    })

    expect rig.get(path).int_at("chunks") >= acknowledged
    for number, chunk in send { expect put_chunk(rig, path, number, chunk).status() == 200 }
    expect finish(rig, path, 2).status() == 202
    bench.expect_example_report(rig, path)
  })
}

test "one team's backlog doesn't hold up another's check" {
  with_server(() => {
    ((busy, _), bench) = (set_up_bench("bo").add_rig("busy"), set_up_bench("ann"))
    (rig, _) = bench.add_rig("rig")

    // Work takes no simulated time, so a slow disk makes each turn take some.
    set_disk_fault(:slow(100ms))
    backlog = tasks.map_index(8, _ => upload(busy, ["10000\n00000\n".repeat(8_000)]))
    bench.expect_example_report(rig, upload(rig, [example]))
    expect backlog.all(path => busy.get(path).text_at("status") == "checking")

    set_disk_fault(:ok)
    expect backlog.all(path => outcome(busy, path).int_at("violations") == 8_000)
  })
}

test "a trace that's deleted while it's checked is gone at once, and is then erased" {
  with_bench((bench, rig) => {
    path = open_trace(rig)
    (sent, deleted) = simulate(only: [], () => {
      expect put_chunk(rig, path, 0, example).status() == 200
      tasks.all(
        () => put_chunk(rig, path, 1, example),
        () => bench.engineer.delete(bench.path + path),
      )
    })

    expect sent.status() is 200 | 404 and deleted.status() == 204
    expect rig.get(path).status() == 404 and bench.engineer.get(bench.path + path).status() == 404
    expect bench.engineer.get("{bench.path}/traces").int_at("traces.size") == 0
    wait(day, jumps: 10)
    expect count_files_containing(example) == 0
  })
}
