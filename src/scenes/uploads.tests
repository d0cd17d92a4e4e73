// Opening a trace, sending its chunks, and who may see it.
import codec
import tasks
import server/scenarios { kill, start, wait }
import ../main { with_server }
import ./examples { abc, example, new_trace, state_unless }
import ./steps { finish, open_trace, outcome, put_chunk, set_up_bench, upload, with_bench }

with scenarios

test "a trace is seen by the rig that opened it and by the team's engineers" {
  with_server(() => {
    bench = set_up_bench("ann")
    ((rig, key), (other_rig, _)) = (bench.add_rig("left"), bench.add_rig("right"))
    path = open_trace(rig)
    expect rig.get(path).text_at("name") == "left trace"
    expect other_rig.get(path).status() == 404
    expect rig.get(bench.path + path).status() == 401
    expect bench.engineer.post("/traces", new_trace("mine")).status() == 401

    expect bench.engineer.delete(key).status() == 204
    expect rig.post("/traces", new_trace("late")).status() == 401
    expect bench.engineer.get(bench.path + path).text_at("rig") == "left"
  })
}

test "a revoked rig can't see or add to its own traces, and nor can a new rig of the same name" {
  with_server(() => {
    bench = set_up_bench("ann")
    (rig, key) = bench.add_rig("rig")
    (done, unfinished) = (upload(rig, [example]), open_trace(rig))
    expect put_chunk(rig, unfinished, 0, example).status() == 200
    retrying = rig.with_header("idempotency-key", "first try")
    expect retrying.post("/traces", new_trace("t")).status() == 201

    expect bench.engineer.delete(key).status() == 204
    if each(true, false) {
      kill()
      start([])
    }

    expect retrying.post("/traces", new_trace("t")).status() == 401
    for (client, refusal) in [(rig, 401), (bench.add_rig("rig").0, 404)] {
      for path in [done, unfinished] {
        expect client.get(path).status() == refusal and finish(client, path, 1).status() == refusal
        for number in 0..2 {
          expect put_chunk(client, path, number, example).status() == refusal
        }
      }
    }

    left = bench.engineer.get(bench.path + unfinished)
    expect left.text_at("status") == "uploading" and left.int_at("chunks") == 1
    expect bench.engineer.get("{bench.path}{done}/violations").int_at("violations.size") == 3
  })
}

test "a chunk that's still on its way when its rig is revoked isn't taken" {
  with_server(() => {
    bench = set_up_bench("ann")
    (rig, key) = bench.add_rig("rig")
    path = open_trace(rig)
    (sent, revoked) = tasks.all(
      () => put_chunk(rig.with_slow_body(2s), path, 0, example),
      () => {
        _ = tasks.sleep(1s)
        bench.engineer.delete(key)
      },
    )

    expect sent.status() == 401 and revoked.status() == 204
    expect bench.engineer.get(bench.path + path).int_at("chunks") == 0
  })
}

test "opening a trace again with the same idempotency key opens no other, even after a restart" {
  with_bench((bench, rig) => {
    retrying = rig.with_header("idempotency-key", "bench-3-run-0001")
    body = new_trace("t", abc, state_unless(""))
    first = retrying.post("/traces", body)
    kill()
    start([])
    second = retrying.post("/traces", body)

    expect first.status() == 201 and second.status() == 201
    expect first.text_at("id") == second.text_at("id")
    expect bench.engineer.get("{bench.path}/traces").int_at("traces.size") == 1
  })
}

test "a team's traces are listed in pages, newest first" {
  with_bench((bench, rig) => {
    for name in ["a", "b", "c"] { expect rig.post("/traces", new_trace(name)).status() == 201 }

    first = bench.engineer.get("{bench.path}/traces?limit=2")
    second = bench.engineer.get("{bench.path}/traces?limit=2&from={first.text_at("next")}")
    expect first.text_at("traces.0.name") == "c" and first.int_at("traces.size") == 2
    expect second.text_at("traces.0.name") == "a" and second.json_at("next") == "null"
  })
}

test "a mistake in the signals or the groups is refused, with where it is" {
  with_bench((_, rig) => {
    for (signal_list, group_list, field) in [
      (`["a","a"]`, `[{"name":"g","rule":"mutex","signals":["a"]}]`, "signals[1]"),
      (`["a"]`, `[{"name":"g","rule":"mutex","signals":["b"]}]`, "groups[0].signals[0]"),
      (`["a"]`, `[{"name":"g","rule":"mutex","signals":["a","a"]}]`, "groups[0].signals[1]"),
      (`["a"]`, `[{"name":"g","rule":"one_hot","signals":[]}]`, "groups[0].signals"),
      (`["a"]`, `[{"name":"g","rule":"gray","signals":["a"]}]`, "groups[0].rule"),
      (`["a"]`, `[]`, "groups"),
    ] {
      reply = rig.post("/traces", new_trace("t", signal_list, group_list))
      expect reply.status() == 400 and reply.text_at("field") == field
    }
  })
}

test "chunks come in order, and a retry has to be the same chunk" {
  with_bench((_, rig) => {
    path = open_trace(rig)
    expect put_chunk(rig, path, 1, "10000\n").text_at("error") == "out_of_order"
    for _ in 0..2 {
      expect put_chunk(rig, path, 0, "10000\n").int_at("chunks") == 1
    }

    expect put_chunk(rig, path, 0, "01000\n").text_at("error") == "chunk_differs"
    expect rig.get(path).text_at("status") == "uploading"
  })
}

// The lines 100 and 010.
const gzipped_hex = "1f8b0800000000000203333430e0323034e002003f9efd2008000000"

test "an encoded chunk is refused, and its trace goes on" {
  with_bench((_, rig) => {
    path = open_trace(rig, abc, state_unless(""))
    gzipped = codec.from_hex(gzipped_hex) else panic("it's hex")
    for encoding in ["gzip", "br", "identity, gzip"] {
      encoder = rig.with_header("content-encoding", encoding)
      reply = encoder.call_with_bytes("PUT", "{path}/chunks/0", gzipped)
      expect reply.status() == 415 and reply.text_at("error") == "unsupported_encoding"
    }

    wait(1s)
    expect rig.get(path).text_at("status") == "uploading" and rig.get(path).int_at("chunks") == 0
    plain = rig.with_header("content-encoding", each("", "Identity"))
    expect put_chunk(plain, path, 0, "100\n010\n").status() == 200
    expect finish(rig, path, 1).status() == 202
    done = outcome(rig, path)
    expect done.text_at("status") == "done"
    expect done.int_at("cycles") == 2 and done.int_at("violations") == 0
  })
}

test "an encoded chunk is refused before its trace or its number is looked at" {
  with_bench((_, rig) => {
    encoder = rig.with_header("content-encoding", "gzip")
    for (path, number, status, code) in [
      (open_trace(rig, abc, state_unless("")), 5, 409, "out_of_order"),
      ("/traces/{"0".repeat(32)}", 0, 404, "not_found"),
    ] {
      encoded = put_chunk(encoder, path, number, "100\n")
      expect encoded.status() == 415 and encoded.text_at("error") == "unsupported_encoding"
      plain = put_chunk(rig, path, number, "100\n")
      expect plain.status() == status and plain.text_at("error") == code
    }
  })
}

table Coding | spelling: Str   | is_identity: Bool {
  identity   | "identity"      | true
  shouted    | "IDENTITY"      | true
  mixed      | "iDentity"      | true
  gzip       | "gzip"          | false
  zstd       | "ZSTD"          | false
  longer     | "identity2"     | false
  two_words  | "identity gzip" | false
}

type Codings = List<Coding> where it.size <= 3

test "a chunk is taken exactly if it names no encoding but identity, and else changes nothing" (
  codings: Codings,
  has_spaces: Bool,
) {
  with_bench((_, rig) => {
    path = open_trace(rig)
    before = rig.get(path).body
    header = codings.map(each => each.spelling).join(if has_spaces { " ,\t" } else { "," })
    reply = put_chunk(rig.with_header("content-encoding", header), path, 0, example)
    if codings.all(each => each.is_identity) {
      expect reply.status() == 200
    } else {
      expect reply.status() == 415 and reply.text_at("error") == "unsupported_encoding"
      expect rig.get(path).body == before
    }
  })
}

test "an upload finishes only with the right count, and then takes no more chunks" {
  with_bench((_, rig) => {
    path = open_trace(rig)
    expect put_chunk(rig, path, 0, "10000\n").status() == 200
    for wrong in [0, 2] {
      expect finish(rig, path, wrong).text_at("error") == "wrong_count"
    }

    for _ in 0..2 { expect finish(rig, path, 1).status() == 202 }
    expect put_chunk(rig, path, 1, "10000\n").text_at("error") == "finished"
  })
}

test "of two different chunks sent at once with one number, only one is taken" {
  with_bench((_, rig) => {
    path = open_trace(rig)
    statuses = simulate(only: [], () => {
      tasks.map(["10000\n", "01000\n"], chunk => put_chunk(rig, path, 0, chunk).status())
    })

    expect statuses.sorted() == [200, 409] and rig.get(path).int_at("chunks") == 1
  })
}
