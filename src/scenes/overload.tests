// What becomes of an upload that has to wait.
import tasks
import server/scenarios { set_disk_fault, wait }
import ../main { with_server }
import ./examples { example, new_trace }
import ./steps { open_trace, put_chunk, set_up_bench, with_bench }

with scenarios

test "a chunk that has waited 20 seconds behind its team's others gets 429, and can be sent again" {
  with_bench((_, rig) => {
    paths = [open_trace(rig), open_trace(rig)]
    set_disk_fault(:slow(21s))
    patient = rig.with_timeout(2m)
    statuses = tasks.map(paths, path => put_chunk(patient, path, 0, example).status())
    expect statuses.sorted() == [200, 429]

    set_disk_fault(:ok)
    wait(2m)
    for path in paths {
      expect put_chunk(rig, path, 0, example).int_at("chunks") == 1
    }
  })
}

test "a large layout waits for its team's others, but small ones and other teams' don't" {
  with_server(() => {
    ((rig, _), (other, _)) = (set_up_bench("ann").add_rig("rig"), set_up_bench("bo").add_rig("rig"))
    (small, large) = (new_trace("t"), new_trace("t") + " ".repeat(3 << 20))
    (requests, expected) = each(
      ([(rig, large), (rig, large)], [201, 429]),
      ([(rig, small), (rig, small)], [201, 201]),
      ([(rig, large), (other, large)], [201, 201]),
    )

    set_disk_fault(:slow(21s))
    statuses = tasks.map(requests, ((client, body)) => {
      client.with_timeout(2m).post("/traces", body).status()
    })

    expect statuses.sorted() == expected
  })
}

type Mebibytes = Int where 1 <= it <= 3
type TeamCount = Int where 8 <= it <= 12

// A layout takes about ten times its size until it's saved, so the server can afford few at once.
test "however many teams open large layouts, 16 MiB are held at once, and a small one goes on" (
  team_count: TeamCount,
  sizes: [Mebibytes; 12],
) {
  set_time_limit(5m)
  with_server(() => {
    benches = List.filled_by(team_count + 1, at => set_up_bench("team{at}"))
    rigs = benches.map(bench => bench.add_rig("rig").0.with_timeout(2m))
    small = new_trace("t")
    bodies = sizes[..team_count].map(size => small.pad_end(size << 20)) + [small]

    // Nothing is saved until every request has been let in or refused.
    set_disk_fault(:slow(21s))
    replies = tasks.map_index(rigs.size, at => {
      if at == team_count { _ = tasks.sleep(1s) }
      rigs[at].post("/traces", bodies[at])
    })

    set_disk_fault(:ok)
    wait(2m)
    var held = 0
    for at, reply in replies {
      is_opened = reply.status() == 201
      expect is_opened or (reply.status() == 429 and reply.text_at("error") == "busy")
      listed = benches[at].engineer.get("{benches[at].path}/traces").int_at("traces.size")
      expect listed == if is_opened { 1 } else { 0 }
      if is_opened and at < team_count { held += sizes[at] }
    }

    expect min(sizes[..team_count].sum(), 14) <= held <= 16 and replies[team_count].status() == 201
  })
}

test "an upload that waits too long for the server to start on it gets 429, and changes nothing" {
  set_time_limit(2m)
  with_server(() => {
    bench = set_up_bench("ann")
    rig = bench.add_rig("rig").0.with_timeout(5m)
    (first, path) = (open_trace(rig), open_trace(rig))
    (slow, late) = each(
      (
        rig.new_request("PUT", "{first}/chunks/0", example, :text),
        rig.new_request("PUT", "{path}/chunks/0", example, :text),
      ),
      (
        rig.new_request("POST", "/traces", new_trace("first").pad_end(4 << 20)),
        rig.new_request("POST", "/traces", new_trace("late")),
      ),
    )

    // The server runs 512 requests at once, and each of these waits 20 seconds behind the first.
    set_disk_fault(:slow(1m))
    (_, replies) = tasks.all(
      () => slow.send(),
      () => {
        _ = tasks.sleep(1s)
        tasks.map_index(1_100, _ => late.send())
      },
    )

    expect replies.all(reply => reply.status() == 429 and reply.text_at("error") == "busy")
    expect replies.any(reply => reply.contains("The server is busy."))
    set_disk_fault(:ok)
    wait(5m)
    expect not bench.engineer.get("{bench.path}/traces").contains("late")
    expect rig.get(path).int_at("chunks") == 0
  })
}
