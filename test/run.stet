// Runs the largest inputs through the built server, on real sockets and files.
import exec
import json
import tasks
import unix
import web
import ./client { Made, Trace, densest_trace, done, new_trace, set_up_team, start }

fn main() {
  var server = start()
  (big, small) = (set_up_team("big"), set_up_team("small"))

  // The largest chunk, and then the most signals and groups.
  big.expect_outcome(big.upload(new_trace(3, 1), "010\n".repeat(4 << 20)), done(4 << 20, 0))
  wide = big.upload(new_trace(10_000, 1_000), "{"1".repeat(10_000)}\n".repeat(500))
  big.expect_outcome(wide, done(500, 1_000))

  // The most violations. They don't hold up another team, and the check survives a kill.
  noisy = big.upload(new_trace(3, 1), "010\n000\n".repeat(1_000_000))
  small.expect_outcome(small.upload(new_trace(3, 1), "110\n"), done(1, 1))
  if big.trace(noisy).status != "checking" { panic("the small check waited for the big one") }
  _ = exec.stop(server, :kill, 0s)
  server = start()
  big.expect_outcome(noisy, done(2_000_000, 1_000_000))

  request = web.Request { max_body: 100 << 20 }
  sheet = big.engineer.request("/teams/{big.id}/traces/{noisy}/violations.csv", request).body
  if sheet.count(byte => byte == '\n') != 1_000_001 { panic("the spreadsheet isn't whole") }
  big.expect_summary(noisy, ["g0,one_hot,broken,1000000,1,1000000,1000000,0,"])

  // One violation too many.
  over = big.upload(new_trace(3, 1), "010\n000\n".repeat(1_000_001))
  big.expect_outcome(over, Trace {
    status: "failed",
    cycles: 2_000_002,
    violations: 1_000_001,
    problem: "too_many_violations",
  })

  // The most traces.
  tiny = json.encode(new_trace(3, 1))
  tasks.each_index(9_999, max_tasks: 16, _ => { _ = small.rig.post_json<Made>("/traces", tiny) })
  refused = small.rig.send("/traces", web.Request { method: "POST", body: :json(tiny) })
  if refused.status() != some(409) { panic("a team can keep too many traces") }

  // Many of the largest bodies at once, from one team, on a server with little memory.
  _ = exec.stop(server, :kill, 0s)
  server = start([exec.EnvVar { name: "STET_MEMORY", value: "1G" }])
  (layout, chunk) = (json.encode(densest_trace()), "010\n".repeat(4 << 20))
  tasks.each_index(32, _ => big.expect_taken("/traces", web.Request {
    method: "POST",
    body: :json(layout),
  }))

  tasks.each_index(8, _ => {
    id = big.rig.post_json<Made>("/traces", tiny).id
    big.expect_taken("/traces/{id}/chunks/0", web.Request {
      method: "PUT",
      body: :bytes("text/plain", chunk),
    })
  })

  // On Windows, :term is a kill.
  stopped = exec.stop(server, :term, 10s)
  if stopped is not :exited(0) and Process.system() is not :windows {
    panic("the server didn't stop cleanly")
  }
}
