// Runs the largest inputs through the built server, on real sockets and files.
import exec
import json
import tasks
import unix
import web
import ./client { Team, densest_trace, done, failed, new_trace, set_up_team, start }

const largest_chunk_cycles = 4 << 20

fn largest_chunk() -> Text { "010\n".repeat(largest_chunk_cycles) }

fn check_largest_chunk(team: Team) {
  team.expect_outcome(team.upload(new_trace(3, 1), largest_chunk()), done(largest_chunk_cycles, 0))
}

fn check_most_signals_and_groups(team: Team) {
  wide = team.upload(new_trace(10_000, 1_000), "{"1".repeat(10_000)}\n".repeat(500))
  team.expect_outcome(wide, done(500, 1_000))
}

// Returns the id of a trace that's still being checked, and hasn't held up the other team.
fn start_most_violations(team: Team, other: Team) -> Text {
  noisy = team.upload(new_trace(3, 1), "010\n000\n".repeat(1_000_000))
  other.expect_outcome(other.upload(new_trace(3, 1), "110\n"), done(1, 1))
  if team.trace(noisy).status != "checking" { panic("the small check waited for the big one") }
  noisy
}

fn check_most_violations(team: Team, noisy: Str) {
  team.expect_outcome(noisy, done(2_000_000, 1_000_000))
  sheet = team.download("/teams/{team.id}/traces/{noisy}/violations.csv")
  if sheet.count("\n") != 1_000_001 { panic("the spreadsheet isn't whole") }
  team.expect_summary(noisy, ["g0,one_hot,broken,1000000,1,1000000,1000000,0,"])
}

fn check_one_violation_too_many(team: Team) {
  over = team.upload(new_trace(3, 1), "010\n000\n".repeat(1_000_001))
  team.expect_outcome(over, failed("too_many_violations", 2_000_002, 1_000_001))
}

fn check_most_traces(team: Team) {
  tiny = new_trace(3, 1)
  tasks.each_index(10_000 - team.traces().size, max_tasks: 16, _ => { _ = team.open(tiny) })
  refused = team.rig.send("/traces", web.Request { method: "POST", body: :json(json.encode(tiny)) })
  if refused.status() != some(409) { panic("a team can keep too many traces") }
}

fn check_many_largest_bodies_at_once(team: Team) {
  (layout, chunk) = (json.encode(densest_trace()), largest_chunk())
  tasks.each_index(32, _ => team.open_when_free(layout))
  tasks.each_index(8, _ => {
    id = team.open(new_trace(3, 1))
    request = web.Request { method: "PUT", body: :bytes("text/plain", chunk) }
    team.expect_taken("/traces/{id}/chunks/0", request, 200)
  })
}

fn check_clean_stop(take server: exec.Child) {
  // On Windows, :term is a kill.
  stopped = exec.stop(server, :term, 10s)
  if stopped is not :exited(0) and Process.system() is not :windows {
    panic("the server didn't stop cleanly")
  }
}

fn main() {
  var server = start()
  (big, small) = (set_up_team("big"), set_up_team("small"))
  check_largest_chunk(big)
  check_most_signals_and_groups(big)

  // This check has to survive a kill.
  noisy = start_most_violations(big, small)
  _ = exec.stop(server, :kill, 0s)
  server = start()
  check_most_violations(big, noisy)
  check_one_violation_too_many(big)
  check_most_traces(small)

  _ = exec.stop(server, :kill, 0s)
  server = start([exec.EnvVar { name: "STET_MEMORY", value: "1G" }])
  check_many_largest_bodies_at_once(big)
  check_clean_stop(server)
}
