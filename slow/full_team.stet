// Fills a team's quota of 50,000,000 violations with abandoned uploads. It takes several minutes.
import exec
import tasks
import web
import ../test/client { Team, done, failed, new_trace, set_up_team, start }

// Returns the id of a trace whose one chunk has been checked, and that's never finished.
fn abandon(team: Team, million: Str) -> Text {
  id = team.open(new_trace(3, 1))
  if not team.offer(id, 0, million) { panic("the chunk got 429") }
  loop {
    now = team.trace(id)
    if now.status != "uploading" { panic("an abandoned trace is {now}") }
    if now.cycles == 2_000_000 { return id }
    _ = tasks.sleep(100ms)
  }
}

fn main() {
  var server = start()
  (full, empty) = (set_up_team("full"), set_up_team("empty"))
  (state, million) = (new_trace(3, 1), "000\n100\n".repeat(1_000_000))
  abandoned = List.filled_by(50, _ => abandon(full, million))

  // With a line break, this could fail before its upload is finished, and finishing would get 409.
  first = full.upload(state, "000")
  full.expect_outcome(first, failed("team_full", 1, 1))
  report = full.engineer.send("/teams/{full.id}/traces/{first}/violations", web.Request {})
  if report.status() != some(409) { panic("a failed trace has a report") }
  full.expect_outcome(full.upload(state, "100\n"), done(1, 0))

  deletion = web.Request { method: "DELETE" }
  _ = full.engineer.request("/teams/{full.id}/traces/{abandoned[0]}", deletion)
  full.expect_outcome(full.upload(state, "000\n"), done(1, 1))
  _ = exec.stop(server, :kill, 0s)
  server = start()
  full.expect_outcome(first, failed("team_full", 1, 1))

  // The team now has room for 999,999.
  full.expect_outcome(full.upload(state, million), failed("team_full", 1_999_999, 1_000_000))
  empty.expect_outcome(empty.upload(state, million), done(2_000_000, 1_000_000))
  over = empty.upload(state, million + "000\n")
  empty.expect_outcome(over, failed("too_many_violations", 2_000_001, 1_000_001))
  _ = exec.stop(server, :term, 10s)
}
