// Has 40 teams open large layouts at once, on a server with 1 GiB of memory.
import exec
import json
import tasks
import ./client { Team, densest_trace, done, mutex_trace, new_trace, set_up_team, start }

fn check_small_trace(team: Team) {
  _ = tasks.sleep(200ms)
  began = Clock.monotonic()
  team.expect_outcome(team.upload(new_trace(3, 1), "100\n010\n"), done(2, 0))
  took = Clock.monotonic() - began
  if took > 5s { panic("a small trace took {took}") }
}

fn main() {
  server = start([exec.EnvVar { name: "STET_MEMORY", value: "1G" }])
  teams = List.filled_by(40, at => set_up_team("team{at}"))
  small = set_up_team("small")
  for round, new in [mutex_trace(List.filled_by(500, at => "s{at}")), densest_trace()] {
    layout = json.encode(new)
    _ = tasks.all(
      () => tasks.each_index(teams.size, at => teams[at].open_when_free(layout)),
      () => check_small_trace(small),
    )

    for team in teams {
      count = team.traces().size
      if count != round + 1 { panic("a team has {count} traces") }
    }
  }

  _ = exec.stop(server, :term, 10s)
}
