// Has 40 teams open large layouts at once, on a server with 1 GiB of memory.
import exec
import json { Json }
import tasks
import web
import ./client {
  Made, NewTrace, Team, densest_trace, done, mutex_trace, new_trace, set_up_team, start,
}

data Refusal is Json { error: Text }
data TraceList is Json { traces: List<Made> }

fn open_when_free(team: Team, layout: Str) {
  loop {
    result = team.rig.send("/traces", web.Request { method: "POST", body: :json(layout) })
    if result.status() == some(201) { return }
    is_busy = result is :response(reply)
      and reply.status == 429
      and json.decode<Refusal>(reply.body).error == "busy"
    if not is_busy { panic("opening a trace got {result.status() else 0}") }
    _ = tasks.sleep(1s)
  }
}

fn check_small_trace(team: Team) {
  _ = tasks.sleep(200ms)
  began = Clock.monotonic()
  team.expect_outcome(team.upload(new_trace(3, 1), "100\n010\n"), done(2, 0))
  took = Clock.monotonic() - began
  if took > 5s { panic("a small trace took {took}") }
}

fn main() {
  server = start([exec.EnvVar { name: "STET_MEMORY", value: "1G" }])
  teams = List.filled_by(40, at => set_up_team("team{at}"))
  small = set_up_team("small")
  for round, new in [mutex_trace(List.filled_by(500, at => "s{at}")), densest_trace()] {
    layout = json.encode(new)
    _ = tasks.all(
      () => tasks.each_index(teams.size, at => open_when_free(teams[at], layout)),
      () => check_small_trace(small),
    )

    for team in teams {
      count = team.engineer.get_json<TraceList>("/teams/{team.id}/traces").traces.size
      if count != round + 1 { panic("a team has {count} traces") }
    }
  }

  _ = exec.stop(server, :term, 10s)
}
