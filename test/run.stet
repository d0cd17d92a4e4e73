// Runs the largest inputs through the built server, on real sockets and files.
import exec
import json { Json }
import settings
import tasks
import unix
import web

data Login is Json { name: Text, password: Text }
data Joined is Json { token: Text }
data Named is Json { name: Text }
data Made is Json { id: Text }
data NewRig is Json { key: Text }
data Group is Json { name: Text, rule: Text, signals: List<Text> }
data NewTrace is Json { name: Text, signals: List<Text>, groups: List<Group> }
data Finish is Json { chunks: Int }
data Trace is Json { status: Text, cycles: Int, violations: Int, problem: Text? }

// Starts the server, and waits until it says that it's ready.
fn start(variables: List<exec.EnvVar> = []) -> exec.Child {
  program = settings.program("PROGRAM") else panic("PROGRAM isn't set")
  options = exec.Start {
    output: :pipe,
    error: :inherit,
    settings: variables,
    overrides: exec.any_environment(),
  }

  :started(server) = exec.start(program, options) else panic("the server didn't start")
  if Exec.stream(server, :output)?.next() is none { panic("the server didn't start") }
  server
}

data Team { id: Text, engineer: web.Client, rig: web.Client }

fn set_up_team(name: Str) -> Team {
  url = settings.url("URL") else panic("URL isn't set")
  guest = web.Client { site: web.site(url), timeout: 2m }
  login = json.encode(Login { name, password: "a long password" })
  token = guest.post_json<Joined>("/join", login).token
  engineer = web.Client { ..copy guest, auth: web.bearer_from_secret(copy token, url) }
  id = engineer.post_json<Made>("/teams", json.encode(Named { name })).id
  key = engineer.post_json<NewRig>("/teams/{id}/rigs", json.encode(Named { name })).key
  Team { id, engineer, rig: web.Client { ..guest, auth: web.bearer_from_secret(copy key, url) } }
}

// A trace whose one-hot groups each have its first three signals.
fn new_trace(signal_count: Size, group_count: Size) -> NewTrace {
  signals = List.filled_by(signal_count, at => "s{at}")
  groups = List.filled_by(group_count, at => Group {
    name: "g{at}",
    rule: "one_hot",
    signals: signals[..3],
  })

  NewTrace { name: "t", signals, groups }
}

// Uploads a trace as one chunk, and returns its id.
fn Team.upload(self, new: NewTrace, chunk: Str) -> Text {
  id = @rig.post_json<Made>("/traces", json.encode(new)).id
  _ = @rig.request("/traces/{id}/chunks/0", web.Request {
    method: "PUT",
    body: :bytes("text/plain", chunk),
  })

  _ = @rig.post_json<Trace>("/traces/{id}/finish", json.encode(Finish { chunks: 1 }))
  id
}

fn Team.trace(self, id: Str) -> Trace { @rig.get_json<Trace>("/traces/{id}") }

fn Team.expect_outcome(self, id: Str, expected: Trace) {
  for _ in 0..6_000 {
    now = @trace(id)
    if now == expected { return }
    if now.status != "checking" { panic("expected {expected}, but got {now}") }
    _ = tasks.sleep(20ms)
  }

  panic("the check didn't end")
}

// Sends a request as a rig should, which is again after each 429.
fn Team.expect_taken(self, path: Url, request: web.Request) {
  loop {
    status = @rig.send(path, request).status()
    if status is some(200 | 201) { return }
    if status != some(429) { panic("a {request.method} got {status else 0}") }
    _ = tasks.sleep(100ms)
  }
}

// The layout that takes the most memory to read: 4 MiB of the shortest names.
fn densest_trace() -> NewTrace {
  signals = List.filled_by(800, at => at.to_radix(36, 2))
  groups = List.filled_by(1_000, at => Group { name: "g{at}", rule: "mutex", signals })
  NewTrace { name: "t", signals, groups }
}

fn done(cycles: Int, violations: Int) -> Trace {
  Trace { status: "done", cycles, violations, problem: none }
}

fn main() {
  var server = start()
  (big, small) = (set_up_team("big"), set_up_team("small"))

  // The largest chunk, and then the most signals and groups.
  big.expect_outcome(big.upload(new_trace(3, 1), "010\n".repeat(4 << 20)), done(4 << 20, 0))
  wide = big.upload(new_trace(10_000, 1_000), "{"1".repeat(10_000)}\n".repeat(500))
  big.expect_outcome(wide, done(500, 1_000))

  // The most violations. They don't hold up another team, and the check survives a kill.
  noisy = big.upload(new_trace(3, 1), "010\n000\n".repeat(1_000_000))
  small.expect_outcome(small.upload(new_trace(3, 1), "110\n"), done(1, 1))
  if big.trace(noisy).status != "checking" { panic("the small check waited for the big one") }
  _ = exec.stop(server, :kill, 0s)
  server = start()
  big.expect_outcome(noisy, done(2_000_000, 1_000_000))

  request = web.Request { max_body: 100 << 20 }
  sheet = big.engineer.request("/teams/{big.id}/traces/{noisy}/violations.csv", request).body
  if sheet.count(byte => byte == '\n') != 1_000_001 { panic("the spreadsheet isn't whole") }

  // One violation too many.
  over = big.upload(new_trace(3, 1), "010\n000\n".repeat(1_000_001))
  big.expect_outcome(over, Trace {
    status: "failed",
    cycles: 2_000_002,
    violations: 1_000_001,
    problem: "too_many_violations",
  })

  // The most traces.
  tiny = json.encode(new_trace(3, 1))
  tasks.each_index(9_999, max_tasks: 16, _ => { _ = small.rig.post_json<Made>("/traces", tiny) })
  refused = small.rig.send("/traces", web.Request { method: "POST", body: :json(tiny) })
  if refused.status() != some(409) { panic("a team can keep too many traces") }

  // Many of the largest bodies at once, from one team, on a server with little memory.
  _ = exec.stop(server, :kill, 0s)
  server = start([exec.EnvVar { name: "STET_MEMORY", value: "1G" }])
  (layout, chunk) = (json.encode(densest_trace()), "010\n".repeat(4 << 20))
  tasks.each_index(32, _ => big.expect_taken("/traces", web.Request {
    method: "POST",
    body: :json(layout),
  }))

  tasks.each_index(8, _ => {
    id = big.rig.post_json<Made>("/traces", tiny).id
    big.expect_taken("/traces/{id}/chunks/0", web.Request {
      method: "PUT",
      body: :bytes("text/plain", chunk),
    })
  })

  // On Windows, :term is a kill.
  stopped = exec.stop(server, :term, 10s)
  if stopped is not :exited(0) and Process.system() is not :windows {
    panic("the server didn't stop cleanly")
  }
}
