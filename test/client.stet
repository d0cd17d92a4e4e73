// Starts the built server and calls it, for the scripts beside this file.
import exec
import json { Json }
import settings
import tasks
import web

data Login is Json { name: Text, password: Text }
data Joined is Json { token: Text }
data Named is Json { name: Text }
data Made is Json { id: Text }
data NewRig is Json { key: Text }
pub data Condition { signal: Text, level: Text, settle: Int }
pub Condition is Json { level as "is" }
pub data Group is Json { name: Text, rule: Text, signals: List<Text>, unless: List<Condition> = [] }

pub data NewTrace is Json {
  name: Text,
  signals: List<Text>,
  groups: List<Group>,
  unless: List<Condition> = [],
}

data Finish is Json { chunks: Int }
data Refusal is Json { error: Text }

pub data Trace is Json {
  status: Text,
  cycles: Int,
  violations: Int,
  unchecked_groups: Int? = none,
  problem: Text? = none,
}

data TraceList is Json { traces: List<Trace> }

pub fn done(cycles: Int, violations: Int, unchecked_groups: Int = 0) -> Trace {
  Trace { status: "done", cycles, violations, unchecked_groups }
}

pub fn failed(problem: Str, cycles: Int, violations: Int) -> Trace {
  Trace { status: "failed", cycles, violations, problem: Text(problem) }
}

// Starts the server, and waits until it says that it's ready.
pub fn start(variables: List<exec.EnvVar> = []) -> exec.Child {
  program = settings.program("PROGRAM") else panic("PROGRAM isn't set")
  options = exec.Start {
    output: :pipe,
    error: :inherit,
    settings: variables,
    overrides: exec.any_environment(),
  }

  :started(server) = exec.start(program, options) else panic("the server didn't start")
  if Exec.stream(server, :output)?.next() is none { panic("the server didn't start") }
  server
}

pub data Team { id: Text, engineer: web.Client, rig: web.Client }

fn server_url() -> Url { settings.url("URL") else panic("URL isn't set") }
fn guest() -> web.Client { web.Client { site: web.site(server_url()), timeout: 2m } }

fn bearer_of(secret: Str) -> web.Client {
  web.Client { ..guest(), auth: web.bearer_from_secret(secret, server_url()) }
}

// `route` is /join or /login.
fn sign_in(route: Url, name: Str) -> web.Client {
  login = json.encode(Login { name, password: "a long password" })
  bearer_of(guest().post_json<Joined>(route, login).token)
}

pub fn set_up_team(name: Str) -> Team {
  engineer = sign_in("/join", name)
  id = engineer.post_json<Made>("/teams", json.encode(Named { name })).id
  key = engineer.post_json<NewRig>("/teams/{id}/rigs", json.encode(Named { name })).key
  Team { id, engineer, rig: bearer_of(key) }
}

// Returns a team that the server already has.
pub fn log_in_to_team(id: Str, engineer_name: Str, rig_key: Str) -> Team {
  Team { id, engineer: sign_in("/login", engineer_name), rig: bearer_of(rig_key) }
}

// A trace whose one-hot groups each have its first three signals.
pub fn new_trace(signal_count: Size, group_count: Size) -> NewTrace {
  signals = List.filled_by(signal_count, at => "s{at}")
  groups = List.filled_by(group_count, at => Group {
    name: "g{at}",
    rule: "one_hot",
    signals: signals[..3],
  })

  NewTrace { name: "t", signals, groups }
}

// A trace of 1,000 mutex groups that each have all of `signals`.
pub fn mutex_trace(signals: [Text]) -> NewTrace {
  groups = List.filled_by(1_000, at => Group { name: "g{at}", rule: "mutex", signals })
  NewTrace { name: "t", signals, groups }
}

// The layout that takes the most memory to read: 4 MiB of the shortest names.
pub fn densest_trace() -> NewTrace { mutex_trace(List.filled_by(800, at => at.to_radix(36, 2))) }

// Returns the trace's id.
pub fn Team.open(self, new: NewTrace) -> Text {
  @rig.post_json<Made>("/traces", json.encode(new)).id
}

// Sends a chunk once. Returns false if it gets 429.
pub fn Team.offer(self, id: Str, number: Int, chunk: Str) -> Bool {
  request = web.Request { method: "PUT", body: :bytes("text/plain", chunk) }
  status = @rig.send("/traces/{id}/chunks/{number}", request).status()
  if status is not some(200 | 429) and not tasks.is_canceled() {
    panic("a chunk got {status else 0}")
  }

  status == some(200)
}

pub fn Team.finish(self, id: Str, chunks: Int) {
  _ = @rig.post_json<Trace>("/traces/{id}/finish", json.encode(Finish { chunks }))
}

// Uploads a trace as one chunk, and returns its id.
pub fn Team.upload(self, new: NewTrace, chunk: Str) -> Text {
  id = @open(new)
  if not @offer(id, 0, chunk) { panic("the chunk got 429") }
  @finish(id, 1)
  id
}

pub fn Team.trace(self, id: Str) -> Trace { @rig.get_json<Trace>("/traces/{id}") }

// The first page of the team's traces.
pub fn Team.traces(self) -> List<Trace> {
  @engineer.get_json<TraceList>("/teams/{@id}/traces").traces
}

pub fn Team.expect_outcome(self, id: Str, expected: Trace) {
  for _ in 0..6_000 {
    now = @trace(id)
    if now == expected { return }
    if now.status != "checking" { panic("expected {expected}, but got {now}") }
    _ = tasks.sleep(20ms)
  }

  panic("the check didn't end")
}

pub fn Team.download(self, url: Url) -> Text {
  @engineer.request(url, web.Request { max_body: 100 << 20 }).body.utf8_lossy()
}

// `rows` are those after the header.
pub fn Team.expect_rows(self, url: Url, rows: [Text]) {
  sheet = @download(url)
  if sheet.lines()[1..].map(row => Text(row)) != rows {
    panic("a spreadsheet begins {sheet.first_bytes(500)}")
  }
}

pub fn Team.expect_summary(self, id: Str, rows: [Text]) {
  @expect_rows("/teams/{@id}/traces/{id}/groups.csv", rows)
}

// Sends a request as a rig should, which is again while it gets 429 `busy`.
pub fn Team.expect_taken(self, path: Url, request: web.Request, status: Int) {
  loop {
    result = @rig.send(path, request)
    if result.status() == some(status) { return }
    is_busy = result is :response(reply)
      and reply.status == 429
      and json.decode<Refusal>(reply.body).error == "busy"
    if not is_busy { panic("a {request.method} got {result.status() else 0}") }
    _ = tasks.sleep(100ms)
  }
}

// `layout` is a NewTrace's JSON.
pub fn Team.open_when_free(self, layout: Str) {
  @expect_taken("/traces", web.Request { method: "POST", body: :json(layout) }, 201)
}
