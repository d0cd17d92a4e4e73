// The steps that several files' scenes take. A scene runs the real server on a simulated network,
// disk and clock. A helper that only one file needs stays in that file.
import csv
import json
import server/scenarios { Reply, TestClient, anonymous, as_user, becomes_true }
import ../main { with_server }
import ../model { Sample }
import ../violation_view { ViolationView }
import ./examples {
  example_report, example_summary, groups, new_trace, reset_signals, signals, state_unless,
}

// ## Setting up a team

pub fn sign_up(name: Str) -> TestClient {
  as_user(name).with_login(anonymous().post("/join", "name={name}&password={name}+password", :form))
}

pub fn named(name: Str) -> Text { json.object().put("name", name).finish() }

// `path` is where the team's routes are.
pub data Bench { engineer: TestClient, path: Text }

pub fn set_up_bench(name: Str) -> Bench {
  engineer = sign_up(name)
  path = "/teams/{engineer.post("/teams", named("{name} team")).text_at("id")}"
  Bench { engineer, path }
}

// Returns the new engineer, and the path that removes them.
pub fn Bench.add_engineer(self, name: Str) -> (TestClient, Text) {
  client = sign_up(name)
  id = @engineer.post("{@path}/engineers", named(name)).text_at("id")
  (client, "{@path}/engineers/{id}")
}

// Returns the new rig, and the path that revokes its key.
pub fn Bench.add_rig(self, name: Str) -> (TestClient, Text) {
  reply = @engineer.post("{@path}/rigs", named(name))
  (as_user(name).with_login(reply, token_at: "key"), "{@path}/rigs/{reply.text_at("id")}")
}

// Starts the server, and gives the scene ann's team and a rig of that team.
pub fn with_bench(scene: fn(Bench, TestClient)) {
  with_server(() => {
    bench = set_up_bench("ann")
    (rig, _) = bench.add_rig("rig")
    scene(bench, rig)
  })
}

// ## Uploading

// Returns the trace's path for the rig. For an engineer, it goes after the team's.
pub fn open_trace(
  rig: TestClient,
  signal_list: Str = signals,
  group_list: Str = groups,
  unless: Str = "",
) -> Text {
  reply = rig.post("/traces", new_trace("{rig.name} trace", signal_list, group_list, unless))
  "/traces/{reply.text_at("id")}"
}

pub fn open_sample(rig: TestClient, sample: Sample) -> Text {
  open_trace(
    rig,
    json.encode(sample.signals()),
    json.encode(sample.named_groups()),
    json.encode(sample.conditions()),
  )
}

pub fn put_chunk(rig: TestClient, path: Str, number: Int, chunk: Str) -> Reply {
  rig.put("{path}/chunks/{number}", chunk, :text)
}

pub fn finish(rig: TestClient, path: Str, chunks: Int) -> Reply {
  rig.post("{path}/finish", json.object().put("chunks", chunks).finish())
}

// Uploads a whole trace, and returns its path.
pub fn upload(rig: TestClient, chunks: [Str]) -> Text {
  path = open_trace(rig)
  for number, chunk in chunks { expect put_chunk(rig, path, number, chunk).status() == 200 }
  expect finish(rig, path, chunks.size).status() == 202
  path
}

// Waits for the check to end, and returns the trace as the rig then sees it.
pub fn outcome(rig: TestClient, path: Str) -> Reply {
  expect becomes_true(1m, () => rig.get(path).text_at("status") is "done" | "failed")
  rig.get(path)
}

// Sends `lines`, which have spaces between them, and waits for the check to end.
pub fn check_lines(rig: TestClient, path: Str, lines: Str) -> Reply {
  expect put_chunk(rig, path, 0, lines.replace(" ", "\n")).status() == 200
  _ = finish(rig, path, 1)
  outcome(rig, path)
}

// Checks a trace whose one group is `state`, and returns its path.
pub fn check_state(rig: TestClient, unless: Str, lines: Str) -> Text {
  path = open_trace(rig, reset_signals, state_unless(unless))
  _ = check_lines(rig, path, lines)
  path
}

// ## Reading a report

pub const report_forms = ["violations", "violations.csv", "groups", "groups.csv"]

// Returns a spreadsheet's cells, with its header first.
pub fn Bench.download(
  self,
  path: Str,
  list: Str = "violations",
  query: Str = "",
) -> List<List<Text>> {
  reply = @engineer.get("{@path}{path}/{list}.csv{query}")
  expect reply.header("content-type") == "text/csv; charset=utf-8"
  csv.rows(reply.body.strip_prefix("\u{feff}") else panic("no byte-order mark"), ',')
}

// Tests write a row as the file does, with commas. If a cell has one, compare the cells instead.
fn as_row(cells: [Text]) -> Text {
  expect cells.all(cell => not cell.has(','))
  cells.join(",")
}

pub fn Bench.violation_rows(self, path: Str, query: Str = "") -> List<Text> {
  rows = @download(path, "violations", query).map(cells => as_row(cells))
  expect rows[0] == "group,rule,first_cycle,last_cycle,witness_cycle,witness_kind,witness_signals"
  rows[1..]
}

pub fn Bench.summary_rows(self, path: Str) -> List<Text> {
  @download(path, "groups")[1..].map(cells => as_row(cells))
}

// Follows `next` to the end, and returns each page's violations as a spreadsheet's rows.
pub fn Bench.pages(self, path: Str, options: Str, limit: Int) -> List<List<Text>> {
  var pages = List<List<Text>>(), cursor = ""
  loop {
    reply = @engineer.get("{@path}{path}/violations?{options}&limit={limit}&from={cursor}")
    page = json.parse(reply.body)
    pages.push(page.at("violations").decode<List<ViolationView>>().map(sheet_row))
    if reply.json_at("next") == "null" { return pages }
    cursor = reply.text_at("next")
  }
}

pub fn sheet_row(of: ViolationView) -> Text {
  "{of.group},{of.rule},{of.first_cycle},{of.last_cycle},{of.witness.cycle},{of.witness.kind},"
    + of.witness.signals.join(" ")
}

pub fn Bench.expect_example_report(self, rig: TestClient, path: Str) {
  expect outcome(rig, path).int_at("violations") == 3
  report = @engineer.get("{@path}{path}/violations")
  expect report.json_at("violations") == "[{example_report.join(",")}]"
  expect @engineer.get("{@path}{path}/groups").json_at("groups") == "[{example_summary.join(",")}]"
}
