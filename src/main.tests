// These tests run the real server on a simulated network, disk and clock.
import json
import server/access_test { Customer }
import server/request_search
import server/scenarios { Reply, TestClient, anonymous, becomes_true, kill, start, wait }
import server/two_worlds
import ./model { DrawnOptions, Options, Sample }
import ./scenes/examples {
  abc, example, groups, in_reset, new_trace, reset_signals, state_unless, unless_field,
}
import ./scenes/steps {
  Bench, check_lines, check_state, finish, open_sample, open_trace, outcome, put_chunk,
  report_forms, set_up_bench, sheet_row, upload, with_bench,
}

with scenarios

pub fn with_server(scene: fn()) { scenarios.run(main, scene) }

// ## Excuses

const two_resets = "0000 0000 1000 1000 1100 1110 0110 1110 1011 1001"

fn Bench.expect_two_resets_report(self, path: Str) {
  expect @violation_rows(path) == [
    "state,one_hot,3,3,3,none_high,a b c",
    "state,one_hot,5,5,5,both_high,a b",
    "state,one_hot,8,8,8,both_high,b c",
  ]

  expect @summary_rows(path) == ["state,one_hot,broken,3,3,3,2,5,rst_n:low+1"]
  expect @engineer.get(@path + path).int_at("unchecked_groups") == 0
}

test "cycles in reset, and those that settle after it, are in no run" {
  with_bench((bench, rig) => {
    bench.expect_two_resets_report(check_state(rig, in_reset(1), two_resets))
    for no_conditions in ["", "[]"] {
      expect bench.violation_rows(check_state(rig, no_conditions, two_resets))
        == ["state,one_hot,0,3,0,none_high,a b c", "state,one_hot,5,8,5,both_high,a b"]
    }
  })
}

test "settling goes on across chunks and a restart" {
  with_bench((bench, rig) => {
    path = open_trace(rig, reset_signals, state_unless(in_reset(1)))
    text = two_resets.replace(" ", "\n")
    for at in 0..text.size {
      if at == 7 * 5 {
        expect becomes_true(1s, () => rig.get(path).int_at("cycles") == 7)
        kill()
        start([])
      }

      expect put_chunk(rig, path, at, text[at..at + 1]).status() == 200
    }

    expect finish(rig, path, text.size).status() == 202
    expect outcome(rig, path).int_at("violations") == 3
    bench.expect_two_resets_report(path)
  })
}

test "a second reset starts the settling again, and an excused cycle ends a run" {
  with_bench((bench, rig) => {
    expect bench.violation_rows(check_state(rig, in_reset(2), "0000 1000 0000 1000 1000 1000"))
      == ["state,one_hot,5,5,5,none_high,a b c"]
    expect bench.violation_rows(check_state(rig, in_reset(1), "1000 0110 1000 1000"))
      == ["state,one_hot,0,0,0,none_high,a b c", "state,one_hot,3,3,3,none_high,a b c"]
  })
}

test "a trace's conditions apply to every group, besides the group's own" {
  with_bench((bench, rig) => {
    path = open_trace(
      rig,
      `["rst_n","sleep","a","b"]`,
      `
        [{"name":"state","rule":"one_hot","signals":["a","b"],
          "unless":[{"signal":"sleep","is":"high","settle":1}]},
         {"name":"grant","rule":"mutex","signals":["a","b"]}]
        `,
      unless: `[{"signal":"rst_n","is":"low"}]`,
    )

    _ = check_lines(rig, path, "0011 1111 1011 1011 1010")
    expect bench.violation_rows(path)
      == ["grant,mutex,1,3,1,both_high,a b", "state,one_hot,3,3,3,both_high,a b"]

    expect bench.engineer.get("{bench.path}{path}/groups.csv").body
      == [
        "\u{feff}group,rule,verdict,violations,first_broken_cycle,broken_cycles,good_cycles,excused_cycles,unless",
        "state,one_hot,broken,1,3,1,1,3,rst_n:low+0 sleep:high+1",
        "grant,mutex,broken,1,1,3,1,1,rst_n:low+0",
        "",
      ].join("\r\n")
  })
}

test "a bad line is bad in reset too" {
  with_bench((_, rig) => {
    expect rig.get(check_state(rig, in_reset(1), "0000 00x0")).text_at("problem") == "bad_line"
  })
}

test "a mistake in a condition is refused, with where it is, and opens no trace" {
  with_bench((bench, rig) => {
    names = ["rst_n", "a", "b", "c", "d", "e", "f", "g", "h"]
    nine = names.map(name => json.object().put("signal", name).put("is", "low").finish())
    signal_list = json.encode(names)
    twice = `[{"signal":"rst_n","is":"low"},{"signal":"rst_n","is":"high"}]`
    for (list, code, field) in [
      (`[{"signal":"reset","is":"low"}]`, "unknown_signal", "unless[0].signal"),
      (twice, "repeated_name", "unless[1].signal"),
      (`[{"signal":"rst_n","is":"rising"}]`, "bad_request", "unless[0].is"),
      (`[{"signal":"rst_n"}]`, "bad_request", "unless[0].is"),
      (`[{"is":"low"}]`, "bad_request", "unless[0].signal"),
      (`[{"signal":"rst_n","is":"low","setle":1}]`, "unknown_name", "unless[0].setle"),
      (in_reset(-1)[..], "bad_request", "unless[0].settle"),
      (in_reset(1_000_001)[..], "bad_request", "unless[0].settle"),
      ("[{nine.join(",")}]"[..], "bad_request", "unless"),
    ] {
      of_trace = rig.post("/traces", new_trace("t", signal_list, state_unless(""), list))
      of_group = rig.post("/traces", new_trace("t", signal_list, state_unless(list)))
      for reply in [of_trace, of_group] {
        expect reply.status() == 400 and reply.text_at("error") == code
      }

      expect of_trace.text_at("field") == field
      expect of_group.text_at("field") == "groups[0].{field}"
    }

    expect bench.engineer.get("{bench.path}/traces").int_at("traces.size") == 0

    // These are just within the limits.
    for list in ["[{nine[..8].join(",")}]", in_reset(1_000_000)] {
      expect rig.post("/traces", new_trace("t", signal_list, state_unless(list), list)).status()
        == 201
    }
  })
}

// ## Summaries

test "a summary has a null where nothing broke, and every condition's settle" {
  with_bench((bench, rig) => {
    path = check_state(rig, `[{"signal":"rst_n","is":"low"}]`, "0000 1100")
    expect bench.engineer.get("{bench.path}{path}/groups").body
      == `{"groups":[{"group":"state","rule":"one_hot","verdict":"clean","violations":0,"first_broken_cycle":null,"broken_cycles":0,"good_cycles":1,"excused_cycles":1,"unless":[{"signal":"rst_n","is":"low","settle":0}]}],"next":null}`
  })
}

test "a group is unchecked until one of its cycles is past the reset" {
  with_bench((bench, rig) => {
    for (lines, row, unchecked) in [
      ("0000 0000 1100", "state,one_hot,unchecked,0,,0,0,3,rst_n:low+1", 1),
      ("0000 0000 1100 1100", "state,one_hot,clean,0,,0,1,3,rst_n:low+1", 0),
    ] {
      path = check_state(rig, in_reset(1), lines)
      done = rig.get(path)
      expect done.int_at("violations") == 0 and done.int_at("unchecked_groups") == unchecked
      expect bench.summary_rows(path) == [row]
    }

    empty = upload(rig, [])
    expect outcome(rig, empty).int_at("unchecked_groups") == 2
    expect bench.summary_rows(empty)
      == ["state,one_hot,unchecked,0,,0,0,0,", "grant,mutex,unchecked,0,,0,0,0,"]
  })
}

// The trace as each route shows it, if it's the team's newest and was sent `chunk` alone.
fn Bench.every_view(self, rig: TestClient, path: Str, chunk: Str) -> List<Text> {
  [
    rig.get(path).body,
    put_chunk(rig, path, 0, chunk).body,
    finish(rig, path, 1).body,
    @engineer.get(@path + path).body,
    @engineer.get("{@path}/traces").json_at("traces.0"),
  ]
}

test "unchecked_groups is wherever a done trace is shown, and no other status has it" {
  with_bench((bench, rig) => {
    path = open_trace(rig, reset_signals, state_unless(in_reset(1)))
    uploading = [put_chunk(rig, path, 0, "0000"), bench.engineer.get("{bench.path}/traces")]
    checking = finish(rig, path, 1)
    expect checking.text_at("status") == "checking"
    _ = outcome(rig, path)
    for view in bench.every_view(rig, path, "0000") { expect view.contains(`"unchecked_groups":1`) }

    failed = rig.get(check_state(rig, in_reset(1), "0000 00x0"))
    for reply in uploading[..] + [checking, failed] {
      expect reply.contains("status") and not reply.contains("unchecked_groups")
    }
  })
}

test "a summary is paged as violations are, and a cursor from elsewhere gets the first page" {
  with_bench((bench, rig) => {
    (one, other) = (upload(rig, [example]), upload(rig, [example]))
    wait(1s)
    list = each("groups", "violations")
    url = "{bench.path}{one}/{list}"
    first = bench.engineer.get("{url}?limit=1")
    second = bench.engineer.get("{url}?from={first.text_at("next")}")
    expect first.int_at("{list}.size") == 1 and first.text_at("{list}.0.group") == "state"
    expect second.text_at("{list}.0.group") == "grant" and second.json_at("next") == "null"

    foreign = bench.engineer.get("{bench.path}{other}/{list}?limit=1").text_at("next")
    for cursor in [foreign, "1"] {
      expect bench.engineer.get("{url}?limit=1&from={cursor}").body == first.body
    }

    for limit in [0, 1_001] {
      expect bench.engineer.get("{url}?limit={limit}").status() == 400
    }
  })
}

// ## Narrowing the violations

const ten_cycles = "10000 00000 01100 10000 10011 01011 01000 00011 00100 11000"

// The violations in those cycles, which the tests call A to E.
const lettered_rows = [
  "state,one_hot,1,2,2,both_high,run halt",
  "bus grant,mutex,4,5,4,both_high,gnt0 gnt1",
  "state,one_hot,7,7,7,none_high,idle run halt",
  "bus grant,mutex,7,7,7,both_high,gnt0 gnt1",
  "state,one_hot,9,9,9,both_high,idle run",
]

fn rows_for(letters: Str) -> List<Text> {
  letters.bytes.map(letter => Text(lettered_rows[letter - 'A']))
}

fn open_bus_trace(rig: TestClient) -> Text {
  open_trace(rig, group_list: groups.replace("grant", "bus grant"))
}

// Gives the scene a bench, and the path of its checked trace of `ten_cycles`.
fn with_ten_cycles(scene: fn(Bench, Str)) {
  with_bench((bench, rig) => {
    path = open_bus_trace(rig)
    expect check_lines(rig, path, ten_cycles).text_at("status") == "done"
    scene(bench, path)
  })
}

// The pages are full but for the last, and they and the spreadsheet have just `rows`.
fn Bench.expect_listed(self, path: Str, options: Str, rows: [Text], limit: Int = 2) {
  pages = @pages(path, options, limit)
  expect pages.size == max(rows.size.ceil_div(limit), 1)
  for at, page in pages { expect page == rows[at * limit..].first_items(limit) }
  expect @violation_rows(path, "?{options}") == rows
}

// The spreadsheet gets the same JSON error as the page, and none of a file.
fn Bench.refusal(self, path: Str, options: Str) -> Reply {
  page = @engineer.get("{@path}{path}/violations?{options}")
  sheet = @engineer.get("{@path}{path}/violations.csv?{options}")
  expect sheet.status() == page.status() and sheet.body == page.body
  expect sheet.header("content-type") == page.header("content-type")
  expect not sheet.contains("attachment")
  page
}

test "a window includes both its ends, and may be open or reach past the trace" {
  with_ten_cycles((bench, path) => {
    for (options, letters) in [
      ("start_cycle=4&end_cycle=7", "BCD"),
      ("start_cycle=7&end_cycle=7", "CD"),
      ("start_cycle=6&end_cycle=6", ""),
      ("start_cycle=8", "E"),
      ("end_cycle=3", "A"),
      ("start_cycle=0&end_cycle=5000", "ABCDE"),
      ("end_cycle=0", ""),
      ("start_cycle=10", ""),
      ("start_cycle=8&end_cycle=18446744073709551615", "E"),
      ("start_cycle=99999999999999999999&end_cycle=100000000000000000000", ""),
    ] {
      for limit in [1, 2, 100] { bench.expect_listed(path, options, rows_for(letters), limit) }
    }
  })
}

test "a violation that's partly in a window is listed whole" {
  with_ten_cycles((bench, path) => {
    bench.expect_listed(path, "start_cycle=2&end_cycle=4", rows_for("AB"))
    bench.expect_listed(path, "start_cycle=5", rows_for("BCDE"))
    bench.expect_listed(path, "end_cycle=1", rows_for("A"))
  })
}

test "a group that's stuck throughout a window is listed, however long before it broke" {
  with_bench((bench, rig) => {
    path = upload(rig, ["10011\n00011\n".repeat(4_500)])
    _ = outcome(rig, path)
    bench.expect_listed(
      path,
      "start_cycle=8000&end_cycle=8002",
      rows: [
        "grant,mutex,0,8999,0,both_high,gnt0 gnt1",
        "state,one_hot,8001,8001,8001,none_high,idle run halt",
      ],
      limit: 1,
    )
  })
}

test "a mistake in a window is refused, with its field" {
  with_ten_cycles((bench, path) => {
    for (options, field) in [
      ("start_cycle=-1", "start_cycle"),
      ("end_cycle=-1", "end_cycle"),
      ("start_cycle=x&end_cycle=3", "start_cycle"),
      ("end_cycle=1.5", "end_cycle"),
      ("start_cycle=", "start_cycle"),
      ("end_cycle=", "end_cycle"),
      ("start_cycle=7&end_cycle=6", "end_cycle"),
      ("start_cycle=100000000000000000000&end_cycle=99999999999999999999", "end_cycle"),
    ] {
      reply = bench.refusal(path, options)
      expect reply.status() == 400 and reply.text_at("field") == field
    }
  })
}

test "a mistake in a window is refused even before there's a report" {
  with_bench((bench, rig) => {
    path = open_trace(rig, abc, state_unless(""))
    for (options, field) in [
      ("start_cycle=7&end_cycle=6", "end_cycle"),
      ("start_cycle=1&start_cycle=8", "start_cycle"),
    ] {
      reply = bench.refusal(path, options)
      expect reply.status() == 400 and reply.text_at("field") == field
    }

    early = bench.refusal(path, "start_cycle=6&end_cycle=7")
    expect early.status() == 409 and early.text_at("error") == "not_done"
  })
}

test "a group's violations are listed alone, and the trace's counts stay whole" {
  with_ten_cycles((bench, path) => {
    bench.expect_listed(path, "group=state", rows_for("ACE"), limit: 100)
    bench.expect_listed(path, "group=bus%20grant&start_cycle=6", rows_for("D"))
    expect bench.pages(path, "group=state", limit: 2) == [rows_for("AC"), rows_for("E")]

    // E comes after this full page, but doesn't match.
    expect bench.pages(path, "group=bus%20grant", limit: 2) == [rows_for("BD")]

    expect bench.engineer.get(bench.path + path).int_at("violations") == 5
    summary = bench.download(path, "groups", "?group=state&end_cycle=3")
    expect summary[1..].map(row => "{row[0]} {row[3]}") == ["state 3", "bus grant 2"]
  })
}

test "a group is found by exactly its name, whatever is in it" {
  with_bench((bench, rig) => {
    names = [
      "a",
      "A",
      " a",
      "a ",
      "a+b",
      "a b",
      "a&b=c",
      "a,b",
      "%61",
      "null",
      "a\n\u{0}",
      "é".repeat(200),
    ]
    group_list = names.map(name => {
      json.object().put("name", name).put("rule", "one_hot").put("signals", ["s"]).finish()
    })

    path = open_trace(rig, `["s"]`, "[{group_list.join(",")}]")
    _ = check_lines(rig, path, "0")
    for name in names {
      expect bench.pages(path, "group={name.percent_encode()}", limit: 100)
        == [["{name},one_hot,0,0,0,none_high,s"]]
    }
  })
}

test "a name that isn't one of the trace's groups is refused" {
  with_ten_cycles((bench, path) => {
    for options in ["group=State", "group=", "group=bus", "group=idle&start_cycle=10"] {
      reply = bench.refusal(path, options)
      expect reply.status() == 400
      expect reply.text_at("error") == "unknown_group" and reply.text_at("field") == "group"
    }
  })
}

test "a misspelled option is refused, even before there's a report" {
  with_bench((bench, rig) => {
    (unfinished, done) =
      (open_trace(rig, abc, state_unless("")), open_trace(rig, abc, state_unless("")))
    _ = check_lines(rig, done, "100 000 100 110 100")
    for path in [done, unfinished] {
      for (options, field) in [
        ("start=3", "start"),
        ("Group=state", "Group"),
        ("start_cycle=3&stop_cycle=4", "stop_cycle"),
      ] {
        reply = bench.refusal(path, options)
        expect reply.status() == 400
        expect reply.text_at("error") == "unknown_option" and reply.text_at("field") == field
      }
    }

    last: List<Text> = ["state,one_hot,3,3,3,both_high,a b"]
    expect bench.pages(done, "start_cycle=3", limit: 5) == [last]
    for paging in ["limit=5", "limit=0&from=x"] {
      expect bench.violation_rows(done, "?start_cycle=3&{paging}") == last
    }

    for other in ["", "/groups", "/groups.csv"] {
      url = "{bench.path}{done}{other}"
      reply = bench.engineer.get("{url}?start=3")
      expect reply.status() == 200 and reply.body == bench.engineer.get(url).body
    }
  })
}

table KnownOption | value: Str {
  start_cycle     | "2"
  end_cycle       | "7"
  group           | "state"
  limit           | "5"
  from            | ""
}

type ShortText = Text where it.size <= 40

type OptionName =
  | known(KnownOption)
  | shouted(KnownOption)
  | joined(KnownOption, ShortText)
  | other(ShortText)

type OptionNames = List<OptionName> where it.size <= 4

fn OptionName.spelling(self) -> Text {
  match self {
    :known(option) => option.name
    :shouted(option) => option.name.upper_ascii()
    :joined(option, rest) => "{option.name}{rest}"
    :other(name) => name
  }
}

test "a list of violations is given only if every option in its query is known" (
  drawn: OptionNames,
) {
  with_ten_cycles((bench, path) => {
    names = Set.of(drawn.map(each => each.spelling())).keys()
    unknown = names.filter(name => KnownOption.from_name(name) is none)
    options = names
      .map(name => {
        "{name.percent_encode()}={KnownOption.from_name(name)?.value else "3"}"
      })
      .join("&")

    if unknown.is_empty() {
      for form in ["violations", "violations.csv"] {
        expect bench.engineer.get("{bench.path}{path}/{form}?{options}").status() == 200
      }
    } else {
      reply = bench.refusal(path, options)
      expect reply.status() == 400 and reply.text_at("error") == "unknown_option"

      // An option with no name, as in ?=3, has no field to name.
      expect unknown.has(json.parse(reply.body).at("field").opt_text() else "")
    }
  })
}

test "an outsider can't tell which groups a trace has by asking for them" {
  with_ten_cycles((bench, path) => {
    stranger = set_up_bench("bo")
    for team in [bench.path, stranger.path] {
      outsider = Bench { engineer: stranger.engineer, path: team }
      replies = ["", "group=state", "group=nope"].map(options => outsider.refusal(path, options))
      expect replies.all(reply => reply.status() == 404 and reply.body == replies[0].body)
    }
  })
}

test "a trace that has no report gets 409, however its list is narrowed" {
  with_bench((bench, rig) => {
    (unfinished, failed) = (open_bus_trace(rig), open_bus_trace(rig))
    expect put_chunk(rig, unfinished, 0, ten_cycles.replace(" ", "\n")).status() == 200
    _ = check_lines(rig, failed, "00000 10000 10x00")
    for (path, code) in [(unfinished, "not_done"), (failed, "trace_failed")] {
      for options in ["end_cycle=3", "group=nope", "group=", "group=state"] {
        reply = bench.refusal(path, options)
        expect reply.status() == 409 and reply.text_at("error") == code
      }
    }
  })
}

fn query_for(options: Options) -> Text {
  var parts = List<Text>()
  if options.start_cycle is some(start) { parts.push("start_cycle={start}") }
  if options.end_cycle is some(end) { parts.push("end_cycle={end}") }
  if options.group is some(name) { parts.push("group={name}") }
  parts.join("&")
}

test "narrowed pages and spreadsheets match the model" (sample: Sample, drawn: [DrawnOptions; 4]) {
  with_bench((bench, rig) => {
    path = open_sample(rig, sample)
    expect check_lines(rig, path, sample.text()).text_at("status") == "done"
    for options in drawn.map(each => each.options(sample)) {
      bench.expect_listed(path, query_for(options), sample.narrowed_report(options).map(sheet_row))
    }
  })
}

// ## Every route

fn set_up_customer(name: Str) -> Customer {
  bench = set_up_bench(name)
  (spare, seat) = bench.add_engineer("{name}_spare")
  ((rig, _), (spare_rig, key)) = (bench.add_rig("{name} rig"), bench.add_rig("{name} spare rig"))
  _ = upload(rig, [])  // The tests can repeat this finish on any new trace.

  // A leak of a report is recognized by the name of its group.
  unless = `[{"signal":"halt","is":"high","settle":1},{"signal":"gnt0","is":"low"}]`
  own_groups =
    groups.replace("state", "{name} state").replace(`"mutex"`, `"mutex"` + unless_field(unless))
  own_trace = new_trace(name, group_list: own_groups, unless: unless)
  path = "/traces/{rig.post("/traces", own_trace).text_at("id")}"
  expect put_chunk(rig, path, 0, example).status() == 200 and finish(rig, path, 1).status() == 202
  _ = outcome(rig, path)
  for form in report_forms {
    expect bench.engineer.get("{bench.path}{path}/{form}").contains(name)
  }

  // A rig sees only its own traces, so the spare is among the people too. Otherwise no id would
  // work for it before it's revoked, and the test would have nothing to try afterward.
  expect spare_rig.get(open_trace(spare_rig)).status() == 200
  Customer {
    people: [bench.engineer, rig, spare_rig],
    leavers: [
      (spare, bench.engineer.new_request("DELETE", seat, "")),
      (spare_rig, bench.engineer.new_request("DELETE", key, "")),
    ],
  }
}

test "each route keeps teams apart" {
  set_time_limit(5m)

  // Any team may add any engineer, by the name that they log in with.
  access_test.run(with_server, set_up_customer, [
    :shared_input("POST /teams/:team/engineers", "name"),
  ])
}

test "no sequence of requests breaks a rule or gets a 500" (seed: request_search.Seed) {
  request_search.run(with_server, seed, set_up_customer)
}

test "nobody outside a team can tell that it has a trace" {
  set_time_limit(5m)
  two_worlds.run(with_server, worlds => {
    (bench, stranger) = (set_up_bench("ann"), set_up_bench("bo"))
    ((rig, _), (strange_rig, _)) = (bench.add_rig("rig"), stranger.add_rig("strange rig"))
    (_, seat) = bench.add_engineer("cy")
    outsiders = [stranger.engineer, strange_rig, anonymous()]
    _ = worlds.secretly(owner: bench.engineer, outsiders, () => outcome(rig, upload(rig, [
      example,
    ])))

    // The generated writes can't find an engineer to remove.
    for outsider in outsiders { _ = outsider.delete(seat) }
  })
}
