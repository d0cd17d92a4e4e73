// Narrowing the violations to a window or a group.
import json
import server/scenarios { Reply, TestClient }
import ../model { DrawnOptions, Options, Sample }
import ./examples { abc, groups, state_unless }
import ./steps {
  Bench, check_lines, open_sample, open_trace, outcome, put_chunk, set_up_bench, sheet_row, upload,
  with_bench,
}

with scenarios

const ten_cycles = "10000 00000 01100 10000 10011 01011 01000 00011 00100 11000"

// The violations in those cycles, which the tests call A to E.
const lettered_rows = [
  "state,one_hot,1,2,2,both_high,run halt",
  "bus grant,mutex,4,5,4,both_high,gnt0 gnt1",
  "state,one_hot,7,7,7,none_high,idle run halt",
  "bus grant,mutex,7,7,7,both_high,gnt0 gnt1",
  "state,one_hot,9,9,9,both_high,idle run",
]

fn rows_for(letters: Str) -> List<Text> {
  letters.bytes.map(letter => Text(lettered_rows[letter - 'A']))
}

fn open_bus_trace(rig: TestClient) -> Text {
  open_trace(rig, group_list: groups.replace("grant", "bus grant"))
}

// Gives the scene a bench, and the path of its checked trace of `ten_cycles`.
fn with_ten_cycles(scene: fn(Bench, Str)) {
  with_bench((bench, rig) => {
    path = open_bus_trace(rig)
    expect check_lines(rig, path, ten_cycles).text_at("status") == "done"
    scene(bench, path)
  })
}

// The pages are full but for the last, and they and the spreadsheet have just `rows`.
fn Bench.expect_listed(self, path: Str, options: Str, rows: [Text], limit: Int = 2) {
  pages = @pages(path, options, limit)
  expect pages.size == max(rows.size.ceil_div(limit), 1)
  for at, page in pages { expect page == rows[at * limit..].first_items(limit) }
  expect @violation_rows(path, "?{options}") == rows
}

// The spreadsheet gets the same JSON error as the page, and none of a file.
fn Bench.refusal(self, path: Str, options: Str) -> Reply {
  page = @engineer.get("{@path}{path}/violations?{options}")
  sheet = @engineer.get("{@path}{path}/violations.csv?{options}")
  expect sheet.status() == page.status() and sheet.body == page.body
  expect sheet.header("content-type") == page.header("content-type")
  expect not sheet.contains("attachment")
  page
}

test "a window includes both its ends, and may be open or reach past the trace" {
  with_ten_cycles((bench, path) => {
    for (options, letters) in [
      ("start_cycle=4&end_cycle=7", "BCD"),
      ("start_cycle=7&end_cycle=7", "CD"),
      ("start_cycle=6&end_cycle=6", ""),
      ("start_cycle=8", "E"),
      ("end_cycle=3", "A"),
      ("start_cycle=0&end_cycle=5000", "ABCDE"),
      ("end_cycle=0", ""),
      ("start_cycle=10", ""),
      ("start_cycle=8&end_cycle=18446744073709551615", "E"),
      ("start_cycle=99999999999999999999&end_cycle=100000000000000000000", ""),
    ] {
      for limit in [1, 2, 100] { bench.expect_listed(path, options, rows_for(letters), limit) }
    }
  })
}

test "a violation that's partly in a window is listed whole" {
  with_ten_cycles((bench, path) => {
    bench.expect_listed(path, "start_cycle=2&end_cycle=4", rows_for("AB"))
    bench.expect_listed(path, "start_cycle=5", rows_for("BCDE"))
    bench.expect_listed(path, "end_cycle=1", rows_for("A"))
  })
}

test "a group that's stuck throughout a window is listed, however long before it broke" {
  with_bench((bench, rig) => {
    path = upload(rig, ["10011\n00011\n".repeat(4_500)])
    _ = outcome(rig, path)
    bench.expect_listed(
      path,
      "start_cycle=8000&end_cycle=8002",
      rows: [
        "grant,mutex,0,8999,0,both_high,gnt0 gnt1",
        "state,one_hot,8001,8001,8001,none_high,idle run halt",
      ],
      limit: 1,
    )
  })
}

test "a mistake in a window is refused, with its field" {
  with_ten_cycles((bench, path) => {
    for (options, field) in [
      ("start_cycle=-1", "start_cycle"),
      ("end_cycle=-1", "end_cycle"),
      ("start_cycle=x&end_cycle=3", "start_cycle"),
      ("end_cycle=1.5", "end_cycle"),
      ("start_cycle=", "start_cycle"),
      ("end_cycle=", "end_cycle"),
      ("start_cycle=7&end_cycle=6", "end_cycle"),
      ("start_cycle=100000000000000000000&end_cycle=99999999999999999999", "end_cycle"),
    ] {
      reply = bench.refusal(path, options)
      expect reply.status() == 400 and reply.text_at("field") == field
    }
  })
}

test "a mistake in a window is refused even before there's a report" {
  with_bench((bench, rig) => {
    path = open_trace(rig, abc, state_unless(""))
    for (options, field) in [
      ("start_cycle=7&end_cycle=6", "end_cycle"),
      ("start_cycle=1&start_cycle=8", "start_cycle"),
    ] {
      reply = bench.refusal(path, options)
      expect reply.status() == 400 and reply.text_at("field") == field
    }

    early = bench.refusal(path, "start_cycle=6&end_cycle=7")
    expect early.status() == 409 and early.text_at("error") == "not_done"
  })
}

test "a group's violations are listed alone, and the trace's counts stay whole" {
  with_ten_cycles((bench, path) => {
    bench.expect_listed(path, "group=state", rows_for("ACE"), limit: 100)
    bench.expect_listed(path, "group=bus%20grant&start_cycle=6", rows_for("D"))
    expect bench.pages(path, "group=state", limit: 2) == [rows_for("AC"), rows_for("E")]

    // E comes after this full page, but doesn't match.
    expect bench.pages(path, "group=bus%20grant", limit: 2) == [rows_for("BD")]

    expect bench.engineer.get(bench.path + path).int_at("violations") == 5
    summary = bench.download(path, "groups", "?group=state&end_cycle=3")
    expect summary[1..].map(row => "{row[0]} {row[3]}") == ["state 3", "bus grant 2"]
  })
}

test "a group is found by exactly its name, whatever is in it" {
  with_bench((bench, rig) => {
    names = [
      "a",
      "A",
      " a",
      "a ",
      "a+b",
      "a b",
      "a&b=c",
      "a,b",
      "%61",
      "null",
      "a\n\u{0}",
      "é".repeat(200),
    ]
    group_list = names.map(name => {
      json.object().put("name", name).put("rule", "one_hot").put("signals", ["s"]).finish()
    })

    path = open_trace(rig, `["s"]`, "[{group_list.join(",")}]")
    _ = check_lines(rig, path, "0")
    for name in names {
      expect bench.pages(path, "group={name.percent_encode()}", limit: 100)
        == [["{name},one_hot,0,0,0,none_high,s"]]
    }
  })
}

test "a name that isn't one of the trace's groups is refused" {
  with_ten_cycles((bench, path) => {
    for options in ["group=State", "group=", "group=bus", "group=idle&start_cycle=10"] {
      reply = bench.refusal(path, options)
      expect reply.status() == 400
      expect reply.text_at("error") == "unknown_group" and reply.text_at("field") == "group"
    }
  })
}

test "a misspelled option is refused, even before there's a report" {
  with_bench((bench, rig) => {
    (unfinished, done) =
      (open_trace(rig, abc, state_unless("")), open_trace(rig, abc, state_unless("")))
    _ = check_lines(rig, done, "100 000 100 110 100")
    for path in [done, unfinished] {
      for (options, field) in [
        ("start=3", "start"),
        ("Group=state", "Group"),
        ("start_cycle=3&stop_cycle=4", "stop_cycle"),
      ] {
        reply = bench.refusal(path, options)
        expect reply.status() == 400
        expect reply.text_at("error") == "unknown_option" and reply.text_at("field") == field
      }
    }

    last: List<Text> = ["state,one_hot,3,3,3,both_high,a b"]
    expect bench.pages(done, "start_cycle=3", limit: 5) == [last]
    for paging in ["limit=5", "limit=0&from=x"] {
      expect bench.violation_rows(done, "?start_cycle=3&{paging}") == last
    }

    for other in ["", "/groups", "/groups.csv"] {
      url = "{bench.path}{done}{other}"
      reply = bench.engineer.get("{url}?start=3")
      expect reply.status() == 200 and reply.body == bench.engineer.get(url).body
    }
  })
}

table KnownOption | value: Str {
  start_cycle     | "2"
  end_cycle       | "7"
  group           | "state"
  limit           | "5"
  from            | ""
}

type ShortText = Text where it.size <= 40

type OptionName =
  | known(KnownOption)
  | shouted(KnownOption)
  | joined(KnownOption, ShortText)
  | other(ShortText)

type OptionNames = List<OptionName> where it.size <= 4

fn OptionName.spelling(self) -> Text {
  match self {
    :known(option) => option.name
    :shouted(option) => option.name.upper_ascii()
    :joined(option, rest) => "{option.name}{rest}"
    :other(name) => name
  }
}

test "a list of violations is given only if every option in its query is known" (
  drawn: OptionNames,
) {
  with_ten_cycles((bench, path) => {
    names = Set.of(drawn.map(each => each.spelling())).keys()
    unknown = names.filter(name => KnownOption.from_name(name) is none)
    options = names
      .map(name => {
        "{name.percent_encode()}={KnownOption.from_name(name)?.value else "3"}"
      })
      .join("&")

    if unknown.is_empty() {
      for form in ["violations", "violations.csv"] {
        expect bench.engineer.get("{bench.path}{path}/{form}?{options}").status() == 200
      }
    } else {
      reply = bench.refusal(path, options)
      expect reply.status() == 400 and reply.text_at("error") == "unknown_option"

      // An option with no name, as in ?=3, has no field to name.
      expect unknown.has(json.parse(reply.body).at("field").opt_text() else "")
    }
  })
}

test "an outsider can't tell which groups a trace has by asking for them" {
  with_ten_cycles((bench, path) => {
    stranger = set_up_bench("bo")
    for team in [bench.path, stranger.path] {
      outsider = Bench { engineer: stranger.engineer, path: team }
      replies = ["", "group=state", "group=nope"].map(options => outsider.refusal(path, options))
      expect replies.all(reply => reply.status() == 404 and reply.body == replies[0].body)
    }
  })
}

test "a trace that has no report gets 409, however its list is narrowed" {
  with_bench((bench, rig) => {
    (unfinished, failed) = (open_bus_trace(rig), open_bus_trace(rig))
    expect put_chunk(rig, unfinished, 0, ten_cycles.replace(" ", "\n")).status() == 200
    _ = check_lines(rig, failed, "00000 10000 10x00")
    for (path, code) in [(unfinished, "not_done"), (failed, "trace_failed")] {
      for options in ["end_cycle=3", "group=nope", "group=", "group=state"] {
        reply = bench.refusal(path, options)
        expect reply.status() == 409 and reply.text_at("error") == code
      }
    }
  })
}

fn query_for(options: Options) -> Text {
  var parts = List<Text>()
  if options.start_cycle is some(start) { parts.push("start_cycle={start}") }
  if options.end_cycle is some(end) { parts.push("end_cycle={end}") }
  if options.group is some(name) { parts.push("group={name}") }
  parts.join("&")
}

test "narrowed pages and spreadsheets match the model" (sample: Sample, drawn: [DrawnOptions; 4]) {
  with_bench((bench, rig) => {
    path = open_sample(rig, sample)
    expect check_lines(rig, path, sample.text()).text_at("status") == "done"
    for options in drawn.map(each => each.options(sample)) {
      bench.expect_listed(path, query_for(options), sample.narrowed_report(options).map(sheet_row))
    }
  })
}
