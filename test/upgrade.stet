// Starts the built server on traces from before summaries (src/core/before_summaries.stet).
//
// An earlier build wrote before_summaries/. It has README.md's trace `boot` three times: checked
// whole, with only its first chunk checked, and done with no chunks. The account and the key below
// were made for this test.
import exec
import io
import json { Json }
import settings
import tasks
import web
import ./client { start }

const saved_files = embed "before_summaries/"
const rig_key = "rig_2a88f9a60f23c56653907fa40718cd14"
const team = "066479b1532e9859705375b5f721b6ed"
const whole = "066479b1534608ce313b6e47b02bf71b"
const unfinished = "066479b153a7b0c9be9cc58b8abc5f59"
const empty = "066479b153bb38999338edf570df69c8"

data Joined is Json { token: Text }
data Trace is Json { status: Text, unchecked_groups: Int? }
data TraceList is Json { traces: List<Trace> }

fn done(unchecked_groups: Int) -> Trace { Trace { status: "done", unchecked_groups } }

fn expect_sheet(engineer: web.Client, id: Str, list: Str, expected: [Str]) {
  expect_rows(engineer, "/teams/{team}/traces/{id}/{list}.csv", expected)
}

fn expect_rows(engineer: web.Client, url: Url, expected: [Str]) {
  text = engineer.request(url, web.Request {}).body.utf8_lossy()
  if text.lines()[1..] != expected { panic("a spreadsheet is {text}") }
}

fn expect_outcome(rig: web.Client, id: Str, expected: Trace) {
  for _ in 0..3_000 {
    now = rig.get_json<Trace>("/traces/{id}")
    if now == expected { return }
    if now.status != "checking" { panic("expected {expected}, but got {now}") }
    _ = tasks.sleep(20ms)
  }

  panic("the check didn't end")
}

fn main() {
  io.make_folders("data")
  for (name, bytes) in saved_files { io.save("data/{name}", bytes) }
  server = start()
  url = settings.url("URL") else panic("URL isn't set")
  guest = web.Client { site: web.site(url), timeout: 2m }
  token = guest.post_json<Joined>("/login", `{"name":"ann","password":"a long password"}`).token
  engineer = web.Client { ..copy guest, auth: web.bearer_from_secret(copy token, url) }
  rig = web.Client { ..guest, auth: web.bearer_from_secret(rig_key, url) }

  listed = engineer.get_json<TraceList>("/teams/{team}/traces").traces
  if listed != [done(2), Trace { status: "uploading", unchecked_groups: none }, done(0)] {
    panic("the traces are {listed}")
  }

  rest = web.Request { method: "PUT", body: :bytes("text/plain", "11\n01011\n00000\n") }
  _ = rig.request("/traces/{unfinished}/chunks/1", rest)
  _ = rig.post_json<Trace>("/traces/{unfinished}/finish", `{"chunks":2}`)
  for id in [whole, unfinished] {
    expect_outcome(rig, id, done(0))
    expect_sheet(engineer, id, "violations", [
      "state,one_hot,1,2,2,both_high,run halt",
      "grant,mutex,1,3,1,both_high,gnt0 gnt1",
      "state,one_hot,4,4,4,none_high,idle run halt",
    ])

    narrowed: Url = "/teams/{team}/traces/{id}/violations.csv?start_cycle=3&group=grant"
    expect_rows(engineer, narrowed, ["grant,mutex,1,3,1,both_high,gnt0 gnt1"])
    expect_sheet(engineer, id, "groups", [
      "state,one_hot,broken,2,1,3,2,0,",
      "grant,mutex,broken,1,1,3,2,0,",
    ])
  }

  expect_sheet(engineer, empty, "groups", [
    "state,one_hot,unchecked,0,,0,0,0,",
    "grant,mutex,unchecked,0,,0,0,0,",
  ])

  for shown in [
    rig.get_json<Trace>("/traces/{empty}"),
    rig.post_json<Trace>("/traces/{empty}/finish", `{"chunks":0}`),
    engineer.get_json<Trace>("/teams/{team}/traces/{empty}"),
  ] {
    if shown != done(2) { panic("the empty trace is {shown}") }
  }

  _ = exec.stop(server, :term, 10s)
}
