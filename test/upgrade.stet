// Starts the built server on traces from before summaries (src/core/before_summaries.stet).
//
// An earlier build wrote before_summaries/. It has README.md's trace `boot` three times: checked
// whole, with only its first chunk checked, and done with no chunks. The account and the key below
// were made for this test.
import exec
import io
import ./client { Team, Trace, done, log_in_to_team, start }

const saved_files = embed "before_summaries/"
const rig_key = "rig_2a88f9a60f23c56653907fa40718cd14"
const team_id = "066479b1532e9859705375b5f721b6ed"
const whole = "066479b1534608ce313b6e47b02bf71b"
const unfinished = "066479b153a7b0c9be9cc58b8abc5f59"
const empty = "066479b153bb38999338edf570df69c8"

fn check_list(team: Team) {
  listed = team.traces()
  uploading = Trace { status: "uploading", cycles: 2, violations: 2 }
  if listed != [done(0, 0, unchecked_groups: 2), uploading, done(5, 3)] {
    panic("the traces are {listed}")
  }
}

fn send_rest(team: Team) {
  if not team.offer(unfinished, 1, "11\n01011\n00000\n") { panic("the chunk got 429") }
  team.finish(unfinished, 2)
}

fn check_boot_report(team: Team, id: Str) {
  team.expect_outcome(id, done(5, 3))
  team.expect_rows("/teams/{team.id}/traces/{id}/violations.csv", [
    "state,one_hot,1,2,2,both_high,run halt",
    "grant,mutex,1,3,1,both_high,gnt0 gnt1",
    "state,one_hot,4,4,4,none_high,idle run halt",
  ])

  narrowed: Url = "/teams/{team.id}/traces/{id}/violations.csv?start_cycle=3&group=grant"
  team.expect_rows(narrowed, ["grant,mutex,1,3,1,both_high,gnt0 gnt1"])
  team.expect_summary(id, ["state,one_hot,broken,2,1,3,2,0,", "grant,mutex,broken,1,1,3,2,0,"])
}

fn check_empty_trace(team: Team) {
  team.expect_summary(empty, [
    "state,one_hot,unchecked,0,,0,0,0,", "grant,mutex,unchecked,0,,0,0,0,",
  ])
  for shown in [
    team.trace(empty),
    team.rig.post_json<Trace>("/traces/{empty}/finish", `{"chunks":0}`),
    team.engineer.get_json<Trace>("/teams/{team.id}/traces/{empty}"),
  ] {
    if shown != done(0, 0, unchecked_groups: 2) { panic("the empty trace is {shown}") }
  }
}

fn main() {
  io.make_folders("data")
  for (name, bytes) in saved_files { io.save("data/{name}", bytes) }
  server = start()
  team = log_in_to_team(team_id, "ann", rig_key)
  check_list(team)
  send_rest(team)
  for id in [whole, unfinished] { check_boot_report(team, id) }
  check_empty_trace(team)
  _ = exec.stop(server, :term, 10s)
}
