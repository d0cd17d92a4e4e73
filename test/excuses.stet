// Runs the largest excuses and summaries through the built server.
import exec
import json
import ./client { Condition, Group, NewTrace, Team, done, failed, new_trace, set_up_team, start }

// A million resets are no violations if they're excused, and one too many if they aren't.
fn check_most_resets(team: Team) {
  state = Group { name: "state", rule: "one_hot", signals: ["a", "b", "c"] }
  var new = NewTrace { name: "t", signals: ["rst_n", "a", "b", "c"], groups: [state] }
  chunk = "0000\n1100\n".repeat(1_000_001)
  team.expect_outcome(team.upload(new, chunk), failed("too_many_violations", 2_000_001, 1_000_001))

  new.groups[0].unless = [Condition { signal: "rst_n", level: "low", settle: 0 }]
  excused = team.upload(new, chunk)
  team.expect_outcome(excused, done(2_000_002, 0))
  team.expect_summary(excused, ["state,one_hot,clean,0,,0,1000001,1000001,rst_n:low+0"])

  // The longest settle.
  new.groups[0].unless[0].settle = 1_000_000
  slow = team.upload(new, "0000\n" + "1000\n".repeat(1_000_001))
  team.expect_outcome(slow, done(1_000_002, 1))
  team.expect_summary(slow, ["state,one_hot,broken,1,1000001,1,0,1000001,rst_n:low+1000000"])
}

// The most groups, each with the most conditions, on signals with the longest names.
fn check_largest_summary(team: Team) {
  var new = new_trace(3, 1_000)
  names = List.filled_by(8, at => "{at}".pad_start(200, 'x'))
  new.signals.extend(names)
  new.unless = names.map(signal => Condition { signal, level: "high", settle: 1 })
  for edit group in new.groups { group.unless = copy new.unless }
  id = team.upload(new, "00011111111\n00000000000\n01000000000\n".repeat(1_000))
  team.expect_outcome(id, done(3_000, 0))
  unless = (names + names).map(name => "{name}:high+1").join(" ")
  team.expect_summary(
    id,
    new.groups.map(group => "{group.name},one_hot,clean,0,,0,1000,2000,{unless}"),
  )

  page = team.download("/teams/{team.id}/traces/{id}/groups?limit=1000")
  if json.parse(page).at("groups").items().count() != 1_000 { panic("the summary isn't whole") }
}

fn main() {
  server = start()
  team = set_up_team("ann")
  check_most_resets(team)
  check_largest_summary(team)
  _ = exec.stop(server, :term, 10s)
}
