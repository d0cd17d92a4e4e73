import server/saved_state
import ./access { fake_engineer }

test "only a team's engineers change who is in it" {
  user = each("ann", "bo")
  var before = Teams(), tx = saved_state.fake_tx(user, Moment.epoch())
  tx.skip_proof()
  before.teams.insert("cpu", Team { name: "cpu", founder: "ann" })
  before.seats.insert(("cpu", "ann"), Seat { added_at: tx.now })

  var after = copy before
  after.seats.insert(("cpu", "bo"), Seat { added_at: tx.now })
  after.check_rules(before, edit tx)
  expect (tx.broken_rule is none) == (user == "ann")
}

test "a team can't be removed, even by its engineers" {
  var before = Teams(), tx = saved_state.fake_tx("ann", Moment.epoch())
  tx.skip_proof()
  id = before.add(edit tx, "cpu")

  var after = copy before
  after.teams.remove(id)
  after.check_rules(before, edit tx)
  expect tx.broken_rule is not none
}

test "a team has up to 1,000 engineers, and one who leaves makes room" {
  var all = Teams()
  (cpu, now) = (fake_engineer("cpu"), Moment.epoch())
  for number in 0..1_000 { all.add_engineer(cpu, "engineer {number}", now) }
  expect all.add_engineer(cpu, "late", now) fails e and e.client_code() == "team_full"
  all.add_engineer(fake_engineer("cpu2"), "late", now)

  all.remove_engineer(cpu, "engineer 0")
  all.add_engineer(cpu, "late", now)
  expect all.engineer_ids(cpu).size == 1_000
}
