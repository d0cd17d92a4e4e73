import server/saved_state

test "only a team's engineers change who is in it" {
  user = each("ann", "bo")
  var before = Teams(), tx = saved_state.fake_tx(user, Moment.epoch())
  tx.skip_proof()
  before.teams.insert("cpu", Team { name: "cpu", founder: "ann" })
  before.seats.insert(("cpu", "ann"), Seat { added_at: tx.now })

  var after = copy before
  after.seats.insert(("cpu", "bo"), Seat { added_at: tx.now })
  after.check_rules(before, edit tx)
  expect (tx.broken_rule is none) == (user == "ann")
}
