// The code never breaks the rules, so nothing else would notice if one were weakened.

import ../access { fake_engineer, fake_rig }

fn is_allowed(before: Traces, make_edit: fn(edit Traces)) -> Bool {
  var after = copy before, tx = saved_state.fake_tx("", Moment.epoch())
  tx.skip_proof()
  make_edit(edit after)
  after.check_rules(before, edit tx)
  tx.broken_rule is none
}

test "a finished report can't gain or lose a violation, until its trace is deleted" {
  var all = Traces()
  all.add_uploaded(key, "0\n1\n")
  all.check_all(key)
  invented = Run { first: 1, last: 1, witness: 1, fault: :none_high }
  expect not is_allowed(all, after => after.violations.put(violation_key(key, 1, 0), invented))
  expect not is_allowed(all, after => after.violations.remove(violation_key(key, 0, 0)))

  all.mark_deleted(key)
  expect is_allowed(all, after => after.sweep(key))
}

test "a finished summary can't change, until its trace is deleted" {
  var all = Traces()
  all.add_uploaded(key, "0\n1\n")
  all.check_all(key)
  expect not is_allowed(all, after => after.tallies.put(key, [Tally {}]))
  expect not is_allowed(all, after => after.tallies.remove(key))

  all.mark_deleted(key)
  expect is_allowed(all, after => after.sweep_all())
}

test "a trace's layout can't change, until it's deleted" {
  var all = Traces()
  all.add_uploaded(key, "0\n")
  if each(true, false) { all.check_all(key) }
  renamed = Layout { ..one_signal, signals: ["b"] }
  expect not is_allowed(all, after => after.layouts.put(key, renamed))
  expect not is_allowed(all, after => after.layouts.remove(key))

  all.mark_deleted(key)
  expect is_allowed(all, after => after.sweep_all())
}

test "an outcome and its counts can't change, and a deleted trace can't come back" {
  var all = Traces()
  for (id, chunk) in [
    ("done", "0\n"),
    ("failed", "0\nx\n"),
    ("longer", "0\n0\n"),
    ("clean", "1\n"),
  ] {
    all.add_uploaded(("team", id), chunk)
    all.check_all(("team", id))
  }

  all.add_uploaded(("team", "unchecked"), "0\n")
  ended = ("team", each("done", "failed"))
  original = all.traces.get(ended) else panic("it was added")
  for at, row in all.traces.all().to_map() {
    expect is_allowed(all, after => after.traces.put(ended, row)) == (at == ended)
  }

  expect not is_allowed(all, after => after.traces.remove(ended))
  all.mark_deleted(ended)
  expect not is_allowed(all, after => after.traces.put(ended, original))
}

test "a chunk can't be dropped before it's checked" {
  var all = Traces()
  all.add_uploaded(key, "0\n")
  expect not is_allowed(all, after => after.pieces.remove((key.0, key.1, 2)))
  expect is_allowed(all, after => after.check_all(key))
}

// `user` makes the edit. The engineers of "team" are just ann.
fn may(user: Str, before: Traces, make_edit: fn(edit Traces)) -> Bool {
  var teams = Teams(), after = copy before, tx = saved_state.fake_tx(user, Moment.epoch())
  teams.add_engineer(fake_engineer("team"), "ann", tx.now)
  teams.add_engineer(fake_engineer("other team"), "bo", tx.now)
  tx.skip_proof()
  make_edit(edit after)
  after.check_access(before, teams, edit tx)
  tx.broken_rule is none
}

test "only its team's engineers may delete a trace, and only its own rig may add to it" {
  var all = Traces()
  all.add_empty(key)
  user = each("ann", "bo", "key:rig id", "key:other rig", "")
  is_own_rig = user == "key:rig id"
  expect may(user, all, after => after.mark_deleted(key)) == (user == "ann")
  expect may(user, all, after => after.append(key, Chunk(each("", "0\n")))) == is_own_rig
  expect may(user, all, after => { _ = after.finish_upload(fake_rig("team"), key.1, 0) })
    == is_own_rig

  taken_over = Trace("t", "other rig", "rig", Moment.epoch())
  expect not may(user, all, after => after.traces.put(key, taken_over))

  // No key here belongs to the team. The scenes open traces with keys that do.
  expect not may(user, all, after => after.add_empty(other))
}
