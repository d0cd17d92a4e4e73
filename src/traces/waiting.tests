test "each team that has a trace to check or to sweep is listed once" {
  var all = Traces()
  for team in ["b", "a", "ab", "idle"] {
    for id in ["1", "2"] { all.add_uploaded((team, id), "1\n") }
  }

  for at in all.waiting_in("idle") + all.waiting_in("b") { all.check_all(at) }
  all.mark_deleted(("b", "2"))
  expect all.waiting_teams() == ["a", "ab", "b"]
  expect all.waiting_in("a") == [("a", "1"), ("a", "2")] and all.waiting_in("b") == [("b", "2")]
}
