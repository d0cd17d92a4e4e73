test "a deleted trace leaves no rows, and takes none of another's" {
  chunk = "0\n1\n".repeat(4_500)
  var all = Traces()
  for at in [key, other] { all.add_uploaded(at, chunk) }
  all.check_all(other)
  if each(true, false) { all.check_all(key) }

  all.mark_deleted(key)
  all.sweep_all()
  expect all.traces.all().keys() == [other] and all.layouts.size() == 1
  expect all.chunk_hashes.size() == 1 and all.pieces.size() == 0
  expect all.checkers.size() == 0 and all.violations.size() == 4_500
  expect all.tallies.all().keys() == [other]
}

test "a failed trace keeps only its record" {
  chunk = "0\n1\n".repeat(4_500) + "x\n"
  var all = Traces()
  all.add_uploaded(key, chunk)
  all.check_all(key)
  all.sweep_all()
  expect all.traces.get(key)?.outcome == :failed(:bad_line)
  expect all.layouts.size() + all.chunk_hashes.size() + all.pieces.size() == 0
  expect all.checkers.size() + all.violations.size() + all.tallies.size() == 0
}
