test "a trace takes 100,000 chunks, and then only retries" {
  var long = Trace("t", "rig id", "rig", Moment.epoch())
  for _ in 0..100_000 { long.add_chunk(1) }
  long.check_chunk(99_999)
  expect long.add_chunk(1) fails e and e.client_code() == "too_many_chunks"
}
