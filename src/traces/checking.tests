import ../model { Sample }

test "a turn that's out of date saves nothing" {
  var all = Traces()
  all.add_uploaded(key, "0\n")
  turn = all.next_turn(key) else panic("it has a chunk")
  if each(true, false) {
    all.mark_deleted(key)
  } else {
    all.save_turn(key, turn.from, turn.check())
  }

  before = all.traces.get(key)
  all.save_turn(key, turn.from, turn.check())
  expect all.traces.get(key) == before
}

test "a chunk of several pieces is checked whole, though a piece ends inside a line" {
  var all = Traces()
  all.add_uploaded(key, "0\r\n".repeat(400_000))
  expect all.pieces.size() == 3
  all.check_all(key)
  expect all.pieces.size() == 0
  expect all.violations.all().values()
    == [Run { first: 0, last: 399_999, witness: 0, fault: :none_high }]
}

// Other teams take their turns between a trace's own, so each extra one is a wait for them.
test "a short trace that was sent a line at a time is checked in one turn" {
  var all = Traces()
  all.add_empty(key)
  for _ in 0..1_000 { all.append(key, Chunk("1\n")) }
  expect all.take_turns(key) == 1
  expect all.traces.get(key)?.cycles == 1_000 and all.pieces.size() == 0
}

test "a turn takes no more than 512 KiB, or 2,000 chunks" {
  (size, count, expected) =
    each((1, 2_001, 2_000), (256 << 10, 3, 512 << 10), (300_000, 2, 300_000))
  var all = Traces()
  all.add_empty(key)
  for _ in 0..count { all.append(key, Chunk("1".repeat(size))) }
  expect all.next_turn(key)?.input is some(:bytes(bytes)) and bytes.size == expected
}

test "however a small trace was cut, one turn checks all that's waiting" (
  sample: Sample,
  steps: List<Step>,
) {
  var all = Traces(), tx = saved_state.fake_tx("", Moment.epoch())
  var upload = Upload.open(edit all, edit tx, sample)
  for step in steps { upload.take_step(edit all, step) }
  upload.send(edit all, upload.text.size)

  expect all.take_turns(("team", upload.id)) <= 1
  expect all.pieces.size() == 0
}
