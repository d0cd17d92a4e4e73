// Sends a short trace while its team's long ones are being sent, at full size. It takes about five
// minutes.
import exec
import json { Json }
import tasks
import ../test/client { Group, NewTrace, Team, done, new_trace, set_up_team, start }

const long_chunks = 2_048
const lines_per_chunk = 16_384  // That's 1 MiB.

// A long trace, whose check is slower than its upload. `sent` counts its chunks.
data Upload { id: Text, sent: Int = 0 }

data Progress is Json { chunks: Int }

fn Upload.open(team: Team) -> Upload {
  signals = List.filled_by(63, at => "s{at}")
  groups = List.filled_by(1_000, at => Group {
    name: "g{at}",
    rule: "mutex",
    signals: [signals[at % 63], signals[(at + 1) % 63]],
  })

  Upload { id: team.open(NewTrace { name: "long", signals, groups }) }
}

// Sends chunks until one gets 429, or there are no more.
fn Upload.send_until_refused(edit self, team: Team) {
  chunk = "{"0".repeat(63)}\n".repeat(lines_per_chunk)
  while @sent < long_chunks and team.offer(@id, @sent, chunk) { @sent += 1 }
}

fn Upload.send_rest(self, team: Team) {
  var upload = copy self
  while upload.sent < long_chunks and tasks.sleep(1s) is :woke { upload.send_until_refused(team) }
}

// Sends a trace in chunks of the largest size, each of which has to be taken within 10 seconds.
fn check_short_trace(team: Team, chunks: Int, beside: [Upload]) {
  id = team.open(new_trace(3, 1))
  chunk = "010\n".repeat(4 << 20)
  for number in 0..chunks {
    began = Clock.monotonic()
    while not team.offer(id, number, chunk) { _ = tasks.sleep(1s) }
    if Clock.monotonic() - began > 10s { panic("a short trace was shut out") }
  }

  team.finish(id, chunks)
  team.expect_outcome(id, done(chunks * (4 << 20), 0))
  for long in beside {
    if team.rig.get_json<Progress>("/traces/{long.id}").chunks == long_chunks {
      panic("a short trace waited for a long one")
    }
  }
}

// Returns uploads that have each had a 429.
fn start_uploads(team: Team, count: Size) -> List<Upload> {
  tasks.map_index(count, _ => {
    var upload = Upload.open(team)
    upload.send_until_refused(team)
    upload
  })
}

fn main() {
  server = start()
  one = set_up_team("one")
  [long] = start_uploads(one, 1) else panic("one was started")
  _ = tasks.all(() => long.send_rest(one), () => check_short_trace(one, 1, [long]))
  one.finish(long.id, long_chunks)
  one.expect_outcome(long.id, done(long_chunks * lines_per_chunk, 0))

  // These are given up once the short trace is done.
  three = set_up_team("three")
  uploads = start_uploads(three, 3)
  tasks.cancel_when(
    () => check_short_trace(three, 2, uploads),
    () => tasks.each_index(uploads.size, at => uploads[at].send_rest(three)),
  )

  _ = exec.stop(server, :term, 10s)
}
