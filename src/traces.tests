import server/saved_state
import ./access { fake_engineer, fake_rig }
import ./core/group { Group }
import ./model { DrawnOptions, Sample }

const key: TraceKey = ("team", "trace")
const other: TraceKey = ("team", "trace 2")

const one_signal = Layout {
  signals: ["a"],
  groups: [Group { name: "g", rule: :one_hot, signals: [0] }],
}

fn Traces.add_empty(edit self, at: TraceKey) {
  @traces.insert(at, Trace("t", "rig id", "rig", Moment.epoch()))
  @layouts.insert(at, one_signal)
  @checkers.insert(at, Checker(one_signal))
}

fn Traces.add_uploaded(edit self, at: TraceKey, chunk: Str) {
  @add_empty(at)
  @append(at, Chunk(chunk))
  expect @traces.update(at, row => row.finish_upload(1))
}

// Checks all that's waiting, and returns how many turns that took.
fn Traces.take_turns(
  edit self,
  at: TraceKey,
  violation_quota: Int = max_violations_per_team,
) -> Int {
  var turns = 0
  while @next_turn(at, violation_quota) is some(turn) {
    @save_turn(at, turn.from, turn.check())
    turns += 1
  }

  turns
}

fn Traces.check_all(edit self, at: TraceKey, violation_quota: Int = max_violations_per_team) {
  _ = @take_turns(at, violation_quota)
}

fn Traces.mark_deleted(edit self, at: TraceKey) { expect @traces.update(at, row => row.delete()) }

fn Traces.sweep_all(edit self) {
  while @waiting_in("team").first() is some(at) { @sweep(copy at) }
}

// ## Against the model

type ByteCount = Int where 0 <= it <= 20
type PageSize = Int where 1 <= it <= 4

// A small trace never fills a slice, so `check` says where one ends early.
type Step = send(ByteCount) | resend_last | check(ByteCount)

// A rig that's sending `text` to the trace `id`, and has sent `chunks` so far.
data Upload { id: Text, text: Text, chunks: List<Text> = [] }

fn Upload.open(edit all: Traces, edit tx: Tx, sample: Sample) -> Upload {
  resolved = Layout(sample.signals(), sample.named_groups(), sample.conditions())
  Upload { id: all.open(edit tx, fake_rig("team"), "t", resolved).id, text: sample.text() }
}

fn Upload.take_step(edit self, edit all: Traces, step: Step) {
  match step {
    :send(size) => @send(edit all, size)
    :resend_last => if @chunks.last() is some(chunk) {
      _ = all.add_chunk(fake_rig("team"), @id, @chunks.size - 1, Chunk(chunk))
    }
    :check(size) => if all.next_turn(("team", @id)) is some(turn) and turn.input is :bytes(bytes) {
      shorter = Turn { ..turn, input: :bytes(bytes.first_items(size)) }
      all.save_turn(("team", @id), turn.from, shorter.check())
    }
  }
}

fn Upload.send(edit self, edit all: Traces, size: Int) {
  chunk = @text[@chunks.sum(sent => sent.size)..].first_bytes(size)
  _ = all.add_chunk(fake_rig("team"), @id, @chunks.size, Chunk(chunk))
  @chunks.push(chunk)
}

fn Upload.finish(edit self, edit all: Traces) {
  @send(edit all, @text.size)
  _ = all.finish_upload(fake_rig("team"), @id, @chunks.size)
  all.check_all(("team", @id))
}

fn Traces.whole_report(
  self,
  id: Str,
  page_size: Int,
  filter: Filter = Filter {},
) -> List<ViolationView> {
  var report = List<ViolationView>(), cursor = ""
  loop {
    page = @report_page(fake_engineer("team"), id, filter, cursor, page_size)

    // Only the last page may be short, and only the first may be empty.
    expect page.items.size == page_size or (page.next is none and page.items.size < page_size)
    expect page.items.size > 0 or cursor == ""
    report.extend(page.items)
    cursor = page.next else return report
  }
}

fn Traces.whole_summary(self, id: Str, page_size: Size) -> List<GroupView> {
  var summary = List<GroupView>(), cursor = ""
  loop {
    page = @summary_page(fake_engineer("team"), id, cursor, page_size)
    expect 1 <= page.items.size <= page_size
    summary.extend(page.items)
    cursor = page.next else return summary
  }
}

test "two traces' reports match the model, however their chunks and turns are mixed" (
  samples: [Sample; 2],
  steps: List<(Bool, Step)>,
  page_size: PageSize,
) {
  var all = Traces(), tx = saved_state.fake_tx("", Moment.epoch())
  var uploads = samples.map(sample => Upload.open(edit all, edit tx, sample))
  for (is_second, step) in steps {
    uploads[if is_second { 1 } else { 0 }].take_step(edit all, step)
  }

  for edit upload in uploads { upload.finish(edit all) }

  for at, sample in samples {
    (id, expected) = (uploads[at].id, sample.report())
    expect all.whole_report(id, page_size) == expected
    expect all.whole_summary(id, page_size) == sample.summary()
    done = all.for_engineer(fake_engineer("team"), id)
    expect done.cycles == sample.cycles.size and done.violations == expected.size
    expect done.unchecked_groups == sample.summary().count(each => each.verdict is :unchecked)
  }
}

test "a narrowed report matches the model, and has nothing of another trace's" (
  samples: [Sample; 2],
  drawn: List<DrawnOptions>,
  page_size: PageSize,
) {
  var all = Traces(), tx = saved_state.fake_tx("", Moment.epoch())
  var uploads = samples.map(sample => Upload.open(edit all, edit tx, sample))
  for edit upload in uploads { upload.finish(edit all) }

  for at, sample in samples {
    for options in drawn.map(each => each.options(sample)) {
      filter = Filter {
        start_cycle: options.start_cycle else 0,
        end_cycle: options.end_cycle else Int.max_value(),
        group: options.group,
      }

      expect all.whole_report(uploads[at].id, page_size, filter) == sample.narrowed_report(options)
    }
  }
}
