import ../access { fake_rig }
import ../core/checker { as_saved_before_summaries }
import ../model { Sample }

test "a trace from before summaries gets a summary too, however far it had got" (
  drawn: Sample,
  steps: List<Step>,
  was_done: Bool,
  page_size: PageSize,
) {
  sample = drawn.without_conditions()
  var all = Traces(), tx = saved_state.fake_tx("", Moment.epoch())
  var upload = Upload.open(edit all, edit tx, sample)
  for step in steps { upload.take_step(edit all, step) }
  expect all.checkers.update(("team", upload.id), saved => saved = as_saved_before_summaries(saved))
  upload.finish(edit all)
  if was_done { all.tallies.remove(("team", upload.id)) }

  summary = sample.summary()
  expect all.whole_report(upload.id, page_size) == sample.report()
  expect all.whole_summary(upload.id, page_size) == summary
  expect all.show_to_rig(fake_rig("team"), upload.id).unchecked_groups
    == summary.count(each => each.verdict is :unchecked)
}
