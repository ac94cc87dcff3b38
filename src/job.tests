import ./samples { front, one_slack_spoke, perfect, stamp }

test "only readings for the current step count" {
  var job = Job("W1", "front", front, stamp)
  expect job.submit(1, one_slack_spoke(), stamp).task.adjustments.is_empty()
  expect job.submit(each(0, 1, 3), perfect(front), stamp) fails Conflict.wrong_step(2)

  expect not job.submit(2, perfect(front).reversed(), stamp).task.adjustments.is_empty()
  expect job.stage is :finished(Report { verdict: :passed, readings, .. })
    and readings == perfect(front)
}

test "a job that has ended takes nothing more" {
  var job = Job("W1", "front", front, stamp)
  if each(true, false) { job.cancel(stamp) } else { _ = job.submit(1, perfect(front), stamp) }
  ended = copy job
  expect job.submit(job.next_step(), perfect(front), stamp) fails Conflict.has_ended
  expect job.cancel(stamp) fails Conflict.has_ended
  expect job == ended
}
