import ./helpers { front }

test "a pattern may fill its quotas, but not pass them" {
  var job = each(
    Job { machine: Machine(5), steps: max_steps - 1 },
    Job { machine: Machine(5), marks: max_marks - 1 },
  )
  step = Step.pass(none, :drop(Set.of([front(1)])))
  _ = job.take_step(step)
  expect job.take_step(step) fails :pattern_too_long
}
