import ./helpers { front, state_after }

test "a pattern may fill its quotas, but not pass them" {
  var job = each(
    Job { machine: Machine(5), steps: max_steps - 1 },
    Job { machine: Machine(5), marks: max_marks - 1 },
  )
  step = Step.pass(none, :drop(Set.of([front(1)])))
  _ = job.take_step(step)
  expect job.take_step(step) fails :pattern_too_long
}

test "a fastening's needles count toward the quota" {
  machine = state_after(["NEW s 5", "THREAD s 1 red", "PASS s right 1 tuck f1-3"]).job("s").machine
  var job = Job { machine, marks: max_marks - 2 }
  expect job.take_step(:fasten(1, Set.of([front(1), front(2), front(3)]))) fails :pattern_too_long
  _ = job.take_step(:fasten(1, Set.of([front(1), front(2)])))
  expect job.marks == max_marks
}

test "a widening counts toward the quota of steps, but not that of needles" {
  var job = Job { machine: Machine(5), steps: max_steps - 1, marks: max_marks }
  _ = job.take_step(:widen(6))
  expect job.take_step(:widen(7)) fails :pattern_too_long
}
