import ./helpers { Caller, send, state_after }
import ./replies { other_machine, other_step, other_width, place }

const new = "NEW s 10"
const thread = "AT 1 THREAD s 1 red"
const cast_on = "AT 2 PASS s right 1 tuck f1-3"

fn caught_up(edit state: State) -> Caller {
  var caller = Caller {}
  expect caller.send(edit state, new).starts_with("ERR exists")
  for line in [thread, cast_on] {
    expect caller.send(edit state, line).starts_with("ERR place")
  }

  caller
}

test "a caller falls behind again when another adds a step" {
  var state = state_after([new, thread, cast_on]), caller = caught_up(edit state)
  expect send(edit state, "RACK s 1") == "OK step 3"
  if each(true, false) {
    expect caller.send(edit state, "AT 3 RACK s 1") == place(4)
    expect caller.send(edit state, "DELETE s") == "OK"
  } else {
    expect caller.send(edit state, each("RACK s 1", "AT 4 CUT s 1", "DELETE s")) == other_step(3)
  }
}

test "a machine that's replaced is the caller's own only if it's just the same" {
  var state = state_after([new, thread, cast_on]), caller = caught_up(edit state)
  (lines, reply): (List<Str>, Text) = each(
    ([new, thread, cast_on], "OK step 3"),
    ([new, "THREAD s 1 blue", cast_on], other_machine),
    ([new, thread], other_machine),
    (["NEW s 9", thread, cast_on], other_width(9)),
    ([], "ERR missing there's no such machine"),
  )
  state = state_after(lines)
  expect caller.send(edit state, "RACK s 1") == reply
}

test "a pattern that made no machine keeps off one that's made later" {
  var state = state_after([new]), caller = Caller {}
  expect caller.send(edit state, new).starts_with("ERR exists")
  expect caller.send(edit state, "DELETE s") == "OK"
  if each(true, false) {
    expect caller.send(edit state, "NEW s 600").starts_with("ERR syntax")
  }

  expect caller.send(edit state, thread).starts_with("ERR missing")

  expect send(edit state, new) == "OK"
  expect caller.send(edit state, thread).starts_with("ERR other")
}
