// These tests break each rule on purpose. No command does, so nothing else would notice if one
// were weakened.
import ./helpers { after, Caller, send, state_after, swatch }
import ./replies

// Step 4 has stopped before f2.
fn stopped(rest: Str = "knit f2-3") -> State {
  after(swatch(), ["BREAK s 1 1", "PASS s right 1 knit f1 {rest}"])
}

// Runs the commands and then the slip, all as one change, and returns the rule that it breaks.
fn broken_rule(before: State, lines: [Str], slip: fn(edit State)) -> Text? {
  var state = after(before, lines), tx = saved_state.fake_tx("", Moment.epoch())
  slip(edit state)
  saved_state.run_rules(before, state, edit tx)
  tx.broken_rule.map(name => "{name}")
}

const in_step = "a course is saved with its step, and only a mend or a delete changes it"
const no_fabric = "a new machine has no courses or fingerprints"
const prints_in_step = "a fingerprint is saved with its step, and only a delete changes it"
const on_record = "a machine's loops change only as its latest course says"
const keeps_width = "a machine never gets narrower, or forgets its first width"

test "no command breaks a rule" {
  line = each(
    "NEW t 5",
    "DELETE s",
    "RACK s 1",
    "DROP s f1",
    "TRANSFER s f1",
    "FASTEN s 1 f1",
    "WIDEN s 13",
    "BREAK s 1",
  )
  expect broken_rule(swatch(), [line], _ => {}) is none
  expect broken_rule(stopped(), [each("MEND s", "DELETE s")], _ => {}) is none
}

test "a course can't be removed, rewritten or saved without its step" {
  before = swatch()
  cast_on = before.course("s", 2)
  expect broken_rule(before, [], state => state.courses.remove(("s", 2))) == in_step
  key = each(("s", 1), ("s", 3), ("s", 4), ("t", 1))
  expect broken_rule(before, [], state => state.courses.put(key, cast_on)) == in_step
}

test "a deleted machine leaves no course for the next of its name" {
  before = swatch()
  var deleted = copy before
  deleted.delete("s")
  match each(0..3) {
    0 => _ = deleted.courses.remove_range(:all)
    1 => _ = deleted.fingerprints.remove_range(:all)
    else => {}
  }

  expect deleted.has_leftovers("s")
  expect broken_rule(deleted, [], state => state.jobs.put("s", Job(12))) == no_fabric
  expect broken_rule(before, [], state => state.jobs.put("s", Job(12))) == on_record
}

test "a fingerprint can't be removed, rewritten, saved without its step or left behind" {
  before = swatch()
  wrong = fingerprints.of_no_steps
  expect broken_rule(before, [], state => state.fingerprints.remove(("s", 2))) == prints_in_step
  key = each(("s", 3), ("s", 4), ("t", 1))
  expect broken_rule(before, [], state => state.fingerprints.put(key, wrong)) == prints_in_step
  expect broken_rule(before, ["DELETE s"], state => state.fingerprints.put(("s", 1), wrong))
    == prints_in_step
}

test "a fingerprint stands for the words of every step so far, without their spacing or AT" {
  prefix = ["NEW s 10", "THREAD s 1 red"]
  usual = state_after(prefix + ["RACK s 1", "CUT s 1"]).fingerprint("s", 3)
  expect usual is not none
  expect state_after(prefix + ["AT 2 RACK s 1", "CUT \t s  1"]).fingerprint("s", 3) == usual
  expect state_after(prefix + ["RACK s 2", "CUT s 1"]).fingerprint("s", 3) != usual
}

test "a step that was saved before fingerprints were matches nothing, but can be knitted on" {
  var state = swatch(), caller = Caller {}
  _ = state.fingerprints.remove_range(:under("s"))
  expect broken_rule(state, [each("RACK s 1", "DELETE s")], _ => {}) is none

  expect caller.send(edit state, "NEW s 12") == replies.exists
  expect caller.send(edit state, "AT 1 THREAD s 1 moss") == replies.other_step(1)
}

test "a machine can't start with loops, or skip a step" {
  before = swatch()
  expect broken_rule(before, [], state => state.jobs.put("t", before.job("s"))) == on_record
  expect broken_rule(before, ["RACK s 1", "RACK s 0"], _ => {}) == on_record
}

test "a machine can't get narrower, or forget the width that it was made with" {
  before = state_after(["NEW s 10", "WIDEN s 20"])
  wrong = state_after(each(["NEW s 10", "WIDEN s 19"], ["NEW s 20", "RACK s 0"])).job("s")
  expect broken_rule(before, [], state => state.jobs.put("s", wrong)) == keeps_width
}

test "a pass can't be saved without its course" {
  line = each("PASS s right 1 knit f1", "PASS s right 1 skip f1", "TRANSFER s f1", "DROP s f1")
  expect broken_rule(swatch(), [line], state => state.courses.remove(("s", 4))) == on_record
}

test "a course has to count the loops that were made, held and dropped" {
  (line, other) = each(
    ("PASS s right 1 tuck f1", "PASS s right 1 tuck f1-2"),
    ("PASS s right 1 tuck f1", "PASS s right 1 knit f1"),
    ("DROP s f1", "DROP s f1-2"),
    ("FASTEN s 1 f1", "DROP s f1"),
  )
  wrong = after(swatch(), [other]).course("s", 4)
  expect broken_rule(swatch(), [line], state => state.courses.put(("s", 4), wrong)) == on_record
}

test "a break saves the start of its course, and the mend saves the rest" {
  // Only skips are left, so the counts of loops wouldn't show either slip.
  in_mid_pass = stopped("skip f2-3")
  start = in_mid_pass.course("s", 4)
  whole = after(in_mid_pass, ["MEND s"]).course("s", 4)
  expect broken_rule(in_mid_pass, ["MEND s"], state => state.courses.put(("s", 4), start))
    == on_record

  before = after(swatch(), ["BREAK s 1 1"])
  pass = "PASS s right 1 knit f1 skip f2-3"
  expect broken_rule(before, [pass], state => state.courses.put(("s", 4), whole)) == on_record
}

test "a machine that's deleted in mid-pass leaves nothing behind" {
  var state = after(stopped(), ["DELETE s", "NEW s 10"])
  expect send(edit state, "MEND s") == "ERR running no yarn is broken"
  expect send(edit state, "CHART s") == "OK 0"
}

test "leftovers are found in either table, and no query shows them" {
  var state =
    after(swatch(), ["NEW s2 5", "RACK s2 1", "NEW r 5", "RACK r 1", "NEW t 5", "DROP t f1"])
  _ = state.fingerprints.remove_range(:under("t"))
  for name in ["s", "s2", "t"] { state.delete(name) }
  expect Set.of(state.names_with_leftovers()) == Set.of(["s", "s2", "t"])

  expect send(edit state, "LIST") == "OK 1\nr"
  query = each("STATUS s", "NEEDLES s", "COURSE s 2", "CHART s", "INSPECT s")
  expect send(edit state, query) == "ERR missing there's no such machine"
}
