// Random patterns that finish on a new machine are interrupted, and sent again. Each has to end
// just as it does when nothing goes wrong. These tests know nothing of which lines get refused.
import random
import ./helpers { Caller, send, state_after }
import ./jobs { Job }
import ./state { State }

const step_choices: List<Text> = [
  "THREAD s # moss",
  "THREAD s # red",
  "PASS s right # tuck f1-2",
  "PASS s left # knit f1-2",
  "PASS s right # knit f1 skip f2",
  "PASS s left # skip f1",
  "CUT s #",
  "FASTEN s # f1",
  "RACK s 0",
]

// Adds the line if it's accepted, and returns whether it was.
fn try_line(edit pattern: List<Text>, edit state: State, line: Text) -> Bool {
  is_accepted = not send(edit state, line).starts_with("ERR")
  if is_accepted { pattern.push(line) }
  is_accepted
}

fn random_pattern(seed: u64) -> List<Text> {
  var rng = random.new(seed), pattern: List<Text> = ["NEW s 2"], state = state_after(["NEW s 2"])
  for number in 1..=12 {
    for _ in 0..rng.below(4) {
      // These stay in the pattern even if they're refused.
      break_yarn = "BREAK s {rng.below(2) + 1} {rng.below(4)}"
      line: Text = if rng.below(3) == 0 { "MEND s" } else { break_yarn }
      _ = send(edit state, line)
      pattern.push(line)
    }

    _ = try_line(edit pattern, edit state, "MEND s")
    loop {
      words = step_choices[rng.below(step_choices.size)].replace("#", "{rng.below(2) + 1}")
      if try_line(edit pattern, edit state, "AT {number} {words}") { break }
    }
  }

  pattern
}

// `breaks` has the reply to each pass that a yarn broke in.
data Ending { job: Job, chart: Text, breaks: List<Text> }

// Each sending has a new connection.
fn ending_of(sendings: [List<Text>]) -> Ending {
  var state = State.new(), breaks = List<Text>()
  for lines in sendings {
    var caller = Caller {}
    for line in lines {
      reply = caller.send(edit state, line)
      if reply.starts_with("BROKE") { breaks.push(reply) }
    }
  }

  Ending { job: state.job("s"), chart: send(edit state, "CHART s"), breaks }
}

test "a pattern ends the same way once the step that halted it is corrected" (seed: u64) {
  pattern = random_pattern(seed)
  expected = ending_of([pattern])
  expect expected.job.steps == 12

  for at, line in pattern {
    if not line.starts_with("AT") { continue }
    start = line.words().list()[..2].join(" ")
    for slip in ["{start} DROP s f3", "{start} DROP s fx", "{start} RACK z 0", "AT 99 RACK s 0"] {
      var halting = copy pattern
      halting[at] = slip
      expect ending_of([halting, pattern]) == expected
    }
  }
}

test "a pattern ends the same way after crashes at any of its lines" (seed: u64, second: u8) {
  pattern = random_pattern(seed)
  expected = ending_of([pattern])
  for sent in 0..=pattern.size {
    cut_short = copy pattern[..sent]
    expect ending_of([cut_short, pattern]) == expected
    expect ending_of([cut_short, copy pattern[..Int(second) % pattern.size], pattern]) == expected
  }
}
