// Compares the server's replies to random patterns with those of the model in model.tests.
import random
import ./generator { random_break, random_step }
import ./helpers { send, state_after }
import ./model { first_width, Model }
import ./requests { Request }
import ./state { State }

fn compare_queries(model: Model, edit state: State) {
  expect send(edit state, "NEEDLES m") == model.needles_reply()
  expect send(edit state, "STATUS m") == model.status_reply()
  expect send(edit state, "INSPECT m") == model.inspect_reply()
  expect send(edit state, "COURSE m {model.steps}") == model.course_reply(model.steps)
  first = max(model.steps - 3, 0)
  expect send(edit state, "CHART m {first} {model.steps}") == model.chart_reply(first, model.steps)
}

fn compare_history(model: Model, edit state: State) {
  for step in 0..=model.steps + 1 {
    expect send(edit state, "COURSE m {step}") == model.course_reply(step)
  }

  expect send(edit state, "CHART m") == model.chart_reply(1, model.steps)
  expect send(edit state, "CHART m 10 20") == model.chart_reply(10, 20)
}

// A server and a model, which are given the same requests.
data Pair {
  state: State,
  model: Model = Model {},
  outcomes: Set<Text> = Set(),  // The kinds of reply so far, such as "DROP OK" or "PASS ERR snag".
}

fn Pair.new() -> Pair { Pair { state: state_after(["NEW m {first_width}"]) } }

fn Pair.ask(edit self, request: Request) {
  reply = send(edit @state, request.line())
  var next = copy @model
  expected = next.answer(request) catch refused { "ERR {refused.word}" }
  if expected.starts_with("ERR") {
    expect reply.starts_with("{expected} ")
    @outcomes.add("{request.verb()} {expected}")
  } else {
    expect reply == expected
    @model = next
    @outcomes.add("{request.verb()} {expected.cut(' ').0}")
    if not @model.waiting.is_empty() { @outcomes.add("stopped in mid-pass") }
  }

  compare_queries(@model, edit @state)
}

// Asks a stopped machine for something that it has to refuse, and then mends it.
fn Pair.pester_and_mend(edit self, edit rng: random.Rng) {
  if @model.broken is not none {
    @ask(if rng.below(4) == 0 { random_break(edit rng) } else { random_step(@model, edit rng) })
  }

  @ask(:mend)
}

// Knits one pattern on two machines, one of whose yarn keeps breaking. Returns their outcomes.
fn compare_with_model(seed: u64) -> Set<Text> {
  var rng = random.new(seed), sound = Pair(), fragile = Pair()
  for _ in 0..100 {
    step = random_step(sound.model, edit rng)
    sound.ask(step)

    if rng.below(3) > 0 {
      fragile.ask(random_break(edit rng))
      fragile.pester_and_mend(edit rng)
    }

    fragile.ask(step)
    fragile.pester_and_mend(edit rng)
    expect fragile.state.job("m").machine == sound.state.job("m").machine
  }

  compare_history(sound.model, edit sound.state)
  compare_history(sound.model, edit fragile.state)
  sound.outcomes.union(fragile.outcomes)
}

test "the server agrees with the model, however often its yarn breaks" (seed: u64) {
  set_time_limit(120s)
  _ = compare_with_model(seed)
}

test "the random patterns reach every kind of reply to every kind of request" {
  set_time_limit(120s)
  var outcomes = Set<Text>()
  for seed in 0..20 { outcomes.add_all(compare_with_model(u64(seed))) }
  refusals = [
    ("THREAD", "stopped place yarn"),
    ("CUT", "stopped place yarn"),
    ("RACK", "stopped place stretch"),
    ("PASS", "stopped place stretch needle drop snag yarn"),
    ("TRANSFER", "stopped place stretch needle drop snag"),
    ("DROP", "stopped place stretch needle"),
    ("FASTEN", "stopped place yarn needle drop"),
    ("WIDEN", "stopped place needle"),
    ("BREAK", "stopped yarn"),
    ("MEND", "running"),
  ]
  var expected: List<Text> = ["PASS BROKE", "stopped in mid-pass"]
  for (verb, words) in refusals {
    expected.push("{verb} OK")
    for word in words.words() { expected.push("{verb} ERR {word}") }
  }

  expect outcomes.keys().sorted() == expected.sorted()
}

// For the tests of ladders.tests and widening.tests. It checks the server's state after each step
// of a random pattern.
pub fn after_random_steps(seed: u64, check: fn(edit State)) {
  var rng = random.new(seed), pair = Pair()
  for _ in 0..60 {
    pair.ask(random_step(pair.model, edit rng))
    check(edit pair.state)
  }
}
