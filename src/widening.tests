// Widens random patterns, and compares the server's own replies from before and after.
import ./agreement { after_random_steps }
import ./helpers { send }
import ./state { State }

fn fabric_listings(edit state: State, last_step: Int) -> List<Text> {
  queries: List<Text> = ["NEEDLES m", "CHART m", "INSPECT m"]
  courses = List.filled_by(last_step, i => "COURSE m {i + 1}")
  (queries + courses).map(query => send(edit state, query))
}

test "widening changes none of the fabric, and nothing in STATUS but the step and width" (
  seed: u64,
) {
  set_time_limit(120s)
  after_random_steps(seed, state => {
    step = state.job("m").steps + 1
    status = send(edit state, "STATUS m")
    width = [state.job("m").machine.beds.width + 1, 500][step % 2]

    var widened = copy state
    expect send(edit widened, "WIDEN m {width}") == "OK step {step}"
    expect fabric_listings(edit widened, step) == fabric_listings(edit state, step)

    var lines = status.lines().map(line => "{line}")
    lines[1] = "step {step}"
    lines[2] = "needles {width}"
    expect send(edit widened, "STATUS m") == lines.join("\n")
  })
}
