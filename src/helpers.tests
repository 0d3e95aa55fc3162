// Shorthand that several files of tests share.
import ./commands
import ./names { Name }
import ./needles { Needle, Number }
import ./protocol
import ./queries
import ./sessions { Session }
import ./state { State }

pub fn front(number: Number) -> Needle { Needle { bed: :front, number } }
pub fn back(number: Number) -> Needle { Needle { bed: :back, number } }

// Returns the reply that a new connection would get. This skips the session, which has nothing to
// say about a first line, so a model of sessions can use it without sharing their code.
pub fn send(edit state: State, line: Str) -> Text {
  run_without_session(edit state, line) catch refusal { "ERR {refusal.describe()}" }
}

fn run_without_session(edit state: State, line: Str) -> Text {
  match protocol.parse(line) {
    :query(query) => queries.run(state, query)
    :command(name, command) => {
      reply = commands.run(edit state, name, command)
      clear_leftovers(edit state, name)
      reply
    }
  }
}

fn clear_leftovers(edit state: State, name: Name) {
  while state.has_leftovers(name) { state.clear_some_leftovers(name) }
}

// Every line has to be accepted.
pub fn after(before: State, lines: [Str]) -> State {
  var state = copy before
  for line in lines {
    reply = send(edit state, line)
    if reply.starts_with("ERR") { panic("{line}: {reply}") }
  }

  state
}

pub fn state_after(lines: [Str]) -> State { after(State.new(), lines) }

// Machine s has moss in feeder 1. Step 2 casts on from f1, and step 3 knits, which leaves the
// carriage and the feeder at the left.
pub fn swatch(stitches: Int = 3, width: Int = 12) -> State {
  state_after([
    "NEW s {width}",
    "THREAD s 1 moss",
    "PASS s right 1 tuck f1-{stitches}",
    "PASS s left 1 knit f1-{stitches}",
  ])
}

// One connection with a real session, but no store. It sends no queries.
pub data Caller { session: Session = Session() }

pub fn Caller.send(edit self, edit state: State, line: Str) -> Text {
  @session.respond(
    line,
    _ => panic("{line}"),
    (session, name, command) => {
      outcome = session.run(edit state, name, command)
      clear_leftovers(edit state, name)
      outcome
    },
  ) catch refusal {
    "ERR {refusal.describe()}"
  }
}
