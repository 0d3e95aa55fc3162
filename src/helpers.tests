// Shorthand that several files of tests share.
import ./commands
import ./needles { Needle, Number }
import ./protocol
import ./queries
import ./sessions { Session }
import ./state { State }

pub fn front(number: Number) -> Needle { Needle { bed: :front, number } }
pub fn back(number: Number) -> Needle { Needle { bed: :back, number } }

// Returns the reply that a server with this state would give.
pub fn send(edit state: State, line: Str) -> Text {
  respond(edit state, line) catch refusal { "ERR {refusal.describe()}" }
}

fn respond(edit state: State, line: Str) -> Text {
  match protocol.parse(line) {
    :query(query) => queries.run(state, query)
    :command(name, command) => {
      reply = commands.run(edit state, name, command)
      while state.has_leftovers(name) { state.clear_some_leftovers(name) }
      reply
    }
  }
}

// Every line has to be accepted.
pub fn state_after(lines: [Str]) -> State {
  var state = State.new()
  for line in lines {
    reply = send(edit state, line)
    if reply.starts_with("ERR") { panic("{line}: {reply}") }
  }

  state
}

// One connection, which sends no queries.
pub data Caller { session: Session = Session() }

pub fn Caller.send(edit self, edit state: State, line: Str) -> Text {
  request = protocol.parse(line) catch refusal {
    @session.record_malformed(line)
    return "ERR {refusal.describe()}"
  }

  :command(name, command) = request else panic("{line}")
  outcome = @session.run(edit state, name, command)
  @session.record(name, command, outcome)
  while state.has_leftovers(name) { state.clear_some_leftovers(name) }
  match outcome.reply {
    :accepted(text) => text
    :refused(refusal) => "ERR {refusal.describe()}"
  }
}
