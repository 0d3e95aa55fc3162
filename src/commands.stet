// The commands that write. Each edits a draft of the State, which is discarded if it's refused.
import ./names { Name }
import ./protocol { Command }
import ./state { State }

// Returns the reply.
pub fn run(edit state: State, name: Name, command: Command) -> Text {
  match command {
    :create(width) => {
      state.create(name, width)
      "OK"
    }
    :delete => {
      state.delete(name)
      "OK"
    }
    :step(step) => {
      course = state.take_step(name, step)
      added = if course is some(pass) { " empty-passes {pass.empty_passes}" } else { "" }
      "OK step {state.job(name).steps}{added}"
    }
  }
}
