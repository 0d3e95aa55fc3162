// The commands that write. Each edits a draft of the State, which is discarded if it's refused.
import ./courses { Course }
import ./jobs { Job }
import ./names { Name }
import ./protocol { Command }
import ./state { State }

// Returns the reply.
pub fn run(edit state: State, name: Name, command: Command) -> Text {
  match command {
    :create(width) => {
      state.create(name, width)
      "OK"
    }
    :delete => {
      state.delete(name)
      "OK"
    }
    :step(step, number) => {
      if number is some(expected) { state.job(name).check_next_step(expected) }
      course = state.take_step(name, step)
      describe_place(state.job(name), course)
    }
    :break_yarn(feeder, after_loops) => {
      state.break_yarn(name, feeder, after_loops)
      "OK"
    }
    :mend => {
      state.mend(name)
      describe_place(state.job(name), none)
    }
  }
}

fn describe_place(job: Job, course: Course?) -> Text {
  added = if course is some(pass) { " empty-passes {pass.empty_passes}" } else { "" }
  stop = job.stop else return "OK step {job.steps}{added}"
  needle = if stop.pass is some(pass) { " before {pass.next_needle}" } else { "" }
  "BROKE step {job.steps}{added} feeder {stop.feeder}{needle}"
}
