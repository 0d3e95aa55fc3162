// The commands that write. Each edits a draft of the State, which is discarded if it's refused.
import ./courses { Course }
import ./jobs { Job, Stop }
import ./names { Name }
import ./outcomes
import ./plans { rack_for }
import ./protocol { Command }
import ./state { only_touches, State }

// Returns the reply.
pub fn run(edit state: State, name: Name, command: Command) -> Text {
  spec was = (old state).saved_job(name)

  // **No good step is refused,** if it's the next one.
  claim if command is :step(step, number, _) {
    succeeds
      == (was is some(job) and job.can_take(step) and (number is none or number == job.steps + 1))
  }

  // The reply to a pass gives its number, and the fewest empty passes that it could have had.
  claim if succeeds and command is :step(step, _, _) and step is :pass(_, work) {
    was is some(job)
      and state.saved_course(name, job.steps + 1) is some(course)
      and outcomes.needs_empty_passes(
        job.machine,
        work,
        rack_for(job.machine, step),
        course.empty_passes,
      )
      and state.saved_job(name) is some(now)
      and is_reply_to_pass(result, job.steps + 1, course.empty_passes, now.stop)
  }

  claim if succeeds and command is :step(:fasten(_, _) | :widen(_), _, _) {
    was is some(job) and result == "OK step {job.steps + 1}"
  }

  // **Widening changes none of the fabric.** It leaves every loop and every course as it was.
  claim if succeeds and command is :step(:widen(width), _, _) {
    was is some(job)
      and state.saved_job(name) is some(now)
      and now.machine.beds.width == width
      and identical(now.machine.beds.loops, job.machine.beds.loops)
      and every step: Int {
        identical(state.saved_course(name, step), (old state).saved_course(name, step))
      }
  }

  // What's saved is what the job does with this very command.
  claim if succeeds and was is some(job) and command is not :delete {
    state.saved_job(name) is some(now) and match command {
      :step(step, _, _) => identical(now.when_mended(), job.machine.after(step).0)
        and jobs.counts_down(job, step, now)
        and jobs.keeps_place(job, step, now, state.saved_course(name, now.steps))
        and (step is not :pass(_, _) | :fasten(_, _)
          or jobs.is_whole_or_start_of(
            state.saved_course(name, now.steps),
            job.machine.after(step).1,
            now,
          ))
      :break_yarn(feeder, after_loops) => identical(now.when_mended(), job.when_mended())
        and jobs.plans_break(job, feeder, after_loops, now)
      :mend => now.stop is none and identical(now.machine, job.when_mended())
      :create(_) | :delete => false
    }
  }

  claim if command is :mend { succeeds == (was?.stop is not none) }
  claim if fails { identical(state, old state) }
  claim if succeeds { only_touches(name, old state, state) }

  match command {
    :create(width) => {
      // allow(slow-guard): it only looks the name up in each table.
      state.create(name, width)
      "OK"
    }
    :delete => {
      state.delete(name)
      "OK"
    }
    :step(step, number, wording) => {
      if number is some(expected) { state.job(name).check_next_step(expected) }
      course = state.take_step(name, step, wording)
      describe_place(state.job(name), course)
    }
    :break_yarn(feeder, after_loops) => {
      state.break_yarn(name, feeder, after_loops)
      "OK"
    }
    :mend => {
      state.mend(name)
      describe_place(state.job(name), none)
    }
  }
}

fn describe_place(job: Job, course: Course?) -> Text {
  added = if course is some(pass) and pass.toward is not none {
    " empty-passes {pass.empty_passes}"
  } else {
    ""
  }

  stop = job.stop else return "OK step {job.steps}{added}"
  needle = if stop.pass is some(pass) { " before {pass.next_needle}" } else { "" }
  "BROKE step {job.steps}{added} feeder {stop.feeder}{needle}"
}

spec fn is_reply_to_pass(reply: Str, step: Int, empty_passes: Int, stopped: Stop?) -> Bool {
  stop = stopped else return reply == "OK step {step} empty-passes {empty_passes}"
  broke = "BROKE step {step} empty-passes {empty_passes} feeder {stop.feeder}"
  reply == if stop.pass is some(pass) { "{broke} before {pass.next_needle}" } else { broke }
}
