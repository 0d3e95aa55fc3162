// A machine, and its place in the pattern that it's knitting.
import server/store
import ./courses { Course }
import ./machine { Machine }
import ./needles { Number }
import ./refusal { Refusal }
import ./steps { Step }

// These quotas bound the memory that one machine's courses take.
const max_steps = 20_000
const max_marks = 1_000_000

pub type Job {
  pub readonly machine: Machine,
  pub readonly steps: Size = 0,  // How many steps were accepted, which is the latest one's number.
  marks: Size = 0,
}

pub Job is store.Row

pub fn Job.new(width: Number) -> Job { Job { machine: Machine(width) } }

// Returns the course if the step is a pass.
pub fn Job.take_step(edit self, step: Step) -> Course? {
  (finished, course) = @machine.after(step)
  marks = @marks + (course?.marks.size else 0)
  if @steps >= max_steps or marks > max_marks { fail Refusal.pattern_too_long }

  @steps += 1
  @marks = marks
  @machine = finished
  course
}
