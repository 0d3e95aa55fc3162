// A machine, and its place in the pattern that it's knitting, which it keeps through a yarn break.
import server/store
import ./courses { Course }
import ./feeders { FeederNumber }
import ./hazards
import ./machine { Machine }
import ./needles { Needle, Number, Rack }
import ./plans
import ./refusal { Refusal }
import ./steps { Step, YarnPass }

// These quotas bound the memory that one machine's courses take.
const max_steps = 20_000
pub const max_marks = 1_000_000

// The feeder's yarn has broken, and nothing moves until it's mended.
pub data Stop { feeder: FeederNumber, pass: InterruptedPass? = none }

// The whole pass was worked out when it was accepted, so finishing it can't be refused.
pub data InterruptedPass { next_needle: Needle, finished: Machine, course: Course }

pub type Job {
  pub readonly machine: Machine,
  pub readonly steps: Size = 0,  // How many steps were accepted, which is the latest one's number.
  pub readonly stop: Stop? = none,
  pub readonly loops_until_break: Map<FeederNumber, Size> = Map(),
  marks: Size = 0,
}

pub Job is store.Row

pub fn Job.new(width: Number) -> Job { Job { machine: Machine(width) } }

// The machine as it will be once any broken yarn is mended.
spec fn Job.when_mended(self) -> Machine {
  if @stop is some(stop) and stop.pass is some(pass) { pass.finished } else { @machine }
}

pub spec fn Job.can_take(self, step: Step) -> Bool {
  @stop is none
    and hazards.is_safe(@machine, step)
    and @steps < 20_000
    and @marks + plans.needles_named(step) <= 1_000_000
}

fn Job.check_running(self) {
  if @stop is some(stop) { fail Refusal.stopped(stop.feeder) }
}

// This keeps a pattern from running on past a refusal, and a step that's sent again from repeating.
pub fn Job.check_next_step(self, number: Int) {
  if number != @steps + 1 { fail Refusal.wrong_place(@steps + 1) }
}

// If the step is a pass, this returns its course, or as much as was done before the yarn broke.
pub fn Job.take_step(edit self, step: Step) -> Course? {
  // **All or nothing.** A refused step changes nothing.
  claim if fails { identical(self, old self) }

  // An accepted one is done in full, whether or not the yarn breaks on the way.
  claim if succeeds { identical(@when_mended(), (old @machine).after(step).0) }
  claim if succeeds { @steps == old @steps + 1 }

  // A broken yarn can't be knitted past.
  claim if old @stop is not none { fails }

  // Otherwise any safe step is accepted, until the machine is full.
  claim succeeds == (old self).can_take(step)
  claim if succeeds { @marks == old @marks + plans.needles_named(step) }

  @check_running()
  (finished, course) = @machine.after(step)
  marks = @marks + (course?.marks.size else 0)
  if @steps >= max_steps or marks > max_marks { fail Refusal.pattern_too_long }

  @steps += 1
  @marks = marks
  if step is :cut(feeder) { @loops_until_break.swap_remove(feeder) }
  if step is :pass(rack, :yarn(pass))
      and course is some(whole)
      and @use_yarn(pass.feeder, whole) is some(done) {
    if done < whole.marks.size { return @interrupt(rack, pass, done, finished, whole) }

    @stop = Stop { feeder: pass.feeder }
  }

  @machine = finished
  course
}

// Counts the course's loops toward a planned break. If the yarn breaks, this returns how many of
// the course's marks are made by then.
fn Job.use_yarn(edit self, feeder: FeederNumber, course: Course) -> Size? {
  var left = try @loops_until_break.get(feeder)
  for at, mark in course.marks {
    if mark.effect is :skip { continue }
    if left == 1 {
      @loops_until_break.swap_remove(feeder)
      return at + 1
    }

    left -= 1
  }

  @loops_until_break[feeder] = left
  none
}

// Works just the first `done` needles of an accepted pass, and keeps its outcome for the mend.
fn Job.interrupt(
  edit self,
  rack: Rack?,
  pass: YarnPass,
  done: Size,
  take finished: Machine,
  course: Course,
) -> Course {
  start = Course { ..course, marks: copy course.marks[..done] }
  actions = Map.of(start.marks, mark => (mark.needle, pass.actions[mark.needle]))
  (halted, _) = @machine.after(:pass(rack, :yarn(YarnPass { ..pass, actions }))) catch _ {
    panic("the start of an accepted pass was refused")
  }

  @machine = halted
  @stop = Stop {
    feeder: pass.feeder,
    pass: InterruptedPass { next_needle: course.marks[done].needle, finished, course },
  }

  start
}

// Breaks a feeder's yarn once it has made that many more loops, or at once if that's 0.
pub fn Job.break_yarn(edit self, feeder: FeederNumber, after_loops: Size) {
  claim identical(@when_mended(), (old self).when_mended()) and @steps == old @steps

  @check_running()
  if not @machine.feeders.has(feeder) { fail Refusal.unthreaded(feeder) }
  if after_loops == 0 {
    @loops_until_break.swap_remove(feeder)
    @stop = Stop { feeder }
  } else {
    @loops_until_break[feeder] = after_loops
  }
}

// Ties the yarn together again. If the break interrupted a pass, this finishes it and returns its
// whole course.
pub fn Job.mend(edit self) -> Course? {
  claim succeeds == (old @stop is not none)
  claim @stop is none
  claim identical(@machine, (old self).when_mended()) and @steps == old @steps

  stop = @stop.take() else fail Refusal.not_stopped
  pass = try stop.pass
  @machine = pass.finished
  pass.course
}
