// A machine, and its place in the pattern that it's knitting, which it keeps through a yarn break.
import server/store
import ./beds { Tally }
import ./courses { Course, tally_of }
import ./feeders { FeederNumber }
import ./hazards
import ./machine { Machine }
import ./needles { Needle, Number, Rack }
import ./outcomes
import ./plans { loops_in, plan_for, rack_for }
import ./refusal { Refusal }
import ./steps { Step, YarnPass }

// These quotas bound the memory that one machine's courses take.
const max_steps = 20_000
pub const max_marks = 1_000_000

// The feeder's yarn has broken, and nothing moves until it's mended.
pub data Stop { feeder: FeederNumber, pass: InterruptedPass? = none }

// The whole pass was worked out when it was accepted, so finishing it can't be refused.
pub data InterruptedPass { next_needle: Needle, finished: Machine, course: Course }

pub type Job {
  pub readonly machine: Machine,
  pub readonly steps: Size = 0,  // How many steps were accepted, which is the latest one's number.
  pub readonly stop: Stop? = none,
  pub readonly loops_until_break: Map<FeederNumber, Size> = Map(),
  marks: Size = 0,
  widened_from: Number? = none,  // The width that it had before its first widening.
}
  claim every _, loops in @loops_until_break { loops > 0 }

pub Job is store.Row

pub fn Job.new(width: Number) -> Job { Job { machine: Machine(width) } }

// The width that the machine was made with.
pub fn Job.first_width(self) -> Number { @widened_from else @machine.beds.width }

// The machine as it will be once any broken yarn is mended.
pub spec fn Job.when_mended(self) -> Machine {
  if @stop is some(stop) and stop.pass is some(pass) { pass.finished } else { @machine }
}

// How many more loops the feeder will make, or 0 if no break is planned.
spec fn Job.planned_for(self, feeder: FeederNumber) -> Int { @loops_until_break.get(feeder) else 0 }

pub spec fn Job.can_take(self, step: Step) -> Bool {
  @stop is none
    and hazards.is_safe(@machine, step)
    and @steps < 20_000
    and @marks + plans.needles_named(step) <= 1_000_000
}

fn Job.check_running(self) {
  if @stop is some(stop) { fail Refusal.stopped(stop.feeder) }
}

// This keeps a pattern from running on past a refusal, and a step that's sent again from repeating.
pub fn Job.check_next_step(self, number: Int) {
  if number != @steps + 1 { fail Refusal.wrong_place(@steps + 1) }
}

// Returns the course of a pass or a fastening, or as much of it as was done before the yarn broke.
pub fn Job.take_step(edit self, step: Step) -> Course? {
  // **All or nothing.** A refused step changes nothing.
  claim if fails { identical(self, old self) }

  // An accepted one is done in full, whether or not the yarn breaks on the way.
  claim if succeeds { identical(@when_mended(), (old @machine).after(step).0) }
  claim if succeeds { @steps == old @steps + 1 }

  // It never gets narrower, even if it stops partway, and it remembers how wide it began.
  claim if succeeds {
    @machine.beds.width >= old @machine.beds.width
      and @machine.beds.width == @when_mended().beds.width
      and @first_width() == (old self).first_width()
  }

  // A broken yarn can't be knitted past. Otherwise any safe step is accepted, until it's full.
  claim succeeds == (old self).can_take(step)
  claim if succeeds { @marks == old @marks + plans.needles_named(step) }

  // **It keeps its place.** A yarn breaks after just as many loops as were planned, and the machine
  // has then worked the needles up to that one, and no others.
  claim if succeeds { counts_down(old self, step, self) }
  claim if succeeds { keeps_place(old self, step, self, result) }
  claim if succeeds and step is :pass(_, work) {
    result is some(course)
      and outcomes.needs_empty_passes(
        old @machine,
        work,
        rack_for(old @machine, step),
        course.empty_passes,
      )
  }

  claim if succeeds {
    (result is not none) == (step is :pass(_, _) | :fasten(_, _))
  }

  claim if succeeds {
    is_whole_or_start_of(result, (old @machine).after(step).1, self)
  }

  // The course accounts for all that changes, both now and at the mend.
  claim if succeeds {
    every kind: Tally {
      spec before = (old @machine).beds.tally(kind)
      @machine.beds.tally(kind) == before + tally_of(result, kind)
        and if @stop?.pass is some(pass) {
          pass.finished.beds.tally(kind) == before + tally_of(pass.course, kind)
        } else {
          true
        }
    }
  }

  claim if succeeds and result is none {
    @machine.beds.loops == old @machine.beds.loops and @machine.carriage == old @machine.carriage
  }

  @check_running()
  (finished, course) = @machine.after(step)
  marks = @marks + (course?.marks.size else 0)
  if @steps >= max_steps or marks > max_marks { fail Refusal.pattern_too_long }

  // A break is counted in the course's marks, and they have the same loops as the plan.
  prove if step is :pass(_, :yarn(pass)) and course is some(whole) {
    spec plan = plan_for(pass, rack_for(@machine, step))
    every done in 0..=plan.size {
      whole.marks[..done].sum(mark => mark.tally(:made)) == loops_in(plan[..done])
    }
  }

  @steps += 1
  @marks = marks
  if step is :widen(_) { @widened_from = @first_width() }
  if step is :cut(feeder) | :fasten(feeder, _) { @loops_until_break.swap_remove(feeder) }
  if step is :pass(rack, :yarn(pass))
      and course is some(whole)
      and @use_yarn(pass.feeder, whole) is some(done) {
    if done < whole.marks.size { return @interrupt(rack, pass, done, finished, whole) }

    @stop = Stop { feeder: pass.feeder }
  }

  @machine = finished
  course
}

// Only the loops that a feeder makes bring its break nearer, and a CUT or FASTEN cancels it.
pub spec fn counts_down(before: Job, step: Step, after: Job) -> Bool {
  every feeder: FeederNumber {
    spec planned = before.planned_for(feeder)
    after.planned_for(feeder) == match step {
      :cut(number) | :fasten(number, _) if number == feeder => 0
      :pass(_, :yarn(pass)) if pass.feeder == feeder =>
        max(planned - loops_in(plan_for(pass, rack_for(before.machine, step))), 0)
      else => planned
    }
  }
}

pub spec fn keeps_place(before: Job, step: Step, after: Job, result: Course?) -> Bool {
  :pass(_, :yarn(pass)) = step else return after.stop is none
  plan = plan_for(pass, rack_for(before.machine, step))
  planned = before.loops_until_break.get(pass.feeder) else return after.stop is none
  if planned > loops_in(plan) { return after.stop is none }

  course = result else return false
  marks = course.marks
  done = marks.size
  after.stop is some(stop)
    and stop.feeder == pass.feeder
    and 0 < done <= plan.size
    and loops_in(plan[..done]) == planned
    and plan[done - 1].action is not :skip
    and stop.pass?.next_needle == plan.get(done)?.needle
    and after.machine.beds.rack == rack_for(before.machine, step)
    and after.machine.carriage == pass.toward
    and outcomes.has_worked(before.machine, after.machine, pass, plan[..done], marks)
}

// The caller gets the whole course, unless the job keeps that for the mend and gives its start.
pub spec fn is_whole_or_start_of(given: Course?, whole: Course?, job: Job) -> Bool {
  pass = job.stop?.pass else return given == whole
  whole == pass.course and given is some(start) and start.is_start_of(pass.course)
}

// Counts the course's loops toward a planned break. If the yarn breaks, this returns how many of
// the course's marks are made by then.
fn Job.use_yarn(edit self, feeder: FeederNumber, course: Course) -> Size? {
  proved require every mark in course.marks { mark.effect is :knit(_, _) | :tuck(_, _) | :skip }
  spec planned = (old self).planned_for(feeder)
  claim (result is not none) == (0 < planned <= course.marks.sum(mark => mark.tally(:made)))
  claim @planned_for(feeder) == max(planned - course.marks.sum(mark => mark.tally(:made)), 0)
  claim every other: FeederNumber {
    other == feeder or @loops_until_break.get(other) == (old @loops_until_break).get(other)
  }

  claim if result is some(done) {
    0 < done <= course.marks.size
      and course.marks[..done].sum(mark => mark.tally(:made)) == planned
      and course.marks[done - 1].effect is not :skip
  }

  var left = try @loops_until_break.get(feeder)
  for at, mark in course.marks {
    invariant left > 0 and left == planned - course.marks[..at].sum(it => it.tally(:made))

    if mark.effect is :skip { continue }
    if left == 1 {
      @loops_until_break.swap_remove(feeder)
      return at + 1
    }

    left -= 1
  }

  @loops_until_break[feeder] = left
  none
}

// Works just the first `done` needles of an accepted pass, and keeps its outcome for the mend.
fn Job.interrupt(
  edit self,
  rack: Rack?,
  pass: YarnPass,
  done: Size,
  take finished: Machine,
  course: Course,
) -> Course {
  spec step = Step.pass(rack, :yarn(pass))
  spec plan = plan_for(pass, rack_for(old @machine, step))
  proved require hazards.is_safe(@machine, step) and done < plan.size
  proved require outcomes.is_outcome(@machine, step, finished, course)

  // So the panic below can't be reached.
  claim Machine.after never failed

  claim outcomes.has_worked(old @machine, @machine, pass, plan[..done], result.marks)
  claim @machine.beds.rack == rack_for(old @machine, step) and @machine.carriage == pass.toward
  claim @machine.beds.width == old @machine.beds.width

  start = Course { ..course, marks: copy course.marks[..done] }
  actions = Map.of(start.marks, mark => (mark.needle, pass.actions[mark.needle]))
  proof plans.start_of_plan(pass, YarnPass { ..pass, actions }, rack_for(@machine, step), done)
  (stopped, redone) = @machine.after(:pass(rack, :yarn(YarnPass { ..pass, actions }))) catch _ {
    panic("the start of an accepted pass was refused")
  }

  prove redone?.marks == start.marks
  @machine = stopped
  @stop = Stop {
    feeder: pass.feeder,
    pass: InterruptedPass { next_needle: course.marks[done].needle, finished, course },
  }

  start
}

pub fn Job.check_can_break(self, feeder: FeederNumber) {
  @check_running()
  if not @machine.feeders.has(feeder) { fail Refusal.unthreaded(feeder) }
}

// Breaks a feeder's yarn once it has made that many more loops, or at once if that's 0.
pub fn Job.break_yarn(edit self, feeder: FeederNumber, after_loops: Size) {
  claim identical(@when_mended(), (old self).when_mended()) and @steps == old @steps
  claim succeeds == (old @stop is none and @machine.feeders.has(feeder))
  claim identical(@machine, old @machine)
  claim if fails { identical(self, old self) }
  claim if succeeds { plans_break(old self, feeder, after_loops, self) }

  @check_can_break(feeder)
  if after_loops == 0 {
    @loops_until_break.swap_remove(feeder)
    @stop = Stop { feeder }
  } else {
    @loops_until_break[feeder] = after_loops
  }
}

pub spec fn plans_break(before: Job, feeder: FeederNumber, after_loops: Size, after: Job) -> Bool {
  after.stop == (if after_loops == 0 { Stop { feeder } } else { none })
    and every other: FeederNumber {
      after.planned_for(other)
        == if other == feeder { after_loops } else { before.planned_for(other) }
    }
}

// Ties the yarn together again. If the break interrupted a pass, this finishes it and returns its
// whole course.
pub fn Job.mend(edit self) -> Course? {
  claim succeeds == (old @stop is not none)
  claim @stop is none
  claim identical(@machine, (old self).when_mended()) and @steps == old @steps
  claim identical(@loops_until_break, old @loops_until_break)
  claim if succeeds { result == (old @stop)?.pass?.course }

  stop = @stop.take() else fail Refusal.not_stopped
  pass = try stop.pass
  @machine = pass.finished
  pass.course
}
