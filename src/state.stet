// The stored data.
import server/saved_state
import server/store
import ./beds { Tally }
import ./courses { Course, tally_of }
import ./feeders { FeederNumber }
import ./jobs { Job }
import ./names { Name }
import ./needles { Number }
import ./outcomes
import ./plans
import ./refusal { Refusal }
import ./steps { Step }

const max_machines = 1_000

// A course's key has the number of its step. Courses are apart from their job so that a pass
// doesn't have to save the whole fabric again.
pub type State {
  jobs: store.Table<Name, Job> = store.Table(max_rows: max_machines),
  courses: store.Table<(Name, Int), Course> = store.Table(),
}

pub State is store.Tables

pub const database = saved_state.Database<State>.new()

pub fn State.new() -> State { State {} }

pub State is saved_state.Stored {
  fn rules(before: State, after: State, edit tx: saved_state.Tx) {
    courses_are_in_step = after.courses.all_changes(before.courses, (key, was, now) => {
      may_change_course(before, after, key.0, key.1, was, now)
    })

    tx.guard_rule(
      "a course is saved with its step, and only a mend or a delete changes it",
      courses_are_in_step,
    )

    leaves_no_fabric = after.jobs.all_changes(before.jobs, (name, was, now) => {
      (was is not none and now is not none) or after.courses.count_under(name) == 0
    })

    tx.guard_rule("a new or deleted machine has no courses", leaves_no_fabric)

    jobs_are_on_record = after.jobs.all_changes(before.jobs, (name, was, now) => {
      job = now else return true
      key = (name, job.steps)
      is_on_record(was, job, before.courses.get(key), after.courses.get(key))
    })

    tx.guard_rule("a machine's loops change only as its latest course says", jobs_are_on_record)

    if not tx.skips_proof {
      proved require if before.is_valid() { after.is_valid() }
      proved require if before.is_valid() and before.adds_up() { after.adds_up() }
      proved require if before.is_valid() { courses_are_in_step }
      proved require if before.is_valid() { leaves_no_fabric }
      proved require if before.is_valid() { jobs_are_on_record }
    }
  }
}

fn may_change_course(
  before: State,
  after: State,
  name: Name,
  step: Int,
  was: Course?,
  now: Course?,
) -> Bool {
  if now is none { return not after.jobs.has(name) }
  old_job = before.jobs.get(name) else return false
  job = after.jobs.get(name) else return false
  step == job.steps
    and if was is none {
      step > old_job.steps
    } else {
      old_job.stop?.pass is not none and job.stop is none
    }
}

// The courses are those of the job's latest step, before the change and after it.
fn is_on_record(was: Job?, job: Job, old_course: Course?, course: Course?) -> Bool {
  beds = job.machine.beds
  old_job = was else return job.steps == 0 and beds.made == 0
  old_beds = old_job.machine.beds
  if not (0 <= job.steps - old_job.steps <= 1) { return false }
  if old_job.stop?.pass is some(pass) and (job.steps != old_job.steps or course != pass.course) {
    return false
  }

  if job.stop?.pass is some(pass)
      and not (course is some(start) and start.is_start_of(pass.course)) {
    return false
  }

  if course == old_course
      and (beds.loops != old_beds.loops or job.machine.carriage != old_job.machine.carriage) {
    return false
  }

  Tally.all.all(kind => {
    beds.tally(kind) - old_beds.tally(kind) == total(course, kind) - total(old_course, kind)
  })
}

fn total(course: Course?, kind: Tally) -> Int {
  claim result == tally_of(course, kind)

  if course is some(it) { it.marks.sum(mark => mark.tally(kind)) } else { 0 }
}

// What the rules' proofs rely on. Every change keeps it true, but nothing tests it at run time.
pub spec fn State.is_valid(self) -> Bool {
  (every name: Name, step: Int {
    if @courses.row((name, step)) is not none {
      @jobs.row(name) is some(job) and 1 <= step <= job.steps
    }
  })
    and every name: Name {
      if @jobs.row(name) is some(job) { can_be_mended(job, @courses.row((name, job.steps))) }
    }
}

spec fn can_be_mended(job: Job, saved: Course?) -> Bool {
  pass = job.stop?.pass else return true
  saved is some(start) and start.is_start_of(pass.course) and every kind: Tally {
    pass.finished.beds.tally(kind) - job.machine.beds.tally(kind)
      == tally_of(pass.course, kind) - tally_of(start, kind)
  }
}

// A machine's counts of loops are the sums of those in all of its saved courses.
pub spec fn State.adds_up(self) -> Bool {
  every name: Name { @job_adds_up(name) }
}

spec fn State.job_adds_up(self, name: Name) -> Bool {
  job = @jobs.row(name) else return true
  every kind: Tally {
    job.machine.beds.tally(kind) == @tally_through(name, job.steps, kind)
  }
}

spec fn State.tally_through(self, name: Name, last_step: Size, kind: Tally) -> Int {
  if last_step == 0 { return 0 }
  @tally_through(name, last_step - 1, kind) + tally_of(@courses.row((name, last_step)), kind)
}

proof fn same_courses_same_tally(
  before: State,
  after: State,
  name: Name,
  last_step: Size,
  kind: Tally,
) {
  claim if every step in 1..=last_step {
    identical(after.courses.row((name, step)), before.courses.row((name, step)))
  } {
    after.tally_through(name, last_step, kind) == before.tally_through(name, last_step, kind)
  }
}

// Nothing has changed but this machine and its courses.
pub spec fn only_touches(name: Name, before: State, after: State) -> Bool {
  (every other: Name {
    other == name or identical(after.jobs.row(other), before.jobs.row(other))
  })
    and every other: Name, step: Int {
      other == name
        or identical(after.courses.row((other, step)), before.courses.row((other, step)))
    }
}

pub spec fn keeps_to(name: Name, before: State, after: State) -> Bool {
  only_touches(name, before, after)
    and if before.is_valid() and before.adds_up() { after.adds_up() } else { true }
}

proof fn still_adds_up(name: Name, before: State, after: State) {
  require only_touches(name, before, after)
  claim if before.adds_up() and after.job_adds_up(name) { after.adds_up() }

  prove every other: Name, kind: Tally, last_step: Size {
    other == name
      or after.tally_through(other, last_step, kind) == before.tally_through(other, last_step, kind)
  } by {
    same_courses_same_tally(before, after, other, last_step, kind)
  }
}

// A change to a machine's latest course leaves the sum of its earlier ones as it was.
proof fn latest_adds_up(name: Name, before: State, after: State) {
  spec earlier = max((after.jobs.row(name)?.steps else 0) - 1, 0)

  require only_touches(name, before, after)
  require every step in 1..=earlier {
    identical(after.courses.row((name, step)), before.courses.row((name, step)))
  }

  claim every kind: Tally {
    after.tally_through(name, earlier, kind) == before.tally_through(name, earlier, kind)
  } by {
    same_courses_same_tally(before, after, name, earlier, kind)
  }

  claim if before.adds_up() and after.job_adds_up(name) { after.adds_up() } by {
    still_adds_up(name, before, after)
  }
}

pub proof fn new_state_is_valid() { claim State.new().is_valid() and State.new().adds_up() }

pub spec fn State.saved_job(self, name: Name) -> Job? { @jobs.row(name) }

pub spec fn State.saved_course(self, name: Name, step: Int) -> Course? {
  @courses.row((name, step))
}

pub fn State.job(self, name: Name) -> Job { @jobs.get(name) else fail Refusal.no_machine }

pub fn State.machine_names(self) -> List<Name> { @jobs.all().keys() }

pub fn State.course(self, name: Name, step: Int) -> Course {
  if not @jobs.has(name) { fail Refusal.no_machine }
  @courses.get((name, step)) else fail Refusal.no_course
}

// Both steps are included.
pub fn State.courses_between(
  self,
  name: Name,
  first: Int,
  last: Int,
) -> store.Iter<(Name, Int), Course> {
  if not @jobs.has(name) { fail Refusal.no_machine }
  @courses.all().from((name, first)).through((name, last))
}

pub fn State.create(edit self, name: Name, width: Number) {
  claim if succeeds { keeps_to(name, old self, self) }

  if @jobs.has(name) { fail Refusal.name_taken }
  if @jobs.size() >= max_machines { fail Refusal.too_many_machines }
  @jobs.insert(name, Job(width))
  proof still_adds_up(name, old self, self)
}

pub fn State.delete(edit self, name: Name) {
  claim if succeeds { keeps_to(name, old self, self) }

  if not @jobs.has(name) { fail Refusal.no_machine }
  @jobs.remove(name)
  _ = @courses.remove_range(:under(name))
  proof still_adds_up(name, old self, self)
}

// Returns the course if the step is a pass.
pub fn State.take_step(edit self, name: Name, step: Step) -> Course? {
  claim succeeds == ((old self).saved_job(name) is some(job) and job.can_take(step))
  claim if succeeds {
    (old self).saved_job(name) is some(was)
      and @saved_job(name) is some(now)
      and now.steps == was.steps + 1
      and identical(now.when_mended(), was.machine.after(step).0)
      and match (step, result) {
        (:pass(_, work), some(course)) => @saved_course(name, now.steps) == course
          and outcomes.needs_empty_passes(
            was.machine,
            work,
            plans.rack_for(was.machine, step),
            course.empty_passes,
          )
        (:pass(_, _), none) => false
        else => result is none
      }
  }

  claim if succeeds { keeps_to(name, old self, self) }

  var job = @job(name)
  course = job.take_step(step)
  if course is some(done) { @courses.insert((name, job.steps), done) }
  @jobs.put(name, job)
  proof latest_adds_up(name, old self, self)
  course
}

pub fn State.break_yarn(edit self, name: Name, feeder: FeederNumber, after_loops: Size) {
  claim if succeeds and (old self).saved_job(name) is some(was) {
    @saved_job(name) is some(now) and identical(now.when_mended(), was.when_mended())
  }

  claim if succeeds { keeps_to(name, old self, self) }

  var job = @job(name)
  job.break_yarn(feeder, after_loops)
  @jobs.put(name, job)
  proof latest_adds_up(name, old self, self)
}

pub fn State.mend(edit self, name: Name) {
  spec saved = (old self).saved_job(name)
  claim succeeds == (saved?.stop is not none)
  claim if succeeds and saved is some(was) {
    @saved_job(name) is some(now) and now.stop is none and identical(now.machine, was.when_mended())
  }

  claim if succeeds { keeps_to(name, old self, self) }

  var job = @job(name)
  if job.mend() is some(whole) { @courses.put((name, job.steps), whole) }
  @jobs.put(name, job)
  proof latest_adds_up(name, old self, self)
}
