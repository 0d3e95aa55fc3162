// The stored data.
import server/saved_state
import server/store
import ./beds { Tally }
import ./courses { Course, tally_of }
import ./feeders { FeederNumber }
import ./jobs { Job }
import ./names { Name }
import ./needles { Number }
import ./refusal { Refusal }
import ./steps { Step }

const max_machines = 1_000

// A course's key has the number of its step. Courses are apart from their job so that a pass
// doesn't have to save the whole fabric again.
pub type State {
  jobs: store.Table<Name, Job> = store.Table(max_rows: max_machines),
  courses: store.Table<(Name, Int), Course> = store.Table(),
}

pub State is store.Tables

pub const database = saved_state.Database<State>.new()

pub fn State.new() -> State { State {} }

pub State is saved_state.Stored {
  fn rules(before: State, after: State, edit tx: saved_state.Tx) {
    courses_are_in_step = after.courses.all_changes(before.courses, (key, was, now) => {
      may_change_course(before, after, key.0, key.1, was, now)
    })

    tx.guard_rule(
      "a course is saved with its step, and only a mend or a delete changes it",
      courses_are_in_step,
    )

    leaves_no_fabric = after.jobs.all_changes(before.jobs, (name, was, now) => {
      (was is not none and now is not none) or after.courses.count_under(name) == 0
    })

    tx.guard_rule("a new or deleted machine has no courses", leaves_no_fabric)

    jobs_are_on_record = after.jobs.all_changes(before.jobs, (name, was, now) => {
      job = now else return true
      key = (name, job.steps)
      is_on_record(was, job, before.courses.get(key), after.courses.get(key))
    })

    tx.guard_rule("a machine's loops change only as its latest course says", jobs_are_on_record)

    if not tx.skips_proof {
      proved require if before.is_valid() { after.is_valid() }
      proved require if before.is_valid() { courses_are_in_step }
      proved require if before.is_valid() { leaves_no_fabric }
      proved require if before.is_valid() { jobs_are_on_record }
    }
  }
}

fn may_change_course(
  before: State,
  after: State,
  name: Name,
  step: Int,
  was: Course?,
  now: Course?,
) -> Bool {
  if now is none { return not after.jobs.has(name) }
  old_job = before.jobs.get(name) else return false
  job = after.jobs.get(name) else return false
  step == job.steps
    and if was is none {
      step > old_job.steps
    } else {
      old_job.stop?.pass is not none and job.stop is none
    }
}

// The courses are those of the job's latest step, before the change and after it.
fn is_on_record(was: Job?, job: Job, old_course: Course?, course: Course?) -> Bool {
  beds = job.machine.beds
  old_job = was else return job.steps == 0 and beds.made == 0
  old_beds = old_job.machine.beds
  if not (0 <= job.steps - old_job.steps <= 1) { return false }
  if old_job.stop?.pass is some(pass) and (job.steps != old_job.steps or course != pass.course) {
    return false
  }

  if job.stop?.pass is some(pass)
      and not (course is some(start) and start.is_start_of(pass.course)) {
    return false
  }

  if course == old_course
      and (beds.loops != old_beds.loops or job.machine.carriage != old_job.machine.carriage) {
    return false
  }

  Tally.all.all(kind => {
    beds.tally(kind) - old_beds.tally(kind) == total(course, kind) - total(old_course, kind)
  })
}

fn total(course: Course?, kind: Tally) -> Int {
  claim result == tally_of(course, kind)

  if course is some(it) { it.marks.sum(mark => mark.tally(kind)) } else { 0 }
}

// What the rules' proofs rely on. Every change keeps it true, but nothing tests it at run time.
pub spec fn State.is_valid(self) -> Bool {
  (every name: Name, step: Int {
    if @courses.row((name, step)) is not none {
      @jobs.row(name) is some(job) and 1 <= step <= job.steps
    }
  })
    and every name: Name {
      if @jobs.row(name) is some(job) { can_be_mended(job, @courses.row((name, job.steps))) }
    }
}

spec fn can_be_mended(job: Job, saved: Course?) -> Bool {
  pass = job.stop?.pass else return true
  saved is some(start) and start.is_start_of(pass.course) and every kind: Tally {
    pass.finished.beds.tally(kind) - job.machine.beds.tally(kind)
      == tally_of(pass.course, kind) - tally_of(start, kind)
  }
}

pub proof fn new_state_is_valid() { claim State.new().is_valid() }

pub fn State.job(self, name: Name) -> Job { @jobs.get(name) else fail Refusal.no_machine }

pub fn State.machine_names(self) -> List<Name> { @jobs.all().keys() }

pub fn State.course(self, name: Name, step: Int) -> Course {
  if not @jobs.has(name) { fail Refusal.no_machine }
  @courses.get((name, step)) else fail Refusal.no_course
}

// Both steps are included.
pub fn State.courses_between(
  self,
  name: Name,
  first: Int,
  last: Int,
) -> store.Iter<(Name, Int), Course> {
  if not @jobs.has(name) { fail Refusal.no_machine }
  @courses.all().from((name, first)).through((name, last))
}

pub fn State.create(edit self, name: Name, width: Number) {
  if @jobs.has(name) { fail Refusal.name_taken }
  if @jobs.size() >= max_machines { fail Refusal.too_many_machines }
  @jobs.insert(name, Job(width))
}

pub fn State.delete(edit self, name: Name) {
  if not @jobs.has(name) { fail Refusal.no_machine }
  @jobs.remove(name)
  _ = @courses.remove_range(:under(name))
}

// Returns the course if the step is a pass.
pub fn State.take_step(edit self, name: Name, step: Step) -> Course? {
  var job = @job(name)
  course = job.take_step(step)
  if course is some(done) { @courses.insert((name, job.steps), done) }
  @jobs.put(name, job)
  course
}

pub fn State.break_yarn(edit self, name: Name, feeder: FeederNumber, after_loops: Size) {
  var job = @job(name)
  job.break_yarn(feeder, after_loops)
  @jobs.put(name, job)
}

pub fn State.mend(edit self, name: Name) {
  var job = @job(name)
  if job.mend() is some(whole) { @courses.put((name, job.steps), whole) }
  @jobs.put(name, job)
}
