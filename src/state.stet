// The stored data.
import server/saved_state
import server/store
import ./courses { Course }
import ./feeders { FeederNumber }
import ./jobs { Job }
import ./names { Name }
import ./needles { Number }
import ./refusal { Refusal }
import ./steps { Step }

const max_machines = 1_000

// A course's key has the number of its step. Courses are apart from their job so that a pass
// doesn't have to save the whole fabric again.
pub type State {
  jobs: store.Table<Name, Job> = store.Table(max_rows: max_machines),
  courses: store.Table<(Name, Int), Course> = store.Table(),
}

pub State is store.Tables

pub const database = saved_state.Database<State>.new()

pub fn State.new() -> State { State {} }

pub State is saved_state.Stored {
  fn rules(_before: State, _after: State, edit _tx: saved_state.Tx) {}
}

pub fn State.job(self, name: Name) -> Job { @jobs.get(name) else fail Refusal.no_machine }

pub fn State.machine_names(self) -> List<Name> { @jobs.all().keys() }

pub fn State.course(self, name: Name, step: Int) -> Course {
  if not @jobs.has(name) { fail Refusal.no_machine }
  @courses.get((name, step)) else fail Refusal.no_course
}

// Both steps are included.
pub fn State.courses_between(
  self,
  name: Name,
  first: Int,
  last: Int,
) -> store.Iter<(Name, Int), Course> {
  if not @jobs.has(name) { fail Refusal.no_machine }
  @courses.all().from((name, first)).through((name, last))
}

pub fn State.create(edit self, name: Name, width: Number) {
  if @jobs.has(name) { fail Refusal.name_taken }
  if @jobs.size() >= max_machines { fail Refusal.too_many_machines }
  @jobs.insert(name, Job(width))
}

pub fn State.delete(edit self, name: Name) {
  if not @jobs.has(name) { fail Refusal.no_machine }
  @jobs.remove(name)
  _ = @courses.remove_range(:under(name))
}

// Returns the course if the step is a pass.
pub fn State.take_step(edit self, name: Name, step: Step) -> Course? {
  edit job = @jobs.get_to_edit(name) else fail Refusal.no_machine
  course = try job.take_step(step)
  @courses.insert((name, job.steps), course)
  course
}

pub fn State.break_yarn(edit self, name: Name, feeder: FeederNumber, after_loops: Size) {
  edit job = @jobs.get_to_edit(name) else fail Refusal.no_machine
  job.break_yarn(feeder, after_loops)
}

pub fn State.mend(edit self, name: Name) {
  edit job = @jobs.get_to_edit(name) else fail Refusal.no_machine
  if job.mend() is some(whole) { @courses.put((name, job.steps), whole) }
}
