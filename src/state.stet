// The stored data.
part state_rules, proofs/state

import server/saved_state
import server/store
import ./beds { Tally }
import ./courses { Course, tally_of }
import ./feeders { FeederNumber }
import ./fingerprints { Fingerprint }
import ./jobs { Job }
import ./names { Name }
import ./needles { Number }
import ./outcomes
import ./plans
import ./refusal { Refusal }
import ./steps { Step }

const max_machines = 1_000

// A change may need memory for each row that it removes.
const steps_cleared_at_once = 100

// The key of a course or a fingerprint has the number of its step. They're apart from their job so
// that a step doesn't have to save the whole fabric again. Those whose job has been deleted are
// leftovers, which no command or query sees.
pub type State {
  jobs: store.Table<Name, Job> = store.Table(max_rows: max_machines),
  courses: store.Table<(Name, Int), Course> = store.Table(),
  fingerprints: store.Table<(Name, Int), Fingerprint> = store.Table(),
}

pub State is store.Tables

pub const database = saved_state.Database<State>.new()

pub fn State.new() -> State { State {} }

pub spec fn State.saved_job(self, name: Name) -> Job? { @jobs.row(name) }

pub spec fn State.saved_course(self, name: Name, step: Int) -> Course? {
  @courses.row((name, step))
}

pub data Outline { steps: Size, width: Number, first_width: Number }

// Unlike `job`, this doesn't copy the machine, whose strands may take megabytes.
pub fn State.outline(self, name: Name) -> Outline? {
  @jobs.read(name, job => Outline {
    steps: job.steps,
    width: job.machine.beds.width,
    first_width: job.first_width(),
  })
}

pub fn State.job(self, name: Name) -> Job { @jobs.get(name) else fail Refusal.no_machine }

pub fn State.machine_names(self) -> List<Name> { @jobs.all().keys() }

pub fn State.course(self, name: Name, step: Int) -> Course {
  if not @jobs.has(name) { fail Refusal.no_machine }
  @courses.get((name, step)) else fail Refusal.no_course
}

// Stands for the machine's steps from 1 through this one. It's none if the machine doesn't have
// that many, or if any of them was saved before fingerprints were.
pub fn State.fingerprint(self, name: Name, step: Int) -> Fingerprint? {
  if step == 0 { fingerprints.of_no_steps } else { @fingerprints.get((name, step)) }
}

// Both steps are included.
pub fn State.courses_between(
  self,
  name: Name,
  first: Int,
  last: Int,
) -> store.Iter<(Name, Int), Course> {
  if not @jobs.has(name) { fail Refusal.no_machine }
  @courses.all().from((name, first)).through((name, last))
}

pub fn State.create(edit self, name: Name, width: Number) {
  require not @has_leftovers(name)
  claim if succeeds {
    @saved_job(name) is some(job) and job.machine.beds.width == width and job.first_width() == width
  }

  claim if succeeds { keeps_to(name, old self, self) }

  if @jobs.has(name) { fail Refusal.name_taken }
  if @jobs.size() >= max_machines { fail Refusal.too_many_machines }
  @jobs.insert(name, Job(width))
  proof still_adds_up(name, old self, self)
}

pub fn State.delete(edit self, name: Name) {
  claim succeeds == ((old self).saved_job(name) is not none)
  claim @saved_job(name) is none
  claim if succeeds { keeps_to(name, old self, self) }

  if not @jobs.has(name) { fail Refusal.no_machine }
  @jobs.remove(name)
}

pub fn State.has_leftovers(self, name: Name) -> Bool {
  not @jobs.has(name) and (@courses.count_under(name) > 0 or @fingerprints.count_under(name) > 0)
}

// A name may be listed twice.
pub fn State.names_with_leftovers(self) -> List<Name> {
  (names_in(@courses) + names_in(@fingerprints)).filter(name => not @jobs.has(name))
}

fn names_in<V: Copy + Owned>(table: store.Table<(Name, Int), V>) -> List<Name> {
  var names = List<Name>(), keys = table.all().limit(1).keys()
  while keys is [(name, _)] {
    names.push(name)
    keys = table.all().after(name).limit(1).keys()
  }

  names
}

pub fn State.clear_some_leftovers(edit self, name: Name) {
  claim if (old self).saved_job(name) is not none { identical(self, old self) }
  claim keeps_to(name, old self, self)

  if @jobs.has(name) { return }
  _ = @courses.remove_range(:under(name), steps_cleared_at_once)
  _ = @fingerprints.remove_range(:under(name), steps_cleared_at_once)
  proof still_adds_up(name, old self, self)
}

// Returns the course if the step is a pass or a fastening.
pub fn State.take_step(edit self, name: Name, step: Step, wording: Str) -> Course? {
  claim succeeds == ((old self).saved_job(name) is some(job) and job.can_take(step))
  claim if succeeds {
    (old self).saved_job(name) is some(was)
      and @saved_job(name) is some(now)
      and now.steps == was.steps + 1
      and now.first_width() == was.first_width()
      and identical(now.when_mended(), was.machine.after(step).0)
      and jobs.counts_down(was, step, now)
      and jobs.keeps_place(was, step, now, result)
      and jobs.is_whole_or_start_of(result, was.machine.after(step).1, now)
      and match (step, result) {
        (:pass(_, work), some(course)) => @saved_course(name, now.steps) == course
          and outcomes.needs_empty_passes(
            was.machine,
            work,
            plans.rack_for(was.machine, step),
            course.empty_passes,
          )
        (:fasten(_, _), some(course)) => @saved_course(name, now.steps) == course
        (:pass(_, _) | :fasten(_, _), none) => false
        else => result is none
      }
  }

  claim if succeeds and (old self).saved_job(name) is some(was) {
    if (old self).fingerprint(name, was.steps) is some(earlier) {
      @fingerprint(name, was.steps + 1) == earlier.then(wording)
    }
  }

  claim if succeeds { keeps_to(name, old self, self) }

  var job = @job(name)
  course = job.take_step(step)
  if course is some(done) { @courses.insert((name, job.steps), done) }
  if @fingerprint(name, job.steps - 1) is some(earlier) {
    @fingerprints.insert((name, job.steps), earlier.then(wording))
  }

  @jobs.put(name, job)
  proof latest_adds_up(name, old self, self)
  course
}

pub fn State.break_yarn(edit self, name: Name, feeder: FeederNumber, after_loops: Size) {
  claim if succeeds and (old self).saved_job(name) is some(was) {
    @saved_job(name) is some(now)
      and identical(now.when_mended(), was.when_mended())
      and jobs.plans_break(was, feeder, after_loops, now)
  }

  claim if succeeds { keeps_to(name, old self, self) }

  var job = @job(name)
  job.break_yarn(feeder, after_loops)
  @jobs.put(name, job)
}

pub fn State.mend(edit self, name: Name) {
  spec saved = (old self).saved_job(name)
  claim succeeds == (saved?.stop is not none)
  claim if succeeds and saved is some(was) {
    @saved_job(name) is some(now) and now.stop is none and identical(now.machine, was.when_mended())
  }

  claim if succeeds { keeps_to(name, old self, self) }

  var job = @job(name)
  if job.mend() is some(whole) { @courses.put((name, job.steps), whole) }
  @jobs.put(name, job)
  proof latest_adds_up(name, old self, self)
}
