// The rules that tie a machine to its saved courses and fingerprints. They guard every write.
part of state

table Rule     | text: Literal {
  new_jobs     | "a new machine has no courses or fingerprints"
  loops        | "a machine's loops change only as its latest course says"
  widths       | "a machine never gets narrower, or forgets its first width"
  courses      | "a course is saved with its step, and only a mend or a delete changes it"
  fingerprints | "a fingerprint is saved with its step, and only a delete changes it"
}

pub State is saved_state.Stored {
  fn rules(before: State, after: State, edit tx: saved_state.Tx) {
    // Checking a job copies it, which a DELETE may have no memory for. The rules about jobs say
    // nothing of one that's removed, and it's proved below that such a change writes no other.
    removes_job = after.jobs.size() < before.jobs.size()
    if not removes_job {
      enforce(edit tx, before, :new_jobs, new_jobs_are_bare(before, after))
      enforce(edit tx, before, :loops, jobs_are_on_record(before, after))
      enforce(edit tx, before, :widths, widths_are_kept(before, after))
    }

    enforce(edit tx, before, :courses, courses_are_in_step(before, after))
    enforce(edit tx, before, :fingerprints, fingerprints_are_in_step(before, after))

    if not tx.skips_proof {
      proved require if before.is_valid() { after.is_valid() }
      proved require if before.is_valid() and before.adds_up() { after.adds_up() }
      proved require if removes_job { writes_no_job(before, after) }
    }
  }
}

// The rule is checked on each write, and it's also proved that no command breaks it. This is inline
// so that the proof is about the changes that are really made, and not about any two states.
inline fn enforce(edit tx: saved_state.Tx, before: State, rule: Rule, holds: Bool) {
  tx.guard_rule(rule.text, holds)
  if not tx.skips_proof {
    proved require if before.is_valid() { holds }
  }
}

fn new_jobs_are_bare(before: State, after: State) -> Bool {
  after.jobs.all_changes(before.jobs, (name, was, _) => {
    was is not none
      or (after.courses.count_under(name) == 0 and after.fingerprints.count_under(name) == 0)
  })
}

fn jobs_are_on_record(before: State, after: State) -> Bool {
  after.jobs.all_changes(before.jobs, (name, was, now) => {
    job = now else return true
    key = (name, job.steps)
    is_on_record(was, job, before.courses.get(key), after.courses.get(key))
  })
}

fn widths_are_kept(before: State, after: State) -> Bool {
  after.jobs.all_changes(before.jobs, (_, was, now) => {
    old_job = was else return true
    job = now else return true
    job.machine.beds.width >= old_job.machine.beds.width
      and job.first_width() == old_job.first_width()
  })
}

fn courses_are_in_step(before: State, after: State) -> Bool {
  after.courses.all_changes(before.courses, (key, was, now) => {
    may_change_course(before, after, key.0, key.1, was, now)
  })
}

fn fingerprints_are_in_step(before: State, after: State) -> Bool {
  after.fingerprints.all_changes(before.fingerprints, (key, was, now) => {
    if now is none { return not after.jobs.has(key.0) }
    was is none
      and before.jobs.get(key.0)?.steps == key.1 - 1
      and after.jobs.get(key.0)?.steps == key.1
  })
}

fn may_change_course(
  before: State,
  after: State,
  name: Name,
  step: Int,
  was: Course?,
  now: Course?,
) -> Bool {
  if now is none { return not after.jobs.has(name) }
  old_job = before.jobs.get(name) else return false
  job = after.jobs.get(name) else return false
  step == job.steps
    and if was is none {
      step > old_job.steps
    } else {
      old_job.stop?.pass is not none and job.stop is none
    }
}

// The courses are those of the job's latest step, before the change and after it.
fn is_on_record(was: Job?, job: Job, old_course: Course?, course: Course?) -> Bool {
  beds = job.machine.beds
  old_job = was else return job.steps == 0 and beds.made == 0
  old_beds = old_job.machine.beds
  if not (0 <= job.steps - old_job.steps <= 1) { return false }

  // A stopped pass has the start of its course saved, and all of it once it's mended.
  if job.stop?.pass is some(pass)
      and not (course is some(start) and start.is_start_of(pass.course)) {
    return false
  }

  if old_job.stop?.pass is some(pass) and (job.steps != old_job.steps or course != pass.course) {
    return false
  }

  has_moved = beds.loops != old_beds.loops or job.machine.carriage != old_job.machine.carriage
  if has_moved and course == old_course { return false }

  Tally.all.all(kind => {
    beds.tally(kind) - old_beds.tally(kind) == total(course, kind) - total(old_course, kind)
  })
}

fn total(course: Course?, kind: Tally) -> Int {
  claim result == tally_of(course, kind)

  if course is some(it) { it.marks.sum(mark => mark.tally(kind)) } else { 0 }
}

// ## For claims

// What the rules' proofs rely on. Every change keeps it true, but nothing tests it at run time.
pub spec fn State.is_valid(self) -> Bool {
  (every name: Name, step: Int {
    if @courses.row((name, step)) is not none or @fingerprints.row((name, step)) is not none {
      if @jobs.row(name) is some(job) { 1 <= step <= job.steps }
    }
  })
    and every name: Name {
      if @jobs.row(name) is some(job) { can_be_mended(job, @courses.row((name, job.steps))) }
    }
}

spec fn writes_no_job(before: State, after: State) -> Bool {
  every name: Name {
    after.jobs.row(name) is none or identical(after.jobs.row(name), before.jobs.row(name))
  }
}

spec fn can_be_mended(job: Job, saved: Course?) -> Bool {
  pass = job.stop?.pass else return true
  if pass.finished.beds.width != job.machine.beds.width { return false }
  saved is some(start) and start.is_start_of(pass.course) and every kind: Tally {
    pass.finished.beds.tally(kind) - job.machine.beds.tally(kind)
      == tally_of(pass.course, kind) - tally_of(start, kind)
  }
}

// A machine's counts of loops are the sums of those in all of its saved courses.
pub spec fn State.adds_up(self) -> Bool {
  every name: Name { @job_adds_up(name) }
}

spec fn State.job_adds_up(self, name: Name) -> Bool {
  job = @jobs.row(name) else return true
  every kind: Tally {
    job.machine.beds.tally(kind) == @tally_through(name, job.steps, kind)
  }
}

spec fn State.tally_through(self, name: Name, last_step: Size, kind: Tally) -> Int {
  if last_step == 0 { return 0 }
  @tally_through(name, last_step - 1, kind) + tally_of(@courses.row((name, last_step)), kind)
}

// Nothing has changed but this machine, its courses and its fingerprints.
pub spec fn only_touches(name: Name, before: State, after: State) -> Bool {
  (every other: Name {
    other == name or identical(after.jobs.row(other), before.jobs.row(other))
  })
    and every other: Name, step: Int {
      other == name
        or (identical(after.courses.row((other, step)), before.courses.row((other, step)))
          and after.fingerprints.row((other, step)) == before.fingerprints.row((other, step)))
    }
}

// What every command has to do, given the name of its machine.
pub spec fn keeps_to(name: Name, before: State, after: State) -> Bool {
  only_touches(name, before, after)
    and if before.is_valid() and before.adds_up() { after.adds_up() } else { true }
}

pub proof fn new_state_is_valid() { claim State.new().is_valid() and State.new().adds_up() }
