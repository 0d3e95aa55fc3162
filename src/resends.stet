// Keeps a pattern whose NEW was refused off fabric that isn't its own.
import ./commands
import ./fingerprints { Fingerprint }
import ./names { Name }
import ./needles { Number }
import ./protocol { Command }
import ./refusal { Mismatch, Refusal }
import ./state { Outline, State }

// The machine that a connection's lines would have made, starting from a NEW that was refused.
// Other callers may add steps to the real one, or replace it, so they're compared at each command.
pub type Resend {
  width: Number?,  // It's none after a DELETE.
  steps: Size = 0,
  fingerprint: Fingerprint = fingerprints.of_no_steps,
  shut_out: Mismatch? = none,
}

// Runs a command for a connection, and returns the reply. `resend` is what that connection keeps
// for this machine's name, and it may change even if the command is refused.
pub fn run(edit state: State, edit resend: Resend?, name: Name, command: Command) -> Text {
  spec is_new = command is :create(_)

  // **Only its own fabric.** Nothing is run unless the machine is just what the pattern has sent.
  claim if succeeds and not is_new and old resend is some(was) { was.is_caught_up(old state, name) }
  claim if fails { identical(state, old state) }

  // What it's compared by starts at a refused NEW, and then has just the steps that it sends.
  claim (resend is none) == if is_new { succeeds } else { old resend is none }
  claim if command is :create(width) and resend is some(now) {
    now.steps == 0 and now.fingerprint == fingerprints.of_no_steps and now.width == width
  }

  claim if not is_new and old resend is some(was) and resend is some(now) {
    spec counts = succeeds or was.is_repeated_by(old state, name, command)
    now.width == (if succeeds and command is :delete { none } else { was.width })
      and if counts and command is :step(_, _, wording) {
        now.steps == was.steps + 1 and now.fingerprint == was.fingerprint.then(wording)
      } else {
        now.steps == was.steps and now.fingerprint == was.fingerprint
      }
  }

  // **It can carry on.** The right width and the machine's own steps never shut it out.
  claim if command is :create(width) and (old state).saved_job(name) is some(job) {
    resend is some(now) and (now.shut_out is none) == (width == job.first_width())
  }

  claim if not is_new and old resend is some(was) and was.began(old state, name) {
    spec may_go_on = was.is_caught_up(old state, name)
      or was.is_repeated_by(old state, name, command)
      or command is :break_yarn(_, _) | :mend
    resend is some(now) and (now.shut_out is none) == may_go_on
  }

  claim if not is_new and old resend is some(was) and was.shut_out is not none { resend == was }

  // Once it has caught up, it's like any other connection, and its own steps keep it caught up.
  claim if command is :step(step, number, _) and (old state).saved_job(name) is some(job) {
    spec may_run = if old resend is some(was) { was.is_caught_up(old state, name) } else { true }
    succeeds == (may_run and job.can_take(step) and (number is none or number == job.steps + 1))
  }

  claim if succeeds and command is :step(_, _, _) and resend is some(now) {
    now.is_caught_up(state, name)
  }

  if command is :create(width) {
    resend = Resend(state, name, width)
    reply = commands.run(edit state, name, command)
    resend = none
    return reply
  }

  edit sent = resend else return commands.run(edit state, name, command)
  sent.check(state, name, command)
  reply = commands.run(edit state, name, command)
  if command is :step(_, _, wording) { sent.add_step(wording) }
  if command is :delete { sent.width = none }
  reply
}

fn Resend.new(state: State, name: Name, width: Number) -> Resend {
  var resend = Resend { width }
  if state.outline(name) is some(job) { resend.shut_out = resend.mismatch(state, name, job) }
  resend
}

// Fails unless the command is to be run as usual.
fn Resend.check(edit self, state: State, name: Name, command: Command) {
  if @shut_out is some(mismatch) { fail Refusal.shut_out(mismatch) }
  job = state.outline(name) else fail Refusal.no_machine
  if @mismatch(state, name, job) is some(mismatch) { fail @shut(mismatch) }
  if @steps == job.steps { return }

  next = @steps + 1
  match command {
    :step(_, number, wording)
        if number == next and state.fingerprint(name, next) == @fingerprint.then(wording) => {
      @add_step(wording)
      fail Refusal.repeated(job.steps + 1)
    }

    // The machine is past this point in the pattern.
    :break_yarn(_, _) | :mend => fail Refusal.wrong_place(job.steps + 1)
    else => fail @shut(:step(next))
  }
}

// Returns none if the machine began just as this pattern has so far.
fn Resend.mismatch(self, state: State, name: Name, job: Outline) -> Mismatch? {
  if @width != job.first_width { return :width(job.first_width) }
  if state.fingerprint(name, @steps) != @fingerprint { :replaced } else { none }
}

fn Resend.add_step(edit self, wording: Str) {
  @steps += 1
  @fingerprint = @fingerprint.then(wording)
}

fn Resend.shut(edit self, mismatch: Mismatch) -> Refusal {
  @shut_out = mismatch
  :shut_out(mismatch)
}

// ## For claims

// The machine began as this pattern did, though it may have gone further.
spec fn Resend.began(self, state: State, name: Name) -> Bool {
  @shut_out is none
    and state.saved_job(name) is some(job)
    and @width == job.first_width()
    and state.fingerprint(name, @steps) == @fingerprint
}

pub spec fn Resend.is_caught_up(self, state: State, name: Name) -> Bool {
  @began(state, name) and state.saved_job(name)?.steps == @steps
}

spec fn Resend.is_repeated_by(self, state: State, name: Name, command: Command) -> Bool {
  @began(state, name)
    and not @is_caught_up(state, name)
    and command is :step(_, number, wording)
    and number == @steps + 1
    and state.fingerprint(name, @steps + 1) == @fingerprint.then(wording)
}
