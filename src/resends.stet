// Keeps a pattern whose NEW was refused off fabric that isn't its own.
import ./commands
import ./fingerprints { Fingerprint }
import ./jobs { Job }
import ./names { Name }
import ./needles { Number }
import ./protocol { Command }
import ./refusal { Mismatch, Refusal }
import ./state { State }

// The machine that a connection's lines would have made, starting from a NEW that was refused.
// Other callers may add steps to the real one, or replace it, so they're compared at each command.
pub type Resend {
  width: Number?,  // It's none if the NEW was malformed, or after a DELETE.
  steps: Size = 0,
  fingerprint: Fingerprint = fingerprints.of_no_steps,
  shut_out: Mismatch? = none,
}

// Runs a command for a connection, and returns the reply. `resend` is what that connection keeps
// for this machine's name, and it may change even if the command is refused.
pub fn run(edit state: State, edit resend: Resend?, name: Name, command: Command) -> Text {
  spec is_new = command is :create(_) | :malformed_create(_)

  // **Only its own fabric.** Nothing is run unless the machine is just what the pattern has sent.
  claim if succeeds and not is_new and old resend is some(was) { was.is_caught_up(old state, name) }
  claim if fails { identical(state, old state) }

  if command is :create(_) | :malformed_create(_) {
    resend = Resend(state, name, command)
    reply = commands.run(edit state, name, command)
    resend = none
    return reply
  }

  edit sent = resend else return commands.run(edit state, name, command)
  sent.check(state, name, command)
  reply = commands.run(edit state, name, command)
  if command is :step(_, _, wording) { sent.add_step(wording) }
  if command is :delete { sent.width = none }
  reply
}

spec fn Resend.is_caught_up(self, state: State, name: Name) -> Bool {
  @shut_out is none
    and state.saved_job(name) is some(job)
    and @width == job.machine.beds.width
    and @steps == job.steps
    and state.fingerprint(name, job.steps) == @fingerprint
}

fn Resend.new(state: State, name: Name, command: Command) -> Resend {
  var resend = Resend { width: if command is :create(width) { width } else { none } }
  if state.find_job(name) is some(job) { resend.shut_out = resend.mismatch(state, name, job) }
  resend
}

// Fails unless the command is to be run as usual.
fn Resend.check(edit self, state: State, name: Name, command: Command) {
  if @shut_out is some(mismatch) { fail Refusal.shut_out(mismatch) }
  job = state.job(name)
  if @mismatch(state, name, job) is some(mismatch) { fail @shut(mismatch) }
  if @steps == job.steps { return }

  next = @steps + 1
  match command {
    :step(_, number, wording)
      if number == next and state.fingerprint(name, next) == @fingerprint.then(wording) =>
        @add_step(wording)
    :break_yarn(_, _) | :mend => {}  // The machine is past this point in the pattern.
    else => fail @shut(:step(next))
  }

  fail Refusal.wrong_place(job.steps + 1)
}

// Returns none if the machine began just as this pattern has so far.
fn Resend.mismatch(self, state: State, name: Name, job: Job) -> Mismatch? {
  width = job.machine.beds.width
  if @width != width { return :width(width) }
  if state.fingerprint(name, @steps) != @fingerprint { :replaced } else { none }
}

fn Resend.add_step(edit self, wording: Str) {
  @steps += 1
  @fingerprint = @fingerprint.then(wording)
}

fn Resend.shut(edit self, mismatch: Mismatch) -> Refusal {
  @shut_out = mismatch
  :shut_out(mismatch)
}
