// Compares a pattern whose NEW was refused with the machine of that name. sessions.stet decides
// what its connection may then do.
import ./fingerprints { Fingerprint }
import ./names { Name }
import ./needles { Number }
import ./protocol { Command }
import ./refusal { Mismatch, Refusal }
import ./state { Outline, State }

// The machine that a connection's lines would have made, starting from a NEW that was refused.
// Other callers may add steps to the real one, or replace it, so they're compared at each command.
pub type Resend {
  width: Number?,  // It's none after a DELETE.
  steps: Size = 0,
  fingerprint: Fingerprint = fingerprints.of_no_steps,
  shut_out: Mismatch? = none,
}

// A pattern that's behind has to repeat the step that's due. `next_step` is the machine's.
pub type Standing = caught_up | behind(due_step: Int, next_step: Int) | shut_out(Mismatch)

pub fn Resend.new(state: State, name: Name, width: Number) -> Resend {
  var resend = Resend { width }
  if state.outline(name) is some(job) { resend.shut_out = resend.mismatch(state, name, job) }
  resend
}

// Fails if there's no machine to compare it with, unless it's shut out already.
pub fn Resend.standing(self, state: State, name: Name) -> Standing {
  if @shut_out is some(mismatch) { return :shut_out(mismatch) }
  job = state.outline(name) else fail Refusal.no_machine
  if @mismatch(state, name, job) is some(mismatch) { return :shut_out(mismatch) }
  if @steps == job.steps { :caught_up } else { :behind(@steps + 1, job.steps + 1) }
}

// Returns none if the machine began just as this pattern has so far.
fn Resend.mismatch(self, state: State, name: Name, job: Outline) -> Mismatch? {
  if @width != job.first_width { return :width(job.first_width) }
  if state.fingerprint(name, @steps) != @fingerprint { :replaced } else { none }
}

// Whether the command has the number and the words of the step that's due.
pub fn Resend.is_due(self, state: State, name: Name, command: Command) -> Bool {
  :step(_, number, wording) = command else return false
  number == @steps + 1 and state.fingerprint(name, @steps + 1) == @fingerprint.then(wording)
}

pub fn Resend.add_step(edit self, wording: Str) {
  @steps += 1
  @fingerprint = @fingerprint.then(wording)
}

pub fn Resend.delete(edit self) { @width = none }

// This lasts even if the machine is later replaced by one that the pattern would have made.
pub fn Resend.keep_out(edit self, mismatch: Mismatch) { @shut_out = mismatch }

// ## For claims

// The machine began as this pattern did, though it may have gone further.
spec fn Resend.began(self, state: State, name: Name) -> Bool {
  @shut_out is none
    and state.saved_job(name) is some(job)
    and @width == job.first_width()
    and state.fingerprint(name, @steps) == @fingerprint
}

pub spec fn Resend.is_caught_up(self, state: State, name: Name) -> Bool {
  @began(state, name) and state.saved_job(name)?.steps == @steps
}

spec fn Resend.is_repeated_by(self, state: State, name: Name, command: Command) -> Bool {
  @began(state, name)
    and not @is_caught_up(state, name)
    and command is :step(_, number, wording)
    and number == @steps + 1
    and state.fingerprint(name, @steps + 1) == @fingerprint.then(wording)
}

// A NEW starts it with no steps, and the right width doesn't shut it out.
pub spec fn Resend.starts_at(self, state: State, name: Name, width: Number) -> Bool {
  @steps == 0
    and @fingerprint == fingerprints.of_no_steps
    and @width == width
    and (state.saved_job(name) is not some(job)
      or (@shut_out is none) == (width == job.first_width()))
}

// It gains just the steps that are accepted or repeated. `state` is the one before the command.
pub spec fn keeps_count(
  was: Resend,
  state: State,
  name: Name,
  command: Command,
  is_accepted: Bool,
  now: Resend,
) -> Bool {
  counts = is_accepted or was.is_repeated_by(state, name, command)
  now.width == (if is_accepted and command is :delete { none } else { was.width })
    and if counts and command is :step(_, _, wording) {
      now.steps == was.steps + 1 and now.fingerprint == was.fingerprint.then(wording)
    } else {
      now.steps == was.steps and now.fingerprint == was.fingerprint
    }
}

// The machine's own steps never shut it out, but any other does while it's behind, and for good.
pub spec fn is_shut_out_fairly(
  was: Resend,
  state: State,
  name: Name,
  command: Command,
  now: Resend,
) -> Bool {
  if was.shut_out is not none { return now == was }
  may_go_on = was.is_caught_up(state, name)
    or was.is_repeated_by(state, name, command)
    or command is :break_yarn(_, _) | :mend
  not was.began(state, name) or (now.shut_out is none) == may_go_on
}
