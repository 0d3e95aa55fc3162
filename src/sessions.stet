// What a connection's earlier lines allow its next one to do.
import ./names { Name }
import ./protocol { Command }
import ./refusal { Refusal }
import ./rehearsals { Rehearsal }
import ./resends { Resend }
import ./state { only_touches, State }

pub type Session {
  // A name is in both of these while its latest NEW is one that was refused.
  resends: Map<Name, Resend> = Map(),
  rehearsals: Map<Name, Rehearsal> = Map(),

  // Nobody can tell which machine a malformed NEW meant, so it bars the connection from them all.
  barred_from: Machines = :no_machine,

  // A numbered line that's refused halts the pattern, on every machine that it may drive.
  halted_on: Machines = :no_machine,
}

pub fn Session.new() -> Session { Session {} }

pub type Reply = accepted(Text) | refused(Refusal)

pub data Outcome { reply: Reply, resend: Resend? }

// A change may be tried more than once, so this leaves the session as it is. Pass the outcome that
// was saved to `record`.
pub fn Session.run(self, edit state: State, name: Name, command: Command) -> Outcome {
  // **Only a machine that it has named** can be changed after a malformed NEW.
  claim if @barred_from.has(name) and command is not :create(_) { result.reply is :refused(_) }

  // **A halted pattern breaks no yarn.**
  claim if @halted_on.has(name) and command is :break_yarn(_, _) { result.reply is :refused(_) }

  claim if result.reply is :refused(_) { identical(state, old state) }
  claim only_touches(name, old state, state)

  // Nothing else keeps a connection that's caught up from taking the next step.
  claim if command is :step(step, number, _) and (old state).saved_job(name) is some(job) {
    (result.reply is :accepted(_))
      == (not @barred_from.has(name)
        and (if @resends.get(name) is some(was) { was.is_caught_up(old state, name) } else { true })
        and job.can_take(step)
        and (number is none or number == job.steps + 1))
  }

  var resend: Resend? = copy @resends.get(name)
  reply = {
    if @barred_from.has(name) and command is not :create(_) {
      job = state.outline(name) else fail Refusal.no_machine
      fail Refusal.barred(job.first_width)
    }

    if command is :break_yarn(_, _) and @holds_back_breaks(name) {
      var trial = copy state

      // allow(lost-edit): it's only tried, so that one that wouldn't have run gets its own reason.
      _ = resends.run(edit trial, edit resend, name, command)
      fail Refusal.wrong_place(state.job(name).steps + 1)
    }

    Reply.accepted(resends.run(edit state, edit resend, name, command))
  } catch refusal {
    Reply.refused(refusal)
  }

  Outcome { reply, resend }
}

// A BREAK has no number to keep it in its place, so it could break the yarn in the wrong step. That
// would happen after a halt, or where a new machine would have refused it for being stopped.
fn Session.holds_back_breaks(self, name: Name) -> Bool {
  @halted_on.has(name) or (@rehearsals.get(name) is some(rehearsal) and rehearsal.owes_mend())
}

pub fn Session.record(edit self, name: Name, command: Command, outcome: Outcome) {
  claim every other: Name {
    @barred_from.has(other)
      == ((old self).barred_from.has(other) and not (other == name and command is :create(_)))
  }

  claim every other: Name {
    @halted_on.has(other) == match (command, outcome.reply) {
      (:step(_, some(_), _), :refused(refusal)) if refusal is not :repeated(_) => true
      (:create(_), _) | (:step(_, _, _), :accepted(_)) if other == name => false
      else => (old self).halted_on.has(other)
    }
  }

  if outcome.resend is some(resend) { @resends[name] = resend } else { @resends.swap_remove(name) }
  @rehearse(name, command, outcome.reply)
  match (command, outcome.reply) {
    (:create(_), _) => {
      @barred_from.remove(name)
      @halted_on.remove(name)
    }
    (:step(_, _, _), :accepted(_)) => @halted_on.remove(name)
    (:step(_, _, _), :refused(:repeated(_))) => {}
    (:step(_, some(_), _), :refused(_)) => @halted_on = every_machine()
    else => {}
  }
}

fn Session.rehearse(edit self, name: Name, command: Command, reply: Reply) {
  if command is :create(_) {
    if reply is :refused(_) {
      @rehearsals[name] = Rehearsal()
    } else {
      @rehearsals.swap_remove(name)
    }

    return
  }

  edit rehearsal = @rehearsals.get(name) else return
  match (command, reply) {
    // The line didn't reach the pattern's own machine.
    (_, :refused(:no_machine | :barred(_) | :shut_out(_))) => {}
    (:step(step, _, _), :accepted(_)) => rehearsal.take_step(step)
    (:step(step, _, _), :refused(:repeated(_))) => rehearsal.repeat_step(step)
    (:break_yarn(feeder, after_loops), _) => rehearsal.break_yarn(feeder, after_loops)
    (:mend, _) => rehearsal.mend()
    else => {}
  }
}

// For a line that couldn't be parsed.
pub fn Session.record_malformed(edit self, line: [u8]) {
  claim every name: Name {
    @barred_from.has(name) == (protocol.looks_like_new(line) or (old self).barred_from.has(name))
      and @halted_on.has(name) == (protocol.is_numbered(line) or (old self).halted_on.has(name))
  }

  if protocol.looks_like_new(line) { @barred_from = every_machine() }
  if protocol.is_numbered(line) { @halted_on = every_machine() }
}

// ## Sets of machines

// It may have machines that haven't been made yet.
type Machines = no_machine | all_but(Set<Name>)

fn every_machine() -> Machines { :all_but(Set()) }

fn Machines.has(self, name: Name) -> Bool { self is :all_but(others) and not others.has(name) }

fn Machines.remove(edit self, name: Name) {
  if edit self is :all_but(others) { others.add(name) }
}
