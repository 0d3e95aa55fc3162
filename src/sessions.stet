// What a connection's earlier lines allow its next one to do. `Session.check` has all of the rules.
import ./commands
import ./names { Name }
import ./protocol { Command, Query }
import ./refusal { Refusal }
import ./rehearsals { Rehearsal }
import ./resends { Resend }
import ./state { only_touches, State }

pub type Session {
  // A name is in both of these while its latest NEW is one that was refused.
  resends: Map<Name, Resend> = Map(),
  rehearsals: Map<Name, Rehearsal> = Map(),

  // Nobody can tell which machine a malformed NEW meant, so it bars the connection from them all.
  barred_from: Machines = :no_machine,

  // A numbered line that's refused halts the pattern, on every machine that it may drive.
  halted_on: Machines = :no_machine,
}

pub fn Session.new() -> Session { Session {} }

pub type Reply = accepted(Text) | refused(Refusal)

pub data Outcome { reply: Reply, resend: Resend? }

// Returns the reply to a line, or fails with its refusal. `carry_out` has to call `run`, and return
// the outcome that was saved.
pub fn Session.respond<E>(
  edit self,
  line: [u8],
  answer: fn(Query) -> Text fails E,
  carry_out: fn(Session, Name, Command) -> Outcome fails E,
) -> Text {
  request = protocol.parse(line) catch refusal {
    @record_malformed(line)
    fail refusal
  }

  match request {
    :query(query) => answer(query)
    :command(name, command) => {
      outcome = carry_out(self, name, command)
      @record(name, command, outcome)
      match outcome.reply {
        :accepted(text) => text
        :refused(refusal) => fail refusal
      }
    }
  }
}

// ## What it may do

// A change may be tried more than once, so this leaves the session as it is.
pub fn Session.run(self, edit state: State, name: Name, command: Command) -> Outcome {
  spec is_accepted = result.reply is :accepted(_)
  spec is_create = command is :create(_)
  spec is_barred = @barred_from.has(name) and not is_create
  spec is_caught_up = @resends.get(name) is not some(was) or was.is_caught_up(old state, name)

  claim if not is_accepted { identical(state, old state) }
  claim only_touches(name, old state, state)

  // **Only a machine that it has named** can be changed after a malformed NEW.
  claim if is_barred { not is_accepted }

  // **Only its own fabric.** Nothing is run unless the machine is just what the pattern has sent.
  claim if is_accepted and not is_create { is_caught_up }

  // **A halted pattern breaks no yarn.**
  claim if @halted_on.has(name) and command is :break_yarn(_, _) { not is_accepted }

  // Nothing else keeps a connection from taking the next step, and that keeps it caught up.
  claim if command is :step(step, number, _) and (old state).saved_job(name) is some(job) {
    is_accepted
      == (not is_barred
        and is_caught_up
        and job.can_take(step)
        and (number is none or number == job.steps + 1))
  }

  claim if is_accepted and command is :step(_, _, _) and result.resend is some(now) {
    now.is_caught_up(state, name)
  }

  // **It can carry on.** The comparison starts at a refused NEW, and follows each line after that.
  claim (result.resend is none) == if is_create { is_accepted } else { not @resends.has(name) }
  claim if is_create and (old state).saved_job(name) is not none { not is_accepted }
  claim if command is :create(width) and result.resend is some(now) {
    now.starts_at(old state, name, width)
  }

  claim if not (is_create or is_barred) and @resends.get(name) is some(was) {
    result.resend is some(now)
      and resends.keeps_count(was, old state, name, command, is_accepted, now)
      and resends.is_shut_out_fairly(was, old state, name, command, now)
  }

  @check(state, name, command) catch refusal {
    return Outcome { reply: :refused(refusal), resend: @resend_after_check(name, command, refusal) }
  }

  reply = Reply.accepted(commands.run(edit state, name, command)) catch refusal {
    Reply.refused(refusal)
  }

  Outcome { reply, resend: @resend_after_run(state, name, command, reply) }
}

// Fails unless the command is to be run as it would be on a new connection.
fn Session.check(self, state: State, name: Name, command: Command) {
  if command is :create(_) { return }
  if @barred_from.has(name) {
    job = state.outline(name) else fail Refusal.no_machine
    fail Refusal.barred(job.first_width)
  }

  if @resends.get(name) is some(resend) { check_caught_up(resend, state, name, command) }
  if command is :break_yarn(feeder, _) and @holds_back_breaks(name) {
    job = state.job(name)
    job.check_can_break(feeder)  // One that wouldn't have run gets its own reason.
    fail Refusal.wrong_place(job.steps + 1)
  }
}

fn check_caught_up(resend: Resend, state: State, name: Name, command: Command) {
  match resend.standing(state, name) {
    :caught_up => {}
    :shut_out(mismatch) => fail Refusal.shut_out(mismatch)
    :behind(due_step, next_step) => {
      if resend.is_due(state, name, command) { fail Refusal.repeated(next_step) }

      // The machine is past this point in the pattern.
      if command is :break_yarn(_, _) | :mend { fail Refusal.wrong_place(next_step) }
      fail Refusal.shut_out(:step(due_step))
    }
  }
}

// A BREAK has no number to keep it in its place, so it could break the yarn in the wrong step. That
// would happen after a halt, or where a new machine would have refused it for being stopped.
fn Session.holds_back_breaks(self, name: Name) -> Bool {
  @halted_on.has(name) or (@rehearsals.get(name) is some(rehearsal) and rehearsal.owes_mend())
}

// ## What it remembers

fn Session.resend_after_check(self, name: Name, command: Command, refusal: Refusal) -> Resend? {
  var resend = try @resends.get(name)
  match (command, refusal) {
    (:step(_, _, wording), :repeated(_)) => resend.add_step(wording)
    (_, :shut_out(mismatch)) => resend.keep_out(mismatch)
    else => {}
  }

  resend
}

fn Session.resend_after_run(
  self,
  state: State,
  name: Name,
  command: Command,
  reply: Reply,
) -> Resend? {
  if command is :create(width) {
    return if reply is :refused(_) { Resend(state, name, width) } else { none }
  }

  var resend = try @resends.get(name)
  match (command, reply) {
    (:step(_, _, wording), :accepted(_)) => resend.add_step(wording)
    (:delete, :accepted(_)) => resend.delete()
    else => {}
  }

  resend
}

fn Session.record(edit self, name: Name, command: Command, outcome: Outcome) {
  claim every other: Name {
    @barred_from.has(other)
      == ((old self).barred_from.has(other) and not (other == name and command is :create(_)))
  }

  claim every other: Name {
    @halted_on.has(other) == match (command, outcome.reply) {
      (:step(_, some(_), _), :refused(refusal)) if refusal is not :repeated(_) => true
      (:create(_), _) | (:step(_, _, _), :accepted(_)) if other == name => false
      else => (old self).halted_on.has(other)
    }
  }

  if outcome.resend is some(resend) { @resends[name] = resend } else { @resends.swap_remove(name) }
  @rehearse(name, command, outcome.reply)
  match (command, outcome.reply) {
    (:create(_), _) => {
      @barred_from.remove(name)
      @halted_on.remove(name)
    }
    (:step(_, _, _), :accepted(_)) => @halted_on.remove(name)
    (:step(_, _, _), :refused(:repeated(_))) => {}
    (:step(_, some(_), _), :refused(_)) => @halted_on = every_machine()
    else => {}
  }
}

fn Session.rehearse(edit self, name: Name, command: Command, reply: Reply) {
  if command is :create(_) {
    if reply is :refused(_) {
      @rehearsals[name] = Rehearsal()
    } else {
      @rehearsals.swap_remove(name)
    }

    return
  }

  edit rehearsal = @rehearsals.get(name) else return
  match (command, reply) {
    // The line didn't reach the pattern's own machine.
    (_, :refused(:no_machine | :barred(_) | :shut_out(_))) => {}
    (:step(step, _, _), :accepted(_)) => rehearsal.take_step(step)
    (:step(step, _, _), :refused(:repeated(_))) => rehearsal.repeat_step(step)
    (:break_yarn(feeder, after_loops), _) => rehearsal.break_yarn(feeder, after_loops)
    (:mend, _) => rehearsal.mend()
    else => {}
  }
}

// For a line that couldn't be parsed.
fn Session.record_malformed(edit self, line: [u8]) {
  claim every name: Name {
    @barred_from.has(name) == (protocol.looks_like_new(line) or (old self).barred_from.has(name))
      and @halted_on.has(name) == (protocol.is_numbered(line) or (old self).halted_on.has(name))
  }

  if protocol.looks_like_new(line) { @barred_from = every_machine() }
  if protocol.is_numbered(line) { @halted_on = every_machine() }
}

// ## Sets of machines

// It may have machines that haven't been made yet.
type Machines = no_machine | all_but(Set<Name>)

fn every_machine() -> Machines { :all_but(Set()) }

fn Machines.has(self, name: Name) -> Bool { self is :all_but(others) and not others.has(name) }

fn Machines.remove(edit self, name: Name) {
  if edit self is :all_but(others) { others.add(name) }
}
