// What a connection's earlier lines allow its next one to do.
import ./names { Name }
import ./protocol { Command }
import ./refusal { Refusal }
import ./resends { Resend }
import ./state { only_touches, State }

pub type Session {
  resent: Map<Name, Resend> = Map(),

  // Nobody can tell which machine a malformed NEW meant. After one, only these may be changed.
  named_since_slip: Set<Name>? = none,

  // A BREAK has no number to halt it. After a numbered line is refused, only these may have one.
  resumed_since_halt: Set<Name>? = none,
}

pub fn Session.new() -> Session { Session {} }

pub type Reply = accepted(Text) | refused(Refusal)

pub data Outcome { reply: Reply, resend: Resend? }

// A change may be tried more than once, so this leaves the session as it is. Pass the outcome that
// was saved to `record`.
pub fn Session.run(self, edit state: State, name: Name, command: Command) -> Outcome {
  // **Only a machine that it has named** can be changed after a malformed NEW.
  claim if @is_barred_from(name) and command is not :create(_) { result.reply is :refused(_) }

  // **A halted pattern breaks no yarn.**
  claim if @is_halted_on(name) and command is :break_yarn(_, _) { result.reply is :refused(_) }

  claim if result.reply is :refused(_) { identical(state, old state) }
  claim only_touches(name, old state, state)

  // Nothing else keeps a connection that's caught up from taking the next step.
  claim if command is :step(step, number, _) and (old state).saved_job(name) is some(job) {
    (result.reply is :accepted(_))
      == (not @is_barred_from(name)
        and (if @resent.get(name) is some(was) { was.is_caught_up(old state, name) } else { true })
        and job.can_take(step)
        and (number is none or number == job.steps + 1))
  }

  var resend: Resend? = copy @resent.get(name)
  reply = {
    if @is_barred_from(name) and command is not :create(_) {
      job = state.outline(name) else fail Refusal.no_machine
      fail Refusal.not_named(job.first_width)
    }

    if command is :break_yarn(_, _) and (@is_halted_on(name) or resend?.owes_mend == true) {
      var trial = copy state

      // allow(lost-edit): it's only tried, so that one that wouldn't have run gets its own reason.
      _ = resends.run(edit trial, edit resend, name, command)
      fail Refusal.wrong_place(state.job(name).steps + 1)
    }

    Reply.accepted(resends.run(edit state, edit resend, name, command))
  } catch refusal {
    Reply.refused(refusal)
  }

  Outcome { reply, resend }
}

pub fn Session.record(edit self, name: Name, command: Command, outcome: Outcome) {
  claim every other: Name {
    @is_barred_from(other)
      == ((old self).is_barred_from(other) and not (other == name and command is :create(_)))
  }

  claim every other: Name {
    @is_halted_on(other) == match (command, outcome.reply) {
      (:step(_, some(_), _), :refused(refusal)) if refusal is not :repeated(_) => true
      (:create(_), _) | (:step(_, _, _), :accepted(_)) if other == name => false
      else => (old self).is_halted_on(other)
    }
  }

  if outcome.resend is some(resend) { @resent[name] = resend } else { @resent.swap_remove(name) }
  match (command, outcome.reply) {
    (:create(_), _) => {
      excuse(edit @named_since_slip, name)
      excuse(edit @resumed_since_halt, name)
    }
    (:step(_, _, _), :accepted(_)) => excuse(edit @resumed_since_halt, name)
    (:step(_, _, _), :refused(:repeated(_))) => {}
    (:step(_, some(_), _), :refused(_)) => @resumed_since_halt = Set()
    else => {}
  }
}

fn excuse(edit excused: Set<Name>?, name: Name) {
  if edit excused is some(names) { names.add(name) }
}

// For a line that couldn't be parsed.
pub fn Session.record_malformed(edit self, line: [u8]) {
  claim every name: Name {
    @is_barred_from(name) == (protocol.is_new(line) or (old self).is_barred_from(name))
      and @is_halted_on(name) == (protocol.is_numbered(line) or (old self).is_halted_on(name))
  }

  if protocol.is_new(line) { @named_since_slip = Set() }
  if protocol.is_numbered(line) { @resumed_since_halt = Set() }
}

fn Session.is_barred_from(self, name: Name) -> Bool {
  @named_since_slip is some(named) and not named.has(name)
}

fn Session.is_halted_on(self, name: Name) -> Bool {
  @resumed_since_halt is some(resumed) and not resumed.has(name)
}
