// Saves each command as a change to the store, and returns once that's safely on disk.
import server/rules
import server/saved_state
import ./leftovers
import ./names { Name }
import ./protocol { Command }
import ./sessions { Outcome, Session }
import ./state { database, State }

pub fn carry_out(session: Session, name: Name, command: Command) -> Outcome {
  match command {
    :create(_) => create(session, name, command)
    :delete => delete(session, name, command)
    :step(_, _, _) | :break_yarn(_, _) | :mend => database.change(
      rules.no_caller(),
      (state, tx) => run(edit state, edit tx, session, name, command),
    )
  }
}

// A NEW has to wait until the last machine of its name has been cleared away.
fn create(session: Session, name: Name, command: Command) -> Outcome {
  loop {
    outcome = database.change(rules.no_caller(), (state, tx) => {
      if state.has_leftovers(name) { return none }
      some(run(edit state, edit tx, session, name, command))
    })

    if outcome is some(it) { return it }
    leftovers.clear(name)
  }
}

// A DELETE has to work on a full server. It removes the machine at once, and then its fabric.
fn delete(session: Session, name: Name, command: Command) -> Outcome {
  outcome = leftovers.retry_if_out_of_memory(
    () => database.change(rules.no_caller(), (state, tx) => {
      tx.allow_when_full()
      run(edit state, edit tx, session, name, command)
    })
  )

  leftovers.try_to_clear(name)
  outcome
}

// The pattern is compared with the machine inside the change, so no other caller can come between.
fn run(
  edit state: State,
  edit tx: saved_state.Tx,
  session: Session,
  name: Name,
  command: Command,
) -> Outcome {
  outcome = session.run(edit state, name, command)
  if outcome.reply is :refused(_) { tx.rollback() }
  outcome
}
