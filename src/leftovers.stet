// Clears away the courses and fingerprints of deleted machines. A long piece has too many for one
// change, which gets little memory on a full server.
import error
import tasks
import server/rules
import ./names { Name }
import ./state { database }

const retry_after = 10s

// Before each change, the store may compact some of its log. If it has no memory for that, it stops
// two changes before it gives up, so a third try gets through.
const max_tries = 3

// For a change that frees memory, which has to work however little is left.
pub fn retry_if_out_of_memory<R: Copy + Owned>(
  change: concurrent fn() -> R fails error.Error,
) -> R {
  for _ in 0..max_tries {
    return tasks.isolated(change) catch tasks.StopReport(report) {
      if report.reason is :memory { continue } else { break }
    }
  }

  fail error.other("a change that frees memory was stopped")
}

pub fn clear(name: Name) {
  while database.state().has_leftovers(name) {
    retry_if_out_of_memory(() => database.change(rules.no_caller(), (state, tx) => {
      tx.allow_when_full()
      state.clear_some_leftovers(name)
    }))
  }
}

// The machine is gone whether or not this works.
pub fn try_to_clear(name: Name) {
  clear(name) catch failure {
    Log.line("can't clear a deleted machine's fabric yet: {failure}")
  }
}

// Finishes whatever a crash or a failed write cut short.
pub fn clear_all() {
  for name in database.state().names_with_leftovers() { try_to_clear(name) }
}

pub fn keep_clearing() {
  while tasks.sleep(retry_after) is :woke { clear_all() }
}
