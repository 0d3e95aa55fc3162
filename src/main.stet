// flatbed --listen HOST:PORT [--data DIR]
//
// Simulated knitting machines, driven by lines of text over TCP. README.md lists the commands.
import cli
import net
import system
import tasks
import server/listener
import server/saved_state
import ./leftovers
import ./state { database }
import ./talk

data Options is cli.Cli {
  listen: net.Address,  // where clients connect
  data: cli.File?,      // the folder that holds the machines (data by default)
}

fn run_listener(address: net.Address) {
  leftovers.clear_all()
  has_listened = listener.serve(
    address.host,
    address.port,
    talk.options,
    port => Console.line("listening on {address.line_with_port(port)}"),
    connection => talk.handle_connection(edit connection),
    talk.send_goodbye,
    background: leftovers.keep_clearing,
  )
  if not has_listened { tasks.quit(1) }
}

fn main() {
  system.private_file_modes()
  options = cli.read<Options>("flatbed")
  data: Path = options.data?.path() else "data"
  with saved_state.Store = database.open_in(data, saved_state.Options {}) {
    database.upkeep().run(() => run_listener(options.listen))
  }
}
