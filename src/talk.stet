// Reads one connection's lines, and writes their replies.
import cores
import error
import net
import server/listener
import ./changes
import ./protocol { Query }
import ./queries
import ./refusal { Refusal }
import ./sessions { Session }
import ./state { database }

// This leaves room to name every needle of both beds, each with an action of its own.
const max_line_size = 16_384

// A client may send this much before it reads a reply. A million needles, each with an action of
// its own, take about 10 MB.
const max_sent_ahead = 16 << 20

// Some editors begin a file with this.
const byte_order_mark: [u8] = [0xEF, 0xBB, 0xBF]

pub const options: listener.Options = listener.Options {
  idle_timeout: 10m,
  request_read_timeout: 30s,
  shutdown_timeout: 4s,
}

pub fn handle_connection(edit connection: listener.Connection) {
  {
    skip_byte_order_mark(edit connection)
    serve_lines(edit connection)
  } catch :closed {
    // What's left has no line ending. It may have been cut short, so it isn't run.
    rest = connection.buffered().trim()
    if not is_ignored(rest) and not is_quit(rest) {
      send_reply(edit connection, "ERR {Refusal.no_line_ending.describe()}")
    }
  }
}

// This only waits for more while what has arrived could be the start of the mark.
fn skip_byte_order_mark(edit connection: listener.Connection) {
  connection.mark_idle()
  while not connection.buffered().starts_with(byte_order_mark) {
    if not byte_order_mark.starts_with(connection.buffered()) { return }
    connection.fill_buffer()
  }

  connection.skip(byte_order_mark.size)
}

fn is_ignored(line: [u8]) -> Bool { line.is_empty() or line.starts_with("#") }
fn is_quit(line: [u8]) -> Bool { line.equals_no_case_ascii("QUIT") }

fn serve_lines(edit connection: listener.Connection) {
  var session = Session()
  loop {
    connection.mark_idle()  // A shutdown doesn't wait for a connection that is between requests.
    line = connection.read_line(max_line_size).trim()
    if is_ignored(line) { continue }
    if is_quit(line) { return }

    reply = respond(edit connection, edit session, line) catch e {
      match e {
        // The client may be speaking another protocol, so its later lines mustn't run as commands.
        Refusal(:unknown_command) =>
          return send_reply(edit connection, "ERR {Refusal.unknown_command.describe()}")
        Refusal(refusal) => "ERR {refusal.describe()}"
        listener.EndReason(reason) => fail reason
        error.Error(failure) => {
          Log.line("can't save a change: {failure}")
          return send_reply(edit connection, "ERR down the change may not have been saved")
        }
      }
    }

    send_reply(edit connection, reply)
  }
}

fn send_reply(edit connection: listener.Connection, reply: Str) {
  connection.send_while_reading("{reply}\n", max_sent_ahead)
}

fn respond(edit connection: listener.Connection, edit session: Session, line: [u8]) -> Text {
  session.respond(line, query => answer(edit connection, query), changes.carry_out)
}

// A chart of a whole garment is slow to draw and large, so it mustn't hold up other callers.
fn answer(edit connection: listener.Connection, query: Query) -> Text {
  connection.reserve_memory(queries.memory_needed(database.state(), query))
  snapshot = database.state()
  cores.compute(() => queries.run(snapshot, query)) else fail listener.EndReason.aborted
}

pub fn send_goodbye(socket: net.Conn, reason: listener.EndReason) {
  match reason {
    :full => _ = Net.write(socket, "ERR busy the server has no room for this caller\n")
    :too_long => _ = Net.write(socket, "ERR long a line may have {max_line_size} bytes\n")
    :draining | :idle | :stopped(_) | :closed | :aborted => {}
  }
}
