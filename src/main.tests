// These tests run the real main on a simulated network, disk and clock.
import tasks
import server/scenarios { power_loss, start, write_bytes }

with scenarios

fn with_server(scenario: fn()) {
  scenarios.run(main, settings: ["--listen", "127.0.0.1:8090"], scenario)
}

// Sends a request on the named connection, which stays open. Returns the reply, which is empty if
// there wasn't one.
fn send(connection: Str, request: Str) -> Text {
  write_bytes(connection, "{request}\n", 10s).bytes().utf8_lossy().trim_end()
}

test "a machine survives a power failure" {
  with_server(() => {
    expect send("before", "NEW scarf 20") == "OK"
    power_loss()
    start([])
    expect send("after", "NEW scarf 20") == "ERR exists a machine already has that name"
  })
}

test "when two clients ask for the same name at once, only one gets it" {
  with_server(() => {
    replies = simulate(only: [], () => tasks.map_index(2, i => send("client-{i}", "NEW scarf 20")))
    expect replies.sorted() == ["ERR exists a machine already has that name", "OK"]
  })
}

test "a malformed command leaves the connection open" {
  with_server(() => {
    expect send("ann", "NEW scarf") == "ERR syntax expected NEW machine needles"
    expect send("ann", "NEW scarf 501") == "ERR syntax expected a needle number from 1 to 500"
    expect send("ann", "NEW scarf 500") == "OK"
  })
}

test "a line that isn't a command closes the connection, and the lines after it aren't run" {
  with_server(() => {
    reply = write_bytes("stranger", "HELLO\nNEW scarf 20\n", 1s)
    expect reply.bytes() == "ERR unknown there's no such command\n"
    expect reply.is_closed()
    expect send("ann", "NEW scarf 20") == "OK"
  })
}

test "a line that's too long closes the connection" {
  with_server(() => {
    reply = write_bytes("ann", "NEW {"a".repeat(20_000)}\n", 1s)
    expect reply.bytes() == "ERR long a line may have 16384 bytes\n"
    expect reply.is_closed()
  })
}
