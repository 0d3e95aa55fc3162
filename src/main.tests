// These tests run the real main on a simulated network, disk and clock.
import tasks
import server/scenarios { kill, power_loss, set_disk_fault, start, wait, write_bytes }
import ./callers { random_traffic }
import ./replies { barred, exists, other_machine, other_step, other_width, place }

with scenarios

fn with_server(scenario: fn()) {
  scenarios.run(main, settings: ["--listen", "127.0.0.1:8090"], scenario)
}

// Sends a request on the named connection, which stays open. Returns the reply, which is empty if
// there wasn't one.
fn send(connection: Str, request: Str) -> Text {
  write_bytes(connection, "{request}\n", 10s).bytes().utf8_lossy().trim_end()
}

// Semicolons separate the lines, and their replies.
fn send_lines(connection: Str, lines: Str) -> Text {
  send(connection, lines.replace("; ", "\n")).replace("\n", "; ")
}

// Each refusal is cut down to its word.
fn outcomes_of(connection: Str, lines: Str) -> Text {
  send_lines(connection, lines)
    .split_text("; ")
    .map(reply => if reply.starts_with("ERR") { "{reply.words().list()[1]}" } else { "{reply}" })
    .join("; ")
}

fn times(count: Size, reply: Text) -> Text { List.filled(count, reply).join("; ") }
fn latest_step(name: Str) -> Text { send("reader", "STATUS {name}").lines()[1] }

// A change that lost its caller may still be on its way to disk, and land between two queries.
fn let_writes_finish() { wait(30s) }

// Loops 1 to 3 are on f1 to f3, and the next step is 3.
fn cast_on() {
  expect send("setup", "NEW s 10\nTHREAD s 1 red\nPASS s right 1 tuck f1-3").lines().first() == "OK"
  expect send("setup", "NEEDLES s") == cast_on_needles
}

const cast_on_needles = "OK 3\nf1 1\nf2 2\nf3 3"
const knitted_needles = "OK 3\nf1 6\nf2 5\nf3 4"
const next_pass = "AT 3 PASS s left 1 knit f1-3"

// Step 3 has knitted f3, and stopped before f2.
fn stop_in_mid_pass() {
  cast_on()
  expect send("setup", "BREAK s 1 1") == "OK"
  expect send("setup", next_pass) == "BROKE step 3 empty-passes 0 feeder 1 before f2"
}

fn start_for(name: Str) -> Text {
  "NEW {name} 5; AT 1 THREAD {name} 1 moss; AT 2 PASS {name} right 1 tuck f1-5"
}

const started = "OK; OK step 1; OK step 2 empty-passes 0"

// ## Reading lines

test "blank lines and comments get no reply, and QUIT closes the connection" {
  with_server(() => {
    reply = write_bytes("ann", "# A scarf\r\n\r\nNEW s 10\r\nQUIT\r\nDELETE s\r\n", 10s)
    expect reply.bytes() == "OK\n"
    expect reply.is_closed()
    expect send("bo", "LIST") == "OK 1\ns"
  })
}

test "a malformed command leaves the connection open" {
  with_server(() => {
    expect send("ann", "NEW scarf") == "ERR syntax expected NEW machine needles"
    expect send("ann", "NEW scarf 501") == "ERR syntax expected a needle number from 1 to 500"
    expect send("ann", "NEW scarf 500") == "OK"
  })
}

test "a line that isn't a command closes the connection, and the lines after it aren't run" {
  with_server(() => {
    reply = write_bytes("stranger", "HELLO\nNEW scarf 20\n", 1s)
    expect reply.bytes() == "ERR unknown there's no such command\n"
    expect reply.is_closed()
    expect send("ann", "NEW scarf 20") == "OK"
  })
}

test "a line that's too long closes the connection" {
  with_server(() => {
    reply = write_bytes("ann", "NEW {"a".repeat(20_000)}\n", 1s)
    expect reply.bytes() == "ERR long a line may have 16384 bytes\n"
    expect reply.is_closed()
  })
}

const mark: [u8] = [0xEF, 0xBB, 0xBF]

test "a byte order mark is skipped at the start of a connection, and nowhere else" {
  with_server(() => {
    expect write_bytes("ann", concat([mark, "# A hat\nNEW hat 20\n"]), 1s).bytes() == "OK\n"
    expect write_bytes("ann", concat([mark, "LIST\n"]), 1s).bytes()
      == "ERR unknown there's no such command\n"
  })
}

test "a byte order mark may arrive in pieces" {
  with_server(() => {
    at = each(1..=3)
    expect write_bytes("ann", mark[..at], 1s).bytes() == ""
    expect write_bytes("ann", concat([mark[at..], "LIST\n"]), 1s).bytes() == "OK 0\n"
  })
}

// ## Crashes and failed writes

test "a machine survives a power failure" {
  with_server(() => {
    expect send("before", "NEW scarf 20") == "OK"
    power_loss()
    start([])
    expect send("after", "NEW scarf 20") == exists
  })
}

test "a machine keeps its place through a yarn break and a power failure" {
  with_server(() => {
    cast_on()
    expect send("before", "BREAK s 1 1") == "OK"
    expect send("before", next_pass) == "BROKE step 3 empty-passes 0 feeder 1 before f2"
    power_loss()
    start([])
    expect send("after", "NEEDLES s") == "OK 3\nf1 1\nf2 2\nf3 4"
    expect send("after", "MEND s") == "OK step 3"
    expect send("after", "NEEDLES s") == knitted_needles
    expect send("after", "CHART s") == "OK 3\n|||  3 < red\nooo  2 > red\n123  needles 1-3"
  })
}

test "a widening survives a kill" {
  with_server(() => {
    pattern = "NEW g 3; THREAD g 1 moss; PASS g right 1 tuck f1-3; PASS g left 1 knit f1-3"
    expect send_lines("before", pattern) == "{started}; OK step 3 empty-passes 0"
    expect send("before", "WIDEN g 8") == "OK step 4"
    kill()
    start([])
    expect send_lines("after", "STATUS g").starts_with("OK 6; step 4; needles 8; ")
    expect send("after", "PASS g right 1 knit f1-3 tuck f4-8") == "OK step 5 empty-passes 0"
  })
}

test "a pass that can't be saved isn't visible to later reads" {
  with_server(() => {
    cast_on()
    set_disk_fault(:full)
    expect send("writer", next_pass) == "ERR down the change may not have been saved"
    expect send("reader", "NEEDLES s") == cast_on_needles

    set_disk_fault(:ok)
    expect send("reader", next_pass) == "OK step 3 empty-passes 0"
  })
}

test "whatever fails, a pass happens whole or not at all, and a confirmed one is kept" {
  with_server(() => {
    cast_on()
    reply = simulate(() => send("writer", next_pass))
    let_writes_finish()

    needles = send("reader", "NEEDLES s")
    has_course = send("reader", "COURSE s 3").starts_with("OK 4")
    was_saved = needles == knitted_needles and has_course
    was_dropped = needles == cast_on_needles and not has_course
    expect was_saved or (was_dropped and not reply.starts_with("OK"))

    // Since the step is numbered, it's safe to send again.
    _ = send("retry", next_pass)
    expect send("reader", "NEEDLES s") == knitted_needles
  })
}

test "whatever fails, a mend finishes both the needles and the course, or neither" {
  with_server(() => {
    stop_in_mid_pass()
    reply = simulate(() => send("writer", "MEND s"))
    let_writes_finish()

    needles = send("reader", "NEEDLES s")
    course = send("reader", "COURSE s 3")
    was_saved = needles == knitted_needles and course.starts_with("OK 4")
    was_dropped = needles == "OK 3\nf1 1\nf2 2\nf3 4" and course.starts_with("OK 2")
    expect was_saved or (was_dropped and not reply.starts_with("OK"))
  })
}

test "whatever fails, a fastening takes the loops and the yarn together, and a confirmed one is kept" {
  with_server(() => {
    cast_on()
    reply = simulate(() => send("writer", "AT 3 FASTEN s 1 f1-3"))
    let_writes_finish()

    counts = send("reader", "INSPECT s").lines()[1]
    has_yarn = send("reader", "STATUS s").contains("feeder 1")
    was_saved = counts == "loops 3 secure 3 live 0 undone 0" and not has_yarn
    was_dropped = counts == "loops 3 secure 0 live 3 undone 0" and has_yarn
    expect was_saved or (was_dropped and not reply.starts_with("OK"))
  })
}

// ## Callers who race

test "when two clients ask for the same name at once, only one gets it" {
  with_server(() => {
    replies = simulate(only: [], () => tasks.map_index(2, i => send("client-{i}", "NEW scarf 20")))
    expect replies.sorted() == [exists, "OK"]
  })
}

test "when several clients send the same step at once, it's knitted once" {
  with_server(() => {
    cast_on()
    replies = simulate(only: [], () => tasks.map_index(3, i => send("client-{i}", next_pass)))
    expect replies.count(reply => reply == "OK step 3 empty-passes 0") == 1
    expect replies.count(reply => reply == place(4)) == 2
    expect send("reader", "NEEDLES s") == knitted_needles
  })
}

test "when a drop and a fastening race for a loop, only one gets it" {
  with_server(() => {
    cast_on()
    requests: List<Text> = ["FASTEN s 1 f1-3", "DROP s f3"]
    replies = simulate(only: [], () => tasks.map_index(2, i => send("client-{i}", requests[i])))
    expect (replies[0], send("reader", "INSPECT s").lines()[1]) is (
      "OK step 3",
      "loops 3 secure 3 live 0 undone 0",
    ) | ("ERR drop f3 has no loop to fasten", "loops 3 secure 0 live 2 undone 1")
  })
}

// ## Deleting

const no_fabric = "OK 0; ERR missing there's no pass at that step"

test "whatever fails, a deleted machine is whole or gone, and the next of its name has no fabric" {
  with_server(() => {
    cast_on()
    reply = simulate(() => send("writer", "DELETE s"))
    let_writes_finish()

    if send("reader", "NEW s 10") == "OK" {
      expect send_lines("reader", "CHART s; COURSE s 2") == no_fabric
    } else {
      expect reply != "OK"
      expect send_lines("reader", "CHART s") == "OK 2; ooo  2 > red; 123  needles 1-3"
    }
  })
}

test "a NEW waits for a long piece to be cleared away, and loses none of its own fabric" {
  with_server(() => {
    cast_on()
    _ = send_lines("setup", times(250, "PASS s left 1 knit f1-3"))
    expect latest_step("s") == "step 252"

    // Clearing takes three more changes after the one that removes the machine.
    set_disk_fault(:slow(1s))
    _ = write_bytes("ann", "DELETE s\n", each(500ms, 1500ms, 2500ms, 3500ms))
    expect send("bo", "NEW s 20") == "OK"
    set_disk_fault(:ok)
    expect send_lines("bo", "CHART s; COURSE s 252") == no_fabric
    _ = send_lines("bo", "THREAD s 1 moss; PASS s right 1 tuck f1-4")

    let_writes_finish()
    expect write_bytes("ann", "", 1s).bytes() == "OK\n"
    expect send_lines("reader", "CHART s") == "OK 2; oooo  2 > moss; 1234  needles 1-4"
  })
}

test "a mend that races a DELETE and a NEW gives the new machine none of the old one's fabric" {
  with_server(() => {
    stop_in_mid_pass()
    requests: List<List<Text>> = [["MEND s"], ["DELETE s", "NEW s 10"]]
    replies = simulate(only: [], () => tasks.map_index(2, i => {
      requests[i].map(request => send("client-{i}", request))
    }))

    expect replies[0][0] is "OK step 3" | "ERR missing there's no such machine"
      | "ERR running no yarn is broken"
    expect replies[1] == ["OK", "OK"]
    expect send("reader", "NEEDLES s") == "OK 0"
    expect send("reader", "CHART s") == "OK 0"
  })
}

// ## Numbered patterns that carry on

test "a numbered pattern goes no further than its first refusal" {
  with_server(() => {
    cast_on()
    expect send("ann", "AT 3 PASS s left 1 knit f1-4\nAT 4 DROP s f1-3")
      == "ERR drop f4 has no loop to knit through, so tuck on it first\nERR place the next step is 3"
    expect send("ann", "NEEDLES s") == cast_on_needles
  })
}

// Each pass makes five loops, so the needles would show one that was missed or done twice.
fn numbered_pattern() -> Text {
  "{start_for("s")}; AT 3 PASS s left 1 knit f1-5; AT 4 PASS s right 1 knit f1-5"
}

const finished_needles = "OK 5; f1 11; f2 12; f3 13; f4 14; f5 15"

test "whatever fails, a numbered pattern can be sent again, and no step is missed or done twice" {
  with_server(() => {
    _ = simulate(() => send_lines("first", numbered_pattern()))
    expect not send_lines("again", numbered_pattern()).contains("ERR other")
    expect latest_step("s") == "step 4"
    expect send_lines("reader", "NEEDLES s") == finished_needles
  })
}

test "when several callers send one numbered pattern at once, none is shut out" {
  with_server(() => {
    replies = simulate(only: [], () => tasks.map_index(3, i => {
      numbered_pattern().split_text("; ").map(line => send("client-{i}", line))
    }))

    all = replies.flat_map(it => it)
    expect all.count(reply => reply.starts_with("OK step")) == 4
    expect all.count(reply => reply.starts_with("ERR place")) == 8
    expect send_lines("reader", "NEEDLES s") == finished_needles
  })
}

// Each pass after the first needs the widening before it.
fn widening_pattern() -> Text {
  "{start_for("s")}; AT 3 WIDEN s 25; AT 4 PASS s right 1 skip f25; AT 5 WIDEN s 30; AT 6 DROP s f30"
}

test "whatever fails, a pattern that widens its machine can be sent again" {
  with_server(() => {
    _ = simulate(() => send_lines("first", widening_pattern()))
    expect not send_lines("again", widening_pattern()).contains("ERR other")
    expect send_lines("reader", "STATUS s").starts_with("OK 6; step 6; needles 30; ")
  })
}

test "when several callers send a widening pattern at once, none is shut out" {
  with_server(() => {
    replies = simulate(only: [], () => tasks.map_index(3, i => {
      widening_pattern().split_text("; ").map(line => send("client-{i}", line))
    }))

    all = replies.flat_map(it => it)
    expect all.count(reply => reply.starts_with("OK step")) == 6
    expect all.count(reply => reply.starts_with("ERR place")) == 12
  })
}

test "stitches on scrap yarn free the beds, and a resent pattern carries on after them" {
  with_server(() => {
    pattern = "NEW h 20; AT 1 THREAD h 1 moss; AT 2 PASS h right 1 tuck f1-2; AT 3 PASS h left 1 tuck b1-2; AT 4 THREAD h 2 scrap"
    expect send_lines("before", pattern) == "{started}; OK step 3 empty-passes 0; OK step 4"
    expect send("before", "RACK h 3").starts_with("ERR stretch ")
    expect send("before", "AT 5 FASTEN h 2 b1-2") == "OK step 5"
    kill()
    start([])

    expect send_lines("after", "{pattern}; AT 5 FASTEN h 2 b1-2; AT 6 RACK h 3")
      == "{exists}; {times(5, place(6))}; OK step 6"
    expect send("after", "INSPECT h").lines() == [
      "OK 3",
      "loops 4 secure 2 live 2 undone 0",
      "live f1 loops 1 down-to-step 2",
      "live f2 loops 1 down-to-step 2",
    ]
  })
}

test "a pattern can catch up while the disk is full" {
  with_server(() => {
    expect send_lines("before", start_for("s")) == started
    set_disk_fault(:full)
    expect send_lines("after", "NEW s; {start_for("s")}")
      == "ERR syntax expected NEW machine needles; {exists}; {times(2, place(3))}"
    expect send("after", "AT 3 CUT s 1") == "ERR down the change may not have been saved"
  })
}

test "a pattern whose NEW was accepted knits on a machine that replaces its own" {
  with_server(() => {
    expect send_lines("ann", "NEW r 5; AT 1 THREAD r 1 moss") == "OK; OK step 1"
    expect send_lines("bo", "DELETE r; NEW r 9; AT 1 THREAD r 1 red") == "OK; OK; OK step 1"
    expect send_lines("ann", "AT 2 PASS r right 1 tuck f1-3; CHART r")
      == "OK step 2 empty-passes 0; OK 2; ooo  2 > red; 123  needles 1-3"
  })
}

// ## Patterns that are shut out or barred

test "an edited pattern is shut out at the step that changed, and the first one still carries on" {
  with_server(() => {
    first = "{start_for("e")}; AT 3 PASS e left 1 knit f1-5"
    expect send_lines("before", first) == "{started}; OK step 3 empty-passes 0"
    kill()
    start([])

    edited = "{start_for("e")}; AT 3 PASS e left 1 knit f1-6; AT 4 PASS e right 1 knit f1-5"
    expect send_lines("after", edited)
      == "{exists}; {times(2, place(4))}; {times(2, other_step(3))}"
    expect send_lines("after", "STATUS e").starts_with("OK 6; step 3; ")

    expect send_lines("after", first) == "{exists}; {times(3, place(4))}"
    expect send_lines("after", "AT 4 PASS e right 1 knit f1-5; PASS e left 1 knit f1-5")
      == "OK step 4 empty-passes 0; OK step 5 empty-passes 0"
  })
}

test "another pattern of the same name can't drop my loops or delete my machine" {
  with_server(() => {
    expect send_lines("ann", start_for("s")) == started
    other = "NEW s 5; AT 1 THREAD s 1 red; AT 2 PASS s right 1 tuck f1-5; AT 3 DROP s f1-2"
    expect send_lines("bo", "{other}; BREAK s 1; DELETE s; NEW t 5")
      == "{exists}; {times(5, other_step(1))}; OK"
    expect send("cy", "PASS s left 1 knit f1-5") == "OK step 3 empty-passes 0"
  })
}

test "a wrong width or a missing step shuts a pattern out" {
  with_server(() => {
    expect send_lines("ann", start_for("w")) == started
    expect send_lines("bo", "NEW w 30; AT 1 THREAD w 1 moss") == "{exists}; {other_width(5)}"
    expect send_lines("cy", "NEW w 600; PASS w left 1 knit f1-5")
      == "ERR syntax expected a needle number from 1 to 500; {barred(5)}"
    expect send_lines("di", "NEW w 5; AT 3 PASS w left 1 knit f1-5") == "{exists}; {other_step(1)}"
    expect latest_step("w") == "step 2"
  })
}

test "a pattern whose NEW gives a width that the machine only grew to is shut out" {
  with_server(() => {
    expect not send_lines("ann", widening_pattern()).contains("ERR")
    other = widening_pattern().replace("NEW s 5", each("NEW s 25", "NEW s 30"))
    expect send_lines("bo", "{other}; AT 7 DROP s f1") == "{exists}; {times(7, other_width(5))}"
  })
}

test "a resent pattern has to repeat a widening that was sent by hand" {
  with_server(() => {
    expect send_lines("ann", "{start_for("s")}; WIDEN s 30") == "{started}; OK step 3"
    expect send_lines("bo", "{start_for("s")}; AT 3 DROP s f1")
      == "{exists}; {times(2, place(4))}; {other_step(3)}"
    expect send_lines("bo", "{start_for("s")}; AT 3 WIDEN s 30; AT 4 WIDEN s 40; AT 5 CUT s 1")
      == "{exists}; {times(3, place(4))}; OK step 4; OK step 5"
  })
}

test "an unnumbered pattern doesn't knit on top of itself, but can start over" {
  with_server(() => {
    pattern = "NEW p 5; THREAD p 1 moss; PASS p right 1 tuck f1-5"
    expect send_lines("first", pattern) == started
    expect send_lines("second", pattern) == "{exists}; {times(2, other_step(1))}"
    expect send_lines("third", "DELETE p; {pattern}") == "OK; {started}"
  })
}

test "when two resent patterns race to differ, the loser is shut out" {
  with_server(() => {
    expect send_lines("setup", start_for("s")) == started
    for i in 0..2 { _ = send_lines("client-{i}", start_for("s")) }
    replies = simulate(only: [], () => tasks.map_index(2, i => {
      send_lines("client-{i}", "AT 3 RACK s {i}; AT 4 CUT s 1")
    }))

    expect replies.sorted() == [times(2, other_step(3)), "OK step 3; OK step 4"]
  })
}

test "a NEW that's refused for lack of room is compared with a machine that's made later" {
  with_server(() => {
    news = List.filled_by(1_000, i => "NEW m{i + 1} 5")
    expect send_lines("ann", news.join("; ")) == times(1_000, "OK")
    expect outcomes_of("bo", "NEW x 5; RACK x 1; NEW m1 5") == "full; missing; exists"
    expect send_lines("cy", "DELETE m2; NEW x 5; THREAD x 1 red") == "OK; OK; OK step 1"
    expect send("bo", "AT 1 THREAD x 1 moss") == other_step(1)
  })
}

test "after a malformed NEW, a connection changes only the machines that it has since named" {
  with_server(() => {
    expect send_lines("ann", start_for("s")) == started
    malformed = each("NEW 5 s", "NEW S 5", "NEW s5", "NEW", "at 1 new 5 s")
    steps = "AT 1 THREAD s 1 red; AT 2 PASS s right 1 tuck f1-2; AT 3 DROP s f1-2"
    expect outcomes_of("bo", "{malformed}; {steps}; DELETE s; RACK z 1")
      == "syntax; {times(4, "other")}; missing"
    expect outcomes_of("bo", "BREAK s 1; MEND s") == "other; other"
    expect send_lines("bo", "NEEDLES s") == "OK 5; f1 1; f2 2; f3 3; f4 4; f5 5"

    expect outcomes_of("bo", "NEW y 5; RACK y 1; RACK s 1") == "OK; OK step 1; other"
    expect outcomes_of("bo", "{start_for("s")}; AT 3 RACK s 1") == "exists; place; place; OK step 3"

    // Another one bars it from both again.
    expect outcomes_of("bo", "{malformed}; RACK y 0; RACK s 0") == "syntax; other; other"
  })
}

// ## Breaks in patterns that halt or are sent again

const broken_pass = "BREAK t 1 2; AT 3 PASS t left 1 knit f1-5"
const last_passes = "AT 4 PASS t right 1 knit f1-5; AT 5 PASS t left 1 knit f1-5"
const broke_in_third = "OK; BROKE step 3 empty-passes 0 feeder 1 before f3"

test "a halted pattern doesn't run its later BREAK, and breaks in the right step once it's corrected" {
  with_server(() => {
    rest = "BREAK u 1 2; AT 4 PASS u right 1 knit f1-5; MEND u; AT 5 PASS u left 1 knit f1-5"
    pattern = "{start_for("u")}; AT 3 PASS u left 1 knit *; {rest}"
    (needles, word) = each(("f1-6", "needle"), ("f1-x", "syntax"))
    expect outcomes_of("first", pattern.replace("*", needles))
      == "{started}; {word}; place; place; running; place"

    expect outcomes_of("second", pattern.replace("*", "f1-5")).split_text("; ") == [
      "exists",
      "place",
      "place",
      "OK step 3 empty-passes 0",
      "OK",
      "BROKE step 4 empty-passes 0 feeder 1 before f3",
      "OK step 4",
      "OK step 5 empty-passes 0",
    ]
  })
}

test "a halted pattern can be corrected by hand" {
  with_server(() => {
    expect send_lines("ann", start_for("h")) == started
    expect outcomes_of("ann", "AT 3 PASS h left 1 knit f1-6; BREAK h 1 2") == "needle; place"
    expect outcomes_of("ann", "AT 3 PASS h left 1 knit f1-5; BREAK h 1")
      == "OK step 3 empty-passes 0; OK"
    expect outcomes_of("ann", "AT 4 RACK h 1; MEND h; AT 4 RACK h 1")
      == "stopped; OK step 3; OK step 4"
  })
}

test "a halt holds back the BREAKs of every machine, until each has a step or a NEW" {
  with_server(() => {
    for name in ["a", "b", "c"] { expect send_lines("ann", start_for(name)) == started }
    halt = each("AT 9 RACK a 1", "at 1 RACK z 1", "AT 3 STATUS a", "AT")
    expect send("ann", halt).starts_with("ERR")
    breaks = "BREAK a 1 9; BREAK b 1 9; BREAK c 1 9"
    expect outcomes_of("ann", breaks) == "place; place; place"
    expect outcomes_of("bo", breaks) == "OK; OK; OK"

    // One that wouldn't have run gets its own reason.
    expect outcomes_of("ann", "BREAK z 1; BREAK a 2") == "missing; yarn"
    expect outcomes_of("bo", "BREAK a 1") == "OK"
    expect outcomes_of("ann", "BREAK a 1; MEND a; BREAK a 1") == "stopped; OK step 2; place"

    expect outcomes_of("ann", "RACK b 1; {breaks}") == "OK step 3; place; OK; place"
    expect outcomes_of("ann", "{start_for("c")}; {breaks}") == "exists; place; place; place; OK; OK"

    // A refused step with no number halts nothing.
    expect outcomes_of("ann", "CUT b 2; RACK b x; {breaks}") == "yarn; syntax; place; OK; OK"
  })
}

test "a halt doesn't stop another machine's steps" {
  with_server(() => {
    starts = "{start_for("a")}; {start_for("b")}"
    pattern =
      "{starts}; AT 3 PASS a left 1 knit *; BREAK b 1 2; AT 3 PASS b left 1 knit f1-5; MEND b"
    expect outcomes_of("first", pattern.replace("*", "f1-6"))
      == "{started}; {started}; needle; place; OK step 3 empty-passes 0; running"
    expect outcomes_of("second", pattern.replace("*", "f1-5"))
      == "{times(2, "exists; place; place")}; OK step 3 empty-passes 0; place; place; running"
  })
}

test "a repeat doesn't end a halt" {
  with_server(() => {
    pattern = "{start_for("q")}; AT 3 STATUS q; AT 3 PASS q left 1 knit f1-5"
    expect outcomes_of("first", pattern) == "{started}; syntax; OK step 3 empty-passes 0"
    expect outcomes_of("second", pattern) == "exists; place; place; syntax; place"
    expect outcomes_of("second", "BREAK q 1 2; AT 4 PASS q right 1 knit f1-5; BREAK q 1 2")
      == "place; OK step 4 empty-passes 0; OK"
  })
}

test "a resent pattern doesn't break its yarn again" {
  with_server(() => {
    pattern = "{start_for("k")}; BREAK k 1 2; AT 3 PASS k left 1 knit f1-5; MEND k"
    expect send_lines("first", pattern)
      == "{started}; OK; BROKE step 3 empty-passes 0 feeder 1 before f3; OK step 3"
    expect send_lines("second", "{pattern}; AT 4 PASS k right 1 knit f1-5")
      == "{exists}; {times(4, place(4))}; ERR running no yarn is broken; OK step 4 empty-passes 0"
  })
}

test "a BREAK that was refused is refused again after a crash" {
  with_server(() => {
    sent = "{start_for("t")}; {broken_pass}; BREAK t 1 3; MEND t"
    expect outcomes_of("before", sent) == "{started}; {broke_in_third}; stopped; OK step 3"
    kill()
    start([])
    expect outcomes_of("after", "{sent}; {last_passes}")
      == "exists; {times(5, "place")}; running; OK step 4 empty-passes 0; OK step 5 empty-passes 0"
  })
}

test "a BREAK that was still to come runs after a crash, and can be mended by hand" {
  with_server(() => {
    sent = "{start_for("t")}; {broken_pass}; MEND t"
    expect outcomes_of("before", sent) == "{started}; {broke_in_third}; OK step 3"
    kill()
    start([])

    pattern = "{sent}; BREAK t 1 3; {last_passes}"
    broke = "BROKE step 4 empty-passes 0 feeder 1 before f4"
    expect outcomes_of("after", pattern)
      == "exists; {times(4, "place")}; running; OK; {broke}; stopped"
    expect send("hand", "MEND t") == "OK step 4"
    expect outcomes_of("again", pattern) == "exists; {times(7, "place")}; OK step 5 empty-passes 0"
  })
}

test "a pattern that's mended by hand carries on without the BREAK that was refused" {
  with_server(() => {
    pattern = "{start_for("t")}; {broken_pass}; BREAK t 1 3; {last_passes}"
    expect outcomes_of("first", pattern) == "{started}; {broke_in_third}; stopped; stopped; place"
    expect send("hand", "MEND t") == "OK step 3"
    expect outcomes_of("again", "{pattern}; BREAK t 1")
      == "exists; {times(5, "place")}; OK step 4 empty-passes 0; OK step 5 empty-passes 0; OK"
  })
}

test "a resent BREAK waits for the pattern's own MEND, even after one by hand" {
  with_server(() => {
    pattern = "{start_for("w")}; BREAK w 1 2; AT 3 PASS w left 1 knit f1-5"
    expect outcomes_of("first", pattern) == "{started}; {broke_in_third}"
    expect send("hand", "MEND w") == "OK step 3"
    expect outcomes_of("again", pattern) == "exists; {times(4, "place")}"
    expect outcomes_of("again", "BREAK w 1 3; MEND w; BREAK w 1 3; AT 4 PASS w right 1 knit f1-5")
      == "place; running; OK; BROKE step 4 empty-passes 0 feeder 1 before f4"
  })
}

test "a resent BREAK's count spans passes, and leaves out skips" {
  with_server(() => {
    (loops, fourth, mend, last_break) = each(
      (8, "BROKE step 4 empty-passes 0 feeder 1", "OK step 4", "place"),
      (9, "OK step 4 empty-passes 0", "running", "OK"),
    )
    passes = "AT 3 PASS k left 1 knit f1-3 skip f4-5; AT 4 PASS k right 1 knit f1-5"
    pattern = "{start_for("k")}; BREAK k 1 {loops}; {passes}"
    expect outcomes_of("first", pattern) == "{started}; OK; OK step 3 empty-passes 0; {fourth}"
    expect outcomes_of("hand", "MEND k") == mend
    expect outcomes_of("again", "{pattern}; BREAK k 1 1")
      == "exists; {times(5, "place")}; {last_break}"
  })
}

test "a BREAK with no count halts its pattern each time that it's sent" {
  with_server(() => {
    pattern = "{start_for("s")}; BREAK s 1; AT 3 PASS s left 1 knit f1-5"
    expect outcomes_of("first", pattern) == "{started}; OK; stopped"
    expect send("hand", "MEND s") == "OK step 2"
    expect outcomes_of("again", pattern) == "exists; place; place; OK; stopped"
  })
}

test "a caught-up caller can break the yarn again once another has mended it" {
  with_server(() => {
    expect send_lines("ann", start_for("t")) == started
    expect outcomes_of("bo", "{start_for("t")}; {broken_pass}")
      == "exists; place; place; {broke_in_third}"
    for _ in 0..2 {
      expect send("ann", "MEND t") == "OK step 3"
      expect send("bo", "BREAK t 1") == "OK"
    }
  })
}

// ## Random callers

test "a pattern whose NEW is refused only changes fabric that it would have made" (seed: u64) {
  set_time_limit(120s)
  with_server(() => callers.expect_own_fabric(random_traffic(seed), send))
}

test "after any malformed NEW, a connection changes no machine that it hasn't named" (seed: u64) {
  set_time_limit(120s)
  with_server(() => callers.expect_only_named_machines(random_traffic(seed), send))
}

test "callers who share machines get the replies that the model of catching up gives" (seed: u64) {
  set_time_limit(120s)
  with_server(() => _ = callers.expect_model_replies(random_traffic(seed), send))
}

test "the random callers are shut out in every way" {
  set_time_limit(120s)
  var replies = Set<Text>()
  for seed in 0..30 {
    with_server(
      () => replies.add_all(callers.expect_model_replies(random_traffic(u64(seed)), send))
    )
  }

  expect replies.has_all(Set.of([other_width(20), other_step(1), other_step(3), other_machine]))
  expect replies.has(barred(20))
}
