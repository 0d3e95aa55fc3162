// Several callers send random patterns, which are much alike and share their machines' names.
// main.tests runs them against the server.
import random
import ./helpers { send, state_after }
import ./replies { barred, other_machine, other_step, other_width, place }
import ./state { State }

// A NEW has no width if it's malformed. A step's `words` are those after its AT.
type Kind = new(width: Int?) | step(at: Int?, words: Text) | break_yarn | mend | delete

data Line { name: Text, kind: Kind, text: Text }

// ## Random patterns

const machine_names: List<Text> = ["m", "n"]

// The first of each row is the usual one. Some of the others are refused.
const step_choices: List<List<Text>> = [
  ["THREAD * 1 moss", "THREAD * 1 red", "WIDEN * 30"],
  ["PASS * right 1 tuck f1-4", "PASS * right 1 tuck f1-3"],
  ["PASS * left 1 knit f1-3", "PASS * left 1 knit f1-5", "RACK * 1", "WIDEN * 30"],
  ["DROP * f1", "TRANSFER * f1", "CUT * 1", "FASTEN * 1 f1-2", "WIDEN * 40"],
]

fn random_new(edit rng: random.Rng, name: Text) -> Line {
  (width, text): (Int?, Text) = match rng.below(48) {
    0..=3 => (30, "NEW {name} 30")
    4 => (none, "NEW {name} 600")
    5 => (none, "NEW {name}")
    6 => (none, "new {name} 20 wide")
    7 => (none, "AT 1 NEW {name} 20")
    8 => (none, "NEW 20 {name}")
    9 => (none, "NEW {name.upper_ascii()} 20")
    10 => (none, ["NEW {name}20", "NEW"][rng.below(2)])
    else => (20, "NEW {name} 20")
  }

  Line { name, kind: :new(width), text }
}

fn random_step(edit rng: random.Rng, name: Text, number: Int) -> Line {
  choices = step_choices[number - 1]
  words = choices[if rng.below(4) == 0 { rng.below(choices.size) } else { 0 }].replace("*", name)
  at: Int? = match rng.below(16) {
    0 | 1 => none
    2 => rng.below(5)
    else => number
  }

  text = if at is some(it) { "AT {it} {words}" } else { "{words}" }
  Line { name, kind: :step(at, words), text: text.replace(" ", [" ", "  ", "\t"][rng.below(3)]) }
}

fn random_pattern(edit rng: random.Rng) -> List<Line> {
  name = machine_names[if rng.below(6) == 0 { 1 } else { 0 }]
  delete = Line { name, kind: :delete, text: "DELETE {name}" }
  mend = Line { name, kind: :mend, text: "MEND {name}" }
  var lines = List<Line>()
  if rng.below(5) == 0 { lines.push(delete) }
  if rng.below(8) > 0 { lines.push(random_new(edit rng, name)) }
  for number in 1..=rng.below(step_choices.size) + 1 {
    lines.push(random_step(edit rng, name, number))
    match rng.below(12) {
      0 => lines.push(Line { name, kind: :break_yarn, text: "BREAK {name} 1 {rng.below(4)}" })
      1 | 2 => lines.push(mend)
      3 => lines.push(delete)
      else => {}
    }
  }

  lines
}

// Returns lines in the order that they're sent, each with the name of its connection.
pub fn random_traffic(seed: u64) -> List<(Text, Line)> {
  var rng = random.new(seed), traffic = List<(Text, Line)>()
  var unsent = List.filled(3, List<Line>()), connections = List.filled(3, 0), caller = 0
  for _ in 0..150 {
    if rng.below(4) == 0 { caller = rng.below(3) }
    if unsent[caller].is_empty() {
      unsent[caller] = random_pattern(edit rng)
      connections[caller] += rng.below(2)
    }

    traffic.push(("caller-{caller}-{connections[caller]}", unsent[caller].remove(0)))
  }

  traffic
}

// ## Whose fabric it is

// All that decides what's on a machine. The width is the one that its NEW gave.
data Fabric { width: Int, steps: List<Text> = [] }

fn note_reply(edit fabrics: Map<Text, Fabric>, line: Line, reply: Str) {
  if reply.starts_with("ERR") { return }
  match line.kind {
    :new(width) => fabrics[line.name] = Fabric { width: width else panic("a bad NEW was accepted") }
    :step(_, words) => fabrics[line.name].steps.push(words)
    :delete => _ = fabrics.swap_remove(line.name)
    :break_yarn | :mend => {}
  }
}

// A server that has had just one pattern's lines.
data Alone { state: State = State.new(), fabrics: Map<Text, Fabric> = Map() }

// This knows nothing of catching up. It tries each pattern whose NEW is refused on a server of its
// own as well, and the real one may only let it change the same fabric as it has there.
pub fn expect_own_fabric(traffic: [(Text, Line)], ask: fn(Str, Str) -> Text) {
  var fabrics = Map<Text, Fabric>(), refused = Map<(Text, Text), Alone>()
  for (connection, line) in traffic {
    reply = ask(connection, line.text)
    key = (connection, line.name)
    if line.kind is :new(_) {
      if reply == "OK" { refused.swap_remove(key) } else { refused[key] = Alone {} }
    }

    if edit refused.get(key) is some(alone) {
      if not reply.starts_with("ERR") {
        expect fabrics.get(line.name) == alone.fabrics.get(line.name)
      }

      // Breaks don't change the fabric, and a step that had no machine to run on didn't happen.
      had_no_machine = reply.starts_with("ERR missing") or reply.starts_with("ERR stopped")
      if line.kind is not :break_yarn and not had_no_machine {
        note_reply(edit alone.fabrics, line, send(edit alone.state, line.text))
      }
    }

    note_reply(edit fabrics, line, reply)
  }
}

// This doesn't look at what a malformed NEW says, since nobody can tell which machine it meant.
pub fn expect_only_named_machines(traffic: [(Text, Line)], ask: fn(Str, Str) -> Text) {
  var named_since_barred = Map<Text, Set<Text>>()
  for (connection, line) in traffic {
    reply = ask(connection, line.text)
    if line.kind is :new(_) and reply.starts_with("ERR syntax") {
      named_since_barred[connection] = Set()
    } else if edit named_since_barred.get(connection) is some(named) {
      if line.kind is :new(_) { named.add(line.name) }
      expect reply.starts_with("ERR") or named.has(line.name)
    }
  }
}

// ## A model of catching up

// What a connection has sent since its NEW was refused. `alone` has had just those lines.
data Sent {
  width: Int?,
  alone: State,
  steps: List<Text> = [],
  shut_out: Text? = none,
  owes_mend: Bool = false,
}

fn Sent.new(found: Fabric?, width: Int, new_line: Str) -> Sent {
  var sent = Sent { width, alone: state_after([new_line]) }
  if found is some(fabric) and fabric.width != width { sent.shut_out = other_width(fabric.width) }
  sent
}

// Returns whether the yarn breaks in this step.
fn Sent.add_step(edit self, name: Str, words: Text) -> Bool {
  @steps.push(words)
  _ = send(edit @alone, "MEND {name}")
  send(edit @alone, words).starts_with("BROKE")
}

fn Sent.mismatch(self, fabric: Fabric, kind: Kind) -> Text? {
  if @width != fabric.width { return other_width(fabric.width) }
  if fabric.steps.first_items(@steps.size) != @steps { return other_machine }

  next = try fabric.steps.get(@steps.size)
  number = @steps.size + 1
  if kind is :break_yarn | :mend or kind == :step(number, next) { return none }
  other_step(number)
}

// Returns none if the line is to be run as usual.
fn Sent.refusal(edit self, found: Fabric?, line: Line) -> Text? {
  if @shut_out is none { @shut_out = @mismatch(try found, line.kind) }
  if @shut_out is some(reply) { return reply }

  fabric = try found
  if line.kind is :break_yarn | :mend { _ = send(edit @alone, line.text) }
  if line.kind is :mend { @owes_mend = false }
  if fabric.steps == @steps { return none }
  if line.kind is :step(_, words) { @owes_mend = @add_step(line.name, words) }
  place(fabric.steps.size + 1)
}

// What the model remembers of one connection, by the names of machines.
data Connection {
  refused: Map<Text, Sent> = Map(),
  barred: Set<Text> = Set(),
  halted: Set<Text> = Set(),
}

// `server` has had just the lines that the model lets through.
fn Connection.reply_to(edit self, edit server: Alone, line: Line) -> Text {
  if line.kind is :new(_) { @start_afresh(line.name) }
  found = server.fabrics.get(line.name)
  refusal = @refusal(found, line)
  is_repeat = refusal is some(text) and text.starts_with("ERR place")
  reply = refusal else @held_back_break(server, line) else send(edit server.state, line.text)

  if not reply.starts_with("ERR") {
    @note_accepted(line)
  } else if not is_repeat {
    @note_refused(found, line)
  }

  note_reply(edit server.fabrics, line, reply)
  reply
}

fn Connection.start_afresh(edit self, name: Text) {
  @refused.swap_remove(name)
  @barred.swap_remove(name)
  @halted.swap_remove(name)
}

// Returns none unless the connection is barred, shut out or behind.
fn Connection.refusal(edit self, found: Fabric?, line: Line) -> Text? {
  if @barred.has(line.name) { return barred((try found).width) }
  edit sent = @refused.get(line.name) else return none
  sent.refusal(found, line)
}

// Returns none unless the line is a BREAK that would run, but has to wait for a step or a MEND.
fn Connection.held_back_break(self, server: Alone, line: Line) -> Text? {
  must_wait = @halted.has(line.name) or @refused.get(line.name)?.owes_mend == true
  if line.kind is not :break_yarn or not must_wait { return none }

  var trial = copy server.state
  if send(edit trial, line.text) != "OK" { return none }
  place(server.fabrics[line.name].steps.size + 1)
}

fn Connection.note_accepted(edit self, line: Line) {
  if line.kind is :step(_, _) { @halted.swap_remove(line.name) }

  edit sent = @refused.get(line.name) else return
  if line.kind is :delete { sent.width = none }
  if line.kind is :step(_, words) {
    _ = sent.add_step(line.name, words)
    sent.owes_mend = false
  }
}

fn Connection.note_refused(edit self, found: Fabric?, line: Line) {
  if line.text.starts_with("AT") { @halted.extend(machine_names) }
  match line.kind {
    :new(none) => @barred.extend(machine_names)
    :new(some(width)) => @refused[line.name] = Sent(found, width, line.text)
    else => {}
  }
}

// Returns the replies, which are each what the model says.
pub fn expect_model_replies(traffic: [(Text, Line)], ask: fn(Str, Str) -> Text) -> Set<Text> {
  var server = Alone {}, connections = Map<Text, Connection>(), seen = Set<Text>()
  for (name, line) in traffic {
    reply = connections.get_or_insert(name, Connection {}).reply_to(edit server, line)
    expect ask(name, line.text) == reply
    seen.add(reply)
  }

  seen
}
