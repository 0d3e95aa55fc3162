// Parses a line into a request. README.md lists the commands.
import ./carriage { Side }
import ./feeders { FeederNumber }
import ./names { Name }
import ./needles { Number }
import ./refusal { Refusal }
import ./steps { Step, Work, YarnPass }
import ./words

const default_stretch = 2

pub type Request = query(Query) | command(machine: Name, command: Command)

pub type Query =
  | list
  | status(Name)
  | needles(Name)
  | course(Name, step: Int)
  | chart(Name, first_step: Int, last_step: Int)
  | inspect(Name)

pub type Command =
  | create(width: Number)
  | delete
  | step(Step, number: Int?, wording: Text)
  | break_yarn(FeederNumber, after_loops: Size)
  | mend

table Verb | usage: Str {
  new      | "NEW machine needles"
  delete   | "DELETE machine"
  list     | "LIST"
  status   | "STATUS machine"
  needles  | "NEEDLES machine"
  course   | "COURSE machine step"
  chart    | "CHART machine [first-step last-step]"
  inspect  | "INSPECT machine"
  thread   | "THREAD machine feeder yarn [stretch]"
  cut      | "CUT machine feeder"
  rack     | "RACK machine position"
  pass     | "PASS machine [rack position] left|right feeder action needles ..."
  transfer | "TRANSFER machine [rack position] needles ..."
  drop     | "DROP machine [rack position] needles ..."
  fasten   | "FASTEN machine feeder needles ..."
  widen    | "WIDEN machine needles"
  at       | "AT step, and then THREAD, CUT, RACK, PASS, TRANSFER, DROP, FASTEN or WIDEN"
  break    | "BREAK machine feeder [after-loops]"
  mend     | "MEND machine"
}

pub fn parse(line: [u8]) -> Request {
  all = (line.utf8() else fail Refusal.unknown_command).words().list()
  if parse_verb(all) is not :at { return parse_request(all) }

  if all.size < 3 { fail Refusal.malformed(Verb.at.usage) }
  :command(name, :step(step, _, wording)) =
    parse_request(all[2..]) else fail Refusal.malformed(Verb.at.usage)
  :command(name, :step(step, words.step_number(all[1]), wording))
}

// These two don't mind what else is wrong with the line.
pub fn is_numbered(line: [u8]) -> Bool { has_verb_at(line, 0, :at) }

pub fn looks_like_new(line: [u8]) -> Bool {
  has_verb_at(line, if is_numbered(line) { 2 } else { 0 }, :new)
}

fn has_verb_at(line: [u8], at: Size, verb: Verb) -> Bool {
  line.words().get(at) is some(word) and word.equals_no_case_ascii(verb.name)
}

fn parse_verb(all: [Str]) -> Verb {
  first = all.first() else fail Refusal.unknown_command
  Verb.from_name(first.lower_ascii()) else fail Refusal.unknown_command
}

fn parse_request(all: [Str]) -> Request {
  verb = parse_verb(all)
  if verb is :list and all.size == 1 { return :query(:list) }

  name = words.name(all.get(1) else fail Refusal.malformed(verb.usage))
  match (verb, all[2..]) {
    (:new, [width]) => :command(name, :create(words.number(width)))
    (:delete, []) => :command(name, :delete)
    (:break, [feeder]) => :command(name, :break_yarn(words.feeder(feeder), 0))
    (:break, [feeder, loops]) =>
      :command(name, :break_yarn(words.feeder(feeder), words.loop_count(loops)))
    (:mend, []) => :command(name, :mend)
    (:status, []) => :query(:status(name))
    (:needles, []) => :query(:needles(name))
    (:course, [step]) => :query(:course(name, words.step_number(step)))
    (:chart, []) => :query(:chart(name, 1, Int.max_value()))
    (:chart, [from, to]) => :query(:chart(name, words.step_number(from), words.step_number(to)))
    (:inspect, []) => :query(:inspect(name))
    else => :command(name, :step(parse_step(verb, all[2..]), none, all.join(" ")))
  }
}

fn parse_step(verb: Verb, args: [Str]) -> Step {
  match (verb, args) {
    (:thread, [feeder, yarn]) => :thread(words.feeder(feeder), words.name(yarn), default_stretch)
    (:thread, [feeder, yarn, stretch]) =>
      :thread(words.feeder(feeder), words.name(yarn), words.stretch(stretch))
    (:cut, [feeder]) => :cut(words.feeder(feeder))
    (:rack, [position]) => :shift(words.rack(position))
    (:fasten, [feeder, ..]) => :fasten(words.feeder(feeder), words.needle_set(args[1..]))
    (:widen, [width]) => :widen(words.number(width))
    (:pass | :transfer | :drop, ["rack", position, ..]) =>
      :pass(words.rack(position), parse_work(verb, args[2..]))
    else => :pass(none, parse_work(verb, args))
  }
}

fn parse_work(verb: Verb, args: [Str]) -> Work {
  match (verb, args) {
    (:pass, [side, feeder, _, ..]) => :yarn(YarnPass {
      toward: Side.from_name(side) else fail Refusal.malformed("left or right"),
      feeder: words.feeder(feeder),
      actions: words.actions(args[2..]),
    })
    (:transfer, _) => :transfer(words.needle_set(args))
    (:drop, _) => :drop(words.needle_set(args))
    else => fail Refusal.malformed(verb.usage)
  }
}
