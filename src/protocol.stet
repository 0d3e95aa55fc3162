// Parses a line into a request. README.md lists the commands.
import ./names { Name }
import ./needles { Number }
import ./refusal { Refusal }

pub type Request = command(machine: Name, command: Command)

pub type Command = create(width: Number)

table Verb | usage: Str {
  new      | "NEW machine needles"
}

pub fn parse(line: [u8]) -> Request {
  words = (line.utf8() else fail Refusal.unknown_command).words().list()
  first = words.first() else fail Refusal.unknown_command
  verb = Verb.from_name(first.lower_ascii()) else fail Refusal.unknown_command
  match (verb, words[1..]) {
    (:new, [name, width]) => :command(parse_name(name), :create(parse_number(width)))
    else => fail Refusal.malformed(verb.usage)
  }
}

fn parse_name(word: Str) -> Name {
  Name.of(word) else fail Refusal.malformed("a name of up to {names.max_size} of a-z, 0-9 and -")
}

fn parse_in_range(word: Str, what: Str, low: Int, high: Int) -> Int {
  claim if succeeds { low <= result <= high }

  if word.to_int() is some(number) and low <= number <= high { return number }
  fail Refusal.malformed("{what} from {low} to {high}")
}

fn parse_number(word: Str) -> Number {
  parse_in_range(word, "a needle number", 1, needles.max_width)
}
