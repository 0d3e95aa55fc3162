// Parses the words that commands are made of, and says what was expected if it can't.
import ./feeders { FeederNumber }
import ./jobs
import ./names { Name }
import ./needles { Bed, Needle, Number, Rack }
import ./refusal { Refusal }
import ./steps { Action }
import ./strands { Stretch }

pub fn name(word: Str) -> Name {
  Name.of(word) else fail Refusal.malformed("a name of up to {names.max_size} of a-z, 0-9 and -")
}

pub fn in_range(word: Str, what: Str, low: Int, high: Int) -> Int {
  claim if succeeds { low <= result <= high }

  if word.to_int() is some(value) and low <= value <= high { return value }
  fail Refusal.malformed("{what} from {low} to {high}")
}

pub fn number(word: Str) -> Number { in_range(word, "a needle number", 1, needles.max_width) }
pub fn feeder(word: Str) -> FeederNumber { in_range(word, "a feeder", 1, feeders.count) }
pub fn stretch(word: Str) -> Stretch { in_range(word, "a stretch", 0, strands.max_stretch) }

pub fn rack(word: Str) -> Rack {
  in_range(word, "a rack", -needles.max_rack, needles.max_rack)
}

pub fn step_number(word: Str) -> Int {
  word.parse_digits(10) else fail Refusal.malformed("the number of a step")
}

pub fn loop_count(word: Str) -> Size { in_range(word, "a number of loops", 0, jobs.max_marks) }

// Reads "f3", or a range such as "b1-10", or every other needle in it as "b1-10/2".
fn needle_range(word: Str) -> List<Needle> {
  bed = Bed.all.first_where(it => word.starts_with(it.letter))
    else fail Refusal.malformed("needles, such as f3, b1-10 or f1-9/2")
  (ends, stride_word) = word[1..].cut('/')
  (first_word, last_word) = ends.cut('-')
  first = number(first_word)
  last = number(last_word else first_word)
  stride = in_range(stride_word else "1", "a spacing", 1, needles.max_width)

  offset = (last - first).sign() * stride
  List.filled_by((last - first).abs() / stride + 1, i => Needle { bed, number: first + i * offset })
}

pub fn needle_set(ranges: [Str]) -> Set<Needle> {
  if ranges.is_empty() { fail Refusal.malformed("at least one needle") }
  var chosen = Set<Needle>()
  for word in ranges {
    for needle in needle_range(word) {
      if not chosen.add(needle) { fail Refusal.named_twice(needle) }
    }
  }

  chosen
}

// Reads actions that are each followed by their needles, as in "knit f1-3 f5 tuck f4".
pub fn actions(words: [Str]) -> Map<Needle, Action> {
  var chosen = Map<Needle, Action>(), rest = words
  while rest is [first, ..] {
    action = Action.from_name(first) else fail Refusal.malformed("knit, tuck or skip")
    rest = rest[1..]
    end = rest.find_where(word => Action.from_name(word) is not none) else rest.size
    for needle in needle_set(rest[..end]) {
      if chosen.has(needle) { fail Refusal.named_twice(needle) }
      chosen[needle] = action
    }

    rest = rest[end..]
  }

  chosen
}
