// Why a request was refused. A refused request changes nothing.
import ./feeders { FeederNumber }
import ./needles { Needle, Number }

pub type Refusal =
  | unknown_command
  | malformed(expected: Text)
  | no_line_ending
  | named_twice(Needle)
  | no_machine
  | no_course
  | name_taken
  | too_many_machines
  | pattern_too_long
  | no_needle(Needle)
  | not_wider(width: Number)
  | empty_needle(Needle)
  | nothing_to_fasten(Needle)
  | overfull(Needle)
  | nothing_facing(Needle)
  | overstretched(from: Needle, to: Needle, span: Int, reach: Int)
  | long_float(from: Needle, to: Needle)
  | head_on(from: Needle, to: Needle)
  | trailing_yarn(Needle, FeederNumber)
  | threaded(FeederNumber)
  | unthreaded(FeederNumber)
  | stopped(FeederNumber)
  | not_stopped
  | wrong_place(next_step: Int)
  // A resent step that the machine has taken already. Its reply is that of `wrong_place`, but it
  // doesn't halt its pattern, and it counts toward catching up.
  | repeated(next_step: Int)
  | shut_out(Mismatch)
  | barred(width: Number)

// Why a machine isn't the one that a pattern would have made.
pub type Mismatch = width(Number) | step(Int) | replaced

// Returns a word for programs to match, followed by an explanation for people.
pub fn Refusal.describe(self) -> Text {
  match self {
    :unknown_command => "unknown there's no such command"
    :malformed(expected) => "syntax expected {expected}"
    :no_line_ending => "syntax the last line had no line ending, and wasn't run"
    :named_twice(needle) => "syntax {needle} is named twice"
    :no_machine => "missing there's no such machine"
    :no_course => "missing there's no pass at that step"
    :name_taken => "exists a machine already has that name"
    :too_many_machines => "full the server has no room for another machine"
    :pattern_too_long => "full this machine has no room for more of its pattern"
    :no_needle(needle) => "needle {needle} is past the end of the bed"
    :not_wider(width) => "needle the machine's width is already {width}"
    :empty_needle(needle) => "drop {needle} has no loop to knit through, so tuck on it first"
    :nothing_to_fasten(needle) => "drop {needle} has no loop to fasten"
    :overfull(needle) => "drop {needle} would have more loops than its hook can hold"
    :nothing_facing(needle) => "drop no needle faces {needle}"
    :overstretched(from, to, span, reach) =>
      "stretch the yarn from {from} to {to} would span {span} needles, and can span {reach}"
    :long_float(from, to) =>
      "snag the yarn from {from} to {to} would float past more than {feeders.max_float} needles"
    :head_on(from, to) => "snag {from} and {to} would transfer into each other"
    :trailing_yarn(needle, feeder) => "snag {needle} would catch the yarn from feeder {feeder}"
    :threaded(feeder) => "yarn feeder {feeder} already has yarn"
    :unthreaded(feeder) => "yarn feeder {feeder} has no yarn"
    :stopped(feeder) => "stopped the yarn from feeder {feeder} has to be mended first"
    :not_stopped => "running no yarn is broken"
    :wrong_place(next_step) | :repeated(next_step) => "place the next step is {next_step}"
    :shut_out(:width(width)) => "other this pattern wouldn't have made a machine of width {width}"
    :shut_out(:step(step)) => "other this pattern didn't repeat the machine's step {step}"
    :shut_out(:replaced) =>
      "other the machine was replaced, and this pattern didn't repeat it from step 1"
    :barred(width) =>
      "other a NEW was malformed, and none since has named this machine of width {width}"
  }
}
