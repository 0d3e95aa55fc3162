// What the model in model.tests can be asked, and the lines that ask a server's machine m the same.

pub data Hook { is_back: Bool, number: Int }

pub fn Hook.word(self) -> Text { "{if @is_back { "b" } else { "f" }}{@number}" }

pub type Move =
  | thread(feeder: Int, yarn: Text, stretch: Int)
  | cut(feeder: Int)
  | shift(rack: Int)
  | pass(rack: Int?, is_rightward: Bool, feeder: Int, actions: Map<Hook, Text>)
  | transfer(rack: Int?, hooks: List<Hook>)
  | drop(rack: Int?, hooks: List<Hook>)
  | fasten(feeder: Int, hooks: List<Hook>)
  | widen(width: Int)

// `at` is the number that follows AT, if the line has one.
pub type Request = step(at: Int?, move: Move) | break_yarn(feeder: Int, after_loops: Int) | mend

fn hook_words(hooks: [Hook]) -> Text { hooks.map(hook => hook.word()).join(" ") }

fn rack_words(rack: Int?) -> Text {
  if rack is some(it) { " rack {it}" } else { "" }
}

pub fn side_word(is_right: Bool) -> Str {
  if is_right { "right" } else { "left" }
}

fn Move.line(self) -> Text {
  match self {
    :thread(feeder, yarn, stretch) => "THREAD m {feeder} {yarn} {stretch}"
    :cut(feeder) => "CUT m {feeder}"
    :shift(rack) => "RACK m {rack}"
    :pass(rack, is_rightward, feeder, actions) => {
      work = actions.map((hook, action) => "{action} {hook.word()}").join(" ")
      "PASS m{rack_words(rack)} {side_word(is_rightward)} {feeder} {work}"
    }
    :transfer(rack, hooks) => "TRANSFER m{rack_words(rack)} {hook_words(hooks)}"
    :drop(rack, hooks) => "DROP m{rack_words(rack)} {hook_words(hooks)}"
    :fasten(feeder, hooks) => "FASTEN m {feeder} {hook_words(hooks)}"
    :widen(width) => "WIDEN m {width}"
  }
}

pub fn Request.line(self) -> Text {
  match self {
    :step(some(at), move) => "AT {at} {move.line()}"
    :step(none, move) => move.line()
    :break_yarn(feeder, after_loops) => "BREAK m {feeder} {after_loops}"
    :mend => "MEND m"
  }
}

pub fn Request.verb(self) -> Text {
  line = if self is :step(_, move) { move.line() } else { @line() }
  line.cut(' ').0
}
