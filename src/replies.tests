// Refusals that several files of tests expect, spelled out apart from refusal.stet.

pub const exists = "ERR exists a machine already has that name"

pub fn place(next_step: Int) -> Text { "ERR place the next step is {next_step}" }

pub fn other_width(width: Int) -> Text {
  "ERR other this pattern wouldn't have made a machine of width {width}"
}

pub fn other_step(step: Int) -> Text {
  "ERR other this pattern didn't repeat the machine's step {step}"
}

pub const other_machine =
  "ERR other the machine was replaced, and this pattern didn't repeat it from step 1"

pub fn barred(width: Int) -> Text {
  "ERR other a NEW was malformed, and none since has named this machine of width {width}"
}
