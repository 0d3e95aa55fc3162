// Why a request was refused. A refused request changes nothing.

pub type Refusal = unknown_command | malformed(expected: Text) | name_taken | too_many_machines

// Returns a word for programs to match, followed by an explanation for people.
pub fn Refusal.describe(self) -> Text {
  match self {
    :unknown_command => "unknown there's no such command"
    :malformed(expected) => "syntax expected {expected}"
    :name_taken => "exists a machine already has that name"
    :too_many_machines => "full the server has no room for another machine"
  }
}
