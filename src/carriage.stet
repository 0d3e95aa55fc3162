// The carriage crosses the whole machine on each pass, so it always rests at one side.

pub type Side = left | right

pub fn Side.opposite(self) -> Side {
  match self {
    :left => :right
    :right => :left
  }
}

// How many empty passes have to come before a pass toward a side. A feeder that isn't ready is
// carried back by the last of them, so it needs one even if the carriage is ready.
pub table empty_passes(carriage: Side, toward: Side, is_feeder_ready: Bool) -> Size {
  :left  | :left  | _     => 1
  :right | :right | _     => 1
  _      | _      | true  => 0
  _      | _      | false => 2
}
