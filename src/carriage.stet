// The carriage crosses the whole machine on each pass, so it always rests at one side.

pub type Side = left | right

pub fn Side.opposite(self) -> Side {
  match self {
    :left => :right
    :right => :left
  }
}

// How many empty passes have to come before a pass toward a side. A feeder that isn't ready is
// carried back by the last of them, so it needs one even if the carriage is ready.
pub table empty_passes(carriage: Side, toward: Side, is_feeder_ready: Bool) -> Size {
  :left  | :left  | _     => 1
  :right | :right | _     => 1
  _      | _      | true  => 0
  _      | _      | false => 2
}

// Whether a pass can start after that many empty ones, each of which takes the carriage across.
spec fn can_start_after(count: Int, carriage: Side, toward: Side, is_feeder_ready: Bool) -> Bool {
  spec is_at_start = (count % 2 == 0) == (carriage != toward)
  is_at_start and (is_feeder_ready or count > 0)
}

// That many empty passes are enough, and no fewer would do.
pub spec fn is_fewest(count: Int, carriage: Side, toward: Side, is_feeder_ready: Bool) -> Bool {
  can_start_after(count, carriage, toward, is_feeder_ready) and every fewer in 0..count {
    not can_start_after(fewer, carriage, toward, is_feeder_ready)
  }
}

claim every carriage: Side, toward: Side, is_feeder_ready: Bool {
  is_fewest(empty_passes(carriage, toward, is_feeder_ready), carriage, toward, is_feeder_ready)
}
