// The yarn between two loops, which is what limits how far the beds can shift.
import ./needles { Needle, Rack }

pub const max_stretch = 2 * needles.max_rack

// How many needle widths longer than it was laid a yarn's strand can be pulled.
pub type Stretch = Int where 0 <= it <= max_stretch

// This is more than the distance between any two needles, plus any stretch.
const max_reach = needles.max_width + 2 * needles.max_rack + max_stretch

pub type Reach = Int where 0 <= it <= max_reach

// Each end hangs from a needle, either on one of its loops or in the fabric below them.
pub data Strand { from: Needle, to: Needle, reach: Reach }

pub fn Strand.span(self, rack: Rack) -> Int { needles.distance(@from, @to, rack) }

pub fn Strand.ends_at(self, needle: Needle) -> Bool { @from == needle or @to == needle }

// A stitch lowers the end that hangs from its needle by a row, which gives it more reach. Returns
// none once the strand is so slack that nothing could pull it tight.
pub fn Strand.after_knit(self, needle: Needle) -> Strand? {
  if not @ends_at(needle) { return self }
  Strand { ..self, reach: try Reach.of(@reach + 1) }
}

// Returns none if both ends now hang from one needle, since they can never be parted again.
pub fn Strand.after_transfer(self, from: Needle, to: Needle) -> Strand? {
  moved = Strand {
    from: if @from == from { to } else { @from },
    to: if @to == from { to } else { @to },
    reach: @reach,
  }

  if moved.from == moved.to { none } else { moved }
}

// ## For claims

// The reach between needles that no strand joins.
pub const unlimited: Int = max_reach

// So letting go of a strand that reaches that far never allows a shift that it would have stopped.
claim every a: Needle, b: Needle, rack: Rack { needles.distance(a, b, rack) <= unlimited }

pub spec fn Strand.joins(self, a: Needle, b: Needle) -> Bool {
  (@from == a and @to == b) or (@from == b and @to == a)
}

pub spec fn has_one_per_pair(strands: [Strand]) -> Bool {
  every a: Needle, b: Needle { strands.count(it => it.joins(a, b)) <= 1 }
}

// How far apart two needles may be pulled, which is the reach of the tightest strand between them.
pub spec fn tightest(strands: [Strand], a: Needle, b: Needle) -> Int {
  opaque

  claim 0 <= result <= unlimited
  claim every it in strands {
    if it.joins(a, b) { result <= it.reach }
  }

  claim result == unlimited or any it in strands { it.joins(a, b) and result == it.reach }

  last = strands.last() else return unlimited
  others = tightest(strands[..strands.size - 1], a, b)
  if last.joins(a, b) { min(others, last.reach) } else { others }
}
