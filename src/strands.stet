// The yarn between two loops, which is what limits how far the beds can shift.
import ./needles { Needle, Rack }

pub const max_stretch = 2 * needles.max_rack

// How many needle widths longer than it was laid a yarn's strand can be pulled.
pub type Stretch = Int where 0 <= it <= max_stretch

// This is more than the distance between any two needles, plus any stretch.
const max_reach = needles.max_width + 2 * needles.max_rack + max_stretch

pub type Reach = Int where 0 <= it <= max_reach

// Each end hangs from a needle, either on one of its loops or in the fabric below them.
pub data Strand { from: Needle, to: Needle, reach: Reach }

pub fn Strand.span(self, rack: Rack) -> Int { needles.distance(@from, @to, rack) }

pub fn Strand.ends_at(self, needle: Needle) -> Bool { @from == needle or @to == needle }

// A stitch lowers the end that hangs from its needle by a row, which gives it more reach. Returns
// none once the strand is so slack that nothing could pull it tight.
pub fn Strand.after_knit(self, needle: Needle) -> Strand? {
  if not @ends_at(needle) { return self }
  Strand { ..self, reach: try Reach.of(@reach + 1) }
}

// Returns none if both ends now hang from one needle, since they can never be parted again.
pub fn Strand.after_transfer(self, from: Needle, to: Needle) -> Strand? {
  moved = Strand {
    from: if @from == from { to } else { @from },
    to: if @to == from { to } else { @to },
    reach: @reach,
  }

  if moved.from == moved.to { none } else { moved }
}

// Of two strands between the same needles, the looser could never be the first to tear, so only the
// tighter is kept.
pub fn add(edit strands: List<Strand>, strand: Strand) {
  proved require strand.from != strand.to
  claim every a: Needle, b: Needle {
    tightest(strands, a, b)
      == min(tightest(old strands, a, b), if strand.joins(a, b) { strand.reach } else { unlimited })
  }

  claim every it in strands { it == strand or (old strands).has(it) }
  claim if has_one_per_pair(old strands) { has_one_per_pair(strands) }

  match strands.find_where(it => it.ends_at(strand.from) and it.ends_at(strand.to)) {
    some(at) => if strand.reach < strands[at].reach { strands[at] = strand }
    none => strands.push(strand)
  }
}

// Moves the ends that hang from one needle to another, which may already have strands like them.
pub fn transfer(edit strands: List<Strand>, from: Needle, to: Needle) {
  claim every a: Needle, b: Needle {
    if a != b and from != to {
      tightest(strands, a, b) == tightest_after_transfer(old strands, a, b, from, to)
    }
  }

  claim every it in strands {
    (old strands).has(it) or (old strands).any(was => was.after_transfer(from, to) == it)
  }

  claim if has_one_per_pair(old strands) { has_one_per_pair(strands) }

  moving = strands.filter(it => it.ends_at(from) or it.ends_at(to))
  strands.retain(it => not it.ends_at(from) and not it.ends_at(to))
  var arrived = List<Strand>()
  for at, it in moving {
    invariant has_one_per_pair(arrived)
    invariant every moved in arrived {
      moved.ends_at(to) and (old strands).any(was => was.after_transfer(from, to) == moved)
    }

    invariant every was in moving[..at] {
      if was.after_transfer(from, to) is some(moved) {
        tightest(arrived, moved.from, moved.to) <= moved.reach
      }
    }

    if it.after_transfer(from, to) is some(moved) { add(edit arrived, moved) }
  }

  prove every a: Needle, b: Needle {
    strands.count(it => it.joins(a, b)) <= (old strands).count(it => it.joins(a, b))
  }

  prove every a: Needle, b: Needle {
    strands.count(it => it.joins(a, b)) == 0 or arrived.count(it => it.joins(a, b)) == 0
  }

  strands.append(arrived)
}

// ## For claims

// The reach between needles that no strand joins.
pub const unlimited: Int = max_reach

// So letting go of a strand that reaches that far never allows a shift that it would have stopped.
claim every a: Needle, b: Needle, rack: Rack { needles.distance(a, b, rack) <= unlimited }

pub spec fn Strand.joins(self, a: Needle, b: Needle) -> Bool {
  (@from == a and @to == b) or (@from == b and @to == a)
}

pub spec fn has_one_per_pair(strands: [Strand]) -> Bool {
  every a: Needle, b: Needle { strands.count(it => it.joins(a, b)) <= 1 }
}

// How far apart two needles may be pulled, which is the reach of the tightest strand between them.
pub spec fn tightest(strands: [Strand], a: Needle, b: Needle) -> Int {
  opaque

  claim 0 <= result <= unlimited
  claim every it in strands {
    if it.joins(a, b) { result <= it.reach }
  }

  claim result == unlimited or any it in strands { it.joins(a, b) and result == it.reach }

  last = strands.last() else return unlimited
  others = tightest(strands[..strands.size - 1], a, b)
  if last.joins(a, b) { min(others, last.reach) } else { others }
}

pub spec fn tightest_after_transfer(
  strands: [Strand],
  a: Needle,
  b: Needle,
  from: Needle,
  to: Needle,
) -> Int {
  if a == from or b == from { return unlimited }
  if a == to {
    return min(tightest(strands, a, b), tightest(strands, from, b))
  }

  if b == to {
    return min(tightest(strands, a, b), tightest(strands, a, from))
  }

  tightest(strands, a, b)
}

pub proof fn knitting_adds_none(strands: [Strand], needle: Needle) {
  claim every a: Needle, b: Needle {
    strands.filter_map(it => it.after_knit(needle)).count(it => it.joins(a, b))
      <= strands.count(it => it.joins(a, b))
  }
}
