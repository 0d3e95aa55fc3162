// The two needle beds, the loops that hang on them and the strands between those loops. Other
// modules can't write these fields.
part proofs/beds

import bytes { Bytes }
import ./needles { Needle, Number, Rack }
import ./refusal { Refusal }
import ./strands { has_one_per_pair, Strand, Stretch, tightest, unlimited }

pub const max_loops_per_needle = 4

// Loops are numbered from 1, in the order that they're made.
pub type LoopId = Size

pub data Loop { id: LoopId, needle: Needle, formed_on: Number }

fn Loop.after_transfer(self, from: Needle, to: Needle) -> Loop {
  if @needle == from { Loop { ..self, needle: to } } else { self }
}

pub type Beds {
  pub readonly width: Number,
  pub readonly rack: Rack = 0,
  pub readonly loops: List<Loop> = [],  // The loops that are on needles, oldest first.
  pub readonly strands: List<Strand> = [],
  pub readonly made: Size = 0,
  pub readonly held: Size = 0,
  pub readonly dropped: Size = 0,
}
  // Every loop that was ever made is on a needle, held by a later stitch or dropped.
  claim @made == @loops.size + @held + @dropped

  // No loop is on the beds twice, and a new one never gets the id of one that's there.
  claim every at in 1..@loops.size { @loops[at - 1].id < @loops[at].id }
  claim every it in @loops { it.id <= @made }

  // The beds are never farther apart than the yarn between them can stretch.
  claim every strand in @strands { strand.span(@rack) <= strand.reach }

  // No loop ever hangs off the end of a bed, or overfills a hook.
  claim every method except [add_loop] {
    if (old self).holds_its_loops() { @holds_its_loops() }
  }

  // Strands don't pile up between two needles, however long the fabric gets.
  claim every method {
    if has_one_per_pair((old self).strands) { has_one_per_pair(@strands) }
  }

pub Beds is Bytes

pub fn Beds.new(width: Number) -> Beds {
  claim result.holds_its_loops() and has_one_per_pair(result.strands)

  Beds { width }
}

pub spec fn Beds.holds_its_loops(self) -> Bool {
  every needle: Needle {
    @on(needle).size <= if needle.number <= @width { 4 } else { 0 }
  }
}

pub type Tally = made | held | dropped

pub fn Beds.tally(self, kind: Tally) -> Size {
  match kind {
    :made => @made
    :held => @held
    :dropped => @dropped
  }
}

pub spec fn copies(loops: [Loop], id: Int) -> Int { loops.count(it => it.id == id) }

// Each loop that was on the beds before, or has been made since, is now in exactly one place.
// That's on the beds or among those released. No other loop has appeared.
pub spec fn accounts_for(before: Beds, after: Beds, released: [Loop]) -> Bool {
  before.made <= after.made and every id: Int {
    copies(after.loops, id) + copies(released, id)
      == copies(before.loops, id) + if before.made < id <= after.made { 1 } else { 0 }
  }
}

pub proof fn no_loop_is_in_two_places(beds: Beds, id: Int) { claim copies(beds.loops, id) <= 1 }

pub spec fn Beds.on(self, needle: Needle) -> [Loop] { @loops.filter(it => it.needle == needle) }

pub spec fn same_elsewhere(before: Beds, after: Beds, needle: Needle) -> Bool {
  every other: Needle { other == needle or after.on(other) == before.on(other) }
}

pub spec fn new_loop(id: LoopId, needle: Needle) -> Loop {
  Loop { id, needle, formed_on: needle.number }
}

pub spec fn Beds.reach(self, a: Needle, b: Needle) -> Int { tightest(@strands, a, b) }

pub fn Beds.loops_on(self, needle: Needle) -> List<Loop> {
  claim result == @on(needle)

  @loops.filter(it => it.needle == needle)
}

pub fn Beds.count_on(self, needle: Needle) -> Size {
  claim result == @on(needle).size

  @loops.count(it => it.needle == needle)
}

pub fn Beds.check_has(self, needle: Needle) {
  if needle.number > @width { fail Refusal.no_needle(needle) }
}

// Lays a new loop in the needle's hook, beside any that are there.
pub fn Beds.tuck(edit self, needle: Needle) {
  claim succeeds == (needle.number <= @width and (old self).on(needle).size < 4)
  claim if succeeds {
    @on(needle) == (old self).on(needle) + [new_loop(@made, needle)]
  }

  claim same_elsewhere(old self, self, needle)
  claim if succeeds {
    accounts_for(old self, self, []) and @dropped == old @dropped
  }

  claim @strands == old @strands

  @check_has(needle)
  if @count_on(needle) >= max_loops_per_needle { fail Refusal.overfull(needle) }
  @add_loop(needle)
}

// Pulls a new loop through those on the needle, and returns the ones that it now holds.
pub fn Beds.knit(edit self, needle: Needle) -> List<Loop> {
  claim succeeds == (needle.number <= @width and (old self).on(needle).size > 0)
  claim if succeeds {
    result == (old self).on(needle) and @on(needle) == [new_loop(@made, needle)]
  }

  claim same_elsewhere(old self, self, needle)
  claim if succeeds {
    accounts_for(old self, self, result) and @dropped == old @dropped
  }

  // The yarn that hangs from this needle gains one needle width, and no other yarn changes.
  claim if succeeds {
    every a: Needle, b: Needle {
      @reach(a, b)
        == min((old self).reach(a, b) + if needle == a or needle == b { 1 } else { 0 }, unlimited)
    }
  }

  @check_has(needle)
  if @count_on(needle) == 0 { fail Refusal.empty_needle(needle) }
  held = take_off(edit @loops, needle)
  @held += held.size
  proof strands.knitting_adds_none(@strands, needle)
  @strands = @strands.filter_map(it => it.after_knit(needle))
  @add_loop(needle)
  held
}

// Removes the needle's loops from the list, and returns them.
fn take_off(edit loops: List<Loop>, needle: Needle) -> List<Loop> {
  claim result == (old loops).filter(it => it.needle == needle)
  claim loops == (old loops).filter(it => it.needle != needle)
  claim every other: Needle {
    loops.filter(it => it.needle == other)
      == if other == needle { [] } else { (old loops).filter(it => it.needle == other) }
  }

  claim loops.size + result.size == (old loops).size
  claim every id: Int {
    copies(loops, id) + copies(result, id) == copies(old loops, id)
  }

  var taken = List<Loop>(), kept = List<Loop>()
  for it in loops {
    if it.needle == needle { taken.push(it) } else { kept.push(it) }
  }

  loops = kept
  taken
}

fn Beds.add_loop(edit self, needle: Needle) {
  @made += 1
  @loops.push(Loop { id: @made, needle, formed_on: needle.number })
}

// Lets go of the needle's loops on purpose, and returns them.
pub fn Beds.drop(edit self, needle: Needle) -> List<Loop> {
  claim succeeds == (needle.number <= @width)
  claim if succeeds { result == (old self).on(needle) and @on(needle) == [] }
  claim same_elsewhere(old self, self, needle)
  claim if succeeds { accounts_for(old self, self, result) }

  // The yarn that hung from this needle goes slack, and no other yarn changes.
  claim if succeeds {
    every a: Needle, b: Needle {
      @reach(a, b) == if needle == a or needle == b { unlimited } else { (old self).reach(a, b) }
    }
  }

  @check_has(needle)
  dropped = take_off(edit @loops, needle)
  @dropped += dropped.size
  @strands.retain(it => not it.ends_at(needle))
  dropped
}

// Takes the needle's loops off on a yarn's tail, which holds them as a last stitch. Returns them.
pub fn Beds.fasten(edit self, needle: Needle) -> List<Loop> {
  claim succeeds == ((old self).on(needle).size > 0)
  claim if succeeds { result == (old self).on(needle) and @on(needle) == [] }
  claim same_elsewhere(old self, self, needle)
  claim if succeeds {
    accounts_for(old self, self, result) and @dropped == old @dropped
  }

  // The yarn that hung from this needle goes slack, and no other yarn changes.
  claim if succeeds {
    every a: Needle, b: Needle {
      @reach(a, b) == if needle == a or needle == b { unlimited } else { (old self).reach(a, b) }
    }
  }

  if @count_on(needle) == 0 { fail Refusal.nothing_to_fasten(needle) }
  held = take_off(edit @loops, needle)
  @held += held.size
  @strands.retain(it => not it.ends_at(needle))
  held
}

// Hands the needle's loops to the one that faces it, and returns that needle.
pub fn Beds.transfer(edit self, from: Needle) -> Needle {
  claim succeeds
    == (from.number <= @width
      and from.facing(@rack, @width) is some(to)
      and (old self).on(from).size + (old self).on(to).size <= 4)
  claim if succeeds {
    every other: Needle {
      other == from or other == result or @on(other) == (old self).on(other)
    }
  }

  claim if succeeds { result == from.facing(@rack, @width) }
  claim if succeeds {
    @loops == (old @loops).map(it => it.after_transfer(from, result))
  }

  claim if succeeds {
    accounts_for(old self, self, []) and @dropped == old @dropped
  }

  // The yarn goes with the loops. The tighter counts where both needles were joined to another.
  claim if succeeds {
    every a: Needle, b: Needle {
      if a != b {
        @reach(a, b) == strands.tightest_after_transfer(old @strands, a, b, from, result)
      }
    }
  }

  @check_has(from)
  to = from.facing(@rack, @width) else fail Refusal.nothing_facing(from)
  if @count_on(from) + @count_on(to) > max_loops_per_needle { fail Refusal.overfull(to) }
  prove every other: Needle {
    other == from
      or other == to
      or @loops.map(it => it.after_transfer(from, to)).filter(it => it.needle == other)
        == @on(other)
  }

  proof moving_loops(@loops, from, to, to)
  @loops = @loops.map(it => it.after_transfer(from, to))
  strands.transfer(edit @strands, from, to)
  to
}

// Records the yarn that a feeder has just laid from one needle's loop to another's.
pub fn Beds.join(edit self, from: Needle, to: Needle, stretch: Stretch) {
  // It limits these two needles, unless they have a tighter one, and nothing is loosened.
  claim every a: Needle, b: Needle {
    @reach(a, b)
      == if a != b and ((a == from and b == to) or (a == to and b == from)) {
        min((old self).reach(a, b), needles.distance(from, to, @rack) + stretch)
      } else {
        (old self).reach(a, b)
      }
  }

  if from == to { return }
  laid = Strand { from, to, reach: needles.distance(from, to, @rack) + stretch }
  strands.add(edit @strands, laid)
}

pub spec fn Beds.can_shift_to(self, rack: Rack) -> Bool {
  every a: Needle, b: Needle { needles.distance(a, b, rack) <= @reach(a, b) }
}

pub proof fn no_yarn_is_overstretched(beds: Beds) { claim beds.can_shift_to(beds.rack) }

// Slides the back bed.
pub fn Beds.shift(edit self, rack: Rack) {
  claim succeeds == every strand in old @strands { strand.span(rack) <= strand.reach }
  claim succeeds == (old self).can_shift_to(rack)
  claim if succeeds { @rack == rack } else { @rack == old @rack }
  claim @strands == old @strands and @loops == old @loops

  if @strands.first_where(it => it.span(rack) > it.reach) is some(tight) {
    fail Refusal.overstretched(tight.from, tight.to, tight.span(rack), tight.reach)
  }

  @rack = rack
}

// Adds empty needles at the right-hand end of both beds.
pub fn Beds.widen(edit self, width: Number) {
  if width <= @width { fail Refusal.not_wider(@width) }
  @width = width
}
