// The two needle beds, and every loop that hangs on them. Other modules can't write these fields.
import ./needles { Needle, Number, Rack }
import ./refusal { Refusal }

pub const max_loops_per_needle = 4

// Loops are numbered from 1, in the order that they're made.
pub type LoopId = Size

pub data Loop { id: LoopId, needle: Needle, formed_on: Number }

pub type Beds {
  pub readonly width: Number,
  pub readonly rack: Rack = 0,
  pub readonly loops: List<Loop> = [],  // The loops that are on needles, oldest first.
  pub readonly made: Size = 0,
  pub readonly held: Size = 0,
  pub readonly dropped: Size = 0,
}
  // Every loop that was ever made is on a needle, held by a later stitch or dropped.
  claim @made == @loops.size + @held + @dropped

pub fn Beds.new(width: Number) -> Beds { Beds { width } }

pub fn Beds.loops_on(self, needle: Needle) -> List<Loop> {
  @loops.filter(it => it.needle == needle)
}

pub fn Beds.count_on(self, needle: Needle) -> Size { @loops.count(it => it.needle == needle) }

pub fn Beds.check_has(self, needle: Needle) {
  if needle.number > @width { fail Refusal.no_needle(needle) }
}

// Lays a new loop in the needle's hook, beside any that are there.
pub fn Beds.tuck(edit self, needle: Needle) {
  @check_has(needle)
  if @count_on(needle) >= max_loops_per_needle { fail Refusal.overfull(needle) }
  @add_loop(needle)
}

// Pulls a new loop through those on the needle, and returns the ones that it now holds.
pub fn Beds.knit(edit self, needle: Needle) -> List<Loop> {
  @check_has(needle)
  held = @loops_on(needle)
  if held.is_empty() { fail Refusal.empty_needle(needle) }
  @loops.retain(it => it.needle != needle)
  @held += held.size
  @add_loop(needle)
  held
}

fn Beds.add_loop(edit self, needle: Needle) {
  @made += 1
  @loops.push(Loop { id: @made, needle, formed_on: needle.number })
}

// Lets go of the needle's loops on purpose, and returns them.
pub fn Beds.drop(edit self, needle: Needle) -> List<Loop> {
  @check_has(needle)
  dropped = @loops_on(needle)
  @loops.retain(it => it.needle != needle)
  @dropped += dropped.size
  dropped
}

// Hands the needle's loops to the one that faces it, and returns that needle.
pub fn Beds.transfer(edit self, from: Needle) -> Needle {
  @check_has(from)
  to = from.facing(@rack, @width) else fail Refusal.nothing_facing(from)
  if @count_on(from) + @count_on(to) > max_loops_per_needle { fail Refusal.overfull(to) }
  @loops = @loops.map(it => if it.needle == from { Loop { ..it, needle: to } } else { it })
  to
}
