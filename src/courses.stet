// The record of what a pass or a fastening did. A machine's courses, in order, describe all of
// its fabric.
import ./beds { Loop, LoopId, Tally }
import ./carriage { Side }
import ./feeders { FeederNumber }
import ./names { Name }
import ./needles { Needle, Rack }

pub data Course {
  toward: Side?,  // It's none for a fastening, which is done by hand.
  rack: Rack,
  empty_passes: Size = 0,  // How many were added before it.
  yarn: Yarn? = none,
  marks: List<Mark>,  // In the order that they were made.
}

// A whole course isn't its own start.
pub fn Course.is_start_of(self, whole: Course) -> Bool {
  @marks.size < whole.marks.size
    and self == Course { ..whole, marks: copy whole.marks[..@marks.size] }
}

pub data Yarn { feeder: FeederNumber, name: Name }

pub data Mark { needle: Needle, effect: Effect }

pub type Effect =
  | knit(made: LoopId, held: List<Loop>)
  | tuck(made: LoopId, was_empty: Bool)
  | skip
  | transfer(to: Needle)
  | drop(dropped: List<Loop>)
  | fasten(held: List<Loop>)

// How many loops the needle made, held or dropped.
pub fn Mark.tally(self, kind: Tally) -> Size {
  match (kind, @effect) {
    (:made, :knit(_, _) | :tuck(_, _)) => 1
    (:held, :knit(_, loops) | :fasten(loops)) | (:dropped, :drop(loops)) => loops.size
    else => 0
  }
}

pub spec fn tally_of(course: Course?, kind: Tally) -> Int {
  if course is some(it) { it.marks.sum(mark => mark.tally(kind)) } else { 0 }
}

// The loops that came off a needle for good, to be held by the new stitch or the tail, or dropped.
pub spec fn Effect.released(self) -> [Loop] {
  match self {
    :knit(_, held) | :fasten(held) => held
    :drop(dropped) => dropped
    :tuck(_, _) | :skip | :transfer(_) => []
  }
}

pub spec fn released_by(marks: [Mark]) -> [Loop] { marks.flat_map(mark => mark.effect.released()) }
