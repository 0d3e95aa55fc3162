// Finds the loops that are undone, by going back through a machine's courses from its latest. A
// needle's loops are knitted, moved or let go together, so it's enough to follow the needles.
import ./courses { Course }
import ./needles { max_width, Needle }

// By listing place, whether the loops that a needle has at this point are dropped later, or held by
// a stitch that's undone. It means nothing for a needle that's empty.
pub type LaterDrops { is_undone: List<Bool> = List.filled(2 * max_width + 1, false) }

pub fn LaterDrops.new() -> LaterDrops { LaterDrops {} }

pub fn LaterDrops.will_undo(self, needle: Needle) -> Bool { @is_undone[needle.listing_place()] }

// Moves from just after the course to just before it.
pub fn LaterDrops.go_back_over(edit self, course: Course) {
  for mark in course.marks {
    place = mark.needle.listing_place()
    match mark.effect {
      :drop(_) => @is_undone[place] = true
      :fasten(_) => @is_undone[place] = false
      :transfer(to) => @is_undone[place] = @will_undo(to)
      :knit(_, _) | :tuck(_, _) | :skip => {}
    }
  }
}
