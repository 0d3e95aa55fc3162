// Finds the decreases, which are the stitches that were knitted through two or more others. A loop
// that was tucked beside a stitch isn't one more, and only the course that made it says so.
import ./beds { LoopId }
import ./names { Name }
import ./state { State }

// Both steps are included. It reads back before the first only as far as it has to.
pub fn decreases_between(state: State, name: Name, first: Int, last: Int) -> Set<LoopId> {
  var found = Set<LoopId>()

  // A needle's oldest loop is always a stitch. These are the others, with the loops that hold them.
  var undecided = Map<LoopId, LoopId>()
  for row in state.courses_between(name, 1, last).reversed() {
    is_wanted = row.key().1 >= first
    if not is_wanted and undecided.is_empty() { break }

    row.read(course => {
      for mark in course.marks {
        match mark.effect {
          :tuck(made, false) => _ = undecided.swap_remove(made)
          :tuck(made, true) | :knit(made, _) => {
            if undecided.swap_remove(made) is some(holder) { found.add(holder) }
          }
          :skip | :transfer(_) | :drop(_) | :fasten(_) => {}
        }

        if is_wanted and mark.effect is :knit(made, held) {
          for it in held[1..] { undecided[it.id] = made }
        }
      }
    })
  }

  found
}
