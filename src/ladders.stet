// Finds the loops that are undone, by following each drop down through the stitches that it held.
import ./names { Name }
import ./state { State }

// The result is indexed by a loop's id, and covers the loops made in the first step or later. It
// reads back from the machine's latest step, so a stitch is always decided before those it holds.
pub fn undone_since(state: State, name: Name, first: Int) -> List<Bool> {
  job = state.job(name)
  var is_undone = List.filled(job.machine.beds.made + 1, false)
  for row in state.courses_between(name, first, job.steps).reversed() {
    for mark in row.value().marks {
      match mark.effect {
        :drop(dropped) => for it in dropped { is_undone[it.id] = true }
        :knit(made, held) => for it in held { is_undone[it.id] = is_undone[made] }
        :tuck(_, _) | :skip | :transfer(_) | :fasten(_) => {}
      }
    }
  }

  is_undone
}
