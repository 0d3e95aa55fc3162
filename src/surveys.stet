// Counts a machine's loops as secure, live or undone, by going through its courses in order. A
// needle's loops are always knitted, moved or let go together, so all that hangs from one is a
// unit.
import ./courses { Mark }
import ./names { Name }
import ./needles { Needle }
import ./state { State }

// A needle's own loops and all that they hold, with the earliest step that made one of them.
pub data Strip { loops: Size, down_to_step: Int }

pub data Ladder { step: Int, needle: Needle, strip: Strip }

pub type Survey {
  pub readonly made: Size = 0,
  pub readonly secure: Size = 0,
  pub readonly undone: Size = 0,
  pub readonly hanging: Map<Needle, Strip> = Map(),
  pub readonly ladders: List<Ladder> = [],  // In the order that they were dropped.
}

pub fn Survey.new(state: State, name: Name) -> Survey {
  var survey = Survey {}
  for row in state.courses_between(name, 1, Int.max_value()) {
    for mark in row.value().marks { survey.add(row.key().1, mark) }
  }

  survey
}

pub fn Survey.live(self) -> Int { @hanging.values().sum(strip => strip.loops) }

fn Survey.add(edit self, step: Int, mark: Mark) {
  needle = mark.needle
  match mark.effect {
    :knit(_, _) | :tuck(_, _) => {
      @made += 1
      hang(edit @hanging, needle, Strip { loops: 1, down_to_step: step })
    }
    :skip => {}
    :transfer(to) => if @hanging.swap_remove(needle) is some(strip) {
      hang(edit @hanging, to, strip)
    }
    :drop(_) => if @hanging.swap_remove(needle) is some(strip) {
      @undone += strip.loops
      @ladders.push(Ladder { step, needle, strip })
    }
    :fasten(_) => if @hanging.swap_remove(needle) is some(strip) { @secure += strip.loops }
  }
}

// Adds the strip to any that hangs from the needle already.
fn hang(edit hanging: Map<Needle, Strip>, needle: Needle, strip: Strip) {
  hanging[needle] = match hanging.get(needle) {
    some(was) => Strip {
      loops: was.loops + strip.loops,
      down_to_step: min(was.down_to_step, strip.down_to_step),
    }
    none => strip
  }
}
