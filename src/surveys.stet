// Counts a machine's loops as secure, live or undone, by going through its courses in order. A
// needle's loops are always knitted, moved or let go together, so all that hangs from one is a
// unit.
import ./courses { Mark }
import ./names { Name }
import ./needles { Needle }
import ./state { State }

// A needle's own loops and all that they hold, with the earliest step that made one of them.
pub data Strip { loops: Size, down_to_step: Int }

pub data Ladder { step: Int, needle: Needle, strip: Strip }

pub type Survey {
  pub readonly made: Size = 0,
  pub readonly secure: Size = 0,
  pub readonly undone: Size = 0,
  pub readonly hanging: Map<Needle, Strip> = Map(),
  pub readonly ladders: List<Ladder> = [],  // In the order that they were dropped.
}
  // Each loop is counted just once, and each undone one is in just one ladder.
  claim @made == @secure + @undone + @hanging.values().sum(strip => strip.loops)
  claim @undone == @ladders.sum(ladder => ladder.strip.loops)

pub fn Survey.new(state: State, name: Name) -> Survey {
  var survey = Survey {}
  for row in state.courses_between(name, 1, Int.max_value()) {
    for mark in row.value().marks { survey.add(row.key().1, mark) }
  }

  survey
}

pub fn Survey.live(self) -> Int {
  claim @made == @secure + result + @undone

  @hanging.values().sum(strip => strip.loops)
}

fn Survey.add(edit self, step: Int, mark: Mark) {
  spec was = (old @hanging).get(mark.needle)
  claim @made == old @made + mark.tally(:made)

  // **What's secure or undone stays so.** Only a drop adds a ladder, and only a fastening makes
  // loops secure. Each takes just what hung from its needle.
  claim if mark.effect is :drop(_) and was is some(strip) {
    @ladders == old @ladders + [Ladder { step, needle: mark.needle, strip }]
  } else {
    @ladders == old @ladders
  }

  claim @secure == old @secure + if mark.effect is :fasten(_) { was?.loops else 0 } else { 0 }
  claim if mark.effect is :drop(_) | :fasten(_) {
    every other: Needle {
      @hanging.get(other) == if other == mark.needle { none } else { (old @hanging).get(other) }
    }
  }

  needle = mark.needle
  match mark.effect {
    :knit(_, _) | :tuck(_, _) => {
      @made += 1
      hang(edit @hanging, needle, Strip { loops: 1, down_to_step: step })
    }
    :skip => {}
    :transfer(to) => if @hanging.swap_remove(needle) is some(strip) {
      hang(edit @hanging, to, strip)
    }
    :drop(_) => if @hanging.swap_remove(needle) is some(strip) {
      @undone += strip.loops
      @ladders.push(Ladder { step, needle, strip })
    }
    :fasten(_) => if @hanging.swap_remove(needle) is some(strip) { @secure += strip.loops }
  }
}

// Adds the strip to any that hangs from the needle already.
fn hang(edit hanging: Map<Needle, Strip>, needle: Needle, strip: Strip) {
  hanging[needle] = match hanging.get(needle) {
    some(was) => Strip {
      loops: was.loops + strip.loops,
      down_to_step: min(was.down_to_step, strip.down_to_step),
    }
    none => strip
  }
}
