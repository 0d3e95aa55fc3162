// Chooses the requests of a random pattern, one at a time.
import random
import ./model { Model }
import ./requests { Hook, Move, Request }

// Most of these moves make sense for the model as it stands, so that a pattern gets somewhere.
fn random_move(model: Model, edit rng: random.Rng) -> Move {
  var hooks = model.all_hooks()
  rng.shuffle(edit hooks)
  if rng.below(15) == 0 {
    hooks[rng.below(2)] = Hook {
      is_back: rng.below(2) == 0,
      number: model.width + 1 + rng.below(2),
    }
  }

  feeder = rng.below(2) + 1
  rack: Int? = match rng.below(8) {
    0 => rng.below(17) - 8
    1..=3 => rng.below(5) - 2
    else => none
  }

  match rng.below(23) {
    0..=2 => :thread(feeder, "wool-{rng.below(9)}", rng.below(4))
    3 => :cut(feeder)
    4..=6 => :shift(rng.below(17) - 8)
    7 => :drop(rack, copy hooks[..=rng.below(6)])
    8..=12 => :transfer(rack, copy hooks[..=rng.below(3)])
    13 => :fasten(feeder, copy hooks[..=rng.below(3)])
    14 => {
      filled_first = hooks.sorted_by(hook => model.loops_on(hook).is_empty())
      :fasten(feeder, copy filled_first[..=rng.below(5)])
    }
    15 => :widen(model.width - 1 + rng.below(4))
    else => {
      var actions = Map<Hook, Text>()
      for hook in hooks[..=rng.below(8)] {
        actions[hook] = match rng.below(30) {
          0 => "knit"
          1..=4 => "skip"
          5..=12 => "tuck"
          else => if model.loops_on(hook).is_empty() { "tuck" } else { "knit" }
        }
      }

      :pass(rack, rng.below(2) == 0, feeder, actions)
    }
  }
}

pub fn random_step(model: Model, edit rng: random.Rng) -> Request {
  at: Int? = match rng.below(30) {
    0 => model.steps
    1 => model.steps + 2
    2..=11 => model.steps + 1
    else => none
  }

  :step(at, random_move(model, edit rng))
}

pub fn random_break(edit rng: random.Rng) -> Request {
  :break_yarn(rng.below(2) + 1, rng.below(10))
}
