// What a pass is asked to do, in the order that it's done. Only claims use this module.
part proofs/plans

import ./carriage { Side }
import ./feeders { Feeder }
import ./machine { Machine }
import ./needles { Needle, Rack }
import ./steps { Action, Step, YarnPass }

pub spec fn rack_for(machine: Machine, step: Step) -> Rack {
  match step {
    :shift(rack) | :pass(some(rack), _) => rack
    else => machine.beds.rack
  }
}

// Positions are in half columns, so that a feeder's is odd and lies between two needles'.
pub spec fn position(needle: Needle, rack: Rack) -> Int {
  2 * if needle.bed is :front { needle.number } else { needle.number + rack }
}

pub spec fn resting_position(feeder: Feeder) -> Int { 2 * feeder.after_column + 1 }

// The carriage reaches a lower place first. Of two needles that face each other, the front one is
// a little to the left.
pub spec fn place(needle: Needle, toward: Side, rack: Rack) -> Int {
  from_left = position(needle, rack) + if needle.bed is :front { 0 } else { 1 }
  if toward is :right { from_left } else { -from_left }
}

pub spec fn is_in_order(route: [Needle], toward: Side, rack: Rack) -> Bool {
  every later in 0..route.size {
    every earlier in 0..later {
      place(route[earlier], toward, rack) < place(route[later], toward, rack)
    }
  }
}

pub spec fn has_no_repeats(chosen: [Needle]) -> Bool {
  every later in 0..chosen.size {
    every earlier in 0..later { chosen[earlier] != chosen[later] }
  }
}

pub spec fn route_through(chosen: [Needle], toward: Side, rack: Rack) -> [Needle] {
  opaque

  claim is_permutation(result, chosen)
  claim if has_no_repeats(chosen) { is_in_order(result, toward, rack) }

  chosen.sorted_by(needle => place(needle, toward, rack))
}

pub data Task { needle: Needle, action: Action }

pub spec fn plan_for(pass: YarnPass, rack: Rack) -> [Task] {
  route = route_through(pass.actions.keys(), pass.toward, rack)
  route.map(needle => Task { needle, action: pass.actions.get(needle) else :skip })
}

pub spec fn loops_in(plan: [Task]) -> Int { plan.count(task => task.action is not :skip) }

// The needle that a feeder's yarn hangs from once it has worked the plan.
pub spec fn yarn_end(anchor: Needle?, plan: [Task]) -> Needle? {
  last = plan.last() else return anchor
  if last.action is :skip { yarn_end(anchor, plan[..plan.size - 1]) } else { last.needle }
}

// Whether the carriage would pick up the feeder before it came to any of the plan's needles.
pub spec fn meets_first(feeder: Feeder, plan: [Task], toward: Side, rack: Rack) -> Bool {
  every task in plan {
    (resting_position(feeder) < position(task.needle, rack)) == (toward is :right)
  }
}

pub spec fn needles_named(step: Step) -> Int {
  match step {
    :pass(_, :yarn(pass)) => pass.actions.size
    :pass(_, :transfer(chosen) | :drop(chosen)) | :fasten(_, chosen) => chosen.size
    else => 0
  }
}
